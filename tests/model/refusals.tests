// The slow model of which line a refusal names, and for what reason.

import verses { Line, LineError }
import ./lines { World, ending_of, endings_of }

// Whether the named line is the first that can't be filled, or the first that can't
// rhyme of the first label to fail.
pub fn is_at_fault(world: World, error: LineError) -> Bool {
  earlier = List.filled_by(error.index, index => Size(index))
  lines = world.lines_for(error.index)
  if error.reason is not :no_rhyme {
    return lines.is_empty()
      and world.explains(error.index, error.reason)
      and earlier.all(index => world.can_write([index]))
  }

  label = world.form[error.index].rhyme else return false
  if lines.is_empty() or world.form.count(line => line.rhyme == label) < 2 { return false }
  if not List
      .filled_by(world.form.size, index => Size(index))
      .all(index => world.can_write([index])) {
    return false
  }

  if world.form.any(
    line => line.rhyme is some(other)
      and world.chooses_before(other, label)
      and not world.can_write(world.lines_labeled(other))
  ) {
    return false
  }

  partners = earlier.filter(index => world.form[index].rhyme == label)
  if partners.is_empty() { return lines.all(line => ending_of(line).rhyme_key is none) }
  world.can_write(partners) and not world.can_write(partners + [error.index])
}

pub fn is_right_redo_refusal(world: World, verse: [Line], index: Size, error: LineError) -> Bool {
  if verse.size != world.form.size {
    return error == LineError { index: min(verse.size, world.form.size), reason: :no_such_line }
  }

  if find_bad_kept_line(world, verse, index) is some(bad) {
    return error == LineError { index: bad, reason: :bad_kept_line }
  }

  if error.index != index { return false }
  if world.lines_for(index).is_empty() { return world.explains(index, error.reason) }
  if world.rhyming_lines(verse, index).is_empty() { return error.reason is :no_rhyme }
  world.other_lines(verse, index).is_empty() and error.reason is :no_other_line
}

// The first kept line that isn't good, or doesn't rhyme with the kept lines before it.
fn find_bad_kept_line(world: World, verse: [Line], index: Size) -> Size? {
  for at, line in verse {
    if at == index { continue }
    earlier = endings_of(verse[..at]).filter(((other, _)) => other != index)
    if not (world.lines_for(at).has(line) and world.rhymes(at, ending_of(line), earlier)) {
      return at
    }
  }

  none
}
