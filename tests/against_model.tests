import random
import verses { Line, LineError, Vocabulary }
import ./model { Kind, World, ending_of, one_of, sound_of, world_of }

test "a verse is written exactly when the model finds one, and is one that the model accepts" {
  set_time_limit(120s)
  kind = each(Kind.all)
  var outcomes = Map<Text, Int>()
  for seed in 0..4000 {
    var rng = random.new(seed)
    world = world_of(kind, edit rng)
    vocabulary = Vocabulary(world.words, world.links)
    verse = verses.compose(vocabulary, world.form, () => rng.float()) catch error {
      expect is_at_fault(world, error)
      outcomes.increment(if error.reason is :no_rhyme { "unrhymed" } else { "unfilled" })
      continue
    }

    expect world.accepts(verse)
    outcomes.increment("written")
  }

  expect outcomes.size == 3 and outcomes.all((_, count) => count > 400)
}

// Whether the named line is the first that can't be filled, or the first that can't
// rhyme of the first label to fail.
pub fn is_at_fault(world: World, error: LineError) -> Bool {
  earlier = List.filled_by(error.index, index => Size(index))
  lines = world.lines_for(error.index)
  if error.reason is not :no_rhyme {
    return lines.is_empty()
      and world.explains(error.index, error.reason)
      and earlier.all(index => world.can_write([index]))
  }

  label = world.form[error.index].rhyme else return false
  if lines.is_empty() or world.form.count(line => line.rhyme == label) < 2 { return false }
  if not List
      .filled_by(world.form.size, index => Size(index))
      .all(index => world.can_write([index])) {
    return false
  }

  if world.form.any(
    line => line.rhyme is some(other)
      and world.chooses_before(other, label)
      and not world.can_write(world.lines_labeled(other))
  ) {
    return false
  }

  partners = earlier.filter(index => world.form[index].rhyme == label)
  if partners.is_empty() { return lines.all(line => ending_of(line).rhyme_key is none) }
  world.can_write(partners) and not world.can_write(partners + [error.index])
}

test "a label shares a sound with one that chose before it only if it has to" {
  set_time_limit(120s)
  var shared_count = 0, avoided_count = 0
  for seed in 0..4000 {
    var rng = random.new(seed)
    world = world_of(:crowded, edit rng)
    vocabulary = Vocabulary(world.words, world.links)
    verse = verses.compose(vocabulary, world.form, () => rng.float()) catch _ { continue }
    for label in Set.of(world.form.filter_map(line => line.rhyme)) {
      taken = world.sounds_of(verse, other => world.chooses_before(other, label))
      if taken.is_empty() { continue }
      lines = world.lines_labeled(label)
      is_shared = lines.any(index => taken.has(sound_of(ending_of(verse[index]))))
      expect is_shared == not world.can_write(lines, barred: taken)
      if is_shared { shared_count += 1 } else { avoided_count += 1 }
    }
  }

  expect shared_count > 400 and avoided_count > 400
}

test "a line is redone exactly when the model finds other words for it" {
  set_time_limit(120s)
  kind = each(Kind.all)
  var redone_count = 0, refused_count = 0
  for seed in 0..4000 {
    var rng = random.new(seed)
    world = world_of(kind, edit rng)
    vocabulary = Vocabulary(world.words, world.links)
    var verse = verses.compose(vocabulary, world.form, () => rng.float()) catch _ { continue }
    for index in 0..world.form.size {
      others = world.other_lines(verse, index)
      redone = verses.redo(vocabulary, world.form, verse, index, () => rng.float()) catch error {
        expect others.is_empty() and error == LineError { index, reason: :no_other_line }
        refused_count += 1
        continue
      }

      expect others.has(redone[index])
      verse[index] = redone[index]
      expect redone == verse
      redone_count += 1
    }
  }

  expect redone_count > 1000 and refused_count > 100
}

fn verse_for(world: World, seed: Int) -> List<Line>? {
  var rng = random.new(seed)
  vocabulary = Vocabulary(world.words, world.links)
  verses.compose(vocabulary, world.form, () => rng.float()) catch _ { return none }
}

test "listing words again changes no verse" {
  kind = each(Kind.all)
  for seed in 0..300 {
    var rng = random.new(seed)
    world = world_of(kind, edit rng)
    repeats = List.filled_by(10, _ => one_of(edit rng, world.words))
    expect verse_for(World { ..world, words: world.words + repeats }, seed)
      == verse_for(world, seed)
  }
}
