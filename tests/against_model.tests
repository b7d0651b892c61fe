import random
import verses { Line, LineError, Vocabulary }
import ./model { World, ending_of, endings_of, random_world }

test "a verse is written exactly when the model finds one, and is one that the model accepts" {
  set_time_limit(120s)
  var outcomes = Map<Text, Int>()
  for seed in 0..4000 {
    var rng = random.new(seed)
    world = random_world(edit rng)
    vocabulary = Vocabulary(world.words, world.links)
    verse = verses.compose(vocabulary, world.form, () => rng.float()) catch error {
      expect is_at_fault(world, error)
      outcomes.increment(if error.reason is :no_rhyme { "unrhymed" } else { "unfilled" })
      continue
    }

    expect world.accepts(verse)
    outcomes.increment("written")
  }

  expect outcomes.size == 3 and outcomes.all((_, count) => count > 400)
}

// Whether the named line is the first that can't be filled, or the first of its label that can't
// rhyme.
fn is_at_fault(world: World, error: LineError) -> Bool {
  earlier = List.filled_by(error.index, index => Size(index))
  lines = world.lines_for(error.index)
  if error.reason is not :no_rhyme {
    return lines.is_empty() and earlier.all(index => world.can_write([index]))
  }

  label = world.form[error.index].rhyme else return false
  if lines.is_empty() or world.form.count(line => line.rhyme == label) < 2 { return false }
  partners = earlier.filter(index => world.form[index].rhyme == label)
  if partners.is_empty() { return lines.all(line => ending_of(line).rhyme_key is none) }
  world.can_write(partners) and not world.can_write(partners + [error.index])
}

test "a line is redone exactly when the model finds other words for it" {
  set_time_limit(120s)
  var redone_count = 0, refused_count = 0
  for seed in 0..4000 {
    var rng = random.new(seed)
    world = random_world(edit rng)
    vocabulary = Vocabulary(world.words, world.links)
    var verse = verses.compose(vocabulary, world.form, () => rng.float()) catch _ { continue }
    for index in 0..world.form.size {
      others = other_lines(world, verse, index)
      redone = verses.redo(vocabulary, world.form, verse, index, () => rng.float()) catch error {
        expect others.is_empty() and error == LineError { index, reason: :no_other_line }
        refused_count += 1
        continue
      }

      expect others.has(redone[index])
      verse[index] = redone[index]
      expect redone == verse
      redone_count += 1
    }
  }

  expect redone_count > 1000 and refused_count > 100
}

fn other_lines(world: World, verse: [Line], index: Size) -> List<Line> {
  world.lines_for(index).filter(line => {
    line.words.map(word => word.text) != verse[index].words.map(word => word.text)
      and world.rhymes(index, ending_of(line), endings_of(verse))
  })
}
