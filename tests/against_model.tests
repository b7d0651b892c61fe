// Compares `compose` and `redo` with the model.

import random
import verses { Line, LineError, Vocabulary }
import ./model/lines { World, ending_of, sound_of }
import ./model/refusals { is_at_fault }
import ./support/worlds { Kind, one_of, world_of }

test "a verse is written exactly when the model finds one, and is one that the model accepts" {
  set_time_limit(120s)
  kind = each(Kind.all)
  var outcomes = Map<Text, Int>()
  for seed in 0..4000 {
    var rng = random.new(seed)
    world = world_of(kind, edit rng)
    vocabulary = Vocabulary(world.words, world.links)
    verse = verses.compose(vocabulary, world.form, () => rng.float()) catch error {
      expect is_at_fault(world, error)
      outcomes.increment(if error.reason is :no_rhyme { "unrhymed" } else { "unfilled" })
      continue
    }

    expect world.accepts(verse)
    outcomes.increment("written")
  }

  expect outcomes.size == 3 and outcomes.all((_, count) => count > 400)
}

test "a label shares a sound with one that chose before it only if it has to" {
  set_time_limit(120s)
  var shared_count = 0, avoided_count = 0
  for seed in 0..4000 {
    var rng = random.new(seed)
    world = world_of(:crowded, edit rng)
    vocabulary = Vocabulary(world.words, world.links)
    verse = verses.compose(vocabulary, world.form, () => rng.float()) catch _ { continue }
    for label in Set.of(world.form.filter_map(line => line.rhyme)) {
      taken = world.sounds_of(verse, other => world.chooses_before(other, label))
      if taken.is_empty() { continue }
      lines = world.lines_labeled(label)
      is_shared = lines.any(index => taken.has(sound_of(ending_of(verse[index]))))
      expect is_shared == not world.can_write(lines, barred: taken)
      if is_shared { shared_count += 1 } else { avoided_count += 1 }
    }
  }

  expect shared_count > 400 and avoided_count > 400
}

test "a line is redone exactly when the model finds other words for it" {
  set_time_limit(120s)
  kind = each(Kind.all)
  var redone_count = 0, refused_count = 0
  for seed in 0..4000 {
    var rng = random.new(seed)
    world = world_of(kind, edit rng)
    vocabulary = Vocabulary(world.words, world.links)
    var verse = verses.compose(vocabulary, world.form, () => rng.float()) catch _ { continue }
    for index in 0..world.form.size {
      others = world.other_lines(verse, index)
      new_verse = verses.redo(vocabulary, world.form, verse, index, () => rng.float()) catch error {
        expect others.is_empty() and error == LineError { index, reason: :no_other_line }
        refused_count += 1
        continue
      }

      expect others.has(new_verse[index])
      verse[index] = new_verse[index]
      expect new_verse == verse
      redone_count += 1
    }
  }

  expect redone_count > 1000 and refused_count > 100
}

fn verse_for(world: World, seed: Int) -> List<Line>? {
  var rng = random.new(seed)
  vocabulary = Vocabulary(world.words, world.links)
  verses.compose(vocabulary, world.form, () => rng.float()) catch _ { return none }
}

test "listing words again changes no verse" {
  kind = each(Kind.all)
  for seed in 0..300 {
    var rng = random.new(seed)
    world = world_of(kind, edit rng)
    repeats = List.filled_by(10, _ => one_of(edit rng, world.words))
    expect verse_for(World { ..world, words: world.words + repeats }, seed)
      == verse_for(world, seed)
  }
}
