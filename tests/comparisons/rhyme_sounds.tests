// Compares the sounds that labels end up with to those of a model that tries every combination.

import random
import verses { Vocabulary }
import ../model/end_words { schemes_with_right_end_words }
import ../model/lines { Sound, World, ending_of, sound_of }
import ../model/sounds { right_schemes, scheme_of }
import ../support/worlds { Kind, contested_world, world_of }

// Returns the schemes that come up in some verses, and none if the form can't be written.
fn schemes_found(world: World, verse_count: Int, edit rng: random.Rng) -> Set<List<Sound>> {
  vocabulary = Vocabulary(world.words, world.links)
  var found = Set<List<Sound>>()
  for _ in 0..verse_count {
    verse = verses.compose(vocabulary, world.form, () => rng.float()) catch _ { break }
    expect world.accepts(verse)
    found.add(scheme_of(world, verse))
  }

  found
}

test "a verse has as many sounds as any can, and labels avoid taken keys within that" {
  set_time_limit(120s)
  kind = each(Kind.all)
  for seed in 0..2000 {
    var rng = random.new(seed)
    world = world_of(kind, edit rng)
    found = schemes_found(world, 2, edit rng)
    expect found.is_empty() or right_schemes(world).has_all(found)
  }
}

test "that holds where many labels compete for keys" (seed: Int) {
  var rng = random.new(seed)
  for label_count in 4..=8 {
    world = contested_world(edit rng, label_count)
    (found, right) = (schemes_found(world, 4, edit rng), right_schemes(world))
    expect found.is_empty() == right.is_empty() and right.has_all(found)
  }
}

test "the numbers can give every scheme that's right" {
  set_time_limit(120s)
  var choice_count = 0
  for seed in 0..120 {
    var rng = random.new(seed)
    world = contested_world(edit rng, 4)
    right = schemes_with_right_end_words(world)

    expect schemes_found(world, 40 * right.size, edit rng) == right
    if right.size > 1 { choice_count += 1 }
  }

  expect choice_count > 60
}

test "a label shares a sound with one that chose before it only if it has to" {
  set_time_limit(120s)
  var shared_count = 0, avoided_count = 0
  for seed in 0..4000 {
    var rng = random.new(seed)
    world = world_of(:crowded, edit rng)
    vocabulary = Vocabulary(world.words, world.links)
    verse = verses.compose(vocabulary, world.form, () => rng.float()) catch _ { continue }
    for label in Set.of(world.form.filter_map(line => line.rhyme)) {
      taken = world.sounds_of(verse, other => world.chooses_before(other, label))
      if taken.is_empty() { continue }
      lines = world.lines_labeled(label)
      is_shared = lines.any(index => taken.has(sound_of(ending_of(verse[index]))))
      expect is_shared == not world.can_write(lines, barred: taken)
      if is_shared { shared_count += 1 } else { avoided_count += 1 }
    }
  }

  expect shared_count > 400 and avoided_count > 400
}
