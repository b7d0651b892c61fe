// Compares the sounds that labels end up with to those of a model that tries every combination.

import random
import verses { LineForm, Vocabulary, Word }
import ./model/end_words { schemes_with_right_end_words }
import ./model/lines { Sound, World }
import ./model/sounds { right_schemes, scheme_of }
import ./support/worlds { Kind, one_of, world_of }

// Each line is one word, and a label's pattern leaves it only a few keys, which others want too.
fn contested_world(edit rng: random.Rng, label_count: Int) -> World {
  patterns: List<Text> = ["/", "x", "x/", "/x", "//", "xx"]
  var words = List<Word>(), form = List<LineForm>()
  for pattern in patterns {
    for _ in 0..rng.between(1, 3) {
      key: Text? = if rng.chance(0.1) { none } else { "key {rng.below(label_count)}" }
      for _ in 0..2 {
        // The few words with no key are said in several ways, so that labels compete for them too.
        text = if key is none { "unrhymed {rng.below(3)}" } else { "w{words.size}" }
        words.push(Word(text, pattern, key))
      }
    }
  }

  for label in 0..label_count {
    line = LineForm(one_of(edit rng, patterns), if rng.chance(0.1) { none } else { "{label}" })
    form.grow_by(rng.between(1, 2), line)
  }

  rng.shuffle(edit form)
  World { words, links: [], form }
}

// Returns the schemes that come up in some verses, and none if the form can't be written.
fn schemes_found(world: World, verse_count: Int, edit rng: random.Rng) -> Set<List<Sound>> {
  vocabulary = Vocabulary(world.words, world.links)
  var found = Set<List<Sound>>()
  for _ in 0..verse_count {
    verse = verses.compose(vocabulary, world.form, () => rng.float()) catch _ { break }
    expect world.accepts(verse)
    found.add(scheme_of(world, verse))
  }

  found
}

test "a verse has as many sounds as any can, and labels avoid taken keys within that" {
  set_time_limit(120s)
  kind = each(Kind.all)
  for seed in 0..2000 {
    var rng = random.new(seed)
    world = world_of(kind, edit rng)
    found = schemes_found(world, 2, edit rng)
    expect found.is_empty() or right_schemes(world).has_all(found)
  }
}

test "that holds where many labels compete for keys" (seed: Int) {
  var rng = random.new(seed)
  for label_count in 4..=8 {
    world = contested_world(edit rng, label_count)
    (found, right) = (schemes_found(world, 4, edit rng), right_schemes(world))
    expect found.is_empty() == right.is_empty() and right.has_all(found)
  }
}

test "the numbers can give every scheme that's right" {
  set_time_limit(120s)
  var choice_count = 0
  for seed in 0..120 {
    var rng = random.new(seed)
    world = contested_world(edit rng, 4)
    right = schemes_with_right_end_words(world)

    expect schemes_found(world, 40 * right.size, edit rng) == right
    if right.size > 1 { choice_count += 1 }
  }

  expect choice_count > 60
}
