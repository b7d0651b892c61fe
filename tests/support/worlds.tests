// Makes random inputs for the comparisons with the model, and runs the package on them.

import random
import verses { Beat, FixedWord, Line, LineForm, Link, Stress, Vocabulary, Wish, Word }
import ../model/lines { World, text_of }

pub type Kind = small | phrases | crowded

pub fn world_of(kind: Kind, edit rng: random.Rng) -> World {
  match kind {
    :small => small_world(edit rng, ["a", "b", "c", "d", "e"])
    // One line can be divided into these in several ways, and some begin with others.
    :phrases => small_world(edit rng, ["a", "aa", "a a", "a aa", "a a a"])
    :crowded => crowded_world(edit rng)
  }
}

// With so few texts and keys, words often have several pronunciations, and lines compete for them.
fn small_world(edit rng: random.Rng, texts: List<Text>) -> World {
  words = List.filled_by(rng.between(5, 9), n => Word {
    text: if n < texts.size { texts[n] } else { one_of(edit rng, texts) },
    stresses: List.filled_by(
      one_of(edit rng, [1, 1, 1, 2, 2, 3]),
      _ => one_of(edit rng, Stress.all),
    ),
    rhyme_key: if rng.chance(0.1) { none } else { "key {rng.below(2)}" },
    can_start_line: rng.chance(0.9),
    can_end_line: rng.chance(0.9),
  })

  links = List.filled_by(rng.between(5, 30), _ => Link {
    from: one_of(edit rng, texts),
    to: one_of(edit rng, texts),
    weight: one_of(edit rng, [1e-300, 1.0, 1.0, 2.0, 1e308]),
  })

  form = List.filled_by(rng.between(1, 5), _ => random_line_form(edit rng, texts + ["unknown"]))
  World { words, links, form }
}

// Has more words, keys and labels, and longer forms. Lines are short and links are few, so that
// each line can reach different endings, and the labels compete for keys.
fn crowded_world(edit rng: random.Rng) -> World {
  texts = List.filled_by(rng.between(8, 14), n => "w{n}")
  key_count = rng.between(1, 4)
  words = List.filled_by(texts.size + rng.below(5), n => Word {
    text: if n < texts.size { texts[n] } else { one_of(edit rng, texts) },
    stresses: List.filled_by(one_of(edit rng, [1, 1, 1, 2]), _ => one_of(edit rng, Stress.all)),
    rhyme_key: if rng.chance(0.1) { none } else { "key {rng.below(key_count)}" },
  })

  links = List.filled_by(rng.between(15, 40), _ => Link {
    from: one_of(edit rng, texts),
    to: one_of(edit rng, texts),
    weight: one_of(edit rng, [1e-300, 1.0, 1e308]),
  })

  label_count = rng.between(1, 4)
  form = List.filled_by(rng.between(3, 8), _ => LineForm {
    meter: List.filled_by(rng.between(1, 2), _ => one_of(edit rng, Beat.all)),
    rhyme: if rng.chance(0.1) { none } else { "label {rng.below(label_count)}" },
    fixed: List.filled_by(if rng.chance(0.1) { 1 } else { 0 }, _ => FixedWord {
      text: one_of(edit rng, texts),
      place: if rng.chance(0.6) { :last } else { :starts_at(0) },
    }),
  })

  World { words, links, form }
}

// Most lines lose their labels, so that the lines with no label compete for end words.
pub fn unrhymed_world(kind: Kind, edit rng: random.Rng) -> World {
  var world = world_of(kind, edit rng)
  world.form.truncate(5)
  for edit line in world.form {
    if rng.chance(0.7) { line.rhyme = none }
  }

  maybe_add_wishes(world, edit rng)
}

// Some lines lose their labels, and some get new ones, so that more labels compete for words.
pub fn rival_world(kind: Kind, edit rng: random.Rng) -> World {
  var world = world_of(kind, edit rng)
  for edit line in world.form {
    if rng.chance(0.4) {
      line.rhyme = if rng.chance(0.5) { none } else { "other {rng.below(3)}" }
    }
  }

  maybe_add_wishes(world, edit rng)
}

// Each line is one word, and a label's pattern leaves it only a few keys, which others want too.
pub fn contested_world(edit rng: random.Rng, label_count: Int) -> World {
  patterns: List<Text> = ["/", "x", "x/", "/x", "//", "xx"]
  var words = List<Word>(), form = List<LineForm>()
  for pattern in patterns {
    for _ in 0..rng.between(1, 3) {
      key: Text? = if rng.chance(0.1) { none } else { "key {rng.below(label_count)}" }
      for _ in 0..2 {
        // The few words with no key are said in several ways, so that labels compete for them too.
        text = if key is none { "unrhymed {rng.below(3)}" } else { "w{words.size}" }
        words.push(Word(text, pattern, key))
      }
    }
  }

  for label in 0..label_count {
    line = LineForm(one_of(edit rng, patterns), if rng.chance(0.1) { none } else { "{label}" })
    form.grow_by(rng.between(1, 2), line)
  }

  rng.shuffle(edit form)
  World { words, links: [], form }
}

pub fn random_line_form(edit rng: random.Rng, texts: [Text]) -> LineForm {
  LineForm {
    meter: List.filled_by(rng.between(1, 4), _ => if rng.chance(0.6) {
      Beat.either
    } else {
      one_of(edit rng, Beat.all)
    }),
    rhyme: if rng.chance(0.15) { none } else { "{one_of(edit rng, ['A', 'A', 'B'])}" },
    fixed: List.filled_by(if rng.chance(0.15) { rng.between(1, 2) } else { 0 }, _ => FixedWord {
      text: one_of(edit rng, texts),
      place: if rng.chance(0.4) { :last } else { :starts_at(rng.below(3)) },
    }),
  }
}

pub fn one_of<T: Copy>(edit rng: random.Rng, items: [T]) -> T { items[rng.below(items.size)] }

// Most wishes are about the lines of one verse, so that they can often be met together.
pub fn add_wishes(world: World, edit rng: random.Rng) -> World {
  verse = verses.compose(
    Vocabulary(world.words, world.links),
    world.form,
    () => rng.float(),
  ) catch _ {
    []
  }

  wishes = List.filled_by(world.form.size, index => {
    var line = Line { words: List.filled_by(rng.between(1, 2), _ => one_of(edit rng, world.words)) }
    if rng.chance(0.9) and rng.choice(world.good_lines(index)) is some(good) { line = good }
    if rng.chance(0.7) and verse.get(index) is some(written) { line = written }
    if rng.chance(0.03) { line.words[rng.below(line.words.size)].text.add("s") }
    one_of(edit rng, [Wish.open, :keep(line), :typed(text_of(line)), :replace(line)])
  })

  World { ..world, wishes }
}

// Half of the worlds get wishes, and the rest have every line open.
fn maybe_add_wishes(world: World, edit rng: random.Rng) -> World {
  if rng.chance(0.5) { return add_wishes(world, edit rng) }
  World { ..world, wishes: world.form.map(_ => Wish.open) }
}

pub fn try_to_finish(world: World, edit rng: random.Rng) -> List<Line>? {
  vocabulary = Vocabulary(world.words, world.links)
  verses.finish(vocabulary, world.form, world.wishes, () => rng.float()) catch _ { return none }
}

// Calls `next` until it has returned each of the outcomes.
pub fn expect_all_come_up<T: Key + Owned>(take outcomes: Set<T>, next: fn() -> T) {
  var unseen = outcomes
  for _ in 0..1_000_000 {
    if unseen.is_empty() { break }
    unseen.swap_remove(next())
  }

  expect unseen.is_empty()
}
