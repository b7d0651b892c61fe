// Compares `redo` with the model, both on a verse as it was written, and after the caller has
// changed the form, the verse or the vocabulary.

import random
import verses { Line, LineError, LineForm, Stress, Vocabulary }
import ../model/end_words { end_words }
import ../model/lines { World, ending_of, sound_of }
import ../model/refusals { is_right_redo_refusal }
import ../support/worlds {
  Kind, expect_all_come_up, one_of, random_line_form, unrhymed_world, world_of,
}

test "a line is redone exactly when the model finds other words for it" {
  set_time_limit(120s)
  kind = each(Kind.all)
  var redone_count = 0, refused_count = 0
  for seed in 0..4000 {
    var rng = random.new(seed)
    world = world_of(kind, edit rng)
    vocabulary = Vocabulary(world.words, world.links)
    var verse = verses.compose(vocabulary, world.form, () => rng.float()) catch _ { continue }
    for index in 0..world.form.size {
      others = world.other_lines(verse, index)
      new_verse = verses.redo(vocabulary, world.form, verse, index, () => rng.float()) catch error {
        expect others.is_empty() and error == LineError { index, reason: :no_other_line }
        refused_count += 1
        continue
      }

      expect others.has(new_verse[index])
      verse[index] = new_verse[index]
      expect new_verse == verse
      redone_count += 1
    }
  }

  expect redone_count > 1000 and refused_count > 100
}

test "a redone line has its own end word if a new line can, and draws one number for each word" {
  set_time_limit(120s)
  kind = each(Kind.all)
  var own_count = 0, repeat_count = 0
  for seed in 0..2000 {
    var rng = random.new(seed)
    world = World { ..unrhymed_world(kind, edit rng), wishes: [] }
    vocabulary = Vocabulary(world.words, world.links)
    verse = verses.compose(vocabulary, world.form, () => rng.float()) catch _ { continue }
    for index, line_form in world.form {
      others = world.other_lines(verse, index)
      if line_form.rhyme is not none or others.is_empty() { continue }
      var draw_count = 0
      line = verses.redo(vocabulary, world.form, verse, index, () => {
        draw_count += 1
        rng.float()
      })[index]

      used = end_words(verse[..index] + verse[index + 1..])
      is_own = not used.has(ending_of(line).text)
      expect others.has(line) and draw_count == line.words.size
      expect is_own == end_words(others).any(word => not used.has(word))
      if is_own { own_count += 1 } else { repeat_count += 1 }
    }
  }

  expect own_count > 400 and repeat_count > 50
}

type Edit =
  | new_form
  | new_label
  | no_meter
  | other_good_line
  | copied_line
  | other_word
  | dropped_word
  | added_word
  | other_key
  | other_stress
  | removed_link
  | added_line

fn apply(change: Edit, at: Size, edit world: World, edit verse: List<Line>, edit rng: random.Rng) {
  // An earlier edit may have left the line with no words.
  place = Size(rng.below(max(verse[at].words.size, 1)))
  has_word = place < verse[at].words.size
  match change {
    :new_form => {
      world.form[at] = random_line_form(edit rng, world.words.map(word => word.text) + ["unknown"])
    }
    :new_label => world.form[at].rhyme = one_of(edit rng, world.form).rhyme
    :no_meter => world.form[at].meter = []
    :other_good_line => if rng.choice(world.lines_for(at)) is some(line) { verse[at] = line }
    :copied_line => verse[at] = one_of(edit rng, verse)
    :other_word => if has_word { verse[at].words[place] = one_of(edit rng, world.words) }
    :dropped_word => if has_word { _ = verse[at].words.remove(place) }
    :added_word => verse[at].words.insert(place, one_of(edit rng, world.words))
    :other_key => if has_word {
      verse[at].words[place].rhyme_key = one_of(edit rng, world.words).rhyme_key
    }
    :other_stress => if has_word {
      verse[at].words[place].stresses[0] = one_of(edit rng, Stress.all)
    }
    :removed_link => _ = world.links.remove(rng.below(world.links.size))
    :added_line => if rng.chance(0.5) {
      verse.push(verse[at])
    } else {
      world.form.push(LineForm("?"))
    }
  }
}

test "after any edits, a line is redone or refused just as the model says" {
  set_time_limit(120s)
  kind = each(Kind.all)
  var outcomes = Map<Text, Int>()
  for seed in 0..4000 {
    var rng = random.new(seed)
    fresh_world = world_of(kind, edit rng)
    fresh_verse = verses.compose(
      Vocabulary(fresh_world.words, fresh_world.links),
      fresh_world.form,
      () => rng.float(),
    ) catch _ {
      continue
    }

    for index in 0..fresh_verse.size {
      var world = copy fresh_world, verse = copy fresh_verse
      for _ in 0..rng.between(1, 3) {
        at = if rng.chance(0.5) { index } else { rng.below(fresh_verse.size) }
        apply(one_of(edit rng, Edit.all), at, edit world, edit verse, edit rng)
      }

      vocabulary = Vocabulary(world.words, world.links)
      var draw_count = 0
      new_verse = verses.redo(vocabulary, world.form, verse, index, () => {
        draw_count += 1
        rng.float()
      }) catch error {
        expect is_right_redo_refusal(world, verse, index, error)
        outcomes.increment("{error.reason}".cut('(').0)
        continue
      }

      expect world.accepts(new_verse) and world.other_lines(verse, index).has(new_verse[index])
      expect best_lines(world, verse, index).has(new_verse[index])
      expect draw_count == new_verse[index].words.size
      verse[index] = new_verse[index]
      expect new_verse == verse
      outcomes.increment("redone")
    }
  }

  // A line was redone, and refused for each of the eight reasons.
  expect outcomes.size == 9 and outcomes.all((_, count) => count >= 5)
}

// Of the other lines that fit, those that avoid other labels' sounds if any do, and of those, the
// ones with an end word of their own if any have one.
fn best_lines(world: World, verse: [Line], index: Size) -> List<Line> {
  label = world.form[index].rhyme
  sounds = world.sounds_of(verse, other => label is not none and label != other)
  used = (verse[..index] + verse[index + 1..]).map(line => ending_of(line).text)
  lines = world.other_lines(verse, index)
  fresh = preferring(lines, line => not sounds.has(sound_of(ending_of(line))))
  preferring(fresh, line => not used.has(ending_of(line).text))
}

fn preferring(lines: List<Line>, is_better: fn(Line) -> Bool) -> List<Line> {
  if lines.any(is_better) { lines.filter(is_better) } else { lines }
}

test "the numbers can give every line that's best to redo one with" {
  set_time_limit(120s)
  kind = each(Kind.all)
  var choice_count = 0
  for seed in 0..200 {
    var rng = random.new(seed)
    var world = world_of(kind, edit rng)
    for edit link in world.links { link.weight = 1.0 }
    vocabulary = Vocabulary(world.words, world.links)
    verse = verses.compose(vocabulary, world.form, () => rng.float()) catch _ { continue }
    best = Set.of(best_lines(world, verse, 0))
    if best.size > 1 { choice_count += 1 }
    expect_all_come_up(
      best,
      () => verses.redo(vocabulary, world.form, verse, 0, () => rng.float())[0],
    )
  }

  expect choice_count > 10
}
