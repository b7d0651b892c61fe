// Compares `finish` with the model, for wishes of every kind.

import random
import verses { Vocabulary, Wish }
import ../model/lines { World }
import ../model/refusals { is_at_fault }
import ../model/sounds { right_schemes, scheme_of }
import ../support/worlds { Kind, add_wishes, expect_all_come_up, one_of, world_of }

fn wishful_world(kind: Kind, edit rng: random.Rng) -> World {
  world = world_of(kind, edit rng)
  add_wishes(world, edit rng)
}

test "a verse is finished or refused just as the model says" {
  set_time_limit(120s)
  kind = each(Kind.all)
  var outcomes = Map<Text, Int>()
  for seed in 0..4000 {
    var rng = random.new(seed), draw_count = 0
    world = wishful_world(kind, edit rng)
    vocabulary = Vocabulary(world.words, world.links)
    verse = verses.finish(vocabulary, world.form, world.wishes, () => {
      draw_count += 1
      rng.float()
    }) catch error {
      expect is_at_fault(world, error) and draw_count == 0
      outcomes.increment(error.reason.name)
      continue
    }

    expect world.accepts(verse) and right_schemes(world).has(scheme_of(world, verse))
    kept_count = world.wishes.sum(wish => if wish is :keep(line) { line.words.size } else { 0 })
    expect draw_count == verse.sum(line => line.words.size) - kept_count
    outcomes.increment("finished")
  }

  expect outcomes["finished"] > 500
  expect [
    "no_words_fit", "no_rhyme", "bad_kept_line", "no_other_line", "unknown_typed_words",
    "typed_line_does_not_scan", "typed_line_breaks_rule",
  ].all(name => outcomes[name] >= 20)
}

test "the numbers can give every line that meets a wish" {
  set_time_limit(120s)
  kind = each(Kind.all)
  var choice_count = 0
  for seed in 0..200 {
    var rng = random.new(seed)
    var world = wishful_world(kind, edit rng)
    for edit link in world.links { link.weight = 1.0 }
    vocabulary = Vocabulary(world.words, world.links)
    lines = Set.of(world.lines_for(0))
    if lines.size > 1 { choice_count += 1 }
    expect_all_come_up(
      lines,
      () => verses.finish(vocabulary, world.form[..1], world.wishes[..1], () => rng.float())[0],
    )
  }

  expect choice_count > 50
}

test "with every line open or blank, the same numbers give what composing gives" {
  kind = each(Kind.all)
  for seed in 0..500 {
    var rng = random.new(seed), ours = random.new(seed), theirs = random.new(seed)
    world = world_of(kind, edit rng)
    vocabulary = Vocabulary(world.words, world.links)
    wishes = world.form.map(_ => one_of(edit rng, [Wish.open, :typed(" ")]))
    composed = verses.compose(vocabulary, world.form, () => theirs.float()) catch expected {
      _ = verses.finish(vocabulary, world.form, wishes, () => panic("a draw")) catch error {
        expect error == expected
      }

      continue
    }

    expect verses.finish(vocabulary, world.form, wishes, () => ours.float()) == composed
  }
}
