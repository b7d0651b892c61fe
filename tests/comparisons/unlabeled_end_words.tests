// Compares the end words of lines with no label to those of a model that tries every combination.

import random
import verses { Wish }
import ../model/end_words { are_own, end_words, needs_own, right_unlabeled_ways, ways_to_end }
import ../support/worlds { Kind, expect_all_come_up, try_to_finish, unrhymed_world, world_of }

test "lines have their own end words if they can, and otherwise as many as there can be" {
  set_time_limit(120s)
  kind = each(Kind.all)
  var own_count = 0, repeat_count = 0
  for seed in 0..2000 {
    var rng = random.new(seed)
    world = unrhymed_world(kind, edit rng)
    indexes = List.filled_by(world.form.size, index => Size(index))
    verse = try_to_finish(world, edit rng) else {
      expect not world.can_write(indexes)
      continue
    }

    right = right_unlabeled_ways(world, verse)
    expect world.accepts(verse) and right.has(end_words(verse))
    expect are_own(world, end_words(verse)) == right.any(way => are_own(world, way))
    if indexes.count(index => needs_own(world, index)) < 2 { continue }
    if are_own(world, end_words(verse)) { own_count += 1 } else { repeat_count += 1 }
  }

  expect own_count > 100 and repeat_count > 50
}

test "the numbers can give every way to end that's right" {
  set_time_limit(120s)
  var choice_count = 0
  for seed in 0..150 {
    var rng = random.new(seed)
    var world = world_of(:small, edit rng)
    for edit link in world.links { link.weight = 1.0 }
    for edit line in world.form { line.rhyme = none }
    world.wishes = world.form.map(_ => Wish.open)
    verse = try_to_finish(world, edit rng) else continue
    right = Set.of(right_unlabeled_ways(world, verse))
    if right.size > 1 { choice_count += 1 }
    expect_all_come_up(right, () => end_words(try_to_finish(world, edit rng) else []))
  }

  expect choice_count > 40
}

test "how one typed line is divided never costs a line its own end word" {
  set_time_limit(120s)
  var contested_count = 0
  for seed in 0..4000 {
    var rng = random.new(seed)
    var world = unrhymed_world(:phrases, edit rng)
    typed = rng.below(world.form.size)
    line = rng.choice(world.good_lines(typed)) else continue
    world.form[typed].rhyme = none
    for edit wish in world.wishes {
      if wish is :typed(_) { wish = :open }
    }

    world.wishes[typed] = :typed(line.text())
    verse = try_to_finish(world, edit rng) else continue
    ways = ways_to_end(world, verse, index => index == typed or needs_own(world, index))
    good = ways.filter(way => are_own(world, way))
    expect are_own(world, end_words(verse)) == (good.size > 0)
    if 0 < Set.of(good.map(way => way[typed])).size < Set.of(ways.map(way => way[typed])).size {
      contested_count += 1
    }
  }

  expect contested_count > 20
}
