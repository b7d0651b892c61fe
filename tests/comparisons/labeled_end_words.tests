// Compares the end words of lines with labels to those of a model that tries every combination.

import random
import ../model/end_words { Contest }
import ../model/lines { ending_of, endings_of, sound_of }
import ../model/sounds { labels_in_order }
import ../support/worlds { Kind, expect_all_come_up, rival_world, try_to_finish }

test "a label avoids taken words if it can, after the most sounds and earlier labels' sounds" {
  set_time_limit(120s)
  kind = each(Kind.all)
  var avoided_count = 0, ignored_count = 0
  for seed in 0..3000 {
    var rng = random.new(seed)
    world = rival_world(kind, edit rng)
    verse = try_to_finish(world, edit rng) else continue
    contest = Contest(world)
    way = contest.way_of(verse)
    for at, choice in way {
      right = contest.right_choices_after(way[..at])
      expect right.has(choice)
      if right.size < contest.choices_after(way[..at]).size { avoided_count += 1 }
      if contest.takes_a_taken_word(way[..at], choice) { ignored_count += 1 }
    }
  }

  expect avoided_count > 100 and ignored_count > 20
}

// This looks only at the finished verse, and not at the order in which the labels chose.
test "a label never repeats a kept end word if its rhyme has enough words that no other line uses" {
  set_time_limit(120s)
  kind = each(Kind.all)
  var checked_count = 0
  for seed in 0..3000 {
    var rng = random.new(seed)
    world = rival_world(kind, edit rng)
    verse = try_to_finish(world, edit rng) else continue
    kept =
      world.wishes.filter_map(wish => if wish is :keep(line) { ending_of(line).text } else { none })
    for label in labels_in_order(world) {
      lines = world.lines_labeled(label)
      if kept.is_empty() or lines.any(index => world.wishes[index] is :keep(_) | :typed(_)) {
        continue
      }

      used =
        endings_of(verse).filter(((index, _)) => not lines.has(index)).map(((_, word)) => word.text)
      sound = sound_of(ending_of(verse[lines[0]]))
      var without_used = copy world
      for edit word in without_used.words {
        if used.has(word.text) or sound_of(word) != sound { word.can_end_line = false }
      }

      if not without_used.can_write(lines) { continue }
      expect lines.all(index => not kept.has(ending_of(verse[index]).text))
      checked_count += 1
    }
  }

  expect checked_count > 50
}

test "the numbers can give every way for the labels to end that's right" {
  set_time_limit(120s)
  kind = each(Kind.all)
  var choice_count = 0
  for seed in 0..300 {
    var rng = random.new(seed)
    var world = rival_world(kind, edit rng)
    world.form.truncate(4)
    world.wishes.truncate(4)
    for edit link in world.links { link.weight = 1.0 }
    if try_to_finish(world, edit rng) is none { continue }
    contest = Contest(world)
    right = Set.of(contest.right_ways())
    if right.size > 1 { choice_count += 1 }
    expect_all_come_up(
      right,
      () => contest.way_of(try_to_finish(world, edit rng) else panic("it was written")),
    )
  }

  expect choice_count > 40
}
