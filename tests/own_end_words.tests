// Compares the end words of lines with no label to those of a model that tries every combination.

import random
import verses { Line, Vocabulary, Wish }
import ./model { Kind, World, ending_of, world_of }
import ./with_wishes { add_wishes }

// Most lines lose their labels, so that they compete for end words.
fn unrhymed_world(kind: Kind, edit rng: random.Rng) -> World {
  var world = world_of(kind, edit rng)
  world.form.truncate(5)
  for edit line in world.form {
    if rng.chance(0.7) { line.rhyme = none }
  }

  if rng.chance(0.5) { return add_wishes(world, edit rng) }
  World { ..world, wishes: world.form.map(_ => Wish.open) }
}

fn finished(world: World, edit rng: random.Rng) -> List<Line>? {
  vocabulary = Vocabulary(world.words, world.links)
  verses.finish(vocabulary, world.form, world.wishes, () => rng.float()) catch _ { return none }
}

fn end_words(verse: [Line]) -> List<Text> { verse.map(line => ending_of(line).text) }

fn needs_own(world: World, index: Size) -> Bool {
  world.form[index].rhyme is none and world.wishes[index] is :open | :replace(_)
}

fn are_own(world: World, ends: [Text]) -> Bool {
  every index, word in ends {
    not needs_own(world, index) or ends.count(other => other == word) == 1
  }
}

// Every way for the lines to end, if only those that `is_free` picks may differ from the verse's.
fn ways_to_end(world: World, verse: [Line], is_free: fn(Size) -> Bool) -> List<List<Text>> {
  var ways: List<List<Text>> = [[]]
  for index, own in end_words(verse) {
    words = if is_free(index) { Set.of(end_words(world.lines_for(index))).keys() } else { [own] }
    ways = ways.flat_map(way => words.map(word => way + [word]))
  }

  ways
}

// The ways with the most different words, given the lines that have labels or are kept or typed.
fn right_ways(world: World, verse: [Line]) -> List<List<Text>> {
  ways = ways_to_end(world, verse, index => needs_own(world, index))
  most = ways.map(way => Set.of(way).size).max()
  ways.filter(way => Set.of(way).size == most)
}

test "lines have their own end words if they can, and otherwise as many as there can be" {
  set_time_limit(120s)
  kind = each(Kind.all)
  var own_count = 0, repeat_count = 0
  for seed in 0..2000 {
    var rng = random.new(seed)
    world = unrhymed_world(kind, edit rng)
    indexes = List.filled_by(world.form.size, index => Size(index))
    verse = finished(world, edit rng) else {
      expect not world.can_write(indexes)
      continue
    }

    right = right_ways(world, verse)
    expect world.accepts(verse) and right.has(end_words(verse))
    expect are_own(world, end_words(verse)) == right.any(way => are_own(world, way))
    if indexes.count(index => needs_own(world, index)) < 2 { continue }
    if are_own(world, end_words(verse)) { own_count += 1 } else { repeat_count += 1 }
  }

  expect own_count > 100 and repeat_count > 50
}

test "the numbers can give every way to end that's right" {
  set_time_limit(120s)
  var choice_count = 0
  for seed in 0..150 {
    var rng = random.new(seed)
    var world = world_of(:small, edit rng)
    for edit link in world.links { link.weight = 1.0 }
    for edit line in world.form { line.rhyme = none }
    world.wishes = world.form.map(_ => Wish.open)
    verse = finished(world, edit rng) else continue
    var unseen = Set.of(right_ways(world, verse))
    if unseen.size > 1 { choice_count += 1 }
    for _ in 0..1_000_000 {
      if unseen.is_empty() { break }
      unseen.swap_remove(end_words(finished(world, edit rng) else []))
    }

    expect unseen.is_empty()
  }

  expect choice_count > 40
}

test "how one typed line is divided never costs a line its own end word" {
  set_time_limit(120s)
  var contested_count = 0
  for seed in 0..4000 {
    var rng = random.new(seed)
    var world = unrhymed_world(:phrases, edit rng)
    typed = rng.below(world.form.size)
    line = rng.choice(world.good_lines(typed)) else continue
    world.form[typed].rhyme = none
    for edit wish in world.wishes {
      if wish is :typed(_) { wish = :open }
    }

    world.wishes[typed] = :typed(line.text())
    verse = finished(world, edit rng) else continue
    ways = ways_to_end(world, verse, index => index == typed or needs_own(world, index))
    good = ways.filter(way => are_own(world, way))
    expect are_own(world, end_words(verse)) == (good.size > 0)
    if 0 < Set.of(good.map(way => way[typed])).size < Set.of(ways.map(way => way[typed])).size {
      contested_count += 1
    }
  }

  expect contested_count > 20
}

test "a redone line has its own end word if a new line can, and draws one number for each word" {
  set_time_limit(120s)
  kind = each(Kind.all)
  var own_count = 0, repeat_count = 0
  for seed in 0..2000 {
    var rng = random.new(seed)
    world = World { ..unrhymed_world(kind, edit rng), wishes: [] }
    vocabulary = Vocabulary(world.words, world.links)
    verse = verses.compose(vocabulary, world.form, () => rng.float()) catch _ { continue }
    for index, line_form in world.form {
      others = world.other_lines(verse, index)
      if line_form.rhyme is not none or others.is_empty() { continue }
      var draw_count = 0
      line = verses.redo(vocabulary, world.form, verse, index, () => {
        draw_count += 1
        rng.float()
      })[index]

      used = end_words(verse[..index] + verse[index + 1..])
      is_own = not used.has(ending_of(line).text)
      expect others.has(line) and draw_count == line.words.size
      expect is_own == end_words(others).any(word => not used.has(word))
      if is_own { own_count += 1 } else { repeat_count += 1 }
    }
  }

  expect own_count > 400 and repeat_count > 50
}
