// Compares the end words of lines with labels to those of a model that tries every combination.

import random
import verses { Line, Vocabulary, Wish, Word }
import ./model { Kind, Sound, World, ending_of, endings_of, sound_of, world_of }
import ./rhyme_sounds { labels_in_order, right_schemes }
import ./with_wishes { add_wishes }

// The last word of each of a label's lines.
type Choice = List<Word>

// What the labels have to choose from. They're listed in the order that they choose.
data Contest {
  world: World,
  labels: List<Text>,
  schemes: Set<List<Sound>>,
  endings: List<List<Word>>,  // By line: the words that it can end in, given its form and wish.
}

fn Contest.new(world: World) -> Contest {
  Contest {
    world,
    labels: labels_in_order(world),
    schemes: right_schemes(world),
    endings: List.filled_by(
      world.form.size,
      index => Set.of(world.lines_for(index).map(ending_of)).keys(),
    ),
  }
}

fn Contest.only_word(self, index: Size) -> Text? {
  if Set.of(@endings[index].map(word => word.text)).keys() is [only] { only } else { none }
}

fn scheme_of(choices: [Choice]) -> List<Sound> { choices.map(choice => sound_of(choice[0])) }

// The next label's choices that rhyme, and have a sound that's right after the `earlier` ones.
fn Contest.choices_after(self, earlier: List<Choice>) -> List<Choice> {
  lines = @world.lines_labeled(@labels[earlier.size])
  var choices: List<Choice> = [[]]
  for index in lines {
    choices = choices.flat_map(choice => {
      partners = List.filled_by(choice.size, member => (lines[member], choice[member]))
      @endings[index]
        .filter(word => @world.rhymes(index, word, partners))
        .map(word => choice + [word])
    })
  }

  choices.filter(choice => {
    start = scheme_of(earlier + [choice])
    @schemes.any(scheme => scheme[..start.size] == start)
  })
}

fn Contest.takes_a_taken_word(self, earlier: [Choice], choice: Choice) -> Bool {
  label = @labels[earlier.size]
  var taken = earlier.flat_map(words => words.map(word => word.text))
  for index, line in @world.form {
    if line.rhyme != label and @only_word(index) is some(text) { taken.push(text) }
  }

  any member, index in @world.lines_labeled(label) {
    @world.wishes.get(index) is not some(:keep(_) | :typed(_))
      and @only_word(index) is none
      and taken.has(choice[member].text)
  }
}

fn Contest.right_choices_after(self, earlier: List<Choice>) -> List<Choice> {
  choices = @choices_after(earlier)
  clear = choices.filter(choice => not @takes_a_taken_word(earlier, choice))
  if clear.is_empty() { choices } else { clear }
}

// Every way for all of the labels to choose.
fn Contest.right_ways(self) -> List<List<Choice>> {
  var ways: List<List<Choice>> = [[]]
  for _ in @labels {
    ways = ways.flat_map(way => @right_choices_after(way).map(choice => way + [choice]))
  }

  ways
}

// Of the sounds that are right for a label, taken words may rule some out.
pub fn schemes_with_right_end_words(world: World) -> Set<List<Sound>> {
  Set.of(Contest(world).right_ways().map(way => scheme_of(way)))
}

fn Contest.way_of(self, verse: [Line]) -> List<Choice> {
  @labels.map(label => @world.lines_labeled(label).map(index => ending_of(verse[index])))
}

// Some lines lose their labels, and some get new ones, so that more of them compete for words.
fn rival_world(kind: Kind, edit rng: random.Rng) -> World {
  var world = world_of(kind, edit rng)
  for edit line in world.form {
    if rng.chance(0.4) {
      line.rhyme = if rng.chance(0.5) { none } else { "other {rng.below(3)}" }
    }
  }

  if rng.chance(0.5) { return add_wishes(world, edit rng) }
  World { ..world, wishes: world.form.map(_ => Wish.open) }
}

fn finished(world: World, edit rng: random.Rng) -> List<Line>? {
  vocabulary = Vocabulary(world.words, world.links)
  verses.finish(vocabulary, world.form, world.wishes, () => rng.float()) catch _ { return none }
}

test "a label avoids taken words if it can, after the most sounds and earlier labels' sounds" {
  set_time_limit(120s)
  kind = each(Kind.all)
  var avoided_count = 0, ignored_count = 0
  for seed in 0..3000 {
    var rng = random.new(seed)
    world = rival_world(kind, edit rng)
    verse = finished(world, edit rng) else continue
    contest = Contest(world)
    way = contest.way_of(verse)
    for at, choice in way {
      right = contest.right_choices_after(way[..at])
      expect right.has(choice)
      if right.size < contest.choices_after(way[..at]).size { avoided_count += 1 }
      if contest.takes_a_taken_word(way[..at], choice) { ignored_count += 1 }
    }
  }

  expect avoided_count > 100 and ignored_count > 20
}

// This looks only at the finished verse, and not at the order in which the labels chose.
test "a label never repeats a kept end word if its rhyme has enough words that no other line uses" {
  set_time_limit(120s)
  kind = each(Kind.all)
  var checked_count = 0
  for seed in 0..3000 {
    var rng = random.new(seed)
    world = rival_world(kind, edit rng)
    verse = finished(world, edit rng) else continue
    kept =
      world.wishes.filter_map(wish => if wish is :keep(line) { ending_of(line).text } else { none })
    for label in labels_in_order(world) {
      lines = world.lines_labeled(label)
      if kept.is_empty() or lines.any(index => world.wishes[index] is :keep(_) | :typed(_)) {
        continue
      }

      used =
        endings_of(verse).filter(((index, _)) => not lines.has(index)).map(((_, word)) => word.text)
      sound = sound_of(ending_of(verse[lines[0]]))
      var without_used = copy world
      for edit word in without_used.words {
        if used.has(word.text) or sound_of(word) != sound { word.can_end_line = false }
      }

      if not without_used.can_write(lines) { continue }
      expect lines.all(index => not kept.has(ending_of(verse[index]).text))
      checked_count += 1
    }
  }

  expect checked_count > 50
}

test "the numbers can give every way for the labels to end that's right" {
  set_time_limit(120s)
  kind = each(Kind.all)
  var choice_count = 0
  for seed in 0..300 {
    var rng = random.new(seed)
    var world = rival_world(kind, edit rng)
    world.form.truncate(4)
    world.wishes.truncate(4)
    for edit link in world.links { link.weight = 1.0 }
    if finished(world, edit rng) is none { continue }
    contest = Contest(world)
    var unseen = Set.of(contest.right_ways())
    if unseen.size > 1 { choice_count += 1 }
    for _ in 0..1_000_000 {
      if unseen.is_empty() { break }
      unseen.swap_remove(contest.way_of(finished(world, edit rng) else panic("it was written")))
    }

    expect unseen.is_empty()
  }

  expect choice_count > 40
}
