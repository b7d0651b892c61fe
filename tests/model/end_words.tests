// The slow model of which words the lines may end in: first those with labels, and then the rest.
// It tries every combination.

import verses { Line, Word }
import ./lines { Sound, World, ending_of, sound_of }
import ./sounds { labels_in_order, right_schemes }

// The last word of each of a label's lines.
pub type Choice = List<Word>

// What the labels have to choose from. They're listed in the order that they choose.
pub data Contest {
  world: World,
  labels: List<Text>,
  schemes: Set<List<Sound>>,
  endings: List<List<Word>>,  // By line: the words that it can end in, given its form and wish.
}

pub fn Contest.new(world: World) -> Contest {
  Contest {
    world,
    labels: labels_in_order(world),
    schemes: right_schemes(world),
    endings: List.filled_by(
      world.form.size,
      index => Set.of(world.lines_for(index).map(ending_of)).keys(),
    ),
  }
}

fn Contest.only_word(self, index: Size) -> Text? {
  if Set.of(@endings[index].map(word => word.text)).keys() is [only] { only } else { none }
}

fn sounds_chosen(choices: [Choice]) -> List<Sound> { choices.map(choice => sound_of(choice[0])) }

// The next label's choices that rhyme, and have a sound that's right after the `earlier` ones.
pub fn Contest.choices_after(self, earlier: List<Choice>) -> List<Choice> {
  lines = @world.lines_labeled(@labels[earlier.size])
  var choices: List<Choice> = [[]]
  for index in lines {
    choices = choices.flat_map(choice => {
      partners = List.filled_by(choice.size, member => (lines[member], choice[member]))
      @endings[index]
        .filter(word => @world.rhymes(index, word, partners))
        .map(word => choice + [word])
    })
  }

  choices.filter(choice => {
    start = sounds_chosen(earlier + [choice])
    @schemes.any(scheme => scheme[..start.size] == start)
  })
}

pub fn Contest.takes_a_taken_word(self, earlier: [Choice], choice: Choice) -> Bool {
  label = @labels[earlier.size]
  var taken = earlier.flat_map(words => words.map(word => word.text))
  for index, line in @world.form {
    if line.rhyme != label and @only_word(index) is some(text) { taken.push(text) }
  }

  any member, index in @world.lines_labeled(label) {
    @world.wishes.get(index) is not some(:keep(_) | :typed(_))
      and @only_word(index) is none
      and taken.has(choice[member].text)
  }
}

pub fn Contest.right_choices_after(self, earlier: List<Choice>) -> List<Choice> {
  choices = @choices_after(earlier)
  untaken = choices.filter(choice => not @takes_a_taken_word(earlier, choice))
  if untaken.is_empty() { choices } else { untaken }
}

// Every way for all of the labels to choose.
pub fn Contest.right_ways(self) -> List<List<Choice>> {
  var ways: List<List<Choice>> = [[]]
  for _ in @labels {
    ways = ways.flat_map(way => @right_choices_after(way).map(choice => way + [choice]))
  }

  ways
}

// Of the sounds that are right for a label, taken words may rule some out.
pub fn schemes_with_right_end_words(world: World) -> Set<List<Sound>> {
  Set.of(Contest(world).right_ways().map(way => sounds_chosen(way)))
}

pub fn Contest.way_of(self, verse: [Line]) -> List<Choice> {
  @labels.map(label => @world.lines_labeled(label).map(index => ending_of(verse[index])))
}

pub fn end_words(verse: [Line]) -> List<Text> { verse.map(line => ending_of(line).text) }

pub fn needs_own(world: World, index: Size) -> Bool {
  world.form[index].rhyme is none and world.wishes[index] is :open | :replace(_)
}

pub fn are_own(world: World, ends: [Text]) -> Bool {
  every index, word in ends {
    not needs_own(world, index) or ends.count(other => other == word) == 1
  }
}

// Every way for the lines to end, if only those that `is_free` picks may differ from the verse's.
pub fn ways_to_end(world: World, verse: [Line], is_free: fn(Size) -> Bool) -> List<List<Text>> {
  var ways: List<List<Text>> = [[]]
  for index, own in end_words(verse) {
    words = if is_free(index) { Set.of(end_words(world.lines_for(index))).keys() } else { [own] }
    ways = ways.flat_map(way => words.map(word => way + [word]))
  }

  ways
}

// The ways with the most different words, given the lines that have labels or are kept or typed.
pub fn right_unlabeled_ways(world: World, verse: [Line]) -> List<List<Text>> {
  ways = ways_to_end(world, verse, index => needs_own(world, index))
  most = ways.map(way => Set.of(way).size).max()
  ways.filter(way => Set.of(way).size == most)
}
