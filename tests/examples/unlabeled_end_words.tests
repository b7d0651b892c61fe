// Examples of how the lines with no label get end words of their own.

import random
import verses { FixedWord, Vocabulary, Wish, Word }
import /src/samples { form_of, link_of, vocabulary_of }
import ../support/calls { found, tally, texts }
import ../support/lyrics { keep, other_than, small }

test "a ballad stanza has four end words, whichever key its label takes" {
  var keys = Set<Text?>()
  for seed in 0..200 {
    var rng = random.new(seed)
    verse = verses.compose(small(), form_of("x/x/ x/x/:B x/x/ x/x/:B"), () => rng.float())
    expect verse.map(line => line.words[2].text).sorted() == ["day", "light", "night", "way"]
    keys.add(verse[1].words[2].rhyme_key)
  }

  expect keys.size == 2 and keys.has("ight") and keys.has("ay")
}

test "three lines use three words, in every order" {
  expect found(vocabulary_of("day:/ night:/ rain:/"), "/ / /") == [
    "day, night, rain",
    "day, rain, night",
    "night, day, rain",
    "night, rain, day",
    "rain, day, night",
    "rain, night, day",
  ]
}

test "a word is the same however it's said" {
  vocabulary = vocabulary_of("wind:/:inned wind:/:ined rain:/:ain")
  expect found(vocabulary, each("/ /", "/ /:A")) == ["rain, wind", "wind, rain"]
}

test "an open or replaced line gives way to a later one that's typed or kept" {
  second = each(Wish.typed("the quiet light"), keep("the quiet light"))
  expect found(small(), "x/x/ x/x/", [:open, second]) == [
    "the quiet day, the quiet light",
    "the quiet night, the quiet light",
    "the quiet way, the quiet light",
  ]
  expect found(small(), "x/x/ x/x/", [other_than("the quiet day"), second])
    == ["the quiet night, the quiet light", "the quiet way, the quiet light"]
}

test "the weights decide among the end words that are left" {
  vocabulary =
    vocabulary_of("the:x night:/:ight day:/:ay rain:/:ain", "the>night*100 the>day*3 the>rain")
  var form = form_of("x/ x/:A")
  form[1].fixed.push(FixedWord { text: "night", place: :last })
  counts = tally(vocabulary, form)
  expect counts.keys().sorted() == ["the day, the night", "the rain, the night"]
  expect 700 < counts["the day, the night"] < 800
}

test "a word may come back inside a line" {
  expect found(vocabulary_of("night:/ falls:/", "night>falls"), "// /") == ["night falls, night"]
}

test "a line leaves a later one its only end word, even by way of a third" {
  expect found(vocabulary_of("night:/ falls:/", "night>falls"), "/ //") == ["night, night falls"]
  vocabulary = vocabulary_of("the:x sea:/ sky:/ sun:/", "the>sea the>sky sun>sea")
  expect found(vocabulary, "/ x/ //") == ["sun, the sky, sun sea"]
}

test "with too few end words there's still a verse, which uses them all" {
  expect found(vocabulary_of("day:/"), "/ /") == ["day, day"]
  expect found(vocabulary_of("sea:/:ee tree:/:ee"), "/ /:A /:A").size == 4
  expect found(vocabulary_of("day:/ night:/"), "/ / /") == [
    "day, day, night",
    "day, night, day",
    "day, night, night",
    "night, day, day",
    "night, day, night",
    "night, night, day",
  ]
}

test "a line is replaced even if that repeats an end word" {
  expect found(vocabulary_of("day:/:ay night:/:ight"), "/ /", [other_than("day"), keep("night")])
    == ["night, night"]
}

test "kept and typed lines may share an end word" {
  wishes = [keep("the quiet light"), Wish.typed("the silver light")]
  expect found(small(), "x/x/ x/x/", wishes) == ["the quiet light, the silver light"]
}

// "at night" is both one word and two.
fn at_night_with(more: [Word]) -> Vocabulary {
  Vocabulary([Word("at", "x"), Word("night", "/"), Word("at night", "x/")] + more, [
    link_of("at>night"),
  ])
}

// The end words that come up together.
fn end_words_found(vocabulary: Vocabulary, form: Str, wishes: [Wish]) -> List<Text> {
  verses_found = List.filled_by(200, seed => {
    var rng = random.new(seed)
    verse = verses.finish(vocabulary, form_of(form), wishes, () => rng.float())
    verse.map(line => line.words[line.words.size - 1].text).join(", ")
  })

  Set.of(verses_found).keys().sorted()
}

test "a typed line is divided so as to leave an open line its only end word" {
  expect end_words_found(at_night_with([]), "x/ /", [:typed("at night"), :open])
    == ["at night, night"]

  // The last line uses up "day", which the second would otherwise do with.
  expect end_words_found(at_night_with([Word("day", "/")]), "x/ / /", [
    :typed("at night"),
    :open,
    :typed("day"),
  ]) == ["at night, night, day"]
}

test "a typed line may be divided either way if the open line can give way" {
  expect end_words_found(at_night_with([Word("day", "/")]), "x/ /", [:typed("at night"), :open])
    == ["at night, day", "at night, night", "night, day"]
}

test "a line with no label doesn't steer away from a label's key" {
  vocabulary = vocabulary_of("sea:/:ee tree:/:ee free:/:ee sky:/:y high:/:y")
  expect texts(verses.compose(vocabulary, form_of("/:A /:A /"), () => 0.0))
    == ["sea", "tree", "free"]
}
