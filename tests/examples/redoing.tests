// Examples of redoing one line of a verse: what it can be, how it ends, and when it's refused.

import random
import verses { FixedWord, Line, LineError, LineForm, Reason, Vocabulary, Word }
import /src/samples { form_of, link_of, vocabulary_of }
import ../support/calls { composed, redone, texts }
import ../support/lyrics { evening, line_of, small, two_rhymes, verse_of }

test "a redone line is new, and rhymes with the kept lines before and after it" (seed: Int) {
  vocabulary = vocabulary_of("sea:/:ee tree:/:ee free:/:ee key:/:ee sky:/:y")
  verse = verse_of("sea:/:ee tree:/:ee free:/:ee")
  expect texts(redone(vocabulary, form_of("/:A /:A /:A"), verse, 1, seed)) == ["sea", "key", "free"]
}

test "a line can be redone to a new form" (seed: Int) {
  verse = composed(evening(), form_of("x/ x/"), seed)
  form = [LineForm("x/"), LineForm("x/x/", fixed: [FixedWord { text: "returns", place: :last }])]
  expect texts(redone(evening(), form, verse, 1, seed)) == [verse[0].text(), "the moon returns"]
}

test "the old line may be empty, or have words that are no longer known" {
  verse = verse_of("sea:/:ee") + [Line { words: vocabulary_of(each("", "gone:/")).words }]
  expect texts(redone(two_rhymes(), form_of("/:A /:A"), verse, 1)) == ["sea", "tree"]
}

test "a redone line ends in a word that no other line does" (seed: Int) {
  verse = ["the quiet day", "the quiet night", "the silver light"].map(line_of)
  expect redone(small(), form_of("x/x/ x/x/:B x/x/:B"), verse, 0, seed)[0].text() == "the quiet way"
}

test "a redone line may keep its end word" (seed: Int) {
  verse = ["the quiet light", "the quiet night", "the quiet day", "the quiet way"].map(line_of)
  expect redone(small(), form_of("x/x/ x/x/ x/x/ x/x/"), verse, 0, seed)[0].text()
    == "the silver light"
}

test "a redone line with a label may keep its end word too" (seed: Int) {
  verse = ["the quiet light", "the quiet night", "the quiet day", "the quiet way"].map(line_of)
  expect redone(small(), form_of("x/x/:A x/x/ x/x/ x/x/"), verse, 0, seed)[0].text()
    == "the silver light"
}

test "a redone line repeats an end word sooner than stay as it was" (seed: Int) {
  vocabulary = vocabulary_of("day:/:ay night:/:ight")
  expect redone(vocabulary, form_of("/ /"), ["day", "night"].map(line_of), 0, seed)[0].text()
    == "night"
}

test "a redone line with a label leaves a line with none its end word" (seed: Int) {
  vocabulary = vocabulary_of("day:/:ay night:/:ight way:/:ay")
  expect redone(vocabulary, form_of("/:A /"), ["day", "night"].map(line_of), 0, seed)[0].text()
    == "way"
}

test "a redone line takes another label's key sooner than stay as it was" {
  vocabulary = vocabulary_of("sea:/:ee sky:/:y")
  expect texts(redone(vocabulary, form_of("/:A /:B"), verse_of("sea:/:ee sky:/:y"), 1))
    == ["sea", "sea"]
}

test "a redone line with a label repeats an end word only if it has nothing else" (seed: Int) {
  (more, expected) = each((" white:/:ight", "white"), ("", "bright"))
  vocabulary = vocabulary_of("day:/:ay way:/:ay night:/:ight light:/:ight bright:/:ight{more}")
  verse = verse_of("bright:/:ight night:/:ight light:/:ight")
  expect texts(redone(vocabulary, form_of("/ /:B /:B"), verse, 1, seed))
    == ["bright", expected, "light"]
}

test "a redone line avoids another label's word with no key" (seed: Int) {
  vocabulary = vocabulary_of("love:/ heart:/ home:/")
  expect texts(redone(vocabulary, form_of("/:A /:B"), verse_of("love:/ heart:/"), 0, seed))
    == ["home", "heart"]
}

test "a redone line repeats an end word sooner than take another label's sound" (seed: Int) {
  vocabulary = vocabulary_of("love:/ day:/:ay night:/:ight light:/:ight")
  verse = verse_of("love:/ night:/:ight day:/:ay")
  expect texts(redone(vocabulary, form_of("/:A /:B /"), verse, 0, seed)) == ["day", "night", "day"]
}

// "by the" is both one word and two.
fn shore(more_links: Str = "") -> Vocabulary {
  words = [
    Word("by", "x"),
    Word("the", "x", can_start_line: false),
    Word("by the", "xx"),
    Word("sea", "/"),
    Word("shore", "/"),
  ]
  Vocabulary(words, "by>the,the>sea,by the>sea{more_links}".split(',').map(link_of))
}

test "a redone line doesn't read the same with its words divided another way" (seed: Int) {
  form = form_of("xx/")
  verse = composed(shore(), form, seed)
  expect texts(redone(shore(",the>shore"), form, verse, 0, seed)) == ["by the shore"]
  expect redone(shore(), form, verse, 0, seed) fails LineError { index: 0, reason: :no_other_line }
}

test "a line isn't redone by saying it another way" {
  vocabulary = vocabulary_of("fire:/ fire:/x")
  expect redone(vocabulary, form_of("/x"), verse_of("fire:/"), 0) fails LineError {
    index: 0,
    reason: :no_other_line,
  }
}

test "a line that can't be redone is named" {
  verse = verse_of("sea:/:ee tree:/:ee")
  expect redone(two_rhymes(), form_of("/:A /:A"), verse, 1) fails LineError {
    index: 1,
    reason: :no_other_line,
  }

  expect redone(two_rhymes(), form_of("/:A x:A"), verse, 1) fails LineError {
    index: 1,
    reason: :no_words_fit,
  }

  expect redone(vocabulary_of("sea:/:ee sky:/:y"), form_of("/:A /:A"), verse, 1) fails LineError {
    index: 1,
    reason: :no_rhyme,
  }
}

test "a kept line that doesn't scan, rhyme or use the vocabulary is named" {
  (pattern, second) =
    each(("x", "tree:/:ee"), ("/", "sky:/:y"), ("/", "sea:/:ee"), ("/", "bee:/:ee"))
  verse = verse_of("sea:/:ee {second} high:/:y")
  expect redone(two_rhymes(), form_of("/:A {pattern}:A /"), verse, 2) fails LineError {
    index: 1,
    reason: :bad_kept_line,
  }
}

test "a line that the form or the verse lacks is named" {
  verse = verse_of("sea:/:ee tree:/:ee")
  expect redone(two_rhymes(), form_of("/ /"), verse, 2) fails LineError {
    index: 2,
    reason: :no_such_line,
  }

  expect redone(two_rhymes(), form_of("/ / /"), verse, 0) fails LineError {
    index: 2,
    reason: :no_such_line,
  }

  expect redone(two_rhymes(), form_of("/"), verse, 0) fails LineError {
    index: 1,
    reason: :no_such_line,
  }
}

test "a refusal draws the old line's numbers if only that line fits, and none if no line does" (
  seed: Int,
) {
  (lines, reason, expected_count) =
    each(("x/:A /:A", Reason.no_other_line, 2), ("x:A /:A", Reason.no_rhyme, 0))
  vocabulary = vocabulary_of("the:x day:/:ay way:/:ay", "the>day")
  verse = composed(vocabulary, form_of("x/:A /:A"), seed)
  expect texts(verse) == ["the day", "way"]

  var rng = random.new(seed), draw_count = 0
  expect verses.redo(vocabulary, form_of(lines), verse, 0, () => {
    draw_count += 1
    rng.float()
  }) fails LineError(error) and error == LineError { index: 0, reason }

  expect draw_count == expected_count
}
