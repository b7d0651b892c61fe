// Examples of filling lines: their meters, their fixed words, and the numbers that choose the rest.

import sim
import tasks
import verses { FixedWord, Line, LineError, LineForm, Link, Reason, Vocabulary, Word }
import /src/samples { form_of, vocabulary_of }
import ../support/calls { compose_refusal, composed, texts }
import ../support/lyrics { evening, two_rhymes }

test "each line follows its own meter" {
  vocabulary = vocabulary_of("the:x sea:/ returns:x/", "the>sea sea>returns")
  expect texts(composed(vocabulary, [LineForm("x/x/"), LineForm("???")]))
    == ["the sea returns", "sea returns"]
  expect composed(vocabulary, []).is_empty()
}

test "the first line that can't be filled is named, before any number is drawn" {
  form = [LineForm("/"), LineForm("x"), LineForm("//")]
  expect verses.compose(vocabulary_of("sea:/"), form, () => panic("a draw")) fails LineError {
    index: 1,
    reason: :no_words_fit,
  }
}

test "a line starts and ends only with words that allow it" (seed: Int) {
  vocabulary = Vocabulary(
    [Word("the", "x", can_end_line: false), Word("sea", "/", can_start_line: false)],
    [
      Link { from: "the", to: "sea" },
      Link { from: "the", to: "the" },
      Link { from: "sea", to: "sea" },
    ],
  )
  expect texts(composed(vocabulary, [LineForm("??")], seed)) == ["the sea"]
}

test "the same numbers give the same verse, and others give another" {
  vocabulary = vocabulary_of("la:/ di:x", "la>la la>di di>la di>di")
  form = [LineForm("?".repeat(40))]
  expect composed(vocabulary, form, 1) == composed(vocabulary, form, 1)
  expect composed(vocabulary, form, 1) != composed(vocabulary, form, 2)
}

test "composing draws one number for each word, even where labels have to share a key" {
  vocabulary = vocabulary_of("the:x sea:/:ee tree:/:ee", "the>sea the>tree")
  var count = 0
  _ = verses.compose(vocabulary, form_of("x/:A /:B x/:A /:B x/"), () => {
    count += 1
    0.5
  })

  expect count == 8
}

fn compose_by(number: F64) -> List<Line> {
  verses.compose(two_rhymes(), form_of("/"), () => number)
}

test "a number outside its range is a panic" {
  sim.allow_panics(1)
  number = each(1.0, -0.1, 0.0 / 0.0)
  expect tasks.isolated(() => compose_by(number)) fails tasks.StopReport { .. }
}

test "a fixed word steers the words before and after it" (seed: Int) {
  (fixed, expected) = each(
    (FixedWord { text: "a", place: :starts_at(0) }, "a river runs"),
    (FixedWord { text: "moon", place: :starts_at(1) }, "the moon returns"),
    (FixedWord { text: "recedes", place: :last }, "the sea recedes"),
  )
  expect texts(composed(evening(), [LineForm("x/x/", fixed: [fixed])], seed)) == [expected]
}

test "a line keeps all of its fixed words, in whatever order they're listed" (seed: Int) {
  form = [
    LineForm("????", fixed: [
      FixedWord { text: "runs", place: :last },
      FixedWord { text: "the", place: :starts_at(0) },
    ]),
  ]
  expect texts(composed(evening(), form, seed)) == ["the river runs"]
}

test "a fixed word that can't be kept is never dropped or moved" {
  (fixed, expected) = each(
    (FixedWord { text: "sun", place: :last }, Reason.unknown_fixed_word("sun")),
    (FixedWord { text: "sea", place: :starts_at(4) }, Reason.fixed_word_past_end("sea")),
    (FixedWord { text: "sea", place: :starts_at(0) }, Reason.no_words_fit),
    (FixedWord { text: "returns", place: :starts_at(3) }, Reason.no_words_fit),
    (FixedWord { text: "moon", place: :last }, Reason.no_words_fit),
  )
  expect compose_refusal(evening(), [LineForm("x/x/", fixed: [fixed])])
    == LineError { index: 0, reason: expected }
}

test "two words can't be fixed at one place" {
  form = [
    LineForm("x/", fixed: [
      FixedWord { text: "sea", place: :last },
      FixedWord { text: "moon", place: :starts_at(1) },
    ]),
  ]
  expect composed(evening(), form) fails LineError { index: 0, reason: :no_words_fit }
}

// How often each line comes up, for 12 evenly spread numbers.
fn line_counts(vocabulary: Vocabulary, pattern: Str) -> Map<Text, Int> {
  var counts = Map<Text, Int>()
  for n in 0..12 {
    counts.increment(
      verses.compose(vocabulary, form_of(pattern), () => (F64(n) + 0.5) / 12.0)[0].text()
    )
  }

  counts
}

test "first words are equally likely, however many pronunciations they have" {
  counts = line_counts(vocabulary_of("in:x sea:/ in:/"), "?")
  expect counts["in"] == 6 and counts["sea"] == 6
}

test "a link that's listed twice has the sum of its weights" {
  counts = line_counts(vocabulary_of("the:x sea:/ sky:/", "the>sea the>sky the>sea*2"), "x/")
  expect counts["the sea"] == 9 and counts["the sky"] == 3
}
