import random
import ./src/samples { vocabulary_of }

fn composed(vocabulary: Vocabulary, form: [LineForm], seed: Int = 0) -> List<Line> {
  var rng = random.new(seed)
  compose(vocabulary, form, () => rng.float())
}

fn texts(verse: [Line]) -> List<Text> { verse.map(line => line.text()) }

test "each line follows its own meter" {
  vocabulary = vocabulary_of("the:x sea:/ returns:x/", "the>sea sea>returns")
  expect texts(composed(vocabulary, [LineForm("x/x/"), LineForm("???")]))
    == ["the sea returns", "sea returns"]
  expect composed(vocabulary, []).is_empty()
}

test "the first line that can't be filled is named, before any number is drawn" {
  form = [LineForm("/"), LineForm("x"), LineForm("//")]
  expect compose(vocabulary_of("sea:/"), form, () => panic("a draw")) fails LineError {
    index: 1,
    reason: :no_words_fit,
  }
}

test "a line starts and ends only with words that allow it" (seed: Int) {
  vocabulary = Vocabulary(
    [Word("the", "x", can_end_line: false), Word("sea", "/", can_start_line: false)],
    [
      Link { from: "the", to: "sea" },
      Link { from: "the", to: "the" },
      Link { from: "sea", to: "sea" },
    ],
  )
  expect texts(composed(vocabulary, [LineForm("??")], seed)) == ["the sea"]
}

test "the same numbers give the same verse, and others give another" {
  vocabulary = vocabulary_of("la:/ di:x", "la>la la>di di>la di>di")
  form = [LineForm("?".repeat(40))]
  expect composed(vocabulary, form, 1) == composed(vocabulary, form, 1)
  expect composed(vocabulary, form, 1) != composed(vocabulary, form, 2)
}

fn evening() -> Vocabulary {
  vocabulary_of(
    "the:x a:x moon:/ sea:/ river:/x returns:x/ recedes:x/ runs:/",
    "the>moon the>sea the>river a>river moon>returns sea>recedes river>runs",
  )
}

test "a fixed word steers the words before and after it" (seed: Int) {
  (fixed, expected) = each(
    (FixedWord { text: "a", place: :starts_at(0) }, "a river runs"),
    (FixedWord { text: "moon", place: :starts_at(1) }, "the moon returns"),
    (FixedWord { text: "recedes", place: :last }, "the sea recedes"),
  )
  expect texts(composed(evening(), [LineForm("x/x/", fixed: [fixed])], seed)) == [expected]
}

test "a line keeps all of its fixed words, in whatever order they're listed" (seed: Int) {
  form = [
    LineForm("????", fixed: [
      FixedWord { text: "runs", place: :last },
      FixedWord { text: "the", place: :starts_at(0) },
    ]),
  ]
  expect texts(composed(evening(), form, seed)) == ["the river runs"]
}

test "a fixed word that can't be kept is never dropped or moved" {
  (fixed, expected) = each(
    (FixedWord { text: "sun", place: :last }, Reason.unknown_fixed_word("sun")),
    (FixedWord { text: "sea", place: :starts_at(4) }, Reason.fixed_word_past_end("sea")),
    (FixedWord { text: "sea", place: :starts_at(0) }, Reason.no_words_fit),
    (FixedWord { text: "returns", place: :starts_at(3) }, Reason.no_words_fit),
    (FixedWord { text: "moon", place: :last }, Reason.no_words_fit),
  )
  expect refusal(evening(), [LineForm("x/x/", fixed: [fixed])])
    == LineError { index: 0, reason: expected }
}

test "two words can't be fixed at one place" {
  form = [
    LineForm("x/", fixed: [
      FixedWord { text: "sea", place: :last },
      FixedWord { text: "moon", place: :starts_at(1) },
    ]),
  ]
  expect composed(evening(), form) fails LineError { index: 0, reason: :no_words_fit }
}

fn refusal(vocabulary: Vocabulary, form: [LineForm]) -> LineError? {
  _ = composed(vocabulary, form) catch error { return error }
  none
}
