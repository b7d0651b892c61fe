import random
import ./src/samples { vocabulary_of }

fn composed(vocabulary: Vocabulary, form: [LineForm], seed: Int = 0) -> List<Line> {
  var rng = random.new(seed)
  compose(vocabulary, form, () => rng.float())
}

fn texts(verse: [Line]) -> List<Text> { verse.map(line => line.text()) }

test "each line follows its own meter" {
  vocabulary = vocabulary_of("the:x sea:/ returns:x/", "the>sea sea>returns")
  expect texts(composed(vocabulary, [LineForm("x/x/"), LineForm("???")]))
    == ["the sea returns", "sea returns"]
  expect composed(vocabulary, []).is_empty()
}

test "the first line that can't be filled is named, before any number is drawn" {
  form = [LineForm("/"), LineForm("x"), LineForm("//")]
  expect compose(vocabulary_of("sea:/"), form, () => panic("a draw")) fails LineError {
    index: 1,
    reason: :no_words_fit,
  }
}

test "a line starts and ends only with words that allow it" (seed: Int) {
  vocabulary = Vocabulary(
    [Word("the", "x", can_end_line: false), Word("sea", "/", can_start_line: false)],
    [
      Link { from: "the", to: "sea" },
      Link { from: "the", to: "the" },
      Link { from: "sea", to: "sea" },
    ],
  )
  expect texts(composed(vocabulary, [LineForm("??")], seed)) == ["the sea"]
}

test "the same numbers give the same verse, and others give another" {
  vocabulary = vocabulary_of("la:/ di:x", "la>la la>di di>la di>di")
  form = [LineForm("?".repeat(40))]
  expect composed(vocabulary, form, 1) == composed(vocabulary, form, 1)
  expect composed(vocabulary, form, 1) != composed(vocabulary, form, 2)
}
