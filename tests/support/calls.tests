// Short ways for the examples to call the package.

import random
import verses { Line, LineError, LineForm, Vocabulary, Wish }
import /src/samples { form_of }

pub fn composed(vocabulary: Vocabulary, form: [LineForm], seed: Int = 0) -> List<Line> {
  var rng = random.new(seed)
  verses.compose(vocabulary, form, () => rng.float())
}

pub fn compose_refusal(vocabulary: Vocabulary, form: [LineForm]) -> LineError? {
  _ = composed(vocabulary, form) catch error { return error }
  none
}

pub fn finished(vocabulary: Vocabulary, form: Str, wishes: [Wish], seed: Int) -> List<Line> {
  var rng = random.new(seed)
  verses.finish(vocabulary, form_of(form), wishes, () => rng.float())
}

// Also checks that one number was drawn for each word of the new line.
pub fn redone(
  vocabulary: Vocabulary,
  form: [LineForm],
  verse: [Line],
  index: Size,
  seed: Int = 0,
) -> List<Line> {
  var rng = random.new(seed), draw_count = 0
  new_verse = verses.redo(vocabulary, form, verse, index, () => {
    draw_count += 1
    rng.float()
  })

  expect draw_count == new_verse[index].words.size
  new_verse
}

pub fn texts(verse: [Line]) -> List<Text> { verse.map(line => line.text()) }

// How often each verse comes up. Lines are open unless there are wishes.
pub fn tally(vocabulary: Vocabulary, form: [LineForm], wishes: [Wish] = []) -> Map<Text, Int> {
  var counts = Map<Text, Int>()
  for seed in 0..1000 {
    var rng = random.new(seed)
    verse = if wishes.is_empty() {
      verses.compose(vocabulary, form, () => rng.float())
    } else {
      verses.finish(vocabulary, form, wishes, () => rng.float())
    }

    counts.increment(texts(verse).join(", "))
  }

  counts
}

// The verses that come up, in alphabetical order.
pub fn found(vocabulary: Vocabulary, form: Str, wishes: [Wish] = []) -> List<Text> {
  tally(vocabulary, form_of(form), wishes).keys().sorted()
}
