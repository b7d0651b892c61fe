// Examples of finishing a verse around the lines that the caller already has.

import verses { FixedWord, Line, LineError, LineForm, Reason, Vocabulary, Wish, Word }
import /src/samples { form_of, link_of, vocabulary_of, white_space, word_of }
import ../support/calls { finished, found, texts }
import ../support/lyrics { keep, line_of, other_than, small }

// A refusal comes before any number is drawn, so it's the same for all of them.
fn finish_refusal(vocabulary: Vocabulary, form: [LineForm], wishes: [Wish]) -> LineError? {
  _ = verses.finish(vocabulary, form, wishes, () => panic("a draw")) catch error { return error }
  none
}

test "a late line sets an earlier one's rhyme, and the weights decide the rest" {
  wishes: List<Wish> = [
    :open,
    :open,
    :typed(" "),
    each(keep("the quiet night"), Wish.typed(" the quiet night\n")),
  ]
  var seconds = Map<Text, Int>()
  for seed in 0..1000 {
    verse = texts(finished(small(), "x/x/:A x/x/:B x/x/:A x/x/:B", wishes, seed))
    expect [verse[0], verse[2]].sorted() == ["the quiet day", "the quiet way"]
    expect verse[3] == "the quiet night"
    seconds.increment(verse[1])
  }

  expect seconds.keys().sorted() == ["the quiet light", "the silver light"]
  expect 700 < seconds["the silver light"] < 800
}

test "keeping every line returns the verse, and draws no number" {
  verse = ["the quiet way", "the silver light", "the quiet day", "the quiet night"].map(line_of)
  form = form_of("x/x/:A x/x/:B x/x/:A x/x/:B")
  expect verses.finish(small(), form, verse.map(line => Wish.keep(line)), () => panic("a draw"))
    == verse
}

fn winds() -> Vocabulary {
  vocabulary_of("wind:/:inned wind:/:ined sinned:/:inned find:/:ined behind:x/:ined remind:x/:ined")
}

const two_couplets = "/:A /:A x/:B x/:B"

test "a kept line is said as it was, even if that costs a sound" (seed: Int) {
  wind = Line { words: [word_of("wind:/:ined")] }
  verse = finished(winds(), two_couplets, [:keep(wind), :open, :open, :open], seed)
  expect verse[0] == wind and verse[1].text() == "find"
}

test "a missing line is named first, then one that can't be kept, then one that can't rhyme" {
  form = form_of("x/x/:A x/x/:A x/x/")
  (day, night, unlinked) =
    (keep("the quiet day"), keep("the quiet night"), keep("the silver night"))
  expect finish_refusal(small(), form, [day, night])
    == LineError { index: 2, reason: :no_such_line }
  expect finish_refusal(small(), form, [unlinked, day, day, day])
    == LineError { index: 3, reason: :no_such_line }
  expect finish_refusal(small(), form, [day, night, each(unlinked, keep(""))])
    == LineError { index: 2, reason: :bad_kept_line }
  expect finish_refusal(small(), form, [day, night, :open])
    == LineError { index: 1, reason: :no_rhyme }
}

test "a label with a line that's given chooses first, and so is blamed first" {
  vocabulary = vocabulary_of("day:/:ay")
  form = form_of("/:A /:A /:B /:B")
  (wish, index) =
    each((Wish.open, 1), (Wish.typed(" "), 1), (keep("day"), 3), (Wish.typed("day"), 3))
  expect finish_refusal(vocabulary, form, [:open, :open, wish, :open])
    == LineError { index, reason: :no_rhyme }
}

test "any kind of white space is trimmed from a typed line, or leaves it open" {
  vocabulary = vocabulary_of("café:x/ été:x/")
  for space in white_space + [""] {
    wishes: List<Wish> = [:typed("{space} {space}été{space}"), :typed(space)]
    expect texts(verses.finish(vocabulary, form_of("x/ x/"), wishes, () => 0.0)) == ["été", "café"]
  }
}

test "a typed line is said in the way that suits the rest" (seed: Int) {
  apart = finished(winds(), two_couplets, [:typed("wind"), :open, :open, :open], seed)
  expect apart[0].words == [word_of("wind:/:inned")] and apart[1].text() == "sinned"

  alike = finished(winds(), two_couplets, [:typed("wind"), :typed("find"), :open, :open], seed)
  expect texts(alike[..2]) == ["wind", "find"]
  expect alike.all(line => line.words[0].rhyme_key == "ined")
}

test "a typed word doesn't rhyme with itself" {
  expect finish_refusal(winds(), form_of(two_couplets), [
    :typed("wind"),
    :typed("wind"),
    :open,
    :open,
  ]) == LineError { index: 1, reason: :no_rhyme }
}

// "at night" is both one word and two.
fn rhyming_at_night() -> Vocabulary {
  Vocabulary(
    [Word("at", "x"), Word("night", "/", "ight"), Word("at night", "x/", "ight")],
    [link_of("at>night")],
  )
}

test "a typed line is divided in the way that lets it rhyme" (seed: Int) {
  verse = finished(rhyming_at_night(), "x/:A /:A", [:typed("at night"), :open], seed)
  expect verse[0].texts() == ["at night"] and verse[1].texts() == ["night"]
}

test "the numbers choose how a typed line is divided, if either way will do" {
  sizes = List.filled_by(
    50,
    seed => finished(rhyming_at_night(), "x/", [:typed("at night")], seed)[0].words.size,
  )
  expect Set.of(sizes).keys().sorted() == [1, 2]
}

test "the weights choose among a typed line's readings" {
  vocabulary = Vocabulary(
    rhyming_at_night().words + [Word("sing", "/"), Word("dawn", "/")],
    "sing>at,sing>at night*3,at>night,at>dawn*100".split(',').map(link_of),
  )
  lines = List.filled_by(12, n => {
    verses.finish(
      vocabulary,
      form_of("/x/"),
      [:typed("sing at night")],
      () => (F64(n) + 0.5) / 12.0,
    )[0]
  })

  expect lines.count(line => line.texts() == ["sing", "at night"]) == 9
  expect lines.count(line => line.texts() == ["sing", "at", "night"]) == 3
}

test "a typed line is refused for the first reason that applies" {
  (text, reason) = each(
    ("the purple night", Reason.unknown_typed_words("purple night")),
    ("the quiet nights", Reason.unknown_typed_words("nights")),
    ("The quiet night", Reason.unknown_typed_words("The quiet night")),
    ("the night", Reason.typed_line_does_not_scan),
    ("the silver night", Reason.typed_line_breaks_rule),
  )
  expect finish_refusal(small(), form_of("x/x/"), [:typed(text)]) == LineError { index: 0, reason }
}

test "a typed line has to have the form's fixed words" {
  form = [LineForm("x/x/", fixed: [FixedWord { text: "day", place: :last }])]
  expect finish_refusal(small(), form, [:typed("the quiet night")])
    == LineError { index: 0, reason: :typed_line_breaks_rule }
}

test "replacing both lines of a couplet can move it to another rhyme" {
  wishes = [other_than("the quiet day"), other_than("the quiet way")]
  verses_found =
    List.filled_by(200, seed => texts(finished(small(), "x/x/:A x/x/:A", wishes, seed)).join(", "))
  expect Set.of(verses_found).keys().sorted() == [
    "the quiet light, the quiet night",
    "the quiet night, the quiet light",
    "the quiet night, the silver light",
    "the quiet way, the quiet day",
    "the silver light, the quiet night",
  ]
}

test "a replaced line can't rhyme if only its old words would" {
  expect finish_refusal(small(), form_of("x/x/:A x/x/:A"), [
    keep("the quiet day"),
    other_than("the quiet way"),
  ]) == LineError { index: 1, reason: :no_rhyme }
}

test "a line isn't replaced by dividing it another way" {
  words = rhyming_at_night().words
  line = Line { words: if each(false, true) { words[..2] } else { words[2..] } }
  expect finish_refusal(rhyming_at_night(), form_of("x/"), [:replace(line)])
    == LineError { index: 0, reason: :no_other_line }
}

test "a line to replace has composing's reason if nothing can fill it" {
  (pattern, reason) = each(("", Reason.no_syllables), ("xx", Reason.no_words_fit))
  expect finish_refusal(small(), [LineForm(pattern)], [other_than("day")])
    == LineError { index: 0, reason }
}

test "a line is replaced even if that costs a sound, and the old one needn't fit" (seed: Int) {
  (wish, first) = each(
    (Wish.open, "night"),
    (other_than("night"), "day"),
    (Wish.replace(Line { words: [word_of("away:x/:ay")] }), "night"),
  )
  vocabulary = vocabulary_of("day:/:ay night:/:ight away:x/:ay")
  expect texts(finished(vocabulary, "/:A x/:B", [wish, :open], seed)) == [first, "away"]
}

test "a refrain's repeat has to go without a label" {
  vocabulary = vocabulary_of("night:/:ight light:/:ight bright:/:ight")
  wishes: List<Wish> = [:typed("night"), :open, :typed("night")]
  expect finish_refusal(vocabulary, form_of("/:A /:A /:A"), wishes)
    == LineError { index: 2, reason: :no_rhyme }
  expect found(vocabulary, "/:A /:A /", wishes) == ["night, bright, night", "night, light, night"]
}

test "a line with a word that has since been corrected can be typed, but not kept" {
  vocabulary = vocabulary_of("day:/:ay night:/:ight")
  expect finish_refusal(vocabulary, form_of("/ /"), [
    :keep(Line { words: [word_of("day:/")] }),
    :open,
  ]) == LineError { index: 0, reason: :bad_kept_line }
  expect found(vocabulary, "/ /", [:typed("day"), :open]) == ["day, night"]
}
