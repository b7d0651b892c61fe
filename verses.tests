import sim
import tasks
import ./src/samples { form_of, link_of, vocabulary_of }
import ./tests/support/calls { composed, redone, texts }
import ./tests/support/lyrics { evening, two_rhymes, verse_of }

test "each line follows its own meter" {
  vocabulary = vocabulary_of("the:x sea:/ returns:x/", "the>sea sea>returns")
  expect texts(composed(vocabulary, [LineForm("x/x/"), LineForm("???")]))
    == ["the sea returns", "sea returns"]
  expect composed(vocabulary, []).is_empty()
}

test "the first line that can't be filled is named, before any number is drawn" {
  form = [LineForm("/"), LineForm("x"), LineForm("//")]
  expect compose(vocabulary_of("sea:/"), form, () => panic("a draw")) fails LineError {
    index: 1,
    reason: :no_words_fit,
  }
}

test "a line starts and ends only with words that allow it" (seed: Int) {
  vocabulary = Vocabulary(
    [Word("the", "x", can_end_line: false), Word("sea", "/", can_start_line: false)],
    [
      Link { from: "the", to: "sea" },
      Link { from: "the", to: "the" },
      Link { from: "sea", to: "sea" },
    ],
  )
  expect texts(composed(vocabulary, [LineForm("??")], seed)) == ["the sea"]
}

test "the same numbers give the same verse, and others give another" {
  vocabulary = vocabulary_of("la:/ di:x", "la>la la>di di>la di>di")
  form = [LineForm("?".repeat(40))]
  expect composed(vocabulary, form, 1) == composed(vocabulary, form, 1)
  expect composed(vocabulary, form, 1) != composed(vocabulary, form, 2)
}

test "composing draws one number for each word, even where labels have to share a key" {
  vocabulary = vocabulary_of("the:x sea:/:ee tree:/:ee", "the>sea the>tree")
  var count = 0
  _ = compose(vocabulary, form_of("x/:A /:B x/:A /:B x/"), () => {
    count += 1
    0.5
  })

  expect count == 8
}

fn compose_by(number: F64) -> List<Line> { compose(two_rhymes(), form_of("/"), () => number) }

test "a number outside its range is a panic" {
  sim.allow_panics(1)
  number = each(1.0, -0.1, 0.0 / 0.0)
  expect tasks.isolated(() => compose_by(number)) fails tasks.StopReport { .. }
}

test "a fixed word steers the words before and after it" (seed: Int) {
  (fixed, expected) = each(
    (FixedWord { text: "a", place: :starts_at(0) }, "a river runs"),
    (FixedWord { text: "moon", place: :starts_at(1) }, "the moon returns"),
    (FixedWord { text: "recedes", place: :last }, "the sea recedes"),
  )
  expect texts(composed(evening(), [LineForm("x/x/", fixed: [fixed])], seed)) == [expected]
}

test "a line keeps all of its fixed words, in whatever order they're listed" (seed: Int) {
  form = [
    LineForm("????", fixed: [
      FixedWord { text: "runs", place: :last },
      FixedWord { text: "the", place: :starts_at(0) },
    ]),
  ]
  expect texts(composed(evening(), form, seed)) == ["the river runs"]
}

test "a fixed word that can't be kept is never dropped or moved" {
  (fixed, expected) = each(
    (FixedWord { text: "sun", place: :last }, Reason.unknown_fixed_word("sun")),
    (FixedWord { text: "sea", place: :starts_at(4) }, Reason.fixed_word_past_end("sea")),
    (FixedWord { text: "sea", place: :starts_at(0) }, Reason.no_words_fit),
    (FixedWord { text: "returns", place: :starts_at(3) }, Reason.no_words_fit),
    (FixedWord { text: "moon", place: :last }, Reason.no_words_fit),
  )
  expect compose_refusal(evening(), [LineForm("x/x/", fixed: [fixed])])
    == LineError { index: 0, reason: expected }
}

test "two words can't be fixed at one place" {
  form = [
    LineForm("x/", fixed: [
      FixedWord { text: "sea", place: :last },
      FixedWord { text: "moon", place: :starts_at(1) },
    ]),
  ]
  expect composed(evening(), form) fails LineError { index: 0, reason: :no_words_fit }
}

fn compose_refusal(vocabulary: Vocabulary, form: [LineForm]) -> LineError? {
  _ = composed(vocabulary, form) catch error { return error }
  none
}

test "rhyming lines end in different words with one key" (seed: Int) {
  vocabulary = vocabulary_of("sea:/:ee tree:/:ee moon:/:oon hush:/")
  expect texts(composed(vocabulary, form_of("/:A /:A"), seed)).sorted() == ["sea", "tree"]
}

test "a line doesn't take the only word that a later line can end in" (seed: Int) {
  vocabulary =
    vocabulary_of("the:x tall:/ sea:/:ee tree:/:ee free:/:ee", "the>sea the>tree tall>tree")
  expect texts(composed(vocabulary, form_of("/:A x/:A //:A"), seed))
    == ["free", "the sea", "tall tree"]
}

test "a word doesn't rhyme with itself, however it's said" {
  vocabulary = vocabulary_of("fire:/:ire fire:/x:ire")
  expect composed(vocabulary, form_of("/:A /x:A")) fails LineError { index: 1, reason: :no_rhyme }
}

test "texts that differ at all are different words, and rhyme" (seed: Int) {
  other = each("Night", "at night")
  vocabulary = Vocabulary([Word("night", "/", "ight"), Word(other, "/", "ight")], [])
  expect texts(composed(vocabulary, form_of("/:A /:A"), seed)).sorted() == [other, "night"]
}

test "a word with two keys rhymes by one of them at a time" {
  vocabulary = vocabulary_of("tear:/:ear tear:/:air near:/:ear fair:/:air")
  expect composed(vocabulary, form_of("/:A /:A /:A")) fails LineError {
    index: 2,
    reason: :no_rhyme,
  }
}

test "words with no key don't rhyme, but can end a line that has no partner" {
  vocabulary = vocabulary_of("month:/ wolf:/")
  expect composed(vocabulary, form_of("/:A /:A")) fails LineError { index: 0, reason: :no_rhyme }
  expect composed(vocabulary, form_of("/:A /:B /")).size == 3
}

test "lines with a blank label needn't rhyme" (seed: Int) {
  vocabulary = vocabulary_of("day:/:ay night:/:ight")
  blank = LineForm("/", each("", " "))
  expect composed(vocabulary, [blank, blank], seed) == composed(vocabulary, form_of("/ /"), seed)
  expect compose_refusal(vocabulary, form_of("/:A /:A"))
    == LineError { index: 1, reason: :no_rhyme }
}

test "a label with stray white space rhymes with the same label without" (seed: Int) {
  form = [LineForm("/", "A"), LineForm("/", each("A\r", "A ", " A"))]
  vocabulary = vocabulary_of("day:/:ay way:/:ay night:/:ight light:/:ight")
  expect composed(vocabulary, form, seed) == composed(vocabulary, form_of("/:A /:A"), seed)
  expect compose_refusal(vocabulary_of("day:/:ay night:/:ight"), form)
    == LineError { index: 1, reason: :no_rhyme }
}

test "labels that differ in case needn't rhyme" {
  expect compose_refusal(vocabulary_of("day:/:ay night:/:ight"), form_of("/:A /:a")) is none
}

test "the line that's named is the one where the rhymes run out" {
  vocabulary = vocabulary_of("sea:/:ee tree:/:ee")
  expect composed(vocabulary, form_of("/:A / /:A /:A /:A")) fails LineError {
    index: 3,
    reason: :no_rhyme,
  }
}

test "labels get different keys if there are enough, and otherwise share" (seed: Int) {
  form = form_of("/:A /:B /:A /:B")
  expect texts(composed(two_rhymes(), form, seed)).sorted() == ["high", "sea", "sky", "tree"]
  expect texts(composed(vocabulary_of("sea:/:ee tree:/:ee"), form, seed)).sorted()
    == ["sea", "sea", "tree", "tree"]
}

const nights_and_days = "night:/:ight light:/:ight day:/:ay way:/:ay away:x/:ay today:x/:ay"

fn keys(verse: [Line]) -> Text {
  verse.map(line => line.words[line.words.size - 1].rhyme_key else "none").join(" ")
}

test "a label leaves a later label its only key, and each pair comes in both orders" {
  vocabulary = vocabulary_of(nights_and_days)
  form = form_of("/:A x/:B /:A x/:B")
  found = List.filled_by(200, seed => texts(composed(vocabulary, form, seed)).join(" "))
  expect Set.of(found).keys().sorted() == [
    "light away night today",
    "light today night away",
    "night away light today",
    "night today light away",
  ]
}

test "a label leaves a key for one that needs it because of a third" (seed: Int) {
  vocabulary = vocabulary_of(
    "{nights_and_days} again:x/:ain remain:x/:ain entertain:xx/:ain ascertain:xx/:ain"
  )
  expect keys(composed(vocabulary, form_of("/:A x/:B xx/:C /:A x/:B xx/:C"), seed))
    == "ight ay ain ight ay ain"
}

test "where two labels have to share a key, a third still keeps apart" (seed: Int) {
  form = form_of("/:A x/:B x/:C /:A x/:B x/:C")
  expect keys(composed(vocabulary_of(nights_and_days), form, seed)) == "ight ay ay ight ay ay"
}

test "a line that's alone with its label can keep apart by having no key" (seed: Int) {
  vocabulary = vocabulary_of("day:/:ay love:/ away:x/:ay")
  expect texts(composed(vocabulary, form_of("/:A x/:B"), seed)) == ["love", "away"]
}

test "the weights choose among the keys that keep labels apart" {
  vocabulary = vocabulary_of(
    "the:x night:/:ight light:/:ight rain:/:ain train:/:ain day:/:ay way:/:ay"
      + " underway:xx/:ay disobey:xx/:ay",
    "the>night*3 the>light*3 the>rain the>train the>day*100 the>way*100",
  )
  var counts = Map<Text, Int>()
  for n in 0..80 {
    verse = compose(vocabulary, form_of("x/:A xx/:B x/:A xx/:B"), () => (F64(n) + 0.5) / 80.0)
    counts.increment(keys(verse))
  }

  expect counts == Map.of_pairs([("ight ay ight ay", 60), ("ain ay ain ay", 20)])
}

test "a fixed last word sets the rhyme for an earlier line, and keeps its key from other labels" (
  seed: Int,
) {
  var form = form_of("/:A /:B /:A /:B")
  form[3].fixed.push(FixedWord { text: "sky", place: :last })
  verse = texts(composed(two_rhymes(), form, seed))
  expect verse == ["sea", "high", "tree", "sky"] or verse == ["tree", "high", "sea", "sky"]
}

test "lines with labels come out as they would alone, if the others have a choice" (seed: Int) {
  verse = composed(two_rhymes(), form_of("/ /:A / /:B /:B"), seed)
  expect [verse[1], verse[3], verse[4]] == composed(two_rhymes(), form_of("/:A /:B /:B"), seed)
}

test "a line with no label doesn't steer away from a label's key" {
  vocabulary = vocabulary_of("sea:/:ee tree:/:ee free:/:ee sky:/:y high:/:y")
  expect texts(compose(vocabulary, form_of("/:A /:A /"), () => 0.0)) == ["sea", "tree", "free"]
}

test "a redone line is new, and rhymes with the kept lines before and after it" (seed: Int) {
  vocabulary = vocabulary_of("sea:/:ee tree:/:ee free:/:ee key:/:ee sky:/:y")
  verse = verse_of("sea:/:ee tree:/:ee free:/:ee")
  expect texts(redone(vocabulary, form_of("/:A /:A /:A"), verse, 1, seed)) == ["sea", "key", "free"]
}

test "a line can be redone to a new form" (seed: Int) {
  verse = composed(evening(), form_of("x/ x/"), seed)
  form = [LineForm("x/"), LineForm("x/x/", fixed: [FixedWord { text: "returns", place: :last }])]
  expect texts(redone(evening(), form, verse, 1, seed)) == [verse[0].text(), "the moon returns"]
}

test "the old line may be empty, or have words that are no longer known" {
  verse = verse_of("sea:/:ee") + [Line { words: vocabulary_of(each("", "gone:/")).words }]
  expect texts(redone(two_rhymes(), form_of("/:A /:A"), verse, 1)) == ["sea", "tree"]
}

test "a redone line takes another label's key sooner than stay as it was" {
  vocabulary = vocabulary_of("sea:/:ee sky:/:y")
  expect texts(redone(vocabulary, form_of("/:A /:B"), verse_of("sea:/:ee sky:/:y"), 1))
    == ["sea", "sea"]
}

test "a redone line with a label repeats an end word only if it has nothing else" (seed: Int) {
  (more, expected) = each((" white:/:ight", "white"), ("", "bright"))
  vocabulary = vocabulary_of("day:/:ay way:/:ay night:/:ight light:/:ight bright:/:ight{more}")
  verse = verse_of("bright:/:ight night:/:ight light:/:ight")
  expect texts(redone(vocabulary, form_of("/ /:B /:B"), verse, 1, seed))
    == ["bright", expected, "light"]
}

test "a redone line avoids another label's word with no key" (seed: Int) {
  vocabulary = vocabulary_of("love:/ heart:/ home:/")
  expect texts(redone(vocabulary, form_of("/:A /:B"), verse_of("love:/ heart:/"), 0, seed))
    == ["home", "heart"]
}

test "a redone line repeats an end word sooner than take another label's sound" (seed: Int) {
  vocabulary = vocabulary_of("love:/ day:/:ay night:/:ight light:/:ight")
  verse = verse_of("love:/ night:/:ight day:/:ay")
  expect texts(redone(vocabulary, form_of("/:A /:B /"), verse, 0, seed)) == ["day", "night", "day"]
}

// "by the" is both one word and two.
fn shore(more_links: Str = "") -> Vocabulary {
  words = [
    Word("by", "x"),
    Word("the", "x", can_start_line: false),
    Word("by the", "xx"),
    Word("sea", "/"),
    Word("shore", "/"),
  ]
  Vocabulary(words, "by>the,the>sea,by the>sea{more_links}".split(',').map(link_of))
}

test "a redone line doesn't read the same with its words divided another way" (seed: Int) {
  form = form_of("xx/")
  verse = composed(shore(), form, seed)
  expect texts(redone(shore(",the>shore"), form, verse, 0, seed)) == ["by the shore"]
  expect redone(shore(), form, verse, 0, seed) fails LineError { index: 0, reason: :no_other_line }
}

test "a line isn't redone by saying it another way" {
  vocabulary = vocabulary_of("fire:/ fire:/x")
  expect redone(vocabulary, form_of("/x"), verse_of("fire:/"), 0) fails LineError {
    index: 0,
    reason: :no_other_line,
  }
}

test "a line that can't be redone is named" {
  verse = verse_of("sea:/:ee tree:/:ee")
  expect redone(two_rhymes(), form_of("/:A /:A"), verse, 1) fails LineError {
    index: 1,
    reason: :no_other_line,
  }

  expect redone(two_rhymes(), form_of("/:A x:A"), verse, 1) fails LineError {
    index: 1,
    reason: :no_words_fit,
  }

  expect redone(vocabulary_of("sea:/:ee sky:/:y"), form_of("/:A /:A"), verse, 1) fails LineError {
    index: 1,
    reason: :no_rhyme,
  }
}

test "a kept line that doesn't scan, rhyme or use the vocabulary is named" {
  (pattern, second) =
    each(("x", "tree:/:ee"), ("/", "sky:/:y"), ("/", "sea:/:ee"), ("/", "bee:/:ee"))
  verse = verse_of("sea:/:ee {second} high:/:y")
  expect redone(two_rhymes(), form_of("/:A {pattern}:A /"), verse, 2) fails LineError {
    index: 1,
    reason: :bad_kept_line,
  }
}

test "a line that the form or the verse lacks is named" {
  verse = verse_of("sea:/:ee tree:/:ee")
  expect redone(two_rhymes(), form_of("/ /"), verse, 2) fails LineError {
    index: 2,
    reason: :no_such_line,
  }

  expect redone(two_rhymes(), form_of("/ / /"), verse, 0) fails LineError {
    index: 2,
    reason: :no_such_line,
  }

  expect redone(two_rhymes(), form_of("/"), verse, 0) fails LineError {
    index: 1,
    reason: :no_such_line,
  }
}

// How often each line comes up, for 12 evenly spread numbers.
fn line_counts(vocabulary: Vocabulary, pattern: Str) -> Map<Text, Int> {
  var counts = Map<Text, Int>()
  for n in 0..12 {
    counts.increment(compose(vocabulary, form_of(pattern), () => (F64(n) + 0.5) / 12.0)[0].text())
  }

  counts
}

test "first words are equally likely, however many pronunciations they have" {
  counts = line_counts(vocabulary_of("in:x sea:/ in:/"), "?")
  expect counts["in"] == 6 and counts["sea"] == 6
}

test "a link that's listed twice has the sum of its weights" {
  counts = line_counts(vocabulary_of("the:x sea:/ sky:/", "the>sea the>sky the>sea*2"), "x/")
  expect counts["the sea"] == 9 and counts["the sky"] == 3
}
