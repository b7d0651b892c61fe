import ./samples { rows_of, white_space }

fn words() -> List<Word> {
  [Word("fire", "/"), Word("burns", "/", can_start_line: false), Word("fire", "/x")]
}

test "a link joins every pronunciation of its words, in one direction" {
  vocabulary = Vocabulary(words(), [Link { from: "fire", to: "burns" }])
  expect vocabulary.steps_after(each(0, 2)).map(step => step.word) == [1]
  expect vocabulary.steps_after(1).is_empty()
}

test "a line may start with any word that allows it" {
  expect Vocabulary(words(), []).steps_after(none).map(step => step.word) == [0, 2]
}

test "a word is found by its exact text" {
  vocabulary = Vocabulary(words(), [])
  expect vocabulary.has("fire") and vocabulary.pronunciations["fire"] == [0, 2]
  expect not vocabulary.has("Fire")
}

test "the words at a place in a text are those that a space follows" {
  vocabulary = Vocabulary(words() + [Word("fire burns", "//"), Word("café", "x/")], [])
  expect vocabulary.words_at("fire burns ", 0) == [0, 2, 3]
  expect vocabulary.words_at("fire burns", 0) == [0, 2]
  expect vocabulary.words_at("fires café ", 6) == [4]
  expect vocabulary.words_at("fires café ", each(0, 5, 10, 12)).is_empty()
}

test "a word with something missing is refused" {
  expect Vocabulary([Word(" ", "/")], []) fails :blank_text(_)
  expect Vocabulary([Word("hm", "")], []) fails :no_syllables(_)
  expect Vocabulary([Word("sea", "/", "")], []) fails :blank_rhyme_key(_)
}

test "a link to or from an unknown word is refused" {
  link = each(Link { from: "fire", to: "ice" }, Link { from: "ice", to: "fire" })
  expect Vocabulary(words(), [link]) fails :unknown_word("ice")
}

test "a weight has to be finite and above 0" {
  weight = each(0.0, -1.0, F64.infinity(), 0.0 / 0.0)
  expect Vocabulary(words(), [Link { from: "fire", to: "burns", weight }]) fails :bad_weight(_)
}

test "words that are listed again, as those of a text are, don't multiply the links" {
  repeated = List.filled(50, Word("the", "x")) + List.filled(50, Word("sea", "/"))
  vocabulary = Vocabulary(repeated, [Link { from: "the", to: "sea" }])
  expect vocabulary.followers.sum(steps => steps.size) == 1
}

fn complaint(words: [Word], links: [Link] = []) -> Text {
  _ = Vocabulary(words, links) catch error { return "{error}" }
  "none"
}

test "each refusal has a sentence that says what to mend" {
  expect complaint([Word("\u{a0}", "/")]) == "a word is blank"
  expect complaint([Word("hm", "")]) == `"hm" has no syllables`
  expect complaint([Word("sea", "/", " ")]) == `"sea" has a blank rhyme key`
  expect complaint(words(), [Link { from: "fire", to: "ice" }])
    == `"ice" is in a link, but isn't among the words`
  expect complaint(words(), [Link { from: "fire", to: "burns", weight: 0.0 }])
    == `the link "fire burns" needs a finite weight above 0`
}

test "a word from an untrimmed list is refused, but one with a space inside isn't" {
  text = each("night ", " night", "night\r", "at\tnight", "at\nnight")
  expect Vocabulary([Word("night", "/", "ight"), Word(text, "/", "ight")], []) fails :stray_space(_)
  expect complaint([Word("at night", "x/", "ight")]) == "none"
}

test "the refusal of a word shows its stray character" {
  (text, shown) = each(
    ("night ", `"night "`),
    ("night\r", `"night\r"`),
    ("at\tnight", `"at\tnight"`),
    ("at\nnight", `"at\nnight"`),
    ("café\u{a0}", `"café\u{00a0}"`),
    ("\u{feff}at night", `"\u{feff}at night"`),
  )
  expect complaint([Word(text, "/")]) == "{shown} has stray white space"
}

test "a word of white space alone is still called blank" {
  for pieces in rows_of(white_space, 2) {
    expect Vocabulary([Word(pieces.join(""), "/")], []) fails :blank_text(_)
  }
}

test "a rhyme key with stray white space is refused, and shown beside its word" {
  (key, shown) = each(
    ("ight ", `"ight "`),
    (" ight", `" ight"`),
    ("ight\r", `"ight\r"`),
    ("AY1\tT", `"AY1\tT"`),
    ("\u{feff}ight", `"\u{feff}ight"`),
  )
  light = Word("light", "/", key)
  expect Vocabulary([light], []) fails :stray_space_in_key(_)
  expect complaint([light]) == "\"light\" has stray white space in its rhyme key {shown}"
}

test "a rhyme key may have a space inside" {
  expect complaint([Word("light", "/", "AY1 T")]) == "none"
}

test "a word's other faults come before its key's stray space" {
  expect Vocabulary([Word("light", "/", " ")], []) fails :blank_rhyme_key(_)
  expect Vocabulary([Word(" ", "/", "ight ")], []) fails :blank_text(_)
  expect Vocabulary([Word("light", "", "ight ")], []) fails :no_syllables(_)
  expect Vocabulary([Word("light ", "/", "ight ")], []) fails :stray_space(_)
}
