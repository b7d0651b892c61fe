test "a pattern gives a stress for each syllable" {
  expect Word("river", "/x", "iver")
    == Word { text: "river", stresses: [:stressed, :unstressed], rhyme_key: "iver" }
}

test "a word's pattern has only the two marks" {
  expect Word("river", "/?") fails UnknownMark { pattern: "/?", mark: '?' }
}

test "an unknown mark is named with its pattern" {
  expect "{UnknownMark { pattern: "x-", mark: '-' }}" == `'-' isn't a stress mark in "x-"`
}

test "a word's pattern reads back as its stresses" (word: Word) {
  expect Word(word.text, word.pattern()).stresses == word.stresses
}
