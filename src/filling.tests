import ./samples { vocabulary_of }

test "a line has an obstacle only if nothing fills it" {
  vocabulary = vocabulary_of("the:x sea:/", "the>sea")
  expect find_obstacle(vocabulary, LineForm("x/")) is none
  expect find_obstacle(vocabulary, LineForm("/x")) == :no_words_fit
  expect find_obstacle(vocabulary, LineForm("")) == :no_syllables
  expect find_obstacle(vocabulary_of(""), LineForm("?")) == :no_words_fit
}

test "a message counts lines as people do" {
  expect "{LineError { index: 2, reason: :no_syllables }}" == "line 3 has no syllables"
}
