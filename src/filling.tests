import ./samples { vocabulary_of }

test "a line has an obstacle only if nothing fills it" {
  vocabulary = vocabulary_of("the:x sea:/", "the>sea")
  expect find_obstacle(vocabulary, LineForm("x/")) is none
  expect find_obstacle(vocabulary, LineForm("/x")) == :no_words_fit
  expect find_obstacle(vocabulary, LineForm("")) == :no_syllables
  expect find_obstacle(vocabulary_of(""), LineForm("?")) == :no_words_fit
}

test "a message counts lines as people do" {
  expect "{LineError { index: 2, reason: :no_syllables }}" == "line 3 has no syllables"
}

test "each reason has a sentence of its own" {
  (reason, expected) = each(
    (Reason.unknown_fixed_word("sun"), `has the fixed word "sun", which isn't in the vocabulary`),
    (Reason.fixed_word_past_end("sea"), `ends before the place of its fixed word "sea"`),
    (Reason.no_words_fit, "can't be filled, since no chain of linked words fits it"),
    (Reason.no_rhyme, "has no ending that lets all the lines with its label rhyme"),
    (Reason.no_such_line, "isn't in both the form and the verse"),
    (Reason.bad_kept_line, "can't be kept, since it doesn't fit the form or the vocabulary"),
    (Reason.no_other_line, "can't be written in any other words"),
    (
      Reason.unknown_typed_words("red\tsky"),
      `can't be divided into the vocabulary's words, at "red\tsky"`,
    ),
    (Reason.typed_line_does_not_scan, "doesn't have the syllables and stresses of its form"),
    (
      Reason.typed_line_breaks_rule,
      "scans, but breaks a rule on links, fixed words, starts or ends",
    ),
  )
  expect "{LineError { index: 0, reason }}" == "line 1 {expected}"
}
