test "a pattern gives a beat for each syllable" {
  expect LineForm("x/?").meter == [:unstressed, :stressed, :either]
  expect LineForm("x-") fails UnknownMark { pattern: "x-", mark: '-' }
}

test "a word is admitted where its stresses match, and there's room for it" {
  form = LineForm("x/x??/")
  river = Word("river", "/x")
  expect [0, 1, 2, 3, 4, 5, 6].filter(at => form.admits(river, at)) == [1, 3]
}
