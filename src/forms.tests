import ./samples { rows_of, white_space }

test "a pattern gives a beat for each syllable" {
  expect LineForm("x/?").meter == [:unstressed, :stressed, :either]
  expect LineForm("x-") fails UnknownMark { pattern: "x-", mark: '-' }
}

test "a label is kept exactly if it has anything but white space, and is otherwise none" {
  for pieces in rows_of(white_space + ["A", "é"], 3) {
    label = pieces.join("")
    expected: Text? = if pieces.all(piece => white_space.has(piece)) { none } else { label }
    expect LineForm("/", label).rhyme == expected
  }
}

test "a word is admitted where its stresses match, and there's room for it" {
  form = LineForm("x/x??/")
  river = Word("river", "/x")
  expect [0, 1, 2, 3, 4, 5, 6].filter(at => form.admits(river, at)) == [1, 3]
}

test "labels with fixed words go first, then those with more lines, then earlier ones" {
  var form = "ABCBDCCAE".char_list().map(label => LineForm("/", "{label}"))
  form[8].fixed.push(FixedWord { text: "sea", place: :last })
  expect rhyme_groups(form, form.map(_ => Wish.open)) == [[8], [2, 5, 6], [0, 7], [1, 3], [4]]
}
