import ./samples { rows_of, white_space }

test "a pattern gives a beat for each syllable" {
  expect LineForm("x/?").meter == [:unstressed, :stressed, :either]
  expect LineForm("x-") fails UnknownMark { pattern: "x-", mark: '-' }
}

test "a label is kept exactly between the white space at its ends, and a blank one is none" {
  for pieces in rows_of(white_space + ["A", "é"], 3) {
    var inner = pieces[..]
    while inner.first() is some(piece) and white_space.has(piece) { inner = inner[1..] }
    while inner.last() is some(piece) and white_space.has(piece) { inner = inner[..inner.size - 1] }
    expected: Text? = if inner.is_empty() { none } else { inner.join("") }
    expect LineForm("/", pieces.join("")).rhyme == expected
  }
}

test "a word is admitted where its stresses match, and there's room for it" {
  form = LineForm("x/x??/")
  river = Word("river", "/x")
  expect [0, 1, 2, 3, 4, 5, 6].filter(at => form.admits(river, at)) == [1, 3]
}

test "labels with fixed words go first, then those with more lines, then earlier ones" {
  var form = "ABCBDCCAE".char_list().map(label => LineForm("/", "{label}"))
  form[8].fixed.push(FixedWord { text: "sea", place: :last })
  expect rhyme_groups(form, form.map(_ => Wish.open)) == [[8], [2, 5, 6], [0, 7], [1, 3], [4]]
}
