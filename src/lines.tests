test "a line is shown plain, as stresses, or with its stresses marked" {
  line = Line { words: [Word("the", "x"), Word("river", "/x"), Word("runs", "/")] }
  expect "{line}" == "the river runs"
  expect line.stresses() == [:unstressed, :stressed, :unstressed, :stressed]
  expect line.marked() == "x   /x    /\nthe river runs"
}

test "marks stay above words that are accented, wide, or shorter than their marks" {
  line = Line { words: [Word("café", "x/"), Word("月", "/"), Word("7", "/x"), Word("up", "/")] }
  expect line.marked() == "x/   /  /x /\ncafé 月 7  up"
}

test "any line's marks are those of its syllables, in order" (line: Line) {
  expect line.marked().cut('\n').0.replace(" ", "")
    == line.stresses().map(stress => "{stress.mark}").join("")
}
