import ./forms { FixedWord }
import ./samples { vocabulary_of }

test "a line passes only if it obeys every rule" {
  vocabulary = vocabulary_of("the:x sea:/:ee sky:/:y", "the>sea")
  (the, sea, sky) = (vocabulary.words[0], vocabulary.words[1], vocabulary.words[2])
  expect check_line(vocabulary, LineForm("x/"), [the, sea])

  expect not check_line(vocabulary, LineForm("x/"), [the, sky])
  expect not check_line(vocabulary, LineForm("x/"), [the, Word("sea", "/", "y")])
  expect not check_line(vocabulary, LineForm(each("x", "//", "x/x")), [the, sea])
  expect not check_line(vocabulary, LineForm(""), [])
  ends_in_sky = LineForm("x/", fixed: [FixedWord { text: "sky", place: :last }])
  expect not check_line(vocabulary, ends_in_sky, [the, sea])
}
