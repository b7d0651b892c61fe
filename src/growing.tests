import ./samples { vocabulary_of }

test "a heavy link into a dead end is never taken" (number: Fraction) {
  vocabulary = vocabulary_of(
    "the:x sky:/ is:x sea:/ returns:x/",
    "the>sky*1e300 sky>is the>sea*1e-300 sea>returns",
  )
  expect grow(Plan(vocabulary, LineForm("x/x/"), [true; 5]), () => number).text()
    == "the sea returns"
}

test "each word takes one number, which chooses by weight" {
  vocabulary = vocabulary_of("the:x sea:/ sky:/", "the>sea*3 the>sky")
  (second, expected) = each((0.74, "the sea"), (0.76, "the sky"))
  var numbers: List<F64> = [second, 0.0]
  line = grow(
    Plan(vocabulary, LineForm("x/"), [true; 3]),
    () => numbers.pop() else panic("a third draw"),
  )
  expect line.text() == expected and numbers.is_empty()
}

test "a word follows itself if it's linked to itself" {
  vocabulary = vocabulary_of("la:/", "la>la")
  expect grow(Plan(vocabulary, LineForm("???"), [true]), () => 0.5).text() == "la la la"
}

test "a word is said in the way that scans" (number: Fraction) {
  vocabulary = vocabulary_of("the:x fire:/ fire:/x burns:/", "the>fire fire>burns")
  pattern = each("x//", "x/x/")
  line = grow(Plan(vocabulary, LineForm(pattern), [true; 4]), () => number)
  expect line.text() == "the fire burns"
  expect line.words.map(word => word.pattern()).join("") == pattern
}

fn regrown(words: Str, links: Str, pattern: Str, avoided: Str, number: Fraction) -> Text {
  vocabulary = vocabulary_of(words, links)
  is_ending = List.filled(vocabulary.words.size, true)
  grow(Plan(vocabulary, LineForm(pattern), is_ending), () => number, avoided).text()
}

test "a line turns off the avoided one while it still can" (number: Fraction) {
  expect regrown(
    "the:x sea:/ sky:/ is:x blue:/",
    "the>sea*1e9 the>sky sea>is sky>is is>blue",
    "x/x/",
    "the sea is blue",
    number,
  ) == "the sky is blue"
}

test "saying the same words another way doesn't avoid a line" (number: Fraction) {
  expect regrown(
    "our:x our:x/ fire:/ fire:// flames://",
    "our>fire*1e9 our>flames",
    "x//",
    "our fire",
    number,
  ) == "our flames"
}

test "a line may differ by stopping sooner, or by going on" (number: Fraction) {
  (avoided, expected) = each(("the fire", "the fire burns"), ("the fire burns", "the fire"))
  expect regrown("the:x fire:/ fire:/x burns:/", "the>fire fire>burns", "x/?", avoided, number)
    == expected
}

test "the avoided line comes back if it's the only one" {
  expect regrown("the:x sea:/", "the>sea", "x/", "the sea", 0.5) == "the sea"
}
