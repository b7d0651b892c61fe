import ./vocabularies { Link }
import ./words { Word }

// The byte and the syllable of each spot.
fn places(pattern: Str, text: Str, needs_links: Bool = true) -> List<(Int, Int)> {
  vocabulary = Vocabulary(
    [Word("on", "x"), Word("fire", "/"), Word("fire", "/x"), Word("on fire", "x/")],
    [Link { from: "on", to: "fire" }],
  )
  form = LineForm(pattern)
  Trail(vocabulary, form, text, needs_links)
    .spots()
    .flat_map(row => row.map(spot => (Int(spot.offset), Int(spot.at))))
}

test "a trail has a spot for each way to divide and say its text" {
  expect places("x/x", "on fire") == [(0, 0), (3, 1), (8, 2), (8, 2), (8, 3)]
}

test "a trail stops where the words or the meter do" {
  expect places("x/x", "on fires") == [(0, 0), (3, 1)]
  expect places(each("x", "xx"), "on fire") == [(0, 0), (3, 1)]
  expect places("", "on") == [(0, 0)]
}

test "a trail only crosses a missing link if it's told to" {
  expect places("xx", "on on") == [(0, 0), (3, 1)]
  expect places("xx", "on on", needs_links: false) == [(0, 0), (3, 1), (6, 2)]
}
