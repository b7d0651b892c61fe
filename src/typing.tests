import ./forms { FixedWord }
import ./samples { link_of }
import ./words { Word }

fn shore() -> Vocabulary {
  words = [
    Word("by", "x"),
    Word("the", "x", can_end_line: false),
    Word("by the open", "xx/x"),
    Word("wind", "/", "inned", can_start_line: false),
    Word("wind", "/", "ined", can_start_line: false),
    Word("café", "x/"),
  ]
  Vocabulary(words, "by>the the>wind".words().map(link_of))
}

test "a text can end in each pronunciation that fits" {
  expect typed_endings(shore(), LineForm("xx/"), "by the wind")
    == [false, false, false, true, true, false]
  expect find_typed_obstacle(shore(), LineForm("xx/"), "by the wind") is none
}

test "what's left over follows the longest start that's whole words" {
  (text, rest) = each(
    ("by the open sea", "sea"),
    ("by the opening", "opening"),
    ("by  the wind", " the wind"),
    ("by the\twind", "the\twind"),
    ("café été", "été"),
  )
  expect find_typed_obstacle(shore(), LineForm(""), text) == :unknown_typed_words(rest)
}

test "a text that doesn't scan is told so, whatever else it breaks" {
  form = LineForm(each("", "/", "x/", "/xx"))
  expect find_typed_obstacle(shore(), form, "wind the") == :typed_line_does_not_scan
}

test "a text that scans may break a rule on links, starts, ends or fixed words" {
  (pattern, text) = each(("x/", "by wind"), ("/", "wind"), ("xx", "by the"))
  expect find_typed_obstacle(shore(), LineForm(pattern), text) == :typed_line_breaks_rule

  form = LineForm("x/", fixed: [FixedWord { text: each("by", "unknown"), place: :starts_at(0) }])
  expect find_typed_obstacle(shore(), form, "the wind") == :typed_line_breaks_rule
}
