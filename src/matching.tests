fn options_of(lines: [Str]) -> List<Set<Text>> {
  lines.map(line => Set.of(line.words().map(word => "{word}")))
}

test "a word is needed if its line's other options are needed too" {
  expect needed_words(options_of(["a", "a b", "c d"])) == options_of(["a b"])[0]
}

test "one spare word frees a whole chain" {
  expect needed_words(options_of(["a b", "b c", "c d"])) == Set<Text>()
}

test "earlier lines move along a chain to make room for a later one" {
  lines: List<Str> = ["a b", "b c", "c d", "a b"]
  expect needed_words(options_of(lines)) == options_of(["a b c d"])[0]
  expect needed_words(options_of(lines + ["a d"])) is none
}

test "three lines can't share two words" {
  expect needed_words(options_of(["a b", "a b", "b a", "c d e"])) is none
}

fn has_choice(options: [Set<Text>], taken: List<Text>) -> Bool {
  options.is_empty()
    or options[0].any(word => not taken.has(word) and has_choice(options[1..], taken + [word]))
}

test "it agrees with trying everything, for all options of three lines among four words" {
  words: List<Text> = ["a", "b", "c", "d"]
  for bits in 0..4096 {
    var options = List.filled(3, Set<Text>())
    for bit in 0..12 {
      if ((bits >> bit) & 1) == 1 { options[bit / 4].add(words[bit % 4]) }
    }

    if has_choice(options, []) {
      expect needed_words(options) == Set.of(words.filter(word => not has_choice(options, [word])))
    } else {
      expect needed_words(options) is none
    }
  }
}
