// Words, and how they're pronounced.

pub table Stress | mark: Char {
  unstressed     | 'x'
  stressed       | '/'
}

// One pronunciation of a word. Words that have the same text are the same word, said another way.
pub data Word {
  text: Text,
  stresses: List<Stress>,   // There's one for each syllable.
  rhyme_key: Text? = none,  // A word with no key rhymes with nothing.
  can_start_line: Bool = true,
  can_end_line: Bool = true,
}

// A pattern has a character that doesn't stand for a syllable.
pub data UnknownMark { pattern: Text, mark: Char }

UnknownMark is Shown {
  fn text(self) -> Text { "'{@mark}' isn't a stress mark in \"{@pattern}\"" }
}

// Makes a word from a pattern that has `/` for each stressed syllable and `x` for each unstressed
// one, as in `Word("river", "/x", "iver")`.
pub fn Word.new(
  text: Str,
  pattern: Str,
  rhyme_key: Str? = none,
  can_start_line: Bool = true,
  can_end_line: Bool = true,
) -> Word fails UnknownMark {
  stresses = pattern.char_list().map(mark => {
    Stress.all.first_where(stress => stress.mark == mark) else fail UnknownMark { pattern, mark }
  })

  Word { text, stresses, rhyme_key, can_start_line, can_end_line }
}

// Returns the stresses as `Word.new` reads them.
pub fn Word.pattern(self) -> Text { @stresses.map(stress => "{stress.mark}").join("") }

// Whether these are different words with the same rhyme key.
pub fn Word.rhymes_with(self, other: Word) -> Bool {
  @rhyme_key is not none and @rhyme_key == other.rhyme_key and @text != other.text
}
