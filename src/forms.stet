// What the caller asks of each line. A verse's form is a list of these.

import ./words { Stress, UnknownMark, Word }

// What a meter asks of one syllable.
pub table Beat | mark: Char {
  unstressed   | 'x'
  stressed     | '/'
  either       | '?'
}

pub data LineForm {
  meter: List<Beat>,  // There's one beat for each syllable.
}

// Makes a line's form from a pattern that has `/` for each stressed syllable, `x` for each
// unstressed one and `?` for each that may be either. So "?????" is any five syllables.
pub fn LineForm.new(pattern: Str) -> LineForm fails UnknownMark {
  meter = pattern.char_list().map(mark => {
    Beat.all.first_where(beat => beat.mark == mark) else fail UnknownMark { pattern, mark }
  })

  LineForm { meter }
}

// Whether a word may begin at syllable `at`, whatever its neighbors are.
internal fn LineForm.admits(self, word: Word, at: Size) -> Bool {
  at + word.stresses.size <= @meter.size
    and every i, stress in word.stresses { suits(@meter[at + i], stress) }
}

table suits(beat: Beat, stress: Stress) -> Bool {
  :either     | _           => true
  :stressed   | :stressed   => true
  :unstressed | :unstressed => true
  _           | _           => false
}
