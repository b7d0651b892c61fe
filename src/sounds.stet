// Numbers the rhyme sounds, so that a scheme can compare them quickly.

import ./lines { Line }
import ./rules { sound_alike }
import ./schemes { Item }
import ./spellings { spelling_number, spelling_of }
import ./vocabularies { Vocabulary }
import ./words { Word }

// Equal numbers are the same rhyme sound.
pub type Sound = Item

// A key's sound is the id of its first word. A word with no key is a sound by itself, however it's
// said, and that's below 0.
pub fn sound_of(vocabulary: Vocabulary, ending: Word) -> Sound {
  proved require vocabulary.words.has(ending)
  claim never panics
  claim result == sound_number(vocabulary, ending)

  key = ending.rhyme_key else return -1 - spelling_of(vocabulary, ending)
  vocabulary.rhyme_families[key][0]
}

pub spec fn sound_number(vocabulary: Vocabulary, ending: Word) -> Int {
  key = ending.rhyme_key else return -1 - spelling_number(vocabulary, ending)
  vocabulary.rhyme_families.get(key)?.first() else 0
}

pub spec fn sound_at(vocabulary: Vocabulary, verse: [Line], index: Int) -> Int {
  if verse.get(index)?.words.last() is some(ending) { sound_number(vocabulary, ending) } else { 0 }
}

pub proof fn numbers_tell_sounds_apart(vocabulary: Vocabulary, a: Word, b: Word) {
  about sound_number(vocabulary, a), sound_number(vocabulary, b)
  claim if vocabulary.words.has(a) and vocabulary.words.has(b) {
    (sound_number(vocabulary, a) == sound_number(vocabulary, b)) == sound_alike(a, b)
  }
}
