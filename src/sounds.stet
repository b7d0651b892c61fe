// Numbers the rhyme sounds, so that a scheme can compare them quickly.

import ./schemes { Sound }
import ./vocabularies { Vocabulary }
import ./words { Word }

// A key's sound is the id of its first word. A word with no key gives the line at `index` a sound
// of its own, which is below 0.
pub fn sound_of(vocabulary: Vocabulary, index: Size, ending: Word) -> Sound {
  proved require vocabulary.words.has(ending)
  claim never panics
  claim result == sound_number(vocabulary, index, ending.rhyme_key)

  if ending.rhyme_key is some(key) { vocabulary.rhyme_families[key][0] } else { -1 - index }
}

pub spec fn sound_number(vocabulary: Vocabulary, index: Int, key: Text?) -> Int {
  text = key else return -1 - index
  vocabulary.rhyme_families.get(text)?.first() else 0
}
