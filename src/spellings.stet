// Numbers the words' texts, so that a scheme can share out end words as it does rhyme sounds.

import ./reaching { Endings }
import ./schemes { Sound }
import ./vocabularies { Vocabulary }
import ./words { Word }

// The id of the first word with some text. All of a word's pronunciations have the same spelling.
pub type Spelling = Sound

pub fn spelling_of(vocabulary: Vocabulary, word: Word) -> Spelling {
  proved require vocabulary.words.has(word)

  vocabulary.ids_of(word.text)[0]
}

// Returns the spellings of these endings, once each.
pub fn spellings_of(vocabulary: Vocabulary, endings: Endings) -> List<Spelling> {
  proved require endings.size == vocabulary.words.size

  var spellings = Set<Spelling>()
  for id, word in vocabulary.words {
    if endings[id] { spellings.add(spelling_of(vocabulary, word)) }
  }

  spellings.keys()
}

// Returns the endings that have one of these spellings.
pub fn endings_spelled(vocabulary: Vocabulary, spellings: [Spelling]) -> Endings {
  wanted = Set.of(spellings)
  vocabulary.words.map(word => wanted.has(spelling_of(vocabulary, word)))
}
