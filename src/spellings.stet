// Numbers the words' texts, so that a scheme can share out end words as it does rhyme sounds.

import ./reaching { Endings }
import ./schemes { Item }
import ./vocabularies { Vocabulary }
import ./words { Word }

// The id of the first word with some text. All of a word's pronunciations have the same spelling.
pub type Spelling = Item

pub fn spelling_of(vocabulary: Vocabulary, word: Word) -> Spelling {
  proved require vocabulary.words.has(word)
  claim never panics
  claim result == spelling_number(vocabulary, word)

  vocabulary.pronunciations[word.text][0]
}

pub spec fn spelling_number(vocabulary: Vocabulary, word: Word) -> Int {
  claim if vocabulary.words.has(word) {
    0 <= result < vocabulary.words.size and vocabulary.words[result].text == word.text
  }

  vocabulary.pronunciations.get(word.text)?.first() else 0
}

// Returns the spellings of these endings, once each.
pub fn spellings_of(vocabulary: Vocabulary, endings: Endings) -> List<Spelling> {
  proved require endings.size == vocabulary.words.size
  claim never panics
  claim result.all_distinct(spelling => spelling)
  claim every spelling: Spelling {
    result.has(spelling) == any id, word in vocabulary.words {
      endings[id] and spelling_number(vocabulary, word) == spelling
    }
  }

  var spellings = Set<Spelling>()
  for id, word in vocabulary.words {
    invariant every spelling: Spelling {
      spellings.has(spelling) == any earlier in 0..id {
        endings[earlier] and spelling_number(vocabulary, vocabulary.words[earlier]) == spelling
      }
    }

    if endings[id] { spellings.add(spelling_of(vocabulary, word)) }
  }

  spellings.keys()
}

// Returns the endings that have one of these spellings.
pub fn endings_spelled(vocabulary: Vocabulary, spellings: [Spelling]) -> Endings {
  proved require every spelling in spellings {
    any word in vocabulary.words { spelling_number(vocabulary, word) == spelling }
  }

  claim never panics
  claim result.size == vocabulary.words.size
  claim every id, word in vocabulary.words {
    result[id] == spellings.has(spelling_number(vocabulary, word))
  }

  var endings = List.filled(vocabulary.words.size, false)
  for done, spelling in spellings {
    invariant endings.size == vocabulary.words.size and every id, word in vocabulary.words {
      endings[id] == spellings[..done].has(spelling_number(vocabulary, word))
    }

    ids = vocabulary.ids_of(vocabulary.words[spelling].text)
    spec before = endings
    for marked, id in ids {
      invariant endings.size == before.size and every other in 0..endings.size {
        endings[other] == (before[other] or any earlier in ids[..marked] { earlier == other })
      }

      endings[id] = true
    }
  }

  endings
}
