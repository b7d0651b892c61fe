// Looks ahead across lines, so that no line takes an ending that would strand one it rhymes with.

part proofs/endings

import ./matching { can_do_without, is_assignment, needed_words }
import ./reaching { Endings }
import ./vocabularies { Vocabulary, WordId }

// Each line has an ending that it can reach, and they all rhyme.
pub spec fn is_rhyme_choice(vocabulary: Vocabulary, lines: [Endings], ids: [WordId]) -> Bool {
  words = vocabulary.words
  ids.size == lines.size
    and (every i, id in ids {
      id < words.size and lines[i].get(id) == true and words[id].rhyme_key is not none
    })
    and every i, id in ids {
      every j, other in ids { i == j or words[id].rhymes_with(words[other]) }
    }
}

pub spec fn has_rhyme_choice(vocabulary: Vocabulary, lines: [Endings]) -> Bool {
  any ids: [WordId] { is_rhyme_choice(vocabulary, lines, ids) }
}

// Each of the later lines can have an available ending, so that they rhyme with each other and with
// word `id`.
pub spec fn leaves_rhymes(
  vocabulary: Vocabulary,
  available: [Bool],
  later: [Endings],
  id: Int,
) -> Bool {
  0 <= id < vocabulary.words.size and any ids: [WordId] {
    is_rhyme_choice(vocabulary, later, ids) and every other in ids {
      available.get(other) == true and vocabulary.words[other].rhymes_with(vocabulary.words[id])
    }
  }
}

// Returns those of the `available` words that a line can end in, and still leave each of the
// `later` lines an available rhyme of its own among the endings that it can reach.
pub fn spare_endings(vocabulary: Vocabulary, available: Endings, later: [Endings]) -> Endings {
  require available.size == vocabulary.words.size
  proved require every endings in later { endings.size == vocabulary.words.size }
  claim result.size == available.size
  claim every id, is_spare in result {
    is_spare == (available[id] and leaves_rhymes(vocabulary, available, later, id))
  }

  if later.is_empty() {
    prove is_rhyme_choice(vocabulary, later, [])
    return available
  }

  var spare = List.filled(available.size, false)
  for key, family in vocabulary.rhyme_families {
    invariant spare.size == available.size
    invariant every id, word in vocabulary.words {
      spare[id]
        == (word.rhyme_key is some(own)
          and not _rest.has(own)
          and available[id]
          and leaves_rhymes(vocabulary, available, later, id))
    }

    ids = family.filter(id => available[id])
    prove is_family(vocabulary, available, key, ids)
    spare_ids = spare_in_family(vocabulary, proof_only(available), ids, later)
    spec before = spare
    for done, id in spare_ids {
      invariant spare.size == before.size
      invariant every other in 0..spare.size {
        spare[other] == (before[other] or spare_ids[..done].has(other))
      }

      spare[id] = true
    }
  }

  spare
}

// Does the same for the available words of one key.
fn spare_in_family(
  vocabulary: Vocabulary,
  available: ProofOnly<Endings>,
  ids: [WordId],
  later: [Endings],
) -> List<WordId> {
  proved require any key: Text { is_family(vocabulary, available, key, ids) }
  proved require every endings in later { endings.size == vocabulary.words.size }
  claim every id: WordId {
    result.has(id) == (ids.has(id) and leaves_rhymes(vocabulary, available, later, id))
  }

  if ids.size <= later.size {
    prove every id in ids { not leaves_rhymes(vocabulary, available, later, id) } by {
      takes_a_word_each(vocabulary, available, ids, later, id)
    }

    return []
  }

  options = options_among(vocabulary, ids, later)
  prove every id in ids {
    leaves_rhymes(vocabulary, available, later, id)
      == can_do_without(options, vocabulary.words[id].text)
  } by {
    spare_text_is_spare(vocabulary, available, ids, later, options, id)
  }

  needed = needed_words(options) else return []
  ids.filter(id => not needed.has(vocabulary.words[id].text))
}

// Given the endings that some lines can reach, finds the first line that can't rhyme with all of
// those before it.
pub fn find_unrhymable(vocabulary: Vocabulary, lines: [Endings]) -> Size? {
  require every endings in lines { endings.size == vocabulary.words.size }
  claim if result is some(line) {
    line < lines.size
      and has_rhyme_choice(vocabulary, lines[..line])
      and not has_rhyme_choice(vocabulary, lines[..line + 1])
  } else {
    has_rhyme_choice(vocabulary, lines)
  }

  prove is_rhyme_choice(vocabulary, lines[..0], [])

  if lines.is_empty() or can_rhyme(vocabulary, lines) { return none }

  // A binary search between a number of lines that can rhyme, and a number that can't.
  var low: Size = 0, high = lines.size
  while high - low > 1 {
    decreases high - low

    middle = (low + high) / 2
    if can_rhyme(vocabulary, lines[..middle]) { low = middle } else { high = middle }
  }

  low
}

fn can_rhyme(vocabulary: Vocabulary, lines: [Endings]) -> Bool {
  require lines.size > 0, every endings in lines { endings.size == vocabulary.words.size }
  claim result == has_rhyme_choice(vocabulary, lines)

  for key, family in vocabulary.rhyme_families {
    options = options_among(vocabulary, family, lines)
    if needed_words(options) is not none {
      prove every texts: [Text] {
        if is_assignment(options, texts) { has_rhyme_choice(vocabulary, lines) }
      } by {
        assignment_is_choice(vocabulary, family, lines, options, texts)
        prove is_rhyme_choice(vocabulary, lines, ids_for(vocabulary, family, lines, texts))
      }

      return true
    }

    prove every ids: [WordId] {
      if is_rhyme_choice(vocabulary, lines, ids) { vocabulary.words[ids[0]].rhyme_key != key }
    } by {
      if vocabulary.words[ids[0]].rhyme_key == key {
        choice_is_assignment(vocabulary, family, lines, options, ids)
      }
    }
  }

  false
}

// Pronunciations of one word count once, since they don't rhyme with each other.
fn options_among(vocabulary: Vocabulary, ids: [WordId], lines: [Endings]) -> List<Set<Text>> {
  claim lists_texts(vocabulary, ids, lines, result)

  lines.map(
    reachable => Set.of(ids.filter(id => reachable[id]).map(id => vocabulary.words[id].text))
  )
}
