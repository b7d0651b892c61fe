// Looks ahead across lines, so that no line takes an ending that would strand one it rhymes with.

import ./matching { needed_words }
import ./reaching { Endings }
import ./vocabularies { Vocabulary, WordId }

// Returns those of the `available` words that a line can end in, and still leave each of the
// `later` lines an available rhyme of its own among the endings that it can reach.
pub fn spare_endings(vocabulary: Vocabulary, available: Endings, later: [Endings]) -> Endings {
  claim result.size == available.size
  claim every id, is_spare in result {
    if is_spare { available[id] }
  }

  if later.is_empty() { return available }

  var spare = List.filled(available.size, false)
  for family in vocabulary.rhyme_families {
    ids = family.filter(id => available[id])
    if ids.size <= later.size { continue }

    needed = needed_words(options_among(vocabulary, ids, later)) else continue
    for id in ids { spare[id] = not needed.has(vocabulary.words[id].text) }
  }

  spare
}

// Given the endings that some lines can reach, finds the first line that can't rhyme with all of
// those before it.
pub fn find_unrhymable(vocabulary: Vocabulary, lines: [Endings]) -> Size? {
  if lines.is_empty() or can_rhyme(vocabulary, lines) { return none }
  counts = List.filled_by(lines.size, line => line + 1)
  counts.partition_point(count => can_rhyme(vocabulary, lines[..count]))
}

fn can_rhyme(vocabulary: Vocabulary, lines: [Endings]) -> Bool {
  vocabulary.rhyme_families.any(
    family => needed_words(options_among(vocabulary, family, lines)) is not none
  )
}

// Pronunciations of one word count once, since they don't rhyme with each other.
fn options_among(vocabulary: Vocabulary, ids: [WordId], lines: [Endings]) -> List<Set<Text>> {
  lines.map(
    reachable => Set.of(ids.filter(id => reachable[id]).map(id => vocabulary.words[id].text))
  )
}
