// Why the backward pass finds a reading whenever there is one.

part of reading

// A move always adds a syllable, so the spots of one row don't depend on each other.
proof fn later_spots_are_settled(
  trail: Trail,
  endings: [Bool],
  before: Set<Spot>,
  after: Set<Spot>,
  at: Int,
) {
  require every spot: Spot { spot.at <= at or after.has(spot) == before.has(spot) }
  claim every spot: Spot {
    spot.at < at
      or can_go_on(trail, endings, after, spot) == can_go_on(trail, endings, before, spot)
  }
}

proof fn misses_no_reading(trail: Trail, endings: [Bool], viable: Set<Spot>) {
  require lists_viable(trail, endings, viable, 0)
  claim every words: [Word] {
    every id, word in trail.vocabulary.words {
      if trail.is_reading(words) and words.last() == word and endings.get(id) == true {
        viable.has(Spot {})
      }
    }
  } by {
    reading_can_stop(trail, words, id)
    end = Spot { offset: trail.text.size, at: trail.form.meter.size, previous: id }
    start_is_viable(trail, endings, viable, words, end)
  }
}

proof fn start_is_viable(
  trail: Trail,
  endings: [Bool],
  viable: Set<Spot>,
  words: [Word],
  spot: Spot,
) {
  require lists_viable(trail, endings, viable, 0), trail.arrives(words, spot), viable.has(spot)
  claim viable.has(Spot {})
  decreases words.size

  if words.is_empty() { return }
  last_word_is_a_move(trail, words, spot)
  prove every before: Spot {
    if trail.arrives(words[..words.size - 1], before) and trail.is_move(before, spot) {
      viable.has(Spot {})
    }
  } by {
    start_is_viable(trail, endings, viable, words[..words.size - 1], before)
  }
}
