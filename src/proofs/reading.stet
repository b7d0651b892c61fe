// Why the backward pass finds a reading whenever there is one.

part of reading

// A move always adds a syllable, so the spots of one row don't depend on each other.
proof fn row_is_settled(
  trail: Trail,
  endings: [Bool],
  before: Set<Spot>,
  after: Set<Spot>,
  at: Int,
) {
  require lists_viable(trail, endings, before, at + 1)
  require every spot: Spot {
    after.has(spot)
      == (before.has(spot)
        or (spot.at == at and trail.reaches(spot) and can_go_on(trail, endings, before, spot)))
  }

  claim lists_viable(trail, endings, after, at)

  prove every spot: Spot {
    spot.at < at
      or can_go_on(trail, endings, after, spot) == can_go_on(trail, endings, before, spot)
  }
}

proof fn misses_no_reading(trail: Trail, text: Str, endings: [Bool], viable: Set<Spot>) {
  require lists_viable(trail, endings, viable, 0), not viable.has(Spot {}), trail.text == text + " "
  claim every words: [Word] {
    not (ends_among(trail.vocabulary, trail.form, endings, words) and reads_as(words, text))
  }

  prove every words: [Word] {
    every id, word in trail.vocabulary.words {
      if trail.is_reading(words) and words.last() == word and endings.get(id) == true {
        viable.has(Spot {})
      }
    }
  } by {
    reading_can_stop(trail, words, id)
    end = Spot { offset: trail.text.size, at: trail.form.meter.size, previous: id }
    start_is_viable(trail, endings, viable, words, end)
  }
}

proof fn start_is_viable(
  trail: Trail,
  endings: [Bool],
  viable: Set<Spot>,
  words: [Word],
  spot: Spot,
) {
  require lists_viable(trail, endings, viable, 0), trail.arrives(words, spot), viable.has(spot)
  claim viable.has(Spot {})
  decreases words.size

  if words.is_empty() { return }
  last_word_is_a_move(trail, words, spot)
  prove every before: Spot {
    if trail.arrives(words[..words.size - 1], before) and trail.is_move(before, spot) {
      viable.has(Spot {})
    }
  } by {
    start_is_viable(trail, endings, viable, words[..words.size - 1], before)
  }
}
