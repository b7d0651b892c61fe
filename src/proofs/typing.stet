// Why each check of a typed text passes just when some way of dividing it would.

part of typing

proof fn stops_are_endings(trail: Trail, text: Str, rows: [Set<Spot>], id: Size) {
  require trail.needs_links,
    trail.text == text + " ",
    trail.lists_spots(rows),
    id < trail.vocabulary.words.size

  spec end = Spot { offset: trail.text.size, at: trail.form.meter.size, previous: id }
  spec word = trail.vocabulary.words[id]
  claim (rows[end.at].has(end) and trail.can_stop(end))
    == can_end_in(trail.vocabulary, trail.form, :typed(text), word)

  prove every words: [Word] {
    if trail.arrives(words, end) and trail.can_stop(end) {
      can_end_in(trail.vocabulary, trail.form, :typed(text), word)
    }
  } by {
    stopping_gives_a_reading(trail, words, end)
  }

  prove every words: [Word] {
    if is_good_line(trail.vocabulary, trail.form, words)
        and reads_as(words, text)
        and words.last() == word {
      trail.reaches(end) and trail.can_stop(end)
    }
  } by {
    reading_can_stop(trail, words, id)
  }
}

proof fn ends_are_scansions(trail: Trail, text: Str, rows: [Set<Spot>]) {
  require not trail.needs_links,
    trail.form.fixed.is_empty(),
    trail.text == text + " ",
    trail.lists_spots(rows)

  spec has_end = any spot in rows[trail.form.meter.size] { spot.offset == trail.text.size }
  claim has_end == can_scan(trail.vocabulary, trail.form, text)

  prove every words: [Word] {
    every id, word in trail.vocabulary.words {
      if is_division(trail.vocabulary, text, words)
          and scans(trail.form.meter, words)
          and words.last() == word {
        has_end
      }
    }
  } by {
    end = Spot { offset: trail.text.size, at: trail.form.meter.size, previous: id }
    prove trail.arrives(words, end)
    prove trail.reaches(end)
  }

  prove every spot in rows[trail.form.meter.size] {
    every words: [Word] {
      if spot.offset == trail.text.size and trail.arrives(words, spot) {
        is_division(trail.vocabulary, text, words) and scans(trail.form.meter, words)
      }
    }
  }
}

spec fn lists_breaks(vocabulary: Vocabulary, text: [u8], is_break: [Bool]) -> Bool {
  is_break.size == text.size + 1 and every offset in 0..is_break.size {
    is_break[offset] == is_word_break(vocabulary, text, offset)
  }
}

// Only breaks are marked, and so is each that's one word after a mark before byte `count`.
spec fn is_divided(vocabulary: Vocabulary, text: [u8], is_break: [Bool], count: Int) -> Bool {
  is_break.size == text.size + 1
    and count <= text.size
    and is_break[0]
    and (every offset in 0..is_break.size {
      if is_break[offset] { is_word_break(vocabulary, text, offset) }
    })
    and every offset in 0..count {
      every word in vocabulary.words {
        if is_break[offset] and appears_at(text, word.text + " ", offset) {
          is_break[offset + word.text.size + 1]
        }
      }
    }
}

proof fn start_is_a_break(vocabulary: Vocabulary, text: [u8]) {
  claim is_word_break(vocabulary, text, 0)
}

proof fn words_lead_to_breaks(vocabulary: Vocabulary, text: [u8], offset: Int) {
  require is_word_break(vocabulary, text, offset), text.size <= Size.max_items()
  claim every word in vocabulary.words {
    if appears_at(text, word.text + " ", offset) {
      is_word_break(vocabulary, text, offset + word.text.size + 1)
    }
  } by {
    prove every words: [Word] {
      if is_start(vocabulary, text, words, offset) {
        is_word_break(vocabulary, text, offset + word.text.size + 1)
      }
    } by {
      text_goes_on(text, words, word)
    }
  }
}

proof fn misses_no_break(vocabulary: Vocabulary, text: [u8], is_break: [Bool]) {
  require is_divided(vocabulary, text, is_break, text.size)
  claim lists_breaks(vocabulary, text, is_break)

  prove every offset in 0..is_break.size {
    every words: [Word] {
      if is_start(vocabulary, text, words, offset) { is_break[offset] }
    }
  } by {
    break_is_marked(vocabulary, text, is_break, words, offset)
  }
}

proof fn break_is_marked(
  vocabulary: Vocabulary,
  text: [u8],
  is_break: [Bool],
  words: [Word],
  offset: Int,
) {
  require is_divided(vocabulary, text, is_break, text.size),
    is_start(vocabulary, text, words, offset)
  claim is_break[offset]
  decreases words.size

  word = words.last() else return
  earlier = words[..words.size - 1]
  prove words == earlier + [word]
  text_goes_on(text, earlier, word)
  break_is_marked(vocabulary, text, is_break, earlier, spaced(earlier).size)
}

// The space that's added makes a break at the very end just if the whole text is words.
proof fn breaks_divide_the_text(vocabulary: Vocabulary, text: Str, is_break: [Bool]) {
  require lists_breaks(vocabulary, text + " ", is_break)
  claim is_break[0]
  claim is_break[text.size + 1] == can_divide(vocabulary, text)

  claim every offset in 0..=text.size {
    is_break[offset] == is_word_break(vocabulary, text, offset)
  }

  claim every offset in 1..=text.size {
    if is_break[offset] { text[offset - 1] == ' ' }
  }
}
