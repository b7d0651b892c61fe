// Why a trail's spots are just those that some words of its text lead to.

part of trails

// The rows have only spots that are reached, and every move from those before syllable `count`.
spec fn is_followed(trail: Trail, rows: [Set<Spot>], count: Int) -> Bool {
  rows.size == trail.form.meter.size + 1
    and count < rows.size
    and rows[0].has(Spot {})
    and (every at, row in rows {
      every spot in row {
        spot.at == at and trail.is_spot(spot) and trail.reaches(spot)
      }
    })
    and every at in 0..count {
      every spot in rows[at] {
        every next: Spot {
          if trail.is_move(spot, next) { next.at < rows.size and rows[next.at].has(next) }
        }
      }
    }
}

pub proof fn move_adds_a_word(trail: Trail, words: [Word], spot: Spot, next: Spot, id: WordId) {
  require trail.arrives(words, spot), trail.is_move(spot, next), next.previous == id
  claim trail.arrives(words + [trail.vocabulary.words[id]], next)
}

pub proof fn text_goes_on(text: [u8], words: [Word], word: Word) {
  claim spaced(words + [word]).size == spaced(words).size + word.text.size + 1
  claim appears_at(text, spaced(words + [word]), 0)
    == (appears_at(text, spaced(words), 0)
      and appears_at(text, word.text + " ", spaced(words).size))
}

proof fn move_reaches(trail: Trail, spot: Spot, next: Spot) {
  require trail.reaches(spot), trail.is_move(spot, next)
  claim trail.reaches(next)

  id = next.previous else return
  prove every words: [Word] {
    if trail.arrives(words, spot) { trail.reaches(next) }
  } by {
    move_adds_a_word(trail, words, spot, next, id)
  }
}

pub proof fn last_word_is_a_move(trail: Trail, words: [Word], spot: Spot) {
  require trail.arrives(words, spot), words.size > 0
  claim any before: Spot {
    trail.arrives(words[..words.size - 1], before) and trail.is_move(before, spot)
  }

  earlier = words[..words.size - 1]
  word = words[words.size - 1]
  prove words == earlier + [word]
  text_goes_on(trail.text, earlier, word)
  before = Spot {
    offset: spaced(earlier).size,
    at: syllables_before(words, earlier.size),
    previous: trail.vocabulary.words.find_where(each => earlier.last() == each),
  }

  prove trail.arrives(earlier, before) and trail.is_move(before, spot)
}

proof fn misses_no_spot(trail: Trail, rows: [Set<Spot>]) {
  require is_followed(trail, rows, trail.form.meter.size)
  claim trail.lists_spots(rows)

  prove every spot: Spot {
    every words: [Word] {
      if trail.arrives(words, spot) { rows[spot.at].has(spot) }
    }
  } by {
    spot_is_listed(trail, rows, words, spot)
  }
}

proof fn spot_is_listed(trail: Trail, rows: [Set<Spot>], words: [Word], spot: Spot) {
  require is_followed(trail, rows, trail.form.meter.size), trail.arrives(words, spot)
  claim rows[spot.at].has(spot)
  decreases words.size

  if words.is_empty() { return }
  last_word_is_a_move(trail, words, spot)
  prove every before: Spot {
    if trail.arrives(words[..words.size - 1], before) and trail.is_move(before, spot) {
      rows[spot.at].has(spot)
    }
  } by {
    spot_is_listed(trail, rows, words[..words.size - 1], before)
  }
}

pub proof fn stopping_gives_a_reading(trail: Trail, words: [Word], spot: Spot) {
  require trail.needs_links, trail.arrives(words, spot), trail.can_stop(spot)
  claim trail.is_reading(words)

  prove every fixed in trail.form.fixed { keeps(words, fixed) } by {
    fitting_line_keeps(trail.form, words, fixed)
  }
}

pub proof fn reading_can_stop(trail: Trail, words: [Word], id: WordId) {
  require trail.is_reading(words),
    id < trail.vocabulary.words.size,
    words.last() == trail.vocabulary.words[id]

  spec end = Spot { offset: trail.text.size, at: trail.form.meter.size, previous: id }
  claim trail.arrives(words, end) and trail.can_stop(end)

  prove every i, word in words { fits_at(trail.form, word, syllables_before(words, i)) } by {
    good_line_fits(trail.form, words, i)
  }
}
