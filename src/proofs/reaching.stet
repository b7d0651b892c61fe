// Why the words that a forward pass reaches are just those that a good line can end in.

part of reaching

// The word may come next, and no line that has it there reads as the trail's text.
spec fn turns_off(trail: Trail, spot: Spot, id: Int) -> Bool {
  opaque
  word = trail.vocabulary.words.get(id) else return false
  trail.vocabulary.may_follow(spot.previous, id)
    and (not appears_at(trail.text, word.text + " ", spot.offset)
      or (spot.at + word.stresses.size == trail.form.meter.size
        and spot.offset + word.text.size + 1 != trail.text.size))
}

spec fn lists_turns(trail: Trail, turns: [List<Bool>]) -> Bool {
  turns.size == trail.form.meter.size and every at, row in turns {
    row.size == trail.vocabulary.words.size and every id in 0..row.size {
      row[id] == any spot: Spot {
        spot.at == at and trail.reaches(spot) and turns_off(trail, spot, id)
      }
    }
  }
}

// No line that begins with these words reads as the trail's text.
spec fn has_left(trail: Trail, words: [Word]) -> Bool {
  opaque
  not appears_at(trail.text, spaced(words), 0)
    or (syllables_before(words, words.size) == trail.form.meter.size
      and spaced(words).size != trail.text.size)
}

// The pass has run to the end, from the words that turn off the trail.
spec fn is_fully_traced(
  trail: Trail,
  turns: [List<Bool>],
  is_reached: [List<Bool>],
  endings: [Bool],
) -> Bool {
  trail.needs_links
    and lists_turns(trail, turns)
    and is_traced(
      trail.vocabulary,
      trail.form,
      turns,
      is_reached,
      endings,
      trail.form.meter.size,
      0,
    )
}

// The tables have just the turns, and what follows from the words that were tried before word
// `count` at syllable `at`.
spec fn is_traced(
  vocabulary: Vocabulary,
  form: LineForm,
  turns: [List<Bool>],
  is_reached: [List<Bool>],
  endings: [Bool],
  at: Int,
  count: Int,
) -> Bool {
  words = vocabulary.words
  is_reached.size == form.meter.size
    and endings.size == words.size
    and turns.size == form.meter.size
    and (every row in turns { row.size == words.size })
    and (every row in is_reached { row.size == words.size })
    and (every id, word in words {
      endings[id]
        == (word.can_end_line and ends_at(words, form, is_reached, id, form.meter.size, at, count))
    })
    and every start in 0..is_reached.size {
      every id, word in words {
        is_reached[start][id]
          == (turns[start][id] or any from, before in words {
            ends_at(words, form, is_reached, from, start, at, count)
              and is_linked(vocabulary.links, before, word)
          })
      }
    }
}

// The word has been tried, and fits, in the place that ends at syllable `end`.
spec fn ends_at(
  words: [Word],
  form: LineForm,
  is_reached: [List<Bool>],
  id: Int,
  end: Int,
  at: Int,
  count: Int,
) -> Bool {
  word = words.get(id) else return false
  start = end - word.stresses.size
  0 <= start < is_reached.size
    and id < is_reached[start].size
    and (start < at or (start == at and id < count))
    and is_reached[start][id]
    and fits_at(form, word, start)
}

// The words begin a line that has left the trail, and the last of them is `word`, at syllable `at`.
spec fn is_opening(trail: Trail, words: [Word], word: Word, at: Int) -> Bool {
  0 < words.size <= at + 1
    and words[words.size - 1] == word
    and syllables_before(words, words.size - 1) == at
    and is_phrase(trail.vocabulary, words)
    and has_left(trail, words)
    and every i, each in words { fits_at(trail.form, each, syllables_before(words, i)) }
}

proof fn marked_ending_is_real(
  trail: Trail,
  avoided: Str,
  turns: [List<Bool>],
  is_reached: [List<Bool>],
  endings: [Bool],
  id: Int,
) {
  spec vocabulary = trail.vocabulary
  spec form = trail.form

  require is_fully_traced(trail, turns, is_reached, endings), 0 <= id < endings.size
  require trail.text == avoided + " "

  claim if endings[id] {
    can_end_anew(vocabulary, form, avoided, vocabulary.words[id])
  }

  if not endings[id] { return }
  word = vocabulary.words[id]
  at = form.meter.size - word.stresses.size
  has_opening(trail, turns, is_reached, endings, at, id)
  prove every words: [Word] {
    if is_opening(trail, words, word, at) {
      is_good_line(vocabulary, form, words) and not reads_as(words, avoided)
    }
  } by {
    prove every fixed in form.fixed { keeps(words, fixed) } by {
      fitting_line_keeps(form, words, fixed)
    }
  }
}

proof fn has_opening(
  trail: Trail,
  turns: [List<Bool>],
  is_reached: [List<Bool>],
  endings: [Bool],
  at: Int,
  id: Int,
) {
  spec vocabulary = trail.vocabulary
  spec form = trail.form

  require is_fully_traced(trail, turns, is_reached, endings)
  require 0 <= at < form.meter.size, 0 <= id < endings.size
  require is_reached[at][id], fits_at(form, vocabulary.words[id], at)

  claim any words: [Word] { is_opening(trail, words, vocabulary.words[id], at) }

  decreases at

  word = vocabulary.words[id]
  if turns[at][id] {
    prove every spot: Spot {
      every earlier: [Word] {
        if spot.at == at and trail.arrives(earlier, spot) and turns_off(trail, spot, id) {
          any words: [Word] { is_opening(trail, words, word, at) }
        }
      }
    } by {
      turn_is_an_opening(trail, earlier, spot, id)
    }

    return
  }

  prove every from, before in vocabulary.words {
    if ends_at(vocabulary.words, form, is_reached, from, at, form.meter.size, 0)
        and is_linked(vocabulary.links, before, word) {
      any words: [Word] { is_opening(trail, words, word, at) }
    }
  } by {
    start = at - before.stresses.size
    has_opening(trail, turns, is_reached, endings, start, from)
    prove every earlier: [Word] {
      if is_opening(trail, earlier, before, start) {
        any words: [Word] { is_opening(trail, words, word, at) }
      }
    } by {
      opening_goes_on(trail, earlier, before, start, word)
    }
  }
}

proof fn turn_is_an_opening(trail: Trail, earlier: [Word], spot: Spot, id: Int) {
  require trail.needs_links, trail.arrives(earlier, spot), 0 <= id < trail.vocabulary.words.size

  spec word = trail.vocabulary.words[id]

  require turns_off(trail, spot, id), fits_at(trail.form, word, spot.at)

  claim any words: [Word] { is_opening(trail, words, word, spot.at) }

  text_goes_on(trail.text, earlier, word)
}

proof fn opening_goes_on(trail: Trail, earlier: [Word], before: Word, start: Int, word: Word) {
  spec at = start + before.stresses.size

  require is_opening(trail, earlier, before, start), trail.vocabulary.words.has(word)
  require is_linked(trail.vocabulary.links, before, word), fits_at(trail.form, word, at)

  claim any words: [Word] { is_opening(trail, words, word, at) }

  text_goes_on(trail.text, earlier, word)
  prove is_opening(trail, earlier + [word], word, at)
}

proof fn real_ending_is_marked(
  trail: Trail,
  avoided: Str,
  turns: [List<Bool>],
  is_reached: [List<Bool>],
  endings: [Bool],
  id: Int,
) {
  spec vocabulary = trail.vocabulary

  require is_fully_traced(trail, turns, is_reached, endings), 0 <= id < endings.size
  require trail.text == avoided + " "

  claim if can_end_anew(vocabulary, trail.form, avoided, vocabulary.words[id]) { endings[id] }

  prove every words: [Word] {
    if is_good_line(vocabulary, trail.form, words)
        and not reads_as(words, avoided)
        and words.last() == vocabulary.words[id] {
      endings[id]
    }
  } by {
    turns_off_later(trail, turns, is_reached, endings, words, 0, Spot {})
  }
}

// Word `i` of the line is marked, at its syllable.
spec fn is_marked(vocabulary: Vocabulary, is_reached: [List<Bool>], words: [Word], i: Int) -> Bool {
  0 <= i < words.size and every id, word in vocabulary.words {
    if word == words[i] { is_reached.get(syllables_before(words, i))?.get(id) == true }
  }
}

// A line that reads differently, and is still on the trail after `count` words, has yet to turn
// off.
proof fn turns_off_later(
  trail: Trail,
  turns: [List<Bool>],
  is_reached: [List<Bool>],
  endings: [Bool],
  words: [Word],
  count: Int,
  spot: Spot,
) {
  require is_fully_traced(trail, turns, is_reached, endings)
  require is_good_line(trail.vocabulary, trail.form, words), spaced(words) != trail.text
  require 0 <= count < words.size, trail.arrives(words[..count], spot)
  claim is_marked(trail.vocabulary, is_reached, words, words.size - 1)
  decreases words.size - count

  id = trail.vocabulary.words.find_where(word => word == words[count]) else return
  good_line_fits(trail.form, words, count)
  if turns_off(trail, spot, id) {
    prove trail.reaches(spot)
    prove turns[spot.at][id]
    stays_marked(trail, turns, is_reached, endings, words, count)
  } else {
    stays_on_the_trail(trail, words, count, spot, id)
    prove every next: Spot {
      if trail.arrives(words[..count + 1], next) {
        is_marked(trail.vocabulary, is_reached, words, words.size - 1)
      }
    } by {
      turns_off_later(trail, turns, is_reached, endings, words, count + 1, next)
    }
  }
}

proof fn stays_on_the_trail(trail: Trail, words: [Word], count: Int, spot: Spot, id: Size) {
  require is_good_line(trail.vocabulary, trail.form, words), spaced(words) != trail.text
  require 0 <= count < words.size, trail.arrives(words[..count], spot)
  require trail.vocabulary.words.get(id) == words[count], fits_at(trail.form, words[count], spot.at)
  require not turns_off(trail, spot, id)
  claim count + 1 < words.size
  claim any next: Spot { trail.arrives(words[..count + 1], next) }

  word = words[count]
  prove trail.vocabulary.may_follow(spot.previous, id)
  prove appears_at(trail.text, word.text + " ", spot.offset)
  next = Spot {
    offset: spot.offset + word.text.size + 1,
    at: spot.at + word.stresses.size,
    previous: id,
  }

  move_adds_a_word(trail, words[..count], spot, next, id)
  prove words[..count + 1] == words[..count] + [word]
  prove trail.arrives(words[..count + 1], next)
}

proof fn stays_marked(
  trail: Trail,
  turns: [List<Bool>],
  is_reached: [List<Bool>],
  endings: [Bool],
  words: [Word],
  i: Int,
) {
  require is_fully_traced(trail, turns, is_reached, endings)
  require is_good_line(trail.vocabulary, trail.form, words),
    is_marked(trail.vocabulary, is_reached, words, i)
  claim is_marked(trail.vocabulary, is_reached, words, words.size - 1)
  decreases words.size - i

  if i + 1 == words.size { return }
  good_line_fits(trail.form, words, i)
  good_line_fits(trail.form, words, i + 1)
  prove syllables_before(words, i + 1) == syllables_before(words, i) + words[i].stresses.size
  stays_marked(trail, turns, is_reached, endings, words, i + 1)
}
