// Why the words that a forward pass reaches are just those that a good line can end in.

part of reaching

// The tables have just what follows from the words that were tried before word `count` at syllable
// `at`.
spec fn is_traced(
  vocabulary: Vocabulary,
  form: LineForm,
  is_reached: [List<Bool>],
  endings: [Bool],
  at: Int,
  count: Int,
) -> Bool {
  words = vocabulary.words
  is_reached.size == form.meter.size
    and endings.size == words.size
    and (every row in is_reached { row.size == words.size })
    and (every id, word in words {
      endings[id]
        == (word.can_end_line and ends_at(words, form, is_reached, id, form.meter.size, at, count))
    })
    and every start in 0..is_reached.size {
      every id, word in words {
        is_reached[start][id]
          == if start == 0 {
            word.can_start_line
          } else {
            any from, before in words {
              ends_at(words, form, is_reached, from, start, at, count)
                and is_linked(vocabulary.links, before, word)
            }
          }
      }
    }
}

// The word has been tried, and fits, in the place that ends at syllable `end`.
spec fn ends_at(
  words: [Word],
  form: LineForm,
  is_reached: [List<Bool>],
  id: Int,
  end: Int,
  at: Int,
  count: Int,
) -> Bool {
  word = words.get(id) else return false
  start = end - word.stresses.size
  0 <= start < is_reached.size
    and id < is_reached[start].size
    and (start < at or (start == at and id < count))
    and is_reached[start][id]
    and fits_at(form, word, start)
}

// The words begin a line, and the last of them is `word`, at syllable `at`.
spec fn is_opening(
  vocabulary: Vocabulary,
  form: LineForm,
  words: [Word],
  word: Word,
  at: Int,
) -> Bool {
  0 < words.size <= at + 1
    and words[words.size - 1] == word
    and syllables_before(words, words.size - 1) == at
    and is_phrase(vocabulary, words)
    and every i, each in words { fits_at(form, each, syllables_before(words, i)) }
}

proof fn marked_ending_is_real(
  vocabulary: Vocabulary,
  form: LineForm,
  is_reached: [List<Bool>],
  endings: [Bool],
  id: Int,
) {
  require is_traced(vocabulary, form, is_reached, endings, form.meter.size, 0),
    0 <= id < endings.size
  claim if endings[id] { can_end_in(vocabulary, form, :open, vocabulary.words[id]) }

  if not endings[id] { return }
  word = vocabulary.words[id]
  at = form.meter.size - word.stresses.size
  has_opening(vocabulary, form, is_reached, endings, at, id)
  prove every words: [Word] {
    if is_opening(vocabulary, form, words, word, at) { is_good_line(vocabulary, form, words) }
  } by {
    prove every fixed in form.fixed { keeps(words, fixed) } by {
      fitting_line_keeps(form, words, fixed)
    }
  }
}

proof fn has_opening(
  vocabulary: Vocabulary,
  form: LineForm,
  is_reached: [List<Bool>],
  endings: [Bool],
  at: Int,
  id: Int,
) {
  require is_traced(vocabulary, form, is_reached, endings, form.meter.size, 0)
  require 0 <= at < form.meter.size, 0 <= id < endings.size
  require is_reached[at][id], fits_at(form, vocabulary.words[id], at)
  claim any words: [Word] {
    is_opening(vocabulary, form, words, vocabulary.words[id], at)
  }

  decreases at

  word = vocabulary.words[id]
  if at == 0 {
    prove is_opening(vocabulary, form, [word], word, at)
    return
  }

  prove every from, before in vocabulary.words {
    if ends_at(vocabulary.words, form, is_reached, from, at, form.meter.size, 0)
        and is_linked(vocabulary.links, before, word) {
      any words: [Word] { is_opening(vocabulary, form, words, word, at) }
    }
  } by {
    start = at - before.stresses.size
    has_opening(vocabulary, form, is_reached, endings, start, from)
    prove every earlier: [Word] {
      if is_opening(vocabulary, form, earlier, before, start) {
        any words: [Word] { is_opening(vocabulary, form, words, word, at) }
      }
    } by {
      prove is_opening(vocabulary, form, earlier + [word], word, at)
    }
  }
}

proof fn real_ending_is_marked(
  vocabulary: Vocabulary,
  form: LineForm,
  is_reached: [List<Bool>],
  endings: [Bool],
  id: Int,
) {
  require is_traced(vocabulary, form, is_reached, endings, form.meter.size, 0),
    0 <= id < endings.size
  claim if can_end_in(vocabulary, form, :open, vocabulary.words[id]) { endings[id] }

  prove every words: [Word] {
    if is_good_line(vocabulary, form, words) and words.last() == vocabulary.words[id] {
      endings[id]
    }
  } by {
    is_reached_at(vocabulary, form, is_reached, endings, words, words.size - 1)
  }
}

proof fn is_reached_at(
  vocabulary: Vocabulary,
  form: LineForm,
  is_reached: [List<Bool>],
  endings: [Bool],
  words: [Word],
  i: Int,
) {
  require is_traced(vocabulary, form, is_reached, endings, form.meter.size, 0)
  require is_good_line(vocabulary, form, words), 0 <= i < words.size
  claim every id, word in vocabulary.words {
    if word == words[i] {
      ends_at(
        vocabulary.words,
        form,
        is_reached,
        id,
        syllables_before(words, i + 1),
        form.meter.size,
        0,
      )
    }
  }

  decreases i

  good_line_fits(form, words, i)
  prove syllables_before(words, i + 1) == syllables_before(words, i) + words[i].stresses.size

  if i > 0 {
    is_reached_at(vocabulary, form, is_reached, endings, words, i - 1)
  }
}
