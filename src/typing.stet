// Finds out whether a typed text can be read as a good line, and says why not.

part proofs/typing

import ./filling { Reason }
import ./forms { LineForm }
import ./reaching { Endings, lists_endings }
import ./rules { are_known, can_end_in, is_good_line, reads_as, scans, spaced }
import ./trails { Spot, Trail, reading_can_stop, stopping_gives_a_reading, text_goes_on }
import ./vocabularies { Vocabulary }
import ./words { Word }

// The reason is true of the typed text, and none of those that come before it is.
pub spec fn is_typed_obstacle(
  vocabulary: Vocabulary,
  form: LineForm,
  text: Str,
  reason: Reason,
) -> Bool {
  match reason {
    :unknown_typed_words(rest) =>
      not can_divide(vocabulary, text) and is_left_over(vocabulary, text, rest)
    :typed_line_does_not_scan =>
      can_divide(vocabulary, text) and not can_scan(vocabulary, form, text)
    :typed_line_breaks_rule => can_scan(vocabulary, form, text) and every words: [Word] {
      not (is_good_line(vocabulary, form, words) and reads_as(words, text))
    }
    else => false
  }
}

pub spec fn can_divide(vocabulary: Vocabulary, text: Str) -> Bool {
  any words: [Word] { is_division(vocabulary, text, words) }
}

pub spec fn can_scan(vocabulary: Vocabulary, form: LineForm, text: Str) -> Bool {
  any words: [Word] {
    is_division(vocabulary, text, words) and scans(form.meter, words)
  }
}

spec fn is_division(vocabulary: Vocabulary, text: Str, words: [Word]) -> Bool {
  words.size > 0 and are_known(vocabulary, words) and reads_as(words, text)
}

// `rest` is what follows the longest start of the text that's whole words, each with its space.
spec fn is_left_over(vocabulary: Vocabulary, text: Str, rest: Str) -> Bool {
  offset = text.size - rest.size
  appears_at(text, rest, offset)
    and is_word_break(vocabulary, text, offset)
    and every later in offset + 1..=text.size { not is_word_break(vocabulary, text, later) }
}

spec fn is_word_break(vocabulary: Vocabulary, text: [u8], offset: Int) -> Bool {
  opaque
  any words: [Word] { is_start(vocabulary, text, words, offset) }
}

spec fn is_start(vocabulary: Vocabulary, text: [u8], words: [Word], size: Int) -> Bool {
  are_known(vocabulary, words) and appears_at(text, spaced(words), 0) and spaced(words).size == size
}

// Returns the first reason why no good line reads as the text, or none if one does.
pub fn find_typed_obstacle(vocabulary: Vocabulary, form: LineForm, text: Str) -> Reason? {
  claim (result is none) == any words: [Word] {
    is_good_line(vocabulary, form, words) and reads_as(words, text)
  }

  claim if result is some(reason) { is_typed_obstacle(vocabulary, form, text, reason) }

  if find_undivided(vocabulary, text) is some(rest) { return :unknown_typed_words(rest) }
  if not check_meter(vocabulary, form, text) { return :typed_line_does_not_scan }
  if not typed_endings(vocabulary, form, text).has(true) { return :typed_line_breaks_rule }
  none
}

// Returns the words that a good line can end in, if it reads as the text.
pub fn typed_endings(vocabulary: Vocabulary, form: LineForm, text: Str) -> Endings {
  claim never panics
  claim lists_endings(vocabulary, form, :typed(text), result)

  trail = Trail(vocabulary, form, text)
  rows = trail.spots()
  var endings = List.filled(vocabulary.words.size, false)
  last_row = rows[form.meter.size]
  for spot in last_row {
    invariant every id in 0..endings.size {
      endings[id] == any done in last_row {
        not _rest.has(done) and trail.can_stop(done) and done.previous == id
      }
    }

    if trail.ending_at(spot) is some(id) { endings[id] = true }
  }

  prove every id, word in vocabulary.words {
    endings[id] == can_end_in(vocabulary, form, :typed(text), word)
  } by {
    stops_are_endings(trail, text, rows, id)
  }

  endings
}

// Returns what's left after the longest start that's whole words, each followed by one space, or
// none if the whole text can be divided into words.
fn find_undivided(vocabulary: Vocabulary, text: Str) -> Text? {
  claim never panics
  claim (result is none) == can_divide(vocabulary, text)
  claim if result is some(rest) { is_left_over(vocabulary, text, rest) }

  is_break = find_breaks(vocabulary, text + " ")
  proof breaks_divide_the_text(vocabulary, text, is_break)
  last = is_break.find_last_where(is_here => is_here) else panic("the start is a break")
  if last > text.size { none } else { text[last..] }
}

// By byte: whether all that comes before it is whole words, each followed by one space.
fn find_breaks(vocabulary: Vocabulary, text: [u8]) -> List<Bool> {
  claim never panics
  claim lists_breaks(vocabulary, text, result)

  var is_break = List.filled(text.size + 1, false)
  is_break[0] = true
  proof start_is_a_break(vocabulary, text)
  for offset in 0..text.size {
    invariant is_divided(vocabulary, text, is_break, offset)

    if not is_break[offset] { continue }
    proof words_lead_to_breaks(vocabulary, text, offset)
    mark_breaks(vocabulary, text, offset, edit is_break)
  }

  proof misses_no_break(vocabulary, text, is_break)
  is_break
}

fn mark_breaks(vocabulary: Vocabulary, text: [u8], offset: Size, edit is_break: [Bool]) {
  proved require is_break.size == text.size + 1
  claim never panics
  claim every end in 0..is_break.size {
    is_break[end]
      == ((old is_break)[end] or any word in vocabulary.words {
        appears_at(text, word.text + " ", offset) and end == offset + word.text.size + 1
      })
  }

  for id in vocabulary.words_at(text, offset) {
    is_break[offset + vocabulary.words[id].text.size + 1] = true
  }
}

// Whether some way of dividing and saying the text has the line's syllables and stresses.
fn check_meter(vocabulary: Vocabulary, form: LineForm, text: Str) -> Bool {
  claim result == can_scan(vocabulary, form, text)

  bare_form = LineForm { meter: form.meter }
  trail = Trail(vocabulary, bare_form, text, needs_links: false)
  rows = trail.spots()
  proof ends_are_scansions(trail, text, rows)
  rows[form.meter.size].any(spot => trail.is_end(spot))
}
