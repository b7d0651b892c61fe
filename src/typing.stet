// Finds out whether a typed text can be read as a good line, and says why not.

import ./filling { Reason }
import ./forms { LineForm }
import ./reaching { Endings }
import ./rules { are_known, is_good_line, reads_as, scans, spaced }
import ./trails { Trail }
import ./vocabularies { Vocabulary }
import ./words { Word }

// The reason is true of the typed text, and none of those that come before it is.
pub spec fn is_typed_obstacle(
  vocabulary: Vocabulary,
  form: LineForm,
  text: Str,
  reason: Reason,
) -> Bool {
  match reason {
    :unknown_typed_words(rest) =>
      not can_divide(vocabulary, text) and is_left_over(vocabulary, text, rest)
    :typed_line_does_not_scan =>
      can_divide(vocabulary, text) and not can_scan(vocabulary, form, text)
    :typed_line_breaks_rule => can_scan(vocabulary, form, text) and every words: [Word] {
      not (is_good_line(vocabulary, form, words) and reads_as(words, text))
    }
    else => false
  }
}

pub spec fn can_divide(vocabulary: Vocabulary, text: Str) -> Bool {
  any words: [Word] { is_division(vocabulary, text, words) }
}

pub spec fn can_scan(vocabulary: Vocabulary, form: LineForm, text: Str) -> Bool {
  any words: [Word] {
    is_division(vocabulary, text, words) and scans(form.meter, words)
  }
}

spec fn is_division(vocabulary: Vocabulary, text: Str, words: [Word]) -> Bool {
  words.size > 0 and are_known(vocabulary, words) and reads_as(words, text)
}

// `rest` is what follows the longest start of the text that's whole words, each with its space.
spec fn is_left_over(vocabulary: Vocabulary, text: Str, rest: Str) -> Bool {
  offset = text.size - rest.size
  appears_at(text, rest, offset)
    and is_word_break(vocabulary, text, offset)
    and every later in offset + 1..=text.size { not is_word_break(vocabulary, text, later) }
}

spec fn is_word_break(vocabulary: Vocabulary, text: [u8], offset: Int) -> Bool {
  any words: [Word] {
    are_known(vocabulary, words)
      and appears_at(text, spaced(words), 0)
      and spaced(words).size == offset
  }
}

// Returns the first reason why no good line reads as the text, or none if one does.
pub fn find_typed_obstacle(vocabulary: Vocabulary, form: LineForm, text: Str) -> Reason? {
  if find_undivided(vocabulary, text) is some(rest) { return :unknown_typed_words(rest) }
  if not check_meter(vocabulary, form, text) { return :typed_line_does_not_scan }
  if not typed_endings(vocabulary, form, text).has(true) { return :typed_line_breaks_rule }
  none
}

// Returns the words that a good line can end in, if it reads as the text.
pub fn typed_endings(vocabulary: Vocabulary, form: LineForm, text: Str) -> Endings {
  trail = Trail(vocabulary, form, text)
  rows = trail.spots()
  var endings = List.filled(vocabulary.words.size, false)
  for spot in rows[form.meter.size] {
    if trail.ending_at(spot) is some(id) { endings[id] = true }
  }

  endings
}

// Returns what's left after the longest start that's whole words, each followed by one space, or
// none if the whole text can be divided into words.
fn find_undivided(vocabulary: Vocabulary, text: Str) -> Text? {
  spaced_text = text + " "
  var is_break = List.filled(spaced_text.size + 1, false), last_break: Size = 0
  is_break[0] = true
  for offset in 0..spaced_text.size {
    if not is_break[offset] { continue }
    last_break = offset
    for id in vocabulary.words_at(spaced_text, offset) {
      is_break[offset + vocabulary.words[id].text.size + 1] = true
    }
  }

  if is_break[spaced_text.size] { none } else { text[last_break..] }
}

// Whether some way of dividing and saying the text has the line's syllables and stresses.
fn check_meter(vocabulary: Vocabulary, form: LineForm, text: Str) -> Bool {
  bare_form = LineForm { meter: form.meter }
  trail = Trail(vocabulary, bare_form, text, needs_links: false)
  trail.spots()[form.meter.size].any(spot => trail.is_end(spot))
}
