// Works forward from the start of a line, to find the words that it can end in.

part proofs/reaching

import ./fitting { fits_at, fitting_line_keeps, good_line_fits }
import ./forms { LineForm }
import ./rules { can_end_in, is_good_line, is_phrase, keeps, reads_as, spaced, syllables_before }
import ./trails { Spot, Trail, move_adds_a_word, text_goes_on }
import ./vocabularies { Step, Vocabulary, WordId, is_linked, leads_to }
import ./wishing { Wish }
import ./words { Word }

// A set of words that may end a line, with an entry for each word of the vocabulary.
pub type Endings = List<Bool>

pub fn any_ending(vocabulary: Vocabulary) -> Endings {
  claim result == every_ending(vocabulary)

  List.filled(vocabulary.words.size, true)
}

pub spec fn every_ending(vocabulary: Vocabulary) -> [Bool] { vocabulary.words.map(_ => true) }

pub fn in_both(endings: Endings, others: Endings) -> Endings {
  proved require others.size == endings.size
  claim never panics
  claim result.size == endings.size
  claim every id, is_kept in result { is_kept == (endings[id] and others[id]) }

  List.filled_by(endings.size, id => endings[id] and others[id])
}

pub fn unless_empty(take preferred: Endings, others: Endings) -> Endings {
  if preferred.has(true) { preferred } else { others }
}

// Returns the word that all of the endings are, however it's said, or none if there are several.
pub fn only_word(vocabulary: Vocabulary, endings: Endings) -> Text? {
  proved require endings.size == vocabulary.words.size
  claim never panics
  claim every text: Text { (result == text) == is_just(vocabulary, endings, text) }

  text = vocabulary.words[try endings.find(true)].text
  for id, word in vocabulary.words {
    if endings[id] and word.text != text { return none }
  }

  text
}

pub spec fn is_just(vocabulary: Vocabulary, endings: [Bool], text: Text) -> Bool {
  endings.has(true) and every id, word in vocabulary.words {
    if endings.get(id) == true { word.text == text }
  }
}

pub spec fn lists_endings(
  vocabulary: Vocabulary,
  form: LineForm,
  wish: Wish,
  endings: [Bool],
) -> Bool {
  endings.size == vocabulary.words.size and every id, word in vocabulary.words {
    endings[id] == can_end_in(vocabulary, form, wish, word)
  }
}

pub spec fn reaches_all(
  vocabulary: Vocabulary,
  form: LineForm,
  wish: Wish,
  endings: [Bool],
) -> Bool {
  endings.size == vocabulary.words.size and every id, word in vocabulary.words {
    if endings[id] { can_end_in(vocabulary, form, wish, word) }
  }
}

// Returns the words that some good line of this form ends in. Given a text to avoid, it leaves out
// the lines that read as that.
pub fn reachable_endings(vocabulary: Vocabulary, form: LineForm, avoided: Str? = none) -> Endings {
  require form.meter.size > 0
  claim never panics
  claim result.size == vocabulary.words.size
  claim every id, word in vocabulary.words {
    result[id]
      == if avoided is some(text) {
        can_end_anew(vocabulary, form, text, word)
      } else {
        can_end_in(vocabulary, form, :open, word)
      }
  }

  var endings = List.filled(vocabulary.words.size, false)

  // A line only counts from the word at which it turns off the avoided one. Every line turns off
  // the empty text at its first word.
  avoided_text = avoided else ""
  trail = Trail(vocabulary, form, avoided_text)
  var is_reached = find_turns(trail)
  spec turns = is_reached
  for at in 0..form.meter.size {
    invariant is_traced(vocabulary, form, turns, is_reached, endings, at, 0)

    for id, word in vocabulary.words {
      invariant is_traced(vocabulary, form, turns, is_reached, endings, at, id)

      if not (is_reached[at][id] and form.admits(word, at)) { continue }
      end = at + word.stresses.size
      if end == form.meter.size {
        endings[id] = word.can_end_line
      } else {
        mark(edit is_reached[end], vocabulary.steps_after(id))
      }
    }
  }

  prove every id, word in vocabulary.words {
    endings[id] == can_end_anew(vocabulary, form, avoided_text, word)
  } by {
    marked_ending_is_real(trail, avoided_text, turns, is_reached, endings, id)
    real_ending_is_marked(trail, avoided_text, turns, is_reached, endings, id)
  }

  endings
}

pub spec fn can_end_anew(vocabulary: Vocabulary, form: LineForm, avoided: Str, word: Word) -> Bool {
  any words: [Word] {
    is_good_line(vocabulary, form, words) and not reads_as(words, avoided) and words.last() == word
  }
}

// By syllable and word: whether a line that has followed the trail so far leaves it with that word.
fn find_turns(trail: Trail) -> List<List<Bool>> {
  claim never panics
  claim lists_turns(trail, result)

  rows = trail.spots()
  List.filled_by(trail.form.meter.size, at => turns_from(trail, rows[at]))
}

fn turns_from(trail: Trail, spots: Set<Spot>) -> List<Bool> {
  proved require every spot in spots { trail.is_spot(spot) }
  claim never panics
  claim result.size == trail.vocabulary.words.size
  claim every id in 0..result.size {
    result[id] == any spot in spots { turns_off(trail, spot, id) }
  }

  var turns = List.filled(trail.vocabulary.words.size, false)
  for spot in spots { mark_turns(edit turns, trail, spot) }

  turns
}

fn mark_turns(edit row: [Bool], trail: Trail, spot: Spot) {
  proved require trail.is_spot(spot), row.size == trail.vocabulary.words.size
  claim never panics
  claim every id in 0..row.size { row[id] == ((old row)[id] or turns_off(trail, spot, id)) }

  in_text = trail.vocabulary.words_at(trail.text, spot.offset)
  steps = trail.vocabulary.steps_after(spot.previous)
  for done, step in steps {
    invariant every id in 0..row.size {
      row[id] == ((old row)[id] or (leads_to(steps[..done], id) and turns_off(trail, spot, id)))
    }

    is_turn = not in_text.has(step.word) or ends_too_soon(trail, spot, step.word)
    if is_turn { row[step.word] = true }
  }
}

// Whether the word uses up the meter while there's text left.
fn ends_too_soon(trail: Trail, spot: Spot, id: WordId) -> Bool {
  proved require trail.is_spot(spot), id < trail.vocabulary.words.size

  next = trail.after(spot, id)
  next.at == trail.form.meter.size and not trail.is_end(next)
}

fn mark(edit row: [Bool], steps: [Step]) {
  proved require every step in steps { step.word < row.size }
  claim never panics
  claim every id in 0..row.size { row[id] == ((old row)[id] or leads_to(steps, id)) }

  for step in steps { row[step.word] = true }
}
