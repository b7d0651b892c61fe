// Works forward from the start of a line, to find the words that it can end in.

part proofs/reaching

import ./fitting { fits_at, fitting_line_keeps, good_line_fits }
import ./forms { LineForm }
import ./rules { can_end_in, is_good_line, is_phrase, keeps, syllables_before }
import ./vocabularies { Step, Vocabulary, is_linked, leads_to }
import ./wishing { Wish }
import ./words { Word }

// A set of words that may end a line, with an entry for each word of the vocabulary.
pub type Endings = List<Bool>

pub fn any_ending(vocabulary: Vocabulary) -> Endings {
  claim result == every_ending(vocabulary)

  List.filled(vocabulary.words.size, true)
}

pub spec fn every_ending(vocabulary: Vocabulary) -> [Bool] { vocabulary.words.map(_ => true) }

pub spec fn lists_endings(
  vocabulary: Vocabulary,
  form: LineForm,
  wish: Wish,
  endings: [Bool],
) -> Bool {
  endings.size == vocabulary.words.size and every id, word in vocabulary.words {
    endings[id] == can_end_in(vocabulary, form, wish, word)
  }
}

// Returns the words that some good line of this form ends in.
pub fn reachable_endings(vocabulary: Vocabulary, form: LineForm) -> Endings {
  require form.meter.size > 0
  claim never panics
  claim lists_endings(vocabulary, form, :open, result)

  var endings = List.filled(vocabulary.words.size, false)
  var is_reached = List.filled(form.meter.size, endings)
  mark(edit is_reached[0], vocabulary.steps_after(none))
  for at in 0..form.meter.size {
    invariant is_traced(vocabulary, form, is_reached, endings, at, 0)

    for id, word in vocabulary.words {
      invariant is_traced(vocabulary, form, is_reached, endings, at, id)

      if not (is_reached[at][id] and form.admits(word, at)) { continue }
      end = at + word.stresses.size
      if end == form.meter.size {
        endings[id] = word.can_end_line
      } else {
        mark(edit is_reached[end], vocabulary.steps_after(id))
      }
    }
  }

  prove every id, word in vocabulary.words {
    endings[id] == can_end_in(vocabulary, form, :open, word)
  } by {
    marked_ending_is_real(vocabulary, form, is_reached, endings, id)
    real_ending_is_marked(vocabulary, form, is_reached, endings, id)
  }

  endings
}

fn mark(edit row: [Bool], steps: [Step]) {
  proved require every step in steps { step.word < row.size }
  claim never panics
  claim every id in 0..row.size { row[id] == ((old row)[id] or leads_to(steps, id)) }

  for step in steps { row[step.word] = true }
}
