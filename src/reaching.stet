// Works forward from the start of a line, to find the words that it can end in.

part proofs/reaching

import ./fitting { fits_at, fitting_line_keeps, good_line_fits }
import ./forms { LineForm }
import ./rules { can_end_in, is_good_line, is_phrase, keeps, reads_as, syllables_before }
import ./trails { Spot, Trail }
import ./vocabularies { Step, Vocabulary, is_linked, leads_to }
import ./wishing { Wish }
import ./words { Word }

// A set of words that may end a line, with an entry for each word of the vocabulary.
pub type Endings = List<Bool>

pub fn any_ending(vocabulary: Vocabulary) -> Endings {
  claim result == every_ending(vocabulary)

  List.filled(vocabulary.words.size, true)
}

pub spec fn every_ending(vocabulary: Vocabulary) -> [Bool] { vocabulary.words.map(_ => true) }

pub spec fn lists_endings(
  vocabulary: Vocabulary,
  form: LineForm,
  wish: Wish,
  endings: [Bool],
) -> Bool {
  endings.size == vocabulary.words.size and every id, word in vocabulary.words {
    endings[id] == can_end_in(vocabulary, form, wish, word)
  }
}

// Returns the words that some good line of this form ends in, without reading as `avoided`.
pub fn reachable_endings(vocabulary: Vocabulary, form: LineForm, avoided: Str = "") -> Endings {
  require form.meter.size > 0
  claim never panics
  claim result.size == vocabulary.words.size
  claim every id, word in vocabulary.words {
    result[id] == can_end_anew(vocabulary, form, avoided, word)
  }

  var endings = List.filled(vocabulary.words.size, false)

  // A line only counts from the word at which it turns off the avoided one.
  var is_reached = find_turns(Trail(vocabulary, form, avoided))
  for at in 0..form.meter.size {
    invariant is_traced(vocabulary, form, is_reached, endings, at, 0)

    for id, word in vocabulary.words {
      invariant is_traced(vocabulary, form, is_reached, endings, at, id)

      if not (is_reached[at][id] and form.admits(word, at)) { continue }
      end = at + word.stresses.size
      if end == form.meter.size {
        endings[id] = word.can_end_line
      } else {
        mark(edit is_reached[end], vocabulary.steps_after(id))
      }
    }
  }

  prove every id, word in vocabulary.words {
    endings[id] == can_end_anew(vocabulary, form, avoided, word)
  } by {
    marked_ending_is_real(vocabulary, form, is_reached, endings, id)
    real_ending_is_marked(vocabulary, form, is_reached, endings, id)
  }

  endings
}

pub spec fn can_end_anew(vocabulary: Vocabulary, form: LineForm, avoided: Str, word: Word) -> Bool {
  any words: [Word] {
    is_good_line(vocabulary, form, words) and not reads_as(words, avoided) and words.last() == word
  }
}

// By syllable and word: whether a line that has followed the trail so far leaves it with that word.
fn find_turns(trail: Trail) -> List<List<Bool>> {
  rows = trail.spots()
  List.filled_by(trail.form.meter.size, at => turns_from(trail, rows[at]))
}

fn turns_from(trail: Trail, spots: Set<Spot>) -> List<Bool> {
  var turns = List.filled(trail.vocabulary.words.size, false)
  for spot in spots {
    // A word of the text still turns off it, if it ends the line too soon.
    staying = trail.vocabulary.words_at(trail.text, spot.offset).filter(id => {
      next = trail.after(spot, id)
      next.at != trail.form.meter.size or trail.is_end(next)
    })

    mark(
      edit turns,
      trail.vocabulary.steps_after(spot.previous).filter(step => not staying.has(step.word)),
    )
  }

  turns
}

fn mark(edit row: [Bool], steps: [Step]) {
  proved require every step in steps { step.word < row.size }
  claim never panics
  claim every id in 0..row.size { row[id] == ((old row)[id] or leads_to(steps, id)) }

  for step in steps { row[step.word] = true }
}
