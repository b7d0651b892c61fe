// Follows a text from its start, in every way that it can be divided into words and said.

part proofs/trails

import ./fitting { fits_at, fitting_line_keeps, good_line_fits }
import ./forms { LineForm }
import ./rules { are_known, is_good_line, is_phrase, keeps, spaced, syllables_before }
import ./vocabularies { Vocabulary, WordId }
import ./words { Word }

pub data Trail {
  vocabulary: read Vocabulary,
  form: read LineForm,
  text: Text,         // It has a space after each word, even the last.
  needs_links: Bool,  // If this is false, any word may start the line or follow another.
}

// Where a line stands after some words: at a byte of the text, and at a syllable.
pub data Spot { offset: Size = 0, at: Size = 0, previous: WordId? = none }

pub fn Trail.new(
  vocabulary: Vocabulary,
  form: LineForm,
  text: Str,
  needs_links: Bool = true,
) -> Trail {
  claim identical(result.vocabulary, vocabulary) and result.form == form
  claim result.text == text + " " and result.needs_links == needs_links

  Trail { vocabulary, form, text: text + " ", needs_links }
}

// Returns the spots that a line can get to without leaving the text, by syllable.
pub fn Trail.spots(self) -> List<Set<Spot>> {
  claim never panics
  claim @lists_spots(result)

  var rows = List.filled(@form.meter.size + 1, Set<Spot>())
  rows[0].add(Spot {})
  prove @arrives([], Spot {})
  for at in 0..@form.meter.size {
    invariant is_followed(self, rows, at)

    moves = @moves_from(rows[at])
    prove every next in moves { @reaches(next) and @is_spot(next) and next.at > at } by {
      prove every spot in rows[at] {
        if @is_move(spot, next) { @reaches(next) }
      } by {
        move_reaches(self, spot, next)
      }
    }

    add_spots(edit rows, moves)
  }

  proof misses_no_spot(self, rows)
  rows
}

fn add_spots(edit rows: [Set<Spot>], spots: [Spot]) {
  proved require every spot in spots { spot.at < rows.size }
  claim never panics
  claim every at in 0..rows.size {
    every spot: Spot {
      rows[at].has(spot) == ((old rows)[at].has(spot) or (spot.at == at and spots.has(spot)))
    }
  }

  for spot in spots { rows[spot.at].add(spot) }
}

fn Trail.moves_from(self, spots: Set<Spot>) -> List<Spot> {
  proved require every spot in spots { @is_spot(spot) }
  claim never panics
  claim every next: Spot {
    result.has(next) == any spot in spots { @is_move(spot, next) }
  }

  var moves = List<Spot>()
  for spot in spots { moves.append(@moves(spot)) }

  moves
}

// Returns the spots that are one word further along the text.
pub fn Trail.moves(self, spot: Spot) -> List<Spot> {
  proved require @is_spot(spot)
  claim never panics
  claim every next: Spot { result.has(next) == @is_move(spot, next) }

  ids = @vocabulary.words_at(@text, spot.offset)
  var moves = List<Spot>()
  for done, id in ids {
    invariant every next: Spot {
      moves.has(next) == (@is_move(spot, next) and any i in 0..done { next.previous == ids[i] })
    }

    if @admits(spot, id) { moves.push(@after(spot, id)) }
  }

  moves
}

fn Trail.admits(self, spot: Spot, id: WordId) -> Bool {
  proved require @is_spot(spot), id < @vocabulary.words.size
  claim never panics
  claim result
    == (fits_at(@form, @vocabulary.words[id], spot.at)
      and (not @needs_links or @vocabulary.may_follow(spot.previous, id)))

  @form.admits(@vocabulary.words[id], spot.at)
    and (not @needs_links or @vocabulary.steps_after(spot.previous).any(step => step.word == id))
}

pub fn Trail.after(self, spot: Spot, id: WordId) -> Spot {
  proved require @is_spot(spot), id < @vocabulary.words.size
  claim never panics

  word = @vocabulary.words[id]
  Spot { offset: spot.offset + word.text.size + 1, at: spot.at + word.stresses.size, previous: id }
}

// Whether the text and the meter are both used up.
pub fn Trail.is_end(self, spot: Spot) -> Bool {
  spot.offset == @text.size and spot.at == @form.meter.size
}

// Returns the last word, if a line that reads as the whole text may end here.
pub fn Trail.ending_at(self, spot: Spot) -> WordId? {
  proved require @is_spot(spot)
  claim never panics
  claim result == if @can_stop(spot) { spot.previous } else { none }

  id = try spot.previous
  if @is_end(spot) and @vocabulary.words[id].can_end_line { id } else { none }
}

pub spec fn Trail.can_stop(self, spot: Spot) -> Bool {
  spot.offset == @text.size
    and spot.at == @form.meter.size
    and spot.previous is some(id)
    and id < @vocabulary.words.size
    and @vocabulary.words[id].can_end_line
}

pub spec fn Trail.is_spot(self, spot: Spot) -> Bool {
  spot.offset <= @text.size
    and spot.at <= @form.meter.size
    and if spot.previous is some(id) { id < @vocabulary.words.size }
}

pub spec fn Trail.is_move(self, spot: Spot, next: Spot) -> Bool {
  id = next.previous else return false
  word = @vocabulary.words.get(id) else return false
  appears_at(@text, word.text + " ", spot.offset)
    and fits_at(@form, word, spot.at)
    and (not @needs_links or @vocabulary.may_follow(spot.previous, id))
    and next.offset == spot.offset + word.text.size + 1
    and next.at == spot.at + word.stresses.size
}

// The words begin a line, and are what the text has before the spot.
pub spec fn Trail.arrives(self, words: [Word], spot: Spot) -> Bool {
  appears_at(@text, spaced(words), 0)
    and spot.offset == spaced(words).size
    and spot.at == syllables_before(words, words.size)
    and words.size <= spot.at <= @form.meter.size
    and are_known(@vocabulary, words)
    and (not @needs_links or is_phrase(@vocabulary, words))
    and (every i, word in words { fits_at(@form, word, syllables_before(words, i)) })
    and if spot.previous is some(id) {
      id < @vocabulary.words.size and words.last() == @vocabulary.words[id]
    } else {
      words.is_empty()
    }
}

pub spec fn Trail.reaches(self, spot: Spot) -> Bool {
  opaque
  any words: [Word] { @arrives(words, spot) }
}

pub spec fn Trail.lists_spots(self, rows: [Set<Spot>]) -> Bool {
  rows.size == @form.meter.size + 1 and every at, row in rows {
    (every spot in row { @is_spot(spot) })
      and every spot: Spot { row.has(spot) == (spot.at == at and @reaches(spot)) }
  }
}

// The words make a good line, which reads as the whole text.
pub spec fn Trail.is_reading(self, words: [Word]) -> Bool {
  is_good_line(@vocabulary, @form, words) and spaced(words) == @text
}
