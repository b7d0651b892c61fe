// Follows a text from its start, in every way that it can be divided into words and said.

import ./forms { LineForm }
import ./vocabularies { Vocabulary, WordId }

pub data Trail {
  vocabulary: read Vocabulary,
  form: read LineForm,
  text: Text,         // It has a space after each word, even the last.
  needs_links: Bool,  // If this is false, any word may start the line or follow another.
}

// Where a line stands after some words: at a byte of the text, and at a syllable.
pub data Spot { offset: Size = 0, at: Size = 0, previous: WordId? = none }

pub fn Trail.new(
  vocabulary: Vocabulary,
  form: LineForm,
  text: Str,
  needs_links: Bool = true,
) -> Trail {
  Trail { vocabulary, form, text: text + " ", needs_links }
}

// Returns the spots that a line can get to without leaving the text, by syllable.
pub fn Trail.spots(self) -> List<Set<Spot>> {
  var rows = List.filled(@form.meter.size + 1, Set<Spot>())
  rows[0].add(Spot {})
  for at in 0..@form.meter.size {
    for next in @moves_from(rows[at]) { rows[next.at].add(next) }
  }

  rows
}

fn Trail.moves_from(self, spots: Set<Spot>) -> List<Spot> {
  var moves = List<Spot>()
  for spot in spots { moves.append(@moves(spot)) }
  moves
}

// Returns the spots that are one word further along the text.
pub fn Trail.moves(self, spot: Spot) -> List<Spot> {
  var moves = List<Spot>()
  for id in @vocabulary.words_at(@text, spot.offset) {
    word = @vocabulary.words[id]
    if not @form.admits(word, spot.at) { continue }
    if @needs_links and not @vocabulary.steps_after(spot.previous).any(step => step.word == id) {
      continue
    }

    moves.push(Spot {
      offset: spot.offset + word.text.size + 1,
      at: spot.at + word.stresses.size,
      previous: id,
    })
  }

  moves
}

// Whether the text and the meter are both used up.
pub fn Trail.is_end(self, spot: Spot) -> Bool {
  spot.offset == @text.size and spot.at == @form.meter.size
}
