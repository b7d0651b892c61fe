// Follows a text from its start, in every way that it can be divided into words and said.

import ./forms { LineForm }
import ./vocabularies { Vocabulary, WordId }

pub data Trail {
  vocabulary: read Vocabulary,
  form: read LineForm,
  text: Text,         // It has a space after each word, even the last.
  needs_links: Bool,  // If this is false, any word may start the line or follow another.
}

// Where a line stands after some words: at a byte of the text, and at a syllable.
pub data Spot { offset: Size = 0, at: Size = 0, previous: WordId? = none }

pub fn Trail.new(
  vocabulary: Vocabulary,
  form: LineForm,
  text: Str,
  needs_links: Bool = true,
) -> Trail {
  Trail { vocabulary, form, text: text + " ", needs_links }
}

// Returns the spots that a line can get to without leaving the text, by syllable.
pub fn Trail.spots(self) -> List<Set<Spot>> {
  var rows = List.filled(@form.meter.size + 1, Set<Spot>())
  rows[0].add(Spot {})
  for at in 0..@form.meter.size {
    for next in @moves_from(rows[at]) { rows[next.at].add(next) }
  }

  rows
}

fn Trail.moves_from(self, spots: Set<Spot>) -> List<Spot> {
  var moves = List<Spot>()
  for spot in spots { moves.append(@moves(spot)) }
  moves
}

// Returns the spots that are one word further along the text.
pub fn Trail.moves(self, spot: Spot) -> List<Spot> {
  @vocabulary.words_at(@text, spot.offset)
    .filter(id => @admits(spot, id))
    .map(id => @after(spot, id))
}

fn Trail.admits(self, spot: Spot, id: WordId) -> Bool {
  @form.admits(@vocabulary.words[id], spot.at)
    and (not @needs_links or @vocabulary.steps_after(spot.previous).any(step => step.word == id))
}

pub fn Trail.after(self, spot: Spot, id: WordId) -> Spot {
  word = @vocabulary.words[id]
  Spot { offset: spot.offset + word.text.size + 1, at: spot.at + word.stresses.size, previous: id }
}

// Whether the text and the meter are both used up.
pub fn Trail.is_end(self, spot: Spot) -> Bool {
  spot.offset == @text.size and spot.at == @form.meter.size
}

// Returns the last word, if a line that reads as the whole text may end here.
pub fn Trail.ending_at(self, spot: Spot) -> WordId? {
  id = try spot.previous
  if @is_end(spot) and @vocabulary.words[id].can_end_line { id } else { none }
}
