// Chooses how a typed line is divided into words and said, as growing chooses for an open one.

import ./chance { Fraction, pick }
import ./forms { LineForm }
import ./lines { Line }
import ./trails { Spot, Trail }
import ./vocabularies { Vocabulary }
import ./words { Word }

// Returns a good line that reads as the text and has one of these endings, if there is one. Draws
// one number for each word of the line that it returns.
pub fn choose_reading(
  vocabulary: Vocabulary,
  form: LineForm,
  text: Str,
  endings: [Bool],
  draw: fn() -> Fraction,
) -> Line? {
  trail = Trail(vocabulary, form, text)
  viable = find_viable(trail, endings)
  var words = List<Word>(), spot = Spot {}
  if not viable.has(spot) { return none }
  while spot.at < form.meter.size {
    moves = trail.moves(spot).filter(next => viable.has(next))
    choices = vocabulary.steps_after(spot.previous)
      .filter(step => moves.any(next => next.previous == step.word))
    id = pick(choices, draw()).word
    words.push(vocabulary.words[id])
    spot = trail.after(spot, id)
  }

  Line { words }
}

// Works backward, to find the spots from which the rest of the text leads to one of the endings.
fn find_viable(trail: Trail, endings: [Bool]) -> Set<Spot> {
  rows = trail.spots()
  var viable = Set<Spot>()
  for row in reverse rows {
    for spot in row {
      if (trail.ending_at(spot) is some(id) and endings[id])
          or trail.moves(spot).any(next => viable.has(next)) {
        viable.add(spot)
      }
    }
  }

  viable
}
