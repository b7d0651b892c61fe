// Chooses how a typed line is divided into words and said, as growing chooses for an open one.

part proofs/reading

import ./chance { Fraction, pick }
import ./forms { LineForm }
import ./lines { Line }
import ./plans { ends_among }
import ./rules { reads_as }
import ./trails {
  Spot, Trail, last_word_is_a_move, move_adds_a_word, reading_can_stop, stopping_gives_a_reading,
}
import ./vocabularies { Vocabulary }
import ./words { Word }

// Returns a good line that reads as the text and has one of these endings, if there is one. Draws
// one number for each word of the line that it returns.
pub fn choose_reading(
  vocabulary: Vocabulary,
  form: LineForm,
  text: Str,
  endings: [Bool],
  draw: fn() -> Fraction,
) -> Line? {
  proved require endings.size == vocabulary.words.size
  claim if result is some(line) {
    ends_among(vocabulary, form, endings, line.words) and reads_as(line.words, text)
  } else {
    every words: [Word] {
      not (ends_among(vocabulary, form, endings, words) and reads_as(words, text))
    }
  }

  trail = Trail(vocabulary, form, text)
  viable = find_viable(trail, endings)
  var words = List<Word>(), spot = Spot {}
  if not viable.has(spot) {
    proof misses_no_reading(trail, endings, viable)
    return none
  }

  while spot.at < form.meter.size {
    invariant trail.arrives(words, spot) and viable.has(spot)
    decreases form.meter.size - spot.at

    moves = trail.moves(spot).filter(next => viable.has(next))
    choices = vocabulary.steps_after(spot.previous)
      .filter(step => moves.any(next => next.previous == step.word))
    prove choices.size > 0

    id = pick(choices, draw()).word
    proof move_adds_a_word(trail, words, spot, trail.after(spot, id), id)
    words.push(vocabulary.words[id])
    spot = trail.after(spot, id)
  }

  proof stopping_gives_a_reading(trail, words, spot)
  Line { words }
}

// Works backward, to find the spots from which the rest of the text leads to one of the endings.
fn find_viable(trail: Trail, endings: [Bool]) -> Set<Spot> {
  proved require endings.size == trail.vocabulary.words.size
  claim never panics
  claim lists_viable(trail, endings, result, 0)

  rows = trail.spots()
  var viable = Set<Spot>()
  for at, row in reverse rows {
    invariant lists_viable(trail, endings, viable, at)

    found = row.keys().filter(spot => goes_on(trail, endings, viable, spot))
    prove every spot: Spot {
      found.has(spot)
        == (spot.at == at and trail.reaches(spot) and can_go_on(trail, endings, viable, spot))
    }

    spec before = viable
    viable.extend(found)
    proof later_spots_are_settled(trail, endings, before, viable, at)
  }

  viable
}

fn goes_on(trail: Trail, endings: [Bool], viable: Set<Spot>, spot: Spot) -> Bool {
  proved require endings.size == trail.vocabulary.words.size, trail.is_spot(spot)
  claim never panics
  claim result == can_go_on(trail, endings, viable, spot)

  (trail.ending_at(spot) is some(id) and endings[id])
    or trail.moves(spot).any(next => viable.has(next))
}

// A line at this spot either has one of the endings, or can move to a spot that's viable.
spec fn can_go_on(trail: Trail, endings: [Bool], viable: Set<Spot>, spot: Spot) -> Bool {
  opaque
  (trail.can_stop(spot) and spot.previous is some(id) and endings.get(id) == true)
    or any next in viable { trail.is_move(spot, next) }
}

// The set has just the viable spots from syllable `first` on.
spec fn lists_viable(trail: Trail, endings: [Bool], viable: Set<Spot>, first: Int) -> Bool {
  every spot: Spot {
    viable.has(spot)
      == (spot.at >= first and trail.reaches(spot) and can_go_on(trail, endings, viable, spot))
  }
}
