// Chooses how a typed line is divided into words and said, as growing chooses for an open one.

part proofs/reading

import ./chance { Fraction, pick }
import ./forms { LineForm }
import ./lines { Line }
import ./plans { ends_among }
import ./rules { reads_as, spaced }
import ./trails {
  Spot, Trail, last_word_is_a_move, move_adds_a_word, reading_can_stop, stopping_gives_a_reading,
}
import ./vocabularies { Step, Vocabulary }
import ./words { Word }

// Returns a good line that reads as the text and has one of these endings, if there is one. Draws
// one number for each word of the line that it returns.
pub fn choose_reading(
  vocabulary: Vocabulary,
  form: LineForm,
  text: Str,
  endings: [Bool],
  draw: fn() -> Fraction,
) -> Line? {
  proved require endings.size == vocabulary.words.size
  claim if result is some(line) {
    ends_among(vocabulary, form, endings, line.words) and reads_as(line.words, text)
  } else {
    every words: [Word] {
      not (ends_among(vocabulary, form, endings, words) and reads_as(words, text))
    }
  }

  trail = Trail(vocabulary, form, text)
  viable = find_viable(trail, endings)
  if viable.has(Spot {}) { return follow(trail, proof_only(endings), viable, draw) }
  proof misses_no_reading(trail, text, endings, viable)
  none
}

// Goes from the start of the text to its end, by spots that are viable.
fn follow(
  trail: Trail,
  endings: ProofOnly<List<Bool>>,
  viable: Set<Spot>,
  draw: fn() -> Fraction,
) -> Line {
  proved require trail.needs_links, lists_viable(trail, endings, viable, 0), viable.has(Spot {})
  claim ends_among(trail.vocabulary, trail.form, endings, result.words)
  claim spaced(result.words) == trail.text

  var words = List<Word>(), spot = Spot {}

  // An importer's `must terminate` needs this count, since it doesn't use the vocabulary's claims.
  for count in 0..trail.form.meter.size {
    invariant trail.arrives(words, spot) and viable.has(spot) and words.size == count

    if spot.at == trail.form.meter.size { break }
    id = pick(choices(trail, viable, spot), draw()).word
    next = trail.after(spot, id)
    proof move_adds_a_word(trail, words, spot, next, id)
    words.push(trail.vocabulary.words[id])
    spot = next
  }

  proof stopping_gives_a_reading(trail, words, spot)
  Line { words }
}

// Returns the words that lead from this spot to one that's viable.
fn choices(trail: Trail, viable: Set<Spot>, spot: Spot) -> List<Step> {
  proved require trail.needs_links, trail.is_spot(spot)
  proved require any next in viable { trail.is_move(spot, next) }
  claim never panics
  claim result.size > 0
  claim every step in result {
    any next in viable { next.previous == step.word and trail.is_move(spot, next) }
  }

  moves = trail.moves(spot).filter(next => viable.has(next))
  steps = trail.vocabulary.steps_after(spot.previous)
  steps.filter(step => moves.any(next => next.previous == step.word))
}

// Works backward, to find the spots from which the rest of the text leads to one of the endings.
fn find_viable(trail: Trail, endings: [Bool]) -> Set<Spot> {
  proved require endings.size == trail.vocabulary.words.size
  claim never panics
  claim lists_viable(trail, endings, result, 0)

  rows = trail.spots()
  var viable = Set<Spot>()
  for at, row in reverse rows {
    // Each row is worked out from the later ones, which are complete.
    invariant lists_viable(trail, endings, viable, at)

    found = viable_among(trail, endings, viable, row)
    spec before = viable
    viable.add_all(found)
    proof row_is_settled(trail, endings, before, viable, at)
  }

  viable
}

fn viable_among(trail: Trail, endings: [Bool], viable: Set<Spot>, spots: Set<Spot>) -> Set<Spot> {
  proved require endings.size == trail.vocabulary.words.size,
    every spot in spots { trail.is_spot(spot) }
  claim never panics
  claim every spot: Spot {
    result.has(spot) == (spots.has(spot) and can_go_on(trail, endings, viable, spot))
  }

  var found = Set<Spot>()
  for spot in spots {
    invariant every done: Spot {
      found.has(done)
        == (spots.has(done) and not _rest.has(done) and can_go_on(trail, endings, viable, done))
    }

    if goes_on(trail, endings, viable, spot) { found.add(spot) }
  }

  found
}

fn goes_on(trail: Trail, endings: [Bool], viable: Set<Spot>, spot: Spot) -> Bool {
  proved require endings.size == trail.vocabulary.words.size, trail.is_spot(spot)
  claim never panics
  claim result == can_go_on(trail, endings, viable, spot)

  (trail.ending_at(spot) is some(id) and endings[id])
    or trail.moves(spot).any(next => viable.has(next))
}

// A line at this spot either has one of the endings, or can move to a spot that's viable.
spec fn can_go_on(trail: Trail, endings: [Bool], viable: Set<Spot>, spot: Spot) -> Bool {
  opaque
  (trail.can_stop(spot) and spot.previous is some(id) and endings.get(id) == true)
    or any next in viable { trail.is_move(spot, next) }
}

// The set has just the viable spots from syllable `first` on.
spec fn lists_viable(trail: Trail, endings: [Bool], viable: Set<Spot>, first: Int) -> Bool {
  opaque
  every spot: Spot {
    viable.has(spot)
      == (spot.at >= first and trail.reaches(spot) and can_go_on(trail, endings, viable, spot))
  }
}
