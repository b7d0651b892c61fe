// Writes the lines with no label, around the others. Those that are open or replaced get end words
// of their own, and a scheme looks ahead so that none takes a word that a later one needs.

import ./chance { Fraction }
import ./drafts { Draft }
import ./forms { LineForm }
import ./granting { wished_endings }
import ./reaching { Endings, any_ending, reachable_endings }
import ./rhyming { write_line }
import ./schemes { Scheme }
import ./spellings { Spelling, endings_spelled, spelling_of, spellings_of }
import ./vocabularies { Vocabulary }
import ./wishing { Wish }

// The lines with labels have to be written already.
pub fn write_unlabeled(edit draft: Draft, wishes: [Wish], draw: fn() -> Fraction) {
  reachable = reachable_spellings(draft.vocabulary, draft.form, wishes)
  write_given(edit draft, wishes, reachable, draw)

  var scheme = Scheme(unused_among(draft, reachable))
  for index in 0..draft.form.size {
    if draft.lines[index] is none { write_apart(edit draft, edit scheme, wishes, index, draw) }
  }
}

// By line: the spellings that it can end in, or nothing if it needs no end word of its own.
fn reachable_spellings(
  vocabulary: Vocabulary,
  form: [LineForm],
  wishes: [Wish],
) -> List<List<Spelling>> {
  List.filled_by(form.size, index => {
    if form[index].rhyme is not none or wishes[index].fixes_words() { return [] }
    spellings_of(vocabulary, wished_endings(vocabulary, form[index], wishes[index]))
  })
}

// Leaves out the spellings that the written lines end in.
fn unused_among(draft: Draft, reachable: [List<Spelling>]) -> List<List<Spelling>> {
  is_unused = draft.unused_endings()
  reachable.map(spellings => spellings.filter(spelling => is_unused[spelling]))
}

// Writes the kept and typed lines. A typed line may have a choice of end words, as "at night" does
// if it's both one word and two. Those go last, since they have to know what the rest leave.
fn write_given(
  edit draft: Draft,
  wishes: [Wish],
  reachable: [List<Spelling>],
  draw: fn() -> Fraction,
) {
  for may_choose in [false, true] {
    for index, wish in wishes {
      if draft.lines[index] is not none or not wish.fixes_words() { continue }
      var endings = wished_endings(draft.vocabulary, draft.form[index], wish)
      spellings = spellings_of(draft.vocabulary, endings)
      if spellings.size > 1 {
        if not may_choose { continue }
        endings = endings_spelled(draft.vocabulary, spare_among(draft, reachable, index, spellings))
      }

      write_line(edit draft, wishes, index, endings, [], draw)
    }
  }
}

// Returns those of a typed line's spellings that the open and replaced lines can do without, or all
// of them if there are none.
fn spare_among(
  draft: Draft,
  reachable: [List<Spelling>],
  index: Size,
  spellings: [Spelling],
) -> List<Spelling> {
  var options = unused_among(draft, reachable)
  options[index] = spellings
  var scheme = Scheme(options)
  scheme.begin_turn(index).sounds
}

// Writes a line whose end word leaves the verse as many different ones as it can have.
fn write_apart(
  edit draft: Draft,
  edit scheme: Scheme,
  wishes: [Wish],
  index: Size,
  draw: fn() -> Fraction,
) {
  turn = scheme.begin_turn(index)

  // If there are too few words to go round, a repeat is better than no verse.
  endings = if turn.adds_a_sound() {
    endings_spelled(draft.vocabulary, turn.sounds)
  } else {
    any_ending(draft.vocabulary)
  }

  write_line(edit draft, wishes, index, endings, [], draw)
  line = draft.lines[index] else panic("the line has been written")
  spelling = spelling_of(draft.vocabulary, line.last_word())
  if turn.sounds.has(spelling) { scheme.end_turn(turn, spelling) }
}

// Returns the endings that a redone line can reach and the other lines leave. That's none if it has
// a label, or if it would have to repeat an end word to read differently.
pub fn own_endings(draft: Draft, index: Size, old_text: Str) -> Endings? {
  proved require index < draft.form.size

  form = draft.form[index]
  if form.rhyme is not none or form.meter.is_empty() { return none }
  reachable = reachable_endings(draft.vocabulary, form, old_text)
  is_unused = draft.unused_endings()
  own = List.filled_by(reachable.size, id => reachable[id] and is_unused[id])
  if own.has(true) { own } else { none }
}
