// Writes the lines that share a label, one after another, without stranding any.

part proofs/rhyming

import ./chance { Fraction }
import ./drafts { Draft }
import ./endings { find_unrhymable, has_rhyme_choice, is_rhyme_choice, leaves_rhymes }
import ./filling { is_unfillable }
import ./forms { LineForm, is_group, lists_label }
import ./outlooks { Outlook, sound_of }
import ./reaching { Endings, any_ending, lists_endings, reachable_endings }
import ./rules {
  can_end_in, can_rhyme_before, is_good_line, is_rhymeless, rhyme_by_label, should_rhyme,
}
import ./schemes { Scheme }
import ./vocabularies { Vocabulary, WordId }
import ./words { Word }

// Writes a label's lines, with a sound that leaves the verse as many as it can have.
pub fn write_label(
  edit draft: Draft,
  edit scheme: Scheme,
  label: Size,
  outlook: Outlook,
  draw: fn() -> Fraction,
) {
  turn = scheme.begin_turn(label)
  first = outlook.endings_with(draft.vocabulary, turn.sounds)
  write_group(edit draft, outlook.group, first, outlook.later, draw)
  line = draft.lines[outlook.group[0]] else panic("the group has been written")
  scheme.end_turn(turn, sound_of(draft.vocabulary, outlook.group[0], line.last_word()))
}

pub fn write_unlabeled(edit draft: Draft, index: Size, draw: fn() -> Fraction) {
  write_line(edit draft, index, any_ending(draft.vocabulary), [], draw)
}

// Writes every line of the group. The first has one of the `first` endings, which sets the rhyme.
fn write_group(
  edit draft: Draft,
  group: [Size],
  first: Endings,
  later: [Endings],
  draw: fn() -> Fraction,
) {
  for member, index in group {
    own = if member == 0 { first } else { later[member - 1] }
    write_line(edit draft, index, own, later[member..], draw)
  }
}

// Every caller has to prove that there's a line to write, so the panic is never reached.
fn write_line(
  edit draft: Draft,
  index: Size,
  own: Endings,
  later: [Endings],
  draw: fn() -> Fraction,
) {
  proved require every endings in later { endings.size == draft.vocabulary.words.size }
  proved require any words: [Word] { draft.would_take(index, own, later, words) }
  claim draft.lines[index] is some(line) and (old draft).would_take(index, own, later, line.words)
  claim every other, slot in (old draft).lines { other == index or draft.lines[other] == slot }

  is_written = draft.write(index, own, later, draw)

  // This is what rules the panic out.
  prove is_written

  if not is_written { panic("planning ahead leaves every line an ending") }
}
