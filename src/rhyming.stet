// Writes the lines that share a label, one after another, without stranding any.

part proofs/rhyming

import ./chance { Fraction }
import ./drafts { Draft }
import ./endings { find_unrhymable, has_rhyme_choice, is_rhyme_choice, leaves_rhymes }
import ./filling { is_unfillable }
import ./forms { LineForm, is_group, lists_label }
import ./reaching { Endings, lists_endings, reachable_endings }
import ./rules {
  can_end_in, can_rhyme_before, is_good_line, is_rhymeless, rhyme_by_label, should_rhyme,
}
import ./vocabularies { Vocabulary, WordId }
import ./words { Word }

// Writes every line of the group, or else none, and returns the first that can't rhyme.
pub fn write_group(edit draft: Draft, group: [Size], draw: fn() -> Fraction) -> Size? {
  proved require is_group(draft.form, group)
  proved require every index in group {
    draft.lines[index] is none and not is_unfillable(draft.vocabulary, draft.form[index])
  }

  claim if result is some(index) {
    is_rhymeless(draft.vocabulary, draft.form, index)
  } else {
    every index, slot in draft.lines {
      (slot is not none) == (group.has(index) or (old draft).lines[index] is not none)
    }
  }

  // A line with no partner needs no key, and can't strand another.
  if group is [index] {
    proof takes_any_line(draft, index)
    write_line(edit draft, index, [], draw)
    return none
  }

  prove every index in group { index < draft.form.size and draft.form[index].meter.size > 0 }

  reachable = group.map(index => reachable_endings(draft.vocabulary, draft.form[index]))
  if find_unrhymable(draft.vocabulary, reachable) is some(member) {
    proof blames_the_right_line(draft.vocabulary, draft.form, group, reachable, member)
    return group[member]
  }

  for member, index in group {
    invariant every other, slot in draft.lines {
      (slot is not none) == (group[..member].has(other) or (old draft).lines[other] is not none)
    }

    invariant member == group.size or can_finish(draft, group[member], reachable[member..])

    spec before = draft
    proof next_line_has_an_ending(draft, index, reachable[member..])
    write_line(edit draft, index, reachable[member + 1..], draw)
    prove if member + 1 < group.size {
      can_finish(draft, group[member + 1], reachable[member + 1..])
    } by {
      rest_can_still_rhyme(before, draft, index, group[member + 1], reachable[member + 1..])
    }
  }

  none
}

// Every caller has to prove that there's a line to write, so the panic is never reached.
fn write_line(edit draft: Draft, index: Size, later: [Endings], draw: fn() -> Fraction) {
  proved require every endings in later { endings.size == draft.vocabulary.words.size }
  proved require any words: [Word] { draft.would_take(index, later, words) }
  claim draft.lines[index] is some(line) and (old draft).would_take(index, later, line.words)
  claim every other, slot in (old draft).lines { other == index or draft.lines[other] == slot }

  is_written = draft.write(index, later, draw)

  // This is what rules the panic out.
  prove is_written

  if not is_written { panic("planning ahead leaves every line an ending") }
}
