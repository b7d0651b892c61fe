// Writes one line of a verse again, around the others.

part proofs/redoing

import ./chance { Fraction }
import ./drafts { Draft }
import ./endings { is_rhyme_choice }
import ./filling { LineError, Reason, find_obstacle }
import ./forms { LineForm }
import ./growing { try_to_grow }
import ./lines { Line }
import ./plans { ends_among }
import ./reaching { Endings, any_ending, can_end_anew, in_both, reachable_endings, unless_empty }
import ./refusals { can_keep, cannot_be_redone, is_right_redo_refusal, stops_redo }
import ./rules {
  ends_apart, fits_in, is_redone, is_redone_apart_if_it_can, read_alike, reads_as, sounds_apart,
}
import ./vocabularies { Vocabulary }
import ./words { Word }

pub fn redo_line(
  vocabulary: Vocabulary,
  form: [LineForm],
  verse: [Line],
  index: Size,
  draw: fn() -> Fraction,
) -> List<Line> fails LineError {
  claim if succeeds { is_redone(vocabulary, form, verse, index, result) }
  claim if succeeds {
    is_redone_apart_if_it_can(vocabulary, form, verse, index, result[index].words)
  }

  claim if fails LineError(error) { is_right_redo_refusal(vocabulary, form, verse, index, error) }
  claim fails == cannot_be_redone(vocabulary, form, verse, index)

  if verse.size != form.size {
    fail LineError { index: min(verse.size, form.size), reason: :no_such_line }
  }

  if index >= form.size { fail LineError { index, reason: :no_such_line } }

  var draft = Draft(vocabulary, form)
  keep_other_lines(edit draft, verse, index)
  old_text = verse[index].text()
  endings = best_new_endings(draft, index, old_text)
    else fail LineError { index, reason: why_no_new_line(draft, verse, index, draw) }

  spec before = draft
  draft.write(index, :replace(verse[index]), endings, [], draw)
  redone = draft.verse()
  proof best_ending_is_apart(before, verse, index, old_text, endings, redone[index].words)
  redone
}

// Fills an empty draft with all but one of the verse's lines, or names the first that's at fault.
fn keep_other_lines(edit draft: Draft, verse: [Line], index: Size) fails LineError {
  proved require index < verse.size == draft.form.size, every slot in draft.lines { slot is none }
  claim if succeeds {
    lacks_one_line(draft, verse, index)
      and can_keep(draft.vocabulary, draft.form, verse, index, verse.size)
  }

  claim if fails LineError(error) {
    is_right_redo_refusal(draft.vocabulary, draft.form, verse, index, error)
  }

  for other, line in verse {
    invariant every at, slot in draft.lines {
      if at < other and at != index { slot == verse[at] } else { slot is none }
    }

    // This is why the line that's named is the first one at fault.
    invariant can_keep(draft.vocabulary, draft.form, verse, index, other)

    if other != index and not draft.keep(other, line) {
      fail LineError { index: other, reason: :bad_kept_line }
    }
  }
}

// Returns the endings that a redone line can reach and read differently, or none if there are none.
// They avoid other labels' sounds if any do, and then other lines' end words if any do.
fn best_new_endings(draft: Draft, index: Size, old_text: Str) -> Endings? {
  proved require index < draft.form.size
  claim never panics
  claim if result is some(best) {
    lists_best(draft, index, old_text, best) and any words: [Word] {
      draft.would_take(index, best, [], words) and not reads_as(words, old_text)
    }
  } else {
    every word in draft.vocabulary.words { not is_new_ending(draft, index, old_text, word) }
  }

  prove is_rhyme_choice(draft.vocabulary, [], [])

  form = draft.form[index]
  if form.meter.is_empty() { return none }
  allowed = draft.allowed_endings(index, reachable_endings(draft.vocabulary, form, old_text), [])
  if not allowed.has(true) { return none }
  fresh = unless_empty(draft.with_fresh_sounds(index, allowed), allowed)
  unless_empty(in_both(fresh, draft.unused_endings()), fresh)
}

// Says why a line that has no new ending can't be redone.
fn why_no_new_line(draft: Draft, verse: [Line], index: Size, draw: fn() -> Fraction) -> Reason {
  proved require lacks_one_line(draft, verse, index)
  proved require every words: [Word] {
    if fits_in(draft.vocabulary, draft.form, verse, index, words) {
      read_alike(words, verse[index].words)
    }
  }

  claim stops_redo(draft.vocabulary, draft.form, verse, index, result)

  form = draft.form[index]
  if find_obstacle(draft.vocabulary, form) is some(reason) { return reason }

  // Any line that rhymes has to be the old one. A plan could tell whether there is one, but it's
  // grown and thrown away for the sake of the numbers that this draws. A caller may use one
  // generator for many calls, so drawing fewer would change the verses that a seed gives later.
  rhymes = draft.allowed_endings(index, any_ending(draft.vocabulary), [])
  prove is_rhyme_choice(draft.vocabulary, [], [])
  prove every words: [Word] {
    ends_among(draft.vocabulary, form, rhymes, words)
      == fits_in(draft.vocabulary, draft.form, verse, index, words)
  }

  if try_to_grow(draft.vocabulary, form, rhymes, draw) is none { :no_rhyme } else { :no_other_line }
}
