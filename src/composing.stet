// Writes a whole verse: first the lines with labels, and then the rest around them.

part proofs/composing

import ./avoiding { is_listed_alone, lists_taken, taken_at_first }
import ./chance { Fraction }
import ./drafts { Draft }
import ./filling { LineError }
import ./forms { LineForm, is_grouping, rhyme_groups }
import ./granting { Reach, find_wish_obstacle }
import ./lines { Line }
import ./outlooks { Outlook, are_outlooks, lists_only_words, look_ahead }
import ./refusals { can_fill_each, has_no_verse, is_right_refusal }
import ./rhyming { write_labels }
import ./rules { has_most_sounds, has_own_end_words_if_it_can, is_wished_verse, labels_give_way }
import ./unlabeled { are_unlabeled_reaches, unlabeled_reaches, write_unlabeled }
import ./vocabularies { Vocabulary }
import ./wishing { Wish }

// Does the work of both `compose` and `finish`, for wishes that are already tidied. Any refusal
// comes before a number is drawn.
pub fn write_verse(
  vocabulary: Vocabulary,
  form: [LineForm],
  wishes: [Wish],
  draw: fn() -> Fraction,
) -> List<Line> fails LineError {
  claim if succeeds { is_wished_verse(vocabulary, form, wishes, result) }
  claim if succeeds { has_most_sounds(vocabulary, form, wishes, result) }
  claim if succeeds { labels_give_way(vocabulary, form, wishes, result) }
  claim if succeeds {
    has_own_end_words_if_it_can(vocabulary, form, wishes, result)
  }

  claim if fails LineError(error) { is_right_refusal(vocabulary, form, wishes, error) }
  claim fails == has_no_verse(vocabulary, form, wishes)

  check_wishes(vocabulary, form, wishes)

  groups = rhyme_groups(form, wishes)
  var outlooks = List<Outlook>()
  for done, group in groups {
    invariant are_outlooks(vocabulary, form, wishes, groups[..done], outlooks)

    outlooks.push(look_ahead(vocabulary, form, wishes, group))
  }

  unlabeled = unlabeled_reaches(vocabulary, form, wishes)
  taken = taken_at_first(outlooks, unlabeled)
  var draft = Draft(vocabulary, form)
  proof only_end_words_are_taken(draft, wishes, groups, outlooks, unlabeled, taken)

  write_labels(edit draft, wishes, groups, outlooks, taken, draw)
  write_unlabeled(edit draft, wishes, unlabeled, draw)
  draft.verse()
}

// Names a missing line, or else the first whose wish can't be met even without rhyming.
fn check_wishes(vocabulary: Vocabulary, form: [LineForm], wishes: [Wish]) fails LineError {
  claim if succeeds {
    wishes.size == form.size and can_fill_each(vocabulary, form, wishes)
  }

  claim if fails LineError(error) {
    is_right_refusal(vocabulary, form, wishes, error) and has_no_verse(vocabulary, form, wishes)
  }

  if wishes.size != form.size {
    fail LineError { index: min(wishes.size, form.size), reason: :no_such_line }
  }

  for index, line_form in form {
    // This is why the line that's named is the first one at fault.
    invariant can_fill_each(vocabulary, form[..index], wishes)

    if find_wish_obstacle(vocabulary, line_form, wishes[index]) is some(reason) {
      fail LineError { index, reason }
    }
  }
}
