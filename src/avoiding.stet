// Steers a label's lines, or one that's redone, away from the sounds and words that other lines end
// in.

part proofs/avoiding

import ./drafts { Draft }
import ./endings { is_rhyme_choice, leaves_rhymes, spare_endings }
import ./lines { Line }
import ./outlooks { Outlook, are_reachable }
import ./reaching { Endings, any_ending, can_end_anew, every_ending, in_both, reachable_endings }
import ./rules {
  ends_apart, fits_in, is_redone_apart_if_it_can, read_alike, reads_as, sounds_apart,
}
import ./spellings { Spelling }
import ./unlabeled { are_in_range }
import ./vocabularies { Vocabulary }
import ./wishing { Wish }
import ./words { Word }

// Returns the words that are some line's only end word, given the outlooks of the lines with labels
// and the spellings that the others can reach. A label's own lines can count too, since its other
// lines couldn't rhyme with them in the same word.
pub fn reserved_words(
  vocabulary: Vocabulary,
  outlooks: [Outlook],
  reachable: [List<Spelling>],
) -> Set<Text> {
  proved require are_in_range(vocabulary, reachable)
  claim never panics

  var reserved = Set<Text>()
  for outlook in outlooks { reserved.extend(outlook.only_words.filter_map(text => text)) }
  for spellings in reachable {
    if spellings is [only] { reserved.add(vocabulary.words[only].text) }
  }

  reserved
}

// The endings that a label's lines may have, as in an outlook.
pub data Choices { first: Endings, later: List<Endings> }

// Of a label's choices that begin with one of the `offered` endings, keeps those that avoid earlier
// labels' sounds if any do, and then those in which no line ends in a taken word if there are any.
pub fn best_choices(
  draft: Draft,
  wishes: [Wish],
  reserved: Set<Text>,
  outlook: Outlook,
  offered: Endings,
) -> Choices {
  proved require outlook.is_right(draft.vocabulary, draft.form, wishes)
  proved require offered.size == outlook.first.size, offered.has(true)
  proved require every id, is_offered in offered {
    if is_offered { outlook.first[id] }
  }

  claim never panics
  claim result.first.size == offered.size and result.first.has(true)
  claim are_reachable(draft.vocabulary, draft.form, wishes, outlook.group, result.later)
  claim every id, is_kept in result.first {
    if is_kept {
      offered[id]
        and leaves_rhymes(draft.vocabulary, every_ending(draft.vocabulary), result.later, id)
    }
  }

  vocabulary = draft.vocabulary
  first = unless_empty(draft.with_fresh_sounds(outlook.group[0], offered), offered)
  gives_way = List.filled_by(
    outlook.group.size,
    member => not wishes[outlook.group[member]].fixes_words()
      and outlook.only_words[member] is none,
  )
  if not gives_way.has(true) { return Choices { first, later: outlook.later } }

  unused = draft.unused_endings()
  untaken =
    List.filled_by(unused.size, id => unused[id] and not reserved.has(vocabulary.words[id].text))
  narrowed = List.filled_by(outlook.group.size, member => {
    endings = if member == 0 { first } else { outlook.later[member - 1] }
    if gives_way[member] { in_both(endings, untaken) } else { endings }
  })

  starts = in_both(narrowed[0], spare_endings(vocabulary, any_ending(vocabulary), narrowed[1..]))
  if starts.has(true) {
    Choices { first: starts, later: narrowed[1..] }
  } else {
    Choices { first, later: outlook.later }
  }
}

// Returns the endings that a redone line can reach and read differently, or none if there are none.
// They avoid other labels' sounds if any do, and then other lines' end words if any do.
pub fn best_new_endings(draft: Draft, index: Size, old_text: Str) -> Endings? {
  proved require index < draft.form.size
  claim never panics
  claim if result is some(best) {
    lists_best(draft, index, old_text, best)
  } else {
    every word in draft.vocabulary.words { not is_new_ending(draft, index, old_text, word) }
  }

  prove is_rhyme_choice(draft.vocabulary, [], [])

  form = draft.form[index]
  if form.meter.is_empty() { return none }
  allowed = draft.allowed_endings(index, reachable_endings(draft.vocabulary, form, old_text), [])
  if not allowed.has(true) { return none }
  fresh = unless_empty(draft.with_fresh_sounds(index, allowed), allowed)
  unless_empty(in_both(fresh, draft.unused_endings()), fresh)
}

fn unless_empty(take preferred: Endings, others: Endings) -> Endings {
  if preferred.has(true) { preferred } else { others }
}
