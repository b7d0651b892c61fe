// Steers a label's lines away from the sounds and words that other lines end in.

part proofs/avoiding

import ./drafts { Draft }
import ./endings { leaves_rhymes, spare_endings }
import ./forms { is_group }
import ./granting { Reach }
import ./lines { Line }
import ./outlooks {
  Choices, Outlook, are_reachable, ends_in_one_of, lists_only_words, outlook_has_the_ending,
  verse_has_later_endings, verse_leaves_rhymes,
}
import ./reaching { Endings, any_ending, every_ending, in_both, unless_empty }
import ./rules { end_word, gives_way, is_only_end_word, is_wished_verse }
import ./sounds { Sound, sound_at, sound_number }
import ./wishing { Wish }

// A word is taken if it's the only one that some line can end in, or if a line that's written ends
// in it. A label's own lines can count too, since its other lines couldn't rhyme with them in the
// same word.
pub spec fn lists_taken(draft: Draft, wishes: [Wish], taken: Set<Text>) -> Bool {
  opaque
  every text: Text {
    taken.has(text) == any index, slot in draft.lines {
      is_only_end_word(draft.vocabulary, draft.form, wishes, index, text)
        or (slot is some(line) and end_word(line.words) == text)
    }
  }
}

// Returns the words that are taken before any line is written.
pub fn taken_at_first(outlooks: [Outlook], unlabeled: [Reach?]) -> Set<Text> {
  claim never panics
  claim every text: Text {
    result.has(text) == is_listed_alone(outlooks, unlabeled, text)
  }

  var taken = Set.of(unlabeled.filter_map(reach => reach?.only_word))
  for outlook in outlooks { taken.extend(outlook.only_words.filter_map(text => text)) }
  taken
}

// Adds the end words of a group that has just been written.
pub fn mark_as_taken(edit taken: Set<Text>, draft: Draft, group: [Size]) {
  proved require every index in group { index < draft.lines.size }
  claim never panics
  claim every text: Text {
    taken.has(text)
      == ((old taken).has(text) or any index in group {
        draft.lines[index] is some(line) and end_word(line.words) == text
      })
  }

  for index in group {
    if draft.lines[index] is some(line) { taken.add(line.last_word().text) }
  }
}

// Of a label's choices that have one of these sounds, keeps those that avoid earlier labels' sounds
// if any do, and then those in which no line ends in a taken word if there are any.
pub fn best_choices(
  draft: Draft,
  wishes: [Wish],
  taken: Set<Text>,
  outlook: Outlook,
  sounds: [Sound],
) -> Choices {
  proved require outlook.is_right(draft.vocabulary, draft.form, wishes)
  proved require sounds.size > 0,
    every sound in sounds {
      any id in 0..outlook.choices.first.size { outlook.offers(draft.vocabulary, id, sound) }
    }

  claim never panics
  claim are_choices(draft, wishes, outlook, result.first, result.later)
  claim every id, word in draft.vocabulary.words {
    if result.first[id] { sounds.has(sound_number(draft.vocabulary, word)) }
  }

  claim are_best(draft, wishes, taken, outlook.group, sounds, result)

  offered = outlook.endings_with(draft.vocabulary, sounds)
  prove every verse: [Line] {
    if is_wished_verse(draft.vocabulary, draft.form, wishes, verse)
        and sounds.has(sound_at(draft.vocabulary, verse, outlook.group[0])) {
      ends_in_one_of(draft.vocabulary, verse, outlook.group[0], offered)
    }
  } by {
    outlook_has_the_ending(draft.vocabulary, draft.form, wishes, verse, outlook)
  }

  first = unless_empty(draft.with_fresh_sounds(outlook.group[0], offered), offered)
  untaken_choices(draft, wishes, taken, outlook, first)
    else Choices { first, later: outlook.choices.later }
}

// Returns the choices that begin with one of the `first` endings, and in which no line that gives
// way ends in a taken word, if there are any.
fn untaken_choices(
  draft: Draft,
  wishes: [Wish],
  taken: Set<Text>,
  outlook: Outlook,
  first: Endings,
) -> Choices? {
  proved require outlook.is_right(draft.vocabulary, draft.form, wishes)
  proved require are_choices(draft, wishes, outlook, first, outlook.choices.later)
  claim never panics
  claim if result is some(choices) {
    are_choices(draft, wishes, outlook, choices.first, choices.later)
      and every id, is_kept in choices.first {
        if is_kept { first[id] }
      }
  }

  claim every verse: [Line] {
    if result is some(choices) and choices.allow(draft.vocabulary, outlook.group, verse) {
      ends_untaken(draft, wishes, taken, outlook.group, verse)
    }
  }

  claim if result is none {
    has_no_untaken_choice(draft, wishes, taken, outlook.group, first)
  }

  vocabulary = draft.vocabulary
  giving_way = lines_giving_way(draft, wishes, outlook)
  if not giving_way.has(true) { return Choices { first, later: outlook.choices.later } }

  untaken = vocabulary.words.map(word => not taken.has(word.text))
  later = List.filled_by(outlook.choices.later.size, member => {
    if giving_way[member + 1] {
      in_both(outlook.choices.later[member], untaken)
    } else {
      outlook.choices.later[member]
    }
  })

  own = if giving_way[0] { in_both(first, untaken) } else { first }
  starts = in_both(own, spare_endings(vocabulary, any_ending(vocabulary), later))
  if starts.has(true) { return Choices { first: starts, later } }
  prove every verse: [Line] {
    if is_wished_verse(vocabulary, draft.form, wishes, verse)
        and ends_in_one_of(vocabulary, verse, outlook.group[0], first) {
      not ends_untaken(draft, wishes, taken, outlook.group, verse)
    }
  } by {
    if ends_untaken(draft, wishes, taken, outlook.group, verse) {
      verse_has_later_endings(
        vocabulary, draft.form, wishes, outlook.group, outlook.choices.later, verse,
      )
      prove every member, endings in later {
        ends_in_one_of(vocabulary, verse, outlook.group[member + 1], endings)
      }

      verse_leaves_rhymes(vocabulary, draft.form, outlook.group, later, verse)
    }
  }

  none
}

// For each of a label's lines: whether it has to avoid taken words.
fn lines_giving_way(draft: Draft, wishes: [Wish], outlook: Outlook) -> List<Bool> {
  proved require is_group(draft.form, outlook.group), wishes.size == draft.form.size
  proved require lists_only_words(
    draft.vocabulary, draft.form, wishes, outlook.group, outlook.only_words,
  )
  claim never panics
  claim result.size == outlook.group.size
  claim every member, index in outlook.group {
    result[member] == gives_way(draft.vocabulary, draft.form, wishes, index)
  }

  prove every member, index in outlook.group {
    if outlook.only_words[member] is some(text) {
      draft.vocabulary.words.any(
        word => word.text == text
          and is_only_end_word(draft.vocabulary, draft.form, wishes, index, word.text)
      )
    }
  } by {
    if outlook.only_words[member] is some(text) {
      unfold is_only_end_word(draft.vocabulary, draft.form, wishes, index, text)
    }
  }

  List.filled_by(
    outlook.group.size,
    member => not wishes[outlook.group[member]].fixes_words()
      and outlook.only_words[member] is none,
  )
}
