// Why the best endings give the lines that the rules ask for.

part of avoiding

pub spec fn is_listed_alone(outlooks: [Outlook], unlabeled: [Reach?], text: Text) -> Bool {
  (any outlook in outlooks {
    any only in outlook.only_words { only == text }
  }) or any reach in unlabeled { reach?.only_word == text }
}

// Whatever the choices allow is as good as any verse that gives the group one of these sounds.
pub spec fn are_best(
  draft: Draft,
  wishes: [Wish],
  taken: Set<Text>,
  group: [Size],
  sounds: [Sound],
  choices: Choices,
) -> Bool {
  opaque
  every verse: [Line] {
    every other: [Line] {
      if choices.allow(draft.vocabulary, group, verse)
          and is_wished_verse(draft.vocabulary, draft.form, wishes, other)
          and sounds.has(sound_at(draft.vocabulary, other, group[0])) {
        is_as_good_a_choice(draft, wishes, taken, group, verse, other)
      }
    }
  }
}

pub spec fn is_as_good_a_choice(
  draft: Draft,
  wishes: [Wish],
  taken: Set<Text>,
  group: [Size],
  verse: [Line],
  other: [Line],
) -> Bool {
  if starts_fresh(draft, group, verse) == starts_fresh(draft, group, other) {
    ends_untaken(draft, wishes, taken, group, verse)
      or not ends_untaken(draft, wishes, taken, group, other)
  } else {
    starts_fresh(draft, group, verse)
  }
}

pub spec fn starts_fresh(draft: Draft, group: [Size], verse: [Line]) -> Bool {
  group.first() is some(index)
    and verse.get(index)?.words.last() is some(word)
    and draft.is_fresh(index, word)
}

// None of the group's lines that give way ends in a taken word.
pub spec fn ends_untaken(
  draft: Draft,
  wishes: [Wish],
  taken: Set<Text>,
  group: [Size],
  verse: [Line],
) -> Bool {
  every index in group {
    if gives_way(draft.vocabulary, draft.form, wishes, index)
        and verse.get(index)?.words.last() is some(word) {
      not taken.has(word.text)
    }
  }
}

spec fn has_no_untaken_choice(
  draft: Draft,
  wishes: [Wish],
  taken: Set<Text>,
  group: [Size],
  first: [Bool],
) -> Bool {
  group.size > 0 and every verse: [Line] {
    if is_wished_verse(draft.vocabulary, draft.form, wishes, verse)
        and ends_in_one_of(draft.vocabulary, verse, group[0], first) {
      not ends_untaken(draft, wishes, taken, group, verse)
    }
  }
}

// There's a first ending, and each is one of the outlook's that leaves the later lines a rhyme.
pub spec fn are_choices(
  draft: Draft,
  wishes: [Wish],
  outlook: Outlook,
  first: [Bool],
  later: [Endings],
) -> Bool {
  first.size == draft.vocabulary.words.size
    and first.has(true)
    and are_reachable(draft.vocabulary, draft.form, wishes, outlook.group, later)
    and every id, is_kept in first {
      if is_kept {
        outlook.choices.first.get(id) == true
          and leaves_rhymes(draft.vocabulary, every_ending(draft.vocabulary), later, id)
      }
    }
}
