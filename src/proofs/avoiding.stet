// Why the best endings give the lines that the rules ask for.

part of avoiding

pub spec fn is_listed_alone(
  vocabulary: Vocabulary,
  outlooks: [Outlook],
  reachable: [List<Spelling>],
  text: Text,
) -> Bool {
  (any outlook in outlooks {
    any only in outlook.only_words { only == text }
  })
    or any spellings in reachable {
      spellings is [only] and vocabulary.words.get(only)?.text == text
    }
}

pub spec fn ends_in_one_of(
  vocabulary: Vocabulary,
  verse: [Line],
  index: Int,
  endings: [Bool],
) -> Bool {
  any id, word in vocabulary.words {
    endings.get(id) == true and verse.get(index)?.words.last() == word
  }
}

pub spec fn Choices.allow(self, vocabulary: Vocabulary, group: [Size], verse: [Line]) -> Bool {
  group.size == @later.size + 1
    and ends_in_one_of(vocabulary, verse, group[0], @first)
    and every member, endings in @later {
      ends_in_one_of(vocabulary, verse, group[member + 1], endings)
    }
}

// Whatever the choices allow is as good as any verse that gives the group one of these sounds.
pub spec fn are_best(
  draft: Draft,
  wishes: [Wish],
  reserved: Set<Text>,
  group: [Size],
  sounds: [Sound],
  choices: Choices,
) -> Bool {
  opaque
  every verse: [Line] {
    every other: [Line] {
      if choices.allow(draft.vocabulary, group, verse)
          and is_wished_verse(draft.vocabulary, draft.form, wishes, other)
          and sounds.has(sound_at(draft.vocabulary, other, group[0])) {
        is_as_good_a_choice(draft, wishes, reserved, group, verse, other)
      }
    }
  }
}

pub spec fn is_as_good_a_choice(
  draft: Draft,
  wishes: [Wish],
  reserved: Set<Text>,
  group: [Size],
  verse: [Line],
  other: [Line],
) -> Bool {
  if starts_fresh(draft, group, verse) == starts_fresh(draft, group, other) {
    is_clear(draft, wishes, reserved, group, verse)
      or not is_clear(draft, wishes, reserved, group, other)
  } else {
    starts_fresh(draft, group, verse)
  }
}

pub spec fn starts_fresh(draft: Draft, group: [Size], verse: [Line]) -> Bool {
  group.first() is some(index)
    and verse.get(index)?.words.last() is some(word)
    and draft.is_fresh(index, word)
}

// The group's lines that give way end in words that are neither used in the draft nor reserved.
pub spec fn is_clear(
  draft: Draft,
  wishes: [Wish],
  reserved: Set<Text>,
  group: [Size],
  verse: [Line],
) -> Bool {
  every index in group {
    if gives_way(draft.vocabulary, draft.form, wishes, index)
        and verse.get(index)?.words.last() is some(word) {
      draft.leaves_unused(word) and not reserved.has(word.text)
    }
  }
}

spec fn has_no_clear_choice(
  draft: Draft,
  wishes: [Wish],
  reserved: Set<Text>,
  group: [Size],
  first: [Bool],
) -> Bool {
  group.size > 0 and every verse: [Line] {
    if is_wished_verse(draft.vocabulary, draft.form, wishes, verse)
        and ends_in_one_of(draft.vocabulary, verse, group[0], first) {
      not is_clear(draft, wishes, reserved, group, verse)
    }
  }
}

// There's a first ending, and each is one of the outlook's that leaves the later lines a rhyme.
pub spec fn are_choices(
  draft: Draft,
  wishes: [Wish],
  outlook: Outlook,
  first: [Bool],
  later: [Endings],
) -> Bool {
  first.size == draft.vocabulary.words.size
    and first.has(true)
    and are_reachable(draft.vocabulary, draft.form, wishes, outlook.group, later)
    and every id, is_kept in first {
      if is_kept {
        outlook.first.get(id) == true
          and leaves_rhymes(draft.vocabulary, every_ending(draft.vocabulary), later, id)
      }
    }
}

pub proof fn verse_has_later_endings(
  vocabulary: Vocabulary,
  form: [LineForm],
  wishes: [Wish],
  group: [Size],
  later: [Endings],
  verse: [Line],
) {
  require is_wished_verse(vocabulary, form, wishes, verse),
    lists_later(vocabulary, form, wishes, group, later)
  claim every member, endings in later {
    ends_in_one_of(vocabulary, verse, group[member + 1], endings)
  }
}

// If a verse's later lines have these endings, its first leaves them a rhyme among those.
pub proof fn verse_leaves_rhymes(
  vocabulary: Vocabulary,
  form: [LineForm],
  group: [Size],
  later: [Endings],
  verse: [Line],
) {
  require is_good_verse(vocabulary, form, verse),
    is_group(form, group),
    later.size + 1 == group.size

  // An importer's release has to be told that code can hold the list of ids.
  require group.size <= Size.max_items()
  require every member, endings in later {
    ends_in_one_of(vocabulary, verse, group[member + 1], endings)
  }

  claim every id, word in vocabulary.words {
    if verse[group[0]].words.last() == word {
      leaves_rhymes(vocabulary, every_ending(vocabulary), later, id)
    }
  }

  ids = group.map(index => id_of(vocabulary, verse[index].words[verse[index].words.size - 1]))
  prove every member, index in group {
    ids[member] < vocabulary.words.size
      and verse[index].words.last() == vocabulary.words[ids[member]]
  }

  prove every i, index in group {
    every j, other in group { i == j or should_rhyme(form, index, other) }
  }

  prove every i, id in ids {
    every j, other in ids {
      i == j or vocabulary.words[id].rhymes_with(vocabulary.words[other])
    }
  }

  prove is_rhyme_choice(vocabulary, later, ids[1..])
}
