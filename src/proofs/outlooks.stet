// Why a group that can rhyme has an ending for its first line, why one that can't is blamed fairly,
// and why an outlook misses no verse.

part of outlooks

spec fn lists_reachable(
  vocabulary: Vocabulary,
  form: [LineForm],
  wishes: [Wish],
  group: [Size],
  reachable: [Endings],
) -> Bool {
  wishes.size == form.size and reachable.size == group.size and every member, index in group {
    index < form.size and lists_endings(vocabulary, form[index], wishes[index], reachable[member])
  }
}

proof fn first_line_can_start_a_rhyme(
  vocabulary: Vocabulary,
  form: [LineForm],
  wishes: [Wish],
  group: [Size],
  reachable: [Endings],
) {
  require group.size > 0, lists_reachable(vocabulary, form, wishes, group, reachable)
  require can_grant(vocabulary, form[group[0]], wishes[group[0]])
  require group.size == 1 or has_rhyme_choice(vocabulary, reachable)
  claim any id in 0..vocabulary.words.size {
    reachable[0][id] and leaves_rhymes(vocabulary, every_ending(vocabulary), reachable[1..], id)
  }

  if group.size == 1 {
    prove is_rhyme_choice(vocabulary, reachable[1..], [])
    return
  }

  prove every ids: [WordId] {
    if is_rhyme_choice(vocabulary, reachable, ids) {
      leaves_rhymes(vocabulary, every_ending(vocabulary), reachable[1..], ids[0])
    }
  } by {
    prove is_rhyme_choice(vocabulary, reachable[1..], ids[1..])
  }
}

// This and the next two lemmas build lists for an `any`, which only covers those that code can
// hold. The package's own proof assumes those limits, but an importer's has to be told them.
proof fn blames_the_right_line(
  vocabulary: Vocabulary,
  form: [LineForm],
  wishes: [Wish],
  group: [Size],
  reachable: [Endings],
  member: Size,
) {
  require is_group(form, group), group.size > 1, member < group.size
  require form.size <= Size.max_items(), group.size <= Size.max_items()
  require lists_reachable(vocabulary, form, wishes, group, reachable)
  require has_rhyme_choice(vocabulary, reachable[..member])
  require not has_rhyme_choice(vocabulary, reachable[..member + 1])
  claim is_rhymeless(vocabulary, form, wishes, group[member])

  index = group[member]
  label = form[index].rhyme else return
  prove should_rhyme(form, index, group[if member == 0 { 1 } else { 0 }])

  choice_is_real(vocabulary, form, wishes, label, index, group[..member], reachable[..member])
  real_rhyme_is_a_choice(
    vocabulary,
    form,
    wishes,
    label,
    index + 1,
    group[..member + 1],
    reachable[..member + 1],
  )
}

proof fn choice_is_real(
  vocabulary: Vocabulary,
  form: [LineForm],
  wishes: [Wish],
  label: Text,
  count: Size,
  group: [Size],
  reachable: [Endings],
) {
  require lists_label(form, label, count, group),
    lists_reachable(vocabulary, form, wishes, group, reachable)
  require count <= Size.max_items(), group.size <= Size.max_items()
  claim if has_rhyme_choice(vocabulary, reachable) {
    can_rhyme_before(vocabulary, form, wishes, label, count)
  }

  prove every ids: [WordId] {
    if is_rhyme_choice(vocabulary, reachable, ids) {
      can_rhyme_before(vocabulary, form, wishes, label, count)
    }
  } by {
    endings = range_list(0, count)
      .map(index => if group.find_where(each => each == index) is some(member) {
        vocabulary.words[ids[member]]
      } else {
        Word { text: "", stresses: [] }
      })

    prove endings.size == count and rhyme_by_label(vocabulary, form, wishes, label, endings)
  }
}

proof fn real_rhyme_is_a_choice(
  vocabulary: Vocabulary,
  form: [LineForm],
  wishes: [Wish],
  label: Text,
  count: Int,
  group: [Size],
  reachable: [Endings],
) {
  require lists_label(form, label, count, group),
    lists_reachable(vocabulary, form, wishes, group, reachable)
  require count <= Size.max_items(), group.size <= Size.max_items()
  claim if can_rhyme_before(vocabulary, form, wishes, label, count) {
    has_rhyme_choice(vocabulary, reachable)
  }

  prove every endings: [Word] {
    if endings.size == count and rhyme_by_label(vocabulary, form, wishes, label, endings) {
      has_rhyme_choice(vocabulary, reachable)
    }
  } by {
    ids = group.map(index => id_of(vocabulary, endings[index]))
    prove every member, index in group {
      ids[member] < vocabulary.words.size and vocabulary.words[ids[member]] == endings[index]
    }
  }
}

spec fn id_of(vocabulary: Vocabulary, word: Word) -> WordId {
  claim if vocabulary.words.has(word) { vocabulary.words.get(result) == word }

  vocabulary.words.find_where(each => each == word) else 0
}

pub spec fn ends_in_one_of(
  vocabulary: Vocabulary,
  verse: [Line],
  index: Int,
  endings: [Bool],
) -> Bool {
  any id, word in vocabulary.words {
    endings.get(id) == true and verse.get(index)?.words.last() == word
  }
}

pub proof fn outlook_has_the_ending(
  vocabulary: Vocabulary,
  form: [LineForm],
  wishes: [Wish],
  verse: [Line],
  outlook: Outlook,
) {
  require is_wished_verse(vocabulary, form, wishes, verse),
    outlook.is_right(vocabulary, form, wishes)
  claim ends_in_one_of(vocabulary, verse, outlook.group[0], outlook.choices.first)

  verse_has_later_endings(vocabulary, form, wishes, outlook.group, outlook.choices.later, verse)
  verse_leaves_rhymes(vocabulary, form, outlook.group, outlook.choices.later, verse)
}

pub proof fn verse_has_later_endings(
  vocabulary: Vocabulary,
  form: [LineForm],
  wishes: [Wish],
  group: [Size],
  later: [Endings],
  verse: [Line],
) {
  require is_wished_verse(vocabulary, form, wishes, verse),
    lists_later(vocabulary, form, wishes, group, later)
  claim every member, endings in later {
    ends_in_one_of(vocabulary, verse, group[member + 1], endings)
  }
}

// If a verse's later lines have these endings, its first leaves them a rhyme among those.
pub proof fn verse_leaves_rhymes(
  vocabulary: Vocabulary,
  form: [LineForm],
  group: [Size],
  later: [Endings],
  verse: [Line],
) {
  require is_good_verse(vocabulary, form, verse),
    is_group(form, group),
    later.size + 1 == group.size

  // An importer's release has to be told that code can hold the list of ids.
  require group.size <= Size.max_items()
  require every member, endings in later {
    ends_in_one_of(vocabulary, verse, group[member + 1], endings)
  }

  claim every id, word in vocabulary.words {
    if verse[group[0]].words.last() == word {
      leaves_rhymes(vocabulary, every_ending(vocabulary), later, id)
    }
  }

  ids = group.map(index => id_of(vocabulary, verse[index].words[verse[index].words.size - 1]))

  prove every i, id in ids {
    every j, other in ids {
      i == j or vocabulary.words[id].rhymes_with(vocabulary.words[other])
    }
  }

  prove is_rhyme_choice(vocabulary, later, ids[1..])
}
