// Why each label's choice is the best one, as the rules judge it in the finished verse.

part of rhyming

// The group's new lines are as good as any whose sound the scheme could afford.
spec fn is_unbeaten(
  before: Draft,
  after: Draft,
  scheme: Scheme,
  wishes: [Wish],
  taken: Set<Text>,
  label: Size,
  group: [Size],
) -> Bool {
  opaque
  group.size > 0 and every verse: [Line] {
    every other: [Line] {
      if after.is_part_of(verse)
          and is_wished_verse(before.vocabulary, before.form, wishes, other)
          and scheme.can_afford(label, sound_at(before.vocabulary, other, group[0])) {
        is_as_good_a_choice(before, wishes, taken, group, verse, other)
      }
    }
  }
}

// However the draft is finished with the most sounds, the first `count` labels have chosen well.
spec fn have_chosen_well(
  draft: Draft,
  wishes: [Wish],
  groups: [List<Size>],
  most: Int,
  count: Int,
) -> Bool {
  opaque
  every verse: [Line] {
    if draft.is_part_of(verse)
        and is_wished_verse(draft.vocabulary, draft.form, wishes, verse)
        and sound_count(draft.form, verse) >= most {
      every label in 0..count {
        is_best_choice(draft.vocabulary, draft.form, wishes, groups, label, verse)
      }
    }
  }
}

// Just the lines of the labels before this one are written.
spec fn is_at_turn(draft: Draft, groups: [List<Size>], label: Int) -> Bool {
  is_grouping(draft.form, groups)
    and 0 <= label < groups.size
    and every index, slot in draft.lines {
      (slot is not none) == chooses_earlier(groups, label, index)
    }
}

proof fn best_choices_are_unbeaten(
  before: Draft,
  after: Draft,
  scheme: Scheme,
  wishes: [Wish],
  taken: Set<Text>,
  label: Size,
  group: [Size],
  sounds: [Sound],
  choices: Choices,
) {
  require identical(after.vocabulary, before.vocabulary)
  require every sound: Sound {
    if scheme.can_afford(label, sound) { sounds.has(sound) }
  }

  require are_best(before, wishes, taken, group, sounds, choices)
  require have_endings(after, group, choices.first, choices.later, group.size)
  claim is_unbeaten(before, after, scheme, wishes, taken, label, group)

  prove every verse: [Line] {
    if after.is_part_of(verse) { choices.allow(before.vocabulary, group, verse) }
  }
}

// A verse that has the draft's lines and the most sounds shows that the scheme can afford its
// sound.
proof fn rival_sound_is_affordable(
  draft: Draft,
  scheme: Scheme,
  wishes: [Wish],
  groups: [List<Size>],
  outlooks: [Outlook],
  label: Size,
  verse: [Line],
) {
  require is_grouping(draft.form, groups), label < groups.size, draft.form.size <= Size.max_items()
  require are_outlooks(draft.vocabulary, draft.form, wishes, groups, outlooks)
  require are_options(draft.vocabulary, outlooks, scheme.options, label),
    has_chosen(draft, groups, scheme.options, label)
  require draft.is_part_of(verse), is_wished_verse(draft.vocabulary, draft.form, wishes, verse)
  require sound_count(draft.form, verse) >= scheme.holders.size
  claim scheme.can_afford(label, sound_at(draft.vocabulary, verse, groups[label][0]))

  prove every other, group in groups {
    scheme.options[other].has(sound_at(draft.vocabulary, verse, group[0]))
  } by {
    if other >= label {
      outlook_has_the_sound(
        draft.vocabulary,
        draft.form,
        wishes,
        verse,
        outlooks[other],
        scheme.options[other],
      )
    }
  }

  options =
    scheme.options.with_item_at(label, [sound_at(draft.vocabulary, verse, groups[label][0])])
  verse_is_a_pairing(draft.vocabulary, draft.form, verse, groups, options)
}

// What the draft says of a label's choice is what the rules say of it in a whole verse.
proof fn draft_judges_as_the_rules_do(
  draft: Draft,
  wishes: [Wish],
  groups: [List<Size>],
  taken: Set<Text>,
  label: Size,
  verse: [Line],
) {
  require is_at_turn(draft, groups, label), lists_taken(draft, wishes, taken)
  require draft.is_part_of(verse), is_wished_verse(draft.vocabulary, draft.form, wishes, verse)
  claim starts_fresh(draft, groups[label], verse) == has_new_sound(groups, label, verse)
  claim ends_untaken(draft, wishes, taken, groups[label], verse)
    == avoids_taken_words(draft.vocabulary, draft.form, wishes, groups, label, verse)

  groups_are_apart(draft.form, groups, label)
  prove every index in 0..verse.size {
    if chooses_earlier(groups, label, index) {
      has_label(draft.form, index) and draft.form[index].rhyme != draft.form[groups[label][0]].rhyme
    }
  }

  // A label's own lines make words taken too, but a rhyme keeps its other lines off those anyway.
  prove every index in groups[label] {
    every other in 0..verse.size {
      if is_only_end_word(
        draft.vocabulary,
        draft.form,
        wishes,
        other,
        verse[index].words[verse[index].words.size - 1].text,
      ) and gives_way(draft.vocabulary, draft.form, wishes, index) {
        draft.form[other].rhyme != draft.form[index].rhyme
      }
    }
  } by {
    prove can_end_in(
      draft.vocabulary,
      draft.form[other],
      wishes[other],
      verse[other].words[verse[other].words.size - 1],
    )
    prove not should_rhyme(draft.form, index, other)
  }
}

proof fn one_more_has_chosen_well(
  before: Draft,
  after: Draft,
  scheme: Scheme,
  wishes: [Wish],
  groups: [List<Size>],
  outlooks: [Outlook],
  taken: Set<Text>,
  label: Size,
) {
  spec vocabulary = before.vocabulary
  spec form = before.form

  require identical(after.vocabulary, vocabulary), after.form == form, form.size <= Size.max_items()
  require every index, slot in before.lines { slot is none or after.lines[index] == slot }
  require is_at_turn(before, groups, label), lists_taken(before, wishes, taken)
  require are_outlooks(vocabulary, form, wishes, groups, outlooks)
  require are_options(vocabulary, outlooks, scheme.options, label),
    has_chosen(before, groups, scheme.options, label)
  require have_chosen_well(before, wishes, groups, scheme.holders.size, label)
  require is_unbeaten(before, after, scheme, wishes, taken, label, groups[label])

  claim have_chosen_well(after, wishes, groups, scheme.holders.size, label + 1)

  prove every verse: [Line] {
    if after.is_part_of(verse) { before.is_part_of(verse) }
  }

  prove every verse: [Line] {
    if after.is_part_of(verse)
        and is_wished_verse(vocabulary, form, wishes, verse)
        and sound_count(form, verse) >= scheme.holders.size {
      is_best_choice(vocabulary, form, wishes, groups, label, verse)
    }
  } by {
    draft_judges_as_the_rules_do(before, wishes, groups, taken, label, verse)
    prove every other: [Line] {
      if is_wished_verse(vocabulary, form, wishes, other)
          and sound_count(form, other) >= scheme.holders.size
          and before.is_part_of(other) {
        is_as_good_a_choice(before, wishes, taken, groups[label], verse, other)
          and starts_fresh(before, groups[label], other) == has_new_sound(groups, label, other)
          and ends_untaken(before, wishes, taken, groups[label], other)
            == avoids_taken_words(vocabulary, form, wishes, groups, label, other)
      }
    } by {
      rival_sound_is_affordable(before, scheme, wishes, groups, outlooks, label, other)
      draft_judges_as_the_rules_do(before, wishes, groups, taken, label, other)
    }
  }
}

proof fn good_choices_are_best(draft: Draft, wishes: [Wish], groups: [List<Size>], scheme: Scheme) {
  spec vocabulary = draft.vocabulary
  spec form = draft.form

  require is_grouping(form, groups), are_in_order(form, wishes, groups)

  // An importer's release has to be told that code can hold the groups.
  require groups.size <= Size.max_items(), every group in groups { group.size <= Size.max_items() }
  require scheme.options.size == groups.size, has_chosen(draft, groups, scheme.options, groups.size)
  require have_chosen_well(draft, wishes, groups, scheme.holders.size, groups.size)
  require every verse: [Line] {
    if is_wished_verse(vocabulary, form, wishes, verse) {
      sound_count(form, verse) <= scheme.holders.size
    }
  }

  claim labels_are_best(draft, wishes)

  prove every verse: [Line] {
    if draft.is_part_of(verse) and is_wished_verse(vocabulary, form, wishes, verse) {
      sound_count(form, verse) >= scheme.holders.size
    }
  } by {
    verse_has_the_held_sounds(draft, groups, scheme, verse)
  }
}
