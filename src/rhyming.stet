// Writes each label's lines, one after another, without stranding any or costing the verse a sound.

part proofs/rhyming, proofs/choosing

import ./avoiding {
  are_best, are_choices, best_choices, ends_untaken, is_as_good_a_choice, lists_taken,
  mark_as_taken, starts_fresh,
}
import ./chance { Fraction }
import ./counting {
  no_verse_has_more, outlook_has_the_sound, verse_has_them_all, verse_is_a_pairing,
}
import ./drafts { Draft }
import ./endings { is_rhyme_choice, leaves_rhymes }
import ./forms { LineForm, are_in_order, groups_are_apart, is_group, is_grouping }
import ./lines { Line }
import ./outlooks { Choices, Outlook, are_options, are_outlooks, are_reachable }
import ./reaching { Endings, every_ending, reaches_all }
import ./rules {
  avoids_taken_words, can_end_in, chooses_earlier, gives_way, has_label, has_most_sounds,
  has_new_sound, is_best_choice, is_good_verse, is_only_end_word, is_wished_verse, labels_give_way,
  meets, should_rhyme, sound_count,
}
import ./schemes { Scheme }
import ./sounds { Sound, sound_at, sound_number, sound_of }
import ./vocabularies { Vocabulary, WordId }
import ./wishing { Wish }
import ./words { Word }

// Writes the groups in order, in a draft that's empty.
pub fn write_labels(
  edit draft: Draft,
  wishes: [Wish],
  groups: [List<Size>],
  outlooks: [Outlook],
  take taken: Set<Text>,
  draw: fn() -> Fraction,
) {
  proved require every slot in draft.lines { slot is none }
  proved require is_grouping(draft.form, groups), are_in_order(draft.form, wishes, groups)
  proved require wishes.size == draft.form.size,
    are_outlooks(draft.vocabulary, draft.form, wishes, groups, outlooks)
  proved require lists_taken(draft, wishes, taken)
  claim every index, slot in draft.lines {
    (slot is not none) == has_label(draft.form, index)
      and if slot is some(line) { meets(wishes[index], line.words) }
  }

  claim labels_are_best(draft, wishes)

  var scheme = Scheme(outlooks.map(outlook => outlook.sounds(draft.vocabulary)))
  spec most = scheme.holders.size
  proof no_verse_has_more(
    draft.vocabulary, draft.form, wishes, groups, outlooks, scheme.options, most,
  )

  for done, outlook in outlooks {
    invariant every index, slot in draft.lines {
      (slot is not none) == any earlier in 0..done { groups[earlier].has(index) }
    }

    invariant every index, slot in draft.lines {
      if slot is some(line) { meets(wishes[index], line.words) }
    }

    // The labels that have chosen are left with just their own sounds, and none has been lost.
    invariant are_options(draft.vocabulary, outlooks, scheme.options, done)
    invariant has_chosen(draft, groups, scheme.options, done) and scheme.holders.size == most
    invariant have_chosen_well(draft, wishes, groups, most, done)
    invariant lists_taken(draft, wishes, taken)

    proof groups_are_apart(draft.form, groups, done)
    spec before = draft
    spec planned = scheme
    write_label(edit draft, edit scheme, wishes, taken, done, outlook, draw)
    proof choices_stand(before, draft, groups, planned.options, done)
    proof one_more_has_chosen_well(before, draft, planned, wishes, groups, outlooks, taken, done)
    mark_as_taken(edit taken, draft, outlook.group)
  }

  proof good_choices_are_best(draft, wishes, groups, scheme)
}

// However the lines with no label are written, the verse has the most sounds, and each label has
// made its best choice.
pub spec fn labels_are_best(draft: Draft, wishes: [Wish]) -> Bool {
  every verse: [Line] {
    if draft.is_part_of(verse) and is_wished_verse(draft.vocabulary, draft.form, wishes, verse) {
      has_most_sounds(draft.vocabulary, draft.form, wishes, verse)
        and labels_give_way(draft.vocabulary, draft.form, wishes, verse)
    }
  }
}

// Writes a label's lines, with a sound that leaves the verse as many as it can have. Within that,
// it avoids earlier labels' sounds if it can, and then taken words.
fn write_label(
  edit draft: Draft,
  edit scheme: Scheme,
  wishes: [Wish],
  taken: Set<Text>,
  label: Size,
  outlook: Outlook,
  draw: fn() -> Fraction,
) {
  proved require outlook.is_right(draft.vocabulary, draft.form, wishes)
  proved require every index in outlook.group { draft.lines[index] is none }
  proved require label < scheme.options.size,
    outlook.lists_sounds(draft.vocabulary, scheme.options[label])
  claim has_written(old draft, draft, wishes, outlook.group)
  claim scheme.holders.size == (old scheme).holders.size
  claim scheme.options[label] is [sound] and has_sound(draft, outlook.group[0], sound)
  claim scheme.options.size == (old scheme).options.size
  claim every other, sounds in (old scheme).options {
    other == label or scheme.options[other] == sounds
  }

  claim is_unbeaten(old draft, draft, old scheme, wishes, taken, label, outlook.group)

  proof label_has_a_sound(draft.vocabulary, draft.form, wishes, outlook, scheme.options[label])

  turn = scheme.begin_turn(label)
  choices = best_choices(draft, wishes, taken, outlook, turn.items)
  proof first_line_has_an_ending(draft, wishes, outlook, choices.first, choices.later)
  write_group(edit draft, wishes, outlook.group, choices.first, choices.later, draw)
  proof best_choices_are_unbeaten(
    old draft,
    draft,
    old scheme,
    wishes,
    taken,
    label,
    outlook.group,
    turn.items,
    choices,
  )

  line = draft.lines[outlook.group[0]] else panic("the group has been written")
  scheme.end_turn(turn, sound_of(draft.vocabulary, line.last_word()))
}

// Writes every line of the group. The first has one of the `first` endings, which sets the rhyme.
fn write_group(
  edit draft: Draft,
  wishes: [Wish],
  group: [Size],
  first: Endings,
  later: [Endings],
  draw: fn() -> Fraction,
) {
  proved require is_group(draft.form, group),
    are_reachable(draft.vocabulary, draft.form, wishes, group, later)
  proved require first.size == draft.vocabulary.words.size
  proved require every index in group { draft.lines[index] is none }
  proved require any words: [Word] {
    draft.would_grant(group[0], wishes[group[0]], first, later, words)
  }

  claim has_written(old draft, draft, wishes, group)
  claim have_endings(draft, group, first, later, group.size)

  for member, index in group {
    invariant has_written(old draft, draft, wishes, group[..member])
    invariant member > 0 or any words: [Word] {
      draft.would_grant(group[0], wishes[group[0]], first, later, words)
    }

    invariant have_endings(draft, group, first, later, member)

    // Each line leaves the rest a way to rhyme, which is why none is stranded.
    invariant member == 0
      or member == group.size
      or can_finish(draft, group[member], later[member - 1..])

    own = if member == 0 { first } else { later[member - 1] }
    spec before = draft
    prove if member > 0 {
      any words: [Word] {
        draft.would_grant(index, wishes[index], own, later[member..], words)
      }
    } by {
      next_line_has_an_ending(draft, wishes, index, later[member - 1..])
    }

    draft.write(index, wishes[index], own, later[member..], draw)
    prove if member + 1 < group.size { can_finish(draft, group[member + 1], later[member..]) } by {
      rest_can_still_rhyme(before, draft, index, group[member + 1], own, later[member..])
    }
  }
}
