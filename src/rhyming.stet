// Writes each label's lines, one after another, without stranding any or costing the verse a sound.

part proofs/rhyming, proofs/choosing

import ./avoiding {
  Choices, are_best, are_choices, best_choices, is_as_good_a_choice, is_clear, is_listed_alone,
  reserved_words, starts_fresh,
}
import ./chance { Fraction }
import ./counting {
  no_verse_has_more, outlook_has_the_sound, sound_at, verse_has_them_all, verse_is_a_pairing,
}
import ./drafts { Draft }
import ./endings { is_rhyme_choice, leaves_rhymes }
import ./forms { LineForm, are_in_order, groups_are_apart, is_group, is_grouping }
import ./lines { Line }
import ./outlooks { Outlook, are_options, are_outlooks, are_reachable, lists_only_words }
import ./reaching { Endings, every_ending, reaches_all }
import ./refusals { can_fill_each }
import ./rules {
  avoids_taken_words, can_end_in, chooses_earlier, gives_way, has_label, has_most_sounds,
  has_new_sound, has_own_end_words_if_it_can, is_best_choice, is_good_verse, is_only_end_word,
  is_wished_verse, labels_give_way, meets, should_rhyme, sound_count,
}
import ./schemes { Scheme }
import ./sounds { Sound, sound_number, sound_of }
import ./spellings { Spelling }
import ./unlabeled {
  are_in_range, lists_reachable, one_spelling_is_one_word, reachable_spellings,
  verse_has_own_end_words, write_unlabeled,
}
import ./vocabularies { Vocabulary, WordId }
import ./wishing { Wish }
import ./words { Word }

// Writes the groups in order, and then the lines with no label.
pub fn write_verse(
  vocabulary: Vocabulary,
  form: [LineForm],
  wishes: [Wish],
  groups: [List<Size>],
  outlooks: [Outlook],
  draw: fn() -> Fraction,
) -> List<Line> {
  proved require is_grouping(form, groups), are_outlooks(vocabulary, form, wishes, groups, outlooks)
  proved require wishes.size == form.size, can_fill_each(vocabulary, form, wishes)
  proved require are_in_order(form, wishes, groups)
  claim is_wished_verse(vocabulary, form, wishes, result)
  claim has_most_sounds(vocabulary, form, wishes, result)
  claim labels_give_way(vocabulary, form, wishes, result)
  claim has_own_end_words_if_it_can(vocabulary, form, wishes, result)

  var scheme = Scheme(outlooks.map(outlook => outlook.sounds(vocabulary)))
  spec most = scheme.holders.size
  proof no_verse_has_more(vocabulary, form, wishes, groups, outlooks, scheme.options, most)

  reachable = reachable_spellings(vocabulary, form, wishes)
  reserved = reserved_words(vocabulary, outlooks, reachable)
  proof only_end_words_are_reserved(vocabulary, form, wishes, groups, outlooks, reachable, reserved)

  var draft = Draft(vocabulary, form)
  for done, outlook in outlooks {
    invariant every index, slot in draft.lines {
      (slot is not none) == any earlier in 0..done { groups[earlier].has(index) }
    }

    invariant every index, slot in draft.lines {
      if slot is some(line) { meets(wishes[index], line.words) }
    }

    // The labels that have chosen are left with just their own sounds, and none has been lost.
    invariant are_options(vocabulary, outlooks, scheme.options, done)
    invariant has_chosen(draft, groups, scheme.options, done) and scheme.holders.size == most
    invariant have_chosen_well(draft, wishes, groups, most, done)

    proof groups_are_apart(form, groups, done)
    spec before = draft
    spec planned = scheme
    write_label(edit draft, edit scheme, wishes, reserved, done, outlook, draw)
    proof choices_stand(before, draft, groups, planned.options, done)
    proof one_more_has_chosen_well(before, draft, planned, wishes, groups, outlooks, reserved, done)
  }

  spec labeled = draft
  write_unlabeled(edit draft, wishes, reachable, draw)
  proof choices_stand(labeled, draft, groups, scheme.options, groups.size)

  verse = draft.verse()
  proof verse_has_the_held_sounds(draft, groups, scheme, verse)
  proof verse_gives_way(labeled, wishes, groups, most, verse)
  proof verse_has_own_end_words(draft, wishes, verse)
  verse
}

// Writes a label's lines, with a sound that leaves the verse as many as it can have. Within that,
// it avoids earlier labels' sounds if it can, and then taken words.
fn write_label(
  edit draft: Draft,
  edit scheme: Scheme,
  wishes: [Wish],
  reserved: Set<Text>,
  label: Size,
  outlook: Outlook,
  draw: fn() -> Fraction,
) {
  proved require outlook.is_right(draft.vocabulary, draft.form, wishes)
  proved require every index in outlook.group { draft.lines[index] is none }
  proved require label < scheme.options.size,
    outlook.lists_sounds(draft.vocabulary, scheme.options[label])
  claim has_written(old draft, draft, wishes, outlook.group)
  claim scheme.holders.size == (old scheme).holders.size
  claim scheme.options[label] is [sound] and has_sound(draft, outlook.group[0], sound)
  claim scheme.options.size == (old scheme).options.size
  claim every other, sounds in (old scheme).options {
    other == label or scheme.options[other] == sounds
  }

  claim is_unbeaten(old draft, draft, old scheme, wishes, reserved, label, outlook.group)

  proof label_has_a_sound(draft.vocabulary, draft.form, wishes, outlook, scheme.options[label])

  turn = scheme.begin_turn(label)
  choices = best_choices(draft, wishes, reserved, outlook, turn.items)
  proof first_line_has_an_ending(draft, wishes, outlook, choices.first, choices.later)
  write_group(edit draft, wishes, outlook.group, choices.first, choices.later, draw)
  proof best_choices_are_unbeaten(
    old draft,
    draft,
    old scheme,
    wishes,
    reserved,
    label,
    outlook.group,
    turn.items,
    choices,
  )

  line = draft.lines[outlook.group[0]] else panic("the group has been written")
  scheme.end_turn(turn, sound_of(draft.vocabulary, line.last_word()))
}

// Writes every line of the group. The first has one of the `first` endings, which sets the rhyme.
fn write_group(
  edit draft: Draft,
  wishes: [Wish],
  group: [Size],
  first: Endings,
  later: [Endings],
  draw: fn() -> Fraction,
) {
  proved require is_group(draft.form, group),
    are_reachable(draft.vocabulary, draft.form, wishes, group, later)
  proved require first.size == draft.vocabulary.words.size
  proved require every index in group { draft.lines[index] is none }
  proved require any words: [Word] {
    draft.would_grant(group[0], wishes[group[0]], first, later, words)
  }

  claim has_written(old draft, draft, wishes, group)
  claim have_endings(draft, group, first, later, group.size)

  for member, index in group {
    invariant has_written(old draft, draft, wishes, group[..member])
    invariant member > 0 or any words: [Word] {
      draft.would_grant(group[0], wishes[group[0]], first, later, words)
    }

    invariant have_endings(draft, group, first, later, member)

    // Each line leaves the rest a way to rhyme, which is why none is stranded.
    invariant member == 0
      or member == group.size
      or can_finish(draft, group[member], later[member - 1..])

    own = if member == 0 { first } else { later[member - 1] }
    spec before = draft
    prove if member > 0 {
      any words: [Word] {
        draft.would_grant(index, wishes[index], own, later[member..], words)
      }
    } by {
      next_line_has_an_ending(draft, wishes, index, later[member - 1..])
    }

    draft.write(index, wishes[index], own, later[member..], draw)
    prove if member + 1 < group.size { can_finish(draft, group[member + 1], later[member..]) } by {
      rest_can_still_rhyme(before, draft, index, group[member + 1], own, later[member..])
    }
  }
}
