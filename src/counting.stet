// A scheme counts its numbered sounds, and the rules count a verse's. This shows that they agree.

import ./forms { LineForm, is_grouping }
import ./lines { Line }
import ./outlooks { Outlook, are_options, are_outlooks, outlook_has_the_ending }
import ./rules {
  adds_a_sound, can_keep_labels_apart, end_alike, has_label, has_most_sounds, is_good_verse,
  is_wished_verse, keeps_labels_apart, should_rhyme, sound_count,
}
import ./schemes { Pairing, has_at_most, is_pairing }
import ./sounds { Sound, sound_at }
import ./vocabularies { Vocabulary }
import ./wishing { Wish }

// The outlooks miss no sound that a label could have, so a limit on the scheme holds of any verse.
pub proof fn no_verse_has_more(
  vocabulary: Vocabulary,
  form: [LineForm],
  wishes: [Wish],
  groups: [List<Size>],
  outlooks: [Outlook],
  options: [List<Sound>],
  count: Int,
) {
  require is_grouping(form, groups)
  require form.size <= Size.max_items(), has_at_most(options, count)
  require are_outlooks(vocabulary, form, wishes, groups, outlooks),
    are_options(vocabulary, outlooks, options, 0)
  claim every verse: [Line] {
    if is_wished_verse(vocabulary, form, wishes, verse) { sound_count(form, verse) <= count }
  } by {
    prove every label, outlook in outlooks {
      options[label].has(sound_at(vocabulary, verse, groups[label][0]))
    } by {
      outlook_has_the_sound(vocabulary, form, wishes, verse, outlook, options[label])
    }

    verse_is_a_pairing(vocabulary, form, verse, groups, options)
  }
}

pub proof fn outlook_has_the_sound(
  vocabulary: Vocabulary,
  form: [LineForm],
  wishes: [Wish],
  verse: [Line],
  outlook: Outlook,
  sounds: [Sound],
) {
  require is_wished_verse(vocabulary, form, wishes, verse),
    outlook.is_right(vocabulary, form, wishes)
  require outlook.lists_sounds(vocabulary, sounds)
  claim sounds.has(sound_at(vocabulary, verse, outlook.group[0]))

  outlook_has_the_ending(vocabulary, form, wishes, verse, outlook)
}

// The lines that add a sound have different labels and different sounds.
pub proof fn verse_is_a_pairing(
  vocabulary: Vocabulary,
  form: [LineForm],
  verse: [Line],
  groups: [List<Size>],
  options: [List<Sound>],
) {
  require is_good_verse(vocabulary, form, verse),
    is_grouping(form, groups),
    form.size <= Size.max_items()
  require options.size == groups.size,
    every label, group in groups {
      if has_label(form, group[0]) { options[label].has(sound_at(vocabulary, verse, group[0])) }
    }

  claim any pairing: Pairing {
    is_pairing(options, pairing) and pairing.choosers.size == sound_count(form, verse)
  }

  numbers_are_sounds(vocabulary, form, verse)
  counted = range_list(0, form.size).filter(index => adds_a_sound(form, verse, index))
  labels = counted.map(index => group_of(groups, index))
  sounds = counted.map(index => sound_at(vocabulary, verse, index))
  prove counted.all_distinct(index => index)
  prove every i, index in counted {
    adds_a_sound(form, verse, index)
      and 0 <= labels[i] < groups.size
      and groups[labels[i]][0] == index
  } by {
    counted_line_is_first(vocabulary, form, verse, groups, index)
  }

  prove sounds.all_distinct(sound => sound)
  prove is_pairing(options, Pairing { choosers: labels, items: sounds })
}

proof fn counted_line_is_first(
  vocabulary: Vocabulary,
  form: [LineForm],
  verse: [Line],
  groups: [List<Size>],
  index: Int,
) {
  require is_good_verse(vocabulary, form, verse),
    is_grouping(form, groups),
    adds_a_sound(form, verse, index)
  require form.size <= Size.max_items()
  claim 0 <= group_of(groups, index) < groups.size and groups[group_of(groups, index)][0] == index

  // An importer's release can't work out for itself what `group_of` finds.
  prove 0 <= group_of(groups, index) < groups.size and groups[group_of(groups, index)].has(index)

  first = groups[group_of(groups, index)][0]

  // A line that rhymes with an earlier one has its key, and so wouldn't count.
  prove first == index or (first < index and should_rhyme(form, index, first))
}

spec fn group_of(groups: [List<Size>], index: Int) -> Int {
  if not 0 <= index <= Size.max_items() { return -1 }
  groups.find_where(group => group.has(index)) else -1
}

// A verse has at least as many sounds as any different ones that its labeled lines end in.
pub proof fn verse_has_them_all(
  vocabulary: Vocabulary,
  form: [LineForm],
  verse: [Line],
  sounds: [Sound],
) {
  require is_good_verse(vocabulary, form, verse), sounds.all_distinct(sound => sound)
  require every sound in sounds {
    any index in 0..form.size {
      has_label(form, index) and sound_at(vocabulary, verse, index) == sound
    }
  }

  claim sounds.size <= sound_count(form, verse)

  counted = range_list(0, form.size).filter(index => adds_a_sound(form, verse, index))
  heard = counted.map(index => sound_at(vocabulary, verse, index))
  prove every index in 0..form.size {
    if adds_a_sound(form, verse, index) {
      counted.has(index) and heard.has(sound_at(vocabulary, verse, index))
    }
  }

  prove every index in 0..form.size {
    if has_label(form, index) { heard.has(sound_at(vocabulary, verse, index)) }
  } by {
    sound_is_counted(vocabulary, form, verse, index)
  }

  pigeonhole(sounds, sound => sound, heard)
}

proof fn sound_is_counted(vocabulary: Vocabulary, form: [LineForm], verse: [Line], index: Int) {
  require is_good_verse(vocabulary, form, verse), has_label(form, index)
  claim any first in 0..=index {
    adds_a_sound(form, verse, first) and end_alike(verse, first, index)
  }

  decreases index

  if range_list(0, index)
        .first_where(other => has_label(form, other) and end_alike(verse, other, index))
      is some(earlier) {
    sound_is_counted(vocabulary, form, verse, earlier)
  }
}

proof fn numbers_are_sounds(vocabulary: Vocabulary, form: [LineForm], verse: [Line]) {
  require is_good_verse(vocabulary, form, verse)
  claim every i in 0..form.size {
    every j in 0..form.size {
      (sound_at(vocabulary, verse, i) == sound_at(vocabulary, verse, j)) == end_alike(verse, i, j)
    }
  }
}

// A verse whose labels are apart has a sound for each label, and any other has fewer.
pub proof fn most_sounds_keep_labels_apart(
  vocabulary: Vocabulary,
  form: [LineForm],
  wishes: [Wish],
  verse: [Line],
) {
  require is_good_verse(vocabulary, form, verse), has_most_sounds(vocabulary, form, wishes, verse)
  claim if can_keep_labels_apart(vocabulary, form, wishes) { keeps_labels_apart(form, verse) }

  prove every other: [Line] {
    if is_wished_verse(vocabulary, form, wishes, other) and keeps_labels_apart(form, other) {
      keeps_labels_apart(form, verse)
    }
  } by {
    prove every index in 0..form.size {
      adds_a_sound(form, other, index) == opens_a_label(form, index)
    }

    prove every index in 0..form.size {
      if adds_a_sound(form, verse, index) { opens_a_label(form, index) }
    }

    counts_the_same_lines(form, verse, other, form.size)
    prove every i in 0..form.size {
      every j in 0..form.size {
        if has_label(form, i) and has_label(form, j) and end_alike(verse, i, j) {
          form[i].rhyme == form[j].rhyme
        }
      }
    } by {
      one_sound_is_one_label(vocabulary, form, verse, i, j)
    }
  }
}

spec fn opens_a_label(form: [LineForm], index: Int) -> Bool {
  has_label(form, index) and every earlier in 0..index { not should_rhyme(form, index, earlier) }
}

proof fn counts_the_same_lines(form: [LineForm], verse: [Line], other: [Line], count: Int) {
  require every index in 0..count {
    if adds_a_sound(form, verse, index) { adds_a_sound(form, other, index) }
  }

  spec ours = range_list(0, count).count(index => adds_a_sound(form, verse, index))
  spec theirs = range_list(0, count).count(index => adds_a_sound(form, other, index))
  claim ours <= theirs
  claim ours < theirs or every index in 0..count {
    adds_a_sound(form, verse, index) == adds_a_sound(form, other, index)
  }

  decreases count

  if count > 0 { counts_the_same_lines(form, verse, other, count - 1) }
}

proof fn one_sound_is_one_label(
  vocabulary: Vocabulary,
  form: [LineForm],
  verse: [Line],
  i: Int,
  j: Int,
) {
  require is_good_verse(vocabulary, form, verse), has_label(form, i), has_label(form, j)
  require end_alike(verse, i, j)
  require every index in 0..form.size {
    if opens_a_label(form, index) { adds_a_sound(form, verse, index) }
  }

  claim form[i].rhyme == form[j].rhyme
  decreases i + j

  if range_list(0, i).first_where(other => should_rhyme(form, i, other)) is some(earlier) {
    one_sound_is_one_label(vocabulary, form, verse, earlier, j)
  } else if range_list(0, j).first_where(other => should_rhyme(form, j, other)) is some(earlier) {
    one_sound_is_one_label(vocabulary, form, verse, i, earlier)
  }
}
