// Why a group that can rhyme at the start still can after each line, and why the finished verse has
// the scheme's sounds.

part of rhyming

// The lines that are left, of which `index` is the first, can rhyme with each other and with those
// that are written.
spec fn can_finish(draft: Draft, index: Size, left: [Endings]) -> Bool {
  any ids: [WordId] { is_way_to_finish(draft, index, left, ids) }
}

spec fn is_way_to_finish(draft: Draft, index: Size, left: [Endings], ids: [WordId]) -> Bool {
  is_rhyme_choice(draft.vocabulary, left, ids)
    and every id in ids { draft.suits_partners(index, draft.vocabulary.words[id]) }
}

proof fn label_has_a_sound(
  vocabulary: Vocabulary,
  form: [LineForm],
  wishes: [Wish],
  outlook: Outlook,
  sounds: [Sound],
) {
  require outlook.is_right(vocabulary, form, wishes), outlook.lists_sounds(vocabulary, sounds)
  claim sounds.size > 0

  prove every id, word in vocabulary.words {
    if outlook.choices.first[id] { sounds.has(sound_number(vocabulary, word)) }
  }
}

// The first line of a label can have any of the first endings of its choices.
proof fn first_line_has_an_ending(
  draft: Draft,
  wishes: [Wish],
  outlook: Outlook,
  first: [Bool],
  later: [Endings],
) {
  require outlook.is_right(draft.vocabulary, draft.form, wishes)
  require every index in outlook.group { draft.lines[index] is none }
  require are_choices(draft, wishes, outlook, first, later)
  claim any words: [Word] {
    draft.would_grant(outlook.group[0], wishes[outlook.group[0]], first, later, words)
  }

  prove draft.open_endings(outlook.group[0]) == every_ending(draft.vocabulary)
}

proof fn next_line_has_an_ending(draft: Draft, wishes: [Wish], index: Size, left: [Endings]) {
  require index < draft.form.size, left.size > 0, can_finish(draft, index, left)
  require index < wishes.size,
    reaches_all(draft.vocabulary, draft.form[index], wishes[index], left[0])
  claim any words: [Word] {
    draft.would_grant(index, wishes[index], left[0], left[1..], words)
  }

  prove every ids: [WordId] {
    if is_way_to_finish(draft, index, left, ids) {
      any words: [Word] {
        draft.would_grant(index, wishes[index], left[0], left[1..], words)
      }
    }
  } by {
    prove is_rhyme_choice(draft.vocabulary, left[1..], ids[1..])
    prove leaves_rhymes(draft.vocabulary, draft.open_endings(index), left[1..], ids[0])
  }
}

proof fn rest_can_still_rhyme(
  before: Draft,
  after: Draft,
  index: Size,
  next: Size,
  own: Endings,
  later: [Endings],
) {
  require identical(after.vocabulary, before.vocabulary), after.form == before.form
  require should_rhyme(before.form, index, next), before.lines[next] is none
  require every other, slot in before.lines { other == index or after.lines[other] == slot }
  require after.lines[index] is some(line) and before.would_take(index, own, later, line.words)
  claim can_finish(after, next, later)
}

// The line has a label, and has been written with this sound.
spec fn has_sound(draft: Draft, index: Size, sound: Sound) -> Bool {
  has_label(draft.form, index)
    and draft.lines[index] is some(line)
    and sound == sound_number(draft.vocabulary, line.words[line.words.size - 1])
}

// The group's lines are written as wished, and the others are as they were.
spec fn has_written(before: Draft, after: Draft, wishes: [Wish], group: [Size]) -> Bool {
  after.lines.size == before.lines.size and every index, slot in after.lines {
    if group.has(index) {
      slot is some(line) and index < wishes.size and meets(wishes[index], line.words)
    } else {
      slot == before.lines[index]
    }
  }
}

// The group's first `count` lines are written, each with one of its endings.
spec fn have_endings(
  draft: Draft,
  group: [Size],
  first: [Bool],
  later: [Endings],
  count: Int,
) -> Bool {
  count <= group.size and group.size == later.size + 1 and every member in 0..count {
    draft.lines.get(group[member]) is some(some(line)) and any id, word in draft.vocabulary.words {
      line.words.last() == word
        and (if member == 0 { first.get(id) } else { later[member - 1].get(id) }) == true
    }
  }
}

// The first `count` groups have no options but the sounds that they were written with.
spec fn has_chosen(draft: Draft, groups: [List<Size>], options: [List<Sound>], count: Int) -> Bool {
  count <= groups.size and count <= options.size and every label in 0..count {
    options[label] is [sound]
      and groups[label].size > 0
      and has_sound(draft, groups[label][0], sound)
  }
}

proof fn choices_stand(
  before: Draft,
  after: Draft,
  groups: [List<Size>],
  options: [List<Sound>],
  count: Int,
) {
  require identical(after.vocabulary, before.vocabulary), after.form == before.form
  require every index, slot in before.lines { slot is none or after.lines[index] == slot }
  require has_chosen(before, groups, options, count)
  claim has_chosen(after, groups, options, count)
}

proof fn verse_has_the_held_sounds(
  draft: Draft,
  groups: [List<Size>],
  scheme: Scheme,
  verse: [Line],
) {
  require is_good_verse(draft.vocabulary, draft.form, verse), draft.is_part_of(verse)
  require scheme.options.size == groups.size, has_chosen(draft, groups, scheme.options, groups.size)
  claim scheme.holders.size <= sound_count(draft.form, verse)

  // Each sound ends the first line of the label that holds it.
  prove every sound, label in scheme.holders {
    has_sound(draft, groups[label][0], sound)
      and sound_at(draft.vocabulary, verse, groups[label][0]) == sound
  }

  verse_has_them_all(draft.vocabulary, draft.form, verse, scheme.holders.keys())
}
