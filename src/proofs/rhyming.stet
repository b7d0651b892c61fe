// Why a group that can rhyme at the start still can after each line, and why one that can't is
// blamed fairly.

part of rhyming

// The lines that are left, of which `index` is the first, can rhyme with each other and with those
// that are written.
spec fn can_finish(draft: Draft, index: Size, left: [Endings]) -> Bool {
  any ids: [WordId] { is_way_to_finish(draft, index, left, ids) }
}

spec fn is_way_to_finish(draft: Draft, index: Size, left: [Endings], ids: [WordId]) -> Bool {
  is_rhyme_choice(draft.vocabulary, left, ids)
    and every id in ids { draft.suits_partners(index, draft.vocabulary.words[id]) }
}

proof fn next_line_has_an_ending(draft: Draft, index: Size, left: [Endings]) {
  require index < draft.form.size, left.size > 0, can_finish(draft, index, left)
  require lists_endings(draft.vocabulary, draft.form[index], left[0])
  claim any words: [Word] { draft.would_take(index, left[0], left[1..], words) }

  prove every ids: [WordId] {
    if is_way_to_finish(draft, index, left, ids) {
      any words: [Word] { draft.would_take(index, left[0], left[1..], words) }
    }
  } by {
    prove is_rhyme_choice(draft.vocabulary, left[1..], ids[1..])
    prove leaves_rhymes(draft.vocabulary, draft.open_endings(index), left[1..], ids[0])
  }
}

proof fn rest_can_still_rhyme(
  before: Draft,
  after: Draft,
  index: Size,
  next: Size,
  own: Endings,
  later: [Endings],
) {
  require identical(after.vocabulary, before.vocabulary), after.form == before.form
  require should_rhyme(before.form, index, next), before.lines[next] is none
  require every other, slot in before.lines { other == index or after.lines[other] == slot }
  require after.lines[index] is some(line) and before.would_take(index, own, later, line.words)
  claim can_finish(after, next, later)
}

spec fn lists_reachable(
  vocabulary: Vocabulary,
  form: [LineForm],
  group: [Size],
  reachable: [Endings],
) -> Bool {
  reachable.size == group.size and every member, index in group {
    index < form.size and lists_endings(vocabulary, form[index], reachable[member])
  }
}

// This and the next two lemmas build lists for an `any`, which only covers those that code can
// hold. The package's own proof assumes those limits, but an importer's has to be told them.
proof fn blames_the_right_line(
  vocabulary: Vocabulary,
  form: [LineForm],
  group: [Size],
  reachable: [Endings],
  member: Size,
) {
  require is_group(form, group), group.size > 1, member < group.size
  require form.size <= Size.max_items(), group.size <= Size.max_items()
  require lists_reachable(vocabulary, form, group, reachable)
  require has_rhyme_choice(vocabulary, reachable[..member])
  require not has_rhyme_choice(vocabulary, reachable[..member + 1])
  claim is_rhymeless(vocabulary, form, group[member])

  index = group[member]
  label = form[index].rhyme else return
  prove should_rhyme(form, index, group[if member == 0 { 1 } else { 0 }])

  choice_is_real(vocabulary, form, label, index, group[..member], reachable[..member])
  real_rhyme_is_a_choice(
    vocabulary,
    form,
    label,
    index + 1,
    group[..member + 1],
    reachable[..member + 1],
  )
}

proof fn choice_is_real(
  vocabulary: Vocabulary,
  form: [LineForm],
  label: Text,
  count: Size,
  group: [Size],
  reachable: [Endings],
) {
  require lists_label(form, label, count, group),
    lists_reachable(vocabulary, form, group, reachable)
  require count <= Size.max_items(), group.size <= Size.max_items()
  claim if has_rhyme_choice(vocabulary, reachable) {
    can_rhyme_before(vocabulary, form, label, count)
  }

  prove every ids: [WordId] {
    if is_rhyme_choice(vocabulary, reachable, ids) {
      can_rhyme_before(vocabulary, form, label, count)
    }
  } by {
    endings = range_list(0, count)
      .map(index => if group.find_where(each => each == index) is some(member) {
        vocabulary.words[ids[member]]
      } else {
        Word { text: "", stresses: [] }
      })

    prove endings.size == count and rhyme_by_label(vocabulary, form, label, endings)
  }
}

proof fn real_rhyme_is_a_choice(
  vocabulary: Vocabulary,
  form: [LineForm],
  label: Text,
  count: Int,
  group: [Size],
  reachable: [Endings],
) {
  require lists_label(form, label, count, group),
    lists_reachable(vocabulary, form, group, reachable)
  require count <= Size.max_items(), group.size <= Size.max_items()
  claim if can_rhyme_before(vocabulary, form, label, count) {
    has_rhyme_choice(vocabulary, reachable)
  }

  prove every endings: [Word] {
    if endings.size == count and rhyme_by_label(vocabulary, form, label, endings) {
      has_rhyme_choice(vocabulary, reachable)
    }
  } by {
    ids = group.map(index => id_of(vocabulary, endings[index]))
    prove every member, index in group {
      ids[member] < vocabulary.words.size and vocabulary.words[ids[member]] == endings[index]
    }
  }
}

spec fn id_of(vocabulary: Vocabulary, word: Word) -> WordId {
  claim if vocabulary.words.has(word) { vocabulary.words.get(result) == word }

  vocabulary.words.find_where(each => each == word) else 0
}
