// Why a group that can rhyme at the start still can after each line.

part of rhyming

// The lines that are left, of which `index` is the first, can rhyme with each other and with those
// that are written.
spec fn can_finish(draft: Draft, index: Size, left: [Endings]) -> Bool {
  any ids: [WordId] { is_way_to_finish(draft, index, left, ids) }
}

spec fn is_way_to_finish(draft: Draft, index: Size, left: [Endings], ids: [WordId]) -> Bool {
  is_rhyme_choice(draft.vocabulary, left, ids)
    and every id in ids { draft.suits_partners(index, draft.vocabulary.words[id]) }
}

// The first line of a label can have any ending that its outlook lists.
proof fn first_line_has_an_ending(draft: Draft, outlook: Outlook, first: [Bool], id: Int) {
  require outlook.is_right(draft.vocabulary, draft.form)
  require every index in outlook.group { draft.lines[index] is none }
  require first.get(id) == true, outlook.first.get(id) == true
  claim any words: [Word] {
    draft.would_take(outlook.group[0], first, outlook.later, words)
  }

  prove draft.open_endings(outlook.group[0]) == every_ending(draft.vocabulary)
}

proof fn next_line_has_an_ending(draft: Draft, index: Size, left: [Endings]) {
  require index < draft.form.size, left.size > 0, can_finish(draft, index, left)
  require lists_endings(draft.vocabulary, draft.form[index], left[0])
  claim any words: [Word] { draft.would_take(index, left[0], left[1..], words) }

  prove every ids: [WordId] {
    if is_way_to_finish(draft, index, left, ids) {
      any words: [Word] { draft.would_take(index, left[0], left[1..], words) }
    }
  } by {
    prove is_rhyme_choice(draft.vocabulary, left[1..], ids[1..])
    prove leaves_rhymes(draft.vocabulary, draft.open_endings(index), left[1..], ids[0])
  }
}

proof fn rest_can_still_rhyme(
  before: Draft,
  after: Draft,
  index: Size,
  next: Size,
  own: Endings,
  later: [Endings],
) {
  require identical(after.vocabulary, before.vocabulary), after.form == before.form
  require should_rhyme(before.form, index, next), before.lines[next] is none
  require every other, slot in before.lines { other == index or after.lines[other] == slot }
  require after.lines[index] is some(line) and before.would_take(index, own, later, line.words)
  claim can_finish(after, next, later)
}
