// Writes the lines with no label, around the others. Those that are open or replaced get end words
// of their own, and a scheme looks ahead so that none takes a word that a later one needs.

part proofs/unlabeled

import ./chance { Fraction }
import ./drafts { Draft }
import ./endings { is_rhyme_choice }
import ./forms { LineForm }
import ./granting { can_grant, wished_endings }
import ./lines { Line }
import ./reaching { any_ending }
import ./refusals { can_fill_each }
import ./rules {
  can_end_in, end_word, has_label, has_own_end_words, has_own_end_words_if_it_can, is_only_end_word,
  is_wished_line, is_wished_verse, meets, needs_own_end_word,
}
import ./schemes { Pairing, Scheme, has_at_most, is_pairing }
import ./spellings { Spelling, endings_spelled, spelling_number, spelling_of, spellings_of }
import ./vocabularies { Vocabulary }
import ./wishing { Wish }
import ./words { Word }

pub fn write_unlabeled(
  edit draft: Draft,
  wishes: [Wish],
  reachable: [List<Spelling>],
  draw: fn() -> Fraction,
) {
  proved require lists_reachable(draft.vocabulary, draft.form, wishes, reachable)
  proved require wishes.size == draft.form.size, can_fill_each(draft.vocabulary, draft.form, wishes)
  proved require every index, slot in draft.lines {
    (slot is not none) == has_label(draft.form, index)
  }

  claim adds_lines(old draft, draft, wishes)
  claim every slot in draft.lines { slot is not none }
  claim if leaves_own_end_words(draft, wishes) { ends_are_own(draft, wishes) }

  // A typed line may have a choice of end words, as "at night" does if it's both one word and two.
  // Those lines go second, since they have to know what the rest leave.
  write_settled(edit draft, wishes, reachable, draw)
  write_divisible(edit draft, wishes, reachable, draw)
  write_rest(edit draft, wishes, unused_among(draft, wishes, reachable), draw)
}

// By line: the spellings that it can end in, or nothing if it has a label.
pub fn reachable_spellings(
  vocabulary: Vocabulary,
  form: [LineForm],
  wishes: [Wish],
) -> List<List<Spelling>> {
  proved require wishes.size == form.size, can_fill_each(vocabulary, form, wishes)
  claim never panics
  claim lists_reachable(vocabulary, form, wishes, result)

  List.filled_by(form.size, index => {
    if form[index].rhyme is not none { return [] }
    wished_spellings(vocabulary, form[index], wishes[index])
  })
}

fn wished_spellings(vocabulary: Vocabulary, form: LineForm, wish: Wish) -> List<Spelling> {
  proved require can_grant(vocabulary, form, wish)
  claim never panics
  claim result.size > 0 and result.all_distinct(spelling => spelling)
  claim every spelling: Spelling {
    result.has(spelling) == can_end_as(vocabulary, form, wish, spelling)
  }

  spellings = spellings_of(vocabulary, wished_endings(vocabulary, form, wish))
  prove every words: [Word] {
    if is_wished_line(vocabulary, form, wish, words) {
      spellings.has(spelling_number(vocabulary, words[words.size - 1]))
    }
  }

  spellings
}

// Returns the open and replaced lines' spellings, without those that the written lines end in.
fn unused_among(draft: Draft, wishes: [Wish], reachable: [List<Spelling>]) -> List<List<Spelling>> {
  proved require reachable.size == wishes.size, are_in_range(draft.vocabulary, reachable)
  claim never panics
  claim result.size == reachable.size
  claim every index, spellings in reachable {
    every spelling: Spelling {
      result[index].has(spelling)
        == (wishes[index] is :open | :replace(_)
          and spellings.has(spelling)
          and is_unused(draft, spelling))
    }
  }

  unused = draft.unused_endings()
  List.filled_by(reachable.size, index => {
    if wishes[index].fixes_words() { return [] }
    reachable[index].filter(spelling => unused[spelling])
  })
}

// Writes the kept lines, and the typed ones that have only one end word.
fn write_settled(
  edit draft: Draft,
  wishes: [Wish],
  reachable: [List<Spelling>],
  draw: fn() -> Fraction,
) {
  proved require lists_reachable(draft.vocabulary, draft.form, wishes, reachable)
  proved require can_write_the_rest(draft, wishes)
  claim adds_given_lines(old draft, draft, wishes, wishes.size)

  for index, wish in wishes {
    invariant adds_given_lines(old draft, draft, wishes, index)

    if draft.lines[index] is none and wish.fixes_words() and reachable[index].size == 1 {
      write_spelled(edit draft, wishes, index, reachable[index], draw)
    }
  }
}

// Writes the typed lines that are left, which can be divided so as to end in different words.
fn write_divisible(
  edit draft: Draft,
  wishes: [Wish],
  reachable: [List<Spelling>],
  draw: fn() -> Fraction,
) {
  proved require lists_reachable(draft.vocabulary, draft.form, wishes, reachable)
  proved require can_write_the_rest(draft, wishes)
  claim adds_given_lines(old draft, draft, wishes, wishes.size)
  claim every index, slot in draft.lines {
    slot is not none or wishes[index] is :open | :replace(_)
  }

  for index, wish in wishes {
    invariant adds_given_lines(old draft, draft, wishes, index)
    invariant every earlier in 0..index {
      draft.lines[earlier] is not none or wishes[earlier] is :open | :replace(_)
    }

    if draft.lines[index] is not none or not wish.fixes_words() { continue }
    spare = spare_spellings(draft, wishes, reachable, index, reachable[index])
    prove spare.has(spare[0])
    write_spelled(edit draft, wishes, index, spare, draw)
  }
}

// Returns those of a typed line's spellings that the open and replaced lines can do without, or all
// of them if there are none.
fn spare_spellings(
  draft: Draft,
  wishes: [Wish],
  reachable: [List<Spelling>],
  index: Size,
  spellings: [Spelling],
) -> List<Spelling> {
  proved require index < reachable.size == wishes.size, are_in_range(draft.vocabulary, reachable)
  claim never panics
  claim result.is_empty() == spellings.is_empty()
  claim every spelling in result { spellings.has(spelling) }

  var options = unused_among(draft, wishes, reachable)
  options[index] = spellings
  var scheme = Scheme(options)
  scheme.begin_turn(index).items
}

// Writes the open and replaced lines, given the unused spellings that each can end in.
fn write_rest(
  edit draft: Draft,
  wishes: [Wish],
  take options: List<List<Spelling>>,
  draw: fn() -> Fraction,
) {
  proved require lists_unused_spellings(draft, wishes, options)
  proved require can_fill_each(draft.vocabulary, draft.form, wishes)
  claim adds_lines(old draft, draft, wishes)
  claim every slot in draft.lines { slot is not none }
  claim if leaves_own_end_words(old draft, wishes) { ends_are_own(draft, wishes) }

  var scheme = Scheme(options)
  spec most = scheme.holders.size
  spec first_options = scheme.options
  proof own_end_words_fill_the_scheme(draft, wishes, scheme.options, most)

  for index in 0..draft.form.size {
    invariant every other, slot in draft.lines {
      if other < index { slot is not none } else { slot == (old draft).lines[other] }
    }

    // The lines that have chosen are left with just their own spellings, and none has been lost.
    invariant have_chosen(draft, first_options, scheme.options, index)
    invariant scheme.holders.size == most

    if draft.lines[index] is none { write_apart(edit draft, edit scheme, wishes, index, draw) }
  }

  proof full_scheme_gives_own_end_words(old draft, draft, wishes, first_options, scheme)
}

// Writes a line whose end word leaves the verse as many different ones as it can have.
fn write_apart(
  edit draft: Draft,
  edit scheme: Scheme,
  wishes: [Wish],
  index: Size,
  draw: fn() -> Fraction,
) {
  proved require is_writable(draft, wishes, index), index < scheme.options.size
  proved require every spelling in scheme.options[index] {
    can_end_as(draft.vocabulary, draft.form[index], wishes[index], spelling)
  }

  claim adds_line(old draft, draft, wishes, index)
  claim scheme.holders.size == (old scheme).holders.size
  claim scheme.options.size == (old scheme).options.size
  claim every other, spellings in (old scheme).options {
    other == index or scheme.options[other] == spellings
  }

  claim every spelling in scheme.options[index] {
    (old scheme).options[index].has(spelling) and ends_as(draft, index, spelling)
  }

  turn = scheme.begin_turn(index)
  if turn.adds_an_item() {
    prove turn.items.has(turn.items[0])
    write_spelled(edit draft, wishes, index, turn.items, draw)
  } else {
    // There are too few words to go round, and a repeat is better than no verse.
    endings = any_ending(draft.vocabulary)
    proof takes_any_wished_line(draft, wishes, index, endings)
    draft.write(index, wishes[index], endings, [], draw)
  }

  line = draft.lines[index] else panic("the line has been written")
  spelling = spelling_of(draft.vocabulary, line.last_word())
  if turn.items.has(spelling) { scheme.end_turn(turn, spelling) }
}

fn write_spelled(
  edit draft: Draft,
  wishes: [Wish],
  index: Size,
  spellings: [Spelling],
  draw: fn() -> Fraction,
) {
  proved require is_writable(draft, wishes, index)
  proved require any spelling in spellings {
    can_end_as(draft.vocabulary, draft.form[index], wishes[index], spelling)
  }

  claim adds_line(old draft, draft, wishes, index)
  claim any spelling in spellings { ends_as(draft, index, spelling) }

  endings = endings_spelled(draft.vocabulary, spellings)
  proof takes_any_wished_line(draft, wishes, index, endings)
  draft.write(index, wishes[index], endings, [], draw)
}
