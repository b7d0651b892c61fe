// Writes the lines with no label, around the others. Those that are open or replaced get end words
// of their own, and a scheme looks ahead so that none takes a word that a later one needs.

part proofs/unlabeled

import ./chance { Fraction }
import ./drafts { Draft }
import ./endings { is_rhyme_choice }
import ./forms { LineForm }
import ./granting { Reach, can_grant }
import ./lines { Line }
import ./reaching { Endings, any_ending, lists_endings }
import ./refusals { can_fill_each }
import ./rules {
  can_end_in, end_word, has_label, has_own_end_words, is_wished_verse, meets, needs_own_end_word,
}
import ./schemes { Pairing, Scheme, has_at_most, is_pairing }
import ./spellings { Spelling, endings_spelled, spelling_number, spelling_of, spellings_of }
import ./vocabularies { Vocabulary }
import ./wishing { Wish }

// By line: what it can end in, or none if it has a label.
pub fn unlabeled_reaches(vocabulary: Vocabulary, form: [LineForm], wishes: [Wish]) -> List<Reach?> {
  proved require wishes.size == form.size, can_fill_each(vocabulary, form, wishes)
  claim never panics
  claim are_unlabeled_reaches(vocabulary, form, wishes, result)

  List<Reach?>.filled_by(form.size, index => {
    if form[index].rhyme is none { Reach(vocabulary, form, wishes, index) } else { none }
  })
}

pub spec fn are_unlabeled_reaches(
  vocabulary: Vocabulary,
  form: [LineForm],
  wishes: [Wish],
  reaches: [Reach?],
) -> Bool {
  wishes.size == form.size and reaches.size == form.size and every index, slot in reaches {
    (slot is none) == has_label(form, index)
      and if slot is some(reach) { reach.is_right(vocabulary, form, wishes, index) }
  }
}

// Fills in a draft that has just the lines with labels.
pub fn write_unlabeled(
  edit draft: Draft,
  wishes: [Wish],
  reaches: [Reach?],
  draw: fn() -> Fraction,
) {
  proved require are_unlabeled_reaches(draft.vocabulary, draft.form, wishes, reaches)
  proved require can_fill_each(draft.vocabulary, draft.form, wishes)
  proved require every index, slot in draft.lines {
    (slot is not none) == has_label(draft.form, index)
  }

  claim adds_lines(old draft, draft, wishes)
  claim every slot in draft.lines { slot is not none }
  claim if leaves_own_end_words(draft, wishes) { ends_are_own(draft, wishes) }

  options = first_options(draft.vocabulary, draft.form, wishes, reaches)

  // A typed line may have a choice of end words, as "at night" does if it's both one word and two.
  // Those lines go second, since they have to know what the rest leave.
  write_settled(edit draft, wishes, reaches, draw)
  write_divisible(edit draft, wishes, reaches, options, draw)
  write_rest(edit draft, wishes, unused_among(draft, options), draw)
}

// By line: the spellings that a scheme may give it, if it needs an end word of its own.
fn first_options(
  vocabulary: Vocabulary,
  form: [LineForm],
  wishes: [Wish],
  reaches: [Reach?],
) -> List<List<Spelling>> {
  proved require are_unlabeled_reaches(vocabulary, form, wishes, reaches)
  claim never panics
  claim lists_spellings(vocabulary, form, wishes, result)

  List.filled_by(form.size, index => {
    if reaches[index] is some(reach) and not wishes[index].fixes_words() {
      spellings_of(vocabulary, reach.endings)
    } else {
      []
    }
  })
}

// Returns the options without the spellings that the written lines end in.
fn unused_among(draft: Draft, options: [List<Spelling>]) -> List<List<Spelling>> {
  proved require are_in_range(draft.vocabulary, options)
  claim never panics
  claim result.size == options.size
  claim every index, spellings in options {
    every spelling: Spelling {
      result[index].has(spelling) == (spellings.has(spelling) and is_unused(draft, spelling))
    }
  }

  unused = draft.unused_endings()
  options.map(spellings => spellings.filter(spelling => unused[spelling]))
}

// Writes the kept lines, and the typed ones that have only one end word.
fn write_settled(edit draft: Draft, wishes: [Wish], reaches: [Reach?], draw: fn() -> Fraction) {
  proved require are_unlabeled_reaches(draft.vocabulary, draft.form, wishes, reaches)
  proved require can_write_the_rest(draft, wishes)
  proved require every index, slot in draft.lines { slot is none or has_label(draft.form, index) }
  claim adds_given_lines(old draft, draft, wishes, wishes.size)

  for index, wish in wishes {
    reach = reaches[index] else continue
    if wish.fixes_words() and reach.only_word is not none {
      write_ending_in(edit draft, wishes, index, reach.endings, draw)
    }
  }
}

// Writes the typed lines that are left, which can be divided so as to end in different words.
fn write_divisible(
  edit draft: Draft,
  wishes: [Wish],
  reaches: [Reach?],
  options: [List<Spelling>],
  draw: fn() -> Fraction,
) {
  proved require are_unlabeled_reaches(draft.vocabulary, draft.form, wishes, reaches)
  proved require options.size == wishes.size, are_in_range(draft.vocabulary, options)
  proved require can_write_the_rest(draft, wishes)
  claim adds_given_lines(old draft, draft, wishes, wishes.size)
  claim every index, slot in draft.lines {
    slot is not none or wishes[index] is :open | :replace(_)
  }

  for index, wish in wishes {
    invariant adds_given_lines(old draft, draft, wishes, index)

    reach = reaches[index] else continue
    if draft.lines[index] is not none or not wish.fixes_words() { continue }
    spellings = spellings_of(draft.vocabulary, reach.endings)
    proof line_has_a_spelling(draft.vocabulary, draft.form[index], wish, reach.endings, spellings)
    spare = spare_spellings(unused_among(draft, options), index, spellings)
    write_spelled(edit draft, wishes, index, spare, draw)
  }
}

// Returns those of a typed line's spellings that the open and replaced lines can do without, given
// their options, or all of them if there are none.
fn spare_spellings(
  take options: List<List<Spelling>>,
  index: Size,
  spellings: [Spelling],
) -> List<Spelling> {
  proved require index < options.size
  claim never panics
  claim result.is_empty() == spellings.is_empty()
  claim every spelling in result { spellings.has(spelling) }

  options[index] = spellings
  var scheme = Scheme(options)
  scheme.begin_turn(index).items
}

// Writes the open and replaced lines, given the unused spellings that each can end in.
fn write_rest(
  edit draft: Draft,
  wishes: [Wish],
  take options: List<List<Spelling>>,
  draw: fn() -> Fraction,
) {
  proved require lists_unused_spellings(draft, wishes, options)
  proved require can_fill_each(draft.vocabulary, draft.form, wishes)
  claim adds_lines(old draft, draft, wishes)
  claim every slot in draft.lines { slot is not none }
  claim if leaves_own_end_words(old draft, wishes) { ends_are_own(draft, wishes) }

  var scheme = Scheme(options)
  spec most = scheme.holders.size
  spec at_first = scheme.options
  proof own_end_words_fill_the_scheme(draft, wishes, scheme.options, most)

  for index in 0..draft.form.size {
    invariant every other, slot in draft.lines {
      if other < index { slot is not none } else { slot == (old draft).lines[other] }
    }

    // The lines that have chosen are left with just their own spellings, and none has been lost.
    invariant have_chosen(draft, at_first, scheme.options, index)
    invariant scheme.holders.size == most

    if draft.lines[index] is none { write_apart(edit draft, edit scheme, wishes, index, draw) }
  }

  proof full_scheme_gives_own_end_words(old draft, draft, wishes, at_first, scheme)
}

// Writes a line whose end word leaves the verse as many different ones as it can have.
fn write_apart(
  edit draft: Draft,
  edit scheme: Scheme,
  wishes: [Wish],
  index: Size,
  draw: fn() -> Fraction,
) {
  proved require is_writable(draft, wishes, index), index < scheme.options.size
  proved require every spelling in scheme.options[index] {
    can_end_as(draft.vocabulary, draft.form[index], wishes[index], spelling)
  }

  claim adds_line(old draft, draft, wishes, index)
  claim scheme.holders.size == (old scheme).holders.size
  claim scheme.options.size == (old scheme).options.size
  claim every other, spellings in (old scheme).options {
    other == index or scheme.options[other] == spellings
  }

  claim every spelling in scheme.options[index] {
    (old scheme).options[index].has(spelling) and ends_as(draft, index, spelling)
  }

  turn = scheme.begin_turn(index)
  if turn.adds_an_item() {
    write_spelled(edit draft, wishes, index, turn.items, draw)
  } else {
    // There are too few words to go round, and a repeat is better than no verse.
    write_ending_in(edit draft, wishes, index, any_ending(draft.vocabulary), draw)
  }

  line = draft.lines[index] else panic("the line has been written")
  spelling = spelling_of(draft.vocabulary, line.last_word())
  if turn.items.has(spelling) { scheme.end_turn(turn, spelling) }
}

fn write_spelled(
  edit draft: Draft,
  wishes: [Wish],
  index: Size,
  spellings: [Spelling],
  draw: fn() -> Fraction,
) {
  proved require is_writable(draft, wishes, index)
  proved require spellings.size > 0,
    every spelling in spellings {
      can_end_as(draft.vocabulary, draft.form[index], wishes[index], spelling)
    }

  claim adds_line(old draft, draft, wishes, index)
  claim any spelling in spellings { ends_as(draft, index, spelling) }

  prove spellings.has(spellings[0])
  write_ending_in(edit draft, wishes, index, endings_spelled(draft.vocabulary, spellings), draw)
}

// A line with no label has no rhyme to mind, so it can have any of the endings that it can reach.
fn write_ending_in(
  edit draft: Draft,
  wishes: [Wish],
  index: Size,
  endings: Endings,
  draw: fn() -> Fraction,
) {
  proved require is_writable(draft, wishes, index), endings.size == draft.vocabulary.words.size
  proved require any id, word in draft.vocabulary.words {
    endings[id] and can_end_in(draft.vocabulary, draft.form[index], wishes[index], word)
  }

  claim adds_line(old draft, draft, wishes, index)
  claim draft.lines[index] is some(line)
    and any id, word in draft.vocabulary.words { endings[id] and line.words.last() == word }

  prove is_rhyme_choice(draft.vocabulary, [], [])
  draft.write(index, wishes[index], endings, [], draw)
}
