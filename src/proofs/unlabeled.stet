// Why a scheme with the most spellings gives each line an end word of its own, if that can be done.

part of unlabeled

// Some good verse has the draft's other lines, and an end word for each line that needs its own.
pub spec fn leaves_own_end_words(draft: Draft, wishes: [Wish]) -> Bool {
  any verse: [Line] { is_own_way(draft, wishes, verse) }
}

pub spec fn is_own_way(draft: Draft, wishes: [Wish], verse: [Line]) -> Bool {
  is_wished_verse(draft.vocabulary, draft.form, wishes, verse)
    and has_own_end_words(draft.form, wishes, verse)
    and every index, line in verse {
      needs_own_end_word(draft.form, wishes, index) or draft.lines[index] == line
    }
}

pub spec fn ends_are_own(draft: Draft, wishes: [Wish]) -> Bool {
  every index, slot in draft.lines {
    every other, other_slot in draft.lines {
      if needs_own_end_word(draft.form, wishes, index)
          and other != index
          and slot is some(line)
          and other_slot is some(other_line) {
        end_word(line.words) != end_word(other_line.words)
      }
    }
  }
}

// The lines that were written are as they were, and the new ones are as wished.
pub spec fn adds_lines(before: Draft, after: Draft, wishes: [Wish]) -> Bool {
  after.lines.size == before.lines.size and every index, slot in after.lines {
    slot == before.lines[index]
      or (before.lines[index] is none
        and slot is some(line)
        and index < wishes.size
        and meets(wishes[index], line.words))
  }
}

// The only new lines are kept or typed ones, among the first `count`.
spec fn adds_given_lines(before: Draft, after: Draft, wishes: [Wish], count: Int) -> Bool {
  adds_lines(before, after, wishes) and every index, slot in after.lines {
    slot == before.lines[index]
      or (index < count and wishes.get(index) is some(:keep(_) | :typed(_)))
  }
}

spec fn adds_line(before: Draft, after: Draft, wishes: [Wish], index: Size) -> Bool {
  after.lines.size == before.lines.size
    and index < wishes.size
    and index < after.lines.size
    and after.lines[index] is some(line)
    and meets(wishes[index], line.words)
    and every other, slot in before.lines { other == index or after.lines[other] == slot }
}

// The line has no label, and its wish can be met.
spec fn is_writable(draft: Draft, wishes: [Wish], index: Size) -> Bool {
  index < draft.form.size
    and index < wishes.size
    and not has_label(draft.form, index)
    and can_grant(draft.vocabulary, draft.form[index], wishes[index])
}

spec fn can_write_the_rest(draft: Draft, wishes: [Wish]) -> Bool {
  wishes.size == draft.form.size and every index in 0..draft.lines.size {
    if draft.lines[index] is none { is_writable(draft, wishes, index) }
  }
}

spec fn can_end_as(vocabulary: Vocabulary, form: LineForm, wish: Wish, spelling: Int) -> Bool {
  any word in vocabulary.words {
    can_end_in(vocabulary, form, wish, word) and spelling_number(vocabulary, word) == spelling
  }
}

spec fn ends_as(draft: Draft, index: Int, spelling: Int) -> Bool {
  0 <= index < draft.lines.size
    and draft.lines[index] is some(line)
    and spelling_number(draft.vocabulary, line.words[line.words.size - 1]) == spelling
}

spec fn is_unused(draft: Draft, spelling: Int) -> Bool {
  draft.vocabulary.words.get(spelling) is some(word) and draft.leaves_unused(word)
}

spec fn are_in_range(vocabulary: Vocabulary, options: [List<Spelling>]) -> Bool {
  every spellings in options {
    every spelling in spellings { 0 <= spelling < vocabulary.words.size }
  }
}

// Each line that needs its own end word has those that it can have, and the other lines have none.
spec fn lists_spellings(
  vocabulary: Vocabulary,
  form: [LineForm],
  wishes: [Wish],
  options: [List<Spelling>],
) -> Bool {
  wishes.size == form.size and options.size == form.size and every index, spellings in options {
    every spelling: Spelling {
      spellings.has(spelling)
        == (needs_own_end_word(form, wishes, index)
          and can_end_as(vocabulary, form[index], wishes[index], spelling))
    }
  }
}

// Just the lines that need their own end words are left, each with the unused ones that it can
// have.
spec fn lists_unused_spellings(draft: Draft, wishes: [Wish], options: [List<Spelling>]) -> Bool {
  wishes.size == draft.form.size
    and options.size == draft.form.size
    and (every index, slot in draft.lines {
      (slot is none) == needs_own_end_word(draft.form, wishes, index)
    })
    and every index, spellings in options {
      every spelling: Spelling {
        spellings.has(spelling)
          == (needs_own_end_word(draft.form, wishes, index)
            and can_end_as(draft.vocabulary, draft.form[index], wishes[index], spelling)
            and is_unused(draft, spelling))
      }
    }
}

// The first `count` lines have no options but the spellings that they were written with, and the
// rest have those that they had at first.
spec fn have_chosen(
  draft: Draft,
  first: [List<Spelling>],
  options: [List<Spelling>],
  count: Int,
) -> Bool {
  options.size == first.size and every index, spellings in options {
    if index < count {
      every spelling in spellings {
        first[index].has(spelling) and ends_as(draft, index, spelling)
      }
    } else {
      spellings == first[index]
    }
  }
}

spec fn lines_in_need(form: [LineForm], wishes: [Wish]) -> [Int] {
  claim result.all_distinct(index => index)
  claim every index: Int { result.has(index) == needs_own_end_word(form, wishes, index) }

  range_list(0, form.size).filter(index => needs_own_end_word(form, wishes, index))
}

proof fn line_has_a_spelling(
  vocabulary: Vocabulary,
  form: LineForm,
  wish: Wish,
  endings: [Bool],
  spellings: [Spelling],
) {
  require can_grant(vocabulary, form, wish), lists_endings(vocabulary, form, wish, endings)
  require every id, word in vocabulary.words {
    if endings[id] { spellings.has(spelling_number(vocabulary, word)) }
  }

  claim spellings.size > 0
}

// A verse in which the lines have their own end words pairs each with a different option.
proof fn own_end_words_fill_the_scheme(
  draft: Draft,
  wishes: [Wish],
  options: [List<Spelling>],
  most: Int,
) {
  require lists_unused_spellings(draft, wishes, options), has_at_most(options, most)
  claim if leaves_own_end_words(draft, wishes) { lines_in_need(draft.form, wishes).size <= most }

  needy = lines_in_need(draft.form, wishes)
  prove every verse: [Line] {
    if is_own_way(draft, wishes, verse) { needy.size <= most }
  } by {
    spellings = needy.map(
      index => spelling_number(draft.vocabulary, verse[index].words[verse[index].words.size - 1])
    )
    prove every i, index in needy { options[index].has(spellings[i]) } by {
      own_end_word_is_an_option(draft, wishes, options, verse, index)
    }

    prove spellings.all_distinct(spelling => spelling)
    prove is_pairing(options, Pairing { choosers: needy, items: spellings })
  }
}

proof fn own_end_word_is_an_option(
  draft: Draft,
  wishes: [Wish],
  options: [List<Spelling>],
  verse: [Line],
  index: Int,
) {
  require lists_unused_spellings(draft, wishes, options), is_own_way(draft, wishes, verse)
  require needs_own_end_word(draft.form, wishes, index)

  spec word = verse[index].words[verse[index].words.size - 1]
  claim options[index].has(spelling_number(draft.vocabulary, word))

  prove draft.vocabulary.words.has(word)
  prove can_end_in(draft.vocabulary, draft.form[index], wishes[index], word)
  prove draft.leaves_unused(word)
}

// With as many spellings as lines, each line holds one, which is unused and no other line's.
proof fn full_scheme_gives_own_end_words(
  before: Draft,
  after: Draft,
  wishes: [Wish],
  first: [List<Spelling>],
  scheme: Scheme,
) {
  require identical(after.vocabulary, before.vocabulary), after.form == before.form
  require lists_unused_spellings(before, wishes, first), adds_lines(before, after, wishes)
  require have_chosen(after, first, scheme.options, first.size)
  claim if lines_in_need(before.form, wishes).size <= scheme.holders.size {
    ends_are_own(after, wishes)
  }

  needy = lines_in_need(before.form, wishes)
  if needy.size > scheme.holders.size { return }
  prove every spelling, index in scheme.holders {
    needs_own_end_word(before.form, wishes, index)
      and ends_as(after, index, spelling)
      and is_unused(before, spelling)
  }

  pigeonhole(scheme.holders.keys(), spelling => Int(scheme.holders[spelling]), needy)
  prove every index, slot in after.lines {
    if needs_own_end_word(before.form, wishes, index) and slot is some(line) {
      word = line.words[line.words.size - 1]
      scheme.holders.get(spelling_number(before.vocabulary, word)) == index
        and before.leaves_unused(word)
    }
  } by {
    prove needy.has(index)
    prove any _, holder in scheme.holders { holder == index }
  }
}
