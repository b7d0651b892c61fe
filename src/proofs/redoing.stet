// Why the best endings give the line that the rules ask for.

part of redoing

// Some line that ends in the word fits in the draft, and doesn't read as the old one.
spec fn is_new_ending(draft: Draft, index: Size, old_text: Str, word: Word) -> Bool {
  index < draft.form.size
    and can_end_anew(draft.vocabulary, draft.form[index], old_text, word)
    and draft.suits_partners(index, word)
}

spec fn lists_best(draft: Draft, index: Size, old_text: Str, best: [Bool]) -> Bool {
  best.size == draft.vocabulary.words.size
    and best.has(true)
    and every id, word in draft.vocabulary.words {
      if best[id] {
        is_new_ending(draft, index, old_text, word) and every other in draft.vocabulary.words {
          if is_new_ending(draft, index, old_text, other) { is_as_good(draft, index, word, other) }
        }
      }
    }
}

spec fn is_as_good(draft: Draft, index: Size, word: Word, other: Word) -> Bool {
  if draft.is_fresh(index, word) == draft.is_fresh(index, other) {
    draft.leaves_unused(word) or not draft.leaves_unused(other)
  } else {
    draft.is_fresh(index, word)
  }
}

// The draft has all of the verse's lines but the one at `index`.
spec fn lacks_one_line(draft: Draft, verse: [Line], index: Size) -> Bool {
  index < verse.size and verse.size == draft.lines.size and every at, slot in draft.lines {
    if at == index { slot is none } else { slot == verse[at] }
  }
}

proof fn best_ending_is_apart(
  draft: Draft,
  verse: [Line],
  index: Size,
  old_text: Str,
  best: [Bool],
  words: [Word],
) {
  require lacks_one_line(draft, verse, index), reads_as(verse[index].words, old_text)
  require lists_best(draft, index, old_text, best), draft.would_take(index, best, [], words)
  claim is_redone_apart_if_it_can(draft.vocabulary, draft.form, verse, index, words)

  prove every other: [Word] {
    if fits_in(draft.vocabulary, draft.form, verse, index, other)
        and not read_alike(other, verse[index].words) {
      is_as_good(draft, index, words[words.size - 1], other[other.size - 1])
        and sounds_apart(draft.form, verse, index, other)
          == draft.is_fresh(index, other[other.size - 1])
        and ends_apart(verse, index, other) == draft.leaves_unused(other[other.size - 1])
    }
  } by {
    prove is_new_ending(draft, index, old_text, other[other.size - 1])
    judges_alike(draft, verse, index, other)
  }
}

proof fn judges_alike(draft: Draft, verse: [Line], index: Size, words: [Word]) {
  require lacks_one_line(draft, verse, index), words.size > 0
  claim sounds_apart(draft.form, verse, index, words)
    == draft.is_fresh(index, words[words.size - 1])
  claim ends_apart(verse, index, words) == draft.leaves_unused(words[words.size - 1])
}
