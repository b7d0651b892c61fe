// This file is only here for its proofs. A function that takes a closure is proved for the calls
// that the package makes, so these calls cover every vocabulary, form and sequence of numbers.

import bytes
import json
import ./src/counting { most_sounds_keep_labels_apart }
import ./src/refusals { cannot_be_redone, has_no_verse, is_right_redo_refusal, is_right_refusal }
import ./src/rules {
  can_keep_labels_apart, has_most_sounds, has_own_end_words_if_it_can, is_good_verse, is_redone,
  is_redone_apart_if_it_can, is_wished_verse, keeps_labels_apart, labels_give_way,
}
import ./src/wishing { all_open, tidied }
import ./verses { Fraction, Line, LineError, LineForm, Vocabulary, Wish, compose, finish, redo }

// The proofs know nothing of its answers but their range. A list of numbers wouldn't do, since a
// call that kept on drawing would end when the list ran out.
pub port Numbers {
  next() -> Fraction
}

pub fn compose_with(vocabulary: Vocabulary, form: [LineForm]) -> List<Line> fails LineError {
  claim if succeeds { is_good_verse(vocabulary, form, result) }
  claim if succeeds { has_most_sounds(vocabulary, form, all_open(form), result) }
  claim if succeeds { labels_give_way(vocabulary, form, all_open(form), result) }
  claim if succeeds {
    has_own_end_words_if_it_can(vocabulary, form, all_open(form), result)
  }

  claim if can_keep_labels_apart(vocabulary, form, all_open(form)) {
    succeeds and keeps_labels_apart(form, result)
  }

  claim if fails LineError(error) { is_right_refusal(vocabulary, form, all_open(form), error) }
  claim fails == has_no_verse(vocabulary, form, all_open(form))
  claim never panics
  claim terminates

  // A verse with no labels never ends two lines in the same word, unless every verse would.
  claim if succeeds and form.all(line => line.rhyme is none) and repeats_an_end_word(result) {
    every other: [Line] {
      if is_good_verse(vocabulary, form, other) { repeats_an_end_word(other) }
    }
  }

  verse = compose(vocabulary, form, () => Numbers.next())
  proof most_sounds_keep_labels_apart(vocabulary, form, all_open(form), verse)
  verse
}

spec fn repeats_an_end_word(verse: [Line]) -> Bool {
  any i, line in verse {
    any j, other in verse {
      i != j and line.words.last()?.text == other.words.last()?.text
    }
  }
}

pub fn finish_with(vocabulary: Vocabulary, form: [LineForm], wishes: [Wish]) -> List<Line>
    fails LineError {
  claim if succeeds { is_wished_verse(vocabulary, form, tidied(wishes), result) }
  claim if succeeds { has_most_sounds(vocabulary, form, tidied(wishes), result) }
  claim if succeeds { labels_give_way(vocabulary, form, tidied(wishes), result) }
  claim if succeeds {
    has_own_end_words_if_it_can(vocabulary, form, tidied(wishes), result)
  }

  claim if can_keep_labels_apart(vocabulary, form, tidied(wishes)) {
    succeeds and keeps_labels_apart(form, result)
  }

  claim if fails LineError(error) { is_right_refusal(vocabulary, form, tidied(wishes), error) }
  claim fails == has_no_verse(vocabulary, form, tidied(wishes))
  claim never panics
  claim terminates

  // A writer never loses a line that they kept, or gets back one that they threw out.
  claim if succeeds {
    every index, wish in wishes {
      (if wish is :keep(line) { result[index] == line })
        and if wish is :replace(line) { result[index] != line }
    }
  }

  verse = finish(vocabulary, form, wishes, () => Numbers.next())
  proof most_sounds_keep_labels_apart(vocabulary, form, tidied(wishes), verse)
  verse
}

pub fn redo_with(vocabulary: Vocabulary, form: [LineForm], verse: [Line], index: Size) -> List<Line>
    fails LineError {
  claim if succeeds { is_redone(vocabulary, form, verse, index, result) }
  claim if succeeds {
    is_redone_apart_if_it_can(vocabulary, form, verse, index, result[index].words)
  }

  claim if fails LineError(error) { is_right_redo_refusal(vocabulary, form, verse, index, error) }
  claim fails == cannot_be_redone(vocabulary, form, verse, index)
  claim never panics
  claim terminates

  redo(vocabulary, form, verse, index, () => Numbers.next())
}

pub proof fn saved_verse_reads_back(verse: List<Line>) {
  claim json.try_decode<List<Line>>(json.encode(verse)) == verse
  claim bytes.try_decode<List<Line>>(bytes.encode(verse)) == verse
}

pub proof fn saved_wishes_read_back(wishes: List<Wish>) {
  claim json.try_decode<List<Wish>>(json.encode(wishes)) == wishes
  claim bytes.try_decode<List<Wish>>(bytes.encode(wishes)) == wishes
}
