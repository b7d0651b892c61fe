// Grows verses that scan and rhyme, from the caller's words and the links between them.

pub module

import ./src/chance
import ./src/composing { write_verse }
import ./src/filling
import ./src/forms
import ./src/lines
import ./src/redoing { redo_line }
import ./src/refusals { cannot_be_redone, has_no_verse, is_right_redo_refusal, is_right_refusal }
import ./src/rules {
  has_most_sounds, has_own_end_words_if_it_can, is_good_verse, is_redone, is_redone_apart_if_it_can,
  is_wished_verse, labels_give_way,
}
import ./src/vocabularies
import ./src/wishing { all_open, tidied }
import ./src/words

pub type Stress = words.Stress
pub type Word = words.Word
pub type UnknownMark = words.UnknownMark
pub type Link = vocabularies.Link
pub type Vocabulary = vocabularies.Vocabulary
pub type VocabularyError = vocabularies.VocabularyError
pub type Beat = forms.Beat
pub type Place = forms.Place
pub type FixedWord = forms.FixedWord
pub type LineForm = forms.LineForm
pub type Line = lines.Line
pub type Wish = wishing.Wish
pub type Fraction = chance.Fraction
pub type LineError = filling.LineError
pub type Reason = filling.Reason

// Writes a line for each line of the form, with as many different rhymes as there can be. A label
// avoids the end words that are taken if it can, and a line with no label gets one of its own, if
// the others leave one. `draw` is called once for each word, and the same numbers give the same
// verse.
pub fn compose(vocabulary: Vocabulary, form: [LineForm], draw: fn() -> Fraction) -> List<Line>
    fails LineError {
  claim if succeeds { is_good_verse(vocabulary, form, result) }
  claim if succeeds { has_most_sounds(vocabulary, form, all_open(form), result) }
  claim if succeeds { labels_give_way(vocabulary, form, all_open(form), result) }
  claim if succeeds {
    has_own_end_words_if_it_can(vocabulary, form, all_open(form), result)
  }

  claim if fails LineError(error) { is_right_refusal(vocabulary, form, all_open(form), error) }
  claim fails == has_no_verse(vocabulary, form, all_open(form))

  write_verse(vocabulary, form, form.map(_ => Wish.open), draw)
}

// Writes a verse that meets a wish for each line of the form, with as many different rhymes as the
// wishes allow. Open and replaced lines avoid other lines' end words, as they do in composing.
// `draw` is called once for each word that isn't in a kept line.
pub fn finish(
  vocabulary: Vocabulary,
  form: [LineForm],
  wishes: [Wish],
  draw: fn() -> Fraction,
) -> List<Line> fails LineError {
  claim if succeeds { is_wished_verse(vocabulary, form, tidied(wishes), result) }
  claim if succeeds { has_most_sounds(vocabulary, form, tidied(wishes), result) }
  claim if succeeds { labels_give_way(vocabulary, form, tidied(wishes), result) }
  claim if succeeds {
    has_own_end_words_if_it_can(vocabulary, form, tidied(wishes), result)
  }

  claim if fails LineError(error) { is_right_refusal(vocabulary, form, tidied(wishes), error) }
  claim fails == has_no_verse(vocabulary, form, tidied(wishes))

  write_verse(vocabulary, form, tidied(wishes), draw)
}

// Returns the verse with a line at `index` that reads differently. The lines that are kept have to
// fit the form, but the old line needn't, so its form may have changed since it was written. The
// new line avoids other labels' sounds if it can, and within that, gets an end word of its own if
// it can.
pub fn redo(
  vocabulary: Vocabulary,
  form: [LineForm],
  verse: [Line],
  index: Size,
  draw: fn() -> Fraction,
) -> List<Line> fails LineError {
  claim if succeeds { is_redone(vocabulary, form, verse, index, result) }
  claim if succeeds {
    is_redone_apart_if_it_can(vocabulary, form, verse, index, result[index].words)
  }

  claim if fails LineError(error) { is_right_redo_refusal(vocabulary, form, verse, index, error) }
  claim fails == cannot_be_redone(vocabulary, form, verse, index)

  redo_line(vocabulary, form, verse, index, draw)
}
