// Grows verses that scan and rhyme, from the caller's words and the links between them.

pub module

import ./src/chance
import ./src/filling { find_obstacle, is_unfillable }
import ./src/forms
import ./src/growing { grow }
import ./src/lines
import ./src/plans { Plan }
import ./src/rules { is_good_line }
import ./src/vocabularies
import ./src/words

pub type Stress = words.Stress
pub type Word = words.Word
pub type UnknownMark = words.UnknownMark
pub type Link = vocabularies.Link
pub type Vocabulary = vocabularies.Vocabulary
pub type VocabularyError = vocabularies.VocabularyError
pub type Beat = forms.Beat
pub type Place = forms.Place
pub type FixedWord = forms.FixedWord
pub type LineForm = forms.LineForm
pub type Line = lines.Line
pub type Fraction = chance.Fraction
pub type LineError = filling.LineError
pub type Reason = filling.Reason

// Writes a line for each line of the form. `draw` is called once for each word, and the same
// numbers give the same verse.
pub fn compose(vocabulary: Vocabulary, form: [LineForm], draw: fn() -> Fraction) -> List<Line>
    fails LineError {
  claim if succeeds {
    result.size == form.size
      and every index, line in result { is_good_line(vocabulary, form[index], line.words) }
  }

  claim if fails LineError { index, .. } {
    index < form.size and is_unfillable(vocabulary, form[index])
  }

  for index, line_form in form {
    if find_obstacle(vocabulary, line_form) is some(reason) { fail LineError { index, reason } }
  }

  is_ending = List.filled(vocabulary.words.size, true)
  var verse = List<Line>()
  for line_form in form {
    plan = Plan(vocabulary, line_form, is_ending)
    if not plan.has_line() { panic("a line with no obstacle can be filled") }
    verse.push(grow(plan, draw))
  }

  verse
}
