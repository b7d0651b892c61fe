// Grows verses that scan and rhyme, from the caller's words and the links between them.

pub module

import ./src/forms
import ./src/lines
import ./src/vocabularies
import ./src/words

pub type Stress = words.Stress
pub type Word = words.Word
pub type UnknownMark = words.UnknownMark
pub type Link = vocabularies.Link
pub type Vocabulary = vocabularies.Vocabulary
pub type VocabularyError = vocabularies.VocabularyError
pub type Beat = forms.Beat
pub type LineForm = forms.LineForm
pub type Line = lines.Line
