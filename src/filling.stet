// Finds out whether a line can be filled, and says why not.

import ./forms { LineForm }
import ./plans { Plan, overlooks_nothing }
import ./rules { is_good_line }
import ./vocabularies { Vocabulary }
import ./words { Word }

// Names the line that stopped a verse. `index` counts from 0, and the message counts from 1.
pub data LineError { index: Size, reason: Reason }

pub type Reason =
  | no_syllables
  | unknown_fixed_word(Text)
  | fixed_word_past_end(Text)
  | no_words_fit
  | no_rhyme
  // Only redoing a line fails in these ways.
  | no_such_line
  | bad_kept_line
  | no_other_line

LineError is Shown {
  fn text(self) -> Text {
    problem: Text = match @reason {
      :no_syllables => "has no syllables"
      :unknown_fixed_word(text) => "has the fixed word \"{text}\", which isn't in the vocabulary"
      :fixed_word_past_end(text) => "ends before the place of its fixed word \"{text}\""
      :no_rhyme => "has no ending that lets all the lines with its label rhyme"
      :no_such_line => "isn't in both the form and the verse"
      :bad_kept_line => "can't be kept, since it doesn't fit the form or the vocabulary"
      :no_other_line => "can't be written in any other words"
      :no_words_fit => "can't be filled, since no chain of linked words fits it"
    }

    "line {@index + 1} {problem}"
  }
}

// Returns why a line can't be filled even if it needn't rhyme, or none if it can.
pub fn find_obstacle(vocabulary: Vocabulary, form: LineForm) -> Reason? {
  claim result != :no_rhyme
  claim if result is not none { is_unfillable(vocabulary, form) }

  if form.meter.is_empty() { return :no_syllables }
  for fixed in form.fixed {
    if not vocabulary.has(fixed.text) { return :unknown_fixed_word(fixed.text) }
    if fixed.place is :starts_at(place) and place >= form.meter.size {
      return :fixed_word_past_end(fixed.text)
    }
  }

  is_ending = List.filled(vocabulary.words.size, true)
  plan = Plan(vocabulary, form, is_ending)
  if plan.has_line() { return none }
  prove every words: [Word] { not is_good_line(vocabulary, form, words) } by {
    if is_good_line(vocabulary, form, words) { overlooks_nothing(plan, words) }
  }

  :no_words_fit
}

pub spec fn is_unfillable(vocabulary: Vocabulary, form: LineForm) -> Bool {
  every words: [Word] { not is_good_line(vocabulary, form, words) }
}
