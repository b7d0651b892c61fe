// Finds out whether a line can be filled, and says why not.

import ./forms { LineForm }
import ./plans { Plan, overlooks_nothing, promises_a_line }
import ./reaching { any_ending }
import ./rules { is_good_line }
import ./spacing { with_spaces_shown }
import ./vocabularies { Vocabulary }
import ./words { Word }

// Names the line that stopped a verse. `index` counts from 0, and the message counts from 1.
pub data LineError { index: Size, reason: Reason }

pub type Reason =
  | no_syllables
  | unknown_fixed_word(Text)
  | fixed_word_past_end(Text)
  | no_words_fit
  | no_rhyme
  // Only redoing a line and finishing a verse fail in these ways.
  | no_such_line
  | bad_kept_line
  | no_other_line
  // Only a typed line fails in these ways.
  | unknown_typed_words(Text)
  | typed_line_does_not_scan
  | typed_line_breaks_rule

LineError is Shown {
  fn text(self) -> Text {
    problem: Text = match @reason {
      :no_syllables => "has no syllables"
      :unknown_fixed_word(text) => "has the fixed word \"{text}\", which isn't in the vocabulary"
      :fixed_word_past_end(text) => "ends before the place of its fixed word \"{text}\""
      :no_rhyme => "has no ending that lets all the lines with its label rhyme"
      :no_such_line => "isn't in both the form and the verse"
      :bad_kept_line => "can't be kept, since it doesn't fit the form or the vocabulary"
      :no_other_line => "can't be written in any other words"
      :no_words_fit => "can't be filled, since no chain of linked words fits it"
      :unknown_typed_words(rest) =>
        "can't be divided into the vocabulary's words, at \"{with_spaces_shown(rest)}\""
      :typed_line_does_not_scan => "doesn't have the syllables and stresses of its form"
      :typed_line_breaks_rule => "scans, but breaks a rule on links, fixed words, starts or ends"
    }

    "line {@index + 1} {problem}"
  }
}

// Returns why a line can't be filled even if it needn't rhyme, or none if it can.
pub fn find_obstacle(vocabulary: Vocabulary, form: LineForm) -> Reason? {
  claim (result is not none) == is_unfillable(vocabulary, form)
  claim if result is some(reason) { is_obstacle(vocabulary, form, reason) }

  if form.meter.is_empty() { return :no_syllables }
  for fixed in form.fixed {
    if not vocabulary.has(fixed.text) { return :unknown_fixed_word(fixed.text) }
    if fixed.place is :starts_at(place) and place >= form.meter.size {
      return :fixed_word_past_end(fixed.text)
    }
  }

  is_ending = any_ending(vocabulary)
  plan = Plan(vocabulary, form, is_ending)
  if plan.has_line() {
    proof promises_a_line(plan, [], none, 0)
    return none
  }

  prove every words: [Word] { not is_good_line(vocabulary, form, words) } by {
    if is_good_line(vocabulary, form, words) { overlooks_nothing(plan, words) }
  }

  :no_words_fit
}

pub spec fn is_unfillable(vocabulary: Vocabulary, form: LineForm) -> Bool {
  every words: [Word] { not is_good_line(vocabulary, form, words) }
}

// Nothing can fill the line, and what the reason says of it is true.
pub spec fn is_obstacle(vocabulary: Vocabulary, form: LineForm, reason: Reason) -> Bool {
  is_unfillable(vocabulary, form) and match reason {
    :no_syllables => form.meter.is_empty()
    :unknown_fixed_word(text) => (any fixed in form.fixed { fixed.text == text })
      and every word in vocabulary.words { word.text != text }
    :fixed_word_past_end(text) => any fixed in form.fixed {
      fixed.text == text and fixed.place is :starts_at(place) and place >= form.meter.size
    }
    :no_words_fit => true
    else => false
  }
}
