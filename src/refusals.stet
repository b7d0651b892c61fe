// When a refusal is right, in the words of README.md. Like the rules, these call none of the code
// that they judge.

import ./filling { LineError, is_obstacle, is_unfillable }
import ./forms { LineForm }
import ./lines { Line }
import ./rules { can_end_in, is_good_verse, is_rhymeless, rhyme_by_label, should_rhyme }
import ./vocabularies { Vocabulary }

// The first line that can't be filled is named. Rhymes are only blamed if there's no such line.
pub spec fn is_right_refusal(vocabulary: Vocabulary, form: [LineForm], error: LineError) -> Bool {
  if error.index >= form.size { return false }
  if error.reason is :no_rhyme {
    can_fill_each(vocabulary, form) and is_rhymeless(vocabulary, form, error.index)
  } else {
    can_fill_each(vocabulary, form[..error.index])
      and is_obstacle(vocabulary, form[error.index], error.reason)
  }
}

pub spec fn can_fill_each(vocabulary: Vocabulary, form: [LineForm]) -> Bool {
  every line_form in form { not is_unfillable(vocabulary, line_form) }
}

pub spec fn has_no_verse(vocabulary: Vocabulary, form: [LineForm]) -> Bool {
  every verse: [Line] { not is_good_verse(vocabulary, form, verse) }
}

pub proof fn rhymeless_line_stops_the_verse(vocabulary: Vocabulary, form: [LineForm], index: Size) {
  require is_rhymeless(vocabulary, form, index)
  claim has_no_verse(vocabulary, form)

  label = form[index].rhyme else return
  prove every verse: [Line] { not is_good_verse(vocabulary, form, verse) } by {
    if is_good_verse(vocabulary, form, verse) {
      endings = verse[..index + 1].map(line => line.words[line.words.size - 1])
      prove every i, word in endings { can_end_in(vocabulary, form[i], word) }
      prove every i, word in endings {
        if form[i].rhyme == label { word.rhyme_key is not none }
      }

      prove rhyme_by_label(vocabulary, form, label, endings)
    }
  }
}
