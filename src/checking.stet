// Checks a line that the caller hands back, and may have saved or edited since it was written.

import ./fitting { fits_at, fitting_line_keeps }
import ./forms { LineForm }
import ./rules { is_good_line, is_phrase, keeps, scans, syllables_before }
import ./vocabularies { Vocabulary, WordId }
import ./words { Word }

pub fn check_line(vocabulary: Vocabulary, form: LineForm, words: [Word]) -> Bool {
  claim result == is_good_line(vocabulary, form, words)

  last = words.last() else return false
  last.can_end_line and check_links(vocabulary, words) and check_form(form, words)
}

fn check_links(vocabulary: Vocabulary, words: [Word]) -> Bool {
  claim never panics
  claim result == is_phrase(vocabulary, words)

  var previous: WordId? = none
  for i, word in words {
    invariant if previous is some(id) {
      i > 0 and id < vocabulary.words.size and vocabulary.words[id] == words[i - 1]
    } else {
      i == 0
    }

    step = vocabulary.steps_after(previous)
        .first_where(each_step => vocabulary.words[each_step.word] == word)
      else return false
    previous = step.word
  }

  true
}

fn check_form(form: LineForm, words: [Word]) -> Bool {
  proved require words.size > 0, every word in words { word.stresses.size > 0 }
  claim result == (scans(form.meter, words) and every fixed in form.fixed { keeps(words, fixed) })

  var at: Size = 0
  for i, word in words {
    invariant at == syllables_before(words, i)
    invariant every j in 0..i { fits_at(form, words[j], syllables_before(words, j)) }

    if not form.admits(word, at) { return false }

    at += word.stresses.size
  }

  if at != form.meter.size { return false }
  prove every fixed in form.fixed { keeps(words, fixed) } by {
    fitting_line_keeps(form, words, fixed)
  }

  true
}
