// A plan judges one word at a time, and the rules judge a whole line. This shows that they agree.

import ./forms { FixedWord, LineForm }
import ./rules { keeps, scans, scans_at, syllables_before }
import ./words { Word }

// The word scans at syllable `at`, and isn't in the way of a fixed word.
pub spec fn fits_at(form: LineForm, word: Word, at: Int) -> Bool {
  end = at + word.stresses.size
  scans_at(form.meter, word, at) and every fixed in form.fixed {
    match fixed.place {
      :starts_at(place) => if at <= place and (place < end or end == form.meter.size) {
        at == place and word.text == fixed.text
      }
      :last => if end == form.meter.size { word.text == fixed.text }
    }
  }
}

// If a line is good as a whole, each of its words fits.
pub proof fn good_line_fits(form: LineForm, words: [Word], i: Int) {
  require 0 <= i < words.size, every word in words { word.stresses.size > 0 }
  require scans(form.meter, words), every fixed in form.fixed { keeps(words, fixed) }
  claim fits_at(form, words[i], syllables_before(words, i))
}

// If each word of a full line fits, no fixed word has been left out.
pub proof fn fitting_line_keeps(form: LineForm, words: [Word], fixed: FixedWord) {
  require words.size > 0, syllables_before(words, words.size) == form.meter.size
  require every i, word in words { fits_at(form, word, syllables_before(words, i)) }
  require form.fixed.has(fixed)
  claim keeps(words, fixed)

  if fixed.place is :starts_at(place) and not keeps(words, fixed) {
    prove every i in 0..words.size { syllables_before(words, i) <= place }
  }
}
