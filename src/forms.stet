// What the caller asks of each line. A verse's form is a list of these.

import ./fitting { fits_at }
import ./words { Stress, UnknownMark, Word }

// What a meter asks of one syllable.
pub table Beat | mark: Char {
  unstressed   | 'x'
  stressed     | '/'
  either       | '?'
}

// Syllables count from 0, so `:starts_at(0)` is the line's first word.
pub type Place = starts_at(Size) | last

// A word of the vocabulary that has to stand at one place. It scans and is linked like any other.
pub data FixedWord { text: Text, place: Place }

pub data LineForm {
  meter: List<Beat>,    // There's one beat for each syllable.
  rhyme: Text? = none,  // Lines that have the same label, such as "A", rhyme with each other.
  fixed: List<FixedWord> = [],
}

// Makes a line's form from a pattern that has `/` for each stressed syllable, `x` for each
// unstressed one and `?` for each that may be either. So "?????" is any five syllables.
pub fn LineForm.new(pattern: Str, rhyme: Str? = none, take fixed: List<FixedWord> = []) -> LineForm
    fails UnknownMark {
  meter = pattern.char_list().map(mark => {
    Beat.all.first_where(beat => beat.mark == mark) else fail UnknownMark { pattern, mark }
  })

  LineForm { meter, rhyme, fixed }
}

// Returns the indexes of the lines, with those that share a label together. Groups with fixed words
// come first, and then larger ones, so that others don't take the few rhyme keys that they can use.
pub fn rhyme_groups(form: [LineForm]) -> List<List<Size>> {
  var by_label = Map<Text, List<Size>>(), groups = List<List<Size>>()
  for index, line in form {
    if line.rhyme is some(label) {
      by_label.get_or_insert(label, []).push(index)
    } else {
      groups.push([index])
    }
  }

  groups.append(by_label.values())
  groups.sort_by(group => (group.all(index => form[index].fixed.is_empty()), -group.size))
  groups
}

// Whether a word may begin at syllable `at`, whatever its neighbors are.
internal fn LineForm.admits(self, word: Word, at: Size) -> Bool {
  claim if word.stresses.size > 0 { result == fits_at(self, word, at) }

  end = at + word.stresses.size
  end <= @meter.size
    and (every i, stress in word.stresses { suits(@meter[at + i], stress) })
    and @fixed.all(fixed => match fixed.place {
      // A word may not run over a fixed word's place, and the line may not end before it.
      :starts_at(place) if place > at => end <= place and end < @meter.size
      :starts_at(place) => place < at or word.text == fixed.text
      :last => end < @meter.size or word.text == fixed.text
    })
}

table suits(beat: Beat, stress: Stress) -> Bool {
  :either     | _           => true
  :stressed   | :stressed   => true
  :unstressed | :unstressed => true
  _           | _           => false
}
