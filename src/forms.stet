// What the caller asks of each line. A verse's form is a list of these.

import ./fitting { fits_at }
import ./spacing { trimmed, trims_to }
import ./wishing { Wish }
import ./words { Stress, UnknownMark, Word }

// What a meter asks of one syllable.
pub table Beat | mark: Char {
  unstressed   | 'x'
  stressed     | '/'
  either       | '?'
}

// Syllables count from 0, so `:starts_at(0)` is the line's first word.
pub type Place = starts_at(Size) | last

// A word of the vocabulary that has to stand at one place. It scans and is linked like any other.
pub data FixedWord { text: Text, place: Place }

pub data LineForm {
  meter: List<Beat>,    // There's one beat for each syllable.
  rhyme: Text? = none,  // Lines that have the same label, such as "A", rhyme with each other.
  fixed: List<FixedWord> = [],
}

// Makes a line's form from a pattern that has `/` for each stressed syllable, `x` for each
// unstressed one and `?` for each that may be either. So "?????" is any five syllables. White space
// is trimmed from the label's ends, and a blank one, as from a table's empty cell, is no label.
pub fn LineForm.new(pattern: Str, rhyme: Str? = none, take fixed: List<FixedWord> = []) -> LineForm
    fails UnknownMark {
  claim if succeeds {
    if rhyme is some(label) and not label.is_blank() {
      result.rhyme is some(inner) and trims_to(label, inner)
    } else {
      result.rhyme is none
    }
  }

  meter = pattern.char_list().map(mark => {
    Beat.all.first_where(beat => beat.mark == mark) else fail UnknownMark { pattern, mark }
  })

  label = rhyme else ""
  LineForm { meter, rhyme: if label.is_blank() { none } else { trimmed(label) }, fixed }
}

// Returns the indexes of each label's lines, in the order that the labels choose: those with fixed
// words first, and then larger ones. The order decides which label gives way to which, and which is
// blamed. It doesn't decide how many sounds the verse has, since a scheme looks ahead for that.
pub fn rhyme_groups(form: [LineForm], wishes: [Wish]) -> List<List<Size>> {
  proved require wishes.size == form.size
  claim is_grouping(form, result)
  claim are_in_order(form, wishes, result)

  var by_label = Map<Text, List<Size>>()
  for index, line in form {
    invariant every i in 0..index {
      if form[i].rhyme is some(label) { by_label.has(label) }
    }

    invariant every label, group in by_label {
      group.size > 0 and lists_label(form, label, index, group)
    }

    if line.rhyme is some(label) { by_label.get_or_insert(label, []).push(index) }
  }

  var groups = by_label.values()
  groups.sort_by(group => {
    is_free = group.all(index => form[index].fixed.is_empty() and not wishes[index].fixes_words())
    (is_free, -group.size)
  })

  groups
}

// Each line with a label is in just one group.
pub spec fn is_grouping(form: [LineForm], groups: [List<Size>]) -> Bool {
  (every group in groups { is_group(form, group) })
    and groups.all_distinct(group => group.first())
    and every index in 0..form.size {
      form[index].rhyme is none or any group in groups { group.has(index) }
    }
}

// A group is all the lines with one label.
pub spec fn is_group(form: [LineForm], group: [Size]) -> Bool {
  first = group.first() else return false
  first < form.size
    and form[first].rhyme is some(label)
    and lists_label(form, label, form.size, group)
}

// The group has those of the first `count` lines that have this label, in order.
pub spec fn lists_label(form: [LineForm], label: Text, count: Int, group: [Size]) -> Bool {
  count <= form.size
    and (every index in group { index < count and form[index].rhyme == label })
    and (every index in 0..count {
      if form[index].rhyme == label { group.has(index) }
    })
    and every j in 0..group.size {
      every i in 0..j { group[i] < group[j] }
    }
}

pub proof fn groups_are_apart(form: [LineForm], groups: [List<Size>], at: Int) {
  require is_grouping(form, groups), 0 <= at < groups.size
  claim every other, group in groups {
    other == at or every index in group { not groups[at].has(index) }
  }
}

pub spec fn are_in_order(form: [LineForm], wishes: [Wish], groups: [List<Size>]) -> Bool {
  every i, first in groups {
    every j, second in groups {
      if i < j { not chooses_before(form, wishes, second, first) }
    }
  }
}

spec fn chooses_before(form: [LineForm], wishes: [Wish], group: [Size], other: [Size]) -> Bool {
  if has_fixed_word(form, wishes, group) == has_fixed_word(form, wishes, other) {
    group.size > other.size
  } else {
    has_fixed_word(form, wishes, group)
  }
}

// A kept or typed line counts as a fixed word.
spec fn has_fixed_word(form: [LineForm], wishes: [Wish], group: [Size]) -> Bool {
  any index in group {
    (form.get(index) is some(line) and line.fixed.size > 0)
      or wishes.get(index) is some(:keep(_) | :typed(_))
  }
}

// Whether a word may begin at syllable `at`, whatever its neighbors are.
internal fn LineForm.admits(self, word: Word, at: Size) -> Bool {
  claim if word.stresses.size > 0 { result == fits_at(self, word, at) }

  end = at + word.stresses.size
  end <= @meter.size
    and (every i, stress in word.stresses { suits(@meter[at + i], stress) })
    and @fixed.all(fixed => match fixed.place {
      // A word may not run over a fixed word's place, and the line may not end before it.
      :starts_at(place) if place > at => end <= place and end < @meter.size
      :starts_at(place) => place < at or word.text == fixed.text
      :last => end < @meter.size or word.text == fixed.text
    })
}

table suits(beat: Beat, stress: Stress) -> Bool {
  :either     | _           => true
  :stressed   | :stressed   => true
  :unstressed | :unstressed => true
  _           | _           => false
}
