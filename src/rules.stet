// What a good line is, in the words of SPEC.md. The claims are written in these terms, which call
// none of the code that they judge.

import ./forms { Beat, FixedWord, LineForm, are_in_order, is_grouping }
import ./lines { Line }
import ./vocabularies { Vocabulary, is_linked }
import ./wishing { Wish }
import ./words { Stress, Word }

pub spec fn is_good_verse(vocabulary: Vocabulary, form: [LineForm], verse: [Line]) -> Bool {
  verse.size == form.size
    and (every i, line in verse { is_good_line(vocabulary, form[i], line.words) })
    and every i in 0..verse.size {
      every j in 0..verse.size {
        if should_rhyme(form, i, j) { end_in_rhyme(verse[i].words, verse[j].words) }
      }
    }
}

// A good verse in which each line is as the caller wished.
pub spec fn is_wished_verse(
  vocabulary: Vocabulary,
  form: [LineForm],
  wishes: [Wish],
  verse: [Line],
) -> Bool {
  is_good_verse(vocabulary, form, verse)
    and wishes.size == verse.size
    and every i, line in verse { meets(wishes[i], line.words) }
}

pub spec fn is_wished_line(
  vocabulary: Vocabulary,
  form: LineForm,
  wish: Wish,
  words: [Word],
) -> Bool {
  is_good_line(vocabulary, form, words) and meets(wish, words)
}

pub spec fn meets(wish: Wish, words: [Word]) -> Bool {
  match wish {
    :open => true
    :keep(line) => words == line.words
    :typed(text) => reads_as(words, text)
    :replace(line) => not read_alike(words, line.words)
  }
}

// No good verse that meets the wishes has more rhyme sounds.
pub spec fn has_most_sounds(
  vocabulary: Vocabulary,
  form: [LineForm],
  wishes: [Wish],
  verse: [Line],
) -> Bool {
  every other: [Line] {
    if is_wished_verse(vocabulary, form, wishes, other) {
      sound_count(form, other) <= sound_count(form, verse)
    }
  }
}

pub spec fn sound_count(form: [LineForm], verse: [Line]) -> Int {
  opaque
  range_list(0, form.size).count(index => adds_a_sound(form, verse, index))
}

// Each sound that ends a line with a label counts once.
pub spec fn adds_a_sound(form: [LineForm], verse: [Line], index: Int) -> Bool {
  has_label(form, index) and every earlier in 0..index {
    not (has_label(form, earlier) and end_alike(verse, earlier, index))
  }
}

// Lines with different labels never end in the same sound, so ABAB isn't AAAA.
pub spec fn keeps_labels_apart(form: [LineForm], verse: [Line]) -> Bool {
  every i, first in form {
    every j, second in form {
      if first.rhyme is some(label) and second.rhyme is some(other) and label != other {
        not end_alike(verse, i, j)
      }
    }
  }
}

pub spec fn can_keep_labels_apart(
  vocabulary: Vocabulary,
  form: [LineForm],
  wishes: [Wish],
) -> Bool {
  any verse: [Line] {
    is_wished_verse(vocabulary, form, wishes, verse) and keeps_labels_apart(form, verse)
  }
}

pub spec fn has_label(form: [LineForm], index: Int) -> Bool {
  0 <= index < form.size and form[index].rhyme is not none
}

pub spec fn end_alike(verse: [Line], i: Int, j: Int) -> Bool {
  verse.get(i)?.words.last() is some(a)
    and verse.get(j)?.words.last() is some(b)
    and sound_alike(a, b)
}

// Words have one sound if they have one key, or are the same word and have no key.
pub spec fn sound_alike(a: Word, b: Word) -> Bool {
  a.rhyme_key == b.rhyme_key and (a.rhyme_key is not none or a.text == b.text)
}

// Each label has made its best choice, in an order that the labels may choose in.
pub spec fn labels_give_way(
  vocabulary: Vocabulary,
  form: [LineForm],
  wishes: [Wish],
  verse: [Line],
) -> Bool {
  any groups: [List<Size>] {
    is_grouping(form, groups)
      and are_in_order(form, wishes, groups)
      and every label in 0..groups.size {
        is_best_choice(vocabulary, form, wishes, groups, label, verse)
      }
  }
}

// Given the earlier labels' lines, and the most sounds, this label avoids their sounds if it can.
// Within that, it avoids taken words if it can.
pub spec fn is_best_choice(
  vocabulary: Vocabulary,
  form: [LineForm],
  wishes: [Wish],
  groups: [List<Size>],
  label: Int,
  verse: [Line],
) -> Bool {
  opaque
  every other: [Line] {
    if is_wished_verse(vocabulary, form, wishes, other)
        and sound_count(form, other) >= sound_count(form, verse)
        and every index, line in other {
          if chooses_earlier(groups, label, index) { verse.get(index) == line }
        } {
      if has_new_sound(groups, label, verse) == has_new_sound(groups, label, other) {
        avoids_taken_words(vocabulary, form, wishes, groups, label, verse)
          or not avoids_taken_words(vocabulary, form, wishes, groups, label, other)
      } else {
        has_new_sound(groups, label, verse)
      }
    }
  }
}

// The line at `index` is in a group that comes before this label's.
pub spec fn chooses_earlier(groups: [List<Size>], label: Int, index: Int) -> Bool {
  any earlier, group in groups {
    earlier < label and any each in group { each == index }
  }
}

pub spec fn has_new_sound(groups: [List<Size>], label: Int, verse: [Line]) -> Bool {
  groups.get(label)?.first() is some(first) and every index in 0..verse.size {
    if chooses_earlier(groups, label, index) { not end_alike(verse, first, index) }
  }
}

pub spec fn avoids_taken_words(
  vocabulary: Vocabulary,
  form: [LineForm],
  wishes: [Wish],
  groups: [List<Size>],
  label: Int,
  verse: [Line],
) -> Bool {
  groups.get(label) is some(group) and every index in group {
    if gives_way(vocabulary, form, wishes, index) and verse.get(index)?.words.last() is some(word) {
      every other, line in verse {
        // These are the two ways for a word to be taken.
        not (chooses_earlier(groups, label, other) and end_word(line.words) == word.text)
          and not (form.get(other)?.rhyme != form.get(index)?.rhyme
            and is_only_end_word(vocabulary, form, wishes, other, word.text))
      }
    }
  }
}

// The line isn't kept or typed, and can end in more than one word.
pub spec fn gives_way(
  vocabulary: Vocabulary,
  form: [LineForm],
  wishes: [Wish],
  index: Int,
) -> Bool {
  wishes.get(index) is some(:open | :replace(_)) and every word in vocabulary.words {
    not is_only_end_word(vocabulary, form, wishes, index, word.text)
  }
}

// Given its form and wish, the line can end in this word and in no other.
pub spec fn is_only_end_word(
  vocabulary: Vocabulary,
  form: [LineForm],
  wishes: [Wish],
  index: Int,
  text: Text,
) -> Bool {
  opaque
  0 <= index < min(form.size, wishes.size)
    and (any word in vocabulary.words {
      word.text == text and can_end_in(vocabulary, form[index], wishes[index], word)
    })
    and every word in vocabulary.words {
      if can_end_in(vocabulary, form[index], wishes[index], word) { word.text == text }
    }
}

// Each line that needs an end word of its own has one, if the lines with labels and the kept and
// typed lines leave any way to do that.
pub spec fn has_own_end_words_if_it_can(
  vocabulary: Vocabulary,
  form: [LineForm],
  wishes: [Wish],
  verse: [Line],
) -> Bool {
  has_own_end_words(form, wishes, verse) or every other: [Line] {
    if is_wished_verse(vocabulary, form, wishes, other) and has_own_end_words(form, wishes, other) {
      any index, line in other {
        not needs_own_end_word(form, wishes, index) and verse.get(index) != line
      }
    }
  }
}

pub spec fn has_own_end_words(form: [LineForm], wishes: [Wish], verse: [Line]) -> Bool {
  every index, line in verse {
    if needs_own_end_word(form, wishes, index) { ends_apart(verse, index, line.words) }
  }
}

// The line has no label, and the package writes it.
pub spec fn needs_own_end_word(form: [LineForm], wishes: [Wish], index: Int) -> Bool {
  0 <= index < form.size
    and form[index].rhyme is none
    and wishes.get(index) is some(:open | :replace(_))
}

// The words end in one that no line of the verse does, apart from the line at `index`.
pub spec fn ends_apart(verse: [Line], index: Int, words: [Word]) -> Bool {
  every other, line in verse { other == index or end_word(line.words) != end_word(words) }
}

pub spec fn end_word(words: [Word]) -> Text? { words.last()?.text }

// Of the lines that fit and read differently, a redone one avoids other labels' sounds if any does.
// Of those that are left, it has an end word of its own if any does.
pub spec fn is_redone_apart_if_it_can(
  vocabulary: Vocabulary,
  form: [LineForm],
  verse: [Line],
  index: Int,
  words: [Word],
) -> Bool {
  0 <= index < verse.size and every other: [Word] {
    if fits_in(vocabulary, form, verse, index, other)
        and not read_alike(other, verse[index].words) {
      if sounds_apart(form, verse, index, other) == sounds_apart(form, verse, index, words) {
        ends_apart(verse, index, words) or not ends_apart(verse, index, other)
      } else {
        sounds_apart(form, verse, index, words)
      }
    }
  }
}

// If the line at `index` has a label, the words end in a sound that no other label has.
pub spec fn sounds_apart(form: [LineForm], verse: [Line], index: Int, words: [Word]) -> Bool {
  every other, line in verse {
    if have_different_labels(form, index, other)
        and words.last() is some(a)
        and line.words.last() is some(b) {
      not sound_alike(a, b)
    }
  }
}

pub spec fn have_different_labels(form: [LineForm], i: Int, j: Int) -> Bool {
  has_label(form, i) and has_label(form, j) and form[i].rhyme != form[j].rhyme
}

// The words make a good line at `index`, which rhymes as it should with the rest of the verse.
pub spec fn fits_in(
  vocabulary: Vocabulary,
  form: [LineForm],
  verse: [Line],
  index: Int,
  words: [Word],
) -> Bool {
  0 <= index < form.size
    and is_good_line(vocabulary, form[index], words)
    and every other, line in verse {
      if should_rhyme(form, index, other) { end_in_rhyme(words, line.words) }
    }
}

// A good verse that reads differently at `index`, and has the same lines everywhere else.
pub spec fn is_redone(
  vocabulary: Vocabulary,
  form: [LineForm],
  verse: [Line],
  index: Int,
  redone: [Line],
) -> Bool {
  is_good_verse(vocabulary, form, redone)
    and redone.size == verse.size
    and 0 <= index < verse.size
    and not read_alike(redone[index].words, verse[index].words)
    and every other, line in verse { other == index or redone[other] == line }
}

pub spec fn should_rhyme(form: [LineForm], i: Int, j: Int) -> Bool {
  i != j and form.get(i)?.rhyme is some(label) and form.get(j)?.rhyme == label
}

// The lines end in different words with the same rhyme key.
pub spec fn end_in_rhyme(a: [Word], b: [Word]) -> Bool {
  a.last() is some(first)
    and b.last() is some(second)
    and first.text != second.text
    and first.rhyme_key is some(key)
    and second.rhyme_key == key
}

// The line has to rhyme, and is the first of its label that can't rhyme with those before it.
pub spec fn is_rhymeless(
  vocabulary: Vocabulary,
  form: [LineForm],
  wishes: [Wish],
  index: Int,
) -> Bool {
  form.get(index)?.rhyme is some(label)
    and (any other in 0..form.size { should_rhyme(form, index, other) })
    and can_rhyme_before(vocabulary, form, wishes, label, index)
    and not can_rhyme_before(vocabulary, form, wishes, label, index + 1)
}

// Those of the first `count` lines that have this label can all be written so that they rhyme.
pub spec fn can_rhyme_before(
  vocabulary: Vocabulary,
  form: [LineForm],
  wishes: [Wish],
  label: Text,
  count: Int,
) -> Bool {
  any endings: [Word] {
    endings.size == count and rhyme_by_label(vocabulary, form, wishes, label, endings)
  }
}

// Each line with this label can end in its word, and those are different words with one rhyme key.
pub spec fn rhyme_by_label(
  vocabulary: Vocabulary,
  form: [LineForm],
  wishes: [Wish],
  label: Text,
  endings: [Word],
) -> Bool {
  endings.size <= form.size and wishes.size == form.size and every i, word in endings {
    if form[i].rhyme == label {
      can_end_in(vocabulary, form[i], wishes[i], word)
        and word.rhyme_key is not none
        and every j, other in endings {
          if j != i and form[j].rhyme == label {
            other.text != word.text and other.rhyme_key == word.rhyme_key
          }
        }
    }
  }
}

// The lines look the same on the page, however they're said or divided into words.
pub spec fn read_alike(a: [Word], b: [Word]) -> Bool { printed(a) == printed(b) }

pub spec fn printed(words: [Word]) -> [u8] { words.map(word => word.text).join(" ") }

// The words' text, with a space after each.
pub spec fn spaced(words: [Word]) -> [u8] {
  claim if words.size > 0 { result == printed(words) + " " }
  claim result.size >= words.size

  last = words.last() else return []
  spaced(words[..words.size - 1]) + last.text + " "
}

pub spec fn reads_as(words: [Word], text: Str) -> Bool { printed(words) == text }

pub spec fn is_good_line(vocabulary: Vocabulary, form: LineForm, words: [Word]) -> Bool {
  words.size > 0
    and is_phrase(vocabulary, words)
    and words[words.size - 1].can_end_line
    and scans(form.meter, words)
    and every fixed in form.fixed { keeps(words, fixed) }
}

// Some good line that meets the wish ends in this word.
pub spec fn can_end_in(vocabulary: Vocabulary, form: LineForm, wish: Wish, word: Word) -> Bool {
  any words: [Word] {
    is_wished_line(vocabulary, form, wish, words) and words.last() == word
  }
}

// Every word is the caller's, the first may start a line, and every neighboring pair is a link.
pub spec fn is_phrase(vocabulary: Vocabulary, words: [Word]) -> Bool {
  are_known(vocabulary, words)
    and (words.size == 0 or words[0].can_start_line)
    and every i in 1..words.size { is_linked(vocabulary.links, words[i - 1], words[i]) }
}

pub spec fn are_known(vocabulary: Vocabulary, words: [Word]) -> Bool {
  every word in words { vocabulary.words.has(word) }
}

// The words have exactly the syllables and stresses that the meter asks for.
pub spec fn scans(meter: [Beat], words: [Word]) -> Bool {
  syllables_before(words, words.size) == meter.size
    and every i, word in words { scans_at(meter, word, syllables_before(words, i)) }
}

pub spec fn scans_at(meter: [Beat], word: Word, at: Int) -> Bool {
  0 <= at <= meter.size - word.stresses.size
    and every i, stress in word.stresses { not clashes(meter[at + i], stress) }
}

spec fn clashes(beat: Beat, stress: Stress) -> Bool {
  (beat is :stressed and stress is :unstressed) or (beat is :unstressed and stress is :stressed)
}

// The fixed word stands where it was put.
pub spec fn keeps(words: [Word], fixed: FixedWord) -> Bool {
  match fixed.place {
    :starts_at(place) => any i, word in words {
      word.text == fixed.text and syllables_before(words, i) == place
    }
    :last => words.size > 0 and words[words.size - 1].text == fixed.text
  }
}

// The number of syllables in the first `count` words.
pub spec fn syllables_before(words: [Word], count: Int) -> Int {
  require 0 <= count <= words.size

  words[..count].sum(word => word.stresses.size)
}
