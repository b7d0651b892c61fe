// A verse that's partly written. Whatever is in it obeys the rules.

import ./chance { Fraction }
import ./checking { check_line }
import ./endings { leaves_rhymes, spare_endings }
import ./forms { LineForm }
import ./growing { try_to_grow }
import ./lines { Line }
import ./reaching { Endings, in_both }
import ./reading { choose_reading }
import ./rules {
  end_in_rhyme, have_different_labels, is_good_line, is_good_verse, meets, should_rhyme,
  sound_alike,
}
import ./sounds { Sound, sound_number, sound_of }
import ./vocabularies { Vocabulary }
import ./wishing { Wish }
import ./words { Word }

pub type Draft {
  pub readonly vocabulary: read Vocabulary,
  pub readonly form: [LineForm],
  pub readonly lines: List<Line?>,
}
  claim @lines.size == @form.size
  claim every i, slot in @lines {
    if slot is some(line) { is_good_line(@vocabulary, @form[i], line.words) }
  }
  claim every i in 0..@lines.size {
    every j in 0..@lines.size {
      if should_rhyme(@form, i, j) and @lines[i] is some(a) and @lines[j] is some(b) {
        end_in_rhyme(a.words, b.words)
      }
    }
  }

pub fn Draft.new(vocabulary: Vocabulary, form: [LineForm]) -> Draft {
  Draft { vocabulary, form, lines: List<Line?>.filled(form.size, none) }
}

// Writes a line that meets the wish and has one of the `own` endings. It leaves a rhyme for each of
// the `later` lines, which are given by the endings that they can reach. Every caller has to prove
// that there's such a line, so the panic is never reached.
pub fn Draft.write(
  edit self,
  index: Size,
  wish: Wish,
  own: Endings,
  later: [Endings],
  draw: fn() -> Fraction,
) {
  proved require own.size == @vocabulary.words.size
  proved require every endings in later { endings.size == @vocabulary.words.size }
  proved require any words: [Word] { @would_grant(index, wish, own, later, words) }
  claim @lines[index] is some(line) and (old self).would_grant(index, wish, own, later, line.words)
  claim every other, slot in old @lines { other == index or @lines[other] == slot }

  form = @form[index]
  written: Line? = match wish {
    :open => try_to_grow(@vocabulary, form, @allowed_endings(index, own, later), draw)
    :keep(line) => copy line
    :typed(text) =>
      choose_reading(@vocabulary, form, text, @allowed_endings(index, own, later), draw)
    :replace(line) =>
      try_to_grow(@vocabulary, form, @allowed_endings(index, own, later), draw, line.text())
  }

  // This is what rules the panic out.
  prove written is not none

  @lines[index] = written else panic("planning ahead leaves every line an ending")
}

// The draft would take the line, and it meets its wish.
pub spec fn Draft.would_grant(
  self,
  index: Size,
  wish: Wish,
  own: [Bool],
  later: [Endings],
  words: [Word],
) -> Bool {
  @would_take(index, own, later, words) and meets(wish, words)
}

// Returns those of a line's `own` endings that rhyme with its written partners, and leave a rhyme
// for the `later` ones.
pub fn Draft.allowed_endings(self, index: Size, own: Endings, later: [Endings]) -> Endings {
  proved require index < @form.size, own.size == @vocabulary.words.size
  proved require every endings in later { endings.size == @vocabulary.words.size }
  claim result.size == own.size
  claim every id, word in @vocabulary.words {
    result[id]
      == (own[id]
        and @suits_partners(index, word)
        and leaves_rhymes(@vocabulary, @open_endings(index), later, id))
  }

  partners = @partner_endings(index)
  rhymes = @vocabulary.words.map(word => partners.all(partner => word.rhymes_with(partner)))
  prove rhymes == @open_endings(index)

  spare = spare_endings(@vocabulary, rhymes, later)
  in_both(spare, own)
}

// The line is good, has one of its `own` endings, rhymes with its partners that are written, and
// leaves the `later` ones a rhyme.
pub spec fn Draft.would_take(
  self,
  index: Size,
  own: [Bool],
  later: [Endings],
  words: [Word],
) -> Bool {
  index < @form.size
    and is_good_line(@vocabulary, @form[index], words)
    and any id, word in @vocabulary.words {
      words.last() == word
        and own.get(id) == true
        and @suits_partners(index, word)
        and leaves_rhymes(@vocabulary, @open_endings(index), later, id)
    }
}

// The word rhymes with each written line that this one has to rhyme with.
pub spec fn Draft.suits_partners(self, index: Size, word: Word) -> Bool {
  every other, slot in @lines {
    if should_rhyme(@form, index, other) and slot is some(line) {
      word.rhymes_with(line.words[line.words.size - 1])
    }
  }
}

pub spec fn Draft.open_endings(self, index: Size) -> [Bool] {
  @vocabulary.words.map(word => @suits_partners(index, word))
}

// Adds a line that's already written. Returns false if it breaks a rule.
pub fn Draft.keep(edit self, index: Size, line: Line) -> Bool {
  require index < @form.size
  claim never panics
  claim result
    == (is_good_line(@vocabulary, @form[index], line.words)
      and (old self).suits_partners(index, line.words[line.words.size - 1]))
  claim if result { @lines[index] == line }
  claim every other, slot in old @lines { other == index or @lines[other] == slot }

  if not check_line(@vocabulary, @form[index], line.words) { return false }
  if not @partner_endings(index).all(partner => line.last_word().rhymes_with(partner)) {
    return false
  }

  @lines[index] = line
  true
}

// Returns the last words of the written lines that this one has to rhyme with.
fn Draft.partner_endings(self, index: Size) -> List<Word> {
  require index < @form.size
  claim never panics
  claim every other, slot in @lines {
    if should_rhyme(@form, index, other) and slot is some(line) {
      result.has(line.words[line.words.size - 1])
    }
  }

  claim every word in result {
    any other, slot in @lines {
      should_rhyme(@form, index, other) and slot is some(line) and line.words.last() == word
    }
  }

  var endings = List<Word>()
  label = @form[index].rhyme else return endings
  for other, slot in @lines {
    if other != index and slot is some(line) and @form[other].rhyme == label {
      endings.push(line.last_word())
    }
  }

  endings
}

// Leaves out the endings that have another label's sound, which would turn ABAB into AAAA.
pub fn Draft.with_fresh_sounds(self, index: Size, endings: Endings) -> Endings {
  require index < @form.size, endings.size == @vocabulary.words.size
  claim never panics
  claim result.size == endings.size
  claim every id, word in @vocabulary.words {
    result[id] == (endings[id] and @is_fresh(index, word))
  }

  label = @form[index].rhyme else return endings
  var used = Set<Sound>()
  for other, slot in @lines {
    invariant every word in @vocabulary.words {
      used.has(sound_number(@vocabulary, word))
        == any earlier in 0..other { @is_rival_sound(index, earlier, word) }
    }

    line = slot else continue
    other_label = @form[other].rhyme else continue
    if other_label != label { used.add(sound_of(@vocabulary, line.last_word())) }
  }

  List.filled_by(
    endings.size,
    id => endings[id] and not used.has(sound_of(@vocabulary, @vocabulary.words[id])),
  )
}

pub spec fn Draft.is_fresh(self, index: Int, word: Word) -> Bool {
  every other in 0..@lines.size { not @is_rival_sound(index, other, word) }
}

// Line `other` has another label, and has been written with the word's sound.
pub spec fn Draft.is_rival_sound(self, index: Int, other: Int, word: Word) -> Bool {
  have_different_labels(@form, index, other)
    and @lines[other] is some(line)
    and sound_alike(word, line.words[line.words.size - 1])
}

// Returns the words that no written line ends in, in any pronunciation.
pub fn Draft.unused_endings(self) -> Endings {
  claim never panics
  claim result.size == @vocabulary.words.size
  claim every id, word in @vocabulary.words { result[id] == @leaves_unused(word) }

  var used = Set<Text>()
  for done, slot in @lines {
    invariant every text: Text {
      used.has(text) == any earlier in 0..done {
        @lines[earlier] is some(line) and line.words[line.words.size - 1].text == text
      }
    }

    if slot is some(line) { used.add(line.last_word().text) }
  }

  @vocabulary.words.map(word => not used.has(word.text))
}

pub spec fn Draft.leaves_unused(self, word: Word) -> Bool {
  every slot in @lines {
    if slot is some(line) { line.words[line.words.size - 1].text != word.text }
  }
}

// The verse has every line that's written in the draft.
pub spec fn Draft.is_part_of(self, verse: [Line]) -> Bool {
  verse.size == @lines.size and every index, slot in @lines { slot is none or slot == verse[index] }
}

// Returns the lines, which all have to be written by now.
pub fn Draft.verse(self) -> List<Line> {
  proved require every slot in @lines { slot is not none }
  claim is_good_verse(@vocabulary, @form, result)
  claim every index, line in result { @lines[index] == line }

  @lines.map(slot => slot else panic("every line has been written"))
}
