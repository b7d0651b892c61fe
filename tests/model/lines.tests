// A slow model, written from SPEC.md, that tries every line and every way of rhyming. The model's
// files use the package's data types, and none of its functions.

import verses { Beat, FixedWord, Line, LineForm, Link, Reason, Stress, Wish, Word }

// A line with no wish is open. Typed texts are trimmed, and not blank.
pub data World {
  words: List<Word>,
  links: List<Link>,
  form: List<LineForm>,
  wishes: List<Wish> = [],
}

// Every good line for one line of the form that meets its wish, whether or not it rhymes.
pub fn World.lines_for(self, index: Size) -> List<Line> {
  @good_lines(index).filter(line => match @wishes.get(index) else Wish.open {
    :open => true
    :keep(kept) => line == kept
    :typed(text) => text_of(line) == text
    :replace(replaced) => text_of(line) != text_of(replaced)
  })
}

pub fn World.good_lines(self, index: Size) -> List<Line> {
  form = @form[index]
  if form.meter.is_empty() { return [] }
  @chains([], form.meter.size).filter(words => is_good(form, words)).map(words => Line { words })
}

// Every way to add exactly `left` syllables of linked words.
fn World.chains(self, so_far: List<Word>, left: Int) -> List<List<Word>> {
  if left < 0 { return [] }
  if left == 0 { return [so_far] }
  @words
    .filter(
      word => so_far.is_empty()
        or @links.any(link => link.from == so_far[so_far.size - 1].text and link.to == word.text)
    )
    .flat_map(word => @chains(so_far + [word], left - word.stresses.size))
}

fn is_good(form: LineForm, words: [Word]) -> Bool {
  var stresses = List<Stress>(), places = List<FixedWord>()
  for word in words {
    places.push(FixedWord { text: word.text, place: :starts_at(stresses.size) })
    stresses.extend(word.stresses)
  }

  last = words[words.size - 1]
  places.push(FixedWord { text: last.text, place: :last })
  words[0].can_start_line
    and last.can_end_line
    and form.fixed.all(fixed => places.has(fixed))
    and has_meter(form.meter, words)
}

fn has_meter(meter: [Beat], words: [Word]) -> Bool {
  stresses = words.flat_map(word => word.stresses)
  stresses.size == meter.size
    and every at, beat in meter { beat is :either or beat.name == stresses[at].name }
}

// Whether this is the right reason for a line whose wish can't be met.
pub fn World.explains(self, index: Size, reason: Reason) -> Bool {
  match @wishes.get(index) else Wish.open {
    :keep(_) => reason is :bad_kept_line
    :typed(text) => reason == @fault_of_typed(@form[index].meter, text)
    :replace(_) if @good_lines(index).size > 0 => reason is :no_other_line
    :open | :replace(_) => @explains_unfilled(index, reason)
  }
}

fn World.fault_of_typed(self, meter: [Beat], text: Str) -> Reason {
  divisions = @divisions(text)
  if divisions.any(words => has_meter(meter, words)) { return :typed_line_breaks_rule }
  if divisions.size > 0 { return :typed_line_does_not_scan }
  for at in reverse 0..text.size {
    if text[at] == ' ' and @divisions(text[..at]).size > 0 {
      return :unknown_typed_words(text[at + 1..])
    }
  }

  :unknown_typed_words(text)
}

// Every way to divide a text into words and say them, linked or not.
fn World.divisions(self, text: Str) -> List<List<Word>> {
  @words.flat_map(word => {
    first: List<Word> = [word]
    var found = List<List<Word>>()
    if text == word.text { found.push(first) }
    if text.strip_prefix("{word.text} ") is some(rest) {
      found.append(@divisions(rest).map(others => first + others))
    }

    found
  })
}

// Whether this is a true reason why a line can't be filled.
fn World.explains_unfilled(self, index: Size, reason: Reason) -> Bool {
  form = @form[index]
  match reason {
    :no_syllables => form.meter.is_empty()
    :unknown_fixed_word(text) =>
      form.fixed.any(fixed => fixed.text == text) and @words.all(word => word.text != text)
    :fixed_word_past_end(text) => form.fixed.any(
      fixed => fixed.text == text and fixed.place is :starts_at(at) and at >= form.meter.size
    )
    :no_words_fit => @good_lines(index).is_empty()
    else => false
  }
}

// Whether a line's last word rhymes as it should with those of some other lines.
pub fn World.rhymes(self, index: Size, ending: Word, others: [(Size, Word)]) -> Bool {
  others.all(((other, word)) => {
    if other == index or @form[index].rhyme is none or @form[index].rhyme != @form[other].rhyme {
      return true
    }

    word.text != ending.text and word.rhyme_key is not none and word.rhyme_key == ending.rhyme_key
  })
}

// Whether all of these lines can be written, without ending in any of the `barred` sounds.
pub fn World.can_write(self, indexes: [Size], barred: [Sound] = []) -> Bool {
  options = indexes.map(index => {
    (index, Set.of(@lines_for(index).map(ending_of).filter(word => not barred.has(sound_of(word)))))
  })

  @can_choose(options, [])
}

fn World.can_choose(self, options: [(Size, Set<Word>)], chosen: List<(Size, Word)>) -> Bool {
  (index, endings) = options.first() else return true
  endings.any(ending => {
    @rhymes(index, ending, chosen) and @can_choose(options[1..], chosen + [(index, ending)])
  })
}

// An end word with no key is one sound, whichever way it's said.
pub type Sound = key(Text) | word(Text)

pub fn sound_of(ending: Word) -> Sound {
  if ending.rhyme_key is some(key) { :key(key) } else { :word(ending.text) }
}

pub fn World.lines_labeled(self, label: Text) -> List<Size> {
  List.filled_by(@form.size, index => Size(index)).filter(index => @form[index].rhyme == label)
}

// Whether the lines of one label choose their key before those of another.
pub fn World.chooses_before(self, label: Text, other: Text) -> Bool {
  (ours, theirs) = (@lines_labeled(label), @lines_labeled(other))
  if @has_fixed_word(ours) != @has_fixed_word(theirs) { return @has_fixed_word(ours) }
  if ours.size != theirs.size { return ours.size > theirs.size }
  ours[0] < theirs[0]
}

fn World.has_fixed_word(self, indexes: [Size]) -> Bool {
  indexes.any(
    index => @form[index].fixed.size > 0 or @wishes.get(index) is some(:keep(_) | :typed(_))
  )
}

// The sounds that a verse's lines end in, for the labels that `is_counted` picks.
pub fn World.sounds_of(self, verse: [Line], is_counted: fn(Text) -> Bool) -> List<Sound> {
  endings_of(verse).filter_map(((index, word)) => {
    if @form[index].rhyme is some(label) and is_counted(label) { sound_of(word) } else { none }
  })
}

pub fn ending_of(line: Line) -> Word { line.words[line.words.size - 1] }

// A line that has been edited may have no words, and so no ending.
pub fn endings_of(verse: [Line]) -> List<(Size, Word)> {
  List
    .filled_by(verse.size, index => Size(index))
    .filter_map(index => (index, try verse[index].words.last()))
}

pub fn World.accepts(self, verse: [Line]) -> Bool {
  verse.size == @form.size
    and (every index, line in verse { @lines_for(index).has(line) })
    and every index, line in verse { @rhymes(index, ending_of(line), endings_of(verse)) }
}

// Every good line that rhymes with the rest of the verse, and reads differently than it does there.
pub fn World.other_lines(self, verse: [Line], index: Size) -> List<Line> {
  @rhyming_lines(verse, index).filter(line => text_of(line) != text_of(verse[index]))
}

pub fn text_of(line: Line) -> Text { line.words.map(word => word.text).join(" ") }

// Every good line that rhymes with the rest of the verse.
pub fn World.rhyming_lines(self, verse: [Line], index: Size) -> List<Line> {
  @lines_for(index).filter(line => @rhymes(index, ending_of(line), endings_of(verse)))
}
