// Grows a line forward, a word at a time, by the choices that its plan leaves open.

import ./chance { Fraction, pick }
import ./detours { Detour, can_leave_later, sees_other_line }
import ./fitting { fits_at, fitting_line_keeps }
import ./forms { LineForm }
import ./lines { Line }
import ./plans { Plan, ends_among, overlooks_nothing }
import ./rules { is_phrase, keeps, reads_as, spaced, syllables_before }
import ./vocabularies { Vocabulary, WordId }
import ./words { Word }

// Grows a line with one of these endings, if there is one. Given a text to avoid, it only reads as
// that if nothing else will do.
pub fn try_to_grow(
  vocabulary: Vocabulary,
  form: LineForm,
  endings: [Bool],
  draw: fn() -> Fraction,
  avoided: Str? = none,
) -> Line? {
  proved require endings.size == vocabulary.words.size
  claim if result is some(line) {
    ends_among(vocabulary, form, endings, line.words)
  } else {
    every words: [Word] { not ends_among(vocabulary, form, endings, words) }
  }

  claim if result is some(line) and avoided is some(text) and reads_as(line.words, text) {
    is_only_line(vocabulary, form, endings, text)
  }

  plan = Plan(vocabulary, form, endings)
  if plan.has_line() { return grow(plan, draw, avoided) }
  prove every words: [Word] { not ends_among(vocabulary, form, endings, words) } by {
    if ends_among(vocabulary, form, endings, words) { overlooks_nothing(plan, words) }
  }

  none
}

// Draws one number for each word, and never has to take a word back. Given a text to avoid, the
// line only reads as that if every line that the plan allows does.
pub fn grow(plan: Plan, draw: fn() -> Fraction, avoided: Str? = none) -> Line {
  require plan.has_line()
  proved require plan.can_go_on(none, 0)
  claim plan.allows(result.words)
  claim if avoided is some(old_text) and reads_as(result.words, old_text) {
    is_only_line(plan.vocabulary, plan.form, plan.is_ending, old_text)
  }

  // No line reads as the empty text, so a detour around that leaves every choice open.
  avoided_text = avoided else ""
  detour = Detour(plan, avoided_text)
  var words = List<Word>(), text = "", previous: WordId? = none, at: Size = 0
  while at < plan.form.meter.size {
    invariant at == syllables_before(words, words.size)
    invariant is_phrase(plan.vocabulary, words)

    // Each word fits where it stands, which is why the finished line scans and keeps its fixed
    // words.
    invariant every i, word in words { fits_at(plan.form, word, syllables_before(words, i)) }
    invariant if previous is some(id) {
      id < plan.vocabulary.words.size and words.last() == plan.vocabulary.words[id]
    } else {
      words.is_empty()
    }

    invariant plan.can_go_on(previous, at)

    // If the line could differ at the start, then it does by now, or still can.
    invariant text == spaced(words) and (text.is_empty() or text[text.size - 1] == ' ')
    invariant if detour.can_leave(plan, none, 0, 0) and detour.is_followed_by(text) {
      detour.can_leave(plan, previous, text.size, at)
    }

    decreases plan.form.meter.size - at

    choices = detour.narrow(text, at, plan.choices(previous, at))
    id = pick(choices, draw()).word
    word = plan.vocabulary.words[id]

    // An importer's `must terminate` needs this, since it doesn't use the vocabulary's claims.
    if word.stresses.is_empty() { panic("every word of a vocabulary has a syllable") }

    proof can_leave_later(detour, plan, text, at, id)
    words.push(word)
    text.add("{word.text} ")
    previous = id
    at += word.stresses.size
  }

  prove every fixed in plan.form.fixed { keeps(words, fixed) } by {
    fitting_line_keeps(plan.form, words, fixed)
  }

  prove every other: [Word] {
    if plan.allows(other) and not reads_as(other, avoided_text) {
      detour.can_leave(plan, none, 0, 0)
    }
  } by {
    sees_other_line(detour, plan, other, 0, none)
  }

  Line { words }
}

// No good line with one of these endings reads any other way.
pub spec fn is_only_line(
  vocabulary: Vocabulary,
  form: LineForm,
  endings: [Bool],
  text: Str,
) -> Bool {
  every words: [Word] {
    if ends_among(vocabulary, form, endings, words) { reads_as(words, text) }
  }
}
