// Grows a line forward, a word at a time, by the choices that its plan leaves open.

import ./chance { Fraction, pick }
import ./detours { Detour }
import ./fitting { fits_at, fitting_line_keeps }
import ./lines { Line }
import ./plans { Plan }
import ./rules { is_good_line, is_phrase, keeps, syllables_before }
import ./vocabularies { WordId }
import ./words { Word }

// Draws one number for each word, and never has to take a word back. The line has the
// words of `avoided` only if the plan allows no others.
pub fn grow(plan: Plan, draw: fn() -> Fraction, avoided: [Text] = []) -> Line {
  require plan.has_line()
  proved require plan.can_go_on(none, 0)
  claim is_good_line(plan.vocabulary, plan.form, result.words)
  claim any id, word in plan.vocabulary.words { plan.is_ending[id] and result.words.last() == word }

  detour = Detour(plan, avoided)
  var words = List<Word>(), previous: WordId? = none, at: Size = 0
  while at < plan.form.meter.size {
    invariant at == syllables_before(words, words.size)
    invariant is_phrase(plan.vocabulary, words)

    // Each word fits where it stands, which is why the finished line scans and keeps its fixed
    // words.
    invariant every i, word in words { fits_at(plan.form, word, syllables_before(words, i)) }
    invariant if previous is some(id) {
      id < plan.vocabulary.words.size and words.last() == plan.vocabulary.words[id]
    } else {
      words.is_empty()
    }

    invariant plan.can_go_on(previous, at)
    decreases plan.form.meter.size - at

    choices = detour.narrow(plan, words, at, plan.choices(previous, at))
    id = pick(choices, draw()).word
    word = plan.vocabulary.words[id]
    words.push(word)
    previous = id
    at += word.stresses.size
  }

  prove every fixed in plan.form.fixed { keeps(words, fixed) } by {
    fitting_line_keeps(plan.form, words, fixed)
  }

  Line { words }
}
