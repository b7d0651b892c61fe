// Steers a new line away from an old one, so that redoing a line doesn't just give it back.

import ./fitting { good_line_fits }
import ./plans { Plan, is_viable_from }
import ./rules { reads_as, syllables_before }
import ./vocabularies { Step, WordId }
import ./words { Word }

pub type Detour {
  pub readonly old_texts: [Text],

  // The points from which a line that has matched the old one so far can still end up different,
  // each as a count of words and a count of syllables.
  can_differ: Set<(Int, Int)>,
}

pub fn Detour.new(plan: Plan, old_texts: [Text]) -> Detour {
  claim never panics
  claim result.old_texts == old_texts and result.is_mapped_after(plan, 0)

  var detour = Detour { old_texts, can_differ: Set() }
  for last, text in reverse old_texts {
    invariant detour.old_texts == old_texts and detour.is_mapped_after(plan, last)
    invariant every point in detour.can_differ { point.0 > last }

    // Any pronunciation has the same links. If there's none, no new line matches this far.
    previous = plan.vocabulary.ids_of(text).first() else continue
    count = last + 1
    if count < old_texts.size { detour.can_differ.add((count, plan.form.meter.size)) }
    for at in count..plan.form.meter.size {
      invariant detour.old_texts == old_texts and detour.is_mapped_after(plan, count)
      invariant every point in detour.can_differ { point.0 >= count }
      invariant every start in count..=plan.form.meter.size {
        detour.can_differ.has((count, start))
          == ((start < at or start == plan.form.meter.size)
            and detour.can_leave(plan, previous, count, start))
      }

      if plan.choices(previous, at)
          .any(step => detour.allows(count, at, plan.vocabulary.words[step.word])) {
        detour.can_differ.add((count, at))
      }
    }
  }

  detour
}

// Leaves out the choices after `words` that lead only to the old line, unless they all do.
pub fn Detour.narrow(
  self,
  plan: Plan,
  words: [Word],
  at: Size,
  take choices: List<Step>,
) -> List<Step> {
  proved require every step in choices { step.word < plan.vocabulary.words.size }
  claim never panics
  claim result.is_empty() == (old choices).is_empty()
  claim every step in result {
    any choice in old choices { choice.word == step.word }
  }

  claim if words.size < @old_texts.size
      and @is_followed_by(words)
      and any choice in old choices { @is_way_off(plan, words.size, at, choice.word) } {
    every step in result { @is_way_off(plan, words.size, at, step.word) }
  }

  is_on_old_line = words.size < @old_texts.size
    and every i, word in words { word.text == @old_texts[i] }
  if not is_on_old_line { return choices }
  others = choices.filter(step => @allows(words.size, at, plan.vocabulary.words[step.word]))
  if others.is_empty() { choices } else { others }
}

// Whether a line whose first `count` words match the old one's can go on with `word` and differ.
fn Detour.allows(self, count: Size, at: Size, word: Word) -> Bool {
  @old_texts.get(count) != word.text or @can_differ.has((count + 1, at + word.stresses.size))
}

// The words have matched the old line so far.
pub spec fn Detour.is_followed_by(self, words: [Word]) -> Bool {
  words.size <= @old_texts.size and every i, word in words { word.text == @old_texts[i] }
}

// A line whose first `count` words match the old one's, up to syllable `at`, can end up different.
pub spec fn Detour.can_leave(self, plan: Plan, previous: WordId?, count: Int, at: Int) -> Bool {
  if at == plan.form.meter.size { return count < @old_texts.size }
  any id in 0..plan.vocabulary.words.size {
    plan.is_choice(previous, at, id) and @is_way_off(plan, count, at, id)
  }
}

pub spec fn Detour.is_way_off(self, plan: Plan, count: Int, at: Int, id: Int) -> Bool {
  word = plan.vocabulary.words.get(id) else return false
  @old_texts.get(count) != word.text
    or any point in @can_differ { point.0 == count + 1 and point.1 == at + word.stresses.size }
}

// For more than `first` matching words, the table has just the points from which a line can leave.
pub spec fn Detour.is_mapped_after(self, plan: Plan, first: Int) -> Bool {
  first >= 0 and every last in first..@old_texts.size {
    every previous, word in plan.vocabulary.words {
      if word.text == @old_texts[last] {
        every at in last + 1..=plan.form.meter.size {
          @can_differ.has((last + 1, at)) == @can_leave(plan, previous, last + 1, at)
        }
      }
    }
  }
}

// If the plan allows some other line, a detour sees that from wherever that line still matches.
pub proof fn sees_other_line(
  detour: Detour,
  plan: Plan,
  words: [Word],
  count: Int,
  previous: WordId?,
) {
  require detour.is_mapped_after(plan, 0), plan.allows(words), not reads_as(words, detour.old_texts)
  require 0 <= count <= words.size,
    count <= syllables_before(words, count),
    detour.is_followed_by(words[..count])
  require if previous is some(id) {
    count > 0 and plan.vocabulary.words.get(id) == words[count - 1]
  } else {
    count == 0
  }

  claim detour.can_leave(plan, previous, count, syllables_before(words, count))
  decreases words.size - count

  if count == words.size { return }
  at = syllables_before(words, count)
  is_viable_from(plan, words, count)
  prove syllables_before(words, count + 1) == at + words[count].stresses.size
  good_line_fits(plan.form, words, count)
  prove every id, word in plan.vocabulary.words {
    if word == words[count] { detour.is_way_off(plan, count, at, id) }
  } by {
    if detour.old_texts.get(count) == word.text {
      sees_other_line(detour, plan, words, count + 1, id)
    }
  }
}
