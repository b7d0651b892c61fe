// Steers a new line away from an old one, so that redoing a line doesn't just give it back. Lines
// are compared as text, since a word may have spaces in it.

import ./plans { Plan, is_viable_from }
import ./rules { spaced, syllables_before }
import ./vocabularies { Step, WordId }
import ./words { Word }

pub type Detour {
  pub readonly old_text: Text,  // It has a space after each word, even the last.

  // By the number of bytes of the old text that a line has matched so far: the next words after
  // which it can only match the rest, each as a syllable and a word.
  traps: List<Set<(Int, Int)>>,
}

pub fn Detour.new(plan: Plan, avoided: Str) -> Detour {
  claim never panics
  claim result.old_text == avoided + " " and result.is_mapped_from(plan, 0)

  old_text = avoided + " "
  var detour = Detour { old_text, traps: List.filled(old_text.size, Set<(Int, Int)>()) }
  for offset in reverse 0..old_text.size {
    // Each row is worked out from the later ones, which are complete.
    invariant detour.old_text == old_text and detour.is_mapped_from(plan, offset)

    detour.traps[offset] = detour.find_traps(plan, offset)
  }

  detour
}

fn Detour.find_traps(self, plan: Plan, offset: Size) -> Set<(Int, Int)> {
  require offset < @old_text.size
  claim never panics
  claim every at: Int {
    every id: Int { result.has((at, id)) == @leads_back(plan, offset, at, id) }
  }

  var traps = Set<(Int, Int)>()
  if offset > 0 and @old_text[offset - 1] != ' ' { return traps }
  ids = plan.vocabulary.words_at(@old_text, offset)
  for done, id in ids {
    word = plan.vocabulary.words[id]
    for at in 0..plan.form.meter.size {
      invariant every start: Int {
        every other: Int {
          traps.has((start, other))
            == (((any earlier in ids[..done] { earlier == other }) or (other == id and start < at))
              and @leads_back(plan, offset, start, other))
        }
      }

      if plan.is_viable(at, id)
          and @is_stuck(plan, id, offset + word.text.size + 1, at + word.stresses.size) {
        traps.add((at, id))
      }
    }
  }

  traps
}

// Whether a line that has matched `offset` bytes, up to syllable `at`, can only be the old one.
fn Detour.is_stuck(self, plan: Plan, previous: WordId, offset: Size, at: Size) -> Bool {
  require previous < plan.vocabulary.words.size, at <= plan.form.meter.size
  claim result == not @can_leave(plan, previous, offset, at)

  if at == plan.form.meter.size { return offset == @old_text.size }
  plan.choices(previous, at).all(step => @is_trap(offset, at, step.word))
}

fn Detour.is_trap(self, offset: Size, at: Size, id: WordId) -> Bool {
  claim result == @lists(offset, at, id)

  @traps.get(offset) is some(traps) and traps.has((at, id))
}

// Leaves out the choices that lead only to the old line, unless they all do. `text` is the new
// line so far, with a space after each word.
pub fn Detour.narrow(self, text: Str, at: Size, take choices: List<Step>) -> List<Step> {
  claim never panics
  claim result.is_empty() == (old choices).is_empty()
  claim every step in result {
    any choice in old choices { choice.word == step.word }
  }

  claim if @is_followed_by(text)
      and any choice in old choices { not @lists(text.size, at, choice.word) } {
    every step in result { not @lists(text.size, at, step.word) }
  }

  if not @old_text.starts_with(text) { return choices }
  others = choices.filter(step => not @is_trap(text.size, at, step.word))
  if others.is_empty() { choices } else { others }
}

// A line with this text has matched the old one so far.
pub spec fn Detour.is_followed_by(self, text: [u8]) -> Bool { appears_at(@old_text, text, 0) }

pub spec fn Detour.lists(self, offset: Int, at: Int, id: Int) -> Bool {
  0 <= offset < @traps.size and any trap in @traps[offset] { trap.0 == at and trap.1 == id }
}

// A line that has matched `offset` bytes, up to syllable `at`, can end up different.
pub spec fn Detour.can_leave(self, plan: Plan, previous: WordId?, offset: Int, at: Int) -> Bool {
  if at == plan.form.meter.size { return offset != @old_text.size }
  any id in 0..plan.vocabulary.words.size {
    plan.is_choice(previous, at, id) and not @lists(offset, at, id)
  }
}

// The word may stand at syllable `at`, is what the old text has next, and leaves no way off it.
spec fn Detour.leads_back(self, plan: Plan, offset: Int, at: Int, id: Int) -> Bool {
  if not (0 <= id < plan.vocabulary.words.size and plan.is_viable(at, id)) { return false }
  word = plan.vocabulary.words[id]
  appears_at(@old_text, word.text + " ", offset)
    and (offset == 0 or @old_text[offset - 1] == ' ')
    and not @can_leave(plan, id, offset + word.text.size + 1, at + word.stresses.size)
}

// From byte `first` on, the table has just the words that lead back to the old line.
pub spec fn Detour.is_mapped_from(self, plan: Plan, first: Int) -> Bool {
  first >= 0 and @traps.size == @old_text.size and every offset in first..@traps.size {
    every at in 0..plan.form.meter.size {
      every id in 0..plan.vocabulary.words.size {
        @lists(offset, at, id) == @leads_back(plan, offset, at, id)
      }
    }
  }
}

// If a line still matches after a word that's no trap, it can leave later.
pub proof fn can_leave_later(detour: Detour, plan: Plan, text: [u8], at: Size, id: WordId) {
  require detour.is_mapped_from(plan, 0), plan.is_viable(at, id)
  require text.is_empty() or text[text.size - 1] == ' '

  spec word = plan.vocabulary.words[id]
  claim if detour.is_followed_by(text + word.text + " ") {
    detour.is_followed_by(text)
      and (detour.lists(text.size, at, id)
        or detour.can_leave(plan, id, text.size + word.text.size + 1, at + word.stresses.size))
  }
}

// If the plan allows some other line, a detour sees that from wherever that line still matches.
pub proof fn sees_other_line(
  detour: Detour,
  plan: Plan,
  words: [Word],
  count: Int,
  previous: WordId?,
) {
  require detour.is_mapped_from(plan, 0), plan.allows(words), spaced(words) != detour.old_text
  require 0 <= count <= words.size, detour.is_followed_by(spaced(words[..count]))
  require if previous is some(id) {
    count > 0 and plan.vocabulary.words.get(id) == words[count - 1]
  } else {
    count == 0
  }

  claim detour.can_leave(
    plan,
    previous,
    spaced(words[..count]).size,
    syllables_before(words, count),
  )
  decreases words.size - count

  if count == words.size { return }
  at = syllables_before(words, count)
  offset = spaced(words[..count]).size
  is_viable_from(plan, words, count)
  prove every id, word in plan.vocabulary.words {
    if word == words[count] { not detour.leads_back(plan, offset, at, id) }
  } by {
    if appears_at(detour.old_text, word.text + " ", offset) {
      sees_other_line(detour, plan, words, count + 1, id)
    }
  }
}
