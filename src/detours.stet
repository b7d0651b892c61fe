// Steers a new line away from an old one, so that redoing a line doesn't just give it back.

import ./plans { Plan }
import ./vocabularies { Step }
import ./words { Word }

pub type Detour {
  old_texts: [Text],

  // The points from which a line that has matched the old one so far can still end up different,
  // each as a count of words and a count of syllables.
  can_differ: Set<(Int, Int)>,
}

pub fn Detour.new(plan: Plan, old_texts: [Text]) -> Detour {
  var detour = Detour { old_texts, can_differ: Set() }
  for last, text in reverse old_texts {
    // Any pronunciation has the same links. If there's none, no new line matches this far.
    previous = plan.vocabulary.ids_of(text).first() else continue
    count = last + 1
    if count < old_texts.size { detour.can_differ.add((count, plan.form.meter.size)) }
    for at in count..plan.form.meter.size {
      if plan.choices(previous, at)
          .any(step => detour.allows(count, at, plan.vocabulary.words[step.word])) {
        detour.can_differ.add((count, at))
      }
    }
  }

  detour
}

// Leaves out the choices after `words` that lead only to the old line, unless they all do.
pub fn Detour.narrow(
  self,
  plan: Plan,
  words: [Word],
  at: Size,
  take choices: List<Step>,
) -> List<Step> {
  claim result.is_empty() == (old choices).is_empty()
  claim every step in result {
    any choice in old choices { choice.word == step.word }
  }

  is_on_old_line = words.size < @old_texts.size
    and every i, word in words { word.text == @old_texts[i] }
  if not is_on_old_line { return choices }
  others = choices.filter(step => @allows(words.size, at, plan.vocabulary.words[step.word]))
  if others.is_empty() { choices } else { others }
}

// Whether a line whose first `count` words match the old one's can go on with `word` and differ.
fn Detour.allows(self, count: Size, at: Size, word: Word) -> Bool {
  @old_texts.get(count) != word.text or @can_differ.has((count + 1, at + word.stresses.size))
}
