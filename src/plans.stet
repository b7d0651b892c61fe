// Works backward from the end of a line, to find which choices can still complete it.

import ./fitting { fits_at, fitting_line_keeps, good_line_fits }
import ./forms { LineForm }
import ./rules { is_good_line, is_phrase, keeps, syllables_before }
import ./vocabularies { Step, Vocabulary, WordId, is_linked, leads_to }
import ./words { Word }

pub type Plan {
  pub readonly vocabulary: read Vocabulary,
  pub readonly form: read LineForm,
  pub readonly is_ending: [Bool],  // By word: whether the line may end in it.
  viable: List<List<Bool>>,  // By syllable and word: whether the line can be finished from there.
}
  claim @is_ending.size == @vocabulary.words.size
  claim is_planned_from(@vocabulary, @form, @is_ending, @viable, 0)

pub fn Plan.new(vocabulary: Vocabulary, form: LineForm, is_ending: [Bool]) -> Plan {
  require is_ending.size == vocabulary.words.size
  claim never panics
  claim identical(result.vocabulary, vocabulary)
  claim result.form == form and result.is_ending == is_ending

  var viable = List.filled(form.meter.size, List<Bool>())
  for at in reverse 0..form.meter.size {
    // Each row is worked out from the later ones, which are complete.
    invariant is_planned_from(vocabulary, form, is_ending, viable, at)

    prove every end in at + 1..viable.size { viable[end].size == vocabulary.words.size }

    viable[at] = List.filled_by(vocabulary.words.size, id => {
      word = vocabulary.words[id]
      if not form.admits(word, at) { return false }
      end = at + word.stresses.size
      if end == form.meter.size { return word.can_end_line and is_ending[id] }
      prove at < end < viable.size and viable[end].size == vocabulary.words.size
      vocabulary.steps_after(id).any(step => viable[end][step.word])
    })
  }

  Plan { vocabulary, form, is_ending, viable }
}

// Returns the words that may come at syllable `at`, after `previous`, without stranding the line.
pub fn Plan.choices(self, previous: WordId?, at: Size) -> List<Step> {
  require at < @form.meter.size
  require if previous is some(id) { id < @vocabulary.words.size }
  claim never panics
  claim every step in result { step.word < @vocabulary.words.size }
  claim (result.size > 0) == @can_go_on(previous, at)
  claim every id: Int { leads_to(result, id) == @is_choice(previous, at, id) }
  claim every step in result { @is_safe_choice(previous, at, step.word) }

  @vocabulary.steps_after(previous).filter(step => @viable[at][step.word])
}

pub fn Plan.has_line(self) -> Bool {
  claim result == @can_go_on(none, 0)

  @form.meter.size > 0 and @choices(none, 0).size > 0
}

// A line that has reached syllable `at` is either complete, or has a viable next word.
pub spec fn Plan.can_go_on(self, previous: WordId?, at: Int) -> Bool {
  if at == @form.meter.size {
    previous is some(id)
      and id < @is_ending.size
      and @is_ending[id]
      and @vocabulary.words[id].can_end_line
  } else {
    0 <= at < @form.meter.size and any id in 0..@vocabulary.words.size {
      @viable[at][id] and @vocabulary.may_follow(previous, id)
    }
  }
}

pub spec fn Plan.is_choice(self, previous: WordId?, at: Int, id: Int) -> Bool {
  @vocabulary.may_follow(previous, id) and @is_viable(at, id)
}

// Whether the line can be finished if this word begins at syllable `at`.
pub fn Plan.is_viable(self, at: Int, id: Int) -> Bool {
  0 <= at < @form.meter.size and 0 <= id < @vocabulary.words.size and @viable[at][id]
}

// The word is allowed here, and the line can go on after it.
pub spec fn Plan.is_safe_choice(self, previous: WordId?, at: Int, id: WordId) -> Bool {
  @vocabulary.may_follow(previous, id)
    and fits_at(@form, @vocabulary.words[id], at)
    and @can_go_on(id, at + @vocabulary.words[id].stresses.size)
}

// From syllable `first` on, the table says exactly which words can lead to the end of the line.
spec fn is_planned_from(
  vocabulary: Vocabulary,
  form: LineForm,
  is_ending: [Bool],
  viable: [List<Bool>],
  first: Int,
) -> Bool {
  first >= 0
    and viable.size == form.meter.size
    and is_ending.size == vocabulary.words.size
    and (every at in first..viable.size { viable[at].size == vocabulary.words.size })
    and every at in first..viable.size {
      every id, word in vocabulary.words {
        end = at + word.stresses.size
        viable[at][id]
          == (fits_at(form, word, at)
            and if end == form.meter.size {
              word.can_end_line and is_ending[id]
            } else {
              any next, follower in vocabulary.words {
                viable[end][next] and is_linked(vocabulary.links, word, follower)
              }
            })
      }
    }
}

pub spec fn Plan.allows(self, words: [Word]) -> Bool {
  ends_among(@vocabulary, @form, @is_ending, words)
}

// The line is good, and has one of these endings.
pub spec fn ends_among(
  vocabulary: Vocabulary,
  form: LineForm,
  is_ending: [Bool],
  words: [Word],
) -> Bool {
  is_good_line(vocabulary, form, words)
    and any id, word in vocabulary.words { is_ending.get(id) == true and words.last() == word }
}

// A plan overlooks no line that it allows.
pub proof fn overlooks_nothing(plan: Plan, words: [Word]) {
  require plan.allows(words)
  claim plan.can_go_on(none, 0)

  is_viable_from(plan, words, 0)
}

pub proof fn is_viable_from(plan: Plan, words: [Word], i: Int) {
  require plan.allows(words), 0 <= i < words.size
  claim any id, word in plan.vocabulary.words {
    word == words[i] and plan.is_viable(syllables_before(words, i), id)
  }

  decreases words.size - i

  good_line_fits(plan.form, words, i)
  prove syllables_before(words, i + 1) == syllables_before(words, i) + words[i].stresses.size

  if i + 1 < words.size { is_viable_from(plan, words, i + 1) }
}

// If a plan says that a line can go on after `words`, then some line that it allows really exists.
pub proof fn promises_a_line(plan: Plan, words: [Word], previous: WordId?, at: Int) {
  require plan.can_go_on(previous, at), is_phrase(plan.vocabulary, words)
  require at == syllables_before(words, words.size), words.size <= at
  require every i, word in words { fits_at(plan.form, word, syllables_before(words, i)) }
  require if previous is some(id) {
    id < plan.vocabulary.words.size and words.last() == plan.vocabulary.words[id]
  } else {
    words.is_empty()
  }

  claim any line: [Word] { plan.allows(line) }
  decreases plan.form.meter.size - at

  if at == plan.form.meter.size {
    prove every fixed in plan.form.fixed { keeps(words, fixed) } by {
      fitting_line_keeps(plan.form, words, fixed)
    }

    prove plan.allows(words)
    return
  }

  prove every id, word in plan.vocabulary.words {
    if plan.viable[at][id] and plan.vocabulary.may_follow(previous, id) {
      any line: [Word] { plan.allows(line) }
    }
  } by {
    promises_a_line(plan, words + [word], id, at + word.stresses.size)
  }
}
