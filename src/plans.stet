// Works backward from the end of a line, to find which choices can still complete it.

import ./forms { LineForm }
import ./rules { scans_at }
import ./vocabularies { Step, Vocabulary, WordId, is_linked, leads_to }

pub type Plan {
  pub readonly vocabulary: read Vocabulary,
  pub readonly form: read LineForm,
  pub readonly is_ending: [Bool],  // By word: whether the line may end in it.
  viable: List<List<Bool>>,  // By syllable and word: whether the line can be finished from there.
}
  claim @is_ending.size == @vocabulary.words.size
  claim is_planned_from(@vocabulary, @form, @is_ending, @viable, 0)

pub fn Plan.new(vocabulary: Vocabulary, form: LineForm, is_ending: [Bool]) -> Plan {
  require is_ending.size == vocabulary.words.size
  claim identical(result.vocabulary, vocabulary)
  claim result.form == form and result.is_ending == is_ending

  var viable = List.filled(form.meter.size, List<Bool>())
  for at in reverse 0..form.meter.size {
    invariant is_planned_from(vocabulary, form, is_ending, viable, at)

    viable[at] = List.filled_by(vocabulary.words.size, id => {
      word = vocabulary.words[id]
      if not form.admits(word, at) { return false }
      end = at + word.stresses.size
      if end == form.meter.size { return word.can_end_line and is_ending[id] }
      vocabulary.steps_after(id).any(step => viable[end][step.word])
    })
  }

  Plan { vocabulary, form, is_ending, viable }
}

// Returns the words that may come at syllable `at`, after `previous`, without stranding the line.
pub fn Plan.choices(self, previous: WordId?, at: Size) -> List<Step> {
  @vocabulary.steps_after(previous).filter(step => @viable[at][step.word])
}

pub fn Plan.has_line(self) -> Bool {
  @form.meter.size > 0 and @vocabulary.steps_after(none).any(step => @viable[0][step.word])
}

// From syllable `first` on, the table says exactly which words can lead to the end of the line.
spec fn is_planned_from(
  vocabulary: Vocabulary,
  form: LineForm,
  is_ending: [Bool],
  viable: [List<Bool>],
  first: Int,
) -> Bool {
  first >= 0
    and viable.size == form.meter.size
    and is_ending.size == vocabulary.words.size
    and (every at in first..viable.size { viable[at].size == vocabulary.words.size })
    and every at in first..viable.size {
      every id, word in vocabulary.words {
        end = at + word.stresses.size
        viable[at][id]
          == (scans_at(form.meter, word, at)
            and if end == form.meter.size {
              word.can_end_line and is_ending[id]
            } else {
              any next, follower in vocabulary.words {
                viable[end][next] and is_linked(vocabulary.links, word, follower)
              }
            })
      }
    }
}
