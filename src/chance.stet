// Turns the caller's random numbers into weighted choices.

import ./vocabularies { Step }

// One random number, such as `random.Rng.float` returns.
pub type Fraction = F64 where 0.0 <= it < 1.0

// Picks one of the steps. Each group gets its weight's share of the numbers, however many
// pronunciations are in it, and splits that evenly among them.
pub fn pick(steps: [Step], fraction: Fraction) -> Step {
  proved require steps.size > 0
  claim never panics
  claim any step in steps { identical(step, result) }

  // Weights are taken relative to the largest, since their plain sum could overflow.
  var largest = 0.0
  for step in steps { largest = max(largest, step.weight) }

  var total = 0.0, totals = List<F64>()
  groups = steps.chunks_by(step => step.group)
  for done, group in groups {
    invariant totals.size == groups[..done].sum(each => each.size)

    for step in group {
      total += step.weight / largest / F64(group.size)
      totals.push(total)
    }
  }

  // The last step takes every number that the others leave.
  steps[totals[..steps.size - 1].count(so_far => so_far <= fraction * total)]
}
