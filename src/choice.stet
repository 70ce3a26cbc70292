// Chooses the schedule to recommend.
import ./ratio { is_at_most }
import ./run { Outcome }

// Returns the position of the least laborious schedule that passes. Of those with equal labor, it's
// the one with the lowest peak, and then the first.
pub fn least_laborious(outcomes: [Outcome]) -> Size? {
  claim (result is not none) == outcomes.any(outcome => outcome.passes)
  claim if result is some(chosen) { chosen < outcomes.size and outcomes[chosen].passes }
  claim if result is some(chosen) {
    every other in outcomes {
      if other.passes { is_at_most(outcomes[chosen].minutes, other.minutes) }
    }
  }

  var best: Size? = none
  for index, outcome in outcomes {
    invariant (best is not none) == outcomes[..index].any(each => each.passes)
    invariant if best is some(chosen) {
      chosen < index and outcomes[chosen].passes and every other in outcomes[..index] {
        if other.passes { is_at_most(outcomes[chosen].minutes, other.minutes) }
      }
    }

    if not outcome.passes { continue }
    if best is some(chosen) and not is_better(outcome, outcomes[chosen]) { continue }
    best = index
  }

  best
}

fn is_better(outcome: Outcome, rival: Outcome) -> Bool {
  order = outcome.minutes.compare(rival.minutes)
  order < 0 or (order == 0 and outcome.peak.compare(rival.peak) < 0)
}
