// Chooses the schedule to recommend.
import ./ratio { is_at_most }
import ./rules { has_lower_peak, is_least_laborious, passes, wins_every_tie }
import ./run { Outcome, assess }
import ./study { Schedule, Study }
import ./survival { Survival }

pub data Comparison {
  outcomes: List<Outcome>,  // of each of the study's schedules
  chosen: Size?,
}

pub fn compare_schedules(study: Study) -> Comparison {
  claim result.outcomes.size == study.schedules.size
  claim every index, schedule in study.schedules {
    result.outcomes[index].is_true_of(study, schedule)
  }

  // The schedule that's chosen passes, and none that passes takes less labor.
  claim if result.chosen is some(index) { is_least_laborious(study, index) }

  // Equal labor goes to the lower peak, and then to the first.
  claim if result.chosen is some(index) { wins_every_tie(study, index) }

  // One is chosen if any passes.
  claim if result.chosen is none {
    every schedule in study.schedules { not passes(study, schedule) }
  }

  survival = Survival(study)
  outcomes = study.schedules.map(schedule => assess(study, survival, schedule))
  chosen = least_laborious(outcomes)
  prove every a in 0..outcomes.size {
    every b in 0..outcomes.size {
      has_lower_peak(study, study.schedules[a], study.schedules[b])
        == not is_at_most(outcomes[b].peak, outcomes[a].peak)
    }
  } by {
    peaks_compare(study, study.schedules[a], outcomes[a], study.schedules[b], outcomes[b])
  }

  Comparison { outcomes, chosen }
}

proof fn peaks_compare(
  study: Study,
  schedule: Schedule,
  outcome: Outcome,
  other: Schedule,
  rival: Outcome,
) {
  require outcome.is_true_of(study, schedule), rival.is_true_of(study, other)
  claim has_lower_peak(study, schedule, other) == not is_at_most(rival.peak, outcome.peak)
}

// Returns the position of the least laborious schedule that passes. Of those with equal labor, it's
// the one with the lowest peak, and then the first.
fn least_laborious(outcomes: [Outcome]) -> Size? {
  claim (result is not none) == outcomes.any(outcome => outcome.passes)
  claim if result is some(chosen) { chosen < outcomes.size and outcomes[chosen].passes }
  claim if result is some(chosen) {
    every other in outcomes {
      if other.passes { is_at_most(outcomes[chosen].minutes, other.minutes) }
    }
  }

  claim if result is some(chosen) {
    every index, other in outcomes {
      if other.passes { wins_any_tie(outcomes[chosen], chosen, other, index) }
    }
  }

  var best: Size? = none
  for index, outcome in outcomes {
    invariant (best is not none) == outcomes[..index].any(each => each.passes)
    invariant if best is some(chosen) {
      chosen < index and outcomes[chosen].passes and every other in outcomes[..index] {
        if other.passes { is_at_most(outcomes[chosen].minutes, other.minutes) }
      }
    }

    invariant if best is some(chosen) {
      every earlier in 0..index {
        if outcomes[earlier].passes {
          wins_any_tie(outcomes[chosen], chosen, outcomes[earlier], earlier)
        }
      }
    }

    if not outcome.passes { continue }
    if best is some(chosen) and not is_better(outcome, outcomes[chosen]) { continue }
    best = index
  }

  best
}

// If the other is no more laborious, its peak is higher, or it's equal and comes no earlier.
spec fn wins_any_tie(chosen: Outcome, chosen_at: Int, other: Outcome, other_at: Int) -> Bool {
  not is_at_most(other.minutes, chosen.minutes)
    or not is_at_most(other.peak, chosen.peak)
    or (is_at_most(chosen.peak, other.peak) and chosen_at <= other_at)
}

fn is_better(outcome: Outcome, rival: Outcome) -> Bool {
  order = outcome.minutes.compare(rival.minutes)
  order < 0 or (order == 0 and outcome.peak.compare(rival.peak) < 0)
}
