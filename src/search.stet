// Finds a study's best few schedules. Every figure is exact, as in a comparison. The time is saved
// by giving up on a schedule at the first flight that rules it out.
part search_proofs

import random
import ./chance { as_ratio }
import ./ranking {
  Standing, ahead_is_transitive, is_in_order, is_repeat, is_shortlist, peak_is_worst, ranks_ahead,
  standing,
}
import ./ratio { Ratio }
import ./rules
import ./run { Outcome, Run, meets_limit }
import ./study { Flights, Schedule, Study }
import ./survival { Survival }

pub type RowCount = Int where it >= 1

// A schedule that was flown to the end, by its position in the study.
pub data Found { index: Size, outcome: Outcome }

// The best comes first. The items are pointers, so that a long list is quick to insert into.
pub type Shortlist = List<Frozen<Found>>

pub spec fn Found.is_true_of(self, study: Study) -> Bool {
  @index < study.schedules.size and @outcome.is_true_of(study, study.schedules[@index])
}

pub spec fn indexes(best: [Frozen<Found>]) -> List<Int> { best.map(found => Int(found.index)) }

// The least labor is sought only among the schedules that pass.
type Goal = least_labor | lowest_peak

// What a schedule is ranked by.
data Score { index: Size, minutes: read Ratio, peak: read Ratio }

// Returns up to `top` schedules that pass, or those that come closest if none does.
pub fn best_schedules(study: Study, top: RowCount) -> Shortlist {
  claim every found in result { found.is_true_of(study) }
  claim is_shortlist(indexes(result), study, top)

  // It begins no more exact runs than a comparison does.
  claim Run.new.calls.size <= study.schedules.size

  survival = Survival(study)
  candidates = shuffled(without_repeats(study.schedules))
  lightest_first = by_labor(study, candidates)
  passing = best_of(study, survival, lightest_first, :least_labor, top)
  proof best_are_shortlist(indexes(passing), lightest_first, study, :least_labor, top)
  if not passing.is_empty() { return passing }
  closest = best_of(study, survival, candidates, :lowest_peak, top)
  proof best_are_shortlist(indexes(closest), candidates, study, :lowest_peak, top)
  closest
}

// Returns the positions of the schedules that no earlier one equals.
fn without_repeats(schedules: [Schedule]) -> List<Size> {
  claim every index in result { index < schedules.size and not is_repeat(schedules, index) }
  claim every index in 0..schedules.size { is_repeat(schedules, index) or result.has(index) }
  claim are_distinct(result)

  var seen = Set<List<Flights?>>(), firsts = List<Size>()
  for index, schedule in schedules {
    invariant every intervals: List<Flights?> {
      seen.has(intervals) == schedules[..index].has(Schedule { intervals })
    }

    invariant every first in firsts { first < index and not is_repeat(schedules, first) }

    if seen.has(schedule.intervals) { continue }
    seen.add(schedule.intervals)
    firsts.push(index)
  }

  firsts
}

// The order changes only the time. In a study's own order, each schedule may beat all before it,
// and so be flown to the end. In a random one, few do.
fn shuffled(take candidates: List<Size>) -> List<Size> {
  claim is_reordering(result, old candidates)

  var generator = random.new(0)
  generator.shuffle(edit candidates)
  candidates
}

// Puts the least laborious first, so that once enough of those pass, the rest needn't be flown.
fn by_labor(study: Study, candidates: [Size]) -> List<Size> {
  proved require every index in candidates { index < study.schedules.size }
  claim is_reordering(result, candidates)

  minutes = study.schedules.map(schedule => study.minutes(schedule))
  var sorted = copy candidates
  sorted.sort_with((a, b) => minutes[a].compare(minutes[b]) < 0)
  sorted
}

fn best_of(
  study: Study,
  survival: Survival,
  candidates: [Size],
  goal: Goal,
  top: RowCount,
) -> Shortlist {
  proved require every index in candidates { index < study.schedules.size }
  proved require are_distinct(candidates) and survival.is_of(study)
  proved require goal is :least_labor or every index in candidates { is_sought(study, index, goal) }
  claim every found in result { found.is_true_of(study) }
  claim are_best_of(indexes(result), candidates, study, goal, top)

  var best = Shortlist()
  for done, index in candidates {
    invariant every found in best { found.is_true_of(study) }
    invariant are_best_of(indexes(best), candidates[..done], study, goal, top)

    spec before = indexes(best)
    if fly_unless_ruled_out(study, survival, index, goal, rival: best.get(top - 1)) is some(found) {
      place = place_of(found, best, study, goal)
      best.insert(place, Frozen.of(found))
      best.truncate(top)
      proof inserting_keeps_best(
        before,
        indexes(best),
        candidates[..done],
        index,
        place,
        study,
        goal,
        top,
      )
    } else {
      proof skipping_keeps_best(before, candidates[..done], index, study, goal, top)
    }
  }

  best
}

// This is `partition_point`, written out because the proof needs each comparison to have returned.
fn place_of(found: Found, best: [Frozen<Found>], study: Study, goal: Goal) -> Size {
  proved require found.is_true_of(study) and is_sought(study, found.index, goal)
  proved require every each in best {
    each.is_true_of(study) and is_sought(study, each.index, goal)
  }

  claim result <= best.size
  claim result == 0 or ranks_ahead(study, best[result - 1].index, found.index)
  claim result == best.size or not ranks_ahead(study, best[result].index, found.index)

  proof score_is_true(found, study, goal)
  var low = 0, high = best.size
  while low < high {
    invariant 0 <= low <= high <= best.size

    // The place lies after one that's ahead, and before one that isn't.
    invariant (low == 0 or ranks_ahead(study, best[low - 1].index, found.index))
      and (high == best.size or not ranks_ahead(study, best[high].index, found.index))

    middle = (low + high) / 2
    proof score_is_true(best[middle], study, goal)
    if best[middle].score().is_ahead_of(found.score(), goal) {
      low = middle + 1
    } else {
      high = middle
    }
  }

  low
}

// The rival is the last of a full shortlist, which a schedule has to beat.
fn fly_unless_ruled_out(
  study: Study,
  survival: Survival,
  index: Size,
  goal: Goal,
  rival: Frozen<Found>?,
) -> Found? {
  require index < study.schedules.size
  proved require survival.is_of(study)
  proved require goal is :least_labor or is_sought(study, index, goal)
  proved require if rival is some(last) {
    last.is_true_of(study) and is_sought(study, last.index, goal)
  }

  claim if result is some(found) {
    found.index == index and found.is_true_of(study) and is_sought(study, index, goal)
  }

  claim if result is none { is_beaten(study, index, goal, rival) }

  proof peak_is_worst(study, index)
  schedule = study.schedules[index]
  minutes = study.minutes(schedule)
  if goal is :least_labor and rival is some(last) and last.outcome.minutes.compare(minutes) < 0 {
    return none
  }

  var run = Run(study, survival, schedule)
  while not run.is_over() {
    invariant if goal is :least_labor {
      every earlier in run.risks { meets_limit(earlier, study.limit) }
    }

    risk = run.fly()
    if is_ruled_out(study, Score { index, minutes, peak: risk }, goal, rival) { return none }
  }

  Found { index, outcome: run.outcome() }
}

// The schedule's true peak may be higher than the one in `at_best`, but not lower.
fn is_ruled_out(study: Study, at_best: Score, goal: Goal, rival: Frozen<Found>?) -> Bool {
  proved require is_optimistic(at_best, study)
  proved require if rival is some(last) {
    last.is_true_of(study) and is_sought(study, last.index, goal)
  }

  claim if result { is_beaten(study, at_best.index, goal, rival) }
  claim if goal is :least_labor and not result { meets_limit(at_best.peak, study.limit) }

  proof optimism_is_safe(at_best, study, goal, rival)
  if goal is :least_labor and at_best.peak.compare(as_ratio(study.limit)) > 0 { return true }
  rival is some(last) and last.score().is_ahead_of(at_best, goal)
}

fn Found.score(self) -> Score {
  Score { index: @index, minutes: @outcome.minutes, peak: @outcome.peak }
}

fn Score.is_ahead_of(self, other: Score, goal: Goal) -> Bool {
  claim result == @standing(goal).is_ahead_of(other.standing(goal))

  by_minutes = @minutes.compare(other.minutes)
  by_peak = @peak.compare(other.peak)
  match goal {
    :least_labor => (by_minutes, by_peak, @index) < (0, 0, other.index)
    :lowest_peak => (by_peak, by_minutes, @index) < (0, 0, other.index)
  }
}
