// Finds a study's best few schedules. Every figure and rank is exact, as in a comparison. The time
// is saved by not flying a schedule exactly if a floor under its peak already rules it out.
part search_proofs

import ./candidates { are_candidates, by_labor, favorites_first, shuffled, without_repeats }
import ./chance { as_ratio }
import ./ranking {
  Standing, ahead_is_transitive, is_in_order, is_repeat, is_shortlist, peak_is_worst, ranks_ahead,
  standing,
}
import ./ratio { Ratio }
import ./rules
import ./run { Outcome, Run, meets_limit }
import ./screen { Screen, peak_is_not_negative }
import ./study { FlightCount, Study }
import ./survival { Survival }

pub type RowCount = Int where it >= 1

// A schedule that was flown to the end, by its position in the study.
pub data Found { index: Size, outcome: Outcome }

// The best comes first. The items are pointers, so that a long list is quick to insert into.
pub type Shortlist = List<Frozen<Found>>

pub spec fn Found.is_true_of(self, study: Study) -> Bool {
  @index < study.schedules.size and @outcome.is_true_of(study, study.schedules[@index])
}

pub spec fn indexes(best: [Frozen<Found>]) -> List<Int> { best.map(found => Int(found.index)) }

// The lowest peak is sought until a schedule passes, and then the least labor among those that do.
type Goal = least_labor | lowest_peak

// What a schedule is ranked by.
data Score { index: Size, minutes: read Ratio, peak: read Ratio }

// A schedule that has only been screened, so that its peak may be too low.
data Estimate { index: Size, minutes: Ratio, peak: Ratio }

// Returns up to `top` schedules that pass, or those that come closest if none does.
pub fn best_schedules(study: Study, top: RowCount) -> Shortlist {
  claim every found in result { found.is_true_of(study) }
  claim is_shortlist(indexes(result), study, top)

  // It begins no more exact runs than a comparison does.
  claim Run.new.calls.size <= study.schedules.size

  survival = Survival(study)
  var screen = Screen(study, survival)
  candidates = shuffled(without_repeats(study.schedules))
  favorites = best_by_floors(edit screen, candidates, top)

  // The favorites are nearly always the true winners, so flying them first rules out all the rest.
  best_by_exact_runs(edit screen, favorites_first(study, candidates, favorites), top)
}

// The first pass, which only guesses at the answer. It goes by labor while it looks for schedules
// that pass. Labor is no guide to the lowest peaks, so for those it keeps the shuffled order.
fn best_by_floors(edit screen: Screen, candidates: [Size], top: RowCount) -> List<Size> {
  proved require every index in candidates { index < screen.study.schedules.size }
  claim screen.study == (old screen).study
  claim every index in result { index < screen.study.schedules.size }

  passing = leaders_of(edit screen, by_labor(screen.study, candidates), :least_labor, top)
  if passing.is_empty() { leaders_of(edit screen, candidates, :lowest_peak, top) } else { passing }
}

fn leaders_of(edit screen: Screen, candidates: [Size], goal: Goal, top: RowCount) -> List<Size> {
  proved require every index in candidates { index < screen.study.schedules.size }
  claim screen.study == (old screen).study
  claim every index in result { index < screen.study.schedules.size }

  var leaders = List<Frozen<Estimate>>()
  for index in candidates {
    invariant every leader in leaders { is_optimistic(leader.score(), screen.study) }

    estimate = screened(edit screen, index, goal, leaders.get(top - 1)?.score()) else continue
    place = leaders.partition_point(leader => leader.score().is_ahead_of(estimate.score(), goal))
    leaders.insert(place, Frozen.of(estimate))
    leaders.truncate(top)
  }

  leaders.map(leader => leader.index)
}

// The second pass, whose answer is exact in any order.
fn best_by_exact_runs(edit screen: Screen, candidates: [Size], top: RowCount) -> Shortlist {
  spec study = (old screen).study
  proved require are_candidates(candidates, screen.study)
  claim every found in result { found.is_true_of(study) }
  claim is_shortlist(indexes(result), study, top)
  claim Run.new.calls.size <= candidates.size

  var best = Shortlist(), goal = Goal.lowest_peak
  for done, index in candidates {
    invariant screen.study == study and Run.new.calls.size <= done
    invariant every found in best { found.is_true_of(study) }
    invariant are_best_of(indexes(best), candidates[..done], study, goal, top)
    invariant if goal is :least_labor { best.size > 0 } else { all_fail(candidates[..done], study) }

    if fly_unless_ruled_out(edit screen, index, goal, rival: best.get(top - 1)) is some(found) {
      if goal is :lowest_peak and found.outcome.passes {
        goal = :least_labor
        best.clear()
      }

      spec before = indexes(best)
      prove are_best_of(before, candidates[..done], study, goal, top)
      place = place_of(found, best, screen.study, goal)
      best.insert(place, Frozen.of(found))
      best.truncate(top)
      proof inserting_keeps_best(
        before,
        indexes(best),
        candidates[..done],
        index,
        place,
        study,
        goal,
        top,
      )
    } else {
      proof skipping_keeps_best(indexes(best), candidates[..done], index, study, goal, top)
    }
  }

  proof best_are_shortlist(indexes(best), candidates, study, goal, top)
  best
}

// This is `partition_point`, written out because the proof needs each comparison to have returned.
fn place_of(found: Found, best: [Frozen<Found>], study: Study, goal: Goal) -> Size {
  proved require found.is_true_of(study) and is_sought(study, found.index, goal)
  proved require every each in best {
    each.is_true_of(study) and is_sought(study, each.index, goal)
  }

  claim result <= best.size
  claim result == 0 or ranks_ahead(study, best[result - 1].index, found.index)
  claim result == best.size or not ranks_ahead(study, best[result].index, found.index)

  proof score_is_true(found, study, goal)
  var low = 0, high = best.size
  while low < high {
    // The place lies after one that's ahead, and before one that isn't.
    invariant (low == 0 or ranks_ahead(study, best[low - 1].index, found.index))
      and (high == best.size or not ranks_ahead(study, best[high].index, found.index))

    middle = (low + high) / 2
    proof score_is_true(best[middle], study, goal)
    if best[middle].score().is_ahead_of(found.score(), goal) {
      low = middle + 1
    } else {
      high = middle
    }
  }

  low
}

// The rival is the last of a full shortlist, which a schedule has to beat.
fn fly_unless_ruled_out(
  edit screen: Screen,
  index: Size,
  goal: Goal,
  rival: Frozen<Found>?,
) -> Found? {
  require index < screen.study.schedules.size
  proved require if rival is some(last) {
    last.is_true_of(screen.study) and is_sought(screen.study, last.index, goal)
  }

  claim screen.study == (old screen).study and Run.new.calls.size <= 1
  claim if result is some(found) {
    found.index == index
      and found.is_true_of(screen.study)
      and (goal is :lowest_peak or found.outcome.passes)
  }

  claim if result is none { is_beaten(screen.study, index, goal, rival) }

  proof outscored_is_beaten(screen.study, index, goal, rival)
  Estimate { minutes, .. } = try screened(edit screen, index, goal, rival?.score())
  study = screen.study
  proof peak_is_worst(study, index)
  var run = Run(study, screen.survival, study.schedules[index]), last_check: FlightCount = 0
  while not run.is_over() {
    _ = run.fly()

    // A near tie is slow to compare, so wait until the run is a sixteenth longer than last time.
    if run.flown - last_check <= last_check / 16 { continue }
    last_check = run.flown
    at_best = Score { index, minutes, peak: run.peak }
    if is_ruled_out(study, at_best, goal, rival?.score()) { return none }
  }

  outcome = run.outcome()
  if goal is :least_labor and not outcome.passes { return none }
  Found { index, outcome }
}

// Returns none if the schedule's minutes, or a floor under its peak, rule it out.
fn screened(edit screen: Screen, index: Size, goal: Goal, rival: Score?) -> Estimate? {
  require index < screen.study.schedules.size
  proved require if rival is some(last) { last.minutes.value().bottom == 100 }
  claim screen.study == (old screen).study
  claim if result is none { is_outscored(screen.study, index, goal, rival) }
  claim if result is some(estimate) {
    estimate.index == index and is_optimistic(estimate.score(), screen.study)
  }

  minutes = screen.study.minutes(screen.study.schedules[index])
  no_risk = Ratio.of(0, 1)
  if is_ruled_out(screen.study, Score { index, minutes, peak: no_risk }, goal, rival) {
    return none
  }

  limit = as_ratio(if goal is :least_labor { screen.study.limit } else { 1 })
  peak = match rival {
    some(last) if goal is :lowest_peak or last.minutes.compare(minutes) == 0 =>
      screen.peak_floor(index, cutoff: last.peak)
    else => screen.peak_floor(index, cutoff: limit)
  }

  if is_ruled_out(screen.study, Score { index, minutes, peak }, goal, rival) { return none }
  Estimate { index, minutes, peak }
}

// The schedule's true peak may be higher than the one in `at_best`, but not lower.
fn is_ruled_out(study: Study, at_best: Score, goal: Goal, rival: Score?) -> Bool {
  proved require is_optimistic(at_best, study)
  proved require if rival is some(last) { last.minutes.value().bottom == 100 }
  claim if result { is_outscored(study, at_best.index, goal, rival) }

  proof optimism_is_safe(at_best, study, goal, rival)
  if goal is :least_labor and at_best.peak.compare(as_ratio(study.limit)) > 0 { return true }
  rival is some(last) and last.is_ahead_of(at_best, goal)
}

fn Estimate.score(self) -> Score { Score { index: @index, minutes: @minutes, peak: @peak } }

fn Found.score(self) -> Score {
  Score { index: @index, minutes: @outcome.minutes, peak: @outcome.peak }
}

fn Score.is_ahead_of(self, other: Score, goal: Goal) -> Bool {
  claim result == @standing(goal).is_ahead_of(other.standing(goal))

  by_minutes = @minutes.compare(other.minutes)
  by_peak = @peak.compare(other.peak)
  match goal {
    :least_labor => (by_minutes, by_peak, @index) < (0, 0, other.index)
    :lowest_peak => (by_peak, by_minutes, @index) < (0, 0, other.index)
  }
}
