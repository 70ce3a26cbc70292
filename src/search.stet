// Finds a study's best few schedules. Every figure and rank is exact, as in a comparison. The time
// is saved by not flying a schedule exactly if a floor under its peak already rules it out.
part search_proofs

import ./candidates { are_candidates, by_labor, favorites_first, shuffled, without_repeats }
import ./chance
import ./leaders {
  Bar, Goal, Leader, Leaders, RowCount, Score, is_beaten, is_inserted, is_optimistic, is_place_of,
}
import ./ranking {
  ahead_is_transitive, is_in_order, is_repeat, is_shortlist, peak_is_worst, ranks_ahead, standing,
}
import ./ratio { Ratio }
import ./rules
import ./run { Outcome, Run }
import ./screen { Screen, peak_is_not_negative }
import ./study { Study }
import ./survival { Survival }

// A schedule that was flown to the end, by its position in the study.
pub data Found { index: Size, outcome: Outcome }

// The best comes first.
pub type Shortlist = List<Frozen<Found>>

// The leaders among the schedules that were flown to the end.
type Finalists = Leaders<Frozen<Found>>

pub spec fn Found.is_true_of(self, study: Study) -> Bool {
  @index < study.schedules.size and @outcome.is_true_of(study, study.schedules[@index])
}

pub spec fn indexes(best: [Frozen<Found>]) -> List<Int> { best.map(found => Int(found.index)) }

// Returns up to `top` schedules that pass, or those that come closest if none does.
pub fn best_schedules(study: Study, top: RowCount) -> Shortlist {
  claim every found in result { found.is_true_of(study) }
  claim is_shortlist(indexes(result), study, top)

  // It begins no more exact runs than a comparison does.
  claim Run.new.calls.size <= study.schedules.size

  survival = Survival(study)
  var screen = Screen(study, survival)
  candidates = shuffled(without_repeats(study.schedules))
  favorites = best_by_floors(edit screen, candidates, top)

  // The favorites are nearly always the true winners, so flying them first rules out all the rest.
  best_by_exact_runs(edit screen, favorites_first(study, candidates, favorites), top)
}

// The first pass, which only guesses at the answer. It goes by labor while it looks for schedules
// that pass. Labor is no guide to the lowest peaks, so for those it keeps the shuffled order.
fn best_by_floors(edit screen: Screen, candidates: [Size], top: RowCount) -> List<Size> {
  proved require every index in candidates { index < screen.study.schedules.size }
  claim screen.study == (old screen).study
  claim every index in result { index < screen.study.schedules.size }

  passing = screen_all(edit screen, by_labor(screen.study, candidates), :least_labor, top)
  if passing.is_empty() { screen_all(edit screen, candidates, :lowest_peak, top) } else { passing }
}

fn screen_all(edit screen: Screen, candidates: [Size], goal: Goal, top: RowCount) -> List<Size> {
  proved require every index in candidates { index < screen.study.schedules.size }
  claim screen.study == (old screen).study
  claim every index in result { index < screen.study.schedules.size }

  var leaders = Leaders<Size>(goal, top)
  for index in candidates {
    invariant every leader in leaders.best { leader.item < screen.study.schedules.size }

    score = screened(edit screen, index, leaders.bar()) else continue
    leaders.add(Leader { score, item: index })
  }

  leaders.items()
}

// The second pass, whose answer is exact in any order. It seeks the lowest peaks until a schedule
// passes, and from then on the least labor.
fn best_by_exact_runs(edit screen: Screen, candidates: [Size], top: RowCount) -> Shortlist {
  spec study = (old screen).study
  proved require are_candidates(candidates, screen.study)
  claim every found in result { found.is_true_of(study) }
  claim is_shortlist(indexes(result), study, top)
  claim Run.new.calls.size <= candidates.size

  var leaders = Finalists(:lowest_peak, top)
  for done, index in candidates {
    invariant screen.study == study and Run.new.calls.size <= done and leaders.top == top
    invariant are_leaders_of(leaders, candidates[..done], study)

    proof beaten_is_skipped(leaders, candidates[..done], index, study)
    estimate = screened(edit screen, index, leaders.bar()) else continue
    outcome =
      fly_unless_ruled_out(screen.study, screen.survival, estimate, leaders.bar()) else continue
    if leaders.goal is :lowest_peak and outcome.passes { leaders = Finalists(:least_labor, top) }

    spec before = leaders
    leader = finalist(index, outcome)
    spec added = leader
    leaders.add(leader)
    proof adding_keeps_leaders(before, leaders, added, candidates[..done], study)
  }

  proof best_are_shortlist(finalist_indexes(leaders), candidates, study, leaders.goal, top)
  leaders.items()
}

fn finalist(index: Size, take outcome: Outcome) -> Leader<Frozen<Found>> {
  score = Score { index, minutes: outcome.minutes, peak: outcome.peak }
  Leader { score, item: Frozen.of(Found { index, outcome }) }
}

// Returns none if the schedule's minutes, or a floor under its peak, rule it out.
fn screened(edit screen: Screen, index: Size, bar: Bar) -> Score? {
  require index < screen.study.schedules.size
  claim screen.study == (old screen).study
  claim if result is none { is_beaten(screen.study, index, bar) }
  claim if result is some(score) { score.index == index and is_optimistic(score, screen.study) }

  minutes = screen.study.minutes(screen.study.schedules[index])

  // No peak is below zero, so the minutes alone may settle it.
  proof peak_is_not_negative(screen.study, index)
  var at_best = Score { index, minutes, peak: Ratio.of(0, 1) }
  if bar.rules_out(screen.study, at_best) { return none }
  at_best.peak = screen.peak_floor(index, bar.cutoff(screen.study, at_best.minutes))
  if bar.rules_out(screen.study, at_best) { none } else { at_best }
}

// Flies a schedule exactly. Returns none as soon as its peak so far rules it out.
fn fly_unless_ruled_out(
  study: Study,
  survival: Survival,
  take at_best: Score,
  bar: Bar,
) -> Outcome? {
  spec index = (old at_best).index
  proved require survival.is_of(study) and is_optimistic(at_best, study)
  claim Run.new.calls.size <= 1
  claim if result is none { is_beaten(study, index, bar) }
  claim if result is some(outcome) {
    outcome.is_true_of(study, study.schedules[index])
      and (bar.goal is :lowest_peak or outcome.passes)
  }

  proof peak_is_worst(study, index)
  var run = Run(study, survival, study.schedules[at_best.index])
  while not run.is_over() {
    fly_to_next_check(edit run)
    at_best.peak = run.peak
    if bar.rules_out(study, at_best) { return none }
  }

  outcome = run.outcome()
  if bar.goal is :least_labor and not outcome.passes { none } else { outcome }
}

// A near tie is slow to compare, so a run grows by more than a sixteenth between checks.
fn fly_to_next_check(edit run: Run) {
  claim run.flown > 0 and run.study == old run.study and run.schedule == old run.schedule

  last_check = run.flown
  while not run.is_over() and run.flown - last_check <= last_check / 16 { _ = run.fly() }
}
