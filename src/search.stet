// Finds a study's best few schedules. Every figure is exact, as in a comparison. The time is saved
// by giving up on a schedule at the first flight that rules it out.
import random
import ./chance { as_ratio }
import ./ratio { Ratio }
import ./run { Outcome, Run }
import ./study { Flights, Schedule, Study }

pub type RowCount = Int where it >= 1

// A schedule that was flown to the end, by its position in the study.
pub data Found { index: Size, outcome: Outcome }

// The best comes first. The items are pointers, so that a long list is quick to insert into.
pub type Shortlist = List<Frozen<Found>>

// The least labor is sought only among the schedules that pass.
type Goal = least_labor | lowest_peak

// What a schedule is ranked by.
data Score { index: Size, minutes: read Ratio, peak: read Ratio }

// Returns up to `top` schedules that pass, or those that come closest if none does.
pub fn best_schedules(study: Study, top: RowCount) -> Shortlist {
  candidates = shuffled(without_repeats(study.schedules))
  passing = best_of(study, by_labor(study, candidates), :least_labor, top)
  if passing.is_empty() { best_of(study, candidates, :lowest_peak, top) } else { passing }
}

// Returns the positions of the schedules that no earlier one equals.
fn without_repeats(schedules: [Schedule]) -> List<Size> {
  var seen = Set<List<Flights?>>(), firsts = List<Size>()
  for index, schedule in schedules {
    if seen.has(schedule.intervals) { continue }
    seen.add(schedule.intervals)
    firsts.push(index)
  }

  firsts
}

// The order changes only the time. In a study's own order, each schedule may beat all before it,
// and so be flown to the end. In a random one, few do.
fn shuffled(take candidates: List<Size>) -> List<Size> {
  var generator = random.new(0)
  generator.shuffle(edit candidates)
  candidates
}

// Puts the least laborious first, so that once enough of those pass, the rest needn't be flown.
fn by_labor(study: Study, candidates: [Size]) -> List<Size> {
  require every index in candidates { index < study.schedules.size }

  minutes = study.schedules.map(schedule => study.minutes(schedule))
  var sorted = copy candidates
  sorted.sort_with((a, b) => minutes[a].compare(minutes[b]) < 0)
  sorted
}

fn best_of(study: Study, candidates: [Size], goal: Goal, top: RowCount) -> Shortlist {
  require every index in candidates { index < study.schedules.size }

  var best = Shortlist()
  for index in candidates {
    found = fly_unless_ruled_out(study, index, goal, rival: best.get(top - 1)) else continue
    place = best.partition_point(each => each.score().is_ahead_of(found.score(), goal))
    best.insert(place, Frozen.of(found))
    best.truncate(top)
  }

  best
}

// The rival is the last of a full shortlist, which a schedule has to beat.
fn fly_unless_ruled_out(study: Study, index: Size, goal: Goal, rival: Frozen<Found>?) -> Found? {
  require index < study.schedules.size

  schedule = study.schedules[index]
  minutes = study.minutes(schedule)
  zero = Ratio.of(0, 1)
  if is_ruled_out(study, Score { index, minutes, peak: zero }, goal, rival) { return none }
  var run = Run(study, schedule)
  while not run.is_over() {
    risk = run.fly()
    if is_ruled_out(study, Score { index, minutes, peak: risk }, goal, rival) { return none }
  }

  Found { index, outcome: run.outcome() }
}

// The schedule's true peak may be higher than the one in `at_best`, but not lower.
fn is_ruled_out(study: Study, at_best: Score, goal: Goal, rival: Frozen<Found>?) -> Bool {
  if goal is :least_labor and at_best.peak.compare(as_ratio(study.limit)) > 0 { return true }
  rival is some(last) and last.score().is_ahead_of(at_best, goal)
}

fn Found.score(self) -> Score {
  Score { index: @index, minutes: @outcome.minutes, peak: @outcome.peak }
}

fn Score.is_ahead_of(self, other: Score, goal: Goal) -> Bool {
  by_minutes = @minutes.compare(other.minutes)
  by_peak = @peak.compare(other.peak)
  match goal {
    :least_labor => (by_minutes, by_peak, @index) < (0, 0, other.index)
    :lowest_peak => (by_peak, by_minutes, @index) < (0, 0, other.index)
  }
}
