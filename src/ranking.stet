// The order in which `search` ranks schedules, as definitions for claims. Like rules.stet, none of
// this is built into the program. Schedules are given by their positions in the study.
import ./ratio { Fraction }
import ./rules {
  has_lower_peak, is_least_laborious, is_worst_flight, labor, passes, risk_on, wins_every_tie,
}
import ./study { Schedule, Study }

// These are the best `top` contenders in order, or all of them if there are no more.
pub spec fn is_shortlist(shown: [Int], study: Study, top: Int) -> Bool {
  shown.size <= top
    and every index in shown { is_contender(study, index) }
    and is_in_order(shown, study)
    and every other in 0..study.schedules.size {
      if is_contender(study, other) and not shown.has(other) {
        shown.size == top and every index in shown { ranks_ahead(study, index, other) }
      }
    }
}

pub spec fn is_in_order(shown: [Int], study: Study) -> Bool {
  every later in 0..shown.size {
    every earlier in 0..later { ranks_ahead(study, shown[earlier], shown[later]) }
  }
}

// It's no repeat, and it passes unless none does.
pub spec fn is_contender(study: Study, index: Int) -> Bool {
  study.schedules.get(index) is some(schedule)
    and not is_repeat(study.schedules, index)
    and (passes(study, schedule) or every other in study.schedules { not passes(study, other) })
}

pub spec fn is_repeat(schedules: [Schedule], index: Int) -> Bool {
  schedules.get(index) is some(schedule) and schedules[..index].has(schedule)
}

pub spec fn ranks_ahead(study: Study, index: Int, other: Int) -> Bool {
  standing(study, index).is_ahead_of(standing(study, other))
}

pub spec data Standing { passes: Bool, minutes: Fraction, peak: Fraction, index: Int }

pub spec fn standing(study: Study, index: Int) -> Standing {
  claim result.is_valid() and result.index == index

  schedule = study.schedules.get(index) else Schedule { intervals: [] }
  Standing {
    passes: passes(study, schedule),
    minutes: labor(study, schedule),
    peak: risk_on(study, schedule, worst_of(study, schedule, study.flights)),
    index,
  }
}

// Labor is counted in hundredths of a minute.
pub spec fn Standing.is_valid(self) -> Bool { @minutes.bottom == 100 and @peak.bottom > 0 }

// One that passes is ahead of one that fails. Those that pass go by minutes and then peak, and
// those that fail by peak and then minutes. The lower number settles a tie.
pub spec fn Standing.is_ahead_of(self, other: Standing) -> Bool {
  opaque

  if @passes != other.passes { return @passes }
  if @passes and not @minutes.equals(other.minutes) { return @minutes.is_at_most(other.minutes) }
  if not @peak.equals(other.peak) { return @peak.is_at_most(other.peak) }
  if not @minutes.equals(other.minutes) { return @minutes.is_at_most(other.minutes) }
  @index < other.index
}

pub proof fn ahead_is_transitive(a: Standing, b: Standing, c: Standing) {
  require a.is_valid(), b.is_valid(), c.is_valid()
  claim if a.is_ahead_of(b) and b.is_ahead_of(c) { a.is_ahead_of(c) }
}

// The worst of the first `flown` flights.
spec fn worst_of(study: Study, schedule: Schedule, flown: Int) -> Int {
  claim 1 <= result <= max(flown, 1)

  if flown <= 1 { return 1 }
  worst = worst_of(study, schedule, flown - 1)
  if risk_on(study, schedule, flown).is_at_most(risk_on(study, schedule, worst)) {
    worst
  } else {
    flown
  }
}

proof fn worst_is_first_peak(study: Study, schedule: Schedule, flown: Int) {
  spec worst = worst_of(study, schedule, flown)
  spec peak = risk_on(study, schedule, worst)
  claim every flight in 1..=flown { risk_on(study, schedule, flight).is_at_most(peak) }
  claim every earlier in 1..worst { not peak.is_at_most(risk_on(study, schedule, earlier)) }

  if flown > 1 { worst_is_first_peak(study, schedule, flown - 1) }
}

// A standing has the risk of the one flight that rules.stet calls the worst.
pub proof fn peak_is_worst(study: Study, index: Int) {
  require 0 <= index < study.schedules.size

  spec schedule = study.schedules[index]
  claim any worst in 1..=study.flights { is_worst_flight(study, schedule, worst) }
  claim every flight in 1..=study.flights {
    risk = risk_on(study, schedule, flight)
    risk.is_at_most(standing(study, index).peak)
      and (risk == standing(study, index).peak or not is_worst_flight(study, schedule, flight))
  }

  worst_is_first_peak(study, schedule, study.flights)
}

// Apart from repeats, no schedule that's left out ranks ahead of one that's shown.
pub proof fn nothing_better_is_left_out(shown: [Int], study: Study, top: Int, other: Int) {
  require is_shortlist(shown, study, top), 0 <= other < study.schedules.size
  require not shown.has(other), not is_repeat(study.schedules, other)
  claim every index in shown { not ranks_ahead(study, other, index) }
}

// A shortlist begins with the schedule to recommend, if any passes.
pub proof fn first_is_recommended(shown: [Int], study: Study, top: Int) {
  require is_shortlist(shown, study, top), top >= 1
  claim if study.schedules.any(schedule => passes(study, schedule)) {
    shown.size > 0 and is_least_laborious(study, shown[0]) and wins_every_tie(study, shown[0])
  }

  prove every other, schedule in study.schedules {
    if passes(study, schedule) { shown.size > 0 and is_preferred(study, shown[0], other) }
  } by {
    first_is_preferred(shown, study, top, other)
  }
}

// What rules.stet asks of the recommended schedule, against one other that passes.
spec fn is_preferred(study: Study, index: Int, position: Int) -> Bool {
  chosen = study.schedules.get(index) else return false
  other = study.schedules.get(position) else return false
  passes(study, chosen)
    and labor(study, chosen).is_at_most(labor(study, other))
    and (not labor(study, other).is_at_most(labor(study, chosen))
      or (not has_lower_peak(study, other, chosen)
        and (index <= position or has_lower_peak(study, chosen, other))))
}

proof fn first_is_preferred(shown: [Int], study: Study, top: Int, other: Int) {
  require is_shortlist(shown, study, top), top >= 1
  require 0 <= other < study.schedules.size, passes(study, study.schedules[other])
  claim shown.size > 0 and is_preferred(study, shown[0], other)
  decreases other

  if study.schedules[..other].find(study.schedules[other]) is some(earlier) {
    first_is_preferred(shown, study, top, earlier)
  } else {
    prove is_contender(study, other)
    prove shown.size > 0 and is_contender(study, shown[0])
    prove shown[0] == other or ranks_ahead(study, shown[0], other)
    peaks_compare(study, shown[0], other)
    peaks_compare(study, other, shown[0])
  }
}

proof fn peaks_compare(study: Study, index: Int, other: Int) {
  require 0 <= index < study.schedules.size, 0 <= other < study.schedules.size
  claim has_lower_peak(study, study.schedules[index], study.schedules[other])
    == not standing(study, other).peak.is_at_most(standing(study, index).peak)

  peak_is_worst(study, index)
  peak_is_worst(study, other)
}

// Only one schedule meets the rule for a recommendation, so `search` and `compare` name the same.
pub proof fn only_one_is_recommended(study: Study, index: Int, other: Int) {
  require is_least_laborious(study, index), wins_every_tie(study, index)
  require is_least_laborious(study, other), wins_every_tie(study, other)
  claim index == other
}
