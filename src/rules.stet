// The model in README.md, as the definitions that claims hold the program to. None of this is built
// into the program. The only code that it shares is `odds` and `has_part`, which have claims of
// their own. Share no more, or one slip would change both.
import ./chance { Odds, as_fraction, odds }
import ./parts { PartId, PartSet, has_part }
import ./ratio { Fraction }
import ./study { Coverage, Inspection, Part, Schedule, Study }

// The chance of each state is its weight over `whole`. A state's position in the list is its set of
// failed parts.
pub spec data World { weights: List<Int>, lost: Int, whole: Int }

pub spec fn World.weight(self, state: Int) -> Int { @weights.get(state) else 0 }

pub spec fn World.lost_chance(self) -> Fraction { Fraction { top: @lost, bottom: @whole } }

pub spec fn World.is_all_lost(self) -> Bool { @lost == @whole }

// The chance that the part has failed, for an aircraft that's still flying.
pub spec fn World.failed_chance(self, part: PartId) -> Fraction {
  failed = range_list(0, @weights.size)
    .sum(state => if is_failed_in(state, part) { @weight(state) } else { 0 })
  Fraction { top: failed, bottom: @whole - @lost }
}

// The world after this many flights, and the work that follows the last of them.
pub spec fn world_after(study: Study, schedule: Schedule, flights: Int) -> World {
  if flights <= 0 { return new_world(study.parts.size) }
  before = world_after(study, schedule, flights - 1)
  if before.is_all_lost() { return before }
  before.all_worn(study.parts).landed(study.losses).maintained(study, schedule, flights)
}

pub proof fn loss_is_final(study: Study, schedule: Schedule, flight: Int, later: Int) {
  claim if 0 <= flight <= later and world_after(study, schedule, flight).is_all_lost() {
    world_after(study, schedule, later) == world_after(study, schedule, flight)
  }
}

// The chance of a loss on this flight, for an aircraft that takes off on it. It's zero if none can.
pub spec fn risk_on(study: Study, schedule: Schedule, flight: Int) -> Fraction {
  claim result.bottom > 0

  before = world_after(study, schedule, flight - 1)
  if before.lost >= before.whole { return Fraction { top: 0, bottom: 1 } }
  airborne = before.all_worn(study.parts)
  Fraction { top: airborne.losing(study.losses), bottom: airborne.whole - airborne.lost }
}

// A flight has the same risk in a longer run, where an inspection may follow what was the last
// flight. So leaving that inspection out changes no risk.
pub proof fn risk_ignores_run_length(study: Study, longer: Study, schedule: Schedule, flight: Int) {
  require longer.parts == study.parts, longer.losses == study.losses
  require longer.inspections == study.inspections
  require 1 <= flight <= study.flights <= longer.flights
  claim risk_on(longer, schedule, flight) == risk_on(study, schedule, flight)
  claim world_after(longer, schedule, flight - 1) == world_after(study, schedule, flight - 1)

  if flight > 1 {
    risk_ignores_run_length(study, longer, schedule, flight - 1)
    before = world_after(study, schedule, flight - 2)
    repaired = before.all_worn(study.parts).landed(study.losses).noticed_repaired(study.parts)
    inspected_alike(
      repaired,
      study.inspections,
      schedule,
      flight - 1,
      study.flights,
      longer.flights,
    )
  }
}

proof fn inspected_alike(
  world: World,
  inspections: [Inspection],
  schedule: Schedule,
  flight: Int,
  flights: Int,
  more: Int,
) {
  require flight < flights <= more
  claim world.inspected(inspections, schedule, flight, more)
    == world.inspected(inspections, schedule, flight, flights)
}

// A schedule passes if every flight of the study meets the limit, and only then.
pub spec fn passes(study: Study, schedule: Schedule) -> Bool {
  every flight in 1..=study.flights {
    risk_on(study, schedule, flight).is_at_most(as_fraction(study.limit))
  }
}

// No flight has a greater risk than this one, and all before it have less.
pub spec fn is_worst_flight(study: Study, schedule: Schedule, worst: Int) -> Bool {
  peak = risk_on(study, schedule, worst)
  1 <= worst <= study.flights
    and every flight in 1..=study.flights { risk_on(study, schedule, flight).is_at_most(peak) }
    and every earlier in 1..worst { not peak.is_at_most(risk_on(study, schedule, earlier)) }
}

// The chance of a loss in the whole run, for each flight that's begun.
pub spec fn average_risk(study: Study, schedule: Schedule) -> Fraction {
  world_after(study, schedule, study.flights)
    .lost_chance()
    .over(takeoffs_in(study, schedule, study.flights))
}

// How many of the first flights an aircraft is expected to begin.
pub spec fn takeoffs_in(study: Study, schedule: Schedule, flights: Int) -> Fraction {
  if flights <= 0 { return Fraction { top: 0, bottom: 1 } }
  flying = world_after(study, schedule, flights - 1).lost_chance().complement()
  takeoffs_in(study, schedule, flights - 1).plus(flying)
}

// The minutes of every inspection that's done between two of the study's flights.
pub spec fn labor(study: Study, schedule: Schedule) -> Fraction {
  Fraction { top: labor_hundredths(study.inspections, schedule, study.flights), bottom: 100 }
}

spec fn labor_hundredths(inspections: [Inspection], schedule: Schedule, flights: Int) -> Int {
  last = inspections.last() else return 0
  index = inspections.size - 1
  labor_hundredths(inspections[..index], schedule, flights)
    + times_done(schedule, index, last.part_of, flights, flights) * last.minutes.units
}

// How often the inspection falls due after the first `flown` of a run's flights.
pub spec fn times_due(schedule: Schedule, inspection: Int, flown: Int, flights: Int) -> Int {
  range_list(1, flown + 1).count(flight => is_due(schedule, inspection, flight, flights))
}

// How often it's done after those flights.
pub spec fn times_done(
  schedule: Schedule,
  inspection: Int,
  part_of: Size?,
  flown: Int,
  flights: Int,
) -> Int {
  range_list(1, flown + 1).count(flight => is_done(schedule, inspection, part_of, flight, flights))
}

// The schedule at this position passes, and none that passes takes less labor.
pub spec fn is_least_laborious(study: Study, index: Int) -> Bool {
  study.schedules.get(index) is some(chosen)
    and passes(study, chosen)
    and every other in study.schedules {
      if passes(study, other) { labor(study, chosen).is_at_most(labor(study, other)) }
    }
}

// Of the schedules that pass with no more labor, it has the lowest peak, and then comes first.
pub spec fn wins_every_tie(study: Study, index: Int) -> Bool {
  study.schedules.get(index) is some(chosen) and every position, other in study.schedules {
    if passes(study, other) and labor(study, other).is_at_most(labor(study, chosen)) {
      not has_lower_peak(study, other, chosen)
        and (index <= position or has_lower_peak(study, chosen, other))
    }
  }
}

pub spec fn has_lower_peak(study: Study, schedule: Schedule, other: Schedule) -> Bool {
  any worst in 1..=study.flights {
    is_worst_flight(study, schedule, worst) and any others_worst in 1..=study.flights {
      is_worst_flight(study, other, others_worst)
        and not risk_on(study, other, others_worst).is_at_most(risk_on(study, schedule, worst))
    }
  }
}

pub spec fn is_failed_in(state: Int, part: PartId) -> Bool {
  PartSet.of(state) is some(set) and has_part(set, part)
}

// Every part of some combination has failed.
pub spec fn is_loss(state: Int, combinations: [PartSet]) -> Bool {
  PartSet.of(state) is some(set) and combinations.any(wanted => set & wanted == wanted)
}

// It's certain that every part works.
pub spec fn new_world(part_count: Size) -> World {
  World {
    weights: range_list(0, 1 << part_count).map(state => if state == 0 { 1 } else { 0 }),
    lost: 0,
    whole: 1,
  }
}

// Each part has its own chance to fail, once.
pub spec fn World.all_worn(self, parts: [Part]) -> World {
  claim if @lost < @whole { result.lost < result.whole }

  id = PartId.of(parts.size - 1) else return self
  @all_worn(parts[..id]).worn(id, odds(parts[id].failure_chance))
}

// A working part fails with these odds, and a failed one stays failed.
pub spec fn World.worn(self, part: PartId, failure: Odds) -> World {
  weights = range_list(0, @weights.size).map(state => {
    if is_failed_in(state, part) {
      @weight(state) * failure.tries + @weight(state - (1 << part)) * failure.hits
    } else {
      @weight(state) * (failure.tries - failure.hits)
    }
  })

  World { weights, lost: @lost * failure.tries, whole: @whole * failure.tries }
}

// A failed part is found and repaired with these odds, and a working one stays working.
pub spec fn World.repaired(self, part: PartId, detects: Odds) -> World {
  weights = range_list(0, @weights.size).map(state => {
    if is_failed_in(state, part) {
      @weight(state) * (detects.tries - detects.hits)
    } else {
      @weight(state) * detects.tries + @weight(state + (1 << part)) * detects.hits
    }
  })

  World { weights, lost: @lost * detects.tries, whole: @whole * detects.tries }
}

// The weight of the states in which lubrication is lost.
pub spec fn World.losing(self, combinations: [PartSet]) -> Int {
  range_list(0, @weights.size).sum(state => {
    if is_loss(state, combinations) { @weight(state) } else { 0 }
  })
}

// Those states join the past losses.
pub spec fn World.landed(self, combinations: [PartSet]) -> World {
  weights = range_list(0, @weights.size).map(state => {
    if is_loss(state, combinations) { 0 } else { @weight(state) }
  })

  World { weights, lost: @lost + @losing(combinations), whole: @whole }
}

// The work after a flight: noticed failures are repaired, and then each due inspection is done
// once, unless it's skipped.
pub spec fn World.maintained(self, study: Study, schedule: Schedule, flight: Int) -> World {
  @noticed_repaired(study.parts).inspected(study.inspections, schedule, flight, study.flights)
}

pub spec fn World.noticed_repaired(self, parts: [Part]) -> World {
  id = PartId.of(parts.size - 1) else return self
  before = @noticed_repaired(parts[..id])
  if parts[id].is_noticed { before.repaired(id, Odds { hits: 1, tries: 1 }) } else { before }
}

pub spec fn World.inspected(
  self,
  inspections: [Inspection],
  schedule: Schedule,
  flight: Int,
  flights: Int,
) -> World {
  last = inspections.last() else return self
  index = inspections.size - 1
  before = @inspected(inspections[..index], schedule, flight, flights)
  if is_done(schedule, index, last.part_of, flight, flights) {
    before.covered(last.covers)
  } else {
    before
  }
}

pub spec fn World.covered(self, covers: [Coverage]) -> World {
  last = covers.last() else return self
  @covered(covers[..covers.size - 1]).repaired(last.part, odds(last.detects))
}

// An inspection every n flights follows flights n, 2n and so on, where the run has a next flight.
pub spec fn is_due(schedule: Schedule, inspection: Int, flight: Int, flights: Int) -> Bool {
  schedule.intervals.get(inspection) is some(some(interval))
    and flight % interval == 0
    and flight + 1 <= flights
}

// When an inspection and the one that it's part of both fall due, it's skipped.
pub spec fn is_done(
  schedule: Schedule,
  inspection: Int,
  part_of: Size?,
  flight: Int,
  flights: Int,
) -> Bool {
  if part_of is some(larger) and is_due(schedule, larger, flight, flights) { return false }
  is_due(schedule, inspection, flight, flights)
}

// Of every two of a schedule's intervals, one is a whole multiple of the other's.
pub spec fn nests(schedule: Schedule) -> Bool {
  every one in schedule.intervals {
    every other in schedule.intervals {
      if one is some(a) and other is some(b) { a % b == 0 or b % a == 0 }
    }
  }
}

// The chance that a fault in this part is still there after the work that follows a flight. It's
// worked out from the study's own figures, without the steps above.
pub spec fn missed_share(study: Study, schedule: Schedule, flight: Int, part: PartId) -> Fraction {
  if study.parts.get(part) is some(found) and found.is_noticed {
    return Fraction { top: 0, bottom: 1 }
  }

  missed_by_all(study.inspections, schedule, flight, study.flights, part)
}

pub spec fn missed_by_all(
  inspections: [Inspection],
  schedule: Schedule,
  flight: Int,
  flights: Int,
  part: PartId,
) -> Fraction {
  claim result.bottom > 0

  last = inspections.last() else return Fraction { top: 1, bottom: 1 }
  index = inspections.size - 1
  before = missed_by_all(inspections[..index], schedule, flight, flights, part)
  if is_done(schedule, index, last.part_of, flight, flights) {
    before.times(missed_by(last.covers, part))
  } else {
    before
  }
}

pub spec fn missed_by(covers: [Coverage], part: PartId) -> Fraction {
  claim result.bottom > 0

  last = covers.last() else return Fraction { top: 1, bottom: 1 }
  before = missed_by(covers[..covers.size - 1], part)
  if last.part == part { before.times(as_fraction(last.detects).complement()) } else { before }
}
