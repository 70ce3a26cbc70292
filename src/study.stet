// A design, and the ways of inspecting it that are being compared.
part study_proofs

import big { Nat }
import ./chance { Chance }
import ./parts { PartCount, PartId, PartSet, has_part, max_parts }
import ./ratio { Ratio }
import ./rules { labor, times_due }

// Every command holds all of a study's schedules, and a few lines can stand for billions.
pub const max_schedules = 100_000

pub type Flights = Int where it >= 1
pub type FlightCount = Int where it >= 0
pub type Name = Text where not it.is_blank()
pub type TwoPlaces = Decimal(2)
pub type Minutes = TwoPlaces where it >= 0

pub data Study {
  flights: Flights,
  limit: Chance,
  parts: List<Part>,        // by PartId
  hidden_count: PartCount,  // how many of them fail unnoticed
  losses: List<PartSet>,    // the combinations of failed parts that lose lubrication
  inspections: List<Inspection>,
  schedules: List<Schedule>,
}
  where parts.size <= max_parts
    and are_hidden_first(parts, hidden_count)
    and schedules.size <= max_schedules
    and every id in 0..parts.size { can_cause_loss(id, losses) }
    and every inspection in inspections { inspection.fits(parts.size) }
    and every inspection in inspections { inspection.fits_among(inspections) }
    and every schedule in schedules { schedule.intervals.size == inspections.size }
    and every schedule in schedules { schedule.fits(flights) }

// A failure that's noticed is repaired after its flight. Any other waits for an inspection.
pub data Part { name: Name, failure_chance: Chance, is_noticed: Bool }

// So the states in which only hidden parts have failed are the numbers below 2^hidden_count.
pub fn are_hidden_first(parts: [Part], hidden_count: Size) -> Bool {
  hidden_count <= parts.size and every id, part in parts { part.is_noticed == (id >= hidden_count) }
}

// Puts parts in the order of their PartIds. Within each kind, they keep the order that they had.
pub fn hidden_first(parts: [Part]) -> List<Part> {
  claim are_hidden_first(result, result.count(part => not part.is_noticed))
  claim is_permutation(result, parts)

  parts.filter(part => not part.is_noticed) + parts.filter(part => part.is_noticed)
}

pub fn Study.hidden_parts(self) -> [Part] { @parts[..@hidden_count] }

// A part that's in no combination can't affect any risk, so one was most likely forgotten.
pub fn can_cause_loss(part: PartId, losses: [PartSet]) -> Bool {
  losses.any(combination => has_part(combination, part))
}

pub data Inspection {
  name: Name,
  minutes: Minutes,
  covers: List<Coverage>,
  part_of: Size? = none,  // the position of the larger one, which takes its place when both are due
}

pub data Coverage { part: PartId, detects: Chance }

// It covers only parts that the design has.
pub fn Inspection.fits(self, part_count: Size) -> Bool {
  @covers.all(coverage => coverage.part < part_count)
}

// If it's part of an inspection, that's one of these, and isn't part of any itself.
pub fn Inspection.fits_among(self, inspections: [Inspection]) -> Bool {
  position = @part_of else return true
  inspections.get(position) is some(larger) and larger.part_of is none
}

// Has the interval of each of the study's inspections, or none for one that's never done.
pub data Schedule { intervals: List<Flights?> }

// Each interval is shorter than the run, or its inspection would never be done.
pub fn Schedule.fits(self, flights: Flights) -> Bool {
  @intervals.all(interval => if interval is some(length) { length < flights } else { true })
}

// The bigger of any two checks shares its stops with the smaller.
pub fn Schedule.nests(self) -> Bool {
  claim result == rules.nests(self)

  done = @intervals.filter_map(interval => interval)
  done.all(longer => done.all(shorter => longer <= shorter or longer % shorter == 0))
}

// An inspection every n flights follows flights n, 2n and so on, but never the last flight.
fn Study.is_due(self, schedule: Schedule, inspection: Size, flight: Flights) -> Bool {
  require inspection < schedule.intervals.size
  claim result == rules.is_due(schedule, inspection, flight, @flights)

  flight < @flights and schedule.intervals[inspection] is some(interval) and flight % interval == 0
}

// An inspection that's due is done, unless the one that it's part of is due too.
pub fn Study.is_done(self, schedule: Schedule, inspection: Size, flight: Flights) -> Bool {
  require schedule.intervals.size == @inspections.size, inspection < @inspections.size
  spec part_of = @inspections[inspection].part_of
  claim result == rules.is_done(schedule, inspection, part_of, flight, @flights)

  // It's skipped only where the one that it's part of is really done, and not skipped in its turn.
  claim if rules.is_due(schedule, inspection, flight, @flights) and not result {
    part_of is some(larger)
      and rules.is_done(schedule, larger, @inspections[larger].part_of, flight, @flights)
  }

  @is_due(schedule, inspection, flight)
    and not (@inspections[inspection].part_of is some(larger) and @is_due(schedule, larger, flight))
}

// The labor of all the inspections that the schedule does between two flights of the run.
pub fn Study.minutes(self, schedule: Schedule) -> Ratio {
  require schedule.intervals.size == @inspections.size
  claim result.value() == labor(self, schedule)

  var hundredths = Nat.zero()
  for index, inspection in @inspections {
    if schedule.intervals[index] is none { continue }
    times = Nat.from_u64(u64(@times_done(schedule, index)))
    hundredths = hundredths.add(times.mul(Nat.from_u64(u64(inspection.minutes.units))))
  }

  Ratio { numerator: hundredths, denominator: Nat.from_u64(100) }
}

// Divides, since a run may be too long to count its stops one by one.
fn Study.times_done(self, schedule: Schedule, inspection: Size) -> FlightCount {
  require schedule.intervals.size == @inspections.size, inspection < @inspections.size
  spec part_of = @inspections[inspection].part_of
  claim result == rules.times_done(schedule, inspection, part_of, @flights, @flights)

  proof count_by_division(schedule, inspection, @flights, @flights)
  interval = schedule.intervals[inspection] else return 0
  stops = (@flights - 1) / interval
  larger = @inspections[inspection].part_of else return stops
  larger_interval = schedule.intervals[larger] else return stops
  proof count_unshared(schedule, inspection, larger, @flights, @flights)
  stops - stops / stops_per_shared(interval, larger_interval)
}

// Every nth stop of this interval is also one of the other's, and this returns n. It counts stops
// and not flights, since the intervals' least common multiple may not fit in an Int.
fn stops_per_shared(interval: Flights, other: Flights) -> Int { other / interval.gcd(other) }
