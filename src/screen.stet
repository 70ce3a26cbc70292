// Finds a floor under a schedule's peak risk, in far less time than an exact run takes. A floor can
// show that a schedule is too risky, but never that it's safe.
part screen_proofs

import ./chance { Chance, odds }
import ./fleet { Fleet, Split, are_splits_of }
import ./floor { Floor, stays_under }
import ./ranking { peak_is_worst, standing }
import ./ratio { Fraction, Ratio }
import ./rules { World, risk_on, world_after }
import ./study { Coverage, FlightCount, Flights, Inspection, Part, Schedule, Study }
import ./survival { Survival, stands_for_noticed_parts }

pub type Screen {
  pub readonly study: read Study,
  pub readonly survival: read Survival,
  failures: List<Split>,          // by part
  landings: List<Split>,          // the chance of a loss on a flight, by state
  detections: List<List<Split>>,  // by inspection, for each part that it covers
  floors: List<Floor>,            // by schedule, as far as each has been flown
}
  // The rounded chances are those of this study.
  claim @survival.is_of(@study) and are_splits_of(@landings, @survival)
  claim @failures.size == @study.parts.size
    and every id, part in @study.parts { is_split_of(@failures[id], part.failure_chance) }

  claim @detections.size == @study.inspections.size and every at, inspection in @study.inspections {
    are_detections_of(@detections[at], inspection.covers)
  }

  // What it remembers of a schedule is never above the true peak.
  claim @floors.size == @study.schedules.size
    and every index, floor in @floors { floor.is_under(standing(@study, index).peak) }

spec fn is_split_of(split: Split, chance: Chance) -> Bool {
  split.is_of(odds(chance).hits, odds(chance).tries)
}

spec fn are_detections_of(splits: [Split], covers: [Coverage]) -> Bool {
  splits.size == covers.size
    and every at, coverage in covers { is_split_of(splits[at], coverage.detects) }
}

pub fn Screen.new(study: Study, survival: Survival) -> Screen {
  proved require survival.is_of(study)
  claim result.study == study

  prove every index in 0..study.schedules.size {
    Floor.zero().is_under(standing(study, index).peak)
  } by {
    peak_is_not_negative(study, index)
  }

  Screen {
    study,
    survival,
    failures: study.parts.map(part => split(part.failure_chance)),
    landings: survival.weights.map(weight => {
      Split.of_staying(Ratio { numerator: weight, denominator: copy survival.whole })
    }),
    detections: study.inspections.map(inspection => detections_of(inspection.covers)),
    floors: List.filled(study.schedules.size, Floor.zero()),
  }
}

fn detections_of(covers: [Coverage]) -> List<Split> {
  claim are_detections_of(result, covers)

  covers.map(coverage => split(coverage.detects))
}

fn split(chance: Chance) -> Split {
  claim is_split_of(result, chance)

  Split.of_leaving(Ratio.of(odds(chance).hits, odds(chance).tries))
}

// The floor is close to the peak, unless it's near the cutoff or above it.
pub fn Screen.peak_floor(edit self, index: Size, cutoff: Floor) -> Ratio {
  require index < @study.schedules.size
  claim result.value().is_at_most(standing(@study, index).peak) and @study == old @study

  if not @floors[index].exceeds(cutoff) { @floors[index] = @fly(index, cutoff) }
  @floors[index].as_ratio()
}

fn Screen.fly(self, index: Size, cutoff: Floor) -> Floor {
  require index < @study.schedules.size
  spec true_peak = standing(@study, index).peak
  claim result.is_under(true_peak)

  schedule = @study.schedules[index]
  nearly = cutoff.a_little_less()
  var fleet = Fleet(@study.parts.size, @study.hidden_count), peak = Floor.zero()
  var flown: FlightCount = 0, last_clearly_under: FlightCount = 0
  while flown < @study.flights {
    // The fleet follows the true run, so each flight's floor is under the true peak.
    invariant peak.is_under(true_peak) and keeps_up(fleet.world, @study, index, flown)

    spec before = fleet.world
    risk = @fly_once(edit fleet, schedule, flown + 1) else break
    proof risk_is_under_peak(risk, before, @study, index, flown + 1)
    proof still_keeps_up(before, @study, index, flown + 1)
    flown += 1
    if risk.exceeds(peak) { peak = risk }
    if peak.exceeds(cutoff) { break }

    // An exact run may settle a near tie as soon as it gets there, so look only twice as far.
    if nearly.exceeds(peak) { last_clearly_under = flown }
    if flown / 2 > last_clearly_under { break }
  }

  peak
}

// Returns a floor of the flight's risk, or none if no aircraft is left to count.
fn Screen.fly_once(self, edit fleet: Fleet, schedule: Schedule, flight: Flights) -> Floor? {
  require schedule.intervals.size == @study.inspections.size
  proved require is_of_study(fleet, @study)
  spec before = (old fleet).world
  claim if result is some(risk) {
    is_of_study(fleet, @study)
      and fleet.world == one_flight_on(before, @study, schedule, flight)
      and is_under_risk(risk, before, @study)
  }

  for id in 0..@study.hidden_count {
    invariant is_of_study(fleet, @study) and fleet.world == before.all_worn(@study.parts[..id])

    fleet.wear(id, @failures[id], proof_only(odds(@study.parts[id].failure_chance)))
  }

  proof stands_for_noticed_parts(@survival, @study, before)
  risk = try fleet.land(@landings, proof_only(@survival))
  spec landed = fleet.world
  for index, inspection in @study.inspections {
    invariant fleet.world
      == landed.inspected(@study.inspections[..index], schedule, flight, @study.flights)

    if @study.is_done(schedule, index, flight) {
      inspect(edit fleet, inspection.covers, @detections[index])
    }
  }

  risk
}

fn inspect(edit fleet: Fleet, covers: [Coverage], detections: [Split]) {
  proved require are_detections_of(detections, covers)
  claim fleet.world == (old fleet).world.covered(covers)
  claim fleet.hidden_count == (old fleet).hidden_count
    and fleet.world.weights.size == (old fleet).world.weights.size

  for at, coverage in covers {
    fleet.repair(coverage.part, detections[at], proof_only(odds(coverage.detects)))
  }
}
