// Finds a floor under a schedule's peak risk, in far less time than an exact run takes. A floor can
// show that a schedule is too risky, but never that it's safe.
import ./chance { as_ratio }
import ./fleet { Fleet, Split }
import ./floor { Floor }
import ./ratio { Ratio }
import ./study { FlightCount, Flights, Schedule, Study }
import ./survival { Survival }

pub type Screen {
  pub readonly study: read Study,
  failures: List<Split>,          // by hidden part
  survival: List<Split>,          // by state
  detections: List<List<Split>>,  // by inspection, for each part that it covers
  floors: List<Floor>,            // by schedule, as far as each has been flown
}

pub fn Screen.new(study: Study, survival: Survival) -> Screen {
  Screen {
    study,
    failures: study.parts[..study.hidden_count].map(
      part => Split.of(as_ratio(part.failure_chance))
    ),
    survival: survival.weights.map(weight => {
      Split.of(Ratio { numerator: weight, denominator: copy survival.whole })
    }),
    detections: study.inspections.map(inspection => {
      inspection.covers.map(coverage => Split.of(as_ratio(coverage.detects)))
    }),
    floors: List.filled(study.schedules.size, Floor.zero()),
  }
}

// The floor is close to the peak, unless it's near the cutoff or above it.
pub fn Screen.peak_floor(edit self, index: Size, cutoff: Ratio) -> Ratio {
  require index < @study.schedules.size

  enough = Floor.of(cutoff)
  if not @floors[index].exceeds(enough) { @floors[index] = @fly(index, enough) }
  @floors[index].as_ratio()
}

fn Screen.fly(self, index: Size, cutoff: Floor) -> Floor {
  require index < @study.schedules.size

  schedule = @study.schedules[index]
  nearly = cutoff.a_little_less()
  var fleet = Fleet(@study.hidden_count), peak = Floor.zero()
  var flown: FlightCount = 0, last_clearly_under: FlightCount = 0
  while flown < @study.flights {
    for id, failure in @failures { fleet.wear(id, failure) }
    risk = fleet.land(@survival) else break
    flown += 1
    @inspect(edit fleet, schedule, flown)
    if risk.exceeds(peak) { peak = risk }
    if peak.exceeds(cutoff) { break }

    // An exact run may settle a near tie as soon as it gets there, so look only twice as far.
    if nearly.exceeds(peak) { last_clearly_under = flown }
    if flown / 2 > last_clearly_under { break }
  }

  peak
}

fn Screen.inspect(self, edit fleet: Fleet, schedule: Schedule, flight: Flights) {
  require schedule.intervals.size == @study.inspections.size

  for index, inspection in @study.inspections {
    if not @study.is_done(schedule, index, flight) { continue }
    for at, coverage in inspection.covers { fleet.repair(coverage.part, @detections[index][at]) }
  }
}
