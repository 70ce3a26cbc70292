// Reads a study from JSON. README.md describes the format.
import decimal { Unbounded }
import json { Json }
import ./chance { Chance, EighteenPlaces }
import ./parts { PartId, PartSet, max_parts, with_part }
import ./study {
  Coverage, Flights, Inspection, Minutes, Part, Schedule, Study, TwoPlaces, max_schedules,
}

// Says what's wrong with a study, and where.
pub data Invalid { message: Text }

// A chance or a time as it's written. These aren't decoded as Decimals, since the library calls one
// with an exponent and too many places "out of range", and refuses an exponent in quotes.
type Written = json.Tree

data StudyEntry is Json {
  flights: Flights,
  limit: Written,
  parts: Map<Text, PartEntry>,
  losses: List<List<Text>>,
  inspections: Map<Text, InspectionEntry>,
  schedules: List<Map<Text, List<Flights>>>,
}

data PartEntry { failure_chance: Written, noticed: Bool = false }
data InspectionEntry { minutes: Written, detects: Map<Text, Written> }

pub fn read_study(source: [u8]) -> Study {
  entry = json.decode_strict<StudyEntry>(source) catch e {
    refuse(if e.path.is_empty() { "the study" } else { e.path }, "{e.reason}")
  }

  if entry.parts.size > max_parts { refuse("parts", "can't have more than {max_parts} parts") }
  if entry.losses.is_empty() { refuse("losses", "needs at least one combination") }
  if entry.schedules.is_empty() { refuse("schedules", "needs at least one schedule") }

  part_names = entry.parts.keys()
  var study = Study {
    flights: entry.flights,
    limit: read_chance("limit", entry.limit),
    parts: entry.parts.map((name, part) => {
      failure_chance = read_chance("parts.{name}.failure_chance", part.failure_chance)
      Part { name, failure_chance, is_noticed: part.noticed }
    }),
    losses: [],
    inspections: entry.inspections.map((name, each) => read_inspection(name, each, part_names)),
    schedules: [],
  }

  for index, names in entry.losses {
    study.losses.push(read_combination("losses[{index}]", names, part_names))
  }

  for index, choices in entry.schedules {
    study.schedules.append(read_schedules("schedules[{index}]", choices, study.inspections))
  }

  study
}

fn read_combination(place: Str, names: [Text], part_names: [Text]) -> PartSet {
  require part_names.size <= max_parts

  if names.is_empty() { refuse(place, "needs at least one part") }
  var combination: PartSet = 0
  for name in names {
    part = find_part(place, name, part_names)

    // This may be meant as two of a kind, but it would count as one failure.
    if parts.has_part(combination, part) { refuse(place, "has {json.quote(name)} twice") }
    combination = with_part(combination, part, true)
  }

  combination
}

fn read_inspection(name: Str, entry: InspectionEntry, part_names: [Text]) -> Inspection {
  require part_names.size <= max_parts
  claim if succeeds { result.fits(part_names.size) }

  place = "inspections.{name}"
  covers = entry.detects.map((part_name, written) => {
    part = find_part("{place}.detects", part_name, part_names)
    Coverage { part, detects: read_chance("{place}.detects.{part_name}", written) }
  })

  Inspection { name, minutes: read_minutes("{place}.minutes", entry.minutes), covers }
}

// Returns a schedule for each way to choose one interval for every inspection that's named.
fn read_schedules(
  place: Str,
  choices: Map<Text, List<Flights>>,
  inspections: [Inspection],
) -> List<Schedule> {
  claim if succeeds {
    every schedule in result { schedule.intervals.size == inspections.size }
  }

  var schedules: List<Schedule> = [Schedule { intervals: List.filled(inspections.size, none) }]
  for name, intervals in choices {
    // Too many are never built, even if the study would then be refused.
    invariant schedules.size <= max_schedules
    invariant every schedule in schedules { schedule.intervals.size == inspections.size }

    inspection = inspections.find_where(each => each.name == name)
      else refuse(place, "no inspection is named {json.quote(name)}")
    if intervals.is_empty() { refuse("{place}.{name}", "needs at least one interval") }

    schedules = schedules.flat_map(schedule => {
      intervals.map(interval => {
        var chosen = schedule
        chosen.intervals[inspection] = interval
        chosen
      })
    })
  }

  schedules
}

fn read_chance(place: Str, written: Written) -> Chance {
  number = read_decimal<EighteenPlaces>(place, written) else refuse(place, "must be 0 to 1")
  Chance.of(number) else refuse(place, "must be 0 to 1")
}

fn read_minutes(place: Str, written: Written) -> Minutes {
  number = read_decimal<TwoPlaces>(place, written) else refuse(place, "is out of range")
  Minutes.of(number) else refuse(place, "must be at least 0")
}

// Never rounds. Returns none if the number is too far from zero for a D.
fn read_decimal<D: Decimal>(place: Str, written: Written) -> D? {
  exact = match written {
    :number(number) => Unbounded.read(number.source)
    :text(text) => Unbounded.read(text)
    else => none
  }

  number = exact else refuse(place, "must be a number")
  (_, places) = number.size()
  if places > D.places {
    refuse(place, "must have at most {D.places} decimal places, but has {places}")
  }

  number.to<D>()
}

fn find_part(place: Str, name: Str, part_names: [Text]) -> PartId {
  require part_names.size <= max_parts
  claim if succeeds { result < part_names.size }

  part_names.find_where(each => each == name)
    else refuse(place, "no part is named {json.quote(name)}")
}

fn refuse(place: Str, problem: Str) -> never { fail Invalid { message: "{place}: {problem}" } }
