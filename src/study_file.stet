// Reads a study from JSON. README.md describes the format.
import decimal { Unbounded }
import json { Json }
import ./chance { Chance, EighteenPlaces }
import ./parts { PartId, PartSet, max_parts, with_part }
import ./refusal { refuse }
import ./schedule_entries { Choices, all_schedules, kept, read_all_schedules }
import ./study {
  Coverage, Flights, Inspection, Minutes, Name, Part, Study, TwoPlaces, are_hidden_first,
  can_cause_loss, hidden_first,
}

// A chance or a time as it's written. These aren't decoded as Decimals, since the library calls one
// with an exponent and too many places "out of range", and refuses an exponent in quotes.
type Written = json.Tree

data StudyEntry is Json {
  flights: Flights,
  limit: Written,
  parts: Map<Text, PartEntry>,
  losses: List<List<Text>>,
  inspections: Map<Text, InspectionEntry>,
  schedules: List<Choices>,
  nested: Bool = false,
}

data PartEntry { failure_chance: Written, noticed: Bool = false }
data InspectionEntry { minutes: Written, detects: Map<Text, Written>, part_of: Text? }

InspectionEntry is Json { null_is_none = false }

type NamedEntry = MapEntry<Text, InspectionEntry>

pub fn read_study(source: [u8]) -> Study {
  // A study has its entries' schedules, in order. If it's nested, it has just those that nest.
  claim if succeeds {
    any json.decode_strict<StudyEntry>(text, _, _) returned written {
      text == source
        and result.schedules
          == kept(all_schedules(written.schedules, result.inspections), written.nested)
    }
  }

  claim if succeeds {
    any json.decode_strict<StudyEntry>(text, _, _) returned written {
      text == source and are_linked_as_written(result.inspections, written.inspections.entry_list())
    }
  }

  entry = json.decode_strict<StudyEntry>(source) catch e {
    refuse(if e.path.is_empty() { "the study" } else { e.path }, "{e.reason}")
  }

  if entry.parts.size > max_parts { refuse("parts", "can't have more than {max_parts} parts") }
  if entry.losses.is_empty() { refuse("losses", "needs at least one combination") }
  if entry.schedules.is_empty() { refuse("schedules", "needs at least one schedule") }

  limit = read_chance("limit", entry.limit)
  numbered = read_parts(entry.parts)
  part_names = numbered.map(part => Text(part.name))
  losses = read_losses(entry.losses, part_names)
  refuse_unused_part(entry)
  inspections = read_inspections(entry.inspections.entry_list(), part_names)
  schedules = read_all_schedules(entry.schedules, inspections, entry.flights, entry.nested)
  Study {
    flights: entry.flights,
    limit,
    parts: numbered,
    hidden_count: numbered.count(part => not part.is_noticed),
    losses,
    inspections,
    schedules,
  }
}

// Returns the parts by PartId.
fn read_parts(entries: Map<Text, PartEntry>) -> List<Part> {
  claim if succeeds {
    result.size == entries.size
      and are_hidden_first(result, result.count(part => not part.is_noticed))
      and result.all_distinct(part => part.name)
      and every part in result { entries.has(part.name) }
  }

  written = entries.entry_list().map(each => read_part(each.key, each.value))
  numbered = hidden_first(written)

  // The names were a Map's keys, so no two are the same, in any order.
  proof permutation_distinct(numbered, written, part => part.name)
  numbered
}

fn read_part(written_name: Str, entry: PartEntry) -> Part {
  claim if succeeds { result.name == written_name }

  name = read_name("parts", written_name)
  failure_chance = read_chance("parts.{name}.failure_chance", entry.failure_chance)
  Part { name, failure_chance, is_noticed: entry.noticed }
}

fn read_losses(combinations: [List<Text>], part_names: [Text]) -> List<PartSet> {
  require part_names.size <= max_parts
  proved require part_names.all_distinct(name => name)
  claim if succeeds {
    every id, name in part_names {
      if combinations.any(names => names.has(name)) { can_cause_loss(id, result) }
    }
  }

  var losses = List<PartSet>()
  for index, names in combinations {
    losses.push(read_combination("losses[{index}]", names, part_names))
  }

  losses
}

fn refuse_unused_part(entry: StudyEntry) {
  claim succeeds == every name, _ in entry.parts { entry.losses.any(names => names.has(name)) }

  for name, _ in entry.parts {
    if not entry.losses.any(names => names.has(name)) {
      refuse("parts.{name}", "is in no loss combination")
    }
  }
}

fn read_combination(place: Str, names: [Text], part_names: [Text]) -> PartSet {
  require part_names.size <= max_parts
  proved require part_names.all_distinct(name => name)
  claim if succeeds {
    every id, name in part_names {
      if names.has(name) { parts.has_part(result, id) }
    }
  }

  if names.is_empty() { refuse(place, "needs at least one part") }
  var combination: PartSet = 0
  for name in names {
    part = find_part(place, name, part_names)

    // This may be meant as two of a kind, but it would count as one failure.
    if parts.has_part(combination, part) { refuse(place, "has {json.quote(name)} twice") }
    combination = with_part(combination, part, true)
  }

  combination
}

fn read_inspections(entries: [NamedEntry], part_names: [Text]) -> List<Inspection> {
  require part_names.size <= max_parts
  claim if succeeds {
    every inspection in result {
      inspection.fits(part_names.size) and inspection.fits_among(result)
    }
  }

  claim if succeeds { are_linked_as_written(result, entries) }

  entries.map(each => read_inspection(each.key, each.value, entries, part_names))
}

// Each inspection has its entry's name, and is part of just the one that its entry names, if any.
spec fn are_linked_as_written(inspections: [Inspection], entries: [NamedEntry]) -> Bool {
  inspections.size == entries.size and every index, inspection in inspections {
    written = entries[index]
    inspection.name == written.key and match inspection.part_of {
      some(position) =>
        entries.get(position) is some(larger) and written.value.part_of == larger.key
      none => written.value.part_of is none
    }
  }
}

fn read_inspection(
  written_name: Str,
  entry: InspectionEntry,
  entries: [NamedEntry],
  part_names: [Text],
) -> Inspection {
  require part_names.size <= max_parts
  claim if succeeds { result.fits(part_names.size) }
  claim if succeeds { result.name == written_name }
  claim if succeeds { (result.part_of is none) == (entry.part_of is none) }
  claim if succeeds and result.part_of is some(position) {
    entries.get(position) is some(larger)
      and entry.part_of == larger.key
      and larger.value.part_of is none
  }

  name = read_name("inspections", written_name)
  place = "inspections.{name}"
  covers = entry.detects.map((part_name, written) => {
    part = find_part("{place}.detects", part_name, part_names)
    Coverage { part, detects: read_chance("{place}.detects.{part_name}", written) }
  })

  minutes = read_minutes("{place}.minutes", entry.minutes)
  part_of = entry.part_of.map(larger => find_larger("{place}.part_of", name, larger, entries))
  Inspection { name, minutes, covers, part_of }
}

fn find_larger(place: Str, own_name: Str, name: Str, entries: [NamedEntry]) -> Size {
  if name == own_name { refuse(place, "an inspection can't be part of itself") }
  position = entries.find_where(each => each.key == name)
    else refuse(place, "no inspection is named {json.quote(name)}")
  if entries[position].value.part_of is not none {
    refuse(place, "{json.quote(name)} has a part_of of its own")
  }

  position
}

fn read_name(place: Str, written: Str) -> Name {
  Name.of(written) else refuse(place, "the name {json.quote(written)} is blank")
}

fn read_chance(place: Str, written: Written) -> Chance {
  number = read_decimal<EighteenPlaces>(place, written) else refuse(place, "must be 0 to 1")
  Chance.of(number) else refuse(place, "must be 0 to 1")
}

fn read_minutes(place: Str, written: Written) -> Minutes {
  number = read_decimal<TwoPlaces>(place, written) else refuse(place, "is out of range")
  Minutes.of(number) else refuse(place, "must be at least 0")
}

// Never rounds. Returns none if the number is too far from zero for a D.
fn read_decimal<D: Decimal>(place: Str, written: Written) -> D? {
  exact = match written {
    :number(number) => Unbounded.read(number.source)
    :text(text) => Unbounded.read(text)
    else => none
  }

  number = exact else refuse(place, "must be a number")
  (_, places) = number.size()
  if places > D.places {
    refuse(place, "must have at most {D.places} decimal places, but has {places}")
  }

  number.to<D>()
}

fn find_part(place: Str, name: Str, part_names: [Text]) -> PartId {
  require part_names.size <= max_parts
  claim if succeeds { result < part_names.size and part_names[result] == name }

  part_names.find_where(each => each == name)
    else refuse(place, "no part is named {json.quote(name)}")
}
