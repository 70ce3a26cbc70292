// The studies that tests share. A test starts from a design here, and changes its fields.
import json
import ./chance { Chance }
import ./study { Minutes, Study }
import ./study_file { read_study }

// A study that hasn't been read yet, and so may have mistakes.
pub data Draft {
  flights: Int,
  limit: Chance,
  parts: List<PartDraft>,
  losses: List<List<Text>>,
  inspections: List<InspectionDraft>,
  schedules: Text,  // the entries in JSON, without the brackets around them
  is_nested: Bool = false,
}

pub data PartDraft { name: Text, failure_chance: Chance, is_noticed: Bool }

pub data InspectionDraft {
  name: Text,
  minutes: Minutes,
  detects: List<(Text, Chance)>,
  part_of: Text? = none,
}

pub fn hidden(name: Str, failure_chance: Chance) -> PartDraft {
  PartDraft { name, failure_chance, is_noticed: false }
}

pub fn noticed(name: Str, failure_chance: Chance) -> PartDraft {
  PartDraft { name, failure_chance, is_noticed: true }
}

// An inspection that covers only the backup pump.
pub fn backup_check(name: Str, minutes: Minutes, detects: Chance) -> InspectionDraft {
  InspectionDraft { name, minutes, detects: [("backup pump", detects)] }
}

// A main pump whose failure is noticed, and a backup whose failure isn't.
pub fn two_pumps(
  flights: Int,
  inspections: [InspectionDraft],
  schedules: Str,
  limit: Chance = 0.006,
  main: Chance = 0.1,
  backup: Chance = 0.01,
) -> Draft {
  Draft {
    flights,
    limit,
    parts: [noticed("main pump", main), hidden("backup pump", backup)],
    losses: [["main pump", "backup pump"]],
    inspections,
    schedules,
  }
}

pub const spin = backup_check("spin", 7.5, 1)
pub const pump_run = backup_check("pump run", 30, 0.9)
pub const teardown = backup_check("teardown", 240, 1)

// Each pump fails on one flight in ten, so the figures can be worked out by hand.
pub const small_study = two_pumps(4, [spin], `{}, {"spin": [1, 2]}`, limit: 0.02, backup: 0.1)

// Both pumps fail on the first flight.
pub const doomed_study = Draft {
  ..small_study,
  parts: [noticed("main pump", 1), hidden("backup pump", 1)],
}

// The example's design, except that the sensor test and the pump run are part of the teardown.
pub fn gearbox(flights: Int, schedules: Str, limit: Chance = 2.5e-7) -> Draft {
  Draft {
    flights,
    limit,
    parts: [noticed("main pump", 1e-4), hidden("backup pump", 2e-5), hidden("sensor", 5e-5)],
    losses: [["main pump", "backup pump"], ["main pump", "sensor"]],
    inspections: [
      InspectionDraft {
        name: "sensor test",
        minutes: 5,
        detects: [("sensor", 0.95)],
        part_of: "teardown",
      },
      InspectionDraft { ..pump_run, part_of: "teardown" },
      InspectionDraft { ..teardown, detects: [("backup pump", 1), ("sensor", 1)] },
    ],
    schedules,
  }
}

// Only the teardown covers the valve, so a schedule needs the teardown to pass.
pub fn gearbox_with_valve(schedules: Str) -> Draft {
  var draft = gearbox(61, schedules, limit: 1.15e-7)
  draft.add_part(hidden("valve", 3e-5), lost_with: "main pump")
  draft.inspection("teardown").detects.push(("valve", 1))
  draft
}

// Adds the part, and a loss combination of it and one other.
pub fn Draft.add_part(edit self, take part: PartDraft, lost_with: Str) {
  @losses.push([part.name, lost_with])
  @parts.push(part)
}

pub fn Draft.part(self, name: Str) -> edit PartDraft {
  @parts.first_where(part => part.name == name) else panic("no such part")
}

pub fn Draft.inspection(self, name: Str) -> edit InspectionDraft {
  @inspections.first_where(inspection => inspection.name == name) else panic("no such inspection")
}

pub fn Draft.json(self) -> Text {
  parts = @parts.map(part => field(part.name, part.json()))
  inspections = @inspections.map(inspection => field(inspection.name, inspection.json()))
  var fields: List<Text> = [
    field("flights", "{@flights}"),
    field("limit", "{@limit}"),
    field("parts", object(parts)),
    field("losses", json.encode(@losses)),
    field("inspections", object(inspections)),
    field("schedules", "[{@schedules}]"),
  ]

  if @is_nested { fields.push(field("nested", "true")) }
  object(fields)
}

pub fn Draft.study(self) -> Study { read_study(@json()) }

fn PartDraft.json(self) -> Text {
  var fields: List<Text> = [field("failure_chance", "{@failure_chance}")]
  if @is_noticed { fields.push(field("noticed", "true")) }
  object(fields)
}

fn InspectionDraft.json(self) -> Text {
  detects = @detects.map(((part, chance)) => field(part, "{chance}"))
  var fields: List<Text> = [field("minutes", "{@minutes}"), field("detects", object(detects))]
  if @part_of is some(larger) { fields.push(field("part_of", json.quote(larger))) }
  object(fields)
}

fn field(name: Str, value: Str) -> Text { "{json.quote(name)}: {value}" }
fn object(fields: [Text]) -> Text { "\{{fields.join(", ")}}" }
