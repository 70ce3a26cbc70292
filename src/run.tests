import ./drafts { Draft, InspectionDraft, small_study, spin }
import ./ratio_text { exact_text, rounded_up_text }
import ./study { Coverage, Inspection }

// The small study, with one schedule. Its spin is perfect, unless `detects` says otherwise.
fn spun_every(
  interval: Int?,
  flights: Int,
  limit: Chance = 1,
  detects: [(Text, Chance)] = spin.detects,
) -> Study {
  Draft {
    ..small_study,
    flights,
    limit,
    inspections: [InspectionDraft { ..spin, detects }],
    schedules: interval.map(n => "\{\"spin\": [{n}]}") else `{}`,
  }.study()
}

fn risks_of(study: Study) -> List<Text> {
  survival = Survival(study)
  var run = Run(study, survival, study.schedules[0]), risks = List<Text>()
  while not run.is_over() { risks.push(rounded_up_text(run.fly())) }
  risks
}

fn outcome_of(study: Study) -> Outcome { assess(study, Survival(study), study.schedules[0]) }

// By hand: 0.09 / 0.99 = 1/11 of the aircraft begin flight 2 with a failed backup, so its risk is
// (1/11 + 10/11 * 0.1) * 0.1 = 1/55.
test "a perfect inspection takes the risk back to that of the first flight" {
  study = spun_every(2, flights: 4)
  expect risks_of(study) == ["1.000e-2", "1.819e-2", "1.000e-2", "1.819e-2"]
  outcome = outcome_of(study)
  expect outcome.peak.compare(Ratio.of(1, 55)) == 0 and outcome.worst_flight == 2
  expect exact_text(outcome.lost) == "0.055216"
  expect outcome.average.compare(Ratio.of(28, 1990)) == 0
  expect exact_text(outcome.minutes) == "7.5"
}

test "a missed fault carries forward" {
  // Half of that 1/11 is left: (1/22 + 21/22 * 0.1) * 0.1 = 31/2200.
  study = spun_every(1, flights: 2, detects: [("backup pump", 0.5)])
  expect outcome_of(study).peak.compare(Ratio.of(31, 2200)) == 0
}

test "an inspection that doesn't cover the fault, or never detects it, changes nothing" {
  uninspected = risks_of(spun_every(none, flights: 6))
  detects: List<(Text, Chance)> = each([("main pump", 1)], [("backup pump", 0)], [])
  expect risks_of(spun_every(1, flights: 6, detects: detects)) == uninspected
}

test "a good average doesn't make up for the worst flight" {
  outcome = outcome_of(spun_every(2, flights: 4, limit: 0.015))
  expect outcome.average.compare(Ratio.of(15, 1000)) < 0 and not outcome.passes
}

test "the limit is met exactly, to its last digit" {
  expect outcome_of(spun_every(1, flights: 5, limit: 0.01)).passes
  expect not outcome_of(spun_every(1, flights: 5, limit: 0.009999999999999999)).passes
  expect outcome_of(spun_every(none, flights: 2, limit: 0.018181818181818182)).passes
  expect not outcome_of(spun_every(none, flights: 2, limit: 0.018181818181818181)).passes
}

test "a run ends once the loss is certain" {
  var study = spun_every(1, flights: 5, limit: 0.5)
  for edit part in study.parts { part.failure_chance = 1 }
  expect risks_of(study) == ["1.000e0"]
  expect not outcome_of(study).passes
}

test "an inspection is charged only between two flights, however long the run" {
  for (flights, interval, minutes) in [
    (1000, 500, "7.5"),
    (1000, 501, "7.5"),
    (1000, 999, "7.5"),
    (1001, 500, "15"),
    (Int.max_value(), 1, "69175290276410818545"),
  ] {
    study = spun_every(interval, flights)
    expect exact_text(study.minutes(study.schedules[0])) == minutes
  }
}

// Two pumps, with a perfect spin that's part of a strip. The strip takes no time.
fn spin_in_strip(
  flights: Int,
  interval: Flights,
  strip: Flights?,
  covers: [Coverage] = [],
) -> Study {
  study = spun_every(none, flights)
  Study {
    ..study,
    inspections: [
      Inspection { ..study.inspections[0], part_of: 1 },
      Inspection { name: "strip", minutes: 0, covers },
    ],
    schedules: [Schedule { intervals: [interval, strip] }],
  }
}

test "a skipped inspection finds nothing, even where the larger one is worse at it" {
  expect risks_of(spin_in_strip(6, 2, 2)) == risks_of(spun_every(none, flights: 6, detects: []))
  expect risks_of(spin_in_strip(6, 2, 2, [Coverage { part: 0, detects: 0.5 }]))
    == risks_of(spun_every(2, flights: 6, detects: [("backup pump", 0.5)]))
}

test "nothing is skipped if the larger inspection is never done" {
  expect risks_of(spin_in_strip(6, 2, none)) == risks_of(spun_every(2, flights: 6))
}

test "an inspection is charged only at the stops that it doesn't share, however long the run" {
  longest = Int.max_value()
  for (flights, interval, strip, minutes) in [
    (12, 4, some(6), "15"),
    (13, 4, some(6), "15"),
    (17, 4, some(6), "22.5"),
    (13, 4, none, "22.5"),
    (13, 4, some(4), "0"),
    (13, 4, some(2), "0"),
    (longest, 1, some(2), "34587645138205409272.5"),
    (longest, longest - 1, some(longest - 2), "7.5"),
    (longest, longest / 2, some(longest - 1), "7.5"),
  ] {
    study = spin_in_strip(flights, interval, strip)
    expect exact_text(study.minutes(study.schedules[0])) == minutes
  }
}
