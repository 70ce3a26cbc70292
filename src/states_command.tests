// What `states` prints, and how it exits.
import server/scenarios { CommandResult }
import ./drafts {
  Draft, InspectionDraft, doomed_study, hidden, noticed, pump_run, small_study, teardown, two_pumps,
}
import ./main { refused, run_on }

with scenarios

test "states lists the distribution, whose total is exactly one" {
  stdout = """
    After flight 3 of schedule 3 (spin every 2 flights).
    Chances are exact.

    state                chance
    all working          0.8748
    failed: backup pump  0.08748
    lubrication lost     0.03772
    total                1

    """
  expect run_on(small_study, "states study 3 3 --exact") == CommandResult { stdout }
  expect run_on(small_study, "states study 1 4").stdout.ends_with(
    "failed: backup pump  2.625e-1\nlubrication lost     8.146e-2\ntotal                1\n"
  )
}

test "states has only the losses once they're certain" {
  expect run_on(doomed_study, "states study 1 4 --exact").stdout
    .ends_with("chance\nlubrication lost  1\ntotal             1\n")
}

test "states answers for the last flight of the longest run" {
  last = Int.max_value()
  draft = Draft { ..doomed_study, flights: last }
  stdout = """
    After flight {last} of schedule 1 (no inspections).
    Chances are exact.

    state             chance
    lubrication lost  1
    total             1

    """
  expect run_on(draft, "states study 1 {last} --exact") == CommandResult { stdout }
}

test "after the last flight, hidden faults are still there and noticed ones are repaired" {
  draft = two_pumps(2, [teardown], `{"teardown": [1]}`)
  stdout = """
    After flight 2 of schedule 1 (teardown every flight).
    Chances are exact.

    state                chance
    all working          0.98901
    failed: backup pump  0.008991
    lubrication lost     0.001999
    total                1

    """
  expect run_on(draft, "states study 1 2 --exact") == CommandResult { stdout }
}

test "states is exact when noticed parts are combined with each other, and inspected" {
  draft = Draft {
    flights: 4,
    limit: 0.1,
    parts: [
      noticed("main pump", 0.1),
      hidden("backup pump", 0.2),
      noticed("oil line", 0.3),
      hidden("sensor", 0.1),
      noticed("cooler", 0.5),
    ],
    losses: [
      ["main pump", "backup pump"],
      ["main pump", "sensor"],
      ["oil line", "cooler"],
      ["oil line", "backup pump", "sensor"],
    ],
    inspections: [
      InspectionDraft {
        name: "check",
        minutes: 10,
        detects: [("backup pump", 0.5), ("oil line", 0.5)],
      },
    ],
    schedules: `{"check": [2]}`,
  }

  stdout = """
    After flight 2 of schedule 1 (check every 2 flights).
    Chances are exact.

    state                        chance
    all working                  0.464083425
    failed: backup pump          0.089539425
    failed: sensor               0.09092655
    failed: backup pump, sensor  0.01601775
    lubrication lost             0.33943285
    total                        1

    """
  expect run_on(draft, "states study 1 2 --exact") == CommandResult { stdout }
}

// Its noticed and hidden parts take turns in the file.
const mixed_parts = Draft {
  flights: 6,
  limit: 0.05,
  parts: [
    noticed("main pump", 0.1),
    hidden("valve", 0.05),
    noticed("cooler", 0.2),
    hidden("backup pump", 0.1),
    hidden("sensor", 0.02),
  ],
  losses: [["main pump", "backup pump"], ["cooler", "valve"], ["main pump", "cooler", "sensor"]],
  inspections: [InspectionDraft { ..pump_run, detects: [("backup pump", 1), ("cooler", 0.5)] }],
  schedules: `{"pump run": [2]}`,
}

test "states names the parts in the file's order, and leaves out what can't happen" {
  stdout = """
    After flight 4 of schedule 1 (pump run every 2 flights).
    Chances are rounded up. The total is exact.

    state                  chance
    all working            7.098e-1
    failed: valve          9.410e-2
    failed: sensor         5.718e-2
    failed: valve, sensor  7.816e-3
    lubrication lost       1.312e-1
    total                  1

    """
  expect run_on(mixed_parts, "states study 1 4") == CommandResult { stdout }
}

test "states refuses a flight after the last" {
  expect run_on(mixed_parts, "states study 1 7") == refused("FLIGHT must be 1 to 6")
}
