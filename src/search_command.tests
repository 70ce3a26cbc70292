// What `search` prints, and how it exits.
import server/scenarios { CommandResult }
import ./drafts {
  Draft, InspectionDraft, backup_check, doomed_study, gearbox, gearbox_with_valve, hidden, pump_run,
  teardown, two_pumps,
}
import ./main { run_on }

with scenarios

test "search shows the least laborious that pass, without repeats" {
  schedules = `
    {"pump run": [4, 5], "teardown": [{"from": 5, "to": 9}]},
    {"pump run": [3, 4], "teardown": [9, 7]}
    `
  draft = two_pumps(12, [pump_run, teardown], schedules, limit: 0.0035)
  stdout = """
    12 flights, with a limit of 3.500e-3 on each. Chances are rounded up.
    Searched 14 schedules. The least laborious that pass are shown.

    schedule  pump run  teardown  minutes  peak risk  on flight  average risk  verdict
           3         4         7      300   3.467e-3         12      2.138e-3  passes
          12         3         7      330   2.881e-3          6      1.833e-3  passes
          11         3         9      330   2.895e-3          9      1.972e-3  passes
           1         4         5      540   3.403e-3          4      1.844e-3  passes

    Least laborious within the limit: schedule 3 (pump run every 4 flights, teardown every 7 flights).
    It takes 300 minutes, and its peak risk is 3.467e-3.

    """
  expect run_on(draft, "search study") == CommandResult { stdout }
}

test "search shows the lowest peaks, and exits with 1, if no schedule passes" {
  schedules = `{"pump run": [{"from": 4, "to": 6}, "never"], "teardown": [4, "never"]}`
  draft = two_pumps(12, [pump_run, teardown], schedules, limit: 0.002)
  stdout = """
    12 flights, with a limit of 2.000e-3 on each. Chances are rounded up.
    Searched 8 schedules. Those with the lowest peaks are shown.

    schedule  pump run  teardown  minutes  peak risk  on flight  average risk  verdict
           7         -         4      480   3.403e-3          4      2.244e-3  fails
           5         6         4      510   3.403e-3          4      2.005e-3  fails
           1         4         4      540   3.403e-3          4      2.244e-3  fails
           3         5         4      540   3.403e-3          4      1.827e-3  fails

    No schedule is within the limit.

    """
  expect run_on(draft, "search study --top 4") == CommandResult { exit_code: 1, stdout }
}

test "search shows five rows, unless --top asks for another number" {
  draft = two_pumps(12, [pump_run, teardown], `{"pump run": [{"from": 1, "to": 11}]}`, limit: 1)
  for (option, rows) in [("", 5), (" --top 1", 1), (" --top {Int.max_value()}", 11)] {
    expect run_on(draft, "search study{option}").stdout.count("passes\n") == rows
  }

  result = run_on(draft, "search study --top {each("0", "-1", "1.5", "all")}")
  expect result.exit_code == 2 and result.stdout == "" and result.stderr.contains("--top")
}

test "search counts one schedule in the singular, and copes with a certain loss" {
  draft = Draft { ..doomed_study, schedules: `{}` }
  result = run_on(draft, "search study")
  expect result.exit_code == 1
  expect result.stdout == run_on(draft, "compare study").stdout
    .replace("up.\n", "up.\nSearched 1 schedule. Those with the lowest peaks are shown.\n")
}

test "search ranks by the minutes of the inspections that are done" {
  schedules = `
    {
      "sensor test": [{"from": 4, "to": 7}],
      "pump run": [{"from": 9, "to": 14}],
      "teardown": [20, 30]
    }
    `
  stdout = """
    61 flights, with a limit of 1.150e-7 on each. Chances are rounded up.
    Searched 48 schedules. The least laborious that pass are shown.

    schedule  sensor test  pump run  teardown  minutes  peak risk  on flight  average risk  verdict
          39            7        10        20      850   1.137e-7         20      6.192e-8  passes
          15            5        10        20      855   1.082e-7         20      5.862e-8  passes
          27            6        10        20      855   1.135e-7         60      5.987e-8  passes
           3            4        10        20      870   1.030e-7         20      5.603e-8  passes

    Least laborious within the limit: schedule 39 (sensor test every 7 flights, pump run every 10 flights, teardown every 20 flights).
    It takes 850 minutes, and its peak risk is 1.137e-7.

    """
  expect run_on(gearbox_with_valve(schedules), "search study --top 4") == CommandResult { stdout }
}

test "an inspection that's always skipped keeps its interval, and makes no repeat" {
  var draft = gearbox(13, `{"sensor test": [8, "never"], "pump run": [4], "teardown": [4]}`)
  draft.inspection("pump run").part_of = none
  stdout = """
    13 flights, with a limit of 2.500e-7 on each. Chances are rounded up.
    Searched 2 schedules. The least laborious that pass are shown.

    schedule  sensor test  pump run  teardown  minutes  peak risk  on flight  average risk  verdict
           1            8         4         4      810   2.800e-8          4      1.669e-8  passes
           2            -         4         4      810   2.800e-8          4      1.669e-8  passes

    Least laborious within the limit: schedule 1 (sensor test every 8 flights, pump run every 4 flights, teardown every 4 flights).
    It takes 810 minutes, and its peak risk is 2.800e-8.

    """
  expect run_on(draft, "search study") == CommandResult { stdout }
}

const short_ranges = `{"sensor test": [{"from": 1, "to": 40}], "pump run": [{"from": 1, "to": 50}]}`

test "search ranks schedules that an uninspected valve rules out late" {
  var draft = gearbox(300, short_ranges, limit: 3.3e-7)
  draft.add_part(hidden("valve", 1e-5), lost_with: "main pump")
  stdout = """
    300 flights, with a limit of 3.300e-7 on each. Chances are rounded up.
    Searched 2,000 schedules. The least laborious that pass are shown.

    schedule  sensor test  pump run  teardown  minutes  peak risk  on flight  average risk  verdict
         158            4         8         -     1480   3.300e-7        296      1.731e-7  passes
         109            3         9         -     1485   3.279e-7        297      1.715e-7  passes
          61            2        11         -     1555   3.242e-7        296      1.712e-7  passes
         108            3         8         -     1605   3.207e-7        300      1.703e-7  passes
          60            2        10         -     1615   3.278e-7        300      1.700e-7  passes

    Least laborious within the limit: schedule 158 (sensor test every 4 flights, pump run every 8 flights).
    It takes 1480 minutes, and its peak risk is 3.300e-7.

    """
  expect run_on(draft, "search study") == CommandResult { stdout }
}

test "search finds the lowest peaks when the main pump fails unnoticed" {
  var draft = gearbox(300, short_ranges)
  draft.part("main pump").is_noticed = false
  stdout = """
    300 flights, with a limit of 2.500e-7 on each. Chances are rounded up.
    Searched 2,000 schedules. Those with the lowest peaks are shown.

    schedule  sensor test  pump run  teardown  minutes  peak risk  on flight  average risk  verdict
           1            1         1         -    10465   2.049e-6        300      1.037e-6  fails
           2            1         2         -     5965   2.051e-6        300      1.038e-6  fails
           3            1         3         -     4465   2.053e-6        300      1.039e-6  fails

    No schedule is within the limit.

    """
  expect run_on(draft, "search study --top 3") == CommandResult { exit_code: 1, stdout }
}

test "search fails a peak that's over the limit by a hair" {
  inspections = [backup_check("quick", 1, 0.999999999999999999), backup_check("full", 9, 1)]
  schedules = `{"quick": [1, 2]}, {"full": [2, 1]}`
  draft = two_pumps(20, inspections, schedules, limit: 2e-6, main: 0.001, backup: 0.002)
  stdout = """
    20 flights, with a limit of 2.000e-6 on each. Chances are rounded up.
    Searched 4 schedules. The least laborious that pass are shown.

    schedule  quick  full  minutes  peak risk  on flight  average risk  verdict
           4      -     1      171   2.000e-6          1      2.000e-6  passes

    Least laborious within the limit: schedule 4 (full every flight).
    It takes 171 minutes, and its peak risk is 2.000e-6.

    """
  expect run_on(draft, "search study") == CommandResult { stdout }
}

test "search ranks peaks that differ by a hair" {
  inspections = [backup_check("quick", 1, 0.5), backup_check("full", 9, 0.500000000000000001)]
  schedules = `{"quick": [2, 3]}, {"full": [3, 2]}`
  draft = two_pumps(20, inspections, schedules, limit: 1e-6, main: 0.001, backup: 0.002)
  stdout = """
    20 flights, with a limit of 1.000e-6 on each. Chances are rounded up.
    Searched 4 schedules. Those with the lowest peaks are shown.

    schedule  quick  full  minutes  peak risk  on flight  average risk  verdict
           4      -     2       81   7.934e-6         20      6.165e-6  fails

    No schedule is within the limit.

    """
  expect run_on(draft, "search study --top 1") == CommandResult { exit_code: 1, stdout }
}

test "search ranks peaks however small they are" {
  draft = Draft {
    flights: 12,
    limit: 0,
    parts: [hidden("pump a", 1e-18), hidden("pump b", 1e-18), hidden("pump c", 1e-18)],
    losses: [["pump a", "pump b", "pump c"]],
    inspections: [
      InspectionDraft { name: "check", minutes: 5, detects: [("pump a", 1), ("pump b", 0.5)] },
    ],
    schedules: `{"check": ["never", 6, 4, 3, 2]}`,
  }

  stdout = """
    12 flights, with a limit of 0 on each. Chances are rounded up.
    Searched 5 schedules. Those with the lowest peaks are shown.

    schedule  check  minutes  peak risk  on flight  average risk  verdict
           5      2       25  6.219e-53         12     2.550e-53  fails
           4      3       15  1.008e-52         12     3.769e-53  fails

    No schedule is within the limit.

    """
  expect run_on(draft, "search study --top 2") == CommandResult { exit_code: 1, stdout }
}

test "search ranks an inspection that's part of one that finds nothing" {
  inspections = [
    InspectionDraft { ..pump_run, part_of: "teardown" },
    InspectionDraft { name: "teardown", minutes: 1, detects: [] },
  ]

  schedules = `{"pump run": [3, 4], "teardown": ["never", 4, 5, 6]}`
  draft = two_pumps(13, inspections, schedules, limit: 0.004)
  stdout = """
    13 flights, with a limit of 4.000e-3 on each. Chances are rounded up.
    Searched 8 schedules. The least laborious that pass are shown.

    schedule  pump run  teardown  minutes  peak risk  on flight  average risk  verdict
           5         4         -       90   3.634e-3         12      2.339e-3  passes
           7         4         5       92   3.634e-3         12      2.339e-3  passes
           2         3         4       93   3.588e-3         13      2.147e-3  passes
           1         3         -      120   2.896e-3         12      1.971e-3  passes
           3         3         5      122   2.896e-3         12      1.971e-3  passes

    Least laborious within the limit: schedule 5 (pump run every 4 flights).
    It takes 90 minutes, and its peak risk is 3.634e-3.

    """
  expect run_on(draft, "search study --top 8") == CommandResult { stdout }
}

test "search ranks peaks that come when almost no aircraft is left" {
  inspections = [
    backup_check("pump run", 30, 0.5),
    InspectionDraft { name: "valve test", minutes: 5, detects: [("valve", 0.5)] },
  ]

  schedules = `{"pump run": ["never", 1, 2, 39], "valve test": ["never", 1]}`
  var draft = two_pumps(40, inspections, schedules, limit: 0.5, main: 0.99, backup: 0.9)
  draft.add_part(hidden("valve", 0.05), lost_with: "main pump")
  stdout = """
    40 flights, with a limit of 5.000e-1 on each. Chances are rounded up.
    Searched 8 schedules. Those with the lowest peaks are shown.

    schedule  pump run  valve test  minutes  peak risk  on flight  average risk  verdict
           4         1           1     1365   9.004e-1         40      8.964e-1  fails
           3         1           -     1170   9.006e-1         40      8.964e-1  fails
           6         2           1      765   9.046e-1         40      8.968e-1  fails

    No schedule is within the limit.

    """
  expect run_on(draft, "search study --top 3") == CommandResult { exit_code: 1, stdout }
}
