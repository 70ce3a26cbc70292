// What `compare` prints, and how it exits.
import server/scenarios { CommandResult }
import ./drafts {
  Draft, backup_check, gearbox, gearbox_with_valve, hidden, noticed, pump_run, small_study,
  teardown, two_pumps,
}
import ./main { run_on }

with scenarios

test "compare lists each schedule, and recommends one" {
  stdout = """
    4 flights, with a limit of 2.000e-2 on each. Chances are rounded up.

    schedule  spin  minutes  peak risk  on flight  average risk  verdict
           1     -        0   3.077e-2          4      2.084e-2  fails
           2     1     22.5   1.000e-2          1      1.000e-2  passes
           3     2      7.5   1.819e-2          2      1.408e-2  passes

    Least laborious within the limit: schedule 3 (spin every 2 flights).
    It takes 7.5 minutes, and its peak risk is 1.819e-2.

    """
  expect run_on(small_study, "compare study") == CommandResult { stdout }
}

test "compare exits with 1 if no schedule passes" {
  result = run_on(Draft { ..small_study, limit: 0.009 }, "compare study")
  expect result.exit_code == 1 and not result.stdout.contains("passes")
  expect result.stdout.ends_with("\nNo schedule is within the limit.\n")
}

test "no inspection is charged after the last flight, so the riskier interval isn't favored" {
  draft = two_pumps(6, [teardown], `{"teardown": [4, 3, 5]}`)
  stdout = """
    6 flights, with a limit of 6.000e-3 on each. Chances are rounded up.

    schedule  teardown  minutes  peak risk  on flight  average risk  verdict
           1         4      240   3.403e-3          4      1.980e-3  passes
           2         3      240   2.689e-3          3      1.860e-3  passes
           3         5      240   4.042e-3          5      2.337e-3  passes

    Least laborious within the limit: schedule 2 (teardown every 3 flights).
    It takes 240 minutes, and its peak risk is 2.689e-3.

    """
  expect run_on(draft, "compare study") == CommandResult { stdout }
}

test "compare has a row for each step of a range, and for never" {
  schedules = `
    {"pump run": ["never", {"from": 3, "to": 12, "step": 4}, 2]},
    {"teardown": [{"from": 4, "to": 5}, {"from": 11, "to": 11}]}
    `
  draft = two_pumps(12, [pump_run, teardown], schedules, limit: 0.0035)
  stdout = """
    12 flights, with a limit of 3.500e-3 on each. Chances are rounded up.

    schedule  pump run  teardown  minutes  peak risk  on flight  average risk  verdict
           1         -         -        0   7.038e-3         12      4.518e-3  fails
           2         3         -       90   2.896e-3         12      2.029e-3  passes
           3         7         -       30   5.132e-3          7      3.134e-3  fails
           4        11         -       30   6.731e-3         11      4.078e-3  fails
           5         2         -      150   2.056e-3         12      1.588e-3  passes
           6         -         4      480   3.403e-3          4      2.244e-3  passes
           7         -         5      480   4.042e-3          5      2.412e-3  fails
           8         -        11      240   6.731e-3         11      4.030e-3  fails

    Least laborious within the limit: schedule 2 (pump run every 3 flights).
    It takes 90 minutes, and its peak risk is 2.896e-3.

    """
  expect run_on(draft, "compare study") == CommandResult { stdout }
}

test "a nested study numbers the schedules that it keeps, with no gaps" {
  schedules = `{"look": [2], "pump run": [{"from": 2, "to": 4}], "teardown": [6, 8, "never"]}, {}`
  var draft =
    two_pumps(12, [backup_check("look", 5, 0.2), pump_run, teardown], schedules, limit: 0.0035)
  draft.is_nested = true
  stdout = """
    12 flights, with a limit of 3.500e-3 on each. Chances are rounded up.

    schedule  look  pump run  teardown  minutes  peak risk  on flight  average risk  verdict
           1     2         2         6      415   2.021e-3          6      1.534e-3  passes
           2     2         2         8      415   2.021e-3          8      1.534e-3  passes
           3     2         2         -      175   2.021e-3         12      1.558e-3  passes
           4     2         4         8      325   3.227e-3          8      2.142e-3  passes
           5     2         4         -       85   3.232e-3         12      2.201e-3  passes
           6     -         -         -        0   7.038e-3         12      4.518e-3  fails

    Least laborious within the limit: schedule 5 (look every 2 flights, pump run every 4 flights).
    It takes 85 minutes, and its peak risk is 3.232e-3.

    """
  expect run_on(draft, "compare study") == CommandResult { stdout }
  for command in ["flights study 5", "states study 5 1"] {
    expect run_on(draft, command).stdout
      .contains("(look every 2 flights, pump run every 4 flights)")
  }
}

test "compare doesn't charge for a small inspection at a teardown" {
  schedules = `{"sensor test": [25], "pump run": [50], "teardown": ["never", 100, 120]}`
  stdout = """
    1,000 flights, with a limit of 2.500e-7 on each. Chances are rounded up.

    schedule  sensor test  pump run  teardown  minutes  peak risk  on flight  average risk  verdict
           1           25        50         -      765   2.419e-7       1000      1.326e-7  passes
           2           25        50       100     2610   2.408e-7        100      1.256e-7  passes
           3           25        50       120     2650   2.412e-7        600      1.153e-7  passes

    Least laborious within the limit: schedule 1 (sensor test every 25 flights, pump run every 50 flights).
    It takes 765 minutes, and its peak risk is 2.419e-7.

    """
  expect run_on(gearbox(1000, schedules), "compare study") == CommandResult { stdout }
}

test "compare recommends a shorter interval that shares the teardown's stops" {
  schedules = `{"sensor test": [5], "pump run": [13, 10], "teardown": [20]}`
  stdout = """
    61 flights, with a limit of 1.150e-7 on each. Chances are rounded up.

    schedule  sensor test  pump run  teardown  minutes  peak risk  on flight  average risk  verdict
           1            5        13        20      885   1.054e-7         39      5.907e-8  passes
           2            5        10        20      855   1.082e-7         20      5.862e-8  passes

    Least laborious within the limit: schedule 2 (sensor test every 5 flights, pump run every 10 flights, teardown every 20 flights).
    It takes 855 minutes, and its peak risk is 1.082e-7.

    """
  expect run_on(gearbox_with_valve(schedules), "compare study") == CommandResult { stdout }
}

test "compare counts ten noticed oil lines against the backup pump" {
  schedules = `{}, {"sensor test": [10, 25], "pump run": [25, 50, 100]}, {"teardown": [25, 50]}`
  var draft = gearbox(200, schedules, limit: 3e-7)
  for n in 1..=10 {
    draft.add_part(noticed("oil line {n}", 1e-6), lost_with: "backup pump")
  }

  stdout = """
    200 flights, with a limit of 3.000e-7 on each. Chances are rounded up.

    schedule  sensor test  pump run  teardown  minutes  peak risk  on flight  average risk  verdict
           1            -         -         -        0   1.416e-6        200      7.155e-7  fails
           2           10        25         -      305   1.136e-7        200      6.379e-8  passes
           3           10        50         -      185   1.743e-7        200      9.471e-8  passes
           4           10       100         -      125   2.927e-7        200      1.515e-7  passes
           5           25        25         -      245   1.923e-7        200      1.044e-7  passes
           6           25        50         -      125   2.530e-7        200      1.354e-7  passes
           7           25       100         -       65   3.712e-7        200      1.921e-7  fails
           8            -         -        25     1680   1.797e-7         25      9.348e-8  passes
           9            -         -        50      720   3.585e-7         50      1.831e-7  fails

    Least laborious within the limit: schedule 6 (sensor test every 25 flights, pump run every 50 flights).
    It takes 125 minutes, and its peak risk is 2.530e-7.

    """
  expect run_on(draft, "compare study") == CommandResult { stdout }
}

test "a fault that a pump run can never see makes the example's schedule fail" {
  schedules = `{"sensor test": [25], "pump run": [50]}, {"teardown": [25]}`
  var draft = gearbox(1000, schedules)
  draft.part("backup pump").failure_chance = 1.8e-5
  draft.add_part(hidden("unseen fault", 2e-6), lost_with: "main pump")
  draft.inspection("pump run").detects = [("backup pump", 1)]
  draft.inspection("teardown").detects.push(("unseen fault", 1))
  stdout = """
    1,000 flights, with a limit of 2.500e-7 on each. Chances are rounded up.

    schedule  sensor test  pump run  teardown  minutes  peak risk  on flight  average risk  verdict
           1           25        50         -      765   4.107e-7       1000      2.138e-7  fails
           2            -         -        25     9360   1.747e-7         25      9.088e-8  passes

    Least laborious within the limit: schedule 2 (teardown every 25 flights).
    It takes 9360 minutes, and its peak risk is 1.747e-7.

    """
  expect run_on(draft, "compare study") == CommandResult { stdout }
}

test "a schedule that covers every fault can break the limit in a longer run" {
  (flights, exit_code) = each((1165, 0), (1166, 1))
  draft = gearbox(flights, `{"sensor test": [22], "pump run": [65]}`)
  expect run_on(draft, "compare study").exit_code == exit_code
}

// Pairs `count` copies of one interval with each of 1 to 40. All 40 nest with 1, and six with 7.
fn many_schedules(interval: Int, count: Size) -> Draft {
  copies = List.filled(count, "{interval}").join(", ")
  schedules = "\{\"spin\": [{copies}], \"look\": [\{\"from\": 1, \"to\": 40}]}"
  two_pumps(41, [backup_check("spin", 1, 0.5), backup_check("look", 1, 0.5)], schedules)
}

test "compare points to search if there are more than 1,000 schedules, repeats included" {
  var draft = many_schedules(1, count: 25)
  draft.schedules += `, {}`
  result = run_on(draft, "compare study")
  expect result.stderr
    == "Comparing 1,001 schedules. The search command finds the best ones sooner.\n"
  expect result.exit_code == 0 and result.stdout.starts_with("41 flights, with a limit")
  expect result.stdout.count("passes\n") == 1000
}

test "nothing points to search for 1,000 schedules, after nesting, or in another command" {
  (draft, command) = each(
    (many_schedules(1, count: 25), "compare study"),
    (Draft { ..many_schedules(7, count: 50), is_nested: true }, "compare study"),
    (many_schedules(1, count: 26), "search study"),
    (many_schedules(1, count: 26), "flights study 1"),
    (many_schedules(1, count: 26), "states study 1 1"),
  )
  result = run_on(draft, command)
  expect result.exit_code == 0 and result.stderr == ""
}

test "compare shows a repeat twice, and gives equal minutes to the lower peak" {
  inspections = [backup_check("look", 12.25, 0.8), backup_check("pump run", 12.25, 0.9)]
  schedules = `{"look": [3]}, {"pump run": [3, 3]}, {"look": [2]}`
  draft = two_pumps(9, inspections, schedules, limit: 0.004)
  stdout = """
    9 flights, with a limit of 4.000e-3 on each. Chances are rounded up.

    schedule  look  pump run  minutes  peak risk  on flight  average risk  verdict
           1     3         -     24.5   3.128e-3          9      2.167e-3  passes
           2     -         3     24.5   2.895e-3          9      2.008e-3  passes
           3     -         3     24.5   2.895e-3          9      2.008e-3  passes
           4     2         -       49   2.250e-3          8      1.679e-3  passes

    Least laborious within the limit: schedule 2 (pump run every 3 flights).
    It takes 24.5 minutes, and its peak risk is 2.895e-3.

    """
  expect run_on(draft, "compare study") == CommandResult { stdout }
}
