// These tests run the real main on a simulated machine.
import server/scenarios { CommandResult, run_command, start_command, write_file }
import ./drafts { Draft }

// Runs a command line on a machine whose only file, `study`, holds the draft.
pub fn run_on(draft: Draft, arguments: Str) -> CommandResult {
  var result = CommandResult {}
  with_study(draft, () => { result = run_command(arguments) })
  result
}

fn with_study(draft: Draft, scene: fn()) {
  scenarios.run(main, autostart: false, files: [("study", draft.json())], scene)
}

// It's small enough to work out by hand, as run.tests does.
const pumps = `
  {
    "flights": 4,
    "limit": 0.02,
    "parts": {
      "main": {"failure_chance": 0.1, "noticed": true},
      "backup": {"failure_chance": 0.1}
    },
    "losses": [["main", "backup"]],
    "inspections": {"spin": {"minutes": 7.5, "detects": {"backup": 1}}},
    "schedules": [{}, {"spin": [1, 2]}]
  }
  `

fn with_tool(scene: fn()) {
  scenarios.run(main, autostart: false, files: [("pumps", pumps)], scene)
}

test "compare lists each schedule, and recommends one" with scenarios {
  stdout = """
    4 flights, with a limit of 2.000e-2 on each. Chances are rounded up.

    schedule  spin  minutes  peak risk  on flight  average risk  verdict
           1     -        0   3.077e-2          4      2.084e-2  fails
           2     1     22.5   1.000e-2          1      1.000e-2  passes
           3     2      7.5   1.819e-2          2      1.408e-2  passes

    Least laborious within the limit: schedule 3 (spin every 2 flights).
    It takes 7.5 minutes, and its peak risk is 1.819e-2.

    """
  with_tool(() => {
    expect run_command("compare pumps") == CommandResult { stdout }
  })
}

test "compare exits with 1 if no schedule passes" with scenarios {
  with_tool(() => {
    write_file("strict", pumps.replace("0.02", "0.009"))
    result = run_command("compare strict")
    expect result.exit_code == 1 and not result.stdout.contains("passes")
    expect result.stdout.ends_with("\nNo schedule is within the limit.\n")
  })
}

test "a name can't send control characters to the terminal" with scenarios {
  with_tool(() => {
    write_file("odd", pumps.replace("spin", `sp\u001bin`).replace("backup", `back\u001bup`))
    result = run_command(each("compare odd", "search odd", "flights odd 3", "states odd 3 1"))
    expect result.exit_code == 0 and not result.stdout.bytes.has(0x1b)
  })
}

test "a name can't forge a line of the report" with scenarios {
  with_tool(() => {
    write_file("odd", pumps.replace("spin", `sp\nin`).replace("backup", `back\nup`))
    command = each("compare FILE", "search FILE", "flights FILE 3", "states FILE 3 1")
    expect run_command(command.replace("FILE", "odd")).stdout.lines().size
      == run_command(command.replace("FILE", "pumps")).stdout.lines().size
  })
}

fn refused(message: Str) -> CommandResult {
  CommandResult { exit_code: 2, stderr: "hidden-backup: {message}\n" }
}

test "a bad study or command line exits with 2" with scenarios {
  with_tool(() => {
    write_file("typo", pumps.replace(`"backup"]`, `"bakup"]`))
    expect run_command("compare typo") == refused(`losses[0]: no part is named "bakup"`)
    expect run_command("compare absent") == refused(`"absent": no such file or folder`)
    expect run_command("flights pumps {each(0, 4)}")
      == refused("SCHEDULE must be 1 to 3, as compare lists them")
    expect run_command("states pumps 1 {each(0, 5)}") == refused("FLIGHT must be 1 to 4")
    expect run_command("compare").exit_code == 2
    expect run_command("--help").stdout.contains("usage")
  })
}

test "a reader that goes away ends the tool with 141" with scenarios {
  with_tool(() => {
    process = start_command("compare pumps")
    process.close_output()
    expect process.wait_for_exit(1m) == 141
  })
}

// A study of two pumps, with these inspections and these entries for its schedules.
fn design(flights: Int, inspections: Str, schedules: Str) -> Text {
  """
    \{
      "flights": {flights},
      "limit": 0.006,
      "parts": \{
        "main pump": \{"failure_chance": 0.1, "noticed": true},
        "backup pump": \{"failure_chance": 0.01}
      },
      "losses": [["main pump", "backup pump"]],
      "inspections": \{{inspections}},
      "schedules": [{schedules}]
    }
    """
}

// Has a field with this value for each of "check 1", "check 2" and so on.
fn checks(count: Size, value: Str) -> Text {
  List.filled_by(count, n => "\"check {n + 1}\": {value}").join(", ")
}

const half_check = `{"minutes": 1, "detects": {"backup pump": 0.5}}`
const ten_intervals = "[1, 2, 3, 4, 5, 6, 7, 8, 9, 10]"

fn expect_every_command_refuses(source: Str, message: Str) {
  write_file("study", source)
  for command in ["states study 1 1", "flights study 1", "compare study", "search study"] {
    expect run_command(command) == refused(message)
  }
}

test "a study that stands for too many schedules is refused" with scenarios {
  message = "schedules: can't stand for more than 100,000 schedules"
  with_tool(() => {
    one_over = design(20, checks(5, half_check), "\{{checks(5, ten_intervals)}}, \{}")
    expect_every_command_refuses(one_over, message)
    far_over = design(20, checks(8, half_check), "\{{checks(8, ten_intervals)}}")
    expect_every_command_refuses(far_over, message)
  })
}

// Of these intervals, 1 nests with all 40, and 7 with only six.
fn many_schedules(spins: Str, more: Str = "") -> Text {
  entry = "\{\"check 1\": [{spins}], \"check 2\": [\{\"from\": 1, \"to\": 40}]}"
  design(41, checks(2, half_check), entry + more)
}

fn repeated(item: Str, count: Size) -> Text { List.filled(count, "{item}").join(", ") }

test "compare points to search if there are more than 1,000 schedules, repeats included"
    with scenarios {
  with_tool(() => {
    write_file("study", many_schedules(repeated("1", 25), ", \{}"))
    result = run_command("compare study")
    expect result.stderr
      == "Comparing 1,001 schedules. The search command finds the best ones sooner.\n"
    expect result.exit_code == 0 and result.stdout.starts_with("41 flights, with a limit")
    expect result.stdout.count("passes\n") == 1000
  })
}

test "nothing points to search for 1,000 schedules, after nesting, or in another command"
    with scenarios {
  with_tool(() => {
    write_file("thousand", many_schedules(repeated("1", 25)))
    write_file("nested", nested(many_schedules(repeated("7", 50))))
    write_file("more", many_schedules(repeated("1", 26)))
    result = run_command(
      each("compare thousand", "compare nested", "search more", "flights more 1", "states more 1 1")
    )
    expect result.exit_code == 0 and result.stderr == ""
  })
}

const teardown = `"teardown": {"minutes": 240, "detects": {"backup pump": 1}}`

test "a study with a part that's in no loss combination is refused" with scenarios {
  source = design(6, teardown, `{"teardown": [4, 3, 5]}`)
    .replace("0.01}", `0.01}, "sensor": {"failure_chance": 0.02}`)
  with_tool(() => expect_every_command_refuses(source, "parts.sensor: is in no loss combination"))
}

test "no inspection is charged after the last flight, so the riskier interval isn't favored"
    with scenarios {
  stdout = """
    6 flights, with a limit of 6.000e-3 on each. Chances are rounded up.

    schedule  teardown  minutes  peak risk  on flight  average risk  verdict
           1         4      240   3.403e-3          4      1.980e-3  passes
           2         3      240   2.689e-3          3      1.860e-3  passes
           3         5      240   4.042e-3          5      2.337e-3  passes

    Least laborious within the limit: schedule 2 (teardown every 3 flights).
    It takes 240 minutes, and its peak risk is 2.689e-3.

    """
  with_tool(() => {
    write_file("study", design(6, teardown, `{"teardown": [4, 3, 5]}`))
    expect run_command("compare study") == CommandResult { stdout }
  })
}

test "a study with an interval as long as its run is refused" with scenarios {
  message = "schedules[0].teardown[1]: must be shorter than the run of 6 flights"
  with_tool(
    () => expect_every_command_refuses(design(6, teardown, `{"teardown": [3, 6]}`), message)
  )
}

test "a study with a blank name is refused, even if no schedule uses it" with scenarios {
  blank = `" ": {"minutes": 5, "detects": {"backup pump": 0.5}}`
  source = design(6, "{teardown}, {blank}", `{"teardown": [4, 3, 5]}`)
  with_tool(() => expect_every_command_refuses(source, `inspections: the name " " is blank`))
}

const pump_run = `"pump run": {"minutes": 30, "detects": {"backup pump": 0.9}}`

// Twelve flights, with a pump run and a teardown to choose from.
fn twelve_flights(schedules: Str, limit: Str = "0.0035") -> Text {
  design(12, "{pump_run}, {teardown}", schedules).replace("0.006", limit)
}

test "compare has a row for each step of a range, and for never" with scenarios {
  schedules = `
    {"pump run": ["never", {"from": 3, "to": 12, "step": 4}, 2]},
    {"teardown": [{"from": 4, "to": 5}, {"from": 11, "to": 11}]}
    `
  stdout = """
    12 flights, with a limit of 3.500e-3 on each. Chances are rounded up.

    schedule  pump run  teardown  minutes  peak risk  on flight  average risk  verdict
           1         -         -        0   7.038e-3         12      4.518e-3  fails
           2         3         -       90   2.896e-3         12      2.029e-3  passes
           3         7         -       30   5.132e-3          7      3.134e-3  fails
           4        11         -       30   6.731e-3         11      4.078e-3  fails
           5         2         -      150   2.056e-3         12      1.588e-3  passes
           6         -         4      480   3.403e-3          4      2.244e-3  passes
           7         -         5      480   4.042e-3          5      2.412e-3  fails
           8         -        11      240   6.731e-3         11      4.030e-3  fails

    Least laborious within the limit: schedule 2 (pump run every 3 flights).
    It takes 90 minutes, and its peak risk is 2.896e-3.

    """
  with_tool(() => {
    write_file("study", twelve_flights(schedules))
    expect run_command("compare study") == CommandResult { stdout }
  })
}

test "a range of a trillion intervals is refused at once" with scenarios {
  source =
    design(1_000_000_000_000_000, pump_run, `{"pump run": [{"from": 1, "to": 1000000000000}]}`)
  message = "schedules: can't stand for more than 100,000 schedules"
  with_tool(() => expect_every_command_refuses(source, message))
}

fn nested(source: Str) -> Text { source.replace(`"schedules"`, `"nested": true, "schedules"`) }

test "a nested study numbers the schedules that it keeps, with no gaps" with scenarios {
  look = `"look": {"minutes": 5, "detects": {"backup pump": 0.2}}`
  schedules = `{"look": [2], "pump run": [{"from": 2, "to": 4}], "teardown": [6, 8, "never"]}, {}`
  source = design(12, "{look}, {pump_run}, {teardown}", schedules).replace("0.006", "0.0035")
  stdout = """
    12 flights, with a limit of 3.500e-3 on each. Chances are rounded up.

    schedule  look  pump run  teardown  minutes  peak risk  on flight  average risk  verdict
           1     2         2         6      415   2.021e-3          6      1.534e-3  passes
           2     2         2         8      415   2.021e-3          8      1.534e-3  passes
           3     2         2         -      175   2.021e-3         12      1.558e-3  passes
           4     2         4         8      325   3.227e-3          8      2.142e-3  passes
           5     2         4         -       85   3.232e-3         12      2.201e-3  passes
           6     -         -         -        0   7.038e-3         12      4.518e-3  fails

    Least laborious within the limit: schedule 5 (look every 2 flights, pump run every 4 flights).
    It takes 85 minutes, and its peak risk is 3.232e-3.

    """
  with_tool(() => {
    write_file("study", nested(source))
    expect run_command("compare study") == CommandResult { stdout }
    for command in ["flights study 5", "states study 5 1"] {
      expect run_command(command).stdout
        .contains("(look every 2 flights, pump run every 4 flights)")
    }
  })
}

test "an interval that's too long is refused, even if nesting would drop it" with scenarios {
  source = nested(twelve_flights(`{"pump run": [5], "teardown": [{"from": 5, "to": 12}]}`))
  message = "schedules[0].teardown[0]: must be shorter than the run of 12 flights"
  with_tool(() => expect_every_command_refuses(source, message))
}

test "an entry in which nothing nests is refused" with scenarios {
  schedules = `
    {"pump run": [3], "teardown": [6]},
    {"pump run": [4], "teardown": [{"from": 5, "to": 7}]}
    `
  message = "schedules[1]: has no schedule whose intervals nest"
  with_tool(() => expect_every_command_refuses(nested(twelve_flights(schedules)), message))
}

// The example's design, in which the sensor test and the pump run are part of the teardown.
fn gearbox(flights: Int, schedules: Str) -> Text {
  text = `
    {
      "flights": FLIGHTS,
      "limit": 2.5e-7,
      "parts": {
        "main pump": {"failure_chance": 1e-4, "noticed": true},
        "backup pump": {"failure_chance": 2e-5},
        "sensor": {"failure_chance": 5e-5}
      },
      "losses": [["main pump", "backup pump"], ["main pump", "sensor"]],
      "inspections": {
        "sensor test": {"minutes": 5, "detects": {"sensor": 0.95}, "part_of": "teardown"},
        "pump run": {"minutes": 30, "detects": {"backup pump": 0.9}, "part_of": "teardown"},
        "teardown": {"minutes": 240, "detects": {"backup pump": 1, "sensor": 1}}
      },
      "schedules": [SCHEDULES]
    }
    `
  text.replace("FLIGHTS", "{flights}").replace("SCHEDULES", schedules)
}

test "compare doesn't charge for a small inspection at a teardown" with scenarios {
  schedules = `{"sensor test": [25], "pump run": [50], "teardown": ["never", 100, 120]}`
  stdout = """
    1,000 flights, with a limit of 2.500e-7 on each. Chances are rounded up.

    schedule  sensor test  pump run  teardown  minutes  peak risk  on flight  average risk  verdict
           1           25        50         -      765   2.419e-7       1000      1.326e-7  passes
           2           25        50       100     2610   2.408e-7        100      1.256e-7  passes
           3           25        50       120     2650   2.412e-7        600      1.153e-7  passes

    Least laborious within the limit: schedule 1 (sensor test every 25 flights, pump run every 50 flights).
    It takes 765 minutes, and its peak risk is 2.419e-7.

    """
  with_tool(() => {
    write_file("study", gearbox(1000, schedules))
    expect run_command("compare study") == CommandResult { stdout }
  })
}

// Adds a valve that only the teardown covers, so that a schedule needs the teardown to pass.
fn gearbox_with_valve(schedules: Str) -> Text {
  gearbox(61, schedules)
    .replace("2.5e-7", "1.15e-7")
    .replace("5e-5}", `5e-5}, "valve": {"failure_chance": 3e-5}`)
    .replace(`"sensor"]`, `"sensor"], ["main pump", "valve"]`)
    .replace(`"sensor": 1}`, `"sensor": 1, "valve": 1}`)
}

test "compare recommends a shorter interval that shares the teardown's stops" with scenarios {
  schedules = `{"sensor test": [5], "pump run": [13, 10], "teardown": [20]}`
  stdout = """
    61 flights, with a limit of 1.150e-7 on each. Chances are rounded up.

    schedule  sensor test  pump run  teardown  minutes  peak risk  on flight  average risk  verdict
           1            5        13        20      885   1.054e-7         39      5.907e-8  passes
           2            5        10        20      855   1.082e-7         20      5.862e-8  passes

    Least laborious within the limit: schedule 2 (sensor test every 5 flights, pump run every 10 flights, teardown every 20 flights).
    It takes 855 minutes, and its peak risk is 1.082e-7.

    """
  with_tool(() => {
    write_file("study", gearbox_with_valve(schedules))
    expect run_command("compare study") == CommandResult { stdout }
  })
}

test "a wrong part_of is refused, and the message gives its inspection" with scenarios {
  source = gearbox(1000, each(`{"teardown": [100]}`, `{"sensor test": [25]}`))
  with_tool(() => {
    expect_every_command_refuses(
      source.replace(`0.9}, "part_of": "teardown"`, `0.9}, "part_of": "overhaul"`),
      `inspections.pump run.part_of: no inspection is named "overhaul"`,
    )
    expect_every_command_refuses(
      source.replace(`0.95}, "part_of": "teardown"`, `0.95}, "part_of": "sensor test"`),
      "inspections.sensor test.part_of: an inspection can't be part of itself",
    )
    expect_every_command_refuses(
      source.replace(`0.95}, "part_of": "teardown"`, `0.95}, "part_of": "pump run"`),
      `inspections.sensor test.part_of: "pump run" has a part_of of its own`,
    )
  })
}

// Adds a part to the gearbox, and a combination of that part and another.
fn with_part(source: Str, name: Str, fields: Str, other: Str) -> Text {
  source
    .replace("5e-5}", "5e-5}, \"{name}\": {fields}")
    .replace(`"losses": [`, "\"losses\": [[\"{name}\", \"{other}\"], ")
}

test "compare counts ten noticed oil lines against the backup pump" with scenarios {
  schedules = `{}, {"sensor test": [10, 25], "pump run": [25, 50, 100]}, {"teardown": [25, 50]}`
  var source = gearbox(200, schedules).replace("2.5e-7", "3e-7")
  for n in 1..=10 {
    source =
      with_part(source, "oil line {n}", `{"failure_chance": 1e-6, "noticed": true}`, "backup pump")
  }

  stdout = """
    200 flights, with a limit of 3.000e-7 on each. Chances are rounded up.

    schedule  sensor test  pump run  teardown  minutes  peak risk  on flight  average risk  verdict
           1            -         -         -        0   1.416e-6        200      7.155e-7  fails
           2           10        25         -      305   1.136e-7        200      6.379e-8  passes
           3           10        50         -      185   1.743e-7        200      9.471e-8  passes
           4           10       100         -      125   2.927e-7        200      1.515e-7  passes
           5           25        25         -      245   1.923e-7        200      1.044e-7  passes
           6           25        50         -      125   2.530e-7        200      1.354e-7  passes
           7           25       100         -       65   3.712e-7        200      1.921e-7  fails
           8            -         -        25     1680   1.797e-7         25      9.348e-8  passes
           9            -         -        50      720   3.585e-7         50      1.831e-7  fails

    Least laborious within the limit: schedule 6 (sensor test every 25 flights, pump run every 50 flights).
    It takes 125 minutes, and its peak risk is 2.530e-7.

    """
  with_tool(() => {
    write_file("study", source)
    expect run_command("compare study") == CommandResult { stdout }
  })
}

test "a fault that a pump run can never see makes the example's schedule fail" with scenarios {
  schedules = `{"sensor test": [25], "pump run": [50]}, {"teardown": [25]}`
  source = with_part(
    gearbox(1000, schedules),
    "unseen fault",
    `{"failure_chance": 2e-6}`,
    "main pump",
  )
    .replace("2e-5", "1.8e-5")
    .replace(`"backup pump": 0.9`, `"backup pump": 1`)
    .replace(`"sensor": 1}`, `"sensor": 1, "unseen fault": 1}`)
  stdout = """
    1,000 flights, with a limit of 2.500e-7 on each. Chances are rounded up.

    schedule  sensor test  pump run  teardown  minutes  peak risk  on flight  average risk  verdict
           1           25        50         -      765   4.107e-7       1000      2.138e-7  fails
           2            -         -        25     9360   1.747e-7         25      9.088e-8  passes

    Least laborious within the limit: schedule 2 (teardown every 25 flights).
    It takes 9360 minutes, and its peak risk is 1.747e-7.

    """
  with_tool(() => {
    write_file("study", source)
    expect run_command("compare study") == CommandResult { stdout }
  })
}

test "a schedule that covers every fault can break the limit in a longer run" with scenarios {
  (flights, exit_code) = each((1165, 0), (1166, 1))
  with_tool(() => {
    write_file("study", gearbox(flights, `{"sensor test": [22], "pump run": [65]}`))
    expect run_command("compare study").exit_code == exit_code
  })
}
