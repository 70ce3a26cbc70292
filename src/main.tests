// These tests run the real main on a simulated machine.
import server/scenarios { CommandResult, run_command, start_command, write_file }
import ./drafts { Draft }

// Runs a command line on a machine whose only file, `study`, holds the draft.
pub fn run_on(draft: Draft, arguments: Str) -> CommandResult {
  var result = CommandResult {}
  with_study(draft, () => { result = run_command(arguments) })
  result
}

fn with_study(draft: Draft, scene: fn()) {
  scenarios.run(main, autostart: false, files: [("study", draft.json())], scene)
}

// It's small enough to work out by hand, as run.tests does.
const pumps = `
  {
    "flights": 4,
    "limit": 0.02,
    "parts": {
      "main": {"failure_chance": 0.1, "noticed": true},
      "backup": {"failure_chance": 0.1}
    },
    "losses": [["main", "backup"]],
    "inspections": {"spin": {"minutes": 7.5, "detects": {"backup": 1}}},
    "schedules": [{}, {"spin": [1, 2]}]
  }
  `

fn with_tool(scene: fn()) {
  scenarios.run(main, autostart: false, files: [("pumps", pumps)], scene)
}

test "a name can't send control characters to the terminal" with scenarios {
  with_tool(() => {
    write_file("odd", pumps.replace("spin", `sp\u001bin`).replace("backup", `back\u001bup`))
    result = run_command(each("compare odd", "search odd", "flights odd 3", "states odd 3 1"))
    expect result.exit_code == 0 and not result.stdout.bytes.has(0x1b)
  })
}

test "a name can't forge a line of the report" with scenarios {
  with_tool(() => {
    write_file("odd", pumps.replace("spin", `sp\nin`).replace("backup", `back\nup`))
    command = each("compare FILE", "search FILE", "flights FILE 3", "states FILE 3 1")
    expect run_command(command.replace("FILE", "odd")).stdout.lines().size
      == run_command(command.replace("FILE", "pumps")).stdout.lines().size
  })
}

fn refused(message: Str) -> CommandResult {
  CommandResult { exit_code: 2, stderr: "hidden-backup: {message}\n" }
}

test "a bad study or command line exits with 2" with scenarios {
  with_tool(() => {
    write_file("typo", pumps.replace(`"backup"]`, `"bakup"]`))
    expect run_command("compare typo") == refused(`losses[0]: no part is named "bakup"`)
    expect run_command("compare absent") == refused(`"absent": no such file or folder`)
    expect run_command("flights pumps {each(0, 4)}")
      == refused("SCHEDULE must be 1 to 3, as compare lists them")
    expect run_command("states pumps 1 {each(0, 5)}") == refused("FLIGHT must be 1 to 4")
    expect run_command("compare").exit_code == 2
    expect run_command("--help").stdout.contains("usage")
  })
}

test "a reader that goes away ends the tool with 141" with scenarios {
  with_tool(() => {
    process = start_command("compare pumps")
    process.close_output()
    expect process.wait_for_exit(1m) == 141
  })
}

// A study of two pumps, with these inspections and these entries for its schedules.
fn design(flights: Int, inspections: Str, schedules: Str) -> Text {
  """
    \{
      "flights": {flights},
      "limit": 0.006,
      "parts": \{
        "main pump": \{"failure_chance": 0.1, "noticed": true},
        "backup pump": \{"failure_chance": 0.01}
      },
      "losses": [["main pump", "backup pump"]],
      "inspections": \{{inspections}},
      "schedules": [{schedules}]
    }
    """
}

// Has a field with this value for each of "check 1", "check 2" and so on.
fn checks(count: Size, value: Str) -> Text {
  List.filled_by(count, n => "\"check {n + 1}\": {value}").join(", ")
}

const half_check = `{"minutes": 1, "detects": {"backup pump": 0.5}}`
const ten_intervals = "[1, 2, 3, 4, 5, 6, 7, 8, 9, 10]"

fn expect_every_command_refuses(source: Str, message: Str) {
  write_file("study", source)
  for command in ["states study 1 1", "flights study 1", "compare study", "search study"] {
    expect run_command(command) == refused(message)
  }
}

test "a study that stands for too many schedules is refused" with scenarios {
  message = "schedules: can't stand for more than 100,000 schedules"
  with_tool(() => {
    one_over = design(20, checks(5, half_check), "\{{checks(5, ten_intervals)}}, \{}")
    expect_every_command_refuses(one_over, message)
    far_over = design(20, checks(8, half_check), "\{{checks(8, ten_intervals)}}")
    expect_every_command_refuses(far_over, message)
  })
}

const teardown = `"teardown": {"minutes": 240, "detects": {"backup pump": 1}}`

test "a study with a part that's in no loss combination is refused" with scenarios {
  source = design(6, teardown, `{"teardown": [4, 3, 5]}`)
    .replace("0.01}", `0.01}, "sensor": {"failure_chance": 0.02}`)
  with_tool(() => expect_every_command_refuses(source, "parts.sensor: is in no loss combination"))
}

test "a study with an interval as long as its run is refused" with scenarios {
  message = "schedules[0].teardown[1]: must be shorter than the run of 6 flights"
  with_tool(
    () => expect_every_command_refuses(design(6, teardown, `{"teardown": [3, 6]}`), message)
  )
}

test "a study with a blank name is refused, even if no schedule uses it" with scenarios {
  blank = `" ": {"minutes": 5, "detects": {"backup pump": 0.5}}`
  source = design(6, "{teardown}, {blank}", `{"teardown": [4, 3, 5]}`)
  with_tool(() => expect_every_command_refuses(source, `inspections: the name " " is blank`))
}

const pump_run = `"pump run": {"minutes": 30, "detects": {"backup pump": 0.9}}`

// Twelve flights, with a pump run and a teardown to choose from.
fn twelve_flights(schedules: Str, limit: Str = "0.0035") -> Text {
  design(12, "{pump_run}, {teardown}", schedules).replace("0.006", limit)
}

test "a range of a trillion intervals is refused at once" with scenarios {
  source =
    design(1_000_000_000_000_000, pump_run, `{"pump run": [{"from": 1, "to": 1000000000000}]}`)
  message = "schedules: can't stand for more than 100,000 schedules"
  with_tool(() => expect_every_command_refuses(source, message))
}

fn nested(source: Str) -> Text { source.replace(`"schedules"`, `"nested": true, "schedules"`) }

test "an interval that's too long is refused, even if nesting would drop it" with scenarios {
  source = nested(twelve_flights(`{"pump run": [5], "teardown": [{"from": 5, "to": 12}]}`))
  message = "schedules[0].teardown[0]: must be shorter than the run of 12 flights"
  with_tool(() => expect_every_command_refuses(source, message))
}

test "an entry in which nothing nests is refused" with scenarios {
  schedules = `
    {"pump run": [3], "teardown": [6]},
    {"pump run": [4], "teardown": [{"from": 5, "to": 7}]}
    `
  message = "schedules[1]: has no schedule whose intervals nest"
  with_tool(() => expect_every_command_refuses(nested(twelve_flights(schedules)), message))
}

// The example's design, in which the sensor test and the pump run are part of the teardown.
fn gearbox(flights: Int, schedules: Str) -> Text {
  text = `
    {
      "flights": FLIGHTS,
      "limit": 2.5e-7,
      "parts": {
        "main pump": {"failure_chance": 1e-4, "noticed": true},
        "backup pump": {"failure_chance": 2e-5},
        "sensor": {"failure_chance": 5e-5}
      },
      "losses": [["main pump", "backup pump"], ["main pump", "sensor"]],
      "inspections": {
        "sensor test": {"minutes": 5, "detects": {"sensor": 0.95}, "part_of": "teardown"},
        "pump run": {"minutes": 30, "detects": {"backup pump": 0.9}, "part_of": "teardown"},
        "teardown": {"minutes": 240, "detects": {"backup pump": 1, "sensor": 1}}
      },
      "schedules": [SCHEDULES]
    }
    `
  text.replace("FLIGHTS", "{flights}").replace("SCHEDULES", schedules)
}

test "a wrong part_of is refused, and the message gives its inspection" with scenarios {
  source = gearbox(1000, each(`{"teardown": [100]}`, `{"sensor test": [25]}`))
  with_tool(() => {
    expect_every_command_refuses(
      source.replace(`0.9}, "part_of": "teardown"`, `0.9}, "part_of": "overhaul"`),
      `inspections.pump run.part_of: no inspection is named "overhaul"`,
    )
    expect_every_command_refuses(
      source.replace(`0.95}, "part_of": "teardown"`, `0.95}, "part_of": "sensor test"`),
      "inspections.sensor test.part_of: an inspection can't be part of itself",
    )
    expect_every_command_refuses(
      source.replace(`0.95}, "part_of": "teardown"`, `0.95}, "part_of": "pump run"`),
      `inspections.sensor test.part_of: "pump run" has a part_of of its own`,
    )
  })
}
