// What all the commands share, such as refusing a bad study. Each has the rest of its tests in a
// file of its own, such as compare_command.tests. They all run the real main on a simulated
// machine.
import json
import server/scenarios { CommandResult, run_command, start_command }
import ./drafts {
  Draft, InspectionDraft, backup_check, gearbox, hidden, noticed, pump_run, small_study, spin,
  teardown, two_pumps,
}

with scenarios

// Runs a command line on a machine whose only file, `study`, holds the draft.
pub fn run_on(draft: Draft, arguments: Str) -> CommandResult {
  var result = CommandResult {}
  with_study(draft, () => { result = run_command(arguments) })
  result
}

fn with_study(draft: Draft, scene: fn()) {
  scenarios.run(main, autostart: false, files: [("study", draft.json())], scene)
}

const every_command = ["compare study", "search study", "flights study 1", "states study 1 1"]

pub fn refused(message: Str) -> CommandResult {
  CommandResult { exit_code: 2, stderr: "hidden-backup: {message}\n" }
}

fn expect_every_command_refuses(draft: Draft, message: Str) {
  for command in every_command { expect run_on(draft, command) == refused(message) }
}

test "a bad study or command line exits with 2" {
  typo = Draft { ..small_study, losses: [["main pump", "bakup"]] }
  expect run_on(typo, "compare study") == refused(`losses[0]: no part is named "bakup"`)
  expect run_on(small_study, "compare absent") == refused(`"absent": no such file or folder`)
  expect run_on(small_study, "flights study {each(0, 4)}")
    == refused("SCHEDULE must be 1 to 3, as compare lists them")
  expect run_on(small_study, "states study 1 {each(0, 5)}") == refused("FLIGHT must be 1 to 4")
  expect run_on(small_study, "compare").exit_code == 2
  expect run_on(small_study, "--help").stdout.contains("usage")
}

test "a reader that goes away ends the tool with 141" {
  with_study(small_study, () => {
    process = start_command("compare study")
    process.close_output()
    expect process.wait_for_exit(1m) == 141
  })
}

// The text is in the names of a part and of an inspection, one of which each command prints.
fn with_names_around(text: Str) -> Draft {
  (backup, check) = ("back{text}up", "sp{text}in")
  var draft = copy small_study
  draft.part("backup pump").name = backup
  draft.losses = [["main pump", backup]]
  draft.inspections = [InspectionDraft { ..spin, name: check, detects: [(backup, 1)] }]
  draft.schedules = "\{{json.quote(check)}: [2]}"
  draft
}

test "a name can't send control characters to the terminal" {
  result = run_on(with_names_around("\u{1b}"), each(every_command))
  expect result.exit_code == 0 and not result.stdout.bytes.has(0x1b)
}

test "a name can't forge a line of the report" {
  command = each(every_command)
  expect run_on(with_names_around("\n"), command).stdout.lines().size
    == run_on(with_names_around(""), command).stdout.lines().size
}

test "a study with a part that's in no loss combination is refused" {
  var draft = two_pumps(6, [teardown], `{"teardown": [4, 3, 5]}`)
  draft.parts.push(hidden("sensor", 0.02))
  expect_every_command_refuses(draft, "parts.sensor: is in no loss combination")
}

test "of the parts that are in no loss combination, the message names the first in the file" {
  var draft = two_pumps(6, [], `{}`, limit: 0.05, backup: 0.1)
  draft.parts.insert(1, noticed("cooler", 0.2))
  draft.parts.insert(2, hidden("valve", 0.05))
  expect_every_command_refuses(draft, "parts.cooler: is in no loss combination")
}

test "a study with a blank name is refused, even if no schedule uses it" {
  draft = two_pumps(6, [teardown, backup_check(" ", 5, 0.5)], `{"teardown": [4, 3, 5]}`)
  expect_every_command_refuses(draft, `inspections: the name " " is blank`)
}

test "a wrong part_of is refused, and the message gives its inspection" {
  for (name, larger, problem) in [
    ("pump run", "overhaul", `no inspection is named "overhaul"`),
    ("sensor test", "sensor test", "an inspection can't be part of itself"),
    ("sensor test", "pump run", `"pump run" has a part_of of its own`),
  ] {
    var draft = gearbox(1000, each(`{"teardown": [100]}`, `{"sensor test": [25]}`))
    draft.inspection(name).part_of = larger
    expect_every_command_refuses(draft, "inspections.{name}.part_of: {problem}")
  }
}

test "a study with an interval as long as its run is refused" {
  message = "schedules[0].teardown[1]: must be shorter than the run of 6 flights"
  expect_every_command_refuses(two_pumps(6, [teardown], `{"teardown": [3, 6]}`), message)
}

test "an interval that's too long is refused, even if nesting would drop it" {
  schedules = `{"pump run": [5], "teardown": [{"from": 5, "to": 12}]}`
  draft = Draft { ..two_pumps(12, [pump_run, teardown], schedules), is_nested: true }
  message = "schedules[0].teardown[0]: must be shorter than the run of 12 flights"
  expect_every_command_refuses(draft, message)
}

test "an entry in which nothing nests is refused" {
  schedules = `
    {"pump run": [3], "teardown": [6]},
    {"pump run": [4], "teardown": [{"from": 5, "to": 7}]}
    `
  draft = Draft { ..two_pumps(12, [pump_run, teardown], schedules), is_nested: true }
  expect_every_command_refuses(draft, "schedules[1]: has no schedule whose intervals nest")
}

const too_many = "schedules: can't stand for more than 100,000 schedules"

// Has this many inspections, and one entry that gives each of them ten intervals.
fn ten_intervals_each(count: Size) -> Draft {
  checks = List.filled_by(count, n => backup_check("check {n + 1}", 1, 0.5))
  lists = checks.map(check => "\"{check.name}\": [1, 2, 3, 4, 5, 6, 7, 8, 9, 10]")
  two_pumps(20, checks, "\{{lists.join(", ")}}")
}

test "a study that stands for too many schedules is refused" {
  var one_over = ten_intervals_each(5)
  one_over.schedules += `, {}`
  expect_every_command_refuses(one_over, too_many)
  expect_every_command_refuses(ten_intervals_each(8), too_many)
}

test "a range of a trillion intervals is refused at once" {
  schedules = `{"pump run": [{"from": 1, "to": 1000000000000}]}`
  expect_every_command_refuses(two_pumps(1_000_000_000_000_000, [pump_run], schedules), too_many)
}
