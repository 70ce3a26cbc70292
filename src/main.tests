// These tests run the real main on a simulated machine.
import server/scenarios { CommandResult, run_command, start_command, write_file }

// It's small enough to work out by hand, as run.tests does.
const pumps = `
  {
    "flights": 4,
    "limit": 0.02,
    "parts": {
      "main": {"failure_chance": 0.1, "noticed": true},
      "backup": {"failure_chance": 0.1}
    },
    "losses": [["main", "backup"]],
    "inspections": {"spin": {"minutes": 7.5, "detects": {"backup": 1}}},
    "schedules": [{}, {"spin": [1, 2]}]
  }
  `

fn with_tool(scene: fn()) {
  scenarios.run(main, autostart: false, files: [("pumps", pumps)], scene)
}

test "compare lists each schedule, and recommends one" with scenarios {
  stdout = """
    4 flights, with a limit of 2.000e-2 on each. Chances are rounded up.

    schedule  spin  minutes  peak risk  on flight  average risk  verdict
           1     -        0   3.077e-2          4      2.084e-2    fails
           2     1       30   1.000e-2          1      1.000e-2   passes
           3     2       15   1.819e-2          2      1.408e-2   passes

    Least laborious within the limit: schedule 3 (spin every 2 flights).
    It takes 15 minutes, and its peak risk is 1.819e-2.

    """
  with_tool(() => {
    expect run_command("compare pumps") == CommandResult { stdout }
  })
}

test "compare exits with 1 if no schedule passes" with scenarios {
  with_tool(() => {
    write_file("strict", pumps.replace("0.02", "0.009"))
    result = run_command("compare strict")
    expect result.exit_code == 1 and not result.stdout.contains("passes")
    expect result.stdout.ends_with("\nNo schedule is within the limit.\n")
  })
}

test "a name can't send control characters to the terminal" with scenarios {
  with_tool(() => {
    write_file("odd", pumps.replace("spin", `sp\u001bin`))
    result = run_command("compare odd")
    expect result.exit_code == 0 and not result.stdout.bytes.has(0x1b)
  })
}

fn refused(message: Str) -> CommandResult {
  CommandResult { exit_code: 2, stderr: "hidden-backup: {message}\n" }
}

test "a bad study or command line exits with 2" with scenarios {
  with_tool(() => {
    write_file("typo", pumps.replace(`"backup"]`, `"bakup"]`))
    expect run_command("compare typo") == refused(`losses[0]: no part is named "bakup"`)
    expect run_command("compare absent") == refused(`"absent": no such file or folder`)
    expect run_command("compare").exit_code == 2
    expect run_command("--help").stdout.contains("usage")
  })
}

test "a reader that goes away ends the tool with 141" with scenarios {
  with_tool(() => {
    process = start_command("compare pumps")
    process.close_output()
    expect process.wait_for_exit(1m) == 141
  })
}
