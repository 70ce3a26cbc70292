// What `flights` prints, and how it exits.
import server/scenarios { CommandResult }
import ./drafts { backup_check, doomed_study, gearbox, small_study, teardown, two_pumps }
import ./main { run_on }

with scenarios

test "flights shows the hidden faults building up between inspections" {
  stdout = """
    4 flights, with a limit of 2.000e-2 on each. Chances are rounded up.
    This is schedule 3 (spin every 2 flights).
    Under a part is the chance that it has already failed, unnoticed, at takeoff.

    flight  backup pump      risk  lost so far  then inspected
         1            0  1.000e-2     1.000e-2
         2     9.091e-2  1.819e-2     2.800e-2  spin
         3            0  1.000e-2     3.772e-2
         4     9.091e-2  1.819e-2     5.522e-2

    The peak risk is 1.819e-2, on flight 2, and the average is 1.408e-2.
    The schedule passes, and takes 7.5 minutes.

    """
  expect run_on(small_study, "flights study 3") == CommandResult { stdout }
  expect run_on(small_study, "flights study 1").exit_code == 1
}

test "flights says why it stops early" {
  result = run_on(doomed_study, "flights study 1")
  expect result.exit_code == 1 and result.stdout.contains("No aircraft is left after flight 1.")
}

test "the last flight's row lists no inspection" {
  draft = two_pumps(6, [teardown], `{"teardown": [3]}`)
  stdout = """
    6 flights, with a limit of 6.000e-3 on each. Chances are rounded up.
    This is schedule 1 (teardown every 3 flights).
    Under a part is the chance that it has already failed, unnoticed, at takeoff.

    flight  backup pump      risk  lost so far  then inspected
         1            0  1.000e-3     1.000e-3
         2     9.010e-3  1.892e-3     2.890e-3
         3     1.706e-2  2.689e-3     5.572e-3  teardown
         4            0  1.000e-3     6.566e-3
         5     9.010e-3  1.892e-3     8.445e-3
         6     1.706e-2  2.689e-3     1.112e-2

    The peak risk is 2.689e-3, on flight 3, and the average is 1.860e-3.
    The schedule passes, and takes 240 minutes.

    """
  expect run_on(draft, "flights study 1") == CommandResult { stdout }
}

test "flights doesn't list a skipped inspection, whose later stops don't move" {
  draft = gearbox(12, `{"sensor test": [2], "pump run": [4], "teardown": [6]}`)
  stdout = """
    12 flights, with a limit of 2.500e-7 on each. Chances are rounded up.
    This is schedule 1 (sensor test every 2 flights, pump run every 4 flights, teardown every 6 flights).
    Under a part is the chance that it has already failed, unnoticed, at takeoff.

    flight  backup pump    sensor      risk  lost so far  then inspected
         1            0         0  7.000e-9     7.000e-9
         2     2.000e-5  5.000e-5  1.400e-8     2.100e-8  sensor test
         3     4.000e-5  5.000e-6  1.150e-8     3.250e-8
         4     5.999e-5  5.500e-5  1.850e-8     5.100e-8  sensor test, pump run
         5     7.998e-6  5.250e-6  8.325e-9     5.932e-8
         6     2.800e-5  5.525e-5  1.533e-8     7.465e-8  teardown
         7            0         0  7.000e-9     8.165e-8
         8     2.000e-5  5.000e-5  1.400e-8     9.565e-8  sensor test, pump run
         9     4.000e-6  5.000e-6  7.900e-9     1.036e-7
        10     2.400e-5  5.500e-5  1.490e-8     1.185e-7  sensor test
        11     4.400e-5  5.250e-6  1.193e-8     1.304e-7
        12     6.399e-5  5.525e-5  1.893e-8     1.493e-7

    The peak risk is 1.893e-8, on flight 12, and the average is 1.245e-8.
    The schedule passes, and takes 320 minutes.

    """
  expect run_on(draft, "flights study 1") == CommandResult { stdout }
}

test "flights charges for the whole run, even if the loss is certain sooner" {
  inspections = [backup_check("pump run", 7.25, 1)]
  draft = two_pumps(5, inspections, `{"pump run": [1]}`, limit: 0.5, main: 1, backup: 1)
  stdout = """
    5 flights, with a limit of 5.000e-1 on each. Chances are rounded up.
    This is schedule 1 (pump run every flight).
    Under a part is the chance that it has already failed, unnoticed, at takeoff.

    flight  backup pump     risk  lost so far  then inspected
         1            0  1.000e0      1.000e0  pump run

    No aircraft is left after flight 1.
    The peak risk is 1.000e0, on flight 1, and the average is 1.000e0.
    The schedule fails, and takes 29 minutes.

    """
  expect run_on(draft, "flights study 1") == CommandResult { exit_code: 1, stdout }
}

test "flights has no column for a part if they're all noticed" {
  var draft = two_pumps(1, [], `{}`, limit: 0.019999999999999, backup: 0.2)
  draft.part("backup pump").is_noticed = true
  stdout = """
    1 flight, with a limit of 1.9999999999999e-2 on each. Chances are rounded up.
    This is schedule 1 (no inspections).
    Under a part is the chance that it has already failed, unnoticed, at takeoff.

    flight      risk  lost so far  then inspected
         1  2.000e-2     2.000e-2

    The peak risk is 2.000e-2, on flight 1, and the average is 2.000e-2.
    The schedule fails, and takes 0 minutes.

    """
  expect run_on(draft, "flights study 1") == CommandResult { exit_code: 1, stdout }
}
