import ./chance { Chance }
import ./drafts { backup_check, two_pumps }

// An inspection before every flight gives a peak of 0.01 if it's perfect, and of about 0.015 if
// it finds half of the faults. With none, the peak is about 0.025.
fn choose(limit: Chance, schedules: Str) -> Size? {
  inspections = [
    backup_check("glance", 1, 0.5),
    backup_check("sloppy", 10, 0.5),
    backup_check("careful", 10, 1),
  ]

  compare_schedules(two_pumps(3, inspections, schedules, limit, backup: 0.1).study()).chosen
}

test "the least labor wins, among the schedules that pass" {
  schedules = `{"careful": [1]}, {}, {"glance": [1]}`
  expect choose(0.03, schedules) == 1
  expect choose(0.02, schedules) == 2
  expect choose(0.01, schedules) == 0
  expect choose(0.009, schedules) is none
}

test "equal labor goes to the lower peak, and then to the first" {
  expect choose(0.02, `{"sloppy": [1]}, {"careful": [1]}`) == 1
  expect choose(0.02, `{"careful": [1]}, {"sloppy": [1]}`) == 0
  expect choose(0.02, `{"careful": [1, 1]}`) == 0
}

expect least_laborious([]) is none
