import ./study_file { read_study }

// An inspection before every flight gives a peak of 0.01 if it's perfect, and of about 0.015 if
// it finds half of the faults. With none, the peak is about 0.025.
fn choose(limit: Str, schedules: Str) -> Size? {
  text = `
    {
      "flights": 3,
      "limit": LIMIT,
      "parts": {
        "main": {"failure_chance": 0.1, "noticed": true},
        "backup": {"failure_chance": 0.1}
      },
      "losses": [["main", "backup"]],
      "inspections": {
        "glance": {"minutes": 1, "detects": {"backup": 0.5}},
        "sloppy": {"minutes": 10, "detects": {"backup": 0.5}},
        "careful": {"minutes": 10, "detects": {"backup": 1}}
      },
      "schedules": [SCHEDULES]
    }
    `
  study = read_study(text.replace("LIMIT", limit).replace("SCHEDULES", schedules))
  compare_schedules(study).chosen
}

test "the least labor wins, among the schedules that pass" {
  schedules = `{"careful": [1]}, {}, {"glance": [1]}`
  expect choose("0.03", schedules) == 1
  expect choose("0.02", schedules) == 2
  expect choose("0.01", schedules) == 0
  expect choose("0.009", schedules) is none
}

test "equal labor goes to the lower peak, and then to the first" {
  expect choose("0.02", `{"sloppy": [1]}, {"careful": [1]}`) == 1
  expect choose("0.02", `{"careful": [1]}, {"sloppy": [1]}`) == 0
  expect choose("0.02", `{"careful": [1, 1]}`) == 0
}

expect least_laborious([]) is none
