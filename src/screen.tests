import ./run { assess }
import ./study_file { read_study }

// The main pump is noticed, and the valve is never inspected. The spin is part of the strip.
fn design(flights: Int, chance: Str) -> Study {
  text = `
    {
      "flights": FLIGHTS,
      "limit": 1,
      "parts": {
        "main": {"failure_chance": CHANCE, "noticed": true},
        "backup": {"failure_chance": CHANCE},
        "valve": {"failure_chance": CHANCE}
      },
      "losses": [["main", "backup"], ["main", "valve"], ["backup", "valve"]],
      "inspections": {
        "spin": {"minutes": 1, "detects": {"backup": 0.9}, "part_of": "strip"},
        "strip": {"minutes": 9, "detects": {"backup": 0.5, "main": 0.5}}
      },
      "schedules": [{}, {"spin": [3], "strip": ["never", 5]}]
    }
    `
  read_study(text.replace("FLIGHTS", "{flights}").replace("CHANCE", chance))
}

test "a floor is within a trillionth of the peak, however small that is" {
  study = design(100, each("0.03", "1e-5", "7e-18"))
  survival = Survival(study)
  var screen = Screen(study, survival)
  for index, schedule in study.schedules {
    peak = assess(study, survival, schedule).peak
    floor = screen.peak_floor(index, cutoff: Ratio.of(1, 1))
    expect floor.compare(peak) <= 0
    expect floor.div(peak).compare(Ratio.of(999_999_999_999, 1_000_000_000_000)) > 0
  }
}

test "the longest run is left once it passes the cutoff, ties with it, or is all lost" {
  for (chance, cutoff) in [
    ("1e-5", Ratio.of(1, 1_000_000)),
    ("0", Ratio.of(0, 1)),
    ("1", Ratio.of(1, 1)),
  ] {
    study = design(Int.max_value(), chance)
    var screen = Screen(study, Survival(study))
    expect (screen.peak_floor(0, cutoff).compare(cutoff) > 0) == (chance == "1e-5")
  }
}
