import ./drafts { Draft, InspectionDraft, backup_check, hidden, noticed }
import ./run { assess }

// The valve is never inspected.
fn design(flights: Int, chance: Chance) -> Study {
  Draft {
    flights,
    limit: 1,
    parts: [noticed("main pump", chance), hidden("backup pump", chance), hidden("valve", chance)],
    losses: [["main pump", "backup pump"], ["main pump", "valve"], ["backup pump", "valve"]],
    inspections: [
      InspectionDraft { ..backup_check("spin", 1, 0.9), part_of: "strip" },
      InspectionDraft {
        name: "strip",
        minutes: 9,
        detects: [("backup pump", 0.5), ("main pump", 0.5)],
      },
    ],
    schedules: `{}, {"spin": [3], "strip": ["never", 5]}`,
  }.study()
}

test "a floor is within a trillionth of the peak, however small that is" {
  study = design(100, each(0.03, 1e-5, 7e-18))
  survival = Survival(study)
  var screen = Screen(study, survival)
  for index, schedule in study.schedules {
    peak = assess(study, survival, schedule).peak
    floor = screen.peak_floor(index, cutoff: Floor.whole(1))
    expect floor.compare(peak) <= 0
    expect floor.div(peak).compare(Ratio.of(999_999_999_999, 1_000_000_000_000)) > 0
  }
}

test "the longest run is left once it passes the cutoff, ties with it, or is all lost" {
  for (chance, cutoff) in [
    (Chance(1e-5), Ratio.of(1, 1_000_000)),
    (Chance(0), Ratio.of(0, 1)),
    (Chance(1), Ratio.of(1, 1)),
  ] {
    study = design(Int.max_value(), chance)
    var screen = Screen(study, Survival(study))
    expect (screen.peak_floor(0, Floor.of(cutoff)).compare(cutoff) > 0) == (chance == 1e-5)
  }
}
