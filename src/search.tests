import ./chance { Chance }
import ./choice { compare_schedules }
import ./drafts { backup_check, two_pumps }
import ./study { Minutes }

// The limit is in ten-thousandths. The peaks lie between 10 and 71 of those.
fn spin_or_strip(limit: Int, spin_minutes: Int, strip_minutes: Int, schedules: Str) -> Study {
  inspections = [
    backup_check("spin", Minutes(spin_minutes), 0.9),
    backup_check("strip", Minutes(strip_minutes), 1),
  ]

  two_pumps(12, inspections, schedules, limit: Chance(0.0001) * limit).study()
}

fn best_indexes(study: Study, top: RowCount) -> List<Int> {
  best_schedules(study, top).map(found => found.index)
}

test "a longer interval is found where a shorter one fails" {
  expect best_indexes(spin_or_strip(35, 30, 240, `{"spin": [4], "strip": [6, 7, 8]}`), 5) == [1]
}

test "a repeat is left out however it's written, and takes no other schedule's place" {
  schedules = `
    {"spin": [3, 3]}, {"strip": ["never"], "spin": [3]},
    {"spin": [3], "strip": [6]}, {"strip": [6], "spin": [3]}
    `
  expect best_indexes(spin_or_strip(35, 30, 240, schedules), each(2, Int.max_value())) == [0, 3]
  expect best_indexes(spin_or_strip(0, 30, 240, schedules), each(2, Int.max_value())) == [3, 0]
}

test "a peak that equals the limit passes, and a full tie goes to the lower number" {
  schedules = `{"strip": [2, 1], "spin": [{"from": 1, "to": 10}]}`
  expect best_indexes(spin_or_strip(each(9, 10), 0, 0, schedules), 3) == [10, 11, 12]
  expect best_indexes(spin_or_strip(10, 0, 0, schedules), 20).size == 10
}

// Flies every schedule to the end, and sorts them all. The sorts are stable, so the last decides.
fn full_ranking(study: Study) -> List<Int> {
  outcomes = compare_schedules(study).outcomes
  var ranking = List.filled_by(outcomes.size, index => index)
  ranking.retain(index => not study.schedules[..index].has(study.schedules[index]))
  ranking.sort_with((a, b) => outcomes[a].minutes.compare(outcomes[b].minutes) < 0)
  ranking.sort_with((a, b) => outcomes[a].peak.compare(outcomes[b].peak) < 0)
  if not outcomes.any(outcome => outcome.passes) { return ranking }
  ranking.sort_with((a, b) => outcomes[a].minutes.compare(outcomes[b].minutes) < 0)
  ranking.filter(index => outcomes[index].passes)
}

// These are small, so that ties and repeats are common.
type Interval = Int where 1 <= it <= 11
type Choices = List<Interval?> where 1 <= it.size <= 8
type Cost = Int where 0 <= it <= 2
type Limit = Int where 0 <= it <= 75
type FewRows = Int where 1 <= it <= 8

fn listed(choices: [Interval?]) -> Text {
  choices.map(choice => choice.map(interval => "{interval}") else `"never"`).join(",")
}

test "a search gives the top of the full ranking" (
  limit: Limit,
  costs: [Cost; 2],
  spins: Choices,
  strips: Choices,
  top: FewRows,
) {
  schedules = "\{\"spin\": [{listed(spins)}], \"strip\": [{listed(strips)}]}"
  study = spin_or_strip(limit, costs[0], costs[1], schedules)
  expect best_indexes(study, top) == full_ranking(study).first_items(top)
}
