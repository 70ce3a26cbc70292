const half = Odds { hits: 1, tries: 2 }
const tenth = Odds { hits: 1, tries: 10 }
const certain = Odds { hits: 1, tries: 1 }

fn is_exactly(chance: Ratio, hits: Size, tries: Size) -> Bool {
  chance.compare(Ratio.of(hits, tries)) == 0
}

fn surviving(weights: [u64], whole: u64) -> Survival {
  Survival { weights: weights.map(weight => Nat.from_u64(weight)), whole: Nat.from_u64(whole) }
}

fn worn_pair() -> Distribution {
  var states = Distribution(2, 2)
  states.wear(0, tenth)
  states.wear(1, half)
  states
}

test "parts fail independently" {
  states = worn_pair()
  expect states.weights.map(weight => "{weight}/{states.whole}") == ["9/20", "1/20", "9/20", "1/20"]
}

test "a repair leaves the faults that it misses, and those of other parts" {
  var states = worn_pair()
  states.repair(1, Odds { hits: 4, tries: 5 })
  expect is_exactly(states.failed_chance(1), 1, 10)
  expect is_exactly(states.failed_chance(0), 1, 10)
}

test "an aircraft is lost for good" {
  var states = worn_pair()
  expect is_exactly(states.land(surviving([1, 0, 1, 0], 1)), 1, 10)
  states.repair(0, certain)
  states.repair(1, certain)
  expect is_exactly(states.lost_chance(), 1, 10)
  expect is_exactly(states.flying_chance(), 9, 10)
}

test "each state keeps its own share" {
  var states = worn_pair()
  expect is_exactly(states.land(surviving([4, 3, 2, 1], 4)), 11, 40)
  expect states.weights.map(weight => "{weight}/{states.whole}")
    == ["36/80", "3/80", "18/80", "1/80"]
}

test "a risk is for an aircraft that's still flying" {
  var states = Distribution(1, 1)
  for _ in 0..3 {
    states.wear(0, half)
    expect is_exactly(states.land(surviving([1, 0], 1)), 1, 2)
  }

  expect is_exactly(states.lost_chance(), 7, 8)
  states.wear(0, certain)
  expect is_exactly(states.land(surviving([1, 0], 1)), 1, 1)
  expect states.is_all_lost()
}
