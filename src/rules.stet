// The model in README.md, as the definitions that claims hold the program to. None of this is built
// into the program. Don't share code with it, or one slip would change both.
import ./chance { Odds }
import ./parts { PartId, PartSet, has_part }

// The chance of each state is its weight over `whole`. A state's position in the list is its set of
// failed parts.
pub spec data World { weights: List<Int>, lost: Int, whole: Int }

pub spec fn World.weight(self, state: Int) -> Int { @weights.get(state) else 0 }

pub spec fn is_failed_in(state: Int, part: PartId) -> Bool {
  PartSet.of(state) is some(set) and has_part(set, part)
}

// Every part of some combination has failed.
pub spec fn is_loss(state: Int, combinations: [PartSet]) -> Bool {
  PartSet.of(state) is some(set) and combinations.any(wanted => set & wanted == wanted)
}

// It's certain that every part works.
pub spec fn new_world(part_count: Size) -> World {
  World {
    weights: range_list(0, 1 << part_count).map(state => if state == 0 { 1 } else { 0 }),
    lost: 0,
    whole: 1,
  }
}

// A working part fails with these odds, and a failed one stays failed.
pub spec fn World.worn(self, part: PartId, odds: Odds) -> World {
  weights = range_list(0, @weights.size).map(state => {
    if is_failed_in(state, part) {
      @weight(state) * odds.tries + @weight(state - (1 << part)) * odds.hits
    } else {
      @weight(state) * (odds.tries - odds.hits)
    }
  })

  World { weights, lost: @lost * odds.tries, whole: @whole * odds.tries }
}

// A failed part is found and repaired with these odds, and a working one stays working.
pub spec fn World.repaired(self, part: PartId, odds: Odds) -> World {
  weights = range_list(0, @weights.size).map(state => {
    if is_failed_in(state, part) {
      @weight(state) * (odds.tries - odds.hits)
    } else {
      @weight(state) * odds.tries + @weight(state + (1 << part)) * odds.hits
    }
  })

  World { weights, lost: @lost * odds.tries, whole: @whole * odds.tries }
}

// The weight of the states in which lubrication is lost.
pub spec fn World.losing(self, combinations: [PartSet]) -> Int {
  range_list(0, @weights.size).sum(state => {
    if is_loss(state, combinations) { @weight(state) } else { 0 }
  })
}

// Those states join the past losses.
pub spec fn World.landed(self, combinations: [PartSet]) -> World {
  weights = range_list(0, @weights.size).map(state => {
    if is_loss(state, combinations) { 0 } else { @weight(state) }
  })

  World { weights, lost: @lost + @losing(combinations), whole: @whole }
}
