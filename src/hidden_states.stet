// For claims: the states in which only hidden parts have failed. A study numbers its hidden parts
// first, so these are the numbers below 2^hidden_count, and they're all that the program follows.
import ./parts { PartCount, PartId, PartSet, has_part, with_part }
import ./rules { World }

// The world has each state of the design, but no noticed part has failed, as at a takeoff.
pub spec fn has_only_hidden(world: World, part_count: PartCount, hidden_count: PartCount) -> Bool {
  world.weights.size == 1 << part_count
    and every state in 1 << hidden_count..world.weights.size { world.weight(state) == 0 }
}

// A hidden part's failure or repair never leads into these states or out of them, and a noticed
// part works in all of them.
pub proof fn hidden_part_stays_hidden(state: PartSet, part: PartId, hidden_count: PartCount) {
  claim if part < hidden_count {
    (with_part(state, part, true) < 1 << hidden_count) == (state < 1 << hidden_count)
      and (with_part(state, part, false) < 1 << hidden_count) == (state < 1 << hidden_count)
  } by bits

  claim if part >= hidden_count and state < 1 << hidden_count { not has_part(state, part) } by bits
}
