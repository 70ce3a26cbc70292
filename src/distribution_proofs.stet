// Why moving weight from state to state gives the chances that rules.stet defines.
part of distribution

// The weight with which `each` has failed once `set_part` has acted on `part`.
spec fn failed_after(
  weights: [Nat],
  each: PartId,
  part: PartId,
  is_failed: Bool,
  odds: Odds,
) -> Int {
  if each != part { return failed_weight(weights, each) * odds.tries }
  left_alone = failed_weight(weights, each) * (odds.tries - odds.hits)
  if is_failed { left_alone + total(weights) * odds.hits } else { left_alone }
}

// The weight that `state` has once `set_part` has shared out the first `done` of the weights.
spec fn gathered(
  weights: [Nat],
  done: Int,
  state: Int,
  part: PartId,
  is_failed: Bool,
  odds: Odds,
) -> Int {
  own = done_weight(weights, done, state)
  if is_failed_in(state, part) != is_failed { return own * (odds.tries - odds.hits) }
  source = if is_failed { state - (1 << part) } else { state + (1 << part) }
  own * odds.tries + done_weight(weights, done, source) * odds.hits
}

spec fn done_weight(weights: [Nat], done: Int, state: Int) -> Int {
  if 0 <= state < min(done, weights.size) { weights[state].value() } else { 0 }
}

proof fn gather_one_more(weights: [Nat], done: PartSet, part: PartId, is_failed: Bool, odds: Odds) {
  require done < weights.size <= 1 << max_parts

  spec weight = weights[done].value()
  claim every state in 0..weights.size {
    gathered(weights, done + 1, state, part, is_failed, odds)
      == gathered(weights, done, state, part, is_failed, odds)
        + (if state == done { weight * (odds.tries - odds.hits) } else { 0 })
        + (if state == with_part(done, part, is_failed) { weight * odds.hits } else { 0 })
  }
}

proof fn gathering_is_wear(before: Distribution, after: Distribution, part: PartId, odds: Odds) {
  require part < before.hidden_count
  require after.part_count == before.part_count, after.weights.size == before.weights.size
  require every state, weight in after.weights {
    weight.value() == gathered(before.weights, before.weights.size, state, part, true, odds)
  }

  claim every state in 0..1 << before.part_count {
    after.world().weights[state] == before.world().worn(part, odds).weights[state]
  } by {
    hidden_part_stays_hidden(state, part, before.hidden_count)
    prove before.world().weight(state - (1 << part))
      == done_weight(before.weights, before.weights.size, state - (1 << part))
  }
}

proof fn failed_weight_after_write(weights: [Nat], state: PartSet, weight: Nat) {
  require state < weights.size
  claim every part: PartId {
    failed_weight(weights.with_item_at(state, weight), part)
      == failed_weight(weights, part)
        + if has_part(state, part) { weight.value() - weights[state].value() } else { 0 }
  }
}

proof fn nothing_has_failed(weights: [Nat]) {
  require every weight in weights { weight.value() == 0 }
  claim every part: PartId { failed_weight(weights, part) == 0 }
}

proof fn failed_weight_in_world(states: Distribution, part: PartId, size: Int) {
  require 0 <= size <= 1 << states.part_count
  claim failed_weight(states.weights[..min(size, states.weights.size)], part)
    == range_list(0, size)
      .sum(state => if is_failed_in(state, part) { states.world().weight(state) } else { 0 })

  if size > 0 { failed_weight_in_world(states, part, size - 1) }
}

// A noticed failure never outlasts its flight.
pub proof fn no_noticed_has_failed(states: Distribution, part: PartId) {
  require part >= states.hidden_count
  claim failed_weight(states.weights, part) == 0

  prove every size in 0..=states.weights.size { failed_weight(states.weights[..size], part) == 0 }
}
