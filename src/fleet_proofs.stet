// Why each step of a flight leaves a fleet's counts under the exact ones.
part of fleet

// For each of its states, the list has the one with this part failed too.
spec fn has_both_ways(counts: [Floor], part: PartId) -> Bool {
  counts.size <= 1 << max_parts
    and every state in 0..counts.size { with_part(state, part, true) < counts.size }
}

proof fn same_share_is_under(count: Floor, exact: Fraction, tries: Int) {
  require count.is_under(exact), tries > 0
  claim count.is_under(Fraction { top: exact.top * tries, bottom: exact.bottom * tries })
}

// `weight` is what World.worn or World.repaired gives the state.
proof fn count_stays_under(
  fleet: Fleet,
  state: PartSet,
  part: PartId,
  is_failed: Bool,
  chance: Split,
  odds: Odds,
  weight: Int,
) {
  require state < fleet.counts.size, with_part(state, part, true) < fleet.counts.size
  require chance.is_of(odds.hits, odds.tries)

  spec source = with_part(state, part, not is_failed)

  require weight
    == if has_part(state, part) != is_failed {
      fleet.world.weight(state) * (odds.tries - odds.hits)
    } else {
      fleet.world.weight(state) * odds.tries + fleet.world.weight(source) * odds.hits
    }

  claim count_after(fleet.counts, state, part, is_failed, chance)
    .is_under(Fraction { top: weight * fleet_size, bottom: fleet.world.whole * odds.tries })

  own = exact_count(fleet.world, state)
  if has_part(state, part) != is_failed {
    product_is_under(fleet.counts[state], chance.stay, own, Fraction {
      top: odds.tries - odds.hits,
      bottom: odds.tries,
    })

    return
  }

  leaving = Fraction { top: odds.hits, bottom: odds.tries }
  sum_is_under(
    fleet.counts[state],
    fleet.counts[source].times(chance.leave),
    Fraction { top: own.top * odds.tries, bottom: own.bottom * odds.tries },
    exact_count(fleet.world, source).times(leaving),
  )
}

proof fn flying_scales(fleet: Fleet, tries: Int) {
  require tries > 0
  claim (fleet.world.whole * tries - fleet.world.lost * tries) * fleet_size
    <= fleet.flying * (fleet.world.whole * tries)
}

proof fn wear_keeps_floors(fleet: Fleet, part: PartId, failure: Split, odds: Odds) {
  require part < fleet.hidden_count, failure.is_of(odds.hits, odds.tries)

  spec after = fleet.world.worn(part, odds)
  claim has_both_ways(fleet.counts, part)
    and has_only_hidden(after, fleet.part_count, fleet.hidden_count)
  claim (after.whole - after.lost) * fleet_size <= fleet.flying * after.whole
  claim every state in 0..fleet.counts.size {
    count_after(fleet.counts, state, part, true, failure).is_under(exact_count(after, state))
  } by {
    hidden_part_stays_hidden(state, part, fleet.hidden_count)
    count_stays_under(fleet, state, part, true, failure, odds, after.weight(state))
  }

  prove every state in 0..fleet.counts.size { with_part(state, part, true) < fleet.counts.size }

  prove every state in fleet.counts.size..after.weights.size { after.weight(state) == 0 } by {
    hidden_part_stays_hidden(state, part, fleet.hidden_count)
  }
}

proof fn repair_keeps_floors(fleet: Fleet, part: PartId, detects: Split, odds: Odds) {
  require detects.is_of(odds.hits, odds.tries)

  spec after = fleet.world.repaired(part, odds)
  claim has_only_hidden(after, fleet.part_count, fleet.hidden_count)
  claim (after.whole - after.lost) * fleet_size <= fleet.flying * after.whole
  claim if part < fleet.hidden_count { has_both_ways(fleet.counts, part) }
  claim every state in 0..fleet.counts.size {
    if part < fleet.hidden_count {
      count_after(fleet.counts, state, part, false, detects).is_under(exact_count(after, state))
    } else {
      fleet.counts[state].is_under(exact_count(after, state))
    }
  } by {
    hidden_part_stays_hidden(state, part, fleet.hidden_count)
    if part < fleet.hidden_count {
      count_stays_under(fleet, state, part, false, detects, odds, after.weight(state))
    } else {
      prove fleet.world.weight(state + (1 << part)) == 0
      prove after.weight(state) == fleet.world.weight(state) * odds.tries
      same_share_is_under(fleet.counts[state], exact_count(fleet.world, state), odds.tries)
    }
  }

  flying_scales(fleet, odds.tries)
  prove every state in 0..fleet.counts.size {
    if part < fleet.hidden_count { with_part(state, part, true) < fleet.counts.size }
  } by {
    hidden_part_stays_hidden(state, part, fleet.hidden_count)
  }

  prove every state in fleet.counts.size..after.weights.size { after.weight(state) == 0 } by {
    prove fleet.world.weight(state) == 0 and fleet.world.weight(state + (1 << part)) == 0
  }
}

// How many of the fleet are lost from the first `size` states.
spec fn exact_losses(world: World, survival: Survival, size: Int) -> Fraction {
  Fraction {
    top: survival.losing(world, size) * fleet_size,
    bottom: world.whole * survival.whole.value(),
  }
}

proof fn one_more_loss(
  lost: Floor,
  count: Floor,
  chance: Split,
  world: World,
  survival: Survival,
  state: Size,
) {
  require lost.is_under(exact_losses(world, survival, state)),
    count.is_under(exact_count(world, state))
  require chance.is_of(survival.whole.value() - survival.weight(state), survival.whole.value())
  claim lost.plus(count.times(chance.leave)).is_under(exact_losses(world, survival, state + 1))

  leaving = Fraction {
    top: survival.whole.value() - survival.weight(state),
    bottom: survival.whole.value(),
  }

  product_is_under(count, chance.leave, exact_count(world, state), leaving)
  sum_is_under(
    lost,
    count.times(chance.leave),
    exact_losses(world, survival, state),
    exact_count(world, state).times(leaving),
  )
}

proof fn landing_keeps_floors(fleet: Fleet, chances: [Split], survival: Survival) {
  require chances.size == fleet.counts.size, are_splits_of(chances, survival)

  spec after = survival.applied_to(fleet.world)
  claim has_only_hidden(after, fleet.part_count, fleet.hidden_count)
  claim every state in 0..chances.size {
    fleet.counts[state].times(chances[state].stay).is_under(exact_count(after, state))
  } by {
    staying = Fraction { top: survival.weight(state), bottom: survival.whole.value() }
    product_is_under(
      fleet.counts[state],
      chances[state].stay,
      exact_count(fleet.world, state),
      staying,
    )
  }
}

proof fn flying_stays_high(fleet: Fleet, lost: Floor, survival: Survival) {
  require lost.is_under(exact_losses(fleet.world, survival, survival.weights.size))

  spec after = survival.applied_to(fleet.world)
  claim (after.whole - after.lost) * fleet_size <= (fleet.flying - lost.whole_part()) * after.whole
  claim (after.whole - after.lost) * fleet_size <= fleet.flying * after.whole

  floor.whole_part_is_under(lost, exact_losses(fleet.world, survival, survival.weights.size))
}

proof fn risk_is_under(fleet: Fleet, lost: Floor, survival: Survival) {
  spec losses = exact_losses(fleet.world, survival, survival.weights.size)

  require lost.is_under(losses), fleet.flying > 0

  spec risk = Fraction {
    top: survival.losing(fleet.world, survival.weights.size),
    bottom: (fleet.world.whole - fleet.world.lost) * survival.whole.value(),
  }

  claim if fleet.world.lost < fleet.world.whole { lost.over(fleet.flying).is_under(risk) }

  if fleet.world.lost >= fleet.world.whole { return }
  floor.quotient_is_under(lost, fleet.flying, losses)
  stays_under(lost.over(fleet.flying), losses.over(Fraction { top: fleet.flying, bottom: 1 }), risk)
}
