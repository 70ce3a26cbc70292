// What the noticed parts come to. They all work at takeoff, so their only effect is on the chance
// of getting through a flight in each hidden state. That's the same for every flight and schedule.
part survival_proofs

import big { Nat }
import ./chance { Odds, odds }
import ./hidden_states { has_only_hidden }
import ./parts { PartCount, PartId, PartSet, has_all, has_part, max_parts, with_part }
import ./rules { World, is_failed_in, is_loss }
import ./study { Study }

// An aircraft whose hidden parts end a flight in some state keeps its lubrication with a chance of
// that state's weight over `whole`.
pub data Survival { weights: List<Nat>, whole: Nat } where not whole.is_zero()

pub spec fn Survival.is_of(self, study: Study) -> Bool {
  @whole.value() == all_tries(study, study.parts.size)
    and @weights.size == 1 << study.hidden_count
    and every state, weight in @weights {
      weight.value() == surviving(study, study.parts.size, state, study.losses)
    }
}

pub spec fn Survival.weight(self, state: Int) -> Int { @weights.get(state)?.value() else 0 }

// The weight that the first `size` states lose.
pub spec fn Survival.losing(self, world: World, size: Int) -> Int {
  if size <= 0 { return 0 }
  @losing(world, size - 1) + world.weight(size - 1) * (@whole.value() - @weight(size - 1))
}

// Each state keeps the share that survives, and the rest joins the past losses.
pub spec fn Survival.applied_to(self, world: World) -> World {
  World {
    weights: range_list(0, world.weights.size).map(state => world.weight(state) * @weight(state)),
    lost: world.lost * @whole.value() + @losing(world, @weights.size),
    whole: world.whole * @whole.value(),
  }
}

// Once the hidden parts have had their chance to fail, this gives the rest of the flight, its risk
// and the repair of noticed failures, just as rules.stet defines them.
pub proof fn stands_for_noticed_parts(survival: Survival, study: Study, before: World) {
  spec world = before.all_worn(study.parts[..study.hidden_count])

  require survival.is_of(study), has_only_hidden(world, study.parts.size, study.hidden_count)

  spec airborne = before.all_worn(study.parts)
  claim airborne.landed(study.losses).noticed_repaired(study.parts) == survival.applied_to(world)
  claim airborne.losing(study.losses) == survival.losing(world, survival.weights.size)
  claim airborne.whole - airborne.lost == (world.whole - world.lost) * survival.whole.value()

  all = study.parts.size
  wear_in_two_steps(before, study, all)
  wear_spreads(world, study, all)
  copy_loses(airborne, 0, 1, world, study, all)
  whole_copy_loses(world, study, survival, survival.weights.size)
  landed = airborne.landed(study.losses)
  repairs_clear(landed, study, all)
  after = landed.noticed_repaired(study.parts)
  prove every state in 0..1 << all {
    after.weight(state) == world.weight(state) * survival.weight(state)
  } by {
    if state < 1 << study.hidden_count {
      repairs_gather(airborne, 0, 1, world, study, all, state)
    } else {
      no_noticed_is_left(landed, study, all, state)
    }
  }
}

pub fn Survival.new(study: Study) -> Survival {
  claim result.is_of(study)

  var whole = Nat.from_u64(1)
  for id in study.hidden_count..study.parts.size {
    invariant whole.value() == all_tries(study, id)

    whole = whole.mul(Nat.from_u64(u64(odds(study.parts[id].failure_chance).tries)))
  }

  weights = List.filled_by(1 << study.hidden_count, state => {
    surviving_weight(study, study.parts.size, state, study.losses)
  })

  Survival { weights, whole }
}

// Adds up the ways in which the noticed parts among the first `count` can fail or not, on top of
// those in `failed`, without completing a combination.
fn surviving_weight(study: Study, count: PartCount, failed: PartSet, losses: [PartSet]) -> Nat {
  require count <= study.parts.size
  spec hidden = failed % (1 << study.hidden_count)
  proved require study.hidden_count <= count
    and is_aligned(failed - hidden, count, study.parts.size)
  claim result.value() == surviving(study, count, failed, losses)

  if count <= study.hidden_count {
    return Nat.from_u64(if losses.any(combination => has_all(failed, combination)) { 0 } else { 1 })
  }

  part = count - 1
  proof can_add_part(study, failed, part)
  proof working_part_rules_out(study, part, failed, part, losses)
  failure = odds(study.parts[part].failure_chance)
  if_failed = surviving_weight(study, part, with_part(failed, part, true), losses)

  // A working part rules out its combinations. Dropping them matters if there are thousands.
  possible = losses.filter(combination => not has_part(combination, part))
  if_working = surviving_weight(study, part, failed, possible)
  if_failed.mul(Nat.from_u64(u64(failure.hits)))
    .add(if_working.mul(Nat.from_u64(u64(failure.tries - failure.hits))))
}
