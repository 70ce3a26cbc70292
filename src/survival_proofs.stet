// Why one weight for each hidden state gives the same flight as rules.stet does, where the noticed
// parts fail one by one, and are repaired one by one.
part of survival

// The odds that the last of the first `count` parts fails.
spec fn last_odds(study: Study, count: Int) -> Odds {
  if 1 <= count <= study.parts.size {
    odds(study.parts[count - 1].failure_chance)
  } else {
    Odds { hits: 0, tries: 1 }
  }
}

// The denominator that the noticed parts among the first `count` share.
spec fn all_tries(study: Study, count: Int) -> Int {
  claim result >= 1

  if count <= study.hidden_count { return 1 }
  all_tries(study, count - 1) * last_odds(study, count).tries
}

// The weight with which `state` survives the failures of those parts.
spec fn surviving(study: Study, count: Int, state: Int, losses: [PartSet]) -> Int {
  if count <= study.hidden_count {
    return if is_loss(state, losses) { 0 } else { 1 }
  }

  failure = last_odds(study, count)
  surviving(study, count - 1, state + (1 << (count - 1)), losses) * failure.hits
    + surviving(study, count - 1, state, losses) * (failure.tries - failure.hits)
}

// Each of those parts has its chance to fail.
spec fn noticed_worn(world: World, study: Study, count: Int) -> World {
  if count <= study.hidden_count { return world }
  id = PartId.of(count - 1) else return world
  noticed_worn(world, study, count - 1).worn(id, last_odds(study, count))
}

// None of the first `count` parts has failed, in a state of `all` parts.
spec fn is_aligned(state: Int, count: Int, all: Int) -> Bool {
  0 <= count <= all <= max_parts
    and 0 <= state
    and state + (1 << count) <= 1 << all
    and state % (1 << count) == 0
}

proof fn halves_are_aligned(state: Int, part: PartId, all: Int) {
  require is_aligned(state, part + 1, all)
  claim is_aligned(state, part, all) and is_aligned(state + (1 << part), part, all)
}

proof fn lower_half_works(state: Int, part: PartId, all: Int, low: Int) {
  require is_aligned(state, part + 1, all), 0 <= low < 1 << part
  claim not is_failed_in(state + low, part)
}

proof fn can_add_part(study: Study, failed: PartSet, part: PartId) {
  spec hidden = failed % (1 << study.hidden_count)

  require study.hidden_count <= part, is_aligned(failed - hidden, part + 1, study.parts.size)

  claim not has_part(failed, part)
  claim (failed + (1 << part)) % (1 << study.hidden_count) == hidden
  claim is_aligned(failed - hidden, part, study.parts.size)
  claim is_aligned(failed + (1 << part) - hidden, part, study.parts.size)
  claim failed + (1 << part) - (1 << study.hidden_count) < 1 << max_parts
  claim every low in 0..=(1 << part) - (1 << study.hidden_count) {
    not is_failed_in(failed + low, part)
  }
}

proof fn working_part_rules_out(
  study: Study,
  count: Int,
  state: Int,
  part: PartId,
  losses: [PartSet],
) {
  require study.hidden_count <= count <= part
  require 0 <= state, state + (1 << count) - (1 << study.hidden_count) < 1 << max_parts
  require every low in 0..=(1 << count) - (1 << study.hidden_count) {
    not is_failed_in(state + low, part)
  }

  claim surviving(
    study,
    count,
    state,
    losses.filter(combination => not has_part(combination, part)),
  ) == surviving(study, count, state, losses)

  if count > study.hidden_count {
    working_part_rules_out(study, count - 1, state, part, losses)
    working_part_rules_out(study, count - 1, state + (1 << (count - 1)), part, losses)
  }
}

proof fn wear_in_two_steps(world: World, study: Study, count: Int) {
  require study.hidden_count <= count <= study.parts.size
  claim world.all_worn(study.parts[..count])
    == noticed_worn(world.all_worn(study.parts[..study.hidden_count]), study, count)

  if count > study.hidden_count { wear_in_two_steps(world, study, count - 1) }
}

proof fn wear_spreads(world: World, study: Study, count: Int) {
  require study.hidden_count <= count <= study.parts.size
  require has_only_hidden(world, study.parts.size, study.hidden_count)

  spec worn = noticed_worn(world, study, count)
  claim worn.weights.size == world.weights.size
  claim worn.whole == world.whole * all_tries(study, count)
  claim worn.lost == world.lost * all_tries(study, count)
  claim every state in 1 << count..worn.weights.size { worn.weight(state) == 0 }

  if count > study.hidden_count { wear_spreads(world, study, count - 1) }
}

// A part that's sure to be working makes two copies of the states below it.
proof fn one_part_splits(world: World, part: PartId, failure: Odds) {
  require 1 << (part + 1) <= world.weights.size <= 1 << max_parts
  require every state in 1 << part..world.weights.size { world.weight(state) == 0 }

  spec worn = world.worn(part, failure)
  claim every state in 0..1 << part {
    worn.weight(state) == world.weight(state) * (failure.tries - failure.hits)
  }

  claim every state in 0..1 << part {
    worn.weight((1 << part) + state) == world.weight(state) * failure.hits
  }

  claim every state in 1 << (part + 1)..worn.weights.size { worn.weight(state) == 0 }
}

// The states from `start` on are a copy of `world` with the first `count` parts worn, times
// `scale`.
spec fn is_copy(
  airborne: World,
  start: Int,
  scale: Int,
  world: World,
  study: Study,
  count: Int,
) -> Bool {
  study.hidden_count <= count
    and is_aligned(start, count, study.parts.size)
    and airborne.weights.size == 1 << study.parts.size
    and every low in 0..1 << count {
      airborne.weight(start + low) == scale * noticed_worn(world, study, count).weight(low)
    }
}

proof fn copy_splits(
  airborne: World,
  start: Int,
  scale: Int,
  world: World,
  study: Study,
  part: PartId,
) {
  require has_only_hidden(world, study.parts.size, study.hidden_count), study.hidden_count <= part
  require is_copy(airborne, start, scale, world, study, part + 1)

  spec failure = last_odds(study, part + 1)
  claim is_copy(airborne, start, scale * (failure.tries - failure.hits), world, study, part)
  claim is_copy(airborne, start + (1 << part), scale * failure.hits, world, study, part)

  halves_are_aligned(start, part, study.parts.size)
  wear_spreads(world, study, part)
  before = noticed_worn(world, study, part)
  one_part_splits(before, part, failure)
  after = noticed_worn(world, study, part + 1)
  prove after == before.worn(part, failure)
}

// Repairs change no total, and leave no state with a noticed part failed.
proof fn repairs_clear(world: World, study: Study, count: Int) {
  require 0 <= count <= study.parts.size

  spec repaired = world.noticed_repaired(study.parts[..count])
  claim repaired.weights.size == world.weights.size
  claim repaired.whole == world.whole and repaired.lost == world.lost
  claim if count <= study.hidden_count { repaired == world }

  if count > 0 { repairs_clear(world, study, count - 1) }
}

proof fn no_noticed_is_left(world: World, study: Study, count: Int, state: Int) {
  require 0 <= count <= study.parts.size, world.weights.size <= 1 << max_parts
  require state >= 0, state % (1 << count) >= 1 << study.hidden_count
  claim world.noticed_repaired(study.parts[..count]).weight(state) == 0

  part = count - 1
  repairs_clear(world, study, part)
  if state < 1 << max_parts and not is_failed_in(state, part) {
    no_noticed_is_left(world, study, part, state)
    no_noticed_is_left(world, study, part, state + (1 << part))
  }
}

// Repairs gather what survives of a copy into its first states.
proof fn repairs_gather(
  airborne: World,
  start: Int,
  scale: Int,
  world: World,
  study: Study,
  count: Int,
  state: Int,
) {
  require has_only_hidden(world, study.parts.size, study.hidden_count),
    is_copy(airborne, start, scale, world, study, count)
  require 0 <= state < 1 << study.hidden_count
  claim airborne.landed(study.losses).noticed_repaired(study.parts[..count]).weight(start + state)
    == scale * world.weight(state) * surviving(study, count, start + state, study.losses)
  decreases count

  landed = airborne.landed(study.losses)
  repairs_clear(landed, study, count)
  if count == study.hidden_count { return }
  part = count - 1
  failure = last_odds(study, count)
  copy_splits(airborne, start, scale, world, study, part)
  repairs_gather(airborne, start, scale * (failure.tries - failure.hits), world, study, part, state)
  repairs_gather(airborne, start + (1 << part), scale * failure.hits, world, study, part, state)
  lower_half_works(start, part, study.parts.size, state)
  repairs_clear(landed, study, part)
  before = landed.noticed_repaired(study.parts[..part])
  prove landed.noticed_repaired(study.parts[..count]).weight(start + state)
    == before.weight(start + state) + before.weight(start + (1 << part) + state)
}

// The weight that's lost from the first `size` states.
spec fn losing_below(world: World, losses: [PartSet], size: Int) -> Int {
  claim result == range_list(0, size).sum(state => {
    if is_loss(state, losses) { world.weight(state) } else { 0 }
  })

  if size <= 0 { return 0 }
  losing_below(world, losses, size - 1)
    + if is_loss(size - 1, losses) { world.weight(size - 1) } else { 0 }
}

// The same for a copy that begins at `start`, by the weights with which its states survive.
spec fn copy_losing(world: World, study: Study, count: Int, start: Int, size: Int) -> Int {
  if size <= 0 { return 0 }
  copy_losing(world, study, count, start, size - 1) + world.weight(size - 1) * (
    all_tries(study, count) - surviving(study, count, start + size - 1, study.losses)
  )
}

proof fn hidden_states_lose(
  airborne: World,
  start: Int,
  scale: Int,
  world: World,
  study: Study,
  size: Int,
) {
  require is_copy(airborne, start, scale, world, study, study.hidden_count)
  require 0 <= size <= 1 << study.hidden_count
  claim losing_below(airborne, study.losses, start + size)
    == losing_below(airborne, study.losses, start)
      + scale * copy_losing(world, study, study.hidden_count, start, size)

  if size > 0 {
    hidden_states_lose(airborne, start, scale, world, study, size - 1)
    prove airborne.weight(start + (size - 1)) == scale * world.weight(size - 1)
  }
}

proof fn losing_splits(world: World, study: Study, part: PartId, start: Int, size: Int) {
  require study.hidden_count <= part

  spec failure = last_odds(study, part + 1)
  claim copy_losing(world, study, part + 1, start, size)
    == copy_losing(world, study, part, start, size) * (failure.tries - failure.hits)
      + copy_losing(world, study, part, start + (1 << part), size) * failure.hits

  if size > 0 { losing_splits(world, study, part, start, size - 1) }
}

proof fn copy_loses(
  airborne: World,
  start: Int,
  scale: Int,
  world: World,
  study: Study,
  count: Int,
) {
  require has_only_hidden(world, study.parts.size, study.hidden_count),
    is_copy(airborne, start, scale, world, study, count)
  claim losing_below(airborne, study.losses, start + (1 << count))
    == losing_below(airborne, study.losses, start)
      + scale * copy_losing(world, study, count, start, 1 << study.hidden_count)
  decreases count

  if count == study.hidden_count {
    hidden_states_lose(airborne, start, scale, world, study, 1 << count)
    return
  }

  part = count - 1
  failure = last_odds(study, count)
  copy_splits(airborne, start, scale, world, study, part)
  copy_loses(airborne, start, scale * (failure.tries - failure.hits), world, study, part)
  copy_loses(airborne, start + (1 << part), scale * failure.hits, world, study, part)
  losing_splits(world, study, part, start, 1 << study.hidden_count)
}

proof fn whole_copy_loses(world: World, study: Study, survival: Survival, size: Int) {
  require survival.is_of(study), 0 <= size <= survival.weights.size
  claim copy_losing(world, study, study.parts.size, 0, size) == survival.losing(world, size)

  if size > 0 { whole_copy_loses(world, study, survival, size - 1) }
}
