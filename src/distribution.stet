// The exact chance of each hidden state of one aircraft. A state is the set of hidden parts that
// have failed. Every chance is a whole number, its weight, over one shared denominator.
part distribution_proofs

import big { Nat }
import ./chance { Odds }
import ./hidden_states { hidden_part_stays_hidden }
import ./parts { PartCount, PartId, PartSet, has_part, max_parts, with_part }
import ./ratio { Ratio }
import ./rules { World, is_failed_in, new_world }
import ./survival { Survival }

pub type Distribution {
  pub readonly part_count: PartCount,
  pub readonly hidden_count: PartCount,
  pub readonly weights: List<Nat>,  // by state, for an aircraft that's still flying
  pub readonly lost: Nat,           // for one that has lost lubrication
  pub readonly whole: Nat,          // the denominator
}
  // The chances of all states, including past losses, total exactly one.
  claim total(@weights) + @lost.value() == @whole.value()
  claim @whole.value() > 0
  // Noticed parts add no states, however many there are.
  claim @weights.size == 1 << @hidden_count and @hidden_count <= @part_count

// A state in which a noticed part has failed has no chance.
pub spec fn Distribution.world(self) -> World {
  World {
    weights: range_list(0, 1 << @part_count).map(state => @weights.get(state)?.value() else 0),
    lost: @lost.value(),
    whole: @whole.value(),
  }
}

pub spec fn total(weights: [Nat]) -> Int { weights.sum(weight => weight.value()) }

// The weight of all the states in which this part has failed.
pub spec fn failed_weight(weights: [Nat], part: PartId) -> Int {
  last = weights.last() else return 0
  state = weights.size - 1
  failed_weight(weights[..state], part) + if is_failed_in(state, part) { last.value() } else { 0 }
}

// At first, every part works.
pub fn Distribution.new(part_count: PartCount, hidden_count: PartCount) -> Distribution {
  require hidden_count <= part_count
  claim result.world() == new_world(part_count)

  var weights = List.filled(1 << hidden_count, Nat.zero())
  weights[0] = Nat.from_u64(1)
  Distribution { part_count, hidden_count, weights, lost: Nat.zero(), whole: Nat.from_u64(1) }
}

// If the part works, it fails with these odds.
pub fn Distribution.wear(edit self, part: PartId, odds: Odds) {
  require part < @hidden_count
  claim @world() == (old self).world().worn(part, odds)

  // The denominator grows by `tries`, so a weight that does the same is an unchanged chance.
  claim @whole.value() == (old @whole).value() * odds.tries
  claim @lost.value() == (old @lost).value() * odds.tries

  // An earlier fault is still there, and a working part has its chance to fail.
  claim failed_weight(@weights, part)
    == failed_weight(old @weights, part) * odds.tries
      + (total(old @weights) - failed_weight(old @weights, part)) * odds.hits

  @set_part(part, true, odds)
  proof gathering_is_wear(old self, self, part, odds)
}

// If the part has failed, it's found and repaired with these odds.
pub fn Distribution.repair(edit self, part: PartId, detects: Odds) {
  require part < @part_count
  claim @world() == (old self).world().repaired(part, detects)
  claim @whole.value() == (old @whole).value() * detects.tries

  // Exactly the missed share of the part's faults is left.
  claim failed_weight(@weights, part)
    == failed_weight(old @weights, part) * (detects.tries - detects.hits)

  // Every other part is as likely to have failed as it was.
  claim every other: PartId {
    if other != part {
      failed_weight(@weights, other) == failed_weight(old @weights, other) * detects.tries
    }
  }

  // A lost aircraft stays lost.
  claim @lost.value() == (old @lost).value() * detects.tries

  @set_part(part, false, detects)
}

// With these odds, the part ends up failed or working, as `is_failed` says. Otherwise it stays as
// it was.
fn Distribution.set_part(edit self, part: PartId, is_failed: Bool, odds: Odds) {
  require part < @hidden_count or not is_failed
  claim @whole.value() == (old @whole).value() * odds.tries
  claim @lost.value() == (old @lost).value() * odds.tries
  claim every each: PartId {
    failed_weight(@weights, each) == failed_after(old @weights, each, part, is_failed, odds)
  }

  claim @weights.size == (old @weights).size
  claim every state in 0..@weights.size {
    @weights[state].value() == gathered(old @weights, @weights.size, state, part, is_failed, odds)
  }

  tries = Nat.from_u64(u64(odds.tries))
  hits = Nat.from_u64(u64(odds.hits))
  misses = Nat.from_u64(u64(odds.tries - odds.hits))
  var next = List.filled(@weights.size, Nat.zero())
  proof nothing_has_failed(next)
  for state, weight in @weights {
    invariant total(next) == total(@weights[..state]) * odds.tries
    invariant every each: PartId {
      failed_weight(next, each) == failed_after(@weights[..state], each, part, is_failed, odds)
    }

    invariant every each in 0..next.size {
      next[each].value() == gathered(@weights, state, each, part, is_failed, odds)
    }

    target = with_part(state, part, is_failed)
    proof gather_one_more(@weights, state, part, is_failed, odds)
    add_weight(edit next, state, weight.mul(misses))
    add_weight(edit next, target, weight.mul(hits))
  }

  @weights = next
  @lost = @lost.mul(tries)
  @whole = @whole.mul(tries)
}

fn add_weight(edit weights: List<Nat>, state: PartSet, take amount: Nat) {
  require state < weights.size
  claim weights.size == (old weights).size
  claim every each in 0..weights.size {
    weights[each].value()
      == (old weights)[each].value() + if each == state { (old amount).value() } else { 0 }
  }

  claim total(weights) == total(old weights) + (old amount).value()
  claim every part: PartId {
    failed_weight(weights, part)
      == failed_weight(old weights, part)
        + if has_part(state, part) { (old amount).value() } else { 0 }
  }

  sum = if weights[state].is_zero() { amount } else { weights[state].add(amount) }
  proof failed_weight_after_write(weights, state, sum)
  weights[state] = sum
}

// Keeps the share of each state that survives the flight, and loses the rest. Returns the chance of
// that loss for an aircraft that hadn't been lost before.
pub fn Distribution.land(edit self, survival: Survival) -> Ratio {
  require not @is_all_lost(), survival.weights.size == @weights.size
  spec before = (old self).world()
  claim @world() == survival.applied_to(before)
  claim result.numerator.value() == survival.losing(before, survival.weights.size)
  claim result.denominator.value() == total(old @weights) * survival.whole.value()
  claim result.is_chance()
  claim @lost.value() == (old @lost).value() * survival.whole.value() + result.numerator.value()
  claim @whole.value() == (old @whole).value() * survival.whole.value()

  var took_off = @flying()
  scale(edit took_off, survival.whole)
  var landed = Nat.zero()
  for state in 0..@weights.size {
    // The states so far have their shares, and the rest are as they were.
    invariant @weights.size == (old @weights).size and every each in 0..@weights.size {
      @weights[each].value()
        == if each < state {
          before.weight(each) * survival.weight(each)
        } else {
          before.weight(each)
        }
    }

    invariant landed.value() == total(@weights[..state])
    invariant landed.value() + survival.losing(before, state)
      == total((old @weights)[..state]) * survival.whole.value()

    scale(edit @weights[state], survival.weights[state])
    landed = landed.add(@weights[state])
  }

  newly_lost = took_off.checked_sub(landed) else panic("the losses are part of the whole")
  scale(edit @lost, survival.whole)
  scale(edit @whole, survival.whole)
  @lost = @lost.add(newly_lost)
  Ratio { numerator: newly_lost, denominator: took_off }
}

// With no noticed parts, most factors are one, and a product would copy a long number for nothing.
fn scale(edit weight: Nat, factor: Nat) {
  claim weight.value() == (old weight).value() * factor.value()

  if factor.to_u64() != 1 { weight = weight.mul(factor) }
}

pub fn Distribution.is_all_lost(self) -> Bool { @lost.compare(@whole) == 0 }

pub fn Distribution.lost_chance(self) -> Ratio { Ratio { numerator: @lost, denominator: @whole } }

pub fn Distribution.flying_chance(self) -> Ratio {
  Ratio { numerator: @flying(), denominator: @whole }
}

// The chance that the part has failed, for an aircraft that's still flying.
pub fn Distribution.failed_chance(self, part: PartId) -> Ratio {
  require not @is_all_lost()
  claim result.value() == @world().failed_chance(part)
  claim result.numerator.value() == failed_weight(@weights, part)
  claim result.denominator.value() == total(@weights)

  var failed = Nat.zero()
  for state, weight in @weights {
    if has_part(state, part) { failed = failed.add(weight) }
  }

  proof failed_weight_in_world(self, part, 1 << @part_count)
  Ratio { numerator: failed, denominator: @flying() }
}

fn Distribution.flying(self) -> Nat {
  @whole.checked_sub(@lost) else panic("the losses are part of the whole")
}
