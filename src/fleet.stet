// A quick stand-in for a Distribution. It counts a large fleet's aircraft in each hidden state, and
// rounds so that the risks it gives are never too high.
part fleet_proofs

import ./chance { Odds }
import ./floor { Floor, product_is_under, stays_under, sum_is_under }
import ./hidden_states { has_only_hidden, hidden_part_stays_hidden }
import ./parts { PartCount, PartId, PartSet, has_part, max_parts, with_part }
import ./ratio { Fraction, Ratio }
import ./rules { World, new_world }
import ./survival { Survival }

// Those still flying are counted in whole aircraft, so each flight can leave one too many. The
// larger the fleet, the less that lowers a risk. But a Floor's sums and products come to zero from
// about 2^63 up, and this stays well below that.
const fleet_size = 1 << 60

// Floors of the share of a state's aircraft that leave it, and of the share that stay. They leave
// when a part fails, when it's repaired, or when they're lost.
pub data Split { leave: Floor, stay: Floor }

pub spec fn Split.is_of(self, hits: Int, tries: Int) -> Bool {
  @leave.is_under(Fraction { top: hits, bottom: tries })
    and @stay.is_under(Fraction { top: tries - hits, bottom: tries })
}

pub fn Split.of_leaving(leaving: Ratio) -> Split {
  claim result.is_of(leaving.numerator.value(), leaving.denominator.value())

  Split { leave: Floor.of(leaving), stay: Floor.of(leaving.complement()) }
}

pub fn Split.of_staying(staying: Ratio) -> Split {
  claim result.is_of(staying.value().complement().top, staying.denominator.value())

  Split { leave: Floor.of(staying.complement()), stay: Floor.of(staying) }
}

pub type Fleet {
  pub readonly part_count: PartCount,
  pub readonly hidden_count: PartCount,
  pub readonly counts: List<Floor>,  // by state
  flying: u64,
  pub readonly world: ProofOnly<World>,  // the exact chances that it stands in for
}
  claim @counts.size == 1 << @hidden_count and @hidden_count <= @part_count
  claim has_only_hidden(@world, @part_count, @hidden_count) and @world.whole > 0
  // No state's count is too high, and the count of all that are still flying isn't too low.
  claim every state, count in @counts { count.is_under(exact_count(@world, state)) }
  claim (@world.whole - @world.lost) * fleet_size <= @flying * @world.whole

spec fn exact_count(world: World, state: Int) -> Fraction {
  Fraction { top: world.weight(state) * fleet_size, bottom: world.whole }
}

pub fn Fleet.new(part_count: PartCount, hidden_count: PartCount) -> Fleet {
  proved require hidden_count <= part_count
  claim result.world == new_world(part_count) and result.hidden_count == hidden_count

  var counts = List.filled(1 << hidden_count, Floor.zero())
  counts[0] = Floor.whole(fleet_size)
  Fleet {
    part_count,
    hidden_count,
    counts,
    flying: fleet_size,
    world: proof_only(new_world(part_count)),
  }
}

// If the part works, it fails with these odds.
pub fn Fleet.wear(edit self, part: PartId, failure: Split, odds: ProofOnly<Odds>) {
  proved require part < @hidden_count and failure.is_of(odds.hits, odds.tries)
  claim @world == (old @world).worn(part, odds) and @hidden_count == old @hidden_count

  proof wear_keeps_floors(self, part, failure, odds)
  @counts = with_part_set(@counts, part, true, failure)
  @world = proof_only(@world.worn(part, odds))
}

// If the part has failed, it's found and repaired with these odds.
pub fn Fleet.repair(edit self, part: PartId, detects: Split, odds: ProofOnly<Odds>) {
  proved require detects.is_of(odds.hits, odds.tries)
  claim @world == (old @world).repaired(part, odds) and @hidden_count == old @hidden_count

  proof repair_keeps_floors(self, part, detects, odds)
  if part < @hidden_count { @counts = with_part_set(@counts, part, false, detects) }
  @world = proof_only(@world.repaired(part, odds))
}

// With this chance, the part ends up failed or working, as `is_failed` says.
fn with_part_set(counts: [Floor], part: PartId, is_failed: Bool, chance: Split) -> List<Floor> {
  proved require has_both_ways(counts, part)
  claim result.size == counts.size and every state, count in result {
    count == count_after(counts, state, part, is_failed, chance)
  }

  List.filled_by(counts.size, state => count_after(counts, state, part, is_failed, chance))
}

fn count_after(
  counts: [Floor],
  state: PartSet,
  part: PartId,
  is_failed: Bool,
  chance: Split,
) -> Floor {
  require state < counts.size, with_part(state, part, true) < counts.size

  if has_part(state, part) != is_failed { return counts[state].times(chance.stay) }
  counts[state].plus(counts[with_part(state, part, not is_failed)].times(chance.leave))
}

// Each state is lost with its own chance. Returns a floor of the flight's risk, or none if no
// aircraft is left to count.
pub fn Fleet.land(edit self, chances: [Split], survival: ProofOnly<Survival>) -> Floor? {
  require chances.size == @counts.size
  proved require are_splits_of(chances, survival)
  spec before = old @world
  claim @world == survival.applied_to(before) and @hidden_count == old @hidden_count
  claim if result is some(risk) { risk.is_under(Fraction { top: 1, bottom: 1 }) }
  claim if result is some(risk) and before.lost < before.whole {
    risk.is_under(Fraction {
      top: survival.losing(before, chances.size),
      bottom: (before.whole - before.lost) * survival.whole.value(),
    })
  }

  var lost = Floor.zero()
  for state, chance in chances {
    // The losses so far aren't too high, so taking them off leaves `flying` high enough.
    invariant lost.is_under(exact_losses(before, survival, state))
    invariant @counts.size == chances.size and every each in 0..@counts.size {
      @counts[each]
        == if each < state {
          (old @counts)[each].times(chances[each].stay)
        } else {
          (old @counts)[each]
        }
    }

    proof one_more_loss(lost, @counts[state], chance, before, survival, state)
    lost = lost.plus(@counts[state].times(chance.leave))
    @counts[state] = @counts[state].times(chance.stay)
  }

  proof landing_keeps_floors(old self, chances, survival)
  proof flying_stays_high(old self, lost, survival)
  @world = proof_only(survival.applied_to(before))
  if lost.whole_part() >= @flying or @counts.all(count => count.is_zero()) { return none }
  proof floor.quotient_is_under_one(lost, @flying)
  proof risk_is_under(old self, lost, survival)
  risk = lost.over(@flying)
  @flying -= lost.whole_part()
  risk
}

pub spec fn are_splits_of(chances: [Split], survival: Survival) -> Bool {
  chances.size == survival.weights.size and every state, chance in chances {
    chance.is_of(survival.whole.value() - survival.weight(state), survival.whole.value())
  }
}
