// What the noticed parts come to. They all work at takeoff, so their only effect is on the chance
// of getting through a flight in each hidden state. That's the same for every flight and schedule.
import big { Nat }
import ./chance { odds }
import ./parts { PartCount, PartSet, has_all, has_part, with_part }
import ./study { Study }

// An aircraft whose hidden parts end a flight in some state keeps its lubrication with a chance of
// that state's weight over `whole`.
pub data Survival { weights: List<Nat>, whole: Nat } where not whole.is_zero()

pub fn Survival.new(study: Study) -> Survival {
  var whole = Nat.from_u64(1)
  for id in study.hidden_count..study.parts.size {
    whole = whole.mul(Nat.from_u64(u64(odds(study.parts[id].failure_chance).tries)))
  }

  weights = List.filled_by(1 << study.hidden_count, state => {
    surviving_weight(study, study.parts.size, state, study.losses)
  })

  Survival { weights, whole }
}

// Adds up the ways in which the noticed parts among the first `count` can fail or not, on top of
// those in `failed`, without completing a combination.
fn surviving_weight(study: Study, count: PartCount, failed: PartSet, losses: [PartSet]) -> Nat {
  require count <= study.parts.size

  if count <= study.hidden_count {
    return Nat.from_u64(if losses.any(combination => has_all(failed, combination)) { 0 } else { 1 })
  }

  part = count - 1
  failure = odds(study.parts[part].failure_chance)
  if_failed = surviving_weight(study, part, with_part(failed, part, true), losses)

  // A working part rules out its combinations. Dropping them matters if there are thousands.
  possible = losses.filter(combination => not has_part(combination, part))
  if_working = surviving_weight(study, part, failed, possible)
  if_failed.mul(Nat.from_u64(u64(failure.hits)))
    .add(if_working.mul(Nat.from_u64(u64(failure.tries - failure.hits))))
}
