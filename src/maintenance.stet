// The inspections that follow a flight. Noticed failures have been repaired by then.
part maintenance_proofs

import ./chance { as_fraction, odds }
import ./distribution { Distribution, failed_weight }
import ./parts { PartId }
import ./ratio { Fraction }
import ./rules { is_done, is_due, missed_by, missed_by_all, missed_share }
import ./study { Coverage, Flights, Inspection, Schedule, Study }

pub fn maintain(edit states: Distribution, study: Study, schedule: Schedule, flight: Flights) {
  require states.part_count == study.parts.size, schedule.intervals.size == study.inspections.size
  proved require states.hidden_count == study.hidden_count
  claim states.world()
    == (old states).world().inspected(study.inspections, schedule, flight, study.flights)

  // Of each part's faults, exactly the share that all the inspections done miss is left.
  claim every part: PartId {
    is_share_left(old states, states, part, missed_share(study, schedule, flight, part))
  }

  // A hidden fault that no inspection looks for is as likely as it was, and so is a past loss.
  claim every part: PartId {
    if is_overlooked(study, schedule, flight, part) { is_kept(old states, states, part) }
  }

  claim is_loss_kept(old states, states)

  // Nothing is done after the last flight.
  claim if flight == study.flights { states.world() == (old states).world() }

  for index, inspection in study.inspections {
    invariant states.world()
      == (old states).world().inspected(study.inspections[..index], schedule, flight, study.flights)

    // The shares that the inspections so far have missed multiply.
    invariant are_shares_left(old states, states, study, schedule, flight, index)

    if not study.is_done(schedule, index, flight) { continue }
    spec before = states
    inspect(edit states, inspection.covers)
    proof one_more_inspection(old states, before, states, study, schedule, flight, index)
  }

  proof whole_stop_misses(old states, states, study, schedule, flight)
}

fn inspect(edit states: Distribution, covers: [Coverage]) {
  require every coverage in covers { coverage.part < states.part_count }
  claim states.world() == (old states).world().covered(covers)
  claim every part: PartId {
    is_share_left(old states, states, part, missed_by(covers, part))
  }

  claim is_loss_kept(old states, states)

  for done, coverage in covers {
    invariant states.world() == (old states).world().covered(covers[..done])
    invariant every part: PartId {
      is_share_left(old states, states, part, missed_by(covers[..done], part))
    }

    spec before = states
    states.repair(coverage.part, odds(coverage.detects))
    proof one_more_repair(old states, before, states, covers[..done], coverage)
  }
}

// The chance that the part has failed is this share of what it was.
spec fn is_share_left(
  before: Distribution,
  after: Distribution,
  part: PartId,
  share: Fraction,
) -> Bool {
  failed_weight(after.weights, part) * before.whole.value() * share.bottom
    == failed_weight(before.weights, part) * after.whole.value() * share.top
}

// The part fails unnoticed, and any inspection that covers it is skipped or isn't due.
spec fn is_overlooked(study: Study, schedule: Schedule, flight: Flights, part: PartId) -> Bool {
  part < study.parts.size
    and not study.parts[part].is_noticed
    and every index, inspection in study.inspections {
      if schedule.intervals.get(index) is some(some(interval)) and flight % interval == 0 {
        (inspection.part_of is some(larger) and is_due(schedule, larger, flight, study.flights))
          or every coverage in inspection.covers { coverage.part != part }
      }
    }
}

spec fn is_kept(before: Distribution, after: Distribution, part: PartId) -> Bool {
  failed_weight(after.weights, part) * before.whole.value()
    == failed_weight(before.weights, part) * after.whole.value()
}

spec fn is_loss_kept(before: Distribution, after: Distribution) -> Bool {
  after.lost.value() * before.whole.value() == before.lost.value() * after.whole.value()
}
