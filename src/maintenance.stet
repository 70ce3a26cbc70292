// The inspections that follow a flight. Noticed failures have been repaired by then.
import ./chance { as_fraction, odds }
import ./distribution { Distribution, failed_weight }
import ./parts { PartId }
import ./ratio { Fraction }
import ./rules { is_done, is_due, missed_by, missed_by_all, missed_share }
import ./study { Coverage, Flights, Inspection, Schedule, Study }

pub fn maintain(edit states: Distribution, study: Study, schedule: Schedule, flight: Flights) {
  require states.part_count == study.parts.size, schedule.intervals.size == study.inspections.size
  proved require states.hidden_count == study.hidden_count
  claim states.world()
    == (old states).world().inspected(study.inspections, schedule, flight, study.flights)

  // Of each part's faults, exactly the share that all the inspections done miss is left.
  claim every part: PartId {
    is_share_left(old states, states, part, missed_share(study, schedule, flight, part))
  }

  // A hidden fault that no inspection looks for is as likely as it was, and so is a past loss.
  claim every part: PartId {
    if is_overlooked(study, schedule, flight, part) { is_kept(old states, states, part) }
  }

  claim is_loss_kept(old states, states)

  // Nothing is done after the last flight.
  claim if flight == study.flights { states.world() == (old states).world() }

  for index, inspection in study.inspections {
    invariant states.world()
      == (old states).world().inspected(study.inspections[..index], schedule, flight, study.flights)
    invariant every part: PartId {
      is_share_left(
        old states,
        states,
        part,
        missed_by_all(study.inspections[..index], schedule, flight, study.flights, part),
      )
    }

    if not study.is_done(schedule, index, flight) { continue }
    spec before = states
    inspect(edit states, inspection.covers)
    prove every part: PartId {
      is_share_left(
        old states,
        states,
        part,
        missed_by_all(study.inspections[..index], schedule, flight, study.flights, part)
          .times(missed_by(inspection.covers, part)),
      )
    } by {
      shares_multiply(
        old states,
        before,
        states,
        part,
        missed_by_all(study.inspections[..index], schedule, flight, study.flights, part),
        missed_by(inspection.covers, part),
      )
    }
  }

  prove every part: PartId {
    is_share_left(old states, states, part, missed_share(study, schedule, flight, part))
  } by {
    if part >= study.hidden_count { distribution.no_noticed_has_failed(states, part) }
  }

  prove every part: PartId {
    if is_overlooked(study, schedule, flight, part) { is_kept(old states, states, part) }
  } by {
    all_is_missed(study.inspections, schedule, flight, study.flights, part)
  }
}

fn inspect(edit states: Distribution, covers: [Coverage]) {
  require every coverage in covers { coverage.part < states.part_count }
  claim states.world() == (old states).world().covered(covers)
  claim every part: PartId {
    is_share_left(old states, states, part, missed_by(covers, part))
  }

  claim is_loss_kept(old states, states)

  for done, coverage in covers {
    invariant states.world() == (old states).world().covered(covers[..done])
    invariant every part: PartId {
      is_share_left(old states, states, part, missed_by(covers[..done], part))
    }

    spec before = states
    states.repair(coverage.part, odds(coverage.detects))
    spec missed = as_fraction(coverage.detects).complement()
    proof shares_multiply(
      old states,
      before,
      states,
      coverage.part,
      missed_by(covers[..done], coverage.part),
      missed,
    )
  }
}

// The chance that the part has failed is this share of what it was.
spec fn is_share_left(
  before: Distribution,
  after: Distribution,
  part: PartId,
  share: Fraction,
) -> Bool {
  failed_weight(after.weights, part) * before.whole.value() * share.bottom
    == failed_weight(before.weights, part) * after.whole.value() * share.top
}

proof fn shares_multiply(
  first: Distribution,
  second: Distribution,
  third: Distribution,
  part: PartId,
  a: Fraction,
  b: Fraction,
) {
  require is_share_left(first, second, part, a), is_share_left(second, third, part, b)
  claim is_share_left(first, third, part, a.times(b))

  // Multiply both sides by the middle denominator, which then cancels.
  (f1, f2, f3) = (
    failed_weight(first.weights, part),
    failed_weight(second.weights, part),
    failed_weight(third.weights, part),
  )
  (w1, w2, w3) = (first.whole.value(), second.whole.value(), third.whole.value())

  // The second share, scaled to meet the first.
  prove (f3 * w2 * b.bottom) * (w1 * a.bottom) == (f2 * w3 * b.top) * (w1 * a.bottom)

  // The first share, whose left side is now the right side above.
  prove (f2 * w1 * a.bottom) * (w3 * b.top) == (f1 * w2 * a.top) * (w3 * b.top)
  prove (f3 * w1 * (a.bottom * b.bottom)) * w2 == (f1 * w3 * (a.top * b.top)) * w2
}

// The part fails unnoticed, and any inspection that covers it is skipped or isn't due.
spec fn is_overlooked(study: Study, schedule: Schedule, flight: Flights, part: PartId) -> Bool {
  part < study.parts.size
    and not study.parts[part].is_noticed
    and every index, inspection in study.inspections {
      if schedule.intervals.get(index) is some(some(interval)) and flight % interval == 0 {
        (inspection.part_of is some(larger) and is_due(schedule, larger, flight, study.flights))
          or every coverage in inspection.covers { coverage.part != part }
      }
    }
}

proof fn all_is_missed(
  inspections: [Inspection],
  schedule: Schedule,
  flight: Flights,
  flights: Flights,
  part: PartId,
) {
  require every index, inspection in inspections {
    if is_done(schedule, index, inspection.part_of, flight, flights) {
      every coverage in inspection.covers { coverage.part != part }
    }
  }

  claim missed_by_all(inspections, schedule, flight, flights, part)
    == Fraction { top: 1, bottom: 1 }

  if inspections.last() is some(last) {
    all_is_missed(inspections[..inspections.size - 1], schedule, flight, flights, part)
    if is_done(schedule, inspections.size - 1, last.part_of, flight, flights) {
      prove every n in 0..=last.covers.size {
        missed_by(last.covers[..n], part) == Fraction { top: 1, bottom: 1 }
      }
    }
  }
}

spec fn is_kept(before: Distribution, after: Distribution, part: PartId) -> Bool {
  failed_weight(after.weights, part) * before.whole.value()
    == failed_weight(before.weights, part) * after.whole.value()
}

spec fn is_loss_kept(before: Distribution, after: Distribution) -> Bool {
  after.lost.value() * before.whole.value() == before.lost.value() * after.whole.value()
}
