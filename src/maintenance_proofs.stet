// Why the shares that each inspection misses multiply to the share that a stop misses.
part of maintenance

// What's left of each part's faults is what the first `count` inspections miss at this stop.
spec fn are_shares_left(
  before: Distribution,
  after: Distribution,
  study: Study,
  schedule: Schedule,
  flight: Flights,
  count: Size,
) -> Bool {
  count <= study.inspections.size and every part: PartId {
    missed = missed_by_all(study.inspections[..count], schedule, flight, study.flights, part)
    is_share_left(before, after, part, missed)
  }
}

proof fn one_more_inspection(
  first: Distribution,
  second: Distribution,
  third: Distribution,
  study: Study,
  schedule: Schedule,
  flight: Flights,
  index: Size,
) {
  require index < study.inspections.size
  require are_shares_left(first, second, study, schedule, flight, index)

  spec earlier = study.inspections[..index]
  spec covers = study.inspections[index].covers

  require every part: PartId { is_share_left(second, third, part, missed_by(covers, part)) }

  claim every part: PartId {
    missed = missed_by_all(earlier, schedule, flight, study.flights, part)
    is_share_left(first, third, part, missed.times(missed_by(covers, part)))
  } by {
    missed = missed_by_all(earlier, schedule, flight, study.flights, part)
    shares_multiply(first, second, third, part, missed, missed_by(covers, part))
  }
}

proof fn whole_stop_misses(
  before: Distribution,
  after: Distribution,
  study: Study,
  schedule: Schedule,
  flight: Flights,
) {
  require after.hidden_count == study.hidden_count
  require are_shares_left(before, after, study, schedule, flight, study.inspections.size)

  claim every part: PartId {
    is_share_left(before, after, part, missed_share(study, schedule, flight, part))
  } by {
    if part >= study.hidden_count { distribution.no_noticed_has_failed(after, part) }
  }

  claim every part: PartId {
    if is_overlooked(study, schedule, flight, part) { is_kept(before, after, part) }
  } by {
    all_is_missed(study.inspections, schedule, flight, study.flights, part)
  }
}

proof fn one_more_repair(
  first: Distribution,
  second: Distribution,
  third: Distribution,
  earlier: [Coverage],
  last: Coverage,
) {
  spec so_far = missed_by(earlier, last.part)
  spec missed = as_fraction(last.detects).complement()

  require is_share_left(first, second, last.part, so_far)
  require is_share_left(second, third, last.part, missed)

  claim is_share_left(first, third, last.part, so_far.times(missed))

  shares_multiply(first, second, third, last.part, so_far, missed)
}

proof fn shares_multiply(
  first: Distribution,
  second: Distribution,
  third: Distribution,
  part: PartId,
  a: Fraction,
  b: Fraction,
) {
  require is_share_left(first, second, part, a), is_share_left(second, third, part, b)
  claim is_share_left(first, third, part, a.times(b))

  // Multiply both sides by the middle denominator, which then cancels.
  (f1, f2, f3) = (
    failed_weight(first.weights, part),
    failed_weight(second.weights, part),
    failed_weight(third.weights, part),
  )
  (w1, w2, w3) = (first.whole.value(), second.whole.value(), third.whole.value())

  // The second share, scaled to meet the first.
  prove (f3 * w2 * b.bottom) * (w1 * a.bottom) == (f2 * w3 * b.top) * (w1 * a.bottom)

  // The first share, whose left side is now the right side above.
  prove (f2 * w1 * a.bottom) * (w3 * b.top) == (f1 * w2 * a.top) * (w3 * b.top)
  prove (f3 * w1 * (a.bottom * b.bottom)) * w2 == (f1 * w3 * (a.top * b.top)) * w2
}

proof fn all_is_missed(
  inspections: [Inspection],
  schedule: Schedule,
  flight: Flights,
  flights: Flights,
  part: PartId,
) {
  require every index, inspection in inspections {
    if is_done(schedule, index, inspection.part_of, flight, flights) {
      every coverage in inspection.covers { coverage.part != part }
    }
  }

  claim missed_by_all(inspections, schedule, flight, flights, part)
    == Fraction { top: 1, bottom: 1 }

  if inspections.last() is some(last) {
    all_is_missed(inspections[..inspections.size - 1], schedule, flight, flights, part)
    if is_done(schedule, inspections.size - 1, last.part_of, flight, flights) {
      prove every n in 0..=last.covers.size {
        missed_by(last.covers[..n], part) == Fraction { top: 1, bottom: 1 }
      }
    }
  }
}
