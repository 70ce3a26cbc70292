// Why a run's totals and its peak are those that rules.stet defines.
part of run

// The losses before a landing, over the denominator that they'll have after it.
spec fn losses_aloft(states: Distribution, survival: Survival) -> Fraction {
  scale = survival.whole.value()
  Fraction { top: states.lost.value() * scale, bottom: states.whole.value() * scale }
}

// Of a flight's steps, only the landing changes the losses.
proof fn losses_add_up(
  before: Fraction,
  airborne: Fraction,
  landed: Fraction,
  after: Fraction,
  risk: Fraction,
) {
  require before.bottom > 0, airborne.bottom > 0, after.bottom > 0
  require airborne.equals(before), after.equals(landed)
  require risk.top >= 0, risk.bottom == airborne.bottom - airborne.top
  require landed.top == airborne.top + risk.top, landed.bottom == airborne.bottom
  claim before.is_at_most(after)
  claim after.complement().equals(before.complement().times(risk.complement()))
}

proof fn one_more_takeoff(run: Run, takeoffs: Ratio) {
  spec flying = run.states.world().lost_chance().complement()

  require takeoffs.value().equals(run.takeoffs.value().plus(flying))

  claim takeoffs.stands_for(takeoffs_in(run.study, run.schedule, run.flown + 1))
  claim takeoffs.numerator.value() >= takeoffs.denominator.value()

  counted = run.takeoffs.value()
  ratio.equal_sums(
    takeoffs.value(),
    counted,
    takeoffs_in(run.study, run.schedule, run.flown),
    flying,
  )
  ratio.sum_is_at_least_one(takeoffs.value(), counted, flying)
}

proof fn peak_so_far(risks: [Ratio], worst: Int, peak: Ratio, risk: Ratio) {
  require risks.size == 0 or is_first_worst(risks, worst, peak)
  claim if risks.size > 0 and is_at_most(risk, peak) {
    is_first_worst(risks + [risk], worst, peak)
  } else {
    is_first_worst(risks + [risk], risks.size + 1, risk)
  }
}

// A run that ended early would have changed no more.
proof fn later_flights_change_nothing(run: Run) {
  require run.flown == run.study.flights or run.states.world().is_all_lost()
  claim every later in run.flown..=run.study.flights {
    world_after(run.study, run.schedule, later) == run.states.world()
  } by {
    // Once every aircraft is lost, each later world is the same one.
    rules.loss_is_final(run.study, run.schedule, run.flown, later)
  }
}

proof fn average_is_true(run: Run, lost: Ratio) {
  require run.flown == run.study.flights or run.states.world().is_all_lost()
  require run.flown > 0, lost.value() == run.states.world().lost_chance()

  spec takeoffs = takeoffs_in(run.study, run.schedule, run.study.flights)
  spec average = lost.value().over(run.takeoffs.value())
  claim average.equals(lost.value().over(takeoffs)) and lost.value().over(takeoffs).bottom > 0
  claim average.top <= average.bottom

  no_more_takeoffs(run.study, run.schedule, run.takeoffs, run.flown, run.study.flights)

  // The run's count of takeoffs is the true one, in other terms.
  ratio.equal_quotients(lost.value(), run.takeoffs.value(), takeoffs)

  // The losses are a chance, since they're part of a total with no negative term.
  prove distribution.total(run.states.weights) >= 0
  ratio.quotient_is_chance(lost, run.takeoffs)

  // The first flight is always begun, so the true average doesn't divide by zero.
  ratio.quotient_is_defined(lost, run.takeoffs, takeoffs)
}

// The worst of the flights that were flown is the worst of all, and so it decides the verdict.
proof fn peak_decides(study: Study, schedule: Schedule, risks: [Ratio], worst: Int, peak: Ratio) {
  require is_first_worst(risks, worst, peak), risks.size <= study.flights
  require every flight in 1..=risks.size {
    risks[flight - 1].value() == risk_on(study, schedule, flight)
  }

  require every flight in risks.size + 1..=study.flights {
    risk_on(study, schedule, flight) == Fraction { top: 0, bottom: 1 }
  }

  claim is_worst_flight(study, schedule, worst)
  claim meets_limit(peak, study.limit) == rules.passes(study, schedule)
  claim meets_limit(peak, study.limit) == every risk in risks { meets_limit(risk, study.limit) }
}

proof fn no_more_takeoffs(
  study: Study,
  schedule: Schedule,
  counted: Ratio,
  flight: Int,
  later: Int,
) {
  require 0 <= flight <= later, counted.stands_for(takeoffs_in(study, schedule, flight))
  require flight == later or world_after(study, schedule, flight).is_all_lost()
  require world_after(study, schedule, flight).whole > 0
  claim counted.stands_for(takeoffs_in(study, schedule, later))

  if flight < later {
    no_more_takeoffs(study, schedule, counted, flight, later - 1)
    rules.loss_is_final(study, schedule, flight, later - 1)
  }
}
