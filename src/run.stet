// Takes one aircraft through a study's flights, under one schedule.
import ./chance { Chance, odds }
import ./distribution { Distribution }
import ./maintenance { maintain }
import ./ratio { Ratio, is_at_most }
import ./study { Flights, Schedule, Study }

pub type Run {
  study: read Study,
  schedule: read Schedule,
  pub readonly states: Distribution,
  pub readonly flown: Size = 0,
  takeoffs: Ratio,  // how many flights the aircraft is expected to have begun
  peak: Ratio,
  worst_flight: Flights = 1,
  pub readonly risks: ProofOnly<List<Ratio>> = proof_only([]),  // of each flight so far
}
  claim @risks.size == @flown and @flown <= @study.flights
  claim if @flown > 0 { is_first_worst(@risks, @worst_flight, @peak) }

// What a whole run comes to.
pub type Outcome {
  pub readonly peak: Ratio,
  pub readonly worst_flight: Flights,
  pub readonly average: Ratio,  // losses for each flight that's begun
  pub readonly lost: Ratio,     // the chance of a loss anywhere in the run
  pub readonly minutes: Ratio,
  pub readonly passes: Bool,
  pub readonly risks: ProofOnly<List<Ratio>>,
}
  claim is_first_worst(@risks, @worst_flight, @peak)

// This flight has the peak risk, no flight has a greater one, and all before it have less.
pub spec fn is_first_worst(risks: [Ratio], flight: Int, peak: Ratio) -> Bool {
  1 <= flight <= risks.size
    and risks[flight - 1] == peak
    and every risk in risks { is_at_most(risk, peak) }
    and every earlier in 0..flight - 1 { not is_at_most(peak, risks[earlier]) }
}

pub spec fn meets_limit(risk: Ratio, limit: Chance) -> Bool {
  risk.numerator.value() * 1_000_000_000_000_000_000 <= limit.units * risk.denominator.value()
}

pub fn Run.new(study: Study, schedule: Schedule) -> Run {
  Run {
    study,
    schedule,
    states: Distribution(study.parts.size),
    takeoffs: Ratio.of(0, 1),
    peak: Ratio.of(0, 1),
  }
}

// A run only ends early if the aircraft is certain to have been lost.
pub fn Run.is_over(self) -> Bool { @flown == @study.flights or @states.is_all_lost() }

// Flies the next flight, and does the repairs and inspections that follow it. Returns the chance
// that an aircraft that takes off on this flight loses lubrication.
pub fn Run.fly(edit self) -> Ratio {
  require not @is_over()
  claim @risks == old @risks + [result]

  flight = @flown + 1
  @takeoffs = @takeoffs.add(@states.flying_chance())
  for id, part in @study.parts { @states.wear(id, odds(part.failure_chance)) }
  risk = @states.lose(@study.losses)
  maintain(edit @states, @study, @schedule, flight)

  if flight == 1 or risk.compare(@peak) > 0 {
    @peak = risk
    @worst_flight = flight
  }

  @flown = flight
  @risks = proof_only(@risks + [risk])
  risk
}

pub fn Run.outcome(self) -> Outcome {
  require @is_over() and @flown > 0
  claim result.risks == @risks

  // A schedule passes if every flight meets the limit, and only then.
  claim result.passes == every risk in @risks { meets_limit(risk, @study.limit) }

  lost = @states.lost_chance()
  Outcome {
    peak: @peak,
    worst_flight: @worst_flight,
    average: lost.div(@takeoffs),
    lost,
    minutes: @study.minutes(@schedule),
    passes: @peak.compare(chance.as_ratio(@study.limit)) <= 0,
    risks: @risks,
  }
}

pub fn assess(study: Study, schedule: Schedule) -> Outcome {
  claim result.passes == every risk in result.risks { meets_limit(risk, study.limit) }

  // No flight is left out, unless there's no aircraft left to fly it.
  claim result.risks.size == study.flights
    or result.lost.numerator.value() == result.lost.denominator.value()

  var run = Run(study, schedule)
  while not run.is_over() { _ = run.fly() }
  run.outcome()
}
