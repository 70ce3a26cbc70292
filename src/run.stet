// Takes one aircraft through a study's flights, under one schedule.
part run_proofs

import ./chance { Chance, odds }
import ./distribution { Distribution }
import ./maintenance { maintain }
import ./ratio { Fraction, Ratio, is_at_most }
import ./rules { average_risk, is_worst_flight, labor, risk_on, takeoffs_in, world_after }
import ./study { FlightCount, Flights, Part, Schedule, Study }
import ./survival { Survival }

pub type Run {
  pub readonly study: read Study,
  survival: read Survival,
  pub readonly schedule: read Schedule,
  pub readonly states: Distribution,
  pub readonly flown: FlightCount = 0,
  takeoffs: Ratio,  // how many flights the aircraft is expected to have begun
  pub readonly peak: Ratio,
  worst_flight: Flights = 1,
  pub readonly risks: ProofOnly<List<Ratio>> = proof_only([]),  // of each flight so far
}
  // The states and the schedule are of this study's design.
  claim @states.part_count == @study.parts.size and @states.hidden_count == @study.hidden_count
  claim @survival.is_of(@study)
  claim @schedule.intervals.size == @study.inspections.size
  // The first flight is always begun, so the average is a chance, as the peak is.
  claim @flown > 0 or not @states.is_all_lost()
  claim if @flown > 0 { @takeoffs.numerator.value() >= @takeoffs.denominator.value() }
  claim @peak.is_chance()
  // The peak is the worst of the flights so far.
  claim @risks.size == @flown and @flown <= @study.flights
  claim if @flown > 0 { is_first_worst(@risks, @worst_flight, @peak) }
  // The states, and the risks so far, are those that rules.stet defines.
  claim @states.world() == world_after(@study, @schedule, @flown)
  claim every flight in 1..=@risks.size {
    @risks[flight - 1].value() == risk_on(@study, @schedule, flight)
  }
  claim @takeoffs.stands_for(takeoffs_in(@study, @schedule, @flown))

// What a whole run comes to.
pub type Outcome {
  pub readonly peak: Ratio,
  pub readonly worst_flight: Flights,
  pub readonly average: Ratio,  // losses for each flight that's begun
  pub readonly lost: Ratio,     // the chance of a loss anywhere in the run
  pub readonly minutes: Ratio,
  pub readonly passes: Bool,
  pub readonly risks: ProofOnly<List<Ratio>>,
}
  claim is_first_worst(@risks, @worst_flight, @peak)
  claim @peak.is_chance() and @average.is_chance()

// This flight has the peak risk, no flight has a greater one, and all before it have less.
pub spec fn is_first_worst(risks: [Ratio], flight: Int, peak: Ratio) -> Bool {
  1 <= flight <= risks.size
    and risks[flight - 1] == peak
    and every risk in risks { is_at_most(risk, peak) }
    and every earlier in 0..flight - 1 { not is_at_most(peak, risks[earlier]) }
}

pub spec fn meets_limit(risk: Ratio, limit: Chance) -> Bool {
  risk.numerator.value() * 1_000_000_000_000_000_000 <= limit.units * risk.denominator.value()
}

// The outcome has the figures that rules.stet defines for this schedule.
pub spec fn Outcome.is_true_of(self, study: Study, schedule: Schedule) -> Bool {
  @passes == rules.passes(study, schedule)
    and is_worst_flight(study, schedule, @worst_flight)
    and @peak.value() == risk_on(study, schedule, @worst_flight)
    and @lost.value() == world_after(study, schedule, study.flights).lost_chance()
    and @average.stands_for(average_risk(study, schedule))
    and @minutes.value() == labor(study, schedule)
}

pub fn Run.new(study: Study, survival: Survival, schedule: Schedule) -> Run {
  require schedule.intervals.size == study.inspections.size
  proved require survival.is_of(study)

  Run {
    study,
    survival,
    schedule,
    states: Distribution(study.parts.size, study.hidden_count),
    takeoffs: Ratio.of(0, 1),
    peak: Ratio.of(0, 1),
  }
}

// A run only ends early if the aircraft is certain to have been lost.
pub fn Run.is_over(self) -> Bool { @flown == @study.flights or @states.is_all_lost() }

// Flies the next flight, and does the repairs and inspections that follow it. Returns the chance
// that an aircraft that takes off on this flight loses lubrication.
pub fn Run.fly(edit self) -> Ratio {
  require not @is_over()
  claim @risks == old @risks + [result]
  claim @flown == old @flown + 1 and @study == old @study and @schedule == old @schedule
  claim result.value() == risk_on(@study, @schedule, @flown) and result.is_chance()

  // A lost aircraft stays lost, and the losses grow by just this risk to those that took off.
  spec lost_before = (old @states).world().lost_chance()
  claim lost_before.is_at_most(@states.world().lost_chance())
  claim @states.world()
    .lost_chance()
    .complement()
    .equals(lost_before.complement().times(result.value().complement()))

  flight = @flown + 1
  @takeoffs = @takeoffs.add(@states.flying_chance())
  wear_all(edit @states, @study.hidden_parts())
  spec airborne = losses_aloft(@states, @survival)
  risk = @states.land(@survival)
  spec landed = @states.world().lost_chance()
  maintain(edit @states, @study, @schedule, flight)
  if flight == 1 or risk.compare(@peak) > 0 {
    @peak = risk
    @worst_flight = flight
  }

  @flown = flight
  @risks = proof_only(@risks + [risk])

  proof survival.stands_for_noticed_parts(@survival, @study, (old @states).world())
  proof losses_add_up(lost_before, airborne, landed, @states.world().lost_chance(), risk.value())
  proof one_more_takeoff(old self, @takeoffs)
  proof peak_so_far(old @risks, old @worst_flight, old @peak, risk)
  risk
}

fn wear_all(edit states: Distribution, parts: [Part]) {
  require parts.size == states.hidden_count
  claim states.world() == (old states).world().all_worn(parts)
  claim states.world().lost_chance().equals((old states).world().lost_chance())
  claim states.part_count == (old states).part_count
    and states.hidden_count == (old states).hidden_count

  for id, part in parts { states.wear(id, odds(part.failure_chance)) }
}

pub fn Run.outcome(self) -> Outcome {
  require @is_over() and @flown > 0
  claim result.risks == @risks
  claim result.is_true_of(@study, @schedule)

  // A schedule passes if every flight meets the limit, and only then.
  claim result.passes == every risk in @risks { meets_limit(risk, @study.limit) }

  proof later_flights_change_nothing(self)
  proof peak_decides(@study, @schedule, @risks, @worst_flight, @peak)
  lost = @states.lost_chance()
  proof average_is_true(self, lost)
  Outcome {
    peak: @peak,
    worst_flight: @worst_flight,
    average: lost.div(@takeoffs),
    lost,
    minutes: @study.minutes(@schedule),
    passes: @peak.compare(chance.as_ratio(@study.limit)) <= 0,
    risks: @risks,
  }
}

pub fn assess(study: Study, survival: Survival, schedule: Schedule) -> Outcome {
  require schedule.intervals.size == study.inspections.size
  proved require survival.is_of(study)
  claim result.is_true_of(study, schedule)
  claim result.passes == every risk in result.risks { meets_limit(risk, study.limit) }

  // No flight is left out, unless there's no aircraft left to fly it.
  claim result.risks.size == study.flights
    or result.lost.numerator.value() == result.lost.denominator.value()

  var run = Run(study, survival, schedule)
  while not run.is_over() { _ = run.fly() }
  run.outcome()
}
