// Why the floor of each flight's risk is under the schedule's true peak.
part of screen

spec fn is_of_study(fleet: Fleet, study: Study) -> Bool {
  fleet.hidden_count == study.hidden_count and fleet.world.weights.size == 1 << study.parts.size
}

spec fn one_flight_on(world: World, study: Study, schedule: Schedule, flight: Int) -> World {
  world.all_worn(study.parts).landed(study.losses).maintained(study, schedule, flight)
}

// The floor is under the risk of a flight that begins in this world, if any aircraft is left.
spec fn is_under_risk(floor: Floor, world: World, study: Study) -> Bool {
  airborne = world.all_worn(study.parts)
  floor.is_under(Fraction { top: 1, bottom: 1 })
    and (world.lost >= world.whole or floor.is_under(Fraction {
      top: airborne.losing(study.losses),
      bottom: airborne.whole - airborne.lost,
    }))
}

// The world is the true one, unless a loss has been certain. No floor is too high after that.
spec fn keeps_up(world: World, study: Study, index: Size, flown: Int) -> Bool {
  schedule = study.schedules.get(index) else return false
  Fraction { top: 1, bottom: 1 }.is_at_most(standing(study, index).peak)
    or (world == world_after(study, schedule, flown) and world.lost < world.whole)
}

proof fn risk_is_under_peak(risk: Floor, world: World, study: Study, index: Size, flight: Flights) {
  require flight <= study.flights,
    keeps_up(world, study, index, flight - 1),
    is_under_risk(risk, world, study)

  spec peak = standing(study, index).peak
  claim risk.is_under(peak)

  certain = Fraction { top: 1, bottom: 1 }
  peak_is_worst(study, index)
  stays_under(
    risk,
    if certain.is_at_most(peak) { certain } else { risk_on(study, study.schedules[index], flight) },
    peak,
  )
}

proof fn still_keeps_up(world: World, study: Study, index: Size, flight: Flights) {
  require flight <= study.flights,
    index < study.schedules.size,
    keeps_up(world, study, index, flight - 1)

  spec schedule = study.schedules[index]
  claim keeps_up(one_flight_on(world, study, schedule, flight), study, index, flight)

  certain = Fraction { top: 1, bottom: 1 }
  peak = standing(study, index).peak
  if certain.is_at_most(peak) { return }
  peak_is_worst(study, index)
  risk = risk_on(study, schedule, flight)
  if certain.is_at_most(risk) { ratio.at_most_is_transitive(certain, risk, peak) }
  landed = world.all_worn(study.parts).landed(study.losses)
  prove landed.lost < landed.whole
  repairs_lose_none(landed, study.parts)
  inspections_lose_none(
    landed.noticed_repaired(study.parts),
    study.inspections,
    schedule,
    flight,
    study.flights,
  )
}

proof fn repairs_lose_none(world: World, parts: [Part]) {
  require world.lost < world.whole
  claim world.noticed_repaired(parts).lost < world.noticed_repaired(parts).whole
}

proof fn covers_lose_none(world: World, covers: [Coverage]) {
  require world.lost < world.whole
  claim world.covered(covers).lost < world.covered(covers).whole
}

proof fn inspections_lose_none(
  world: World,
  inspections: [Inspection],
  schedule: Schedule,
  flight: Int,
  flights: Int,
) {
  require world.lost < world.whole

  spec after = world.inspected(inspections, schedule, flight, flights)
  claim after.lost < after.whole

  last = inspections.last() else return
  earlier = inspections[..inspections.size - 1]
  inspections_lose_none(world, earlier, schedule, flight, flights)
  covers_lose_none(world.inspected(earlier, schedule, flight, flights), last.covers)
}

pub proof fn peak_is_not_negative(study: Study, index: Size) {
  require index < study.schedules.size
  claim standing(study, index).peak.top >= 0

  peak_is_worst(study, index)
  start = rules.new_world(study.parts.size)
  wear_leaves_no_negative(start, study.parts)
  prove risk_on(study, study.schedules[index], 1).top >= 0
}

proof fn wear_leaves_no_negative(world: World, parts: [Part]) {
  require every weight in world.weights { weight >= 0 }
  claim every weight in world.all_worn(parts).weights { weight >= 0 }

  if parts.size > 0 { wear_leaves_no_negative(world, parts[..parts.size - 1]) }
}
