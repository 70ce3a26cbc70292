// Compares the program with a slow model that's written from the spec, and shares no code with it.
// Where the program moves one part at a time over a shared denominator, the model lists everything
// that could happen to all the parts at once, in reduced fractions.
import big { Nat }
import ./choice { compare_schedules }
import ./ratio { Ratio }
import ./refusal { Invalid }
import ./run { Run }
import ./study { Study }
import ./study_file { read_study }
import ./survival { Survival }

const certain = 1_000_000_000_000_000_000

// A chance, in units of 1e-18.
type Units = Int where 0 <= it <= certain

table Round  | units: Units {
  rare       | certain / 1000
  likely     | certain / 100 * 35
  even       | certain / 2
  impossible | 0
  sure       | certain
}

type Assumed = round(Round) | arbitrary(Units)

fn Assumed.units(self) -> Units {
  match self {
    :round(chance) => chance.units
    :arbitrary(units) => units
  }
}

fn Assumed.json(self) -> Text { "{@units()}e-18" }

type PartCount = Int where 1 <= it <= 4
type OneToTwelve = Int where 1 <= it <= 12

// A design with fewer parts or checks than these arrays have room for leaves out the last ones.
type State = [Bool; 4]
type Intervals = [OneToTwelve?; 3]

type CheckId = Int where 0 <= it < 3

data Check { detects: [Assumed?; 4], hundredths: u16, part_of: CheckId? }

data Design {
  part_count: PartCount,
  flights: OneToTwelve,
  limit: Assumed,
  failure_chances: [Assumed; 4],
  noticed: [Bool; 4],
  losses: List<State>,
  checks: List<Check>,
  schedules: List<Intervals>,
}

type Drawn = Design
  where 1 <= it.losses.size <= 3 and it.checks.size <= 3 and 1 <= it.schedules.size <= 3

fn Design.parts(self) -> List<Int> { List.filled_by(@part_count, n => n) }

// A combination can't be empty, so one that would be has all the parts.
fn Design.parts_of(self, loss: State) -> List<Int> {
  parts = @parts().filter(n => loss[n])
  if parts.is_empty() { @parts() } else { parts }
}

fn Design.is_every_part_in_a_loss(self) -> Bool {
  @parts().all(n => @losses.any(loss => @parts_of(loss).has(n)))
}

// Returns the design without its mistakes. A combination of all the parts adds no way to lose
// lubrication, since it contains the others. An inspection whose interval isn't shorter than the
// run would never be done. A wrong part_of is dropped.
fn Design.mended(self) -> Design {
  var design: Design = self
  if not @is_every_part_in_a_loss() { design.losses.push([true; 4]) }
  for edit intervals in design.schedules {
    for index in 0..@checks.size {
      if intervals[index] is some(interval) and interval >= @flights { intervals[index] = none }
    }
  }

  for index, check in @checks {
    position = check.part_of else continue
    if position >= @checks.size or design.checks[position].part_of is not none {
      design.checks[index].part_of = none
    }
  }

  design
}

fn object(fields: [Text]) -> Text { "\{{fields.join(",")}}" }

fn Design.json(self) -> Text {
  parts = @parts().map(n => {
    "\"p{n}\": \{\"failure_chance\": {@failure_chances[n].json()}, \"noticed\": {@noticed[n]}}"
  })

  losses = @losses.map(loss => @parts_of(loss).map(n => "\"p{n}\"").join(","))
  var inspections = List<Text>()
  for index, check in @checks {
    detects = @parts().filter_map(n => check.detects[n].map(chance => "\"p{n}\": {chance.json()}"))
    var fields: List<Text> = [
      "\"minutes\": {check.hundredths}e-2",
      "\"detects\": {object(detects)}",
    ]
    if check.part_of is some(larger) { fields.push("\"part_of\": \"i{larger}\"") }
    inspections.push("\"i{index}\": {object(fields)}")
  }

  schedules = @schedules.map(intervals => {
    named = List.filled_by(@checks.size, index => index)
    object(named.filter_map(index => intervals[index].map(n => "\"i{index}\": [{n}]")))
  })

  """
    \{"flights": {@flights}, "limit": {@limit.json()}, "parts": {object(parts)},
    "losses": [[{losses.join("],[")}]], "inspections": {object(inspections)},
    "schedules": [{schedules.join(",")}]}
    """
}

data Fraction { top: Nat, bottom: Nat }

fn reduced(top: Nat, bottom: Nat) -> Fraction {
  common = top.gcd(bottom)
  Fraction {
    top: (top.div_rem(common) else panic("0/0")).quotient,
    bottom: (bottom.div_rem(common) else panic("0/0")).quotient,
  }
}

fn out_of(top: Int, bottom: Int) -> Fraction {
  reduced(Nat.from_u64(u64(top)), Nat.from_u64(u64(bottom)))
}

const zero = out_of(0, 1)

fn Fraction.plus(self, other: Fraction) -> Fraction {
  reduced(@top.mul(other.bottom).add(other.top.mul(@bottom)), @bottom.mul(other.bottom))
}

fn Fraction.times(self, other: Fraction) -> Fraction {
  reduced(@top.mul(other.top), @bottom.mul(other.bottom))
}

fn Fraction.over(self, other: Fraction) -> Fraction {
  reduced(@top.mul(other.bottom), @bottom.mul(other.top))
}

fn Fraction.exceeds(self, other: Fraction) -> Bool {
  @top.mul(other.bottom).compare(other.top.mul(@bottom)) > 0
}

fn fraction(ratio: Ratio) -> Fraction { reduced(ratio.numerator, ratio.denominator) }

// The chance of each way that the parts can be failed (true) or working.
type World = Map<State, Fraction>

fn state_of(set: Int) -> State { [set % 2 == 1, set / 2 % 2 == 1, set / 4 % 2 == 1, set >= 8] }

// The program numbers the parts in an order of its own.
fn id_of(study: Study, n: Int) -> Int {
  study.parts.find_where(part => part.name == "p{n}") else panic("no such part")
}

fn Design.set_of(self, study: Study, state: State) -> Int {
  @parts().sum(n => if state[n] { 1 << id_of(study, n) } else { 0 })
}

fn chance_of(world: World, test_state: fn(State) -> Bool) -> Fraction {
  var sum = zero
  for state, chance in world {
    if test_state(state) { sum = sum.plus(chance) }
  }

  sum
}

// Each part is struck with its own chance, and a part that's struck becomes failed or working.
fn strike(world: World, chances: [Units], becomes_failed: Bool) -> World {
  var next = World()
  for event in 0..1 << chances.size {
    struck = state_of(event)
    var joint = out_of(1, 1)
    for n, units in chances {
      joint = joint.times(out_of(if struck[n] { units } else { certain - units }, certain))
    }

    if joint == zero { continue }
    for state, chance in world {
      var after = state
      for n, is_struck in struck {
        if is_struck { after[n] = becomes_failed }
      }

      next[after] = chance.times(joint).plus(next.get(after) else zero)
    }
  }

  next
}

fn Design.is_loss(self, state: State) -> Bool {
  @losses.any(loss => @parts_of(loss).all(n => state[n]))
}

// What one schedule comes to.
data Flown { peak: Fraction, hundredths: Int, passes: Bool }

// Flies the model beside the program, and expects them to agree at each step.
fn Design.fly(self, study: Study, number: Int) -> Flown {
  survival = Survival(study)
  var real = Run(study, survival, study.schedules[number])
  var world = World.of_pairs([([false; 4], out_of(1, 1))])
  var lost = zero, takeoffs = zero, risks = List<Fraction>(), hundredths = 0
  for flight in 1..=@flights {
    var due = List<Int>()
    for index in 0..@checks.size {
      if flight == @flights { break }
      if @schedules[number][index] is some(interval) and flight % interval == 0 { due.push(index) }
    }

    var done = due.map(index => @checks[index])
    done.retain(check => not (check.part_of is some(larger) and due.has(larger)))
    hundredths += done.sum(check => Int(check.hundredths))
    flying = chance_of(world, _ => true)
    if flying == zero { continue }
    takeoffs = takeoffs.plus(flying)
    for n in @parts() {
      expect fraction(real.states.failed_chance(id_of(study, n)))
        == chance_of(world, s => s[n]).over(flying)
    }

    world = strike(world, @parts().map(n => @failure_chances[n].units()), true)
    newly_lost = chance_of(world, state => @is_loss(state))
    lost = lost.plus(newly_lost)
    risks.push(newly_lost.over(flying))
    world.retain((state, _) => not @is_loss(state))
    world = strike(world, @parts().map(n => if @noticed[n] { certain } else { 0 }), false)
    for check in done {
      world = strike(world, @parts().map(n => check.detects[n]?.units() else 0), false)
    }

    expect fraction(real.fly()) == newly_lost.over(flying)
    expect fraction(real.states.lost_chance()) == lost
    for set in 0..1 << @part_count {
      expect reduced(real.states.weights.get(set) else Nat.zero(), real.states.whole)
        == chance_of(world, state => @set_of(study, state) == set)
    }
  }

  expect real.is_over()
  outcome = run.assess(study, survival, study.schedules[number])
  worst =
    risks.find_where(risk => not risks.any(other => other.exceeds(risk))) else panic("no risk")
  passes = not risks.any(risk => risk.exceeds(out_of(@limit.units(), certain)))
  expect fraction(outcome.peak) == risks[worst] and outcome.worst_flight == worst + 1
  expect fraction(outcome.average) == lost.over(takeoffs) and fraction(outcome.lost) == lost
  expect fraction(outcome.minutes) == out_of(hundredths, 100)
  expect outcome.passes == passes
  expect outcome.average.compare(outcome.peak) <= 0
  Flown { peak: risks[worst], hundredths, passes }
}

fn Flown.beats(self, other: Flown) -> Bool {
  @passes
    and (@hundredths < other.hundredths
      or (@hundredths == other.hundredths and other.peak.exceeds(@peak)))
}

test "every state of every flight, the outcomes and the choice match the model" (drawn: Drawn) {
  set_time_limit(120s)
  design = drawn.mended()
  if design != drawn { expect read_study(drawn.json()) fails Invalid { .. } }
  study = read_study(design.json())
  all = List.filled_by(design.schedules.size, number => design.fly(study, number))
  expect compare_schedules(study).chosen
    == all.find_where(each => each.passes and not all.any(other => other.beats(each)))
}
