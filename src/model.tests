// Compares the program with a slow model that's written from the spec, and shares no code with it.
// Where the program moves one part at a time over a shared denominator, the model lists everything
// that could happen to all the parts at once, in reduced fractions.
import big { Nat }
import ./ratio { Ratio }
import ./run { Run }
import ./study_file { read_study }

table Assumed | text: Str | thousandths: u64 {
  rare        | "1e-3"    | 1
  likely      | "0.35"    | 350
  even        | "0.5"     | 500
  impossible  | "0"       | 0
  certain     | "1"       | 1000
}

type OneToSix = Int where 1 <= it <= 6
type Combination = [Bool; 3] where it.has(true)

data Check { detects: [Assumed?; 3], minutes: u8, interval: OneToSix? }

data Design {
  flights: OneToSix,
  limit: Assumed,
  failure_chances: [Assumed; 3],
  noticed: [Bool; 3],
  losses: [Combination; 2],
  checks: [Check; 2],
}

fn Design.json(self) -> Text {
  parts = List.filled_by(3, n => {
    "\"p{n}\": \{\"failure_chance\": {@failure_chances[n].text}, \"noticed\": {@noticed[n]}}"
  })

  losses = @losses.map(loss => [0, 1, 2].filter(n => loss[n]).map(n => "\"p{n}\"").join(","))
  var inspections = List<Text>(), intervals = List<Text>()
  for index, check in @checks {
    detects = [0, 1, 2].filter_map(n => check.detects[n].map(chance => "\"p{n}\": {chance.text}"))
    inspections.push(
      "\"i{index}\": \{\"minutes\": {check.minutes}, \"detects\": \{{detects.join(",")}}}"
    )
    if check.interval is some(interval) { intervals.push("\"i{index}\": [{interval}]") }
  }

  """
    \{"flights": {@flights}, "limit": {@limit.text}, "parts": \{{parts.join(",")}},
    "losses": [[{losses.join("],[")}]], "inspections": \{{inspections.join(",")}},
    "schedules": [\{{intervals.join(",")}}]}
    """
}

data Fraction { top: Nat, bottom: Nat }

fn reduced(top: Nat, bottom: Nat) -> Fraction {
  common = top.gcd(bottom)
  Fraction {
    top: (top.div_rem(common) else panic("0/0")).quotient,
    bottom: (bottom.div_rem(common) else panic("0/0")).quotient,
  }
}

fn per_thousand(n: u64) -> Fraction { reduced(Nat.from_u64(n), Nat.from_u64(1000)) }

fn Fraction.plus(self, other: Fraction) -> Fraction {
  reduced(@top.mul(other.bottom).add(other.top.mul(@bottom)), @bottom.mul(other.bottom))
}

fn Fraction.times(self, other: Fraction) -> Fraction {
  reduced(@top.mul(other.top), @bottom.mul(other.bottom))
}

fn Fraction.over(self, other: Fraction) -> Fraction {
  reduced(@top.mul(other.bottom), @bottom.mul(other.top))
}

fn Fraction.exceeds(self, other: Fraction) -> Bool {
  @top.mul(other.bottom).compare(other.top.mul(@bottom)) > 0
}

fn fraction(ratio: Ratio) -> Fraction { reduced(ratio.numerator, ratio.denominator) }

// The chance of each way that the parts can be failed (true) or working.
type World = Map<[Bool; 3], Fraction>

fn chance_of(world: World, test_state: fn([Bool; 3]) -> Bool) -> Fraction {
  var sum = per_thousand(0)
  for state, chance in world {
    if test_state(state) { sum = sum.plus(chance) }
  }

  sum
}

// Each part is struck with its own chance, and a part that's struck becomes failed or working.
fn strike(world: World, thousandths: [u64], becomes_failed: Bool) -> World {
  var next = World()
  for state, chance in world {
    for event in 0..8 {
      var after = state, joint = chance
      for n, is_struck in [event % 2 == 1, event / 2 % 2 == 1, event >= 4] {
        joint =
          joint.times(per_thousand(if is_struck { thousandths[n] } else { 1000 - thousandths[n] }))
        if is_struck { after[n] = becomes_failed }
      }

      next[after] = joint.plus(next.get(after) else per_thousand(0))
    }
  }

  next
}

fn Design.is_loss(self, state: [Bool; 3]) -> Bool {
  @losses.any(loss => [0, 1, 2].all(n => state[n] or not loss[n]))
}

fn Design.on_the_ground(self, world: World, flight: Int) -> World {
  var next = strike(world, @noticed.map(is_noticed => if is_noticed { 1000 } else { 0 }), false)
  for check in @checks {
    if check.interval is some(interval) and flight % interval == 0 {
      next = strike(next, check.detects.map(chance => chance?.thousandths else 0), false)
    }
  }

  next
}

fn Design.minutes(self) -> u64 {
  var minutes: u64 = 0
  for check in @checks {
    interval = check.interval else continue
    for _ in interval..=@flights by interval { minutes += check.minutes }
  }

  minutes
}

test "every state of every flight, and the outcome, match the model" (design: Design) {
  study = read_study(design.json())
  var real = Run(study, study.schedules[0])
  var world = World.of_pairs([([false; 3], per_thousand(1000))])
  var lost = per_thousand(0), takeoffs = per_thousand(0), risks = List<Fraction>()
  for flight in 1..=design.flights {
    flying = chance_of(world, _ => true)
    if flying.top.is_zero() { break }
    takeoffs = takeoffs.plus(flying)
    for n in 0..3 {
      expect fraction(real.states.failed_chance(n)) == chance_of(world, s => s[n]).over(flying)
    }

    world = strike(world, design.failure_chances.map(chance => chance.thousandths), true)
    newly_lost = chance_of(world, state => design.is_loss(state))
    lost = lost.plus(newly_lost)
    risks.push(newly_lost.over(flying))
    world.retain((state, _) => not design.is_loss(state))
    world = design.on_the_ground(world, flight)

    expect fraction(real.fly()) == newly_lost.over(flying)
    expect fraction(real.states.lost_chance()) == lost
    for set, weight in real.states.weights {
      expect reduced(weight, real.states.whole)
        == chance_of(world, state => state == [set % 2 == 1, set / 2 % 2 == 1, set >= 4])
    }
  }

  expect real.is_over()
  outcome = run.assess(study, study.schedules[0])
  worst =
    risks.find_where(risk => not risks.any(other => other.exceeds(risk))) else panic("no risk")
  expect fraction(outcome.peak) == risks[worst] and outcome.worst_flight == worst + 1
  expect fraction(outcome.average) == lost.over(takeoffs) and fraction(outcome.lost) == lost
  expect fraction(outcome.minutes) == per_thousand(1000 * design.minutes())
  expect outcome.passes
    == not risks.any(risk => risk.exceeds(per_thousand(design.limit.thousandths)))
  expect outcome.average.compare(outcome.peak) <= 0
}
