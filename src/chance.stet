// The chances that a study assumes, and that are used exactly as they're written.
import ./ratio { Ratio }

pub type Chance = Decimal(18) where 0 <= it <= 1

// A chance as `hits` out of `tries`.
pub data Odds { hits: Int, tries: Int } where 0 <= hits <= tries and tries >= 1

// The result is in lowest terms, since every digit of it is carried through the rest of a run.
pub fn odds(chance: Chance) -> Odds {
  claim result.hits * units_in_one == chance.units * result.tries

  common = chance.units.gcd(units_in_one)
  Odds { hits: chance.units / common, tries: units_in_one / common }
}

pub fn as_ratio(chance: Chance) -> Ratio { Ratio.of(chance.units, units_in_one) }

const units_in_one = 1_000_000_000_000_000_000

expect odds(0) == Odds { hits: 0, tries: 1 }
expect odds(1) == Odds { hits: 1, tries: 1 }
expect odds(0.00002) == Odds { hits: 1, tries: 50_000 }
expect odds(0.999999999999999999) == Odds { hits: units_in_one - 1, tries: units_in_one }
