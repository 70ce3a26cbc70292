// The chances that a study assumes, and that are used exactly as they're written.
import decimal
import ./ratio { Fraction, Ratio }

pub type EighteenPlaces = Decimal(18)
pub type Chance = EighteenPlaces where 0 <= it <= 1

const places = 18
const units_in_one = 1_000_000_000_000_000_000

// A chance as `hits` out of `tries`.
pub data Odds { hits: Int, tries: Int } where 0 <= hits <= tries and tries >= 1

// The result is in lowest terms, since every digit of it is carried through the rest of a run.
pub fn odds(chance: Chance) -> Odds {
  claim result.hits * units_in_one == chance.units * result.tries
  claim never panics

  common = chance.units.gcd(units_in_one)
  Odds { hits: chance.units / common, tries: units_in_one / common }
}

pub spec fn as_fraction(chance: Chance) -> Fraction {
  Fraction { top: chance.units, bottom: 1_000_000_000_000_000_000 }
}

pub fn as_ratio(chance: Chance) -> Ratio { Ratio.of(chance.units, units_in_one) }

expect odds(0) == Odds { hits: 0, tries: 1 }
expect odds(1) == Odds { hits: 1, tries: 1 }
expect odds(0.00002) == Odds { hits: 1, tries: 50_000 }
expect odds(0.999999999999999999) == Odds { hits: units_in_one - 1, tries: units_in_one }

// Writes a chance in the same form as a risk, but with all of its digits.
pub fn scientific_text(chance: Chance) -> Text {
  if chance == 0 { return "0" }
  digits = "{chance.units}"
  decimals = "{digits[..1]}.{digits[1..].pad_end(3, '0')}"
  var end = decimals.size
  while end > 5 and decimals[end - 1] == '0' { end -= 1 }
  "{decimals[..end]}e{digits.size - 1 - places}"
}

expect scientific_text(0) == "0" and scientific_text(1) == "1.000e0"
expect scientific_text(0.00000025) == "2.500e-7" and scientific_text(0.0123456) == "1.23456e-2"
expect scientific_text(0.000000000000000001) == "1.000e-18"

test "a chance that's written reads back the same" (chance: Chance) {
  expect decimal.read(scientific_text(chance), 18) == chance.units
}
