// Exact fractions of any size. They're never reduced, which would cost more than all the other
// arithmetic together, so compare them with `compare` and not with `==`.
part ratio_proofs

import big { Nat }

pub data Ratio { numerator: Nat, denominator: Nat } where not denominator.is_zero()

pub fn Ratio.of(numerator: Int, denominator: Int) -> Ratio {
  require numerator >= 0, denominator > 0

  Ratio { numerator: Nat.from_u64(u64(numerator)), denominator: Nat.from_u64(u64(denominator)) }
}

// A number as claims see it. Its bottom should be positive.
pub spec data Fraction { top: Int, bottom: Int }

pub spec fn Ratio.value(self) -> Fraction {
  Fraction { top: @numerator.value(), bottom: @denominator.value() }
}

pub spec fn Ratio.is_chance(self) -> Bool { @numerator.value() <= @denominator.value() }

// It's the same number, though perhaps in other terms.
pub spec fn Ratio.stands_for(self, number: Fraction) -> Bool {
  number.bottom > 0 and @value().equals(number)
}

pub spec fn Fraction.is_at_most(self, other: Fraction) -> Bool {
  @top * other.bottom <= other.top * @bottom
}

pub spec fn Fraction.equals(self, other: Fraction) -> Bool {
  @top * other.bottom == other.top * @bottom
}

pub spec fn Fraction.plus(self, other: Fraction) -> Fraction {
  Fraction { top: @top * other.bottom + other.top * @bottom, bottom: @bottom * other.bottom }
}

pub spec fn Fraction.times(self, other: Fraction) -> Fraction {
  Fraction { top: @top * other.top, bottom: @bottom * other.bottom }
}

pub spec fn Fraction.over(self, other: Fraction) -> Fraction {
  Fraction { top: @top * other.bottom, bottom: @bottom * other.top }
}

// One minus this.
pub spec fn Fraction.complement(self) -> Fraction {
  Fraction { top: @bottom - @top, bottom: @bottom }
}

pub spec fn is_at_most(a: Ratio, b: Ratio) -> Bool { a.value().is_at_most(b.value()) }

// Returns -1, 0 or 1, as this is less than, equal to or greater than `other`.
pub fn Ratio.compare(self, other: Ratio) -> Int {
  claim (result <= 0) == is_at_most(self, other)
  claim (result >= 0) == is_at_most(other, self)

  // The full products take most of a long run's time, and only a near tie needs them.
  if is_clearly_less(self, other) { return -1 }
  if is_clearly_less(other, self) { return 1 }
  @numerator.mul(other.denominator).compare(other.numerator.mul(@denominator))
}

// Returns true if `a` is less than `b`, whatever follows the leading bits of their four numbers.
fn is_clearly_less(a: Ratio, b: Ratio) -> Bool {
  claim if result { not is_at_most(b, a) }

  a_shift = a.trailing_bit_count()
  b_shift = b.trailing_bit_count()
  one = Nat.from_u64(1)
  above = a.numerator.shr(a_shift).add(one).mul(b.denominator.shr(b_shift).add(one))
  below = b.numerator.shr(b_shift).mul(a.denominator.shr(a_shift))
  proof leading_parts_decide(a, b, big.power(2, a_shift), big.power(2, b_shift))
  above.compare(below) <= 0
}

// How many bits can be dropped from both numbers, so as to leave 128 of the shorter.
fn Ratio.trailing_bit_count(self) -> Size {
  max(min(@numerator.bit_length(), @denominator.bit_length()) - 128, 0)
}

// The sum keeps the denominator of `other` if that's a multiple of this one. So a running total
// over a run of flights grows no faster than its terms do.
pub fn Ratio.add(self, other: Ratio) -> Ratio {
  claim result.value().equals(@value().plus(other.value()))
  claim if @denominator.value() == other.denominator.value() {
    result.value()
      == Fraction { ..other.value(), top: @numerator.value() + other.numerator.value() }
  }

  division = divide(other.denominator, @denominator)
  if division.remainder.is_zero() {
    numerator = @numerator.mul(division.quotient).add(other.numerator)
    return Ratio { numerator, denominator: other.denominator }
  }

  Ratio {
    numerator: @numerator.mul(other.denominator).add(other.numerator.mul(@denominator)),
    denominator: @denominator.mul(other.denominator),
  }
}

// One minus this chance.
pub fn Ratio.complement(self) -> Ratio {
  claim result.value() == @value().complement()

  numerator = @denominator.checked_sub(@numerator) else panic("a chance is at most one")
  Ratio { numerator, denominator: @denominator }
}

pub fn Ratio.div(self, divisor: Ratio) -> Ratio {
  require not divisor.numerator.is_zero()
  claim result.value() == @value().over(divisor.value())

  Ratio {
    numerator: @numerator.mul(divisor.denominator),
    denominator: @denominator.mul(divisor.numerator),
  }
}

pub fn divide(dividend: Nat, divisor: Nat) -> big.NatDivision {
  dividend.div_rem(divisor) else panic("a denominator is never zero")
}
