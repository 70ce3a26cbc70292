// Numbers of 64 significant bits, which are always rounded down. So one that's worked out from
// floors of exact numbers is never above the exact answer, and is close to it however small that
// is.
part floor_proofs

import big { Nat }
import ./ratio { Fraction, Ratio, divide }

// Anything that's too small for this is rounded down to zero.
const max_shift = 1 << 40

type Shift = Int where 0 <= it <= max_shift

// It stands for digits / 2^shift. The top bit of the digits is set, unless it's zero.
pub type Floor { digits: u64, shift: Shift }

pub spec fn Floor.is_under(self, exact: Fraction) -> Bool {
  exact.bottom > 0 and @digits * exact.bottom <= exact.top * big.power(2, @shift)
}

pub fn Floor.zero() -> Floor { Floor { digits: 0, shift: max_shift } }

spec fn Floor.value(self) -> Fraction { shifted(@digits, @shift) }

spec fn shifted(digits: Int, shift: Int) -> Fraction {
  Fraction { top: digits, bottom: big.power(2, shift) }
}

pub fn Floor.whole(number: u64) -> Floor {
  claim result.is_under(Fraction { top: number, bottom: 1 })

  normalized(number, 0)
}

pub fn Floor.of(chance: Ratio) -> Floor {
  claim result.is_under(chance.value())

  shift = max(63 + chance.denominator.bit_length() - chance.numerator.bit_length(), 0)
  quotient = divide(chance.numerator.shl(shift), chance.denominator).quotient
  digits = quotient.to_u64() else panic("a chance's digits fit in 64 bits")
  normalized(digits, shift)
}

pub fn Floor.as_ratio(self) -> Ratio {
  claim every exact: Fraction {
    if @is_under(exact) { result.value().is_at_most(exact) }
  }

  if @digits == 0 { return Ratio.of(0, 1) }
  Ratio { numerator: Nat.from_u64(@digits), denominator: Nat.from_u64(1).shl(@shift) }
}

// Returns digits / 2^shift, with the digits moved up until their top bit is set. A shift that's out
// of range gives zero, which is still a floor. That happens only to a tiny number, or to one of
// about 2^63 or more, which is larger than any fleet.
fn normalized(digits: u64, shift: Int) -> Floor {
  claim result.is_under(shifted(digits, shift))
  claim shift >= 0 or result.is_zero()

  if digits == 0 or not 0 <= shift <= max_shift - 64 { return Floor.zero() }
  zeros = digits.leading_zeros()
  proof shift_is_exact(digits, zeros)
  proof big.exponents_add(2, shift, zeros)
  Floor { digits: digits << zeros, shift: shift + zeros }
}

pub fn Floor.times(self, other: Floor) -> Floor {
  claim result.is_under(@value().times(other.value()))

  digits = @digits.mul_high(other.digits)
  shift = @shift + other.shift - 64
  product = normalized(digits, shift)
  proof high_half_is_under(product, self, other, digits)
  product
}

pub fn Floor.plus(self, other: Floor) -> Floor {
  claim result.is_under(@value().plus(other.value()))

  // One bit is given up, to leave room for a carry.
  shift = min(@shift, other.shift) - 1
  (own, others) = (@digits_at(shift), other.digits_at(shift))
  sum = normalized(own + others, shift)
  proof aligned_sum_is_under(sum, self, other, own, others, shift)
  sum
}

pub fn Floor.over(self, divisor: u64) -> Floor {
  require divisor > 0
  claim result.is_under(@value().over(Fraction { top: divisor, bottom: 1 }))

  zeros = divisor.leading_zeros()
  proof shift_is_exact(divisor, zeros)
  (digits, _) = (@digits >> 1).div_wide(0, divisor << zeros)
  quotient = normalized(digits, @shift + 63 - zeros)
  proof wide_quotient_is_under(quotient, self, divisor, zeros, digits)
  quotient
}

pub fn Floor.whole_part(self) -> u64 {
  claim shifted(result, 0).is_at_most(@value()) and not shifted(result + 1, 0).is_at_most(@value())

  @digits_at(0)
}

// The digits that it has with a smaller shift.
fn Floor.digits_at(self, shift: Int) -> u64 {
  require -1 <= shift <= @shift
  spec unit = big.power(2, @shift - shift)
  claim result * unit <= @digits < (result + 1) * unit
  claim shift == @shift or result < 1 << 63

  dropped = @shift - shift
  proof big.power_of_two_is_shift(min(dropped, 64))
  if dropped < 64 { @digits >> dropped } else { 0 }
}

pub fn Floor.is_zero(self) -> Bool { @digits == 0 }

// Both have their top bit set, so the one with the smaller shift is the greater, whatever its
// digits. Zero has the largest shift of all.
pub fn Floor.exceeds(self, other: Floor) -> Bool {
  @shift < other.shift or (@shift == other.shift and @digits > other.digits)
}

// It's lower by one part in four billion, which is far more than a long run's rounding adds up to.
pub fn Floor.a_little_less(self) -> Floor { normalized(@digits - (@digits >> 32), @shift) }
