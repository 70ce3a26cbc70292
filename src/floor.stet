// Numbers of 64 significant bits, which are always rounded down. So one that's worked out from
// floors of exact numbers is never above the exact answer, and is close to it however small that
// is.
import big { Nat }
import ./ratio { Fraction, Ratio, divide }

// Anything that's too small for this is rounded down to zero.
const max_shift = 1 << 40

type Shift = Int where 0 <= it <= max_shift

// It stands for digits / 2^shift. The top bit of the digits is set, unless it's zero.
pub type Floor { digits: u64, shift: Shift }

pub spec fn Floor.is_under(self, exact: Fraction) -> Bool {
  exact.bottom > 0 and @digits * exact.bottom <= exact.top * big.power(2, @shift)
}

pub fn Floor.zero() -> Floor { Floor { digits: 0, shift: max_shift } }

pub fn Floor.whole(number: u64) -> Floor { normalized(number, 0) }

pub fn Floor.of(chance: Ratio) -> Floor {
  shift = max(63 + chance.denominator.bit_length() - chance.numerator.bit_length(), 0)
  digits = divide(chance.numerator.shl(shift), chance.denominator).quotient
  normalized(digits.to_u64() else panic("a chance's digits fit in 64 bits"), shift)
}

pub fn Floor.as_ratio(self) -> Ratio {
  if @digits == 0 { return Ratio.of(0, 1) }
  Ratio { numerator: Nat.from_u64(@digits), denominator: Nat.from_u64(1).shl(@shift) }
}

// The shift is negative only for a number that's too large to be a count, and zero is under that
// too.
fn normalized(digits: u64, shift: Int) -> Floor {
  if digits == 0 or not 0 <= shift <= max_shift - 64 { return Floor.zero() }
  zeros = digits.leading_zeros()
  Floor { digits: digits << zeros, shift: shift + zeros }
}

pub fn Floor.times(self, other: Floor) -> Floor {
  normalized(@digits.mul_high(other.digits), @shift + other.shift - 64)
}

pub fn Floor.plus(self, other: Floor) -> Floor {
  // One bit is given up, to leave room for a carry.
  shift = min(@shift, other.shift) - 1
  normalized(@digits_at(shift) + other.digits_at(shift), shift)
}

pub fn Floor.over(self, divisor: u64) -> Floor {
  require divisor > 0

  zeros = divisor.leading_zeros()
  (digits, _) = (@digits >> 1).div_wide(0, divisor << zeros)
  normalized(digits, @shift + 63 - zeros)
}

pub fn Floor.whole_part(self) -> u64 { @digits_at(0) }

// The digits that it has with a smaller shift.
fn Floor.digits_at(self, shift: Int) -> u64 {
  require -1 <= shift <= @shift

  if @shift - shift < 64 { @digits >> (@shift - shift) } else { 0 }
}

pub fn Floor.is_zero(self) -> Bool { @digits == 0 }

pub fn Floor.exceeds(self, other: Floor) -> Bool { (other.shift, @digits) > (@shift, other.digits) }

// It's lower by one part in four billion, which is far more than a long run's rounding adds up to.
pub fn Floor.a_little_less(self) -> Floor { normalized(@digits - (@digits >> 32), @shift) }
