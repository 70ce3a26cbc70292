// Exact fractions of any size. They're never reduced, which would cost more than all the other
// arithmetic together, so compare them with `compare` and not with `==`.
import big { Nat }
import ./figures { decimal_value, digits_value, is_exactly, is_rounded_up, scientific_value }

pub data Ratio { numerator: Nat, denominator: Nat } where not denominator.is_zero()

pub fn Ratio.of(numerator: Int, denominator: Int) -> Ratio {
  require numerator >= 0, denominator > 0

  Ratio { numerator: Nat.from_u64(u64(numerator)), denominator: Nat.from_u64(u64(denominator)) }
}

// A number as claims see it. Its bottom should be positive.
pub spec data Fraction { top: Int, bottom: Int }

pub spec fn Ratio.value(self) -> Fraction {
  Fraction { top: @numerator.value(), bottom: @denominator.value() }
}

pub spec fn Ratio.is_chance(self) -> Bool { @numerator.value() <= @denominator.value() }

// It's the same number, though perhaps in other terms.
pub spec fn Ratio.stands_for(self, number: Fraction) -> Bool {
  number.bottom > 0 and @value().equals(number)
}

pub spec fn Fraction.is_at_most(self, other: Fraction) -> Bool {
  @top * other.bottom <= other.top * @bottom
}

pub spec fn Fraction.equals(self, other: Fraction) -> Bool {
  @top * other.bottom == other.top * @bottom
}

pub spec fn Fraction.plus(self, other: Fraction) -> Fraction {
  Fraction { top: @top * other.bottom + other.top * @bottom, bottom: @bottom * other.bottom }
}

pub spec fn Fraction.times(self, other: Fraction) -> Fraction {
  Fraction { top: @top * other.top, bottom: @bottom * other.bottom }
}

pub spec fn Fraction.over(self, other: Fraction) -> Fraction {
  Fraction { top: @top * other.bottom, bottom: @bottom * other.top }
}

// One minus this.
pub spec fn Fraction.complement(self) -> Fraction {
  Fraction { top: @bottom - @top, bottom: @bottom }
}

// A sum doesn't depend on how its first term is written.
pub proof fn equal_sums(sum: Fraction, a: Fraction, same: Fraction, b: Fraction) {
  require a.bottom > 0, b.bottom > 0, a.equals(same), sum.equals(a.plus(b))
  claim sum.equals(same.plus(b))
}

// Nor does a quotient depend on how its divisor is written.
pub proof fn equal_quotients(dividend: Fraction, divisor: Fraction, same: Fraction) {
  require divisor.equals(same)
  claim dividend.over(divisor).equals(dividend.over(same))
}

// A sum is at least one if either of its terms is.
pub proof fn sum_is_at_least_one(sum: Fraction, a: Fraction, b: Fraction) {
  require a.top >= 0, a.bottom > 0, b.top >= 0, b.bottom > 0, sum.bottom > 0, sum.equals(a.plus(b))
  claim if a.top >= a.bottom or b.top >= b.bottom { sum.top >= sum.bottom }
}

// A chance that's divided by one or more is still a chance.
pub proof fn quotient_is_chance(chance: Ratio, divisor: Ratio) {
  require chance.is_chance(), divisor.numerator.value() >= divisor.denominator.value()
  claim chance.value().over(divisor.value()).top <= chance.value().over(divisor.value()).bottom
}

pub proof fn quotient_is_defined(dividend: Ratio, divisor: Ratio, same: Fraction) {
  require divisor.stands_for(same), divisor.numerator.value() > 0
  claim dividend.value().over(same).bottom > 0
}

pub spec fn is_at_most(a: Ratio, b: Ratio) -> Bool { a.value().is_at_most(b.value()) }

pub proof fn at_most_is_transitive(a: Fraction, b: Fraction, c: Fraction) {
  require a.bottom > 0, b.bottom > 0, c.bottom > 0, a.is_at_most(b), b.is_at_most(c)
  claim a.is_at_most(c)
}

// Returns -1, 0 or 1, as this is less than, equal to or greater than `other`.
pub fn Ratio.compare(self, other: Ratio) -> Int {
  claim (result <= 0) == is_at_most(self, other)
  claim (result >= 0) == is_at_most(other, self)

  // The full products take most of a long run's time, and only a near tie needs them.
  if is_clearly_less(self, other) { return -1 }
  if is_clearly_less(other, self) { return 1 }
  @numerator.mul(other.denominator).compare(other.numerator.mul(@denominator))
}

// Returns true if `a` is less than `b`, whatever follows the leading bits of their four numbers.
fn is_clearly_less(a: Ratio, b: Ratio) -> Bool {
  claim if result { not is_at_most(b, a) }

  a_shift = a.trailing_bit_count()
  b_shift = b.trailing_bit_count()
  one = Nat.from_u64(1)
  above = a.numerator.shr(a_shift).add(one).mul(b.denominator.shr(b_shift).add(one))
  below = b.numerator.shr(b_shift).mul(a.denominator.shr(a_shift))
  proof leading_parts_decide(a, b, big.power(2, a_shift), big.power(2, b_shift))
  above.compare(below) <= 0
}

// How many bits can be dropped from both numbers, so as to leave 128 of the shorter.
fn Ratio.trailing_bit_count(self) -> Size {
  max(min(@numerator.bit_length(), @denominator.bit_length()) - 128, 0)
}

proof fn leading_parts_decide(a: Ratio, b: Ratio, a_unit: Int, b_unit: Int) {
  require a_unit >= 1, b_unit >= 1
  claim if (a.numerator.value() / a_unit + 1) * (b.denominator.value() / b_unit + 1)
      <= (b.numerator.value() / b_unit) * (a.denominator.value() / a_unit) {
    not is_at_most(b, a)
  }

  product_is_near(a.numerator.value(), a_unit, b.denominator.value(), b_unit)
  product_is_near(a.denominator.value(), a_unit, b.numerator.value(), b_unit)
}

proof fn product_is_near(x: Int, x_unit: Int, y: Int, y_unit: Int) {
  require x >= 0, y >= 0, x_unit >= 1, y_unit >= 1
  claim (x / x_unit) * (y / y_unit) * (x_unit * y_unit) <= x * y
  claim x * y < (x / x_unit + 1) * (y / y_unit + 1) * (x_unit * y_unit)
}

// The sum keeps the denominator of `other` if that's a multiple of this one. So a running total
// over a run of flights grows no faster than its terms do.
pub fn Ratio.add(self, other: Ratio) -> Ratio {
  claim result.value().equals(@value().plus(other.value()))
  claim if @denominator.value() == other.denominator.value() {
    result.value()
      == Fraction { ..other.value(), top: @numerator.value() + other.numerator.value() }
  }

  division = divide(other.denominator, @denominator)
  if division.remainder.is_zero() {
    numerator = @numerator.mul(division.quotient).add(other.numerator)
    return Ratio { numerator, denominator: other.denominator }
  }

  Ratio {
    numerator: @numerator.mul(other.denominator).add(other.numerator.mul(@denominator)),
    denominator: @denominator.mul(other.denominator),
  }
}

// One minus this chance.
pub fn Ratio.complement(self) -> Ratio {
  claim result.value() == @value().complement()

  numerator = @denominator.checked_sub(@numerator) else panic("a chance is at most one")
  Ratio { numerator, denominator: @denominator }
}

pub fn Ratio.div(self, divisor: Ratio) -> Ratio {
  require not divisor.numerator.is_zero()
  claim result.value() == @value().over(divisor.value())

  Ratio {
    numerator: @numerator.mul(divisor.denominator),
    denominator: @denominator.mul(divisor.numerator),
  }
}

// Writes a chance with four significant digits, as in 1.235e-7. It rounds up, so that a risk never
// looks smaller than it is.
pub fn Ratio.rounded_up_text(self) -> Text {
  require @numerator.compare(@denominator) <= 0
  claim is_rounded_up(result, @value())

  if @numerator.is_zero() { return "0" }

  // A bit is worth more than 3/10 of a digit, so this first guess is never too high.
  var exponent = max(@denominator.bit_length() - @numerator.bit_length(), 0) * 3 / 10
  var scaled = @numerator.mul(power_of_ten(exponent))
  proof guess_is_low(
    @numerator.value(),
    @numerator.bit_length(),
    @denominator.value(),
    @denominator.bit_length(),
    exponent,
  )
  while scaled.compare(@denominator) < 0 {
    invariant exponent >= 0 and scaled.value() == @numerator.value() * big.power(10, exponent)

    // So there's just one digit before the point.
    invariant scaled.value() < 10 * @denominator.value()

    scaled = scaled.mul(power_of_ten(1))
    exponent += 1
  }

  division = divide(scaled.mul(power_of_ten(3)), @denominator)
  var digits = division.quotient.to_u64() else panic("the quotient has four digits")
  if not division.remainder.is_zero() { digits += 1 }
  proof rounds_up(@value(), big.power(10, exponent), digits)
  if digits == 10_000 {
    prove exponent > 0 and big.power(10, exponent) == 10 * big.power(10, exponent - 1)
    digits = 1000
    exponent -= 1
  }

  four_digit_text(Int(digits), exponent)
}

fn four_digit_text(digits: Int, exponent: Int) -> Text {
  proved require 1000 <= digits <= 9999 and exponent >= 0
  claim scientific_value(result) is some(shown)
    and shown == Fraction { top: digits, bottom: 1000 * big.power(10, exponent) }

  proof number_reads_back(digits % 1000, 3)
  "{digits / 1000}.{(digits % 1000).zero_pad(3)}e{-exponent}"
}

proof fn guess_is_low(top: Int, top_bits: Int, bottom: Int, bottom_bits: Int, guess: Int) {
  require 0 < top <= bottom, top_bits >= 0, guess == max(bottom_bits - top_bits, 0) * 3 / 10
  require top < big.power(2, top_bits), bottom_bits == 0 or big.power(2, bottom_bits - 1) <= bottom
  claim top * big.power(10, guess) < 10 * bottom

  if bottom_bits > top_bits {
    ten_bits_hold_three_digits(bottom_bits - top_bits)
    big.exponents_add(2, top_bits, bottom_bits - top_bits)
  }
}

proof fn ten_bits_hold_three_digits(bits: Int) {
  require bits >= 0
  claim big.power(10, bits * 3 / 10) <= big.power(2, bits)

  if bits >= 10 { ten_bits_hold_three_digits(bits - 10) }
}

proof fn rounds_up(exact: Fraction, scale: Int, digits: Int) {
  require scale > 0, 0 < exact.bottom <= exact.top * scale < 10 * exact.bottom
  require (digits - 1) * exact.bottom < exact.top * scale * 1000 <= digits * exact.bottom
  claim 1000 <= digits <= 10_000
  claim exact.is_at_most(Fraction { top: digits, bottom: 1000 * scale })
  claim Fraction { top: digits, bottom: 1000 * scale }.is_at_most(exact.times(Fraction {
    top: 1001,
    bottom: 1000,
  }))
}

// Writes every digit. The denominator has to divide a power of ten.
pub fn Ratio.exact_text(self) -> Text {
  claim is_exactly(result, @value())

  // Neither 2 nor 5 can divide the denominator as many times as it has bits.
  places = @denominator.bit_length()
  division = divide(@numerator.mul(power_of_ten(places)), @denominator)
  if not division.remainder.is_zero() { panic("the fraction has no last digit") }

  digits = division.quotient.decimal().pad_start(places + 1, '0')
  spec quotient = division.quotient.value()
  proof padded_digits_read_back(quotient, digits.size - decimal(quotient).size)
  point = digits.size - places
  var end = digits.size
  while end > point and digits[end - 1] == '0' {
    invariant value_of_digits(digits.bytes[..end], 10) * @denominator.value()
      == @numerator.value() * big.power(10, end - point)

    end -= 1
  }

  with_point(digits[..end], point)
}

fn with_point(digits: Str, point: Size) -> Text {
  proved require 1 <= point <= digits.size and digits_value(digits) is not none
  claim decimal_value(result) is some(shown)
    and shown
      == Fraction { top: value_of_digits(digits, 10), bottom: big.power(10, digits.size - point) }

  if point == digits.size { return digits }
  "{digits[..point]}.{digits[point..]}"
}

proof fn padded_digits_read_back(number: Int, zeros: Int) {
  require number >= 0, zeros >= 0
  claim digits_value(repeated_byte('0', zeros) + decimal(number)) == number
}

fn power_of_ten(exponent: Size) -> Nat { Nat.from_u64(10).pow(exponent) }

pub fn divide(dividend: Nat, divisor: Nat) -> big.NatDivision {
  dividend.div_rem(divisor) else panic("a denominator is never zero")
}
