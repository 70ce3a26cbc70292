// Exact fractions of any size. They're never reduced, which would cost more than all the other
// arithmetic together, so compare them with `compare` and not with `==`.
import big { Nat }

pub data Ratio { numerator: Nat, denominator: Nat } where not denominator.is_zero()

pub fn Ratio.of(numerator: Int, denominator: Int) -> Ratio {
  require numerator >= 0, denominator > 0

  Ratio { numerator: Nat.from_u64(u64(numerator)), denominator: Nat.from_u64(u64(denominator)) }
}

pub spec fn is_at_most(a: Ratio, b: Ratio) -> Bool {
  a.numerator.value() * b.denominator.value() <= b.numerator.value() * a.denominator.value()
}

pub proof fn at_most_is_transitive(a: Ratio, b: Ratio, c: Ratio) {
  require is_at_most(a, b), is_at_most(b, c)
  claim is_at_most(a, c)
}

// Returns -1, 0 or 1, as this is less than, equal to or greater than `other`.
pub fn Ratio.compare(self, other: Ratio) -> Int {
  claim (result <= 0) == is_at_most(self, other)
  claim (result >= 0) == is_at_most(other, self)

  @numerator.mul(other.denominator).compare(other.numerator.mul(@denominator))
}

// The sum keeps the denominator of `other` if that's a multiple of this one. So a running total
// over a run of flights grows no faster than its terms do.
pub fn Ratio.add(self, other: Ratio) -> Ratio {
  division = divide(other.denominator, @denominator)
  if division.remainder.is_zero() {
    numerator = @numerator.mul(division.quotient).add(other.numerator)
    return Ratio { numerator, denominator: other.denominator }
  }

  Ratio {
    numerator: @numerator.mul(other.denominator).add(other.numerator.mul(@denominator)),
    denominator: @denominator.mul(other.denominator),
  }
}

pub fn Ratio.div(self, divisor: Ratio) -> Ratio {
  require not divisor.numerator.is_zero()

  Ratio {
    numerator: @numerator.mul(divisor.denominator),
    denominator: @denominator.mul(divisor.numerator),
  }
}

// Writes a chance with four significant digits, as in 1.235e-7. It rounds up, so that a risk never
// looks smaller than it is.
pub fn Ratio.rounded_up_text(self) -> Text {
  require @numerator.compare(@denominator) <= 0

  if @numerator.is_zero() { return "0" }

  // A bit is worth more than 3/10 of a digit, so this first guess is never too high.
  var exponent = max(@denominator.bit_length() - @numerator.bit_length(), 0) * 3 / 10
  var scaled = @numerator.mul(power_of_ten(exponent))
  while scaled.compare(@denominator) < 0 {
    scaled = scaled.mul(power_of_ten(1))
    exponent += 1
  }

  division = divide(scaled.mul(power_of_ten(3)), @denominator)
  var digits = division.quotient.to_u64() else panic("the quotient has four digits")
  if not division.remainder.is_zero() { digits += 1 }
  if digits == 10_000 {
    digits = 1000
    exponent -= 1
  }

  "{digits / 1000}.{(digits % 1000).zero_pad(3)}e{-exponent}"
}

// Writes every digit. The denominator has to divide a power of ten.
pub fn Ratio.exact_text(self) -> Text {
  // Neither 2 nor 5 can divide the denominator as many times as it has bits.
  places = @denominator.bit_length()
  division = divide(@numerator.mul(power_of_ten(places)), @denominator)
  if not division.remainder.is_zero() { panic("the fraction has no last digit") }

  digits = division.quotient.decimal().pad_start(places + 1, '0')
  point = digits.size - places
  var end = digits.size
  while end > point and digits[end - 1] == '0' { end -= 1 }
  if end == point { digits[..point] } else { "{digits[..point]}.{digits[point..end]}" }
}

fn power_of_ten(exponent: Size) -> Nat { Nat.from_u64(10).pow(exponent) }

fn divide(dividend: Nat, divisor: Nat) -> big.NatDivision {
  dividend.div_rem(divisor) else panic("a denominator is never zero")
}
