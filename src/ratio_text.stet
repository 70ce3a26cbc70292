// Writes exact fractions as the figures that reports show. figures.stet says what those mean.
part ratio_text_proofs

import big { Nat }
import ./figures { decimal_value, digits_value, is_exactly, is_rounded_up, scientific_value }
import ./ratio { Fraction, Ratio, divide }

// Writes a chance with four significant digits, as in 1.235e-7. It rounds up, so that a risk never
// looks smaller than it is.
pub fn rounded_up_text(chance: Ratio) -> Text {
  require chance.numerator.compare(chance.denominator) <= 0
  claim is_rounded_up(result, chance.value())

  if chance.numerator.is_zero() { return "0" }

  // A bit is worth more than 3/10 of a digit, so this first guess is never too high.
  var exponent = max(chance.denominator.bit_length() - chance.numerator.bit_length(), 0) * 3 / 10
  var scaled = chance.numerator.mul(power_of_ten(exponent))
  proof guess_is_low(
    chance.numerator.value(),
    chance.numerator.bit_length(),
    chance.denominator.value(),
    chance.denominator.bit_length(),
    exponent,
  )
  while scaled.compare(chance.denominator) < 0 {
    invariant exponent >= 0 and scaled.value() == chance.numerator.value() * big.power(10, exponent)

    // So there's just one digit before the point.
    invariant scaled.value() < 10 * chance.denominator.value()

    scaled = scaled.mul(power_of_ten(1))
    exponent += 1
  }

  division = divide(scaled.mul(power_of_ten(3)), chance.denominator)
  var digits = division.quotient.to_u64() else panic("the quotient has four digits")
  if not division.remainder.is_zero() { digits += 1 }
  proof rounds_up(chance.value(), big.power(10, exponent), digits)
  if digits == 10_000 {
    prove exponent > 0 and big.power(10, exponent) == 10 * big.power(10, exponent - 1)
    digits = 1000
    exponent -= 1
  }

  four_digit_text(Int(digits), exponent)
}

fn four_digit_text(digits: Int, exponent: Int) -> Text {
  proved require 1000 <= digits <= 9999 and exponent >= 0
  claim scientific_value(result) is some(shown)
    and shown == Fraction { top: digits, bottom: 1000 * big.power(10, exponent) }

  proof number_reads_back(digits % 1000, 3)
  "{digits / 1000}.{(digits % 1000).zero_pad(3)}e{-exponent}"
}

// Writes every digit. The denominator has to divide a power of ten.
pub fn exact_text(number: Ratio) -> Text {
  claim is_exactly(result, number.value())

  // Neither 2 nor 5 can divide the denominator as many times as it has bits.
  places = number.denominator.bit_length()
  division = divide(number.numerator.mul(power_of_ten(places)), number.denominator)
  if not division.remainder.is_zero() { panic("the fraction has no last digit") }

  digits = division.quotient.decimal().pad_start(places + 1, '0')
  spec quotient = division.quotient.value()
  proof padded_digits_read_back(quotient, digits.size - decimal(quotient).size)
  point = digits.size - places
  var end = digits.size
  while end > point and digits[end - 1] == '0' {
    invariant value_of_digits(digits.bytes[..end], 10) * number.denominator.value()
      == number.numerator.value() * big.power(10, end - point)

    end -= 1
  }

  with_point(digits[..end], point)
}

fn with_point(digits: Str, point: Size) -> Text {
  proved require 1 <= point <= digits.size and digits_value(digits) is not none
  claim decimal_value(result) is some(shown)
    and shown
      == Fraction { top: value_of_digits(digits, 10), bottom: big.power(10, digits.size - point) }

  if point == digits.size { return digits }
  "{digits[..point]}.{digits[point..]}"
}

fn power_of_ten(exponent: Size) -> Nat { Nat.from_u64(10).pow(exponent) }
