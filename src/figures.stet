// What a printed figure means to its reader, for claims.
import big
import ./ratio { Fraction, Ratio }

// The text is never below the exact number, and is above it by a thousandth of it at most.
pub spec fn is_rounded_up(text: [u8], exact: Fraction) -> Bool {
  scientific_value(text) is some(shown)
    and exact.is_at_most(shown)
    and shown.is_at_most(exact.times(Fraction { top: 1001, bottom: 1000 }))
}

pub proof fn rounding_ignores_terms(text: [u8], ratio: Ratio, same: Fraction) {
  require is_rounded_up(text, ratio.value()), ratio.stands_for(same)
  claim is_rounded_up(text, same)
}

pub spec fn is_exactly(text: [u8], exact: Fraction) -> Bool {
  decimal_value(text) is some(shown) and shown.equals(exact)
}

// Reads a figure such as 1200 or 12.5.
pub spec fn decimal_value(text: [u8]) -> Fraction? {
  point = text.find_where(byte => byte == '.')
    else return Fraction { top: try digits_value(text), bottom: 1 }
  decimals = text[point + 1..]
  Fraction { top: try digits_value(text[..point] + decimals), bottom: big.power(10, decimals.size) }
}

// Reads 0, or a figure such as 1.235e-7.
pub spec fn scientific_value(text: [u8]) -> Fraction? {
  claim if result is some(value) { value.bottom > 0 }

  if text == "0" { return Fraction { top: 0, bottom: 1 } }
  if text.size < 7 or text[1] != '.' or text[5] != 'e' { return none }
  units = try digits_value(text[..1])
  thousandths = try digits_value(text[2..5])
  exponent = try parsed_int(text[6..])
  if exponent > 0 { return none }
  Fraction { top: units * 1000 + thousandths, bottom: 1000 * big.power(10, -exponent) }
}

pub spec fn digits_value(text: [u8]) -> Int? {
  if text.size > 0 and every byte in text { '0' <= byte <= '9' } {
    value_of_digits(text, 10)
  } else {
    none
  }
}
