// Why a figure that's written reads back as the right number.
part of ratio_text

proof fn guess_is_low(top: Int, top_bits: Int, bottom: Int, bottom_bits: Int, guess: Int) {
  require 0 < top <= bottom, top_bits >= 0, guess == max(bottom_bits - top_bits, 0) * 3 / 10
  require top < big.power(2, top_bits), bottom_bits == 0 or big.power(2, bottom_bits - 1) <= bottom
  claim top * big.power(10, guess) < 10 * bottom

  if bottom_bits > top_bits {
    ten_bits_hold_three_digits(bottom_bits - top_bits)
    big.exponents_add(2, top_bits, bottom_bits - top_bits)
  }
}

proof fn ten_bits_hold_three_digits(bits: Int) {
  require bits >= 0
  claim big.power(10, bits * 3 / 10) <= big.power(2, bits)

  if bits >= 10 { ten_bits_hold_three_digits(bits - 10) }
}

proof fn rounds_up(exact: Fraction, scale: Int, digits: Int) {
  require scale > 0, 0 < exact.bottom <= exact.top * scale < 10 * exact.bottom
  require (digits - 1) * exact.bottom < exact.top * scale * 1000 <= digits * exact.bottom
  claim 1000 <= digits <= 10_000
  claim exact.is_at_most(Fraction { top: digits, bottom: 1000 * scale })
  claim Fraction { top: digits, bottom: 1000 * scale }.is_at_most(exact.times(Fraction {
    top: 1001,
    bottom: 1000,
  }))
}

proof fn padded_digits_read_back(number: Int, zeros: Int) {
  require number >= 0, zeros >= 0
  claim digits_value(repeated_byte('0', zeros) + decimal(number)) == number
}
