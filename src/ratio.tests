type Small = Int where 0 <= it <= 1_000_000
type Divisor = Int where 1 <= it <= 1_000_000

test "sums, quotients and order match those of small numbers" (
  a: Small,
  b: Divisor,
  c: Divisor,
  d: Divisor,
) {
  expect Ratio.of(a, b).compare(Ratio.of(c, d)) == (a * d - c * b).sign()
  expect Ratio.of(a, b).add(Ratio.of(c, d)).compare(Ratio.of(a * d + c * b, b * d)) == 0
  expect Ratio.of(a, b).div(Ratio.of(c, d)).compare(Ratio.of(a * d, b * c)) == 0
}

test "long numbers are ordered by their first digits, or by their last" (a: Divisor, b: Divisor) {
  scale = power_of_ten(each(40, 300))
  long = Ratio {
    numerator: scale.mul(Nat.from_u64(u64(a))),
    denominator: scale.mul(Nat.from_u64(u64(b))),
  }

  just_above = Ratio { ..long, numerator: long.numerator.add(Nat.from_u64(1)) }
  expect long.compare(Ratio.of(a, b)) == 0
  expect long.compare(Ratio.of(a + 1, b)) == -1 and long.compare(Ratio.of(a - 1, b)) == 1
  expect long.compare(just_above) == -1 and just_above.compare(long) == 1
}

expect Ratio.of(1, 10).add(Ratio.of(3, 1000)) == Ratio.of(103, 1000)

test "a chance is rounded up to four digits" {
  expect Ratio.of(0, 7).rounded_up_text() == "0"
  expect Ratio.of(7, 7).rounded_up_text() == "1.000e0"
  expect Ratio.of(1, 3).rounded_up_text() == "3.334e-1"
  expect Ratio.of(1, 1_000_000_000).rounded_up_text() == "1.000e-9"
  expect Ratio.of(1_000_000_001, 1_000_000_000_000).rounded_up_text() == "1.001e-3"
  expect Ratio.of(99_991, 10_000_000).rounded_up_text() == "1.000e-2"
  expect Ratio { numerator: Nat.from_u64(25), denominator: power_of_ten(500) }.rounded_up_text()
    == "2.500e-499"
}

test "a printed chance is the least figure that isn't below the true one" (a: Divisor, b: Small) {
  chance = Ratio.of(a, a + b)
  text = chance.rounded_up_text()
  digits = text[..5].replace(".", "").to_int() else panic("no digits")
  exponent = text[6..].to_int() else panic("no exponent")
  expect 1000 <= digits <= 9999
  expect chance.compare(Ratio.of(digits, 10.pow(3 - exponent))) <= 0
  expect chance.compare(Ratio.of(digits - 1, 10.pow(3 - exponent))) > 0
}

test "exact text has every digit and no more" {
  expect Ratio.of(0, 100).exact_text() == "0"
  expect Ratio.of(120_000, 100).exact_text() == "1200"
  expect Ratio.of(1250, 100).exact_text() == "12.5"
  expect Ratio.of(1, 1024).exact_text() == "0.0009765625"
}
