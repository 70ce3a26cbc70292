type Small = Int where 0 <= it <= 1_000_000
type Divisor = Int where 1 <= it <= 1_000_000

test "a chance is rounded up to four digits" {
  expect rounded_up_text(Ratio.of(0, 7)) == "0"
  expect rounded_up_text(Ratio.of(7, 7)) == "1.000e0"
  expect rounded_up_text(Ratio.of(1, 3)) == "3.334e-1"
  expect rounded_up_text(Ratio.of(1, 1_000_000_000)) == "1.000e-9"
  expect rounded_up_text(Ratio.of(1_000_000_001, 1_000_000_000_000)) == "1.001e-3"
  expect rounded_up_text(Ratio.of(99_991, 10_000_000)) == "1.000e-2"
  expect rounded_up_text(Ratio { numerator: Nat.from_u64(25), denominator: power_of_ten(500) })
    == "2.500e-499"
}

test "a printed chance is the least figure that isn't below the true one" (a: Divisor, b: Small) {
  chance = Ratio.of(a, a + b)
  text = rounded_up_text(chance)
  digits = text[..5].replace(".", "").to_int() else panic("no digits")
  exponent = text[6..].to_int() else panic("no exponent")
  expect 1000 <= digits <= 9999
  expect chance.compare(Ratio.of(digits, 10.pow(3 - exponent))) <= 0
  expect chance.compare(Ratio.of(digits - 1, 10.pow(3 - exponent))) > 0
}

test "exact text has every digit and no more" {
  expect exact_text(Ratio.of(0, 100)) == "0"
  expect exact_text(Ratio.of(120_000, 100)) == "1200"
  expect exact_text(Ratio.of(1250, 100)) == "12.5"
  expect exact_text(Ratio.of(1, 1024)) == "0.0009765625"
}
