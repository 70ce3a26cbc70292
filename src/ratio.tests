type Small = Int where 0 <= it <= 1_000_000
type Divisor = Int where 1 <= it <= 1_000_000

test "sums, quotients and order match those of small numbers" (
  a: Small,
  b: Divisor,
  c: Divisor,
  d: Divisor,
) {
  expect Ratio.of(a, b).compare(Ratio.of(c, d)) == (a * d - c * b).sign()
  expect Ratio.of(a, b).add(Ratio.of(c, d)).compare(Ratio.of(a * d + c * b, b * d)) == 0
  expect Ratio.of(a, b).div(Ratio.of(c, d)).compare(Ratio.of(a * d, b * c)) == 0
}

test "long numbers are ordered by their first digits, or by their last" (a: Divisor, b: Divisor) {
  scale = Nat.from_u64(10).pow(each(40, 300))
  long = Ratio {
    numerator: scale.mul(Nat.from_u64(u64(a))),
    denominator: scale.mul(Nat.from_u64(u64(b))),
  }

  just_above = Ratio { ..long, numerator: long.numerator.add(Nat.from_u64(1)) }
  expect long.compare(Ratio.of(a, b)) == 0
  expect long.compare(Ratio.of(a + 1, b)) == -1 and long.compare(Ratio.of(a - 1, b)) == 1
  expect long.compare(just_above) == -1 and just_above.compare(long) == 1
}

expect Ratio.of(1, 10).add(Ratio.of(3, 1000)) == Ratio.of(103, 1000)
