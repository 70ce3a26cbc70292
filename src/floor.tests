// The floor is at most the exact number, and is within a few of its last bits.
fn expect_just_under(floor: Floor, exact: Ratio) {
  expect floor.as_ratio().compare(exact) <= 0
  expect floor.as_ratio().compare(exact.div(Ratio.of((1 << 59) + 1, 1 << 59))) >= 0
}

// A chance of digits / 10^(20 + zeros).
fn small(digits: u64, zeros: u8) -> Ratio {
  Ratio { numerator: Nat.from_u64(digits), denominator: Nat.from_u64(10).pow(20 + Int(zeros)) }
}

test "each operation rounds down, and only by its last bits" (
  digits: [u64; 2],
  zeros: [u8; 2],
  divisor: u64,
) {
  (a, b) = (Floor.of(small(digits[0], zeros[0])), Floor.of(small(digits[1], zeros[1])))
  (x, y) = (a.as_ratio(), b.as_ratio())
  expect_just_under(a, small(digits[0], zeros[0]))
  expect_just_under(a.plus(b), x.add(y))
  expect_just_under(a.times(b), Ratio {
    numerator: x.numerator.mul(y.numerator),
    denominator: x.denominator.mul(y.denominator),
  })

  if divisor > 0 {
    expect_just_under(a.over(divisor), x.div(Floor.whole(divisor).as_ratio()))
  }

  expect a.exceeds(b) == (x.compare(y) > 0)
}

test "whole numbers, zero and one are exact" (number: u64) {
  expect Floor.whole(number).whole_part() == number
  expect Floor.of(Ratio.of(0, 7)) == Floor.zero() and Floor.of(Ratio.of(7, 7)) == Floor.whole(1)
}

test "a number that's too small to hold becomes zero" {
  var floor = Floor.of(Ratio.of(1, 3))
  for _ in 0..50 { floor = floor.times(floor) }
  expect floor == Floor.zero()
}
