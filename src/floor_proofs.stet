// Why working with floors of exact numbers gives a floor of the exact answer.
part of floor

pub proof fn stays_under(floor: Floor, low: Fraction, high: Fraction) {
  require floor.is_under(low), low.is_at_most(high), high.bottom > 0
  claim floor.is_under(high)
}

pub proof fn product_is_under(a: Floor, b: Floor, x: Fraction, y: Fraction) {
  require a.is_under(x), b.is_under(y)
  claim a.times(b).is_under(x.times(y))

  products_keep_order(a.value(), b.value(), x, y)
}

proof fn products_keep_order(a: Fraction, b: Fraction, x: Fraction, y: Fraction) {
  require a.top >= 0, b.top >= 0, x.bottom > 0, y.bottom > 0, a.is_at_most(x), b.is_at_most(y)
  claim a.times(b).is_at_most(x.times(y))
}

// The exact numbers have one denominator, which their sum keeps.
pub proof fn sum_is_under(a: Floor, b: Floor, x: Fraction, y: Fraction) {
  require a.is_under(x), b.is_under(y), x.bottom == y.bottom
  claim a.plus(b).is_under(Fraction { top: x.top + y.top, bottom: x.bottom })

  sums_keep_order(a.value(), b.value(), x, y)
}

proof fn sums_keep_order(a: Fraction, b: Fraction, x: Fraction, y: Fraction) {
  require a.bottom > 0, b.bottom > 0, x.bottom == y.bottom, a.is_at_most(x), b.is_at_most(y)
  claim a.plus(b).is_at_most(Fraction { top: x.top + y.top, bottom: x.bottom })
}

pub proof fn quotient_is_under(a: Floor, divisor: u64, x: Fraction) {
  require a.is_under(x), divisor > 0

  spec whole = Fraction { top: divisor, bottom: 1 }
  claim a.over(divisor).is_under(x.over(whole))

  prove (a.digits * x.bottom) * divisor <= (x.top * a.value().bottom) * divisor
}

pub proof fn whole_part_is_under(a: Floor, x: Fraction) {
  require a.is_under(x)
  claim a.whole_part() * x.bottom <= x.top

  ratio.at_most_is_transitive(shifted(a.whole_part(), 0), a.value(), x)
}

pub proof fn quotient_is_under_one(a: Floor, divisor: u64) {
  require a.whole_part() < divisor
  claim a.over(divisor).is_under(Fraction { top: 1, bottom: 1 })

  prove a.digits <= divisor * a.value().bottom
}

proof fn shift_is_exact(digits: u64, zeros: Int) {
  require digits > 0, zeros == digits.leading_zeros()
  claim zeros < 64 and 1 << 63 <= digits << zeros < 1 << 64
  claim digits << zeros == digits * big.power(2, zeros)
}

proof fn high_half_is_under(product: Floor, a: Floor, b: Floor, digits: u64) {
  spec shift = a.shift + b.shift - 64

  require digits * (1 << 64) <= a.digits * b.digits
  require product.is_under(shifted(digits, shift)), shift >= 0 or product.is_zero()

  claim product.is_under(a.value().times(b.value()))

  if shift < 0 { return }
  big.exponents_add(2, a.shift, b.shift)
  big.exponents_add(2, shift, 64)
  prove (digits * (1 << 64)) * big.power(2, shift) <= (a.digits * b.digits) * big.power(2, shift)
}

proof fn aligned_sum_is_under(sum: Floor, a: Floor, b: Floor, own: u64, others: u64, shift: Int) {
  require shift <= a.shift, own * big.power(2, a.shift - shift) <= a.digits
  require shift <= b.shift, others * big.power(2, b.shift - shift) <= b.digits
  require sum.is_under(shifted(own + others, shift)), shift >= 0 or sum.is_zero()
  claim sum.is_under(a.value().plus(b.value()))

  if shift < 0 { return }
  big.exponents_add(2, shift, a.shift - shift)
  big.exponents_add(2, shift, b.shift - shift)
  prove (own * a.value().bottom) * b.value().bottom
    <= (a.digits * big.power(2, shift)) * b.value().bottom
  prove (others * b.value().bottom) * a.value().bottom
    <= (b.digits * big.power(2, shift)) * a.value().bottom
  stays_under(sum, shifted(own + others, shift), a.value().plus(b.value()))
}

proof fn wide_quotient_is_under(quotient: Floor, a: Floor, divisor: u64, zeros: Int, digits: u64) {
  spec shift = a.shift + 63 - zeros

  require divisor > 0, 0 <= zeros < 64, quotient.is_under(shifted(digits, shift))
  require digits * (divisor * big.power(2, zeros)) <= a.digits * (1 << 63)

  spec exact = a.value().over(Fraction { top: divisor, bottom: 1 })
  claim quotient.is_under(exact)

  big.exponents_add(2, a.shift, 63 - zeros)
  prove digits * divisor <= a.digits * big.power(2, 63 - zeros)
}
