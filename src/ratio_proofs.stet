// Facts about fractions, and why their leading bits can settle a comparison.
part of ratio

// A sum doesn't depend on how its first term is written.
pub proof fn equal_sums(sum: Fraction, a: Fraction, same: Fraction, b: Fraction) {
  require a.bottom > 0, b.bottom > 0, a.equals(same), sum.equals(a.plus(b))
  claim sum.equals(same.plus(b))
}

// Nor does a quotient depend on how its divisor is written.
pub proof fn equal_quotients(dividend: Fraction, divisor: Fraction, same: Fraction) {
  require divisor.equals(same)
  claim dividend.over(divisor).equals(dividend.over(same))
}

// A sum is at least one if either of its terms is.
pub proof fn sum_is_at_least_one(sum: Fraction, a: Fraction, b: Fraction) {
  require a.top >= 0, a.bottom > 0, b.top >= 0, b.bottom > 0, sum.bottom > 0, sum.equals(a.plus(b))
  claim if a.top >= a.bottom or b.top >= b.bottom { sum.top >= sum.bottom }
}

// A chance that's divided by one or more is still a chance.
pub proof fn quotient_is_chance(chance: Ratio, divisor: Ratio) {
  require chance.is_chance(), divisor.numerator.value() >= divisor.denominator.value()
  claim chance.value().over(divisor.value()).top <= chance.value().over(divisor.value()).bottom
}

pub proof fn quotient_is_defined(dividend: Ratio, divisor: Ratio, same: Fraction) {
  require divisor.stands_for(same), divisor.numerator.value() > 0
  claim dividend.value().over(same).bottom > 0
}

pub proof fn at_most_is_transitive(a: Fraction, b: Fraction, c: Fraction) {
  require a.bottom > 0, b.bottom > 0, c.bottom > 0, a.is_at_most(b), b.is_at_most(c)
  claim a.is_at_most(c)
}

proof fn leading_parts_decide(a: Ratio, b: Ratio, a_unit: Int, b_unit: Int) {
  require a_unit >= 1, b_unit >= 1
  claim if (a.numerator.value() / a_unit + 1) * (b.denominator.value() / b_unit + 1)
      <= (b.numerator.value() / b_unit) * (a.denominator.value() / a_unit) {
    not is_at_most(b, a)
  }

  product_is_near(a.numerator.value(), a_unit, b.denominator.value(), b_unit)
  product_is_near(a.denominator.value(), a_unit, b.numerator.value(), b_unit)
}

proof fn product_is_near(x: Int, x_unit: Int, y: Int, y_unit: Int) {
  require x >= 0, y >= 0, x_unit >= 1, y_unit >= 1
  claim (x / x_unit) * (y / y_unit) * (x_unit * y_unit) <= x * y
  claim x * y < (x / x_unit + 1) * (y / y_unit + 1) * (x_unit * y_unit)
}
