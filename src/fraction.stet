// Exact fractions, and some facts about them and about powers, for claims.
import big { power }

// It needn't be in its lowest terms, so compare two with `equals`.
pub spec data Fraction { top: Int, bottom: Int } where bottom > 0

pub spec fn of(top: Int, bottom: Int) -> Fraction {
  require bottom > 0

  Fraction { top, bottom }
}

pub spec fn whole(n: Int) -> Fraction { of(n, 1) }

pub spec fn Fraction.is_at_most(self, other: Fraction) -> Bool {
  @top * other.bottom <= other.top * @bottom
}

pub spec fn Fraction.is_below(self, other: Fraction) -> Bool { not other.is_at_most(self) }

pub spec fn Fraction.equals(self, other: Fraction) -> Bool {
  @top * other.bottom == other.top * @bottom
}

pub spec fn Fraction.plus(self, other: Fraction) -> Fraction {
  of(@top * other.bottom + other.top * @bottom, @bottom * other.bottom)
}

pub spec fn Fraction.minus(self, other: Fraction) -> Fraction { @plus(other.negated()) }

pub spec fn Fraction.negated(self) -> Fraction { of(-@top, @bottom) }

pub spec fn Fraction.complement(self) -> Fraction { of(@bottom - @top, @bottom) }

pub spec fn Fraction.times(self, other: Fraction) -> Fraction {
  of(@top * other.top, @bottom * other.bottom)
}

pub spec fn Fraction.inverse(self) -> Fraction {
  require @top > 0

  of(@bottom, @top)
}

pub spec fn Fraction.to_the(self, n: Int) -> Fraction { of(power(@top, n), power(@bottom, n)) }

pub proof fn order_chains(a: Fraction, b: Fraction, c: Fraction) {
  require a.is_at_most(b), b.is_at_most(c)
  claim a.is_at_most(c)
  claim if a.is_below(b) or b.is_below(c) { a.is_below(c) }
}

pub proof fn sums_keep_order(a: Fraction, b: Fraction, c: Fraction, d: Fraction) {
  require a.is_at_most(b), c.is_at_most(d)
  claim a.plus(c).is_at_most(b.plus(d))
}

pub proof fn sum_over_one_bottom(a: Int, b: Int, c: Int, bottom: Int) {
  require bottom > 0
  claim of(a, bottom).plus(of(b, bottom)).is_at_most(of(c, bottom)) == (a + b <= c)
  claim of(c, bottom).is_at_most(of(a, bottom).plus(of(b, bottom))) == (c <= a + b)
}

pub proof fn complements_reverse_order(a: Fraction, b: Fraction) {
  claim b.complement().is_at_most(a.complement()) == a.is_at_most(b)
}

pub proof fn difference_is_bounded(a_low: Int, a: Fraction, b_high: Int, b: Fraction, unit: Int) {
  require unit > 0, of(a_low, unit).is_at_most(a), b.is_at_most(of(b_high, unit))
  claim of(a_low - b_high, unit).is_at_most(a.minus(b))
    and b.minus(a).is_at_most(of(b_high - a_low, unit))

  mul_monotonic(a_low * a.bottom, a.top * unit, b.bottom)
}

pub proof fn products_keep_order(a: Fraction, b: Fraction, c: Fraction, d: Fraction) {
  require a.top >= 0, c.top >= 0, a.is_at_most(b), c.is_at_most(d)
  claim a.times(c).is_at_most(b.times(d))

  product_grows(a.top * b.bottom, c.top * d.bottom, b.top * a.bottom, d.top * c.bottom)
}

pub proof fn powers_keep_order(a: Fraction, b: Fraction, n: Int) {
  require a.top >= 0, b.top >= 0, n > 0
  claim a.to_the(n).is_at_most(b.to_the(n)) == a.is_at_most(b)

  power_of_factors(a.top, b.bottom, n)
  if a.is_at_most(b) {
    power_grows(a.top * b.bottom, b.top * a.bottom, n)
  } else {
    power_grows(b.top * a.bottom, a.top * b.bottom, n)
  }
}

pub proof fn power_grows(a: Int, b: Int, n: Int) {
  require 0 <= a <= b
  claim 0 <= power(a, n) <= power(b, n)
  claim if a < b and n > 0 { power(a, n) < power(b, n) }

  if n > 0 { power_grows(a, b, n - 1) }
}

pub proof fn power_of_one(n: Int) { claim power(1, n) == 1 }

pub proof fn power_of_factors(a: Int, b: Int, n: Int) {
  claim power(a * b, n) == power(a, n) * power(b, n)

  if n > 0 { power_of_factors(a, b, n - 1) }
}

pub proof fn exponents_multiply(a: Int, m: Int, n: Int) {
  require m >= 0, n >= 0
  claim power(power(a, m), n) == power(a, m * n)

  if n > 0 {
    exponents_multiply(a, m, n - 1)
    big.exponents_add(a, m, m * (n - 1))
  }
}

// The chord of x^n from a to b is steeper than the curve at a, and less steep than at b.
pub proof fn power_slopes(a: Int, b: Int, n: Int) {
  require a >= 0, b >= 0, n >= 0
  claim n * (b - a) * power(a, n - 1) <= power(b, n) - power(a, n)
  claim power(b, n) - power(a, n) <= n * (b - a) * power(b, n - 1)

  above_tangent(a, b, n)
  above_tangent(b, a, n)
}

proof fn above_tangent(a: Int, b: Int, n: Int) {
  require a >= 0, b >= 0, n >= 0
  claim power(a, n) + n * (b - a) * power(a, n - 1) <= power(b, n)

  if n > 1 {
    above_tangent(a, b, n - 1)
    mul_monotonic(power(a, n - 1) + (n - 1) * (b - a) * power(a, n - 2), power(b, n - 1), b)
  }
}
