// What e^x means in a claim, and the laws that follow. Claims have no real numbers, so all that's
// said of exponentials and logarithms is that e^x is at most some fraction.
import big { power }
import ./fraction { Fraction, whole }

// Growth by the same factor, several times over.
pub spec data Compounding { factor: Fraction, steps: Int } where factor.top >= 0 and steps > 0

// What the steps would add without compounding.
pub spec fn Compounding.rate(self) -> Fraction {
  fraction.of(@steps * (@factor.top - @factor.bottom), @factor.bottom)
}

pub spec fn Compounding.total(self) -> Fraction { @factor.to_the(@steps) }

// Whether e^x <= limit, which is to say that x <= ln limit. For x of either sign, e^x is the least
// upper bound of (1 + rate / steps)^steps, over all steps and all rates below x.
pub spec fn is_at_most(x: Fraction, limit: Fraction) -> Bool {
  opaque

  claim if result { limit.top > 0 }

  limit.top > 0 and every growth: Compounding {
    if growth.rate().is_below(x) { growth.total().is_at_most(limit) }
  }
}

pub proof fn loosens(x: Fraction, limit: Fraction, lower_x: Fraction, higher_limit: Fraction) {
  require is_at_most(x, limit), lower_x.is_at_most(x), limit.is_at_most(higher_limit)
  claim is_at_most(lower_x, higher_limit)
}

// 1 - 1 / y <= ln y.
pub proof fn near_one(y: Fraction) {
  require y.top > 0
  claim is_at_most(fraction.of(y.top - y.bottom, y.top), y)

  prove every growth: Compounding {
    if growth.rate().is_below(fraction.of(y.top - y.bottom, y.top)) { growth.total().is_at_most(y) }
  } by {
    (top, bottom, n) = (growth.factor.top, growth.factor.bottom, growth.steps)
    fraction.power_slopes(top, bottom, n + 1)
    big.power_is_nonnegative(top, n)
    left = bottom - n * (top - bottom)
    prove power(top, n) * left <= power(bottom, n) * bottom
    prove y.bottom * bottom <= left * y.top
    mul_monotonic(y.bottom * bottom, left * y.top, power(top, n))
    mul_monotonic(power(top, n) * left, power(bottom, n) * bottom, y.top)
  }
}

pub proof fn at_zero(x: Fraction, limit: Fraction) {
  require x.top == 0
  claim is_at_most(x, limit) == (limit.top >= limit.bottom)

  if limit.top >= limit.bottom {
    near_one(whole(1))
    loosens(whole(0), whole(1), x, limit)
  } else if limit.top > 0 {
    growth = Compounding { factor: fraction.of(2 * limit.top + 1, 2 * limit.bottom), steps: 1 }
    prove growth.rate().is_below(x) and not growth.total().is_at_most(limit)
  }
}

// e^(a + b) = e^a e^b.
pub proof fn adds(a: Fraction, a_limit: Fraction, b: Fraction, b_limit: Fraction) {
  require is_at_most(a, a_limit), is_at_most(b, b_limit)
  claim is_at_most(a.plus(b), a_limit.times(b_limit))

  prove every growth: Compounding {
    if growth.rate().is_below(a.plus(b)) { growth.total().is_at_most(a_limit.times(b_limit)) }
  } by {
    // Over this bottom, each of a and b can give up one unit, and one more is still to spare.
    rate = growth.rate()
    bottom = 3 * rate.bottom * a.bottom * b.bottom
    a_top = 3 * rate.bottom * a.top * b.bottom - 1
    b_top = 3 * rate.bottom * a.bottom * b.top - 1
    loosens(a, a_limit, fraction.of(a_top + 1, bottom), a_limit)
    loosens(b, b_limit, fraction.of(b_top + 1, bottom), b_limit)
    growth_splits(
      growth,
      3 * rate.top * a.bottom * b.bottom,
      a_top,
      b_top,
      bottom,
      a_limit,
      b_limit,
    )
  }
}

proof fn growth_splits(
  growth: Compounding,
  top: Int,
  a_top: Int,
  b_top: Int,
  bottom: Int,
  a_limit: Fraction,
  b_limit: Fraction,
) {
  require bottom > 0, growth.rate().equals(fraction.of(top, bottom)), top < a_top + b_top
  require is_at_most(fraction.of(a_top + 1, bottom), a_limit),
    is_at_most(fraction.of(b_top + 1, bottom), b_limit)
  claim growth.total().is_at_most(a_limit.times(b_limit))

  // With enough steps, the cross term of the two factors is less than the unit that's to spare.
  times = a_top * a_top + b_top * b_top + 1
  steps = growth.steps * times
  squares_are_larger(a_top, b_top)
  mul_monotonic(1, growth.steps * bottom, times)
  finer_steps_grow_more(growth, times, top, bottom)
  rate_splits(top, a_top, b_top, bottom, steps)
  one_unit_less(a_top, bottom, steps, a_limit)
  (first, second) = (in_steps(a_top, bottom, steps).total(), in_steps(b_top, bottom, steps).total())
  fraction.products_keep_order(first, a_limit, second, b_limit)
  fraction.order_chains(growth.total(), in_steps(top, bottom, steps).total(), first.times(second))
  fraction.order_chains(growth.total(), first.times(second), a_limit.times(b_limit))
}

proof fn one_unit_less(top: Int, bottom: Int, steps: Int, limit: Fraction) {
  require bottom > 0,
    steps > 0,
    steps * bottom + top >= 0,
    is_at_most(fraction.of(top + 1, bottom), limit)
  claim in_steps(top, bottom, steps).total().is_at_most(limit)
    and in_steps(top, bottom, steps).total().top >= 0
}

proof fn squares_are_larger(a: Int, b: Int) {
  claim a * a + b * b + min(min(a, b), min(a * b, 0)) >= 0
}

// Growth at the rate top / bottom.
spec fn in_steps(top: Int, bottom: Int, steps: Int) -> Compounding {
  require bottom > 0, steps > 0, steps * bottom + top >= 0

  Compounding { factor: fraction.of(steps * bottom + top, steps * bottom), steps }
}

proof fn finer_steps_grow_more(growth: Compounding, times: Int, top: Int, bottom: Int) {
  require times > 0, bottom > 0, growth.rate().equals(fraction.of(top, bottom))
  claim growth.steps * times * bottom + top >= 0
    and growth.total().is_at_most(in_steps(top, bottom, growth.steps * times).total())

  coarse = growth.steps * bottom
  prove coarse + top >= 0
  finer = fraction.of(coarse * times + top, coarse * times)
  fraction.power_slopes(finer.bottom, finer.top, times)
  mul_monotonic(
    times * (coarse + top) * power(finer.bottom, times - 1),
    power(finer.top, times),
    coarse,
  )
  fraction.order_chains(growth.factor, fraction.of(coarse + top, coarse), finer.to_the(times))
  fraction.powers_keep_order(growth.factor, finer.to_the(times), growth.steps)
  fraction.exponents_multiply(finer.top, times, growth.steps)
  fraction.exponents_multiply(finer.bottom, times, growth.steps)
}

proof fn rate_splits(top: Int, a_top: Int, b_top: Int, bottom: Int, steps: Int) {
  require bottom > 0, steps > 0, top < a_top + b_top, steps * bottom + a_top * b_top >= 0
  require steps * bottom + min(top, min(a_top, b_top)) >= 0
  claim in_steps(top, bottom, steps)
    .total()
    .is_at_most(
      in_steps(a_top, bottom, steps).total().times(in_steps(b_top, bottom, steps).total())
    )

  unit = steps * bottom
  mul_monotonic((unit + top) * unit, (unit + a_top) * (unit + b_top), unit)
  fraction.powers_keep_order(
    fraction.of(unit + top, unit),
    fraction.of((unit + a_top) * (unit + b_top), unit * unit),
    steps,
  )
  fraction.power_of_factors(unit + a_top, unit + b_top, steps)
  fraction.power_of_factors(unit, unit, steps)
}

// If e^x <= a and e^-x <= b, then a b is at least 1.
pub proof fn cancels(x: Fraction, a: Fraction, b: Fraction) {
  require is_at_most(x, a), is_at_most(x.negated(), b)
  claim a.bottom * b.bottom <= a.top * b.top

  adds(x, a, x.negated(), b)
  at_zero(x.plus(x.negated()), a.times(b))
}

// e^(n x) = (e^x)^n.
pub proof fn multiplies(x: Fraction, limit: Fraction, n: Int) {
  require is_at_most(x, limit), n >= 0
  claim is_at_most(x.times(whole(n)), limit.to_the(n))

  if n == 0 {
    at_zero(x.times(whole(0)), limit.to_the(0))
  } else {
    multiplies(x, limit, n - 1)
    adds(x, limit, x.times(whole(n - 1)), limit.to_the(n - 1))
    loosens(
      x.plus(x.times(whole(n - 1))),
      limit.times(limit.to_the(n - 1)),
      x.times(whole(n)),
      limit.to_the(n),
    )
  }
}

// If e^(n x) <= limit^n, then e^x <= limit.
pub proof fn divides(x: Fraction, limit: Fraction, n: Int) {
  require n > 0, limit.top > 0, is_at_most(x.times(whole(n)), limit.to_the(n))
  claim is_at_most(x, limit)

  prove every growth: Compounding {
    if growth.rate().is_below(x) { growth.total().is_at_most(limit) }
  } by {
    longer = Compounding { factor: growth.factor, steps: growth.steps * n }
    prove longer.rate().is_below(x.times(whole(n)))
    fraction.exponents_multiply(growth.factor.top, growth.steps, n)
    fraction.exponents_multiply(growth.factor.bottom, growth.steps, n)
    prove longer.total() == growth.total().to_the(n)
    fraction.powers_keep_order(growth.total(), limit, n)
  }
}
