// Why the exponential series, with twice the next term for its rest, bounds e^x.
//
// For x = top / unit, term n is top^n / exp_bottom(unit, n), and the sum of the terms up to and
// including it is exp_top(top, unit, n) over the same.
part of series

spec fn exp_bottom(unit: Int, n: Int) -> Int {
  claim unit <= 0 or result > 0

  if n <= 0 { 1 } else { exp_bottom(unit, n - 1) * unit * n }
}

spec fn exp_top(top: Int, unit: Int, n: Int) -> Int {
  if n < 0 { 0 } else { exp_top(top, unit, n - 1) * unit * n + power(top, n) }
}

spec fn exp_sum(x: Fraction, n: Int) -> Fraction {
  fraction.of(exp_top(x.top, x.bottom, n), exp_bottom(x.bottom, n))
}

// The sum, with its last term counted this many times.
spec fn exp_ending(x: Fraction, n: Int, times: Int) -> Fraction {
  fraction.of(exp_top(x.top, x.bottom, n) + (times - 1) * power(x.top, n), exp_bottom(x.bottom, n))
}

// Whether `term` bounds term n of the series, and `sum` the terms before it.
spec fn is_exp_so_far(x: Bounds, sum: Bounds, term: Bounds, n: Int) -> Bool {
  sum.bits == x.bits
    and term.bits == x.bits
    and is_exp_end(x.low.value(), power(2, x.bits), sum.low.value(), term.low.value(), n, 1)
    and is_exp_end(x.high.value(), power(2, x.bits), sum.high.value(), term.high.value(), n, -1)
}

// The same for one end. The sign is 1 for the lower, and -1 for the upper.
spec fn is_exp_end(top: Int, unit: Int, sum: Int, term: Int, n: Int, sign: Int) -> Bool {
  sign * term * exp_bottom(unit, n) <= sign * power(top, n) * unit
    and sign * sum * exp_bottom(unit, n) <= sign * (exp_top(top, unit, n) - power(top, n)) * unit
}

proof fn exp_term_is_added(x: Bounds, sum: Bounds, term: Bounds, n: Int, new_term: Bounds) {
  require n > 0, is_exp_so_far(x, sum, term, n - 1)
  require new_term.low.value() * n * power(2, x.bits) <= term.low.value() * x.low.value()
  require new_term.high.value() * n * power(2, x.bits) >= term.high.value() * x.high.value()
  claim is_exp_end(
    x.low.value(),
    power(2, x.bits),
    sum.low.value() + term.low.value(),
    new_term.low.value(),
    n,
    1,
  )
  claim is_exp_end(
    x.high.value(),
    power(2, x.bits),
    sum.high.value() + term.high.value(),
    new_term.high.value(),
    n,
    -1,
  )

  exp_end_moves(
    x.low.value(),
    power(2, x.bits),
    sum.low.value(),
    term.low.value(),
    new_term.low.value(),
    n,
    1,
  )
  exp_end_moves(
    x.high.value(),
    power(2, x.bits),
    sum.high.value(),
    term.high.value(),
    new_term.high.value(),
    n,
    -1,
  )
}

proof fn exp_end_moves(top: Int, unit: Int, sum: Int, term: Int, new_term: Int, n: Int, sign: Int) {
  require top >= 0, unit > 0, n > 0, is_exp_end(top, unit, sum, term, n - 1, sign)
  require sign * new_term * n * unit <= sign * term * top
  claim is_exp_end(top, unit, sum + term, new_term, n, sign)

  bottom = exp_bottom(unit, n - 1)
  mul_monotonic(sign * term * bottom, sign * power(top, n - 1) * unit, top)
  mul_monotonic(sign * (sum + term) * bottom, sign * exp_top(top, unit, n - 1) * unit, unit * n)
}

proof fn exp_rest_is_bounded(x: Bounds, sum: Bounds, term: Bounds, n: Int, total: Bounds) {
  require n >= 0, is_exp_so_far(x, sum, term, n), 2 * x.high.value() <= n * power(2, x.bits)
  require total.bits == x.bits,
    total.low.value() == sum.low.value(),
    total.high.value() == sum.high.value() + 2 * term.high.value()
  claim exponential.is_at_most(x.upper(), total.upper())
  claim total.low.value() == 0
    or exponential.is_at_most(x.lower().negated(), total.lower().inverse())

  exp_is_at_most_doubled_ending(x.upper(), n)
  exponential.loosens(x.upper(), exp_ending(x.upper(), n, 2), x.upper(), total.upper())
  if total.low.value() > 0 {
    exp_is_at_least_sum(x.lower(), n)
    big.power_is_nonnegative(x.low.value(), n)
    exponential.loosens(
      x.lower().negated(),
      exp_sum(x.lower(), n).inverse(),
      x.lower().negated(),
      total.lower().inverse(),
    )
  }
}

proof fn exp_top_is_positive(top: Int, unit: Int, n: Int) {
  require top >= 0, unit > 0
  claim exp_top(top, unit, n) >= if n < 0 { 0 } else { exp_bottom(unit, n) }

  if n >= 0 { exp_top_is_positive(top, unit, n - 1) }
}

// The slope of a sum is the sum with one term fewer.
proof fn exp_slopes(a: Int, b: Int, unit: Int, n: Int) {
  require a >= 0, b >= 0, unit > 0, n >= 0
  claim exp_top(a, unit, n) + (b - a) * n * exp_top(a, unit, n - 1) <= exp_top(b, unit, n)

  if n > 0 {
    exp_slopes(a, b, unit, n - 1)
    fraction.power_slopes(a, b, n)
    mul_monotonic(
      exp_top(a, unit, n - 1) + (b - a) * (n - 1) * exp_top(a, unit, n - 2),
      exp_top(b, unit, n - 1),
      unit * n,
    )
  }
}

proof fn exp_top_scales(top: Int, unit: Int, n: Int, factor: Int) {
  require n >= 0
  claim exp_top(top * factor, unit * factor, n) == exp_top(top, unit, n) * power(factor, n)
  claim exp_bottom(unit * factor, n) == exp_bottom(unit, n) * power(factor, n)

  if n > 0 {
    exp_top_scales(top, unit, n - 1, factor)
    fraction.power_of_factors(top, factor, n)
  }
}

proof fn exp_sum_grows_with_x(a: Fraction, b: Fraction, n: Int) {
  require a.top >= 0, a.is_at_most(b), n >= 0
  claim exp_sum(a, n).is_at_most(exp_sum(b, n))

  (a_top, b_top, unit) = (a.top * b.bottom, b.top * a.bottom, a.bottom * b.bottom)
  exp_top_scales(a.top, a.bottom, n, b.bottom)
  exp_top_scales(b.top, b.bottom, n, a.bottom)
  exp_slopes(a_top, b_top, unit, n)
  exp_top_is_positive(a_top, unit, n - 1)
  mul_nonnegative((b_top - a_top) * n, exp_top(a_top, unit, n - 1))
  (scaled_a, scaled_b) =
    (exp_sum(fraction.of(a_top, unit), n), exp_sum(fraction.of(b_top, unit), n))
  prove exp_sum(a, n).equals(scaled_a) and exp_sum(b, n).equals(scaled_b)
  fraction.order_chains(exp_sum(a, n), scaled_a, scaled_b)
  fraction.order_chains(exp_sum(a, n), scaled_b, exp_sum(b, n))
}

// Once the terms halve, no sum passes the one whose last term is doubled.
proof fn exp_sums_are_capped(x: Fraction, n: Int, other: Int) {
  require x.top >= 0, n >= 0, other >= 0, 2 * x.top <= n * x.bottom
  claim exp_ending(x, other, if other < n { 1 } else { 2 }).is_at_most(exp_ending(x, n, 2))
  decreases (other - n).abs()

  if other < n {
    exp_sums_are_capped(x, n, other + 1)
    later = exp_ending(x, other + 1, if other + 1 < n { 1 } else { 2 })
    mul_nonnegative(power(x.top, other + 1), exp_bottom(x.bottom, other))
    fraction.order_chains(exp_ending(x, other, 1), later, exp_ending(x, n, 2))
  } else if other > n {
    exp_sums_are_capped(x, n, other - 1)
    mul_monotonic(
      2 * x.top,
      other * x.bottom,
      power(x.top, other - 1) * exp_bottom(x.bottom, other - 1),
    )
    fraction.order_chains(exp_ending(x, other, 2), exp_ending(x, other - 1, 2), exp_ending(x, n, 2))
  }
}

// (1 + d)^n is at most the series for n d, to term n.
proof fn growth_is_at_most_sum(step: Int, unit: Int, n: Int) {
  require step >= 0, unit > 0, n >= 0
  claim power(unit + step, n) * exp_bottom(unit, n) <= exp_top(n * step, unit, n) * power(unit, n)

  if n > 0 {
    growth_is_at_most_sum(step, unit, n - 1)
    exp_slopes((n - 1) * step, n * step, unit, n)
    before = exp_top((n - 1) * step, unit, n - 1)
    mul_monotonic(before * (unit + step) * n, exp_top(n * step, unit, n), power(unit, n))
    mul_monotonic(
      power(unit + step, n - 1) * exp_bottom(unit, n - 1),
      before * power(unit, n - 1),
      (unit + step) * n * unit,
    )
  }
}

// (1 - d)^steps is at most 1 over the series for steps × d, to any term.
proof fn decay_is_at_most_inverse(step: Int, unit: Int, steps: Int, n: Int) {
  require 0 <= step <= unit, unit > 0, steps >= 0, n >= 0
  claim power(unit - step, steps) * exp_top(steps * step, unit, n)
    <= exp_bottom(unit, n) * power(unit, steps)

  if steps == 0 {
    exp_of_zero(unit, n)
  } else {
    decay_is_at_most_inverse(step, unit, steps - 1, n)
    (before, after) = ((steps - 1) * step, steps * step)
    exp_slopes(after, before, unit, n)
    mul_monotonic(
      exp_top(after, unit, n) * (unit - step),
      exp_top(before, unit, n) * unit,
      power(unit - step, steps - 1),
    )
    mul_monotonic(
      power(unit - step, steps - 1) * exp_top(before, unit, n),
      exp_bottom(unit, n) * power(unit, steps - 1),
      unit,
    )
  }
}

proof fn exp_of_zero(unit: Int, n: Int) {
  require n >= 0
  claim exp_top(0, unit, n) == exp_bottom(unit, n)

  if n > 0 { exp_of_zero(unit, n - 1) }
}

proof fn exp_is_at_most_doubled_ending(x: Fraction, n: Int) {
  require x.top >= 0, n >= 0, 2 * x.top <= n * x.bottom
  claim exponential.is_at_most(x, exp_ending(x, n, 2))

  exp_top_is_positive(x.top, x.bottom, n)
  prove every growth: exponential.Compounding {
    if growth.rate().is_below(x) { growth.total().is_at_most(exp_ending(x, n, 2)) }
  } by {
    (unit, steps) = (growth.factor.bottom, growth.steps)
    step = max(growth.factor.top - unit, 0)
    rate = fraction.of(steps * step, unit)
    fraction.power_grows(growth.factor.top, unit + step, steps)
    growth_is_at_most_sum(step, unit, steps)
    exp_sum_grows_with_x(rate, x, steps)
    exp_sums_are_capped(x, n, steps)
    capped = exp_ending(x, steps, if steps < n { 1 } else { 2 })
    fraction.order_chains(
      growth.total(),
      fraction.of(unit + step, unit).to_the(steps),
      exp_sum(rate, steps),
    )
    fraction.order_chains(growth.total(), exp_sum(x, steps), capped)
  }
}

proof fn exp_is_at_least_sum(x: Fraction, n: Int) {
  require x.top >= 0, n >= 0
  claim exp_sum(x, n).top > 0 and exponential.is_at_most(x.negated(), exp_sum(x, n).inverse())

  exp_top_is_positive(x.top, x.bottom, n)
  prove every growth: exponential.Compounding {
    if growth.rate().is_below(x.negated()) { growth.total().is_at_most(exp_sum(x, n).inverse()) }
  } by {
    (unit, steps) = (growth.factor.bottom, growth.steps)
    step = unit - growth.factor.top
    rate = fraction.of(steps * step, unit)
    decay_is_at_most_inverse(step, unit, steps, n)
    exp_top_is_positive(rate.top, unit, n)
    exp_sum_grows_with_x(x, rate, n)
    fraction.order_chains(growth.total(), exp_sum(rate, n).inverse(), exp_sum(x, n).inverse())
  }
}
