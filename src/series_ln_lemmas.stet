// Why z + z^3 / 3 + …, with twice the next power of z for its rest, bounds half of
// ln((1 + z) / (1 - z)).
//
// It's the usual proof by slopes. Go from 0 to z in small steps. In each, the series and the
// logarithm rise by the same, but for an error whose total vanishes as the steps get smaller.
part of series

// For z = top / unit, the first n terms of z + z^3 / 3 + … add up to ln_top / ln_bottom.
pub spec fn ln_top(top: Int, unit: Int, n: Int) -> Int {
  if n <= 0 { return 0 }
  (ln_top(top, unit, n - 1) * (2 * n - 1) + odd_product(n - 1) * power(top, 2 * n - 1)) * unit
    * unit
}

pub spec fn ln_bottom(unit: Int, n: Int) -> Int {
  claim unit <= 0 or result > 0

  odd_product(n) * power(unit, 2 * n + 1)
}

pub spec fn odd_product(n: Int) -> Int {
  claim result > 0

  if n <= 0 { 1 } else { odd_product(n - 1) * (2 * n - 1) }
}

pub spec fn ln_top_with_rest(top: Int, unit: Int, n: Int) -> Int {
  ln_top(top, unit, n) + 2 * odd_product(n) * power(top, 2 * n + 1)
}

pub proof fn ln_series_is_bounded(top: Int, unit: Int, n: Int) {
  require 0 <= 3 * top <= unit, unit > 0, n >= 0
  claim logarithm.is_between(
    ln_low(top, unit, n),
    fraction.of(unit + top, unit - top),
    ln_high(top, unit, n),
  )

  (low, high) = (ln_low(top, unit, n), ln_high(top, unit, n))
  y = fraction.of(unit + top, unit - top)
  prove every margin: logarithm.Margin { logarithm.is_nearly_between(low, y, high, margin) } by {
    steps = margin.parts
    (end, fine) = (steps * top, steps * unit)
    ln_after_steps(top, fine, n, steps)
    ln_series_scales(top, unit, n, steps)
    error = ln_error(top, fine, steps)
    (fine_low, fine_high) = (ln_low(end, fine, n), ln_high(end, fine, n))
    fraction.sums_keep_order(low, fine_low, fraction.of(1, steps).negated(), error.negated())
    fraction.sums_keep_order(fine_high, high, error, fraction.of(1, steps))
    logarithm.widens(
      fine_low.minus(error),
      fraction.of(fine + end, fine - end),
      fine_high.plus(error),
      low.minus(fraction.of(1, steps)),
      y,
      high.plus(fraction.of(1, steps)),
    )
  }

  logarithm.in_the_limit(low, y, high)
}

pub spec fn ln_low(top: Int, unit: Int, n: Int) -> Fraction {
  require unit > 0

  fraction.of(2 * ln_top(top, unit, n), ln_bottom(unit, n))
}

pub spec fn ln_high(top: Int, unit: Int, n: Int) -> Fraction {
  require unit > 0

  fraction.of(2 * ln_top_with_rest(top, unit, n), ln_bottom(unit, n))
}

spec fn ln_error(step: Int, unit: Int, steps: Int) -> Fraction {
  require unit > 0

  fraction.of(4 * steps * step * step, unit * unit)
}

proof fn ln_series_scales(top: Int, unit: Int, n: Int, factor: Int) {
  require n >= 0
  claim ln_top(factor * top, factor * unit, n) == ln_top(top, unit, n) * power(factor, 2 * n + 1)
  claim ln_top_with_rest(factor * top, factor * unit, n)
    == ln_top_with_rest(top, unit, n) * power(factor, 2 * n + 1)
  claim ln_bottom(factor * unit, n) == ln_bottom(unit, n) * power(factor, 2 * n + 1)

  fraction.power_of_factors(factor, top, 2 * n + 1)
  fraction.power_of_factors(factor, unit, 2 * n + 1)
  if n > 0 {
    ln_series_scales(top, unit, n - 1, factor)
    fraction.power_of_factors(factor, top, 2 * n - 1)
  }
}

proof fn ln_of_zero(unit: Int, n: Int) {
  require n >= 0
  claim ln_top(0, unit, n) == 0 and ln_top_with_rest(0, unit, n) == 0

  if n > 0 { ln_of_zero(unit, n - 1) }
}

proof fn ln_after_steps(step: Int, unit: Int, n: Int, steps: Int) {
  require step >= 0, steps >= 0, 3 * steps * step <= unit, unit > 0, n >= 0
  claim logarithm.is_between(
    ln_low(steps * step, unit, n).minus(ln_error(step, unit, steps)),
    fraction.of(unit + steps * step, unit - steps * step),
    ln_high(steps * step, unit, n).plus(ln_error(step, unit, steps)),
  )

  b = steps * step
  low = ln_low(b, unit, n).minus(ln_error(step, unit, steps))
  high = ln_high(b, unit, n).plus(ln_error(step, unit, steps))
  y = fraction.of(unit + b, unit - b)
  if steps == 0 {
    ln_of_zero(unit, n)
    logarithm.of_one(y, 1)
  } else {
    a = (steps - 1) * step
    ln_after_steps(step, unit, n, steps - 1)
    low_before = ln_low(a, unit, n).minus(ln_error(step, unit, steps - 1))
    high_before = ln_high(a, unit, n).plus(ln_error(step, unit, steps - 1))
    y_before = fraction.of(unit + a, unit - a)
    rise = fraction.of((unit + b) * (unit - a), (unit - b) * (unit + a))
    least = fraction.of(rise.top - rise.bottom, rise.top)
    most = fraction.of(rise.top - rise.bottom, rise.bottom)
    logarithm.near_one(rise)
    logarithm.adds(low_before, y_before, high_before, least, rise, most)
    ln_rises(a, b, unit, n)
    step_is_added(
      2 * ln_top(a, unit, n),
      2 * ln_top(b, unit, n),
      ln_bottom(unit, n),
      4 * step * step,
      unit * unit,
      steps,
      least,
    )
    step_is_added_above(
      2 * ln_top_with_rest(a, unit, n),
      2 * ln_top_with_rest(b, unit, n),
      ln_bottom(unit, n),
      4 * step * step,
      unit * unit,
      steps,
      most,
    )
    prove low.is_at_most(low_before.plus(least))
    logarithm.widens(
      low_before.plus(least),
      y_before.times(rise),
      high_before.plus(most),
      low,
      y,
      high,
    )
  }
}

proof fn step_is_added(
  before: Int,
  after: Int,
  bottom: Int,
  error: Int,
  error_bottom: Int,
  steps: Int,
  rise: Fraction,
) {
  require bottom > 0, error_bottom > 0
  require fraction.of(after - before, bottom)
    .is_at_most(rise.plus(fraction.of(error, error_bottom)))
  claim fraction.of(after, bottom)
    .minus(fraction.of(steps * error, error_bottom))
    .is_at_most(
      fraction.of(before, bottom).minus(fraction.of((steps - 1) * error, error_bottom)).plus(rise)
    )

  mul_monotonic(
    (after - before) * rise.bottom * error_bottom,
    (rise.top * error_bottom + error * rise.bottom) * bottom,
    bottom * error_bottom,
  )
}

proof fn step_is_added_above(
  before: Int,
  after: Int,
  bottom: Int,
  error: Int,
  error_bottom: Int,
  steps: Int,
  rise: Fraction,
) {
  require bottom > 0, error_bottom > 0
  require fraction.of(before - after, bottom)
    .is_at_most(rise.negated().plus(fraction.of(error, error_bottom)))
  claim fraction.of(before, bottom)
    .plus(fraction.of((steps - 1) * error, error_bottom))
    .plus(rise)
    .is_at_most(fraction.of(after, bottom).plus(fraction.of(steps * error, error_bottom)))

  step_is_added(-before, -after, bottom, error, error_bottom, steps, rise.negated())
}

// From a to b, the series rises by what the logarithm does, but for the error of one step.
proof fn ln_rises(a: Int, b: Int, unit: Int, n: Int) {
  require 0 <= a <= b, 3 * b <= unit, unit > 0, n >= 0
  claim fraction.of(2 * ln_top(b, unit, n) - 2 * ln_top(a, unit, n), ln_bottom(unit, n)).is_at_most(
    fraction.of(2 * unit * (b - a), (unit + b) * (unit - a)).plus(ln_error(b - a, unit, 1))
  )
  claim fraction.of(
    2 * ln_top_with_rest(a, unit, n) - 2 * ln_top_with_rest(b, unit, n),
    ln_bottom(unit, n),
  )
    .is_at_most(
      fraction.of(-2 * unit * (b - a), (unit - b) * (unit + a)).plus(ln_error(b - a, unit, 1))
    )

  ln_slopes(a, b, unit, n)
  errors_cover_the_step(a, b, unit)
  error = ln_error(b - a, unit, 1)
  fraction.order_chains(
    fraction.of(2 * ln_top(b, unit, n) - 2 * ln_top(a, unit, n), ln_bottom(unit, n)),
    fraction.of(2 * unit * (b - a), (unit + b) * (unit - b)),
    fraction.of(2 * unit * (b - a), (unit + b) * (unit - a)).plus(error),
  )
  fraction.order_chains(
    fraction.of(
      2 * ln_top_with_rest(a, unit, n) - 2 * ln_top_with_rest(b, unit, n),
      ln_bottom(unit, n),
    ),
    fraction.of(-2 * unit * (b - a), (unit + a) * (unit - a)),
    fraction.of(-2 * unit * (b - a), (unit - b) * (unit + a)).plus(error),
  )
}

proof fn errors_cover_the_step(a: Int, b: Int, unit: Int) {
  require 0 <= a <= b, 3 * b <= unit, unit > 0
  claim fraction.of(2 * unit * (b - a), (unit + b) * (unit - b)).is_at_most(
    fraction.of(2 * unit * (b - a), (unit + b) * (unit - a)).plus(ln_error(b - a, unit, 1))
  )
  claim fraction.of(-2 * unit * (b - a), (unit + a) * (unit - a)).is_at_most(
    fraction.of(-2 * unit * (b - a), (unit - b) * (unit + a)).plus(ln_error(b - a, unit, 1))
  )

  three_factors(a, b, unit)
  mul_monotonic(
    unit * unit * unit,
    2 * (unit + b) * (unit - b) * (unit - a),
    (b - a) * (b - a) * (unit + b),
  )
  mul_monotonic(
    unit * unit * unit,
    2 * (unit + a) * (unit - a) * (unit - b),
    (b - a) * (b - a) * (unit + a),
  )
}

proof fn three_factors(a: Int, b: Int, unit: Int) {
  require 0 <= 3 * a <= unit, 0 <= 3 * b <= unit
  claim unit * unit * unit <= 2 * (unit + b) * (unit - b) * (unit - a)
}

// The series' slope is at most 1 / (1 - z^2), and with its rest it's at least that.
proof fn ln_slopes(a: Int, b: Int, unit: Int, n: Int) {
  require 0 <= a <= b, 3 * b <= unit, unit > 0, n >= 0
  claim (ln_top(b, unit, n) - ln_top(a, unit, n)) * (unit + b) * (unit - b)
    <= (b - a) * unit * ln_bottom(unit, n)
  claim (ln_top_with_rest(b, unit, n) - ln_top_with_rest(a, unit, n)) * (unit + a) * (unit - a)
    >= (b - a) * unit * ln_bottom(unit, n)

  ln_is_above_tangent(a, b, unit, n)
  ln_is_above_tangent(b, a, unit, n)
  prove power(unit, 2 * n + 1) == unit * power(unit, 2 * n)
  big.power_is_nonnegative(a, 2 * n)
  mul_nonnegative((b - a) * power(b, 2 * n), odd_product(n) * unit * unit)
  fraction.power_slopes(a, b, 2 * n + 1)
  gain = (b - a) * power(a, 2 * n)
  product_grows(3 * a, 3 * a, unit, unit)
  mul_monotonic(
    gain * unit * unit,
    (power(b, 2 * n + 1) - power(a, 2 * n + 1)) * 2 * (unit + a) * (unit - a),
    odd_product(n),
  )
}

proof fn ln_is_above_tangent(a: Int, b: Int, unit: Int, n: Int) {
  require 0 <= a < unit, b >= 0, n >= 0
  claim is_above_tangent(
    a,
    b - a,
    unit,
    odd_product(n),
    power(unit, 2 * n) - power(a, 2 * n),
    ln_top(b, unit, n) - ln_top(a, unit, n),
  )

  if n > 0 {
    ln_is_above_tangent(a, b, unit, n - 1)
    fraction.power_slopes(a, b, 2 * n - 1)
    two_more_factors(unit, 2 * n - 2)
    rise = ln_top(b, unit, n - 1) - ln_top(a, unit, n - 1)
    term_rise = power(b, 2 * n - 1) - power(a, 2 * n - 1)
    tangent_gains_a_term(
      a,
      b - a,
      unit,
      2 * n - 1,
      odd_product(n - 1),
      power(unit, 2 * n - 2),
      power(a, 2 * n - 2),
      rise,
      term_rise,
    )
  }
}

spec fn is_above_tangent(a: Int, run: Int, unit: Int, odds: Int, powers: Int, rise: Int) -> Bool {
  opaque

  run * odds * unit * unit * powers <= rise * (unit + a) * (unit - a)
}

proof fn tangent_gains_a_term(
  a: Int,
  run: Int,
  unit: Int,
  odd: Int,
  odds: Int,
  unit_power: Int,
  a_power: Int,
  rise: Int,
  term_rise: Int,
) {
  require 0 <= a < unit, odd > 0, odds > 0, odd * run * a_power <= term_rise
  require is_above_tangent(a, run, unit, odds, unit_power - a_power, rise)
  claim is_above_tangent(
    a,
    run,
    unit,
    odds * odd,
    unit_power * (unit * unit) - a_power * (a * a),
    (rise * odd + odds * term_rise) * unit * unit,
  )

  mul_monotonic(
    run * odds * unit * unit * (unit_power - a_power),
    rise * (unit + a) * (unit - a),
    odd * unit * unit,
  )
  mul_monotonic(odd * run * a_power, term_rise, odds * unit * unit * ((unit + a) * (unit - a)))
}

spec fn is_ln_so_far(top: Int, unit: Int, sum: Bounds, odd_power: Bounds, n: Int) -> Bool {
  n >= 0
    and sum.holds(ln_top(top, unit, n), ln_bottom(unit, n))
    and odd_power.holds(power(top, 2 * n + 1), power(unit, 2 * n + 1))
}

pub proof fn next_odd_power(
  top: Int,
  unit: Int,
  n: Int,
  z: Bounds,
  square: Bounds,
  before: Bounds,
  after: Bounds,
) {
  require n >= 0, z.holds(top, unit), before.holds(power(top, 2 * n + 1), power(unit, 2 * n + 1))
  require fixed.is_product(square, z, z), fixed.is_product(after, before, square)
  claim after.holds(power(top, 2 * n + 3), power(unit, 2 * n + 3))

  exact = fraction.of(top, unit)
  fixed.product_is_held(square, z, z, exact, exact)
}

proof fn two_more_factors(a: Int, n: Int) {
  require n >= 0
  claim power(a, n + 2) == power(a, n) * (a * a)
}

proof fn doublings_cancel(total: Bounds, top: Int, bottom: Int, n: Int) {
  require bottom > 0,
    total.holds_ln(fraction.whole(2).to_the(n).times(fraction.of(top, bottom * power(2, n))))
  claim total.holds_ln(fraction.of(top, bottom))

  fraction.power_of_one(n)
  fixed.equal_logarithm_is_held(
    total,
    fraction.whole(2).to_the(n).times(fraction.of(top, bottom * power(2, n))),
    fraction.of(top, bottom),
  )
}

proof fn ln_term_is_added(
  top: Int,
  unit: Int,
  n: Int,
  before: Bounds,
  odd_power: Bounds,
  term: Bounds,
  after: Bounds,
) {
  require unit > 0, is_ln_so_far(top, unit, before, odd_power, n), fixed.is_sum(after, before, term)
  require term.bits == odd_power.bits,
    term.low.value() * (2 * n + 1) <= odd_power.low.value(),
    odd_power.high.value() <= term.high.value() * (2 * n + 1)
  claim after.holds(ln_top(top, unit, n + 1), ln_bottom(unit, n + 1))

  bottom = ln_bottom(unit, n + 1)
  prove power(unit, 2 * n + 3) == power(unit, 2 * n + 1) * unit * unit
  prove bottom == odd_product(n) * (2 * n + 1) * power(unit, 2 * n + 1) * unit * unit
  earlier = ln_top(top, unit, n) * (2 * n + 1) * unit * unit
  added = odd_product(n) * power(top, 2 * n + 1) * unit * unit
  fixed.equal_is_held(
    term,
    power(top, 2 * n + 1),
    power(unit, 2 * n + 1) * (2 * n + 1),
    added,
    bottom,
  )
  fixed.sum_is_held(after, before, term, earlier, added, bottom)
}

proof fn ln_rest_is_bounded(
  top: Int,
  unit: Int,
  sum: Bounds,
  odd_power: Bounds,
  n: Int,
  total: Bounds,
  y: Fraction,
) {
  require 0 <= 3 * top <= unit, unit > 0, is_ln_so_far(top, unit, sum, odd_power, n)
  require y.equals(fraction.of(unit + top, unit - top)),
    total.bits == sum.bits,
    odd_power.bits == sum.bits
  require total.low.value() == 2 * sum.low.value(),
    total.high.value() == 2 * (sum.high.value() + 2 * odd_power.high.value())
  claim total.holds_ln(y)

  ln_series_is_bounded(top, unit, n)
  one = power(2, sum.bits)
  mul_monotonic(
    power(top, 2 * n + 1) * one,
    odd_power.high.value() * power(unit, 2 * n + 1),
    odd_product(n),
  )
  logarithm.widens(
    ln_low(top, unit, n),
    fraction.of(unit + top, unit - top),
    ln_high(top, unit, n),
    total.lower(),
    y,
    total.upper(),
  )
}
