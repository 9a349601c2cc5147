// Why Stirling's series, with the next term for its rest, bounds the logarithm of a falling
// product.
//
// As in Robbins's proof (1955), c(x) - c(x + 1) is (x + 1/2) ln(1 + 1/x) - 1. Four terms of c fall
// by less than that from x to x + 1, and five by more, and both falls add up along the product.
// Here x is top / unit, and the logarithms are multiplied by 2 unit to make their exponents whole.
import big { power }
import ./fraction { Fraction, whole }
import ./logarithm
import ./series

// The product of first - k unit, for k in 0..count. It's 0 once the factors run out.
pub spec fn falling(first: Int, unit: Int, count: Int) -> Int {
  claim result >= 0

  if count <= 0 {
    1
  } else {
    falling(first, unit, count - 1) * max(first - (count - 1) * unit, 0)
  }
}

// Four terms of c(x), and the fifth too if `rest` is 1.
pub spec fn correction(x: Int, unit: Int, rest: Int) -> Fraction {
  opaque

  require x > 0

  fraction.of(unit * correction_top(x, unit * unit, rest), 166_320 * ninth_power(x))
}

pub spec fn correction_top(x: Int, v: Int, rest: Int) -> Int {
  s = x * x
  (((13_860 * s - 462 * v) * s + 132 * v * v) * s - 99 * v * v * v) * s + 140 * rest * v * v * v * v
}

pub spec fn ninth_power(x: Int) -> Int { x * x * x * x * x * x * x * x * x }

spec fn sixth_power(x: Int) -> Int { x * x * x * x * x * x }

// c(x) - c(x + 1) is v × this / (166,320 p^9), for p / v = x (x + 1).
spec fn fall_top(p: Int, v: Int, rest: Int) -> Int {
  third = 3 * p + v
  fifth = 5 * p * p + 5 * p * v + v * v
  seventh = 7 * p * p * p + 14 * p * p * v + 7 * p * v * v + v * v * v
  ninth =
    9 * p * p * p * p + 30 * p * p * p * v + 27 * p * p * v * v + 9 * p * v * v * v + v * v * v * v
  s = p * p
  (((13_860 * s - 462 * v * third) * s + 132 * v * v * fifth) * s - 99 * v * v * v * seventh) * s
    + 140 * rest * v * v * v * v * ninth
}

// z^2 / 3 + z^4 / 5 + … + z^10 / 11 + 2 rest z^12 is v × this / (3,465 w^6), for z^2 = v / w.
spec fn series_top(w: Int, v: Int, rest: Int) -> Int {
  five_terms =
    ((((1155 * w + 693 * v) * w + 495 * v * v) * w + 385 * v * v * v) * w + 315 * v * v * v * v) * w
  five_terms + 6930 * rest * v * v * v * v * v
}

// 1 / x^n is this over x^9.
pub spec fn term(x: Int, unit: Int, n: Int) -> Int { power(unit, n) * power(x, 9 - n) }

pub proof fn correction_by_terms(x: Int, unit: Int) {
  require 0 < unit <= x
  claim correction(x, unit, 0).bottom == 166_320 * power(x, 9)
    and correction(x, unit, 1).bottom == 166_320 * power(x, 9)
  claim correction(x, unit, 0).top
    == 13_860 * term(x, unit, 1)
      - 462 * term(x, unit, 3)
      + 132 * term(x, unit, 5)
      - 99 * term(x, unit, 7)
  claim correction(x, unit, 1).top == correction(x, unit, 0).top + 140 * term(x, unit, 9)
  claim correction(x, unit, 0).top >= 0 and term(x, unit, 9) >= 0

  (s, v) = (x * x, unit * unit)
  prove power(x, 2) == s
    and power(x, 4) == s * s
    and power(x, 6) == s * s * s
    and power(x, 8) == s * s * s * s
    and power(x, 9) == ninth_power(x)
  prove power(unit, 3) == unit * v
    and power(unit, 5) == unit * v * v
    and power(unit, 7) == unit * v * v * v
    and power(unit, 9) == unit * v * v * v * v
  terms_shrink(x, unit, 1)
  terms_shrink(x, unit, 5)
}

proof fn terms_shrink(x: Int, unit: Int, n: Int) {
  require 0 < unit <= x, 0 <= n <= 7
  claim 0 <= term(x, unit, n + 2) <= term(x, unit, n)

  prove power(unit, n + 2) == power(unit, n) * unit * unit
    and power(x, 9 - n) == power(x, 7 - n) * x * x
}

proof fn ninth_powers_multiply(a: Int, b: Int) {
  claim ninth_power(a) * ninth_power(b) == ninth_power(a * b)
}

proof fn corrections_differ_by_fall(x: Int, unit: Int, rest: Int) {
  claim correction_top(x, unit * unit, rest) * ninth_power(x + unit)
      - correction_top(x + unit, unit * unit, rest) * ninth_power(x)
    == unit * fall_top(x * (x + unit), unit * unit, rest)
}

// Multiplied out, the difference has no negative coefficient.
proof fn four_terms_fall_less(p: Int, v: Int) {
  require p > 0, v > 0
  claim fall_top(p, v, 0) * sixth_power(4 * p + v)
    <= 48 * series_top(4 * p + v, v, 0) * ninth_power(p)
}

// Nor has this one.
proof fn five_terms_fall_more(p: Int, v: Int) {
  require p > 0, v > 0
  claim fall_top(p, v, 1) * sixth_power(4 * p + v)
    >= 48 * series_top(4 * p + v, v, 1) * ninth_power(p)
}

pub proof fn powers_are_positive(x: Int) {
  require x > 0
  claim sixth_power(x) > 0 and ninth_power(x) > 0
}

proof fn series_is_written_out(top: Int, unit: Int) {
  claim series.ln_bottom(unit, 6) == 10_395 * unit * sixth_power(unit * unit)
  claim series.ln_top(top, unit, 6)
    == 3 * top
      * (top * top * series_top(unit * unit, top * top, 0) + 3465 * sixth_power(unit * unit))
  claim series.ln_top_with_rest(top, unit, 6)
    == 3 * top
      * (top * top * series_top(unit * unit, top * top, 1) + 3465 * sixth_power(unit * unit))

  (v, w) = (top * top, unit * unit)
  in_squares(top, unit, 6)
  in_squares(unit, unit, 6)
  six_terms(w, v)
}

// The series' top, without its factor of z, in terms of the squares.
spec fn even_top(w: Int, v: Int, n: Int) -> Int {
  if n <= 0 { return 0 }
  (even_top(w, v, n - 1) * (2 * n - 1) + series.odd_product(n - 1) * power(v, n - 1)) * w
}

proof fn in_squares(top: Int, unit: Int, n: Int) {
  require n >= 0
  claim power(top, 2 * n + 1) == top * power(top * top, n)
  claim series.ln_top(top, unit, n) == top * even_top(unit * unit, top * top, n)

  if n > 0 { in_squares(top, unit, n - 1) }
}

proof fn six_terms(w: Int, v: Int) {
  claim series.odd_product(6) == 10_395 and power(w, 6) == sixth_power(w)
  claim even_top(w, v, 6) == 3 * (v * series_top(w, v, 0) + 3465 * sixth_power(w))
  claim v * series_top(w, v, 1) == v * series_top(w, v, 0) + 6930 * power(v, 6)

  prove power(v, 1) == v and power(v, 2) == v * v and power(v, 3) == v * v * v
  prove even_top(w, v, 2) == (3 * w + v) * w
}

// 2 unit (count + c(x) - c(x + count)).
spec fn drop(x: Int, unit: Int, count: Int, rest: Int) -> Fraction {
  require x > 0, unit > 0, count >= 0

  scaled_drop(correction(x, unit, rest), correction(x + count * unit, unit, rest), unit, count)
}

spec fn scaled_drop(from: Fraction, to: Fraction, unit: Int, count: Int) -> Fraction {
  bottom = from.bottom * to.bottom
  fraction.of(2 * unit * (count * bottom + from.top * to.bottom - to.top * from.bottom), bottom)
}

// (2 x + 1) ln(1 + 1/x) lies between the two drops from x to x + 1.
proof fn one_factor(x: Int, unit: Int) {
  require 0 < unit <= x
  claim logarithm.is_between(
    drop(x, unit, 1, 0),
    fraction.of(x + unit, x).to_the(2 * x + unit),
    drop(x, unit, 1, 1),
  )

  odd = 2 * x + unit
  (low, high) = (series.ln_low(unit, odd, 6), series.ln_high(unit, odd, 6))
  series.ln_series_is_bounded(unit, odd, 6)
  logarithm.widens(
    low,
    fraction.of(odd + unit, odd - unit),
    high,
    low,
    fraction.of(x + unit, x),
    high,
  )
  logarithm.multiplies(low, fraction.of(x + unit, x), high, odd)
  drops_bracket_the_series(x, unit)
  y = fraction.of(x + unit, x).to_the(odd)
  logarithm.widens(
    low.times(whole(odd)),
    y,
    high.times(whole(odd)),
    drop(x, unit, 1, 0),
    y,
    drop(x, unit, 1, 1),
  )
}

proof fn drops_bracket_the_series(x: Int, unit: Int) {
  require x > 0, unit > 0
  claim drop(x, unit, 1, 0)
    .is_at_most(series.ln_low(unit, 2 * x + unit, 6).times(whole(2 * x + unit)))
  claim series.ln_high(unit, 2 * x + unit, 6)
    .times(whole(2 * x + unit))
    .is_at_most(drop(x, unit, 1, 1))

  (odd, p, v) = (2 * x + unit, x * (x + unit), unit * unit)
  four_terms_fall_less(p, v)
  five_terms_fall_more(p, v)
  drop_is_fall(x, unit, 0)
  drop_is_fall(x, unit, 1)
  series_is_written_out(unit, odd)
  powers_are_positive(odd * odd)
  compare_tops(
    drop(x, unit, 1, 0),
    series.ln_low(unit, odd, 6),
    unit,
    odd,
    fall_top(p, v, 0),
    ninth_power(p),
    series_top(odd * odd, v, 0),
    sixth_power(odd * odd),
  )
  compare_tops(
    drop(x, unit, 1, 1),
    series.ln_high(unit, odd, 6),
    unit,
    odd,
    fall_top(p, v, 1),
    ninth_power(p),
    series_top(odd * odd, v, 1),
    sixth_power(odd * odd),
  )
}

// 2 unit (1 + unit^2 top / bottom).
spec fn one_and(unit: Int, top: Int, bottom: Int) -> Fraction {
  require bottom > 0

  fraction.of(2 * unit * (bottom + unit * unit * top), bottom)
}

proof fn drop_is_fall(x: Int, unit: Int, rest: Int) {
  require x > 0, unit > 0
  claim ninth_power(x * (x + unit)) > 0
    and drop(x, unit, 1, rest).equals(
      one_and(
        unit,
        fall_top(x * (x + unit), unit * unit, rest),
        166_320 * ninth_power(x * (x + unit)),
      )
    )

  corrections_differ_by_fall(x, unit, rest)
  ninth_powers_multiply(x, x + unit)
  powers_are_positive(x + unit)
  powers_are_positive(x * (x + unit))
  tops_subtract(
    unit,
    correction_top(x, unit * unit, rest),
    ninth_power(x),
    correction_top(x + unit, unit * unit, rest),
    ninth_power(x + unit),
    fall_top(x * (x + unit), unit * unit, rest),
    ninth_power(x * (x + unit)),
  )
}

proof fn tops_subtract(
  unit: Int,
  a: Int,
  a_bottom: Int,
  b: Int,
  b_bottom: Int,
  fall: Int,
  bottom: Int,
) {
  require a_bottom > 0,
    b_bottom > 0,
    bottom == a_bottom * b_bottom,
    a * b_bottom - b * a_bottom == unit * fall
  claim scaled_drop(
    fraction.of(unit * a, 166_320 * a_bottom),
    fraction.of(unit * b, 166_320 * b_bottom),
    unit,
    1,
  ).equals(one_and(unit, fall, 166_320 * bottom))
}

proof fn compare_tops(
  dropped: Fraction,
  sum: Fraction,
  unit: Int,
  odd: Int,
  fall: Int,
  ninth: Int,
  terms: Int,
  sixth: Int,
) {
  require unit > 0,
    odd > 0,
    ninth > 0,
    sixth > 0,
    dropped.equals(one_and(unit, fall, 166_320 * ninth))
  require sum.top == 6 * unit * (unit * unit * terms + 3465 * sixth),
    sum.bottom == 10_395 * odd * sixth
  claim if fall * sixth <= 48 * terms * ninth { dropped.is_at_most(sum.times(whole(odd))) }
  claim if fall * sixth >= 48 * terms * ninth { sum.times(whole(odd)).is_at_most(dropped) }

  (left, right) = (one_and(unit, fall, 166_320 * ninth), one_and(unit, terms, 3465 * sixth))
  if fall * sixth <= 48 * terms * ninth { fraction.order_chains(dropped, left, right) }

  if fall * sixth >= 48 * terms * ninth { fraction.order_chains(right, left, dropped) }
}

// The product of the factors (1 + 1/x)^(2 x + 1), from b = a - count up to a, in closed form.
pub spec fn telescoped(a: Int, unit: Int, count: Int) -> Fraction {
  require unit > 0, count >= 0, a - count * unit > 0

  b = a - count * unit
  fraction.of(a, b).to_the(2 * b + unit).times(spread(a, unit, count).to_the(2 * unit))
}

// a^count over the falling product from a.
pub spec fn spread(a: Int, unit: Int, count: Int) -> Fraction {
  fraction.of(power(a, count), max(falling(a, unit, count), 1))
}

pub proof fn factors_are_positive(first: Int, unit: Int, count: Int) {
  require unit > 0
  claim (falling(first, unit, count) > 0) == (count <= 0 or first > (count - 1) * unit)

  if count > 0 { factors_are_positive(first, unit, count - 1) }
}

proof fn all_factors(a: Int, unit: Int, count: Int) {
  require unit > 0, count >= 0, a - count * unit >= unit
  claim logarithm.is_between(
    drop(a - count * unit, unit, count, 0),
    telescoped(a, unit, count),
    drop(a - count * unit, unit, count, 1),
  )

  b = a - count * unit
  (low, y, high) = (drop(b, unit, count, 0), telescoped(a, unit, count), drop(b, unit, count, 1))
  if count == 0 {
    logarithm.of_one(y, 1)
    logarithm.widens(whole(0), y, whole(0), low, y, high)
  } else {
    all_factors(a, unit, count - 1)
    one_factor(b, unit)
    (later_low, later, later_high) = (
      drop(b + unit, unit, count - 1, 0),
      telescoped(a, unit, count - 1),
      drop(b + unit, unit, count - 1, 1),
    )
    factor = fraction.of(b + unit, b).to_the(2 * b + unit)
    logarithm.adds(drop(b, unit, 1, 0), factor, drop(b, unit, 1, 1), later_low, later, later_high)
    drops_add(
      correction(b, unit, 0),
      correction(b + unit, unit, 0),
      correction(a, unit, 0),
      unit,
      count,
    )
    drops_add(
      correction(b, unit, 1),
      correction(b + unit, unit, 1),
      correction(a, unit, 1),
      unit,
      count,
    )
    factor_telescopes(a, unit, count)
    logarithm.widens(
      drop(b, unit, 1, 0).plus(later_low),
      factor.times(later),
      drop(b, unit, 1, 1).plus(later_high),
      low,
      y,
      high,
    )
  }
}

proof fn drops_add(first: Fraction, second: Fraction, last: Fraction, unit: Int, count: Int) {
  claim scaled_drop(first, second, unit, 1)
    .plus(scaled_drop(second, last, unit, count - 1))
    .equals(scaled_drop(first, last, unit, count))

  sum = scaled_drop(first, second, unit, 1).plus(scaled_drop(second, last, unit, count - 1))
  both = scaled_drop(first, last, unit, count)
  prove sum.top == both.top * (second.bottom * second.bottom)
  prove sum.bottom == both.bottom * (second.bottom * second.bottom)
}

proof fn factor_telescopes(a: Int, unit: Int, count: Int) {
  require unit > 0, count > 0, a - count * unit > 0
  claim fraction.of(a - (count - 1) * unit, a - count * unit)
    .to_the(2 * (a - count * unit) + unit)
    .times(telescoped(a, unit, count - 1))
    .equals(telescoped(a, unit, count))

  b = a - count * unit
  factors_are_positive(a, unit, count)
  factors_are_positive(a, unit, count - 1)
  prove falling(a, unit, count) == falling(a, unit, count - 1) * (b + unit)
  big.exponents_add(a, 2 * b + unit, 2 * unit)
  big.exponents_add(b + unit, 2 * b + unit, 2 * unit)
  fraction.power_of_factors(a, power(a, count - 1), 2 * unit)
  fraction.power_of_factors(falling(a, unit, count - 1), b + unit, 2 * unit)
}

// Stirling's formula, given bounds in units of 1 / unit on c(b) - c(a) and on (b + 1/2) ln(a / b).
pub proof fn spread_is_bounded(
  a: Int,
  unit: Int,
  count: Int,
  fall_low: Int,
  fall_high: Int,
  ln_low: Int,
  ln_high: Int,
) {
  require unit > 0, count >= 0, a - count * unit >= unit
  require fraction.of(fall_low, unit)
    .is_at_most(correction(a - count * unit, unit, 0).minus(correction(a, unit, 0)))
  require correction(a - count * unit, unit, 1)
    .minus(correction(a, unit, 1))
    .is_at_most(fraction.of(fall_high, unit))
  require logarithm.is_between(
    whole(2 * ln_low),
    fraction.of(a, a - count * unit).to_the(2 * (a - count * unit) + unit),
    whole(2 * ln_high),
  )
  claim logarithm.is_between(
    fraction.of(count * unit + fall_low - ln_high, unit),
    spread(a, unit, count),
    fraction.of(count * unit + fall_high - ln_low, unit),
  )

  b = a - count * unit
  (y, ratio) = (telescoped(a, unit, count), fraction.of(a, b).to_the(2 * b + unit))
  (low, high) = (whole(2 * (count * unit + fall_low)), whole(2 * (count * unit + fall_high)))
  all_factors(a, unit, count)
  drop_is_bounded(correction(b, unit, 0), correction(a, unit, 0), unit, count, fall_low)
  drop_is_bounded(correction(b, unit, 1), correction(a, unit, 1), unit, count, fall_high)
  logarithm.widens(drop(b, unit, count, 0), y, drop(b, unit, count, 1), low, y, high)
  logarithm.negates(whole(2 * ln_low), ratio, whole(2 * ln_high))
  logarithm.adds(low, y, high, whole(-2 * ln_high), ratio.inverse(), whole(-2 * ln_low))
  (least, most) = (
    fraction.of(count * unit + fall_low - ln_high, unit),
    fraction.of(count * unit + fall_high - ln_low, unit),
  )
  logarithm.widens(
    low.plus(whole(-2 * ln_high)),
    y.times(ratio.inverse()),
    high.plus(whole(-2 * ln_low)),
    least.times(whole(2 * unit)),
    spread(a, unit, count).to_the(2 * unit),
    most.times(whole(2 * unit)),
  )
  logarithm.divides(least, spread(a, unit, count), most, 2 * unit)
}

proof fn drop_is_bounded(from: Fraction, to: Fraction, unit: Int, count: Int, fall: Int) {
  require unit > 0
  claim whole(2 * (count * unit + fall)).is_at_most(scaled_drop(from, to, unit, count))
    == fraction.of(fall, unit).is_at_most(from.minus(to))
  claim scaled_drop(from, to, unit, count).is_at_most(whole(2 * (count * unit + fall)))
    == from.minus(to).is_at_most(fraction.of(fall, unit))
}
