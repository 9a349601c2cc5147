// Why the fixed-point steps in factorial.stet bound the terms of Stirling's formula.
part of factorial

proof fn both_parts_are_held(
  total: Bounds,
  size: Int,
  first: Int,
  unit: Int,
  count: Int,
  left: Int,
  product: Int,
) {
  require 0 <= left <= count, product > 0, falling(first, unit, count) > 0
  require product * falling(first, unit, left) == falling(first, unit, count)
  require total.holds_ln(
    fraction.of(power(size, count - left), product).times(over_falling(size, first, unit, left))
  )
  claim total.holds_ln(over_falling(size, first, unit, count))

  big.exponents_add(size, count - left, left)
  prove falling(first, unit, left) > 0
}

spec fn holds_correction(bounds: Bounds, x: Int) -> Bool {
  x > 0 and every rest in 0..2 {
    bounds.lower().is_at_most(stirling.correction(x, power(2, bounds.bits), rest))
      and stirling.correction(x, power(2, bounds.bits), rest).is_at_most(bounds.upper())
  }
}

spec fn holds_power(bounds: Bounds, x: Int, unit: Int, n: Int) -> Bool {
  bounds.holds(power(unit, n), power(x, n))
}

proof fn powers_are_held(
  x: Int,
  first: Bounds,
  square: Bounds,
  third: Bounds,
  fifth: Bounds,
  seventh: Bounds,
  ninth: Bounds,
) {
  require first.holds(power(2, first.bits), x), fixed.is_product(square, first, first)
  require fixed.is_product(third, first, square), fixed.is_product(fifth, third, square)
  require fixed.is_product(seventh, fifth, square), fixed.is_product(ninth, seventh, square)
  claim holds_power(third, x, power(2, first.bits), 3)
    and holds_power(fifth, x, power(2, first.bits), 5)
  claim holds_power(seventh, x, power(2, first.bits), 7)
    and holds_power(ninth, x, power(2, first.bits), 9)

  unit = power(2, first.bits)
  series.next_odd_power(unit, x, 0, first, square, first, third)
  series.next_odd_power(unit, x, 1, first, square, third, fifth)
  series.next_odd_power(unit, x, 2, first, square, fifth, seventh)
  series.next_odd_power(unit, x, 3, first, square, seventh, ninth)
}

proof fn terms_are_held(
  x: Int,
  first: Bounds,
  third: Bounds,
  fifth: Bounds,
  seventh: Bounds,
  ninth: Bounds,
  total: Bounds,
) {
  require x >= power(2, total.bits),
    first.bits == total.bits,
    third.bits == total.bits,
    fifth.bits == total.bits,
    seventh.bits == total.bits,
    ninth.bits == total.bits
  require holds_power(first, x, power(2, total.bits), 1),
    holds_power(third, x, power(2, total.bits), 3),
    holds_power(fifth, x, power(2, total.bits), 5)
  require holds_power(seventh, x, power(2, total.bits), 7),
    holds_power(ninth, x, power(2, total.bits), 9)
  require total.low.value() == 0
    or 166_320 * total.low.value()
      <= 13_860 * first.low.value()
        - 462 * third.high.value()
        + 132 * fifth.low.value()
        - 99 * seventh.high.value()
  require 166_320 * total.high.value()
    >= 13_860 * first.high.value()
      - 462 * third.low.value()
      + 132 * fifth.high.value()
      - 99 * seventh.low.value()
      + 140 * ninth.high.value()
  claim holds_correction(total, x)

  unit = power(2, total.bits)
  over_ninth_power(first, x, unit, 1)
  over_ninth_power(third, x, unit, 3)
  over_ninth_power(fifth, x, unit, 5)
  over_ninth_power(seventh, x, unit, 7)
  over_ninth_power(ninth, x, unit, 9)
  stirling.correction_by_terms(x, unit)
  bottom = power(x, 9)
  mul_monotonic(
    13_860 * first.high.value()
      - 462 * third.low.value()
      + 132 * fifth.high.value()
      - 99 * seventh.low.value()
      + 140 * ninth.high.value(),
    166_320 * total.high.value(),
    bottom,
  )
  if total.low.value() > 0 {
    mul_monotonic(
      166_320 * total.low.value(),
      13_860 * first.low.value()
        - 462 * third.high.value()
        + 132 * fifth.low.value()
        - 99 * seventh.high.value(),
      bottom,
    )
  }

  (four, five) = (stirling.correction(x, unit, 0), stirling.correction(x, unit, 1))
  prove total.lower().is_at_most(four) and five.is_at_most(total.upper()) and four.is_at_most(five)
}

proof fn over_ninth_power(bounds: Bounds, x: Int, unit: Int, n: Int) {
  require x > 0, 0 <= n <= 9, holds_power(bounds, x, unit, n)
  claim bounds.holds(stirling.term(x, unit, n), power(x, 9))

  big.exponents_add(x, n, 9 - n)
  fixed.equal_is_held(bounds, power(unit, n), power(x, n), stirling.term(x, unit, n), power(x, 9))
}

// Whether the bounds hold (b + 1/2) ln(a / b), said without a fraction in the exponent.
spec fn holds_half_weight(bounds: Bounds, a: Int, b: Int) -> Bool {
  b > 0
    and logarithm.is_between(
      fraction.whole(2 * bounds.low.value()),
      fraction.of(a, b).to_the(2 * b + power(2, bounds.bits)),
      fraction.whole(2 * bounds.high.value()),
    )
}

proof fn half_weight_is_held(a: Int, b: Int, weight: Bounds, ln: Bounds, product: Bounds) {
  require b > 0,
    weight.bits == product.bits,
    ln.bits == product.bits,
    ln.holds_ln(fraction.of(a, b))
  require weight.holds(2 * b + power(2, product.bits), 2 * power(2, product.bits))
  require product.low.value() * power(2, product.bits) <= weight.low.value() * ln.low.value()
  require weight.high.value() * ln.high.value() <= product.high.value() * power(2, product.bits)
  claim holds_half_weight(product, a, b)

  odd = 2 * b + power(2, product.bits)
  mul_monotonic(2 * weight.low.value(), odd, ln.low.value())
  mul_monotonic(odd, 2 * weight.high.value(), ln.high.value())
  logarithm.multiplies(ln.lower(), fraction.of(a, b), ln.upper(), odd)
  y = fraction.of(a, b).to_the(odd)
  logarithm.widens(
    ln.lower().times(fraction.whole(odd)),
    y,
    ln.upper().times(fraction.whole(odd)),
    fraction.whole(2 * product.low.value()),
    y,
    fraction.whole(2 * product.high.value()),
  )
}

proof fn formula_is_held(
  size: Int,
  a: Int,
  n: Int,
  scaled: Bounds,
  subtracted: Bounds,
  at_b: Bounds,
  at_a: Bounds,
  total: Bounds,
) {
  require n >= 0, (n + 1) * power(2, total.bits) <= a <= size
  require scaled.bits == total.bits,
    subtracted.bits == total.bits,
    at_b.bits == total.bits,
    at_a.bits == total.bits
  require scaled.holds_ln(fraction.of(size, a).to_the(n)),
    holds_half_weight(subtracted, a, a - n * power(2, total.bits))
  require holds_correction(at_b, a - n * power(2, total.bits)), holds_correction(at_a, a)
  require total.low.value() <= max(
    scaled.low.value()
      + n * power(2, total.bits)
      + at_b.low.value()
      - subtracted.high.value()
      - at_a.high.value(),
    0,
  )
  require total.high.value()
    >= scaled.high.value()
      + n * power(2, total.bits)
      + at_b.high.value()
      - subtracted.low.value()
      - at_a.low.value()
  claim total.holds_ln(over_falling(size, a, power(2, total.bits), n))

  unit = power(2, total.bits)
  b = a - n * unit
  (fall_low, fall_high) =
    (at_b.low.value() - at_a.high.value(), at_b.high.value() - at_a.low.value())
  fraction.difference_is_bounded(
    at_b.low.value(),
    stirling.correction(b, unit, 0),
    at_a.high.value(),
    stirling.correction(a, unit, 0),
    unit,
  )
  fraction.difference_is_bounded(
    at_a.low.value(),
    stirling.correction(a, unit, 1),
    at_b.high.value(),
    stirling.correction(b, unit, 1),
    unit,
  )
  stirling.spread_is_bounded(
    a,
    unit,
    n,
    fall_low,
    fall_high,
    subtracted.low.value(),
    subtracted.high.value(),
  )
  (low, high) =
    (n * unit + fall_low - subtracted.high.value(), n * unit + fall_high - subtracted.low.value())
  logarithm.adds_in_units(
    scaled.low.value(),
    fraction.of(size, a).to_the(n),
    scaled.high.value(),
    low,
    stirling.spread(a, unit, n),
    high,
    unit,
  )
  y = over_falling(size, a, unit, n)
  falling_is_at_most_power(size, a, unit, n)
  fixed.clipped_logarithm_is_held(
    total,
    scaled.low.value() + low,
    fraction.of(size, a).to_the(n).times(stirling.spread(a, unit, n)),
    scaled.high.value() + high,
    y,
  )
}

pub proof fn falling_is_at_most_power(size: Int, first: Int, unit: Int, count: Int) {
  require size > 0, first <= size, unit > 0
  claim falling(first, unit, count) <= power(size, count)

  if count > 0 { falling_is_at_most_power(size, first, unit, count - 1) }
}
