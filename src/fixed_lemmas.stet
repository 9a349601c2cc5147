// The algebra behind the claims in fixed.stet.
part of fixed

proof fn product_rounds_outward(x: Bounds, y: Bounds, product: Bounds) {
  require y.bits == x.bits, product.bits == x.bits
  require product.low.value() * power(2, x.bits) <= x.low.value() * y.low.value()
  require x.high.value() * y.high.value() <= product.high.value() * power(2, x.bits)
  claim is_product(product, x, y)

  prove every a: Fraction, b: Fraction {
    if x.holds(a.top, a.bottom) and y.holds(b.top, b.bottom) {
      product.holds(a.top * b.top, a.bottom * b.bottom)
    }
  } by {
    one_product_rounds_outward(x, y, product, a, b)
  }
}

proof fn one_product_rounds_outward(
  x: Bounds,
  y: Bounds,
  product: Bounds,
  a: Fraction,
  b: Fraction,
) {
  require y.bits == x.bits, product.bits == x.bits
  require product.low.value() * power(2, x.bits) <= x.low.value() * y.low.value()
  require x.high.value() * y.high.value() <= product.high.value() * power(2, x.bits)
  claim if x.holds(a.top, a.bottom) and y.holds(b.top, b.bottom) {
    product.holds(a.top * b.top, a.bottom * b.bottom)
  }

  if x.holds(a.top, a.bottom) and y.holds(b.top, b.bottom) {
    one = power(2, x.bits)
    bottom = a.bottom * b.bottom
    products_keep_order(
      x.low.value() * a.bottom,
      a.top * one,
      y.low.value() * b.bottom,
      b.top * one,
    )
    products_keep_order(
      a.top * one,
      x.high.value() * a.bottom,
      b.top * one,
      y.high.value() * b.bottom,
    )
    factor_cancels(product.low.value() * bottom, a.top * b.top * one, one)
    factor_cancels(a.top * b.top * one, product.high.value() * bottom, one)
  }
}

proof fn reciprocal_is_held(x: Bounds, inverse: Bounds, a: Fraction) {
  require inverse.bits == x.bits, x.low.value() > 0
  require inverse.low.value() * x.high.value() <= power(2, x.bits) * power(2, x.bits)
  require power(2, x.bits) * power(2, x.bits) <= inverse.high.value() * x.low.value()
  claim if x.holds(a.top, a.bottom) { inverse.holds(a.bottom, a.top) }
}

proof fn products_keep_order(a: Int, b: Int, c: Int, d: Int) {
  require 0 <= a <= b, 0 <= c <= d
  claim a * c <= b * d
}

proof fn factor_cancels(a: Int, b: Int, factor: Int) {
  require factor > 0, a * factor <= b * factor
  claim a <= b
}

// Bounds hold a number however it's written.
pub proof fn equal_is_held(x: Bounds, top: Int, bottom: Int, new_top: Int, new_bottom: Int) {
  require x.holds(top, bottom), new_bottom > 0, top * new_bottom == new_top * bottom
  claim x.holds(new_top, new_bottom)
}

pub proof fn sum_is_held(sum: Bounds, x: Bounds, y: Bounds, a: Int, b: Int, bottom: Int) {
  require is_sum(sum, x, y), x.holds(a, bottom), y.holds(b, bottom)
  claim sum.holds(a + b, bottom)
}

pub proof fn product_is_held(product: Bounds, x: Bounds, y: Bounds, a: Fraction, b: Fraction) {
  require is_product(product, x, y), x.holds(a.top, a.bottom), y.holds(b.top, b.bottom)
  claim product.holds(a.top * b.top, a.bottom * b.bottom)
}

pub proof fn logarithms_add(a: Bounds, y: Fraction, b: Bounds, z: Fraction, sum: Bounds) {
  require a.holds_ln(y), b.holds_ln(z)
  require sum.lower().is_at_most(a.lower().plus(b.lower())),
    a.upper().plus(b.upper()).is_at_most(sum.upper())
  claim sum.holds_ln(y.times(z))

  logarithm.adds(a.lower(), y, a.upper(), b.lower(), z, b.upper())
  logarithm.widens(
    a.lower().plus(b.lower()),
    y.times(z),
    a.upper().plus(b.upper()),
    sum.lower(),
    y.times(z),
    sum.upper(),
  )
}

proof fn logarithm_multiplies(a: Bounds, y: Fraction, n: Int, product: Bounds) {
  require a.holds_ln(y), n >= 0, product.bits == a.bits
  require product.low.value() == a.low.value() * n, product.high.value() == a.high.value() * n
  claim product.holds_ln(y.to_the(n))

  logarithm.multiplies(a.lower(), y, a.upper(), n)
  prove a.lower().times(fraction.whole(n)) == product.lower()
    and a.upper().times(fraction.whole(n)) == product.upper()
}

pub proof fn equal_logarithm_is_held(a: Bounds, y: Fraction, same: Fraction) {
  require a.holds_ln(y), y.equals(same)
  claim a.holds_ln(same)
}

pub proof fn covered_logarithm_is_held(wider: Bounds, a: Bounds, y: Fraction) {
  require a.holds_ln(y), wider.covers(a)
  claim wider.holds_ln(y)

  logarithm.widens(a.lower(), y, a.upper(), wider.lower(), y, wider.upper())
}

// A lower bound that came out below 0 can be raised to 0, since y is at least 1.
pub proof fn clipped_logarithm_is_held(
  x: Bounds,
  low: Int,
  y: Fraction,
  high: Int,
  same: Fraction,
) {
  require logarithm.is_between(
    fraction.of(low, power(2, x.bits)),
    y,
    fraction.of(high, power(2, x.bits)),
  )
  require x.low.value() <= max(low, 0),
    high <= x.high.value(),
    y.equals(same),
    same.top >= same.bottom
  claim x.holds_ln(same)

  (lower, upper) = (fraction.of(low, power(2, x.bits)), fraction.of(high, power(2, x.bits)))
  if low < 0 {
    logarithm.widens(lower, y, upper, lower, same, x.upper())
    logarithm.is_not_negative(lower, same, x.upper(), x.lower())
  } else {
    logarithm.widens(lower, y, upper, x.lower(), same, x.upper())
  }
}

proof fn ends_add(x: Bounds, y: Bounds, a: Bounds, b: Bounds, sum: Bounds) {
  require a.covers(x), b.covers(y), a.bits == sum.bits, b.bits == sum.bits
  require sum.low.value() == a.low.value() + b.low.value(),
    sum.high.value() == a.high.value() + b.high.value()
  claim sum.lower().is_at_most(x.lower().plus(y.lower()))
    and x.upper().plus(y.upper()).is_at_most(sum.upper())

  fraction.sums_keep_order(a.lower(), x.lower(), b.lower(), y.lower())
  fraction.order_chains(sum.lower(), a.lower().plus(b.lower()), x.lower().plus(y.lower()))
  fraction.order_chains(x.upper().plus(y.upper()), a.upper().plus(b.upper()), sum.upper())
}
