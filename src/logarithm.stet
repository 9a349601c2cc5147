// What it means in a claim for a logarithm to lie between two fractions, and the laws that follow.
import ./exponential { Compounding }
import ./fraction { Fraction, whole }

// Whether low <= ln y <= high.
pub spec fn is_between(low: Fraction, y: Fraction, high: Fraction) -> Bool {
  opaque

  claim if result { y.top > 0 }

  exponential.is_at_most(low, y) and exponential.is_at_most(high.negated(), y.inverse())
}

pub proof fn of_one(y: Fraction, bottom: Int) {
  require y.top == y.bottom, bottom > 0
  claim is_between(fraction.of(0, bottom), y, fraction.of(0, bottom))

  exponential.at_zero(fraction.of(0, bottom), y)
}

pub proof fn widens(
  low: Fraction,
  y: Fraction,
  high: Fraction,
  lower: Fraction,
  same: Fraction,
  higher: Fraction,
) {
  require is_between(low, y, high), lower.is_at_most(low), y.equals(same), high.is_at_most(higher)
  claim is_between(lower, same, higher)

  exponential.loosens(low, y, lower, same)
  exponential.loosens(high.negated(), y.inverse(), higher.negated(), same.inverse())
}

pub proof fn adds(
  low: Fraction,
  y: Fraction,
  high: Fraction,
  z_low: Fraction,
  z: Fraction,
  z_high: Fraction,
) {
  require is_between(low, y, high), is_between(z_low, z, z_high)
  claim is_between(low.plus(z_low), y.times(z), high.plus(z_high))

  exponential.adds(low, y, z_low, z)
  exponential.adds(high.negated(), y.inverse(), z_high.negated(), z.inverse())
}

pub proof fn adds_in_units(
  low: Int,
  y: Fraction,
  high: Int,
  z_low: Int,
  z: Fraction,
  z_high: Int,
  unit: Int,
) {
  require unit > 0, is_between(fraction.of(low, unit), y, fraction.of(high, unit))
  require is_between(fraction.of(z_low, unit), z, fraction.of(z_high, unit))
  claim is_between(fraction.of(low + z_low, unit), y.times(z), fraction.of(high + z_high, unit))

  adds(
    fraction.of(low, unit),
    y,
    fraction.of(high, unit),
    fraction.of(z_low, unit),
    z,
    fraction.of(z_high, unit),
  )
  widens(
    fraction.of(low, unit).plus(fraction.of(z_low, unit)),
    y.times(z),
    fraction.of(high, unit).plus(fraction.of(z_high, unit)),
    fraction.of(low + z_low, unit),
    y.times(z),
    fraction.of(high + z_high, unit),
  )
}

pub proof fn is_not_negative(low: Fraction, y: Fraction, high: Fraction, zero: Fraction) {
  require is_between(low, y, high), y.top >= y.bottom, zero.top == 0
  claim is_between(zero, y, high)

  exponential.at_zero(zero, y)
}

pub proof fn negates(low: Fraction, y: Fraction, high: Fraction) {
  require is_between(low, y, high)
  claim is_between(high.negated(), y.inverse(), low.negated())
}

pub proof fn multiplies(low: Fraction, y: Fraction, high: Fraction, n: Int) {
  require is_between(low, y, high), n >= 0
  claim is_between(low.times(whole(n)), y.to_the(n), high.times(whole(n)))

  exponential.multiplies(low, y, n)
  exponential.multiplies(high.negated(), y.inverse(), n)
}

pub proof fn divides(low: Fraction, y: Fraction, high: Fraction, n: Int) {
  require n > 0, y.top > 0, is_between(low.times(whole(n)), y.to_the(n), high.times(whole(n)))
  claim is_between(low, y, high)

  exponential.divides(low, y, n)
  exponential.divides(high.negated(), y.inverse(), n)
}

// 1 - 1 / y <= ln y <= y - 1.
pub proof fn near_one(y: Fraction) {
  require y.top > 0
  claim is_between(fraction.of(y.top - y.bottom, y.top), y, fraction.of(y.top - y.bottom, y.bottom))

  exponential.near_one(y)
  exponential.near_one(y.inverse())
}

// A margin of 1 / parts.
pub spec data Margin { parts: Int } where parts > 0

pub spec fn is_nearly_between(low: Fraction, y: Fraction, high: Fraction, margin: Margin) -> Bool {
  is_between(low.minus(fraction.of(1, margin.parts)), y, high.plus(fraction.of(1, margin.parts)))
}

pub proof fn in_the_limit(low: Fraction, y: Fraction, high: Fraction) {
  require every margin: Margin { is_nearly_between(low, y, high, margin) }
  claim is_between(low, y, high)

  prove is_nearly_between(low, y, high, Margin { parts: 1 })
  prove every growth: Compounding {
    if growth.rate().is_below(low) { growth.total().is_at_most(y) }
  } by {
    margin = Margin { parts: growth.rate().bottom * low.bottom + 1 }
    prove is_nearly_between(low, y, high, margin)
  }

  prove every growth: Compounding {
    if growth.rate().is_below(high.negated()) { growth.total().is_at_most(y.inverse()) }
  } by {
    margin = Margin { parts: growth.rate().bottom * high.bottom + 1 }
    margin_fits(growth.rate(), high.negated(), margin.parts)
    prove high.negated().minus(fraction.of(1, margin.parts))
      == high.plus(fraction.of(1, margin.parts)).negated()
  }
}

proof fn margin_fits(a: Fraction, b: Fraction, parts: Int) {
  require a.is_below(b), parts > a.bottom * b.bottom
  claim a.is_below(b.minus(fraction.of(1, parts)))
}
