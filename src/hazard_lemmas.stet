// Why a hazard goes with its exact chance, and its figures bound that chance.
part of hazard

spec fn after_zeros(x: Fraction, zeros: Int) -> Fraction {
  fraction.of(x.top, x.bottom * big.power(10, zeros))
}

// Whether leading / 10^zeros bounds e^-hazard.
spec fn is_decay(hazard: Bounds, leading: Bounds, zeros: Int) -> Bool {
  exponential.is_at_most(hazard.lower().negated(), after_zeros(leading.upper(), zeros))
    and (leading.low.value() == 0
      or exponential.is_at_most(hazard.upper(), after_zeros(leading.lower(), zeros).inverse()))
}

proof fn zeros_are_put_back(
  hazard: Bounds,
  in_zeros: Bounds,
  rest: Bounds,
  growth: Bounds,
  leading: Bounds,
  zeros: Int,
) {
  require in_zeros.holds_ln(fraction.whole(10).to_the(zeros)), growth.low.value() > 0
  require rest.bits == hazard.bits, in_zeros.bits == hazard.bits
  require rest.low.value() + in_zeros.high.value() <= hazard.low.value()
  require hazard.high.value() <= rest.high.value() + in_zeros.low.value()
  require exponential.is_at_most(rest.upper(), growth.upper())
  require exponential.is_at_most(rest.lower().negated(), growth.lower().inverse())
  require growth.lower().inverse().is_at_most(leading.upper())
  require leading.lower().is_at_most(growth.upper().inverse())
  claim is_decay(hazard, leading, zeros)

  unit = big.power(2, hazard.bits)
  fraction.sum_over_one_bottom(rest.low.value(), in_zeros.high.value(), hazard.low.value(), unit)
  fraction.sum_over_one_bottom(rest.high.value(), in_zeros.low.value(), hazard.high.value(), unit)
  fraction.power_of_one(zeros)
  tens = fraction.whole(big.power(10, zeros))
  prove tens == fraction.whole(10).to_the(zeros)
  exponential.adds(
    rest.lower().negated(),
    leading.upper(),
    in_zeros.upper().negated(),
    tens.inverse(),
  )
  exponential.loosens(
    rest.lower().negated().plus(in_zeros.upper().negated()),
    leading.upper().times(tens.inverse()),
    hazard.lower().negated(),
    after_zeros(leading.upper(), zeros),
  )
  if leading.low.value() > 0 {
    exponential.loosens(rest.upper(), growth.upper(), rest.upper(), leading.lower().inverse())
    exponential.loosens(
      rest.upper().plus(in_zeros.lower()),
      leading.lower().inverse().times(tens),
      hazard.upper(),
      after_zeros(leading.lower(), zeros).inverse(),
    )
  }
}

// Whether the figures are outside leading / 10^zeros, and outside 1 less that.
spec fn shows(chances: Chances, leading: Bounds, zeros: Int) -> Bool {
  (low, high) = (after_zeros(leading.lower(), zeros), after_zeros(leading.upper(), zeros))
  chances.floors(low)
    and high.is_at_most(chances.no_clash.high.value())
    and (chances.clash.low.value().top == 0
      or chances.clash.low.value().is_at_most(high.complement()))
}

proof fn figures_round_outward(
  chances: Chances,
  leading: Bounds,
  zeros: Int,
  digits: Range,
  no_clash: Bounds,
  clash: Bounds,
) {
  require zeros >= 0, no_clash.bits == leading.bits, clash.bits == leading.bits
  require digits.low.value().is_at_most(leading.lower()),
    leading.upper().is_at_most(digits.high.value())
  require chances.no_clash.low.value().equals(digits.low.value().times(figure.ten_to_the(-zeros)))
  require chances.no_clash.high.value().equals(digits.high.value().times(figure.ten_to_the(-zeros)))
  require chances.clash.low.value().is_at_most(clash.lower()),
    clash.upper().is_at_most(chances.clash.high.value())
  require no_clash.low.value() * big.power(10, zeros) <= leading.low.value()
  require leading.high.value() <= no_clash.high.value() * big.power(10, min(zeros, 20))
  require clash.low.value() == max(big.power(2, leading.bits) - no_clash.high.value(), 0)
  require clash.high.value() >= big.power(2, leading.bits) - no_clash.low.value()
  claim shows(chances, leading, zeros)

  (low, high) = (after_zeros(leading.lower(), zeros), after_zeros(leading.upper(), zeros))
  tenths = figure.ten_to_the(-zeros)
  prove low == leading.lower().times(tenths) and high == leading.upper().times(tenths)
  fraction.products_keep_order(digits.low.value(), leading.lower(), tenths, tenths)
  fraction.order_chains(chances.no_clash.low.value(), digits.low.value().times(tenths), low)
  fraction.order_chains(high, digits.high.value().times(tenths), chances.no_clash.high.value())
  fraction.order_chains(low.complement(), no_clash.lower().complement(), clash.upper())
  fraction.order_chains(low.complement(), clash.upper(), chances.clash.high.value())
  if clash.low.value() > 0 {
    mul_monotonic(big.power(10, min(zeros, 20)), big.power(10, zeros), no_clash.high.value())
    prove high.is_at_most(no_clash.upper())
    prove clash.lower() == no_clash.upper().complement()
    fraction.complements_reverse_order(high, no_clash.upper())
  }
}

proof fn chance_is_bounded(
  bounds: Bounds,
  trimmed: Bounds,
  leading: Bounds,
  zeros: Int,
  chances: Chances,
  no_clash: Fraction,
) {
  require trimmed.covers(bounds), is_decay(trimmed, leading, zeros), shows(chances, leading, zeros)
  claim if Hazard.finite(bounds).caps(no_clash) { chances.caps(no_clash) }
  claim if Hazard.finite(bounds).floors(no_clash) { chances.floors(no_clash) }

  (low, high) = (after_zeros(leading.lower(), zeros), after_zeros(leading.upper(), zeros))
  if Hazard.finite(bounds).caps(no_clash) {
    if no_clash.top > 0 {
      exponential.loosens(bounds.lower(), no_clash.inverse(), trimmed.lower(), no_clash.inverse())
      exponential.cancels(trimmed.lower(), no_clash.inverse(), high)
      exponential.loosens(bounds.lower(), no_clash.inverse(), fraction.whole(0), no_clash.inverse())
      exponential.at_zero(fraction.whole(0), no_clash.inverse())
    }

    fraction.order_chains(no_clash, high, chances.no_clash.high.value())
    if chances.clash.low.value().top > 0 {
      fraction.order_chains(chances.clash.low.value(), high.complement(), no_clash.complement())
    }
  }

  if Hazard.finite(bounds).floors(no_clash) {
    if leading.low.value() > 0 { exponential.cancels(bounds.upper(), low.inverse(), no_clash) }

    fraction.order_chains(chances.no_clash.low.value(), low, no_clash)
    fraction.order_chains(no_clash.complement(), low.complement(), chances.clash.high.value())
  }
}

proof fn inverse_is_held(bounds: Bounds, y: Fraction, no_clash: Fraction) {
  require bounds.holds_ln(y), y.top * no_clash.top == y.bottom * no_clash.bottom
  claim Hazard.finite(bounds).holds(no_clash)

  fixed.equal_logarithm_is_held(bounds, y, no_clash.inverse())
}

proof fn zero_is_safe(bounds: Bounds, no_clash: Fraction) {
  require bounds.low.value() == 0, bounds.high.value() == 0, no_clash.top == no_clash.bottom
  claim Hazard.finite(bounds).holds(no_clash)

  logarithm.of_one(no_clash, big.power(2, bounds.bits))
}

proof fn simple_cases(
  size: Int,
  taken: Int,
  unit: Int,
  count: Int,
  duplicates: Duplicates,
  exact: Fraction,
) {
  require size >= 0, taken >= 0, unit > 0, count >= 0
  require exact == draws.no_clash(size, fraction.of(taken, unit), count, duplicates)
  claim (exact.top == 0) == (count > 0 and size * unit - taken <= (count - 1) * unit)
  claim if count == 0 or exact.top > 0 and taken == 0 and (count == 1 or duplicates == :prevented) {
    exact.top == exact.bottom
  }

  claim if exact.top > 0 and duplicates == :possible {
    exact == factorial.over_falling(size * unit, size * unit - taken, unit, count).inverse()
  }

  stirling.factors_are_positive(size * unit - taken, unit, count)
}

proof fn quotient_is_held(
  size: Int,
  taken: Int,
  count: Int,
  all_distinct: Bounds,
  alone: Bounds,
  total: Bounds,
) {
  require taken >= 0,
    count > 0,
    size * big.power(2, total.bits) - taken > (count - 1) * big.power(2, total.bits)
  require all_distinct.bits == total.bits, alone.bits == total.bits
  require all_distinct.holds_ln(
    factorial.over_falling(
      size * big.power(2, total.bits),
      size * big.power(2, total.bits) - taken,
      big.power(2, total.bits),
      count,
    )
  )
  require alone.holds_ln(
    factorial.over_falling(
      size * big.power(2, total.bits),
      size * big.power(2, total.bits),
      big.power(2, total.bits),
      count,
    )
  )
  require total.low.value() <= max(all_distinct.low.value() - alone.high.value(), 0),
    total.high.value() >= all_distinct.high.value() - alone.low.value()
  claim Hazard.finite(total)
    .holds(draws.no_clash(size, fraction.of(taken, big.power(2, total.bits)), count, :prevented))

  unit = big.power(2, total.bits)
  (good, all) = (falling(size * unit - taken, unit, count), falling(size * unit, unit, count))
  stirling.factors_are_positive(size * unit - taken, unit, count)
  draws.falling_grows(size * unit - taken, size * unit, unit, unit, count)
  (y, z) = (
    fraction.of(big.power(size * unit, count), good),
    fraction.of(big.power(size * unit, count), all),
  )
  logarithm.adds_in_units(
    all_distinct.low.value(),
    y,
    all_distinct.high.value(),
    -alone.high.value(),
    z.inverse(),
    -alone.low.value(),
    unit,
  )
  fixed.clipped_logarithm_is_held(
    total,
    all_distinct.low.value() - alone.high.value(),
    y.times(z.inverse()),
    all_distinct.high.value() - alone.low.value(),
    fraction.of(all, good),
  )
  inverse_is_held(total, fraction.of(all, good), fraction.of(good, all))
}

proof fn chances_multiply(a: Hazard, b: Hazard, sum: Hazard) {
  require if (a, b) is (:finite(x), :finite(y)) {
    sum is :finite(z)
      and z.lower().is_at_most(x.lower().plus(y.lower()))
      and x.upper().plus(y.upper()).is_at_most(z.upper())
  } else {
    sum is :infinite
  }

  claim is_sum(sum, a, b)

  prove every p: Fraction, q: Fraction {
    if a.caps(p) and b.caps(q) { sum.caps(p.times(q)) }
  } by {
    if (a, b, sum) is (:finite(x), :finite(y), :finite(z)) and p.top > 0 and q.top > 0 {
      exponential.adds(x.lower(), p.inverse(), y.lower(), q.inverse())
      exponential.loosens(
        x.lower().plus(y.lower()),
        p.inverse().times(q.inverse()),
        z.lower(),
        p.times(q).inverse(),
      )
    }
  }

  prove every p: Fraction, q: Fraction {
    if a.floors(p) and b.floors(q) { sum.floors(p.times(q)) }
  } by {
    if (a, b, sum) is (:finite(x), :finite(y), :finite(z)) {
      exponential.loosens(
        x.upper().negated().plus(y.upper().negated()),
        p.times(q),
        z.upper().negated(),
        p.times(q),
      )
    }
  }
}

// A hazard that caps one chance caps any lower one, and one that floors it floors any higher one.
pub proof fn loosens(hazard: Hazard, lower: Fraction, higher: Fraction) {
  require lower.top >= 0, lower.is_at_most(higher)
  claim if hazard.caps(higher) { hazard.caps(lower) }
  claim if hazard.floors(lower) { hazard.floors(higher) }

  if hazard is :finite(bounds) {
    if hazard.caps(higher) and lower.top > 0 {
      exponential.loosens(bounds.lower(), higher.inverse(), bounds.lower(), lower.inverse())
    }

    if hazard.floors(lower) {
      exponential.loosens(bounds.upper().negated(), lower, bounds.upper().negated(), higher)
    }
  }
}

pub proof fn product_is_held(sum: Hazard, a: Hazard, b: Hazard, p: Fraction, q: Fraction) {
  require is_sum(sum, a, b)
  claim if a.caps(p) and b.caps(q) { sum.caps(p.times(q)) }
  claim if a.floors(p) and b.floors(q) { sum.floors(p.times(q)) }
}

proof fn ceiling_floors(ceiling: Hazard, chance: Bounds, trimmed: Bounds, no_clash: Fraction) {
  require trimmed.covers(chance),
    no_clash.top >= 0,
    no_clash.complement().is_at_most(chance.upper())
  require if ceiling is :finite(bounds) {
    trimmed.upper().complement().top > 0 and bounds.holds_ln(trimmed.upper().complement().inverse())
  }

  claim ceiling.floors(no_clash)

  if ceiling is :finite(bounds) {
    least = trimmed.upper().complement()
    loosens(ceiling, least, no_clash)
  }
}
