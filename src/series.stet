// Logarithms and exponentials. Each series is summed until its terms vanish at the given
// precision, and a bound on all the terms that are left is then added to the upper end.
import big { Nat, power }
import ./exponential
import ./fixed { Bounds }
import ./fraction { Fraction }
import ./logarithm
import ./nat

part series_exp_lemmas, series_ln_lemmas

// Returns ln(top / bottom).
pub fn ln_ratio(top: Nat, bottom: Nat, bits: Size) -> Bounds {
  require not bottom.is_zero(), not nat.is_below(top, bottom)
  claim result.bits == bits and result.holds_ln(fraction.of(top.value(), bottom.value()))

  doublings = doublings_in(top, bottom)
  rest = ln_up_to_two(top, bottom.shl(doublings), bits)
  if doublings == 0 { return rest }
  total = ln_up_to_two(nat.of(2), nat.of(1), bits).times_whole(nat.of(doublings)).plus(rest)
  proof doublings_cancel(total, top.value(), bottom.value(), doublings)
  total
}

// Returns how many times `bottom` can be doubled without passing `top`.
fn doublings_in(top: Nat, bottom: Nat) -> Size {
  proved require 0 < bottom.value() <= top.value()
  claim bottom.value() * power(2, result) <= top.value() <= 2 * bottom.value() * power(2, result)

  doublings = top.bit_length() - bottom.bit_length()
  proof big.bit_size_is_monotonic(bottom.value(), top.value())
  proof big.exponents_add(2, bottom.bit_length() - 1, doublings)
  if nat.is_below(top, bottom.shl(doublings)) { doublings - 1 } else { doublings }
}

// For x from 1 to 2, ln x = 2 (z + z^3 / 3 + z^5 / 5 + …), where z = (x - 1) / (x + 1).
fn ln_up_to_two(top: Nat, bottom: Nat, bits: Size) -> Bounds {
  proved require 0 < bottom.value() <= top.value() <= 2 * bottom.value()
  claim result.bits == bits and result.holds_ln(fraction.of(top.value(), bottom.value()))

  spec (z_top, unit) = (top.value() - bottom.value(), top.value() + bottom.value())
  z = fixed.ratio(nat.excess(top, bottom), top.add(bottom), bits)
  z_squared = z.times(z)
  spec first_power = z
  var sum = fixed.exactly(Nat.zero(), bits), odd_power = z, terms = 0
  while not odd_power.low.is_zero() {
    invariant sum.bits == bits and odd_power.bits == bits
    invariant is_ln_so_far(z_top, unit, sum, odd_power, terms)

    spec (sum_before, power_before) = (sum, odd_power)
    term = odd_power.over(nat.of(2 * terms + 1))
    sum = sum.plus(term)
    odd_power = odd_power.times(z_squared)
    proof ln_term_is_added(z_top, unit, terms, sum_before, power_before, term, sum)
    proof next_odd_power(z_top, unit, terms, first_power, z_squared, power_before, odd_power)
    terms += 1
  }

  total = sum.plus(halving_tail(odd_power)).times_whole(nat.of(2))
  proof ln_rest_is_bounded(
    z_top,
    unit,
    sum,
    odd_power,
    terms,
    total,
    fraction.of(top.value(), bottom.value()),
  )
  total
}

// Returns e^x, by 1 + x + x^2 / 2! + …. It takes over 2x terms, so keep x small.
pub fn exp(x: Bounds) -> Bounds {
  // result.low <= e^x.low, and e^x.high <= result.high.
  claim result.bits == x.bits and exponential.is_at_most(x.upper(), result.upper())
  claim result.low.is_zero()
    or exponential.is_at_most(x.lower().negated(), result.lower().inverse())
  claim if x.is_zero() { result.high.value() == power(2, x.bits) }

  // From this term on, each is at most half the one before.
  halving_from = nat.shift_right(x.high.shl(1), x.bits, :up)

  var sum = fixed.exactly(Nat.zero(), x.bits), term = fixed.exactly(nat.of(1), x.bits), index = 0
  while not term.low.is_zero() or nat.is_below(nat.of(index), halving_from) {
    invariant index >= 0 and is_exp_so_far(x, sum, term, index)
    invariant if x.is_zero() {
      sum.high.value() + term.high.value() == power(2, x.bits)
        and if index == 0 { term.low == term.high and sum.is_zero() } else { term.is_zero() }
    }

    spec (sum_before, term_before) = (sum, term)
    sum = sum.plus(term)
    index += 1
    term = term.times(x).over(nat.of(index))
    proof exp_term_is_added(x, sum_before, term_before, index, term)
  }

  total = sum.plus(halving_tail(term))
  proof exp_rest_is_bounded(x, sum, term, index, total)
  total
}

// Bounds the sum of endless terms, if none is more than half the one before.
fn halving_tail(first: Bounds) -> Bounds { first.times_whole(nat.of(2)).or_less() }
