// Logarithms and exponentials. Each series is summed until its terms vanish at the given
// precision, and a bound on all the terms that are left is then added to the upper end.
import big { Nat }
import ./fixed { Bounds }
import ./nat

// Returns ln(top / bottom).
pub fn ln_ratio(top: Nat, bottom: Nat, bits: Size) -> Bounds {
  require not bottom.is_zero(), not nat.is_below(top, bottom)

  var doublings = top.bit_length() - bottom.bit_length()
  if nat.is_below(top, bottom.shl(doublings)) { doublings -= 1 }
  rest = ln_up_to_two(top, bottom.shl(doublings), bits)
  if doublings == 0 { return rest }
  ln_up_to_two(nat.of(2), nat.of(1), bits).times_whole(nat.of(doublings)).plus(rest)
}

// For x from 1 to 2, ln x = 2 (z + z^3 / 3 + z^5 / 5 + …), where z = (x - 1) / (x + 1).
fn ln_up_to_two(top: Nat, bottom: Nat, bits: Size) -> Bounds {
  z = fixed.ratio(nat.excess(top, bottom), top.add(bottom), bits)
  z_squared = z.times(z)
  var sum = fixed.exactly(Nat.zero(), bits), power = z, exponent = 1
  while not power.low.is_zero() {
    sum = sum.plus(power.over(nat.of(exponent)))
    power = power.times(z_squared)
    exponent += 2
  }

  sum.plus(halving_tail(power)).times_whole(nat.of(2))
}

// Returns e^x, by 1 + x + x^2 / 2! + …. It takes over 2x terms, so keep x small.
pub fn exp(x: Bounds) -> Bounds {
  // From this term on, each is at most half the one before.
  halving_from = nat.shift_right(x.high.shl(1), x.bits, :up)

  var sum = fixed.exactly(Nat.zero(), x.bits), term = fixed.exactly(nat.of(1), x.bits), index = 0
  while not term.low.is_zero() or nat.is_below(nat.of(index), halving_from) {
    sum = sum.plus(term)
    index += 1
    term = term.times(x).over(nat.of(index))
  }

  sum.plus(halving_tail(term))
}

// Bounds the sum of endless terms, if none is more than half the one before.
fn halving_tail(first: Bounds) -> Bounds { first.times_whole(nat.of(2)).or_less() }
