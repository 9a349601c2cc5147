// A hazard is -ln of the chance of no clash. Hazards add where chances would multiply, and one
// number keeps the digits of both a tiny risk (a hazard near 0) and a near certainty (a huge one).
import big { Nat }
import ./draws
import ./exponential
import ./factorial
import ./figure { Range }
import ./fixed { Bounds }
import ./fraction { Fraction }
import ./logarithm
import ./nat
import ./series
import ./stirling { falling }

part hazard_lemmas

// These are kept beyond the bits that a result needs, and are far more than rounding uses up.
pub const guard_bits = 192

// A constant can't have a claim, but its type can.
type LnTen { bounds: Bounds }
  claim @bounds.holds_ln(fraction.whole(10))

fn LnTen.new() -> LnTen {
  LnTen { bounds: series.ln_ratio(nat.of(10), nat.of(1), guard_bits) }
}

const ln_ten: LnTen = LnTen.new()

// The hazard is infinite if a clash is certain.
pub type Hazard = finite(Bounds) | infinite

// The true hazard is between these two.
pub data Hazards { least: Hazard, most: Hazard }

// Whether a pool's identifiers were kept from repeating each other.
pub type Duplicates = possible | prevented

pub data Chances { clash: Range, no_clash: Range }

// Whether this chance of no clash is at most e^-hazard, going by the hazard's lower bound.
pub spec fn Hazard.caps(self, no_clash: Fraction) -> Bool {
  no_clash.top == 0
    or self is :finite(bounds)
      and no_clash.top > 0
      and exponential.is_at_most(bounds.lower(), no_clash.inverse())
}

// Whether it's at least e^-hazard, going by the upper bound.
pub spec fn Hazard.floors(self, no_clash: Fraction) -> Bool {
  :finite(bounds) = self else return no_clash.top >= 0
  exponential.is_at_most(bounds.upper().negated(), no_clash)
}

pub spec fn Hazard.holds(self, no_clash: Fraction) -> Bool { @caps(no_clash) and @floors(no_clash) }

pub spec fn Hazard.is_zero(self) -> Bool { self is :finite(bounds) and bounds.is_zero() }

// Whether the figures allow a chance of no clash that's this high.
pub spec fn Chances.caps(self, no_clash: Fraction) -> Bool {
  no_clash.is_at_most(@no_clash.high.value())
    and @clash.low.value().is_at_most(no_clash.complement())
}

// Whether they allow one that's this low.
pub spec fn Chances.floors(self, no_clash: Fraction) -> Bool {
  @no_clash.low.value().is_at_most(no_clash)
    and no_clash.complement().is_at_most(@clash.high.value())
}

pub fn zero() -> Hazard {
  claim result.is_zero()
  claim every no_clash: Fraction {
    if no_clash.top == no_clash.bottom { result.holds(no_clash) }
  } by {
    if result is :finite(bounds) { zero_is_safe(bounds, no_clash) }
  }

  :finite(fixed.exactly(Nat.zero(), 0))
}

// A hazard in a space can be as small as 1 / size^2, and Stirling's series multiplies one rounding
// error by the size.
pub fn bits_for(size: Nat) -> Size { 3 * size.bit_length() + guard_bits }

// Returns the hazard of drawing `count` identifiers from a space of `size`, in which `taken` are
// in use already. That may be an average, so it's in units of 2^-bits.
pub fn of_draws(size: Nat, taken: Nat, count: Int, duplicates: Duplicates, bits: Size) -> Hazard {
  require count >= 0

  // The hazard is that of the exact product, with a factor for each draw.
  claim result.holds(
    draws.no_clash(size.value(), fraction.of(taken.value(), big.power(2, bits)), count, duplicates)
  )

  // A clash is called certain exactly when the last draw has no room.
  claim (result is :infinite)
    == (count > 0 and taken.value() >= (size.value() - (count - 1)) * big.power(2, bits))

  // Identifiers that have nothing to clash with have no hazard at all.
  claim if taken.value() == 0 and duplicates == :prevented and count <= size.value() {
    result.is_zero()
  }

  spec exact =
    draws.no_clash(size.value(), fraction.of(taken.value(), big.power(2, bits)), count, duplicates)
  proof simple_cases(size.value(), taken.value(), big.power(2, bits), count, duplicates, exact)
  if count == 0 { return zero() }
  free = nat.excess(size.shl(bits), taken)
  if not nat.is_below(nat.of(count - 1).shl(bits), free) { return :infinite }

  // The series would only bound these close to 0.
  if taken.is_zero() and (count == 1 or duplicates == :prevented) { return zero() }

  all_distinct = factorial.ln_falling(size, free, count, bits)
  if duplicates == :possible { return :finite(all_distinct) }

  // Such a pool is like any other, given that it didn't repeat itself.
  alone = factorial.ln_falling(size, size.shl(bits), count, bits)
  given_no_repeat = all_distinct.minus(alone)
  proof quotient_is_held(size.value(), taken.value(), count, all_distinct, alone, given_no_repeat)
  :finite(given_no_repeat)
}

// Returns the hazard of a clash whose chance is the upper end of these bounds.
pub fn of_chance(chance: Bounds) -> Hazard {
  claim every no_clash: Fraction {
    if no_clash.top >= 0 and no_clash.complement().is_at_most(chance.upper()) {
      result.floors(no_clash)
    }
  } by {
    ceiling_floors(result, chance, leading_bits(chance), no_clash)
  }

  trimmed = leading_bits(chance)
  one = nat.of(1).shl(trimmed.bits)
  if not nat.is_below(trimmed.high, one) { return :infinite }
  :finite(series.ln_ratio(one, nat.excess(one, trimmed.high), trimmed.bits))
}

// Where nothing large cancels, only a number's leading bits matter, and a series needs fewer terms.
fn leading_bits(number: Bounds) -> Bounds {
  claim result.covers(number)
  claim if number.is_zero() { result.is_zero() }

  number.with_bits(guard_bits + max(number.bits - number.high.bit_length(), 0))
}

// This is false if the two are too close to tell apart.
pub fn Hazard.is_below(self, other: Hazard) -> Bool {
  :finite(a) = self else return false
  :finite(b) = other else return true
  nat.is_below(a.high.shl(b.bits), b.low.shl(a.bits))
}

// Whether `sum` goes with the product of any chances that `a` and `b` go with.
pub spec fn is_sum(sum: Hazard, a: Hazard, b: Hazard) -> Bool {
  opaque

  every p: Fraction, q: Fraction {
    (if a.caps(p) and b.caps(q) { sum.caps(p.times(q)) })
      and (if a.floors(p) and b.floors(q) { sum.floors(p.times(q)) })
  }
}

pub fn Hazard.plus(self, other: Hazard) -> Hazard {
  claim is_sum(result, self, other) by { chances_multiply(self, other, result) }
  claim if @is_zero() and other.is_zero() { result.is_zero() }

  (:finite(a), :finite(b)) = (self, other) else return :infinite
  :finite(a.plus_at_finest(b))
}

pub fn Hazards.plus(self, other: Hazards) -> Hazards {
  Hazards { least: @least.plus(other.least), most: @most.plus(other.most) }
}

pub fn Hazard.chances(self) -> Chances {
  claim if @is_zero() { result.clash.high is :zero }
  claim every no_clash: Fraction {
    (if @caps(no_clash) { result.caps(no_clash) })
      and (if @floors(no_clash) { result.floors(no_clash) })
  }

  :finite(bounds) = self else return Chances {
    clash: Range { low: figure.one, high: figure.one },
    no_clash: Range { low: :zero, high: :zero },
  }

  (leading, zeros) = decay(leading_bits(bounds))
  chances = chances_from(leading, zeros)
  prove every no_clash: Fraction {
    (if @caps(no_clash) { chances.caps(no_clash) })
      and (if @floors(no_clash) { chances.floors(no_clash) })
  } by {
    chance_is_bounded(bounds, leading_bits(bounds), leading, zeros, chances, no_clash)
  }

  chances
}

// Returns e^-hazard as leading / 10^zeros, where `leading` is from about 0.1 to 1.
fn decay(hazard: Bounds) -> (Bounds, i128) {
  claim result.1 >= 0 and is_decay(hazard, result.0, result.1)
  claim if hazard.is_zero() {
    result.1 == 0 and result.0.low.value() == big.power(2, result.0.bits)
  }

  per_zero = ln_ten.bounds.with_bits(hazard.bits)
  proof fixed.covered_logarithm_is_held(per_zero, ln_ten.bounds, fraction.whole(10))
  zeros = nat.divide(hazard.low, per_zero.high, :down)
  in_zeros = per_zero.times_whole(zeros)
  rest = hazard.minus(in_zeros)
  prove if hazard.is_zero() { zeros.value() == 0 and rest.is_zero() }
  growth = series.exp(rest)
  leading = growth.reciprocal()
  proof zeros_are_put_back(hazard, in_zeros, rest, growth, leading, zeros.value())
  (leading, zeros.to_integer().to_i128() else panic("a hazard is under 2^70 for each pool"))
}

// Returns the figures for a chance of no clash of leading / 10^zeros.
fn chances_from(leading: Bounds, zeros: i128) -> Chances {
  proved require zeros >= 0
  claim shows(result, leading, zeros)
  claim if zeros == 0 and leading.low.value() == big.power(2, leading.bits) {
    result.clash.high is :zero
  }

  // Once there are too many zeros for 1 - no_clash to show, it doesn't matter how many.
  no_clash = if zeros <= 20 {
    leading.over(nat.of(10).pow(Size(zeros)))
  } else {
    leading.over(nat.of(10).pow(20)).or_less()
  }

  clash = fixed.exactly(nat.of(1), leading.bits).minus(no_clash)
  digits = figure.range_of(leading)
  chances = Chances { clash: figure.range_of(clash), no_clash: digits.shifted(-zeros) }
  proof figures_round_outward(chances, leading, zeros, digits, no_clash, clash)
  chances
}
