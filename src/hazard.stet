// A hazard is -ln of the chance of no clash. Hazards add where chances would multiply, and one
// number keeps the digits of both a tiny risk (a hazard near 0) and a near certainty (a huge one).
import big { Nat }
import ./factorial
import ./figure { Range }
import ./fixed { Bounds }
import ./nat
import ./series

// These are kept beyond the bits that a result needs, and are far more than rounding uses up.
pub const guard_bits = 192

const ln_ten: Bounds = series.ln_ratio(nat.of(10), nat.of(1), guard_bits)

// The hazard is infinite if a clash is certain.
pub type Hazard = finite(Bounds) | infinite

// Whether a pool's identifiers were kept from repeating each other.
pub type Duplicates = possible | prevented

pub data Chances { clash: Range, no_clash: Range }

pub fn zero() -> Hazard { :finite(fixed.exactly(Nat.zero(), 0)) }

// A hazard in a space can be as small as 1 / size^2, and Stirling's series multiplies one rounding
// error by the size.
pub fn bits_for(size: Nat) -> Size { 3 * size.bit_length() + guard_bits }

// Returns the hazard of drawing `count` identifiers from a space of `size`, in which `taken` are
// in use already. That may be an average, so it's in units of 2^-bits.
pub fn of_draws(size: Nat, taken: Nat, count: Int, duplicates: Duplicates, bits: Size) -> Hazard {
  require count >= 0

  // A clash is called certain exactly when the last draw has no room.
  claim (result is :infinite)
    == (count > 0 and taken.value() >= (size.value() - (count - 1)) * big.power(2, bits))

  // Identifiers that have nothing to clash with have no hazard at all.
  claim if taken.value() == 0 and duplicates == :prevented and count <= size.value() {
    result is :finite(bounds) and bounds.high.value() == 0
  }

  if count == 0 { return zero() }
  free = nat.excess(size.shl(bits), taken)
  if not nat.is_below(nat.of(count - 1).shl(bits), free) { return :infinite }

  // The series would only bound these close to 0.
  if taken.is_zero() and (count == 1 or duplicates == :prevented) { return zero() }

  all_distinct = factorial.ln_falling(size, free, count, bits)
  :finite(match duplicates {
    :possible => all_distinct

    // Such a pool is like any other, given that it didn't repeat itself.
    :prevented => all_distinct.minus(factorial.ln_falling(size, size.shl(bits), count, bits))
  })
}

// Returns the hazard of a clash whose chance is the upper end of these bounds.
pub fn of_chance(chance: Bounds) -> Hazard {
  trimmed = leading_bits(chance)
  one = nat.of(1).shl(trimmed.bits)
  if not nat.is_below(trimmed.high, one) { return :infinite }
  :finite(series.ln_ratio(one, nat.excess(one, trimmed.high), trimmed.bits))
}

// Where nothing large cancels, only a number's leading bits matter, and a series needs fewer terms.
fn leading_bits(number: Bounds) -> Bounds {
  number.with_bits(guard_bits + max(number.bits - number.high.bit_length(), 0))
}

// This is false if the two are too close to tell apart.
pub fn Hazard.is_below(self, other: Hazard) -> Bool {
  :finite(a) = self else return false
  :finite(b) = other else return true
  nat.is_below(a.high.shl(b.bits), b.low.shl(a.bits))
}

pub fn Hazard.plus(self, other: Hazard) -> Hazard {
  (:finite(a), :finite(b)) = (self, other) else return :infinite
  :finite(a.plus_at_finest(b))
}

pub fn Hazard.chances(self) -> Chances {
  :finite(bounds) = self else return Chances {
    clash: Range { low: figure.one, high: figure.one },
    no_clash: Range { low: :zero, high: :zero },
  }

  hazard = leading_bits(bounds)
  bits = hazard.bits

  // e^-hazard = leading / 10^zeros, where `leading` is from about 0.1 to 1.
  per_zero = ln_ten.with_bits(bits)
  zeros = nat.divide(hazard.low, per_zero.high, :down)
  leading = series.exp(hazard.minus(per_zero.times_whole(zeros))).reciprocal()
  places = zeros.to_integer().to_i128() else panic("a hazard is under 2^70 for each pool")

  // Once there are too many zeros for 1 - no_clash to show, it doesn't matter how many.
  no_clash = if places <= 20 {
    leading.over(nat.of(10).pow(Size(places)))
  } else {
    leading.over(nat.of(10).pow(20)).or_less()
  }

  Chances {
    clash: figure.range_of(fixed.exactly(nat.of(1), bits).minus(no_clash)),
    no_clash: figure.range_of(leading).shifted(-places),
  }
}
