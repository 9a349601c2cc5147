// Multiword fixed-point arithmetic that never loses track of the true value.
//
// A number is known only by two bounds. Each operation rounds the lower one down and the upper one
// up, so a formula's true value lies within its result however few bits are used.
import big { Nat, power }
import ./fraction { Fraction }
import ./logarithm
import ./nat

part fixed_lemmas

// A number that isn't negative, and is from `low` to `high`, in units of 2^-bits.
pub type Bounds { pub readonly low: Nat, pub readonly high: Nat, pub readonly bits: Size }

// The two ends, as exact numbers.
pub spec fn Bounds.lower(self) -> Fraction { fraction.of(@low.value(), power(2, @bits)) }
pub spec fn Bounds.upper(self) -> Fraction { fraction.of(@high.value(), power(2, @bits)) }

// Whether top / bottom is within the bounds.
pub spec fn Bounds.holds(self, top: Int, bottom: Int) -> Bool {
  bottom > 0 and @low.value() * bottom <= top * power(2, @bits) <= @high.value() * bottom
}

pub spec fn Bounds.is_zero(self) -> Bool { @low.value() == 0 and @high.value() == 0 }

pub spec fn Bounds.covers(self, other: Bounds) -> Bool {
  @lower().is_at_most(other.lower()) and other.upper().is_at_most(@upper())
}

// Whether ln y is within the bounds.
pub spec fn Bounds.holds_ln(self, y: Fraction) -> Bool {
  logarithm.is_between(@lower(), y, @upper())
}

// Whether `sum` holds the sum of any two numbers that `x` and `y` hold.
pub spec fn is_sum(sum: Bounds, x: Bounds, y: Bounds) -> Bool {
  opaque

  every a: Fraction, b: Fraction {
    if x.holds(a.top, a.bottom) and y.holds(b.top, b.bottom) {
      sum.holds(a.top * b.bottom + b.top * a.bottom, a.bottom * b.bottom)
    }
  }
}

pub spec fn is_product(product: Bounds, x: Bounds, y: Bounds) -> Bool {
  opaque

  every a: Fraction, b: Fraction {
    if x.holds(a.top, a.bottom) and y.holds(b.top, b.bottom) {
      product.holds(a.top * b.top, a.bottom * b.bottom)
    }
  }
}

pub fn exactly(whole: Nat, bits: Size) -> Bounds {
  claim result.bits == bits and result.holds(whole.value(), 1)
  claim result.low == result.high

  units = whole.shl(bits)
  Bounds { low: units, high: units, bits }
}

pub fn ratio(top: Nat, bottom: Nat, bits: Size) -> Bounds {
  require not bottom.is_zero()
  claim result.bits == bits and result.holds(top.value(), bottom.value())
  claim every a: Fraction {
    (if fraction.of(top.value(), bottom.value()).is_at_most(a) { result.lower().is_at_most(a) })
      and (if a.is_at_most(fraction.of(top.value(), bottom.value())) {
        a.is_at_most(result.upper())
      })
  }

  claim result.high.value() <= result.low.value() + 1
  claim nat.is_rounded(result.high.value(), top.value() * power(2, bits), bottom.value(), :up)
  claim if top.is_zero() { result.is_zero() }

  exactly(top, bits).over(bottom)
}

pub fn Bounds.plus(self, other: Bounds) -> Bounds {
  require other.bits == @bits
  claim result.bits == @bits and is_sum(result, self, other)
  claim every y: Fraction, z: Fraction {
    if @holds_ln(y) and other.holds_ln(z) { result.holds_ln(y.times(z)) }
  } by {
    logarithms_add(self, y, other, z, result)
  }

  Bounds { low: @low.add(other.low), high: @high.add(other.high), bits: @bits }
}

// Adds numbers whose precisions may differ.
pub fn Bounds.plus_at_finest(self, other: Bounds) -> Bounds {
  claim is_sum(result, self, other)
  claim if @is_zero() and other.is_zero() { result.is_zero() }
  claim result.lower().is_at_most(@lower().plus(other.lower()))
    and @upper().plus(other.upper()).is_at_most(result.upper())

  bits = max(@bits, other.bits)
  (a, b) = (@with_bits(bits), other.with_bits(bits))
  sum = a.plus(b)
  proof ends_add(self, other, a, b, sum)
  sum
}

// The true difference mustn't be negative. The bounds may overlap, and then the lower one is 0.
pub fn Bounds.minus(self, other: Bounds) -> Bounds {
  require other.bits == @bits, not nat.is_below(@high, other.low)
  claim every a: Fraction, b: Fraction {
    if @holds(a.top, a.bottom)
        and other.holds(b.top, b.bottom)
        and a.top * b.bottom >= b.top * a.bottom {
      result.holds(a.top * b.bottom - b.top * a.bottom, a.bottom * b.bottom)
    }
  }

  Bounds { low: nat.excess(@low, other.high), high: nat.excess(@high, other.low), bits: @bits }
}

pub fn Bounds.times(self, other: Bounds) -> Bounds {
  require other.bits == @bits
  claim result.bits == @bits and is_product(result, self, other) by {
    product_rounds_outward(self, other, result)
  }

  Bounds {
    low: nat.shift_right(@low.mul(other.low), @bits, :down),
    high: nat.shift_right(@high.mul(other.high), @bits, :up),
    bits: @bits,
  }
}

pub fn Bounds.times_whole(self, factor: Nat) -> Bounds {
  claim every a: Fraction {
    if @holds(a.top, a.bottom) { result.holds(a.top * factor.value(), a.bottom) }
  }

  claim every y: Fraction {
    if @holds_ln(y) { result.holds_ln(y.to_the(factor.value())) }
  } by {
    logarithm_multiplies(self, y, factor.value(), result)
  }

  Bounds { low: @low.mul(factor), high: @high.mul(factor), bits: @bits }
}

pub fn Bounds.over(self, divisor: Nat) -> Bounds {
  require not divisor.is_zero()
  claim every a: Fraction {
    if @holds(a.top, a.bottom) { result.holds(a.top, a.bottom * divisor.value()) }
  }

  Bounds {
    low: nat.divide(@low, divisor, :down),
    high: nat.divide(@high, divisor, :up),
    bits: @bits,
  }
}

pub fn Bounds.reciprocal(self) -> Bounds {
  require not @low.is_zero(), not @high.is_zero()
  claim result.bits == @bits
  claim if @high.value() == power(2, @bits) { result.low.value() == power(2, @bits) }
  claim result.lower().is_at_most(@upper().inverse())
    and @lower().inverse().is_at_most(result.upper())
  claim every a: Fraction {
    if @holds(a.top, a.bottom) { result.holds(a.bottom, a.top) }
  } by {
    reciprocal_is_held(self, result, a)
  }

  one = nat.of(1).shl(@bits).shl(@bits)
  Bounds { low: nat.divide(one, @high, :down), high: nat.divide(one, @low, :up), bits: @bits }
}

// Returns the same number at another precision. Nothing is lost if that's a higher one.
pub fn Bounds.with_bits(self, bits: Size) -> Bounds {
  claim result.bits == bits and result.covers(self)
  claim if @is_zero() { result.is_zero() }
  claim every a: Fraction {
    if @holds(a.top, a.bottom) { result.holds(a.top, a.bottom) }
  }

  Bounds {
    low: nat.shift_right(@low.shl(bits), @bits, :down),
    high: nat.shift_right(@high.shl(bits), @bits, :up),
    bits,
  }
}

// Returns bounds for anything from 0 up to this number, such as the rest of a series.
pub fn Bounds.or_less(self) -> Bounds {
  claim every a: Fraction, b: Fraction {
    if @holds(a.top, a.bottom) and b.bottom > 0 and 0 <= b.top * a.bottom <= a.top * b.bottom {
      result.holds(b.top, b.bottom)
    }
  }

  Bounds { low: Nat.zero(), high: @high, bits: @bits }
}

// Returns bounds for anything from this number up to `other`.
pub fn Bounds.up_to(self, other: Bounds) -> Bounds {
  require other.bits == @bits
  claim every a: Fraction {
    if @lower().is_at_most(a) and a.is_at_most(other.upper()) { result.holds(a.top, a.bottom) }
  }

  Bounds { low: @low, high: other.high, bits: @bits }
}
