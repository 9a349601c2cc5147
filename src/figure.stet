// Decimal numbers of ten significant digits, which is how every bound is printed.
import big { Nat, power }
import ./fixed { Bounds }
import ./fraction { Fraction }
import ./nat { Direction }

const significant_digits = 10

type Digits = Int where 1_000_000_000 <= it < 10_000_000_000

// A positive figure is digits × 10^exponent. The chance that 10^19 identifiers avoid each other can
// have an exponent that doesn't fit in an Int.
pub type Figure = zero | positive(digits: Digits, exponent: i128)

pub const one: Figure = :positive(1_000_000_000, -9)

pub data Range { low: Figure, high: Figure }

// Returns the nearest figure on that side of top / bottom.
pub fn round(top: Nat, bottom: Nat, direction: Direction) -> Figure {
  require not bottom.is_zero()
  claim (result is :zero) == (top.value() == 0)
  claim result.is_rounded(top.value(), bottom.value(), direction)

  if top.is_zero() { return :zero }

  // Start a little too low, as log10(2) is about 0.30103, and go up until the digits fit.
  doublings = top.bit_length() - bottom.bit_length() - 1
  var exponent = i128(doublings) * 30_103 / 100_000 - significant_digits - 1
  ten = nat.of(10)
  loop {
    scaled_top = top.mul(ten.pow(Size(max(-exponent, 0))))
    scaled_bottom = bottom.mul(ten.pow(Size(max(exponent, 0))))
    if nat.divide(scaled_top, scaled_bottom, direction).to_u64() is some(digits)
        and digits < 10_000_000_000 {
      return :positive(Int(digits), exponent)
    }

    exponent += 1
  }
}

// Whether the figure is on that side of top / bottom, and less than one in its last digit away.
pub spec fn Figure.is_rounded(self, top: Int, bottom: Int, direction: Direction) -> Bool {
  :positive(digits, exponent) = self else return top == 0
  nat.is_rounded(digits, top * power(10, -exponent), bottom * power(10, exponent), direction)
}

pub spec fn ten_to_the(n: Int) -> Fraction { fraction.of(power(10, n), power(10, -n)) }

pub proof fn powers_of_ten_multiply(m: Int, n: Int) {
  claim ten_to_the(m + n).equals(ten_to_the(m).times(ten_to_the(n)))

  big.exponents_add(10, max(m, 0), max(n, 0))
  big.exponents_add(10, max(-m, 0), max(-n, 0))
  big.exponents_add(10, max(m + n, 0), max(-m, 0) + max(-n, 0))
  big.exponents_add(10, max(-m - n, 0), max(m, 0) + max(n, 0))
}

// The number that a figure stands for.
pub spec fn Figure.value(self) -> Fraction {
  claim result.top >= 0 and result.bottom > 0

  :positive(digits, exponent) = self else return Fraction { top: 0, bottom: 1 }
  Fraction { top: digits * power(10, exponent), bottom: power(10, -exponent) }
}

// Whether top / bottom is within the range.
pub spec fn Range.holds(self, top: Int, bottom: Int) -> Bool {
  bottom > 0
    and @low.value().top * bottom <= top * @low.value().bottom
    and top * @high.value().bottom <= @high.value().top * bottom
}

pub fn range_of(bounds: Bounds) -> Range {
  claim (result.high is :zero) == bounds.high.is_zero()
  claim result.low.value().is_at_most(bounds.lower())
    and bounds.upper().is_at_most(result.high.value())
  claim every a: Fraction {
    if bounds.holds(a.top, a.bottom) { result.holds(a.top, a.bottom) }
  }

  claim result.low.is_rounded(bounds.low.value(), power(2, bounds.bits), :down)
  claim result.high.is_rounded(bounds.high.value(), power(2, bounds.bits), :up)

  unit = nat.of(1).shl(bounds.bits)
  Range { low: round(bounds.low, unit, :down), high: round(bounds.high, unit, :up) }
}

// Multiplies by 10^places.
pub fn Figure.shifted(self, places: i128) -> Figure {
  claim result.value().equals(@value().times(ten_to_the(places))) by {
    if self is :positive(_, exponent) { powers_of_ten_multiply(exponent, places) }
  }

  match self {
    :zero => :zero
    :positive(digits, exponent) => :positive(digits, exponent + places)
  }
}

pub fn Range.shifted(self, places: i128) -> Range {
  Range { low: @low.shifted(places), high: @high.shifted(places) }
}

pub fn Figure.is_at_most(self, other: Figure) -> Bool {
  claim result == is_no_larger(self, other)
  claim result == @value().is_at_most(other.value()) by { values_compare(self, other) }

  :positive(digits, exponent) = self else return true
  :positive(other_digits, other_exponent) = other else return false
  (exponent, digits) <= (other_exponent, other_digits)
}

// Compares two figures by the gap between their exponents, as a step toward comparing their values.
spec fn is_no_larger(a: Figure, b: Figure) -> Bool {
  :positive(a_digits, a_exponent) = a else return true
  :positive(b_digits, b_exponent) = b else return false
  a_digits * power(10, a_exponent - b_exponent) <= b_digits * power(10, b_exponent - a_exponent)
}

proof fn values_compare(a: Figure, b: Figure) {
  claim is_no_larger(a, b) == a.value().is_at_most(b.value())

  if (a, b) is (:positive(a_digits, m), :positive(b_digits, n)) {
    (left, right) = (max(m, 0) + max(-n, 0), max(n, 0) + max(-m, 0))
    common = min(left, right)
    big.exponents_add(10, max(m, 0), max(-n, 0))
    big.exponents_add(10, max(n, 0), max(-m, 0))
    big.exponents_add(10, max(m - n, 0), common)
    big.exponents_add(10, max(n - m, 0), common)
    prove a.value().top * b.value().bottom == a_digits * power(10, m - n) * power(10, common)
    prove b.value().top * a.value().bottom == b_digits * power(10, n - m) * power(10, common)
  }
}

// A figure is written out in full unless it needs a long run of zeros.
pub Figure is Shown {
  fn text(self) -> Text {
    :positive(digits, exponent) = self else return "0"
    magnitude = exponent + significant_digits - 1
    if 0 <= magnitude < significant_digits {
      with_point("{digits}", Int(magnitude) + 1)
    } else if -4 <= magnitude < 0 {
      with_point("0".repeat(Int(-magnitude)) + "{digits}", 1)
    } else {
      "{with_point("{digits}", 1)}e{magnitude}"
    }
  }
}

fn with_point(digits: Str, whole_digits: Size) -> Text {
  if whole_digits == digits.size { return digits }
  "{digits[..whole_digits]}.{digits[whole_digits..]}".without_trailing_zeros()
}
