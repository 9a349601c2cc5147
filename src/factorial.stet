// The logarithm of a product of billions of consecutive factors, in a few dozen operations.
import big { Nat, power }
import ./fixed { Bounds }
import ./fraction { Fraction }
import ./logarithm
import ./nat
import ./series
import ./stirling { falling }

part factorial_lemmas

// From here up, what's left out of Stirling's series below is less than 1e-19.
const stirling_from = 64

// size^count over the falling product from `first`, or over 1 if that's 0.
pub spec fn over_falling(size: Int, first: Int, unit: Int, count: Int) -> Fraction {
  fraction.of(power(size, count), max(falling(first, unit, count), 1))
}

// Returns -ln of the product of (first - k) / size, for k in 0..count.
//
// `first` needn't be whole, so it's in units of 2^-bits. It's at most `size`, and the last factor
// is above 0.
pub fn ln_falling(size: Nat, first: Nat, count: Int, bits: Size) -> Bounds {
  require count > 0
  proved require (count - 1) * power(2, bits) < first.value() <= size.value() * power(2, bits)
  claim result.bits == bits
    and result.holds_ln(
      over_falling(size.value() * power(2, bits), first.value(), power(2, bits), count)
    )

  one = nat.of(1).shl(bits)
  whole = size.shl(bits)
  last = first.checked_sub(nat.of(count - 1).shl(bits)) else panic("the last factor is above 0")

  // Factors that are too small for Stirling's series are multiplied out.
  var smallest = last, left = count, product = nat.of(1)
  while left > 0 and nat.is_below(smallest, nat.of(stirling_from + 1).shl(bits)) {
    invariant 0 <= left <= count and smallest.value() == first.value() - (left - 1) * one.value()
    invariant product.value() * falling(first.value(), one.value(), left)
      == falling(first.value(), one.value(), count)

    product = product.mul(smallest)
    smallest = smallest.add(one)
    left -= 1
  }

  small_factors = series.ln_ratio(whole.pow(count - left), product, bits)
  proof stirling.factors_are_positive(first.value(), one.value(), count)
  if left == 0 { return small_factors }
  total = small_factors.plus(by_stirling(whole, first, nat.of(left), bits))
  proof both_parts_are_held(
    total,
    whole.value(),
    first.value(),
    one.value(),
    count,
    left,
    product.value(),
  )
  total
}

// With b = a - n, the product of the factors is a! / (b! size^n). Stirling's series says that
// ln x! = (x + 1/2) ln x - x + ln(2 pi) / 2 + c(x), so minus the product's logarithm is
//
//     n ln(size / a) + n + c(b) - (b + 1/2) ln(a / b) - c(a)
//
// In a large space both ratios are close to 1, so their series end after a few terms. `size` and
// `a` are in units of 2^-bits.
fn by_stirling(size: Nat, a: Nat, n: Nat, bits: Size) -> Bounds {
  proved require (n.value() + 1) * power(2, bits) <= a.value() <= size.value()
  claim result.bits == bits
    and result.holds_ln(over_falling(size.value(), a.value(), power(2, bits), n.value()))

  one = nat.of(1).shl(bits)
  b = nat.excess(a, n.shl(bits))
  b_and_a_half = fixed.ratio(b.shl(1).add(one), one.shl(1), bits)
  scaled = series.ln_ratio(size, a, bits).times_whole(n)
  ln_a_over_b = series.ln_ratio(a, b, bits)
  subtracted = b_and_a_half.times(ln_a_over_b)
  (at_b, at_a) = (correction(b, bits), correction(a, bits))
  total = scaled.plus(fixed.exactly(n, bits)).plus(at_b).minus(subtracted.plus(at_a))
  proof half_weight_is_held(a.value(), b.value(), b_and_a_half, ln_a_over_b, subtracted)
  proof formula_is_held(size.value(), a.value(), n.value(), scaled, subtracted, at_b, at_a, total)
  total
}

// Returns c(x) = 1/(12x) - 1/(360x^3) + 1/(1260x^5) - 1/(1680x^7) + …, for x in units of 2^-bits.
// For any x above 0, the rest is between 0 and the next term, 1/(1188x^9) (DLMF 5.11.ii).
fn correction(x: Nat, bits: Size) -> Bounds {
  proved require x.value() >= power(2, bits)
  claim result.bits == bits and holds_correction(result, x.value())

  first = fixed.ratio(nat.of(1).shl(bits), x, bits)
  square = first.times(first)
  third = first.times(square)
  fifth = third.times(square)
  seventh = fifth.times(square)
  ninth = seventh.times(square)
  proof powers_are_held(x.value(), first, square, third, fifth, seventh, ninth)
  added = first.over(nat.of(12)).plus(fifth.over(nat.of(1260)))
  subtracted = third.over(nat.of(360)).plus(seventh.over(nat.of(1680)))
  total = added.plus(ninth.over(nat.of(1188)).or_less()).minus(subtracted)
  proof terms_are_held(x.value(), first, third, fifth, seventh, ninth, total)
  total
}
