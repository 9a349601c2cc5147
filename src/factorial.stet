// The logarithm of a product of billions of consecutive factors, in a few dozen operations.
import big { Nat }
import ./fixed { Bounds }
import ./nat
import ./series

// From here up, what's left out of Stirling's series below is less than 1e-19.
const stirling_from = 64

// Returns -ln of the product of (first - k) / size, for k in 0..count.
//
// `first` needn't be whole, so it's in units of 2^-bits. It's at most `size`, and the last factor
// is above 0.
pub fn ln_falling(size: Nat, first: Nat, count: Int, bits: Size) -> Bounds {
  require count > 0

  one = nat.of(1).shl(bits)
  whole = size.shl(bits)
  last = first.checked_sub(nat.of(count - 1).shl(bits)) else panic("the last factor is above 0")

  // Factors that are too small for Stirling's series are multiplied out.
  var smallest = last, left = count, product = nat.of(1)
  while left > 0 and nat.is_below(smallest, nat.of(stirling_from + 1).shl(bits)) {
    product = product.mul(smallest)
    smallest = smallest.add(one)
    left -= 1
  }

  small_factors = series.ln_ratio(whole.pow(count - left), product, bits)
  if left == 0 { return small_factors }
  small_factors.plus(by_stirling(whole, first, nat.of(left), bits))
}

// With b = a - n, the product of the factors is a! / (b! size^n). Stirling's series says that
// ln x! = (x + 1/2) ln x - x + ln(2 pi) / 2 + c(x), so minus the product's logarithm is
//
//     n ln(size / a) + n + c(b) - (b + 1/2) ln(a / b) - c(a)
//
// In a large space both ratios are close to 1, so their series end after a few terms. `size` and
// `a` are in units of 2^-bits.
fn by_stirling(size: Nat, a: Nat, n: Nat, bits: Size) -> Bounds {
  one = nat.of(1).shl(bits)
  b = nat.excess(a, n.shl(bits))
  b_and_a_half = fixed.ratio(b.shl(1).add(one), one.shl(1), bits)
  added = series.ln_ratio(size, a, bits).times_whole(n).plus(fixed.exactly(n, bits))
  subtracted = b_and_a_half.times(series.ln_ratio(a, b, bits))
  added.plus(correction(b, bits)).minus(subtracted.plus(correction(a, bits)))
}

// Returns c(x) = 1/(12x) - 1/(360x^3) + 1/(1260x^5) - 1/(1680x^7) + …, for x in units of 2^-bits.
// For any x above 0, the rest is between 0 and the next term, 1/(1188x^9) (DLMF 5.11.ii).
fn correction(x: Nat, bits: Size) -> Bounds {
  first = fixed.ratio(nat.of(1).shl(bits), x, bits)
  square = first.times(first)
  third = first.times(square)
  fifth = third.times(square)
  seventh = fifth.times(square)
  rest = seventh.times(square).over(nat.of(1188)).or_less()
  added = first.over(nat.of(12)).plus(fifth.over(nat.of(1260))).plus(rest)
  added.minus(third.over(nat.of(360)).plus(seventh.over(nat.of(1680))))
}
