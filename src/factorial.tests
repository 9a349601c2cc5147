import ./helpers { FewBits, holds_float, sure_digits }

// The plain version multiplies every factor out.
fn plain(size: Nat, first: Nat, count: Int, bits: Size) -> Bounds {
  var product = nat.of(1)
  for k in 0..count {
    product = product.mul(nat.excess(first, nat.of(k).shl(bits)))
  }

  series.ln_ratio(size.shl(bits).pow(count), product, bits)
}

test "the bounds hold the plain product's, on both sides of where Stirling's series starts" {
  bits = 192
  count = each(1, 2, 63, 64, 65, 66, 150)
  last_in_quarters = each(1, 4, 255, 256, 259, 260, 261, 4_000)
  first = nat.of(last_in_quarters + 4 * (count - 1)).shl(bits - 2)
  found = ln_falling(nat.of(2_000), first, count, bits)
  expected = plain(nat.of(2_000), first, count, bits)
  expect not nat.is_below(found.high, expected.low) and not nat.is_below(expected.high, found.low)
  expect sure_digits(found, 15) == sure_digits(expected, 15)
}

test "the bounds hold at any precision" (count: u8, spare: u8, gap: u16, bits: FewBits) {
  first = Int(count) + spare + 1
  size = first + gap
  var expected = 0.0
  for k in 0..=count { expected -= (F64(first - k) / F64(size)).ln() }
  found = ln_falling(nat.of(size), nat.of(first).shl(bits), Int(count) + 1, bits)
  expect holds_float(found, expected)
}

test "ten billion factors that are barely below 1" {
  size = nat.of(2).pow(128)

  // This is the sum of x + x^2 / 2 + x^3 / 3 over x = k / size, by the formulas for sums of powers.
  expect sure_digits(ln_falling(size, size.shl(512), 10_000_000_000, 512), 70)
    == "1469367938380922591108134733046108644376882935141385"
}
