import ./helpers { FewBits, holds_float, sure_digits }

test "well-known constants, to 60 places" {
  expect sure_digits(ln_ratio(nat.of(2), nat.of(1), 256), 60)
    == "693147180559945309417232121458176568075500134360255254120680"
  expect sure_digits(ln_ratio(nat.of(10), nat.of(1), 256), 60)
    == "2302585092994045684017991454684364207601101488628772976033327"
  expect sure_digits(exp(fixed.exactly(nat.of(1), 256)), 60)
    == "2718281828459045235360287471352662497757247093699959574966967"
}

test "ln 1 and e^0 are exact" {
  expect ln_ratio(nat.of(7), nat.of(7), 64) == fixed.exactly(nat.of(0), 64)
  expect exp(fixed.exactly(nat.of(0), 64)) == fixed.exactly(nat.of(1), 64)
}

test "a ratio that's barely above 1 keeps its digits" {
  large = nat.of(10).pow(40)
  expect sure_digits(ln_ratio(large.add(nat.of(1)), large, 512), 85)
    == "999999999999999999999999999999999999999950000"
}

test "a logarithm is within its bounds at any precision" (a: u16, b: u16, bits: FewBits) {
  bottom = Int(a) + 1
  top = bottom + b
  expect holds_float(ln_ratio(nat.of(top), nat.of(bottom), bits), (F64(top) / F64(bottom)).ln())
}

test "an exponential is within its bounds at any precision" (top: u8, bits: FewBits) {
  expect holds_float(exp(fixed.ratio(nat.of(top), nat.of(48), bits)), (F64(top) / 48.0).exp())
}
