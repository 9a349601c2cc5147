import ./helpers
import ./numeral

fn both_ways(top: Int, bottom: Int) -> Text {
  "{round(nat.of(top), nat.of(bottom), :down)} {round(nat.of(top), nat.of(bottom), :up)}"
}

test both_ways {
  0, 7                            => "0 0"
  7, 7                            => "1 1"
  1200, 1                         => "1200 1200"
  1, 3                            => "0.3333333333 0.3333333334"
  1, 8000                         => "0.000125 0.000125"
  1, 80_000                       => "1.25e-5 1.25e-5"
  1, 1_000_000_000_000            => "1e-12 1e-12"
  9_999_999_999, 1                => "9999999999 9999999999"
  99_999_999_999, 10              => "9999999999 1e10"
  99_999_999_999, 100_000_000_000 => "0.9999999999 1"
  123_456_789_012, 1              => "1.23456789e11 1.234567891e11"
}

test "numbers far beyond a float's range" {
  huge = nat.of(2).pow(10_000)
  expect "{round(huge, nat.of(1), :down)}" == "1.995063116e3010"
  expect "{round(nat.of(1), huge, :up)}" == "5.01237275e-3011"
  expect "{one.shifted(-100_000_000_000_000_000_000)}" == "1e-100000000000000000000"
}

test "the printed text is the figure's value" (top: u32, bottom: u32) {
  (a, b) = (nat.of(top), nat.of(Int(bottom) + 1))
  low = "{round(a, b, :down)}".to_float() else panic("not a number")
  high = "{round(a, b, :up)}".to_float() else panic("not a number")
  expect low <= helpers.to_float(a, b) <= high <= low * 1.000_000_001_1
}

// Reading is proved exact, so this carries the claims about a figure over to its text.
test "the printed text reads back as exactly the figure" (drawn: Digits, far: Int) {
  for digits in [drawn, drawn / 1000 * 1000, 1_000_000_000, 1_000_000_001, 9_999_999_999] {
    for exponent in List.filled_by(40, at => at - 25) + [far / 2] {
      figure: Figure = :positive(digits, exponent)
      read = numeral.read("{figure}") else panic("not a number")
      for direction in Direction.all {
        expect round(read.digits, nat.of(1), direction).shifted(read.exponent) == figure
      }
    }
  }
}
