// That the bounds hold the true value is proved. These show that they're close to it too.
fn ends(bounds: Bounds) -> Text { "{bounds.low}..{bounds.high}" }

// Sixteenths are coarse enough to work by hand.
fn sixteenths(top: Int, bottom: Int) -> Bounds { ratio(nat.of(top), nat.of(bottom), 4) }

test "a ratio is exact, or else lies between neighbors" {
  expect ends(sixteenths(3, 4)) == "12..12"
  expect ends(sixteenths(1, 3)) == "5..6"
  expect ends(sixteenths(0, 3)) == "0..0"
}

test "each operation rounds outward, and no further" {
  third = sixteenths(1, 3)
  expect ends(third.plus(third)) == "10..12"
  expect ends(sixteenths(1, 1).minus(third)) == "10..11"
  expect ends(third.minus(third)) == "0..1"
  expect ends(third.times(third)) == "1..3"
  expect ends(third.times_whole(nat.of(3))) == "15..18"
  expect ends(third.over(nat.of(4))) == "1..2"
  expect ends(third.reciprocal()) == "42..52"
  expect ends(third.with_bits(2)) == "1..2"
  expect ends(third.with_bits(6)) == "20..24"
  expect ends(third.or_less()) == "0..6"
}

test "a bit that's lost many words down still raises the upper bound" {
  just_over_one = ratio(nat.of(1).shl(200).add(nat.of(1)), nat.of(1).shl(200), 200)
  expect ends(just_over_one.with_bits(0)) == "1..2"
  square = just_over_one.times(just_over_one)
  expect square.low == nat.of(1).shl(200).add(nat.of(2))
  expect square.high == nat.of(1).shl(200).add(nat.of(3))
}
