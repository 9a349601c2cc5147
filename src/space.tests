import ./helpers { Tiny, every_identifier, space_of }

test "sizes and overlaps match lists of the identifiers" {
  (a, b) = (each(Tiny.all).space(), each(Tiny.all).space())
  (in_a, in_b) = (every_identifier(a), every_identifier(b))
  expect a.size() == nat.of(in_a.size)
  expect overlap(a, b) == nat.of(in_a.count(identifier => in_b.has(identifier)))
}

test "a prefix can be another space's random characters" {
  bare = space_of("", "hex", 32)
  expect overlap(bare, space_of("cafe", "base36", 28)) == nat.of(16).pow(28)
  expect overlap(bare, space_of("user", "hex", 28)).is_zero()
  expect overlap(bare, space_of("CAFE", "hex", 28)).is_zero()
  expect overlap(bare, space_of("é", "hex", 30)).is_zero()
}

expect "{space_of("usr_", "hex", 16)}" == `usr_[0-9a-f]{16}`
