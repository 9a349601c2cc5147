import ./helpers { holds_tightly, shown }

fn chances_of(size: Nat, taken: Int, count: Int, duplicates: Duplicates) -> Chances {
  bits = bits_for(size)
  of_draws(size, nat.of(taken).shl(bits), count, duplicates, bits).chances()
}

// Checks both chances against the exact product of each draw's chance of being free.
fn check_draws(size: Nat, taken: Int, count: Int, duplicates: Duplicates) {
  var good = nat.of(1), all = nat.of(1)
  for drawn in 0..count {
    good = good.mul(nat.excess(size, nat.of(taken + drawn)))
    all = all.mul(if duplicates == :prevented { nat.excess(size, nat.of(drawn)) } else { size })
  }

  chances = chances_of(size, taken, count, duplicates)
  expect holds_tightly(chances.no_clash, good, all)
  expect holds_tightly(chances.clash, nat.excess(all, good), all)
}

test "23 people's birthdays" {
  expect shown(chances_of(nat.of(365), 0, 23, :possible).clash) == "0.5072972343 0.5072972344"
}

test "crowded spaces match the exact product" (
  count: u8,
  taken: u8,
  spare: u8,
  duplicates: Duplicates,
) {
  check_draws(nat.of(Int(count) + spare + 1), taken, count, duplicates)
}

test "spaces of any size match the exact product" (
  doublings: u8,
  count: u8,
  taken: u32,
  duplicates: Duplicates,
) {
  check_draws(nat.of(257).shl(doublings), taken, count, duplicates)
}

test "an impossible clash and a certain one are exact" {
  expect shown(chances_of(nat.of(10), 0, 10, :prevented).clash) == "0 0"
  expect shown(chances_of(nat.of(10), 0, 1, :possible).no_clash) == "1 1"
  expect shown(chances_of(nat.of(10), 10, 0, :possible).clash) == "0 0"
  expect shown(chances_of(nat.of(10), 0, 11, :possible).clash) == "1 1"
  expect shown(chances_of(nat.of(10), 4, 7, :prevented).no_clash) == "0 0"
}

test "a tiny risk keeps its digits" {
  expect shown(chances_of(nat.of(2).pow(10_000), 0, 2, :possible).clash)
    == "5.012372749e-3011 5.01237275e-3011"
}

test "a near certainty keeps its digits" {
  // Drawing every one of n identifiers has the chance n! / n^n, or about sqrt(2 pi n) / e^n.
  chances = chances_of(nat.of(1_000_000_000_000_000_000), 0, 1_000_000_000_000_000_000, :possible)
  expect shown(chances.clash) == "0.9999999999 1"
  expect shown(chances.no_clash)
    == "5.597073567e-434294481903251819 5.597073568e-434294481903251819"
}
