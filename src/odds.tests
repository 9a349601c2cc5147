import ./format { Format }
import ./hazard { Duplicates }
import ./helpers {
  Cased, Listed, Tiny, every_identifier, holds_exactly, holds_tightly, shown, space_of,
}
import ./model { TinyPool, TinyPools }

fn summary_of(pools: [Pool]) -> Summary { survey(pools).total.summary() }

fn is_nested_or_disjoint(a: Pool, b: Pool) -> Bool {
  (in_a, in_b) = (every_identifier(a.format.compared), every_identifier(b.format.compared))
  both = in_a.count(identifier => in_b.has(identifier))
  both == 0 or both == in_a.size or both == in_b.size
}

fn check_against_model<S: Listed>(tiny: [TinyPool<S>], ignores_case: Bool = false) {
  described = model.pools_of(tiny)
  pools = if ignores_case { described.map(pool => pool.folded()) } else { described }
  found = summary_of(pools)
  safe = model.chance_of_no_clash(described, ignores_case)
  clashing = nat.excess(safe.bottom, safe.top)
  expect holds_exactly(found.chances.no_clash, safe.top, safe.bottom)
  expect holds_exactly(found.chances.clash, clashing, safe.bottom)
  expect (found.chances.clash.low is :zero) == clashing.is_zero()
  expect (found.chances.clash.high is :zero) == clashing.is_zero()

  has_twins = pools.any(pool => pool.format.compared.has_twins())
  if not has_twins and pools.all(a => pools.all(b => is_nested_or_disjoint(a, b))) {
    expect holds_tightly(found.chances.no_clash, safe.top, safe.bottom)
    expect holds_tightly(found.chances.clash, clashing, safe.bottom)
  }

  all = model.expected_pairs(described, true, ignores_case)
  between = model.expected_pairs(described, false, ignores_case)
  expect holds_tightly(found.pairs, all.top, all.bottom)
  expect holds_tightly(found.pairs_between_pools, between.top, between.bottom)
}

test "the bounds hold what's found by counting every outcome" (tiny: TinyPools<Tiny>) {
  check_against_model(tiny)
}

test "the bounds hold for every two small spaces" {
  (first, second) = (each(Tiny.all), each(Tiny.all))
  for duplicates in Duplicates.all {
    check_against_model([
      TinyPool { space: first, count: 2, duplicates },
      TinyPool { space: second, count: 1, duplicates: :possible },
    ])
  }
}

fn billions(prefix: Str, alphabet: Str, length: space.Length, duplicates: Duplicates) -> Pool {
  Pool {
    name: "",
    format: Format(space_of(prefix, alphabet, length)),
    count: 4_000_000_000,
    duplicates,
  }
}

test "disjoint pools have exactly zero chance of clashing with each other" {
  duplicates = each(Duplicates.all)
  found = summary_of([
    billions("", "hex", 16, duplicates),
    billions("", "hex", 17, duplicates),
    billions("u", "hex", 15, duplicates),
    billions("", "[A-Z]", 16, duplicates),
  ])
  expect shown(found.pairs_between_pools) == "0 0"
  expect (shown(found.chances.clash) == "0 0") == (duplicates == :prevented)
}

test "billions in nested spaces" {
  // The hazard is 4e9 * 4e9 / 2^64, and 2.2e-10 of that more.
  found = summary_of([billions("", "hex", 16, :prevented), billions("ab", "hex", 14, :prevented)])
  expect shown(found.chances.clash) == "0.5799416875 0.5799416876"
  expect shown(found.pairs) == "0.8673617379 0.867361738"
}

test "billions in spaces that partly overlap" {
  // They share a[2-7]{15}, so 1.6e19 * 6^15 / (16^16 * 32^15) = 1.0794917836e-11 pairs match.
  found = summary_of([billions("", "hex", 16, :prevented), billions("a", "base32", 15, :prevented)])
  expect shown(found.chances.clash) == "1.079491783e-11 1.079491784e-11"
}

test "the bounds hold for every three spaces that meet, from sparse to crowded" {
  spaces = [Tiny.ab, :abc, :bc, :cd, :a_then_abcd, :b_then_bcd]
  first = each(0..spaces.size - 2)
  second = each(first + 1..spaces.size - 1)
  for third in second + 1..spaces.size {
    for (a, b, c) in [(1, 1, 1), (2, 1, 1), (1, 2, 1), (1, 1, 2), (1, 1, 3), (3, 1, 1), (2, 2, 2)] {
      check_against_model([
        TinyPool { space: spaces[first], count: a, duplicates: :prevented },
        TinyPool { space: spaces[second], count: b, duplicates: :possible },
        TinyPool { space: spaces[third], count: c, duplicates: :prevented },
      ])
    }
  }
}

fn beside_a_full_space(hex_count: Int) -> Chances {
  full = space_of("a", "base36", 7)
  summary_of([
    Pool {
      name: "",
      format: Format(space_of("", "hex", 8)),
      count: hex_count,
      duplicates: :prevented,
    },
    Pool { name: "", format: Format(full), count: Int(36).pow(7), duplicates: :prevented },
  ]).chances
}

test "a full space that partly overlaps another still gives useful bounds" {
  // One identifier clashes just when it starts with an a, and 1 - e^(-1/16) is 0.06058693718.
  expect shown(beside_a_full_space(1).clash) == "0.06058693718 0.06250000001"
  expect shown(beside_a_full_space(1 << 32).clash) == "0.9999999999 1"
}

test "a tiny risk keeps its digits where three huge spaces partly overlap" {
  // Every two share one identifier, so 3 * 1.6e19 / 4^1000 pairs are expected.
  duplicates = each(Duplicates.all)
  found =
    summary_of(["[ab]", "[bc]", "[ac]"].map(alphabet => billions("", alphabet, 1000, duplicates)))
  (pairs, size) = (nat.of(4_000_000_000).pow(2).mul(nat.of(3)), nat.of(2).pow(1000))
  expect holds_tightly(found.pairs_between_pools, pairs, size.mul(size))
  expect match duplicates {
    :prevented => holds_tightly(found.chances.clash, pairs, size.mul(size))
    :possible =>
      holds_tightly(found.chances.clash, nat.of(3_999_999_999).mul(nat.of(6_000_000_000)), size)
  }
}

test "a near certainty isn't a sure thing where three spaces partly overlap" {
  // Every two share 4^28 identifiers, so 577.8 pairs are expected, and e^-pairs is 1.185157e-251.
  found = summary_of(["[a-h]", "[e-l]", "[a-di-l]"].map(alphabet => Pool {
    ..billions("", alphabet, 28, :prevented),
    count: 1_000_000_000_000_000_000,
  }))

  expect shown(found.chances.clash) == "0.9999999999 1"
  expect shown(found.chances.no_clash) == "1.185139027e-251 1.185209831e-251"
}

fn ignoring_case(pools: [Pool]) -> Summary { summary_of(pools.map(pool => pool.folded())) }

test "ignoring case, the bounds hold what's found by counting every outcome" (
  cased: TinyPools<Cased>,
) {
  check_against_model(cased, ignores_case: true)
}

test "ignoring case, the bounds hold for every two small spaces" {
  (first, second) = (each(Cased.all), each(Cased.all))
  for duplicates in Duplicates.all {
    for (a, b) in [(1, 1), (2, 0), (2, 1), (1, 3), (3, 2)] {
      drawn = [
        TinyPool { space: first, count: a, duplicates },
        TinyPool { space: second, count: b, duplicates: :prevented },
      ]
      check_against_model(drawn, ignores_case: true)
    }
  }
}

test "letters in both cases are as good as letters in one" {
  count = each(2, 1000, 4_000_000_000)
  (both, one) = (billions("", "[A-Za-z]", 14, :possible), billions("", "[a-z]", 14, :possible))
  inner = billions("Q", "[A-Z]", 13, :prevented)
  expect ignoring_case([Pool { ..both, count }, inner])
    == summary_of([Pool { ..one, count }, inner.folded()])
}

test "preventing duplicates doesn't prevent twins" {
  // Two of base62 are twins with the chance (114^22 - 62^22) / (62^22 (62^22 - 1)).
  found = ignoring_case([billions("", "base62", 22, :prevented)])
  expect shown(found.pairs) == "1.948775091e-15 1.948775092e-15"
  expect found.chances.clash == found.pairs and shown(found.pairs_between_pools) == "0 0"
}

fn base62_ignoring_case(count: Int, length: space.Length, duplicates: Duplicates) -> Chances {
  ignoring_case([Pool { ..billions("", "base62", length, duplicates), count }]).chances
}

test "a clash is certain just when there are more identifiers than can differ apart from case" {
  (length, duplicates) = (each(1, 2, 9), each(Duplicates.all))
  fullest = base62_ignoring_case(Int(36).pow(length), length, duplicates)
  expect fullest.no_clash.high is not :zero and fullest.clash.low != figure.one
  expect figure.one.shifted(-1).is_at_most(fullest.clash.low)

  overfull = base62_ignoring_case(Int(36).pow(length) + 1, length, duplicates)
  expect shown(overfull.clash) == "1 1" and shown(overfull.no_clash) == "0 0"
}

test "a near certainty of twins isn't a sure thing" {
  // 124.7 pairs are expected, and e^-pairs is 6.924724e-55.
  chances = base62_ignoring_case(4_000_000_000, 11, :prevented)
  expect shown(chances.clash) == "0.9999999999 1"
  expect shown(chances.no_clash) == "6.924652154e-55 6.924842251e-55"
}
