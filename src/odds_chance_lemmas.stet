// Why adding hazards by pool, by layer and by group multiplies the exact chances.
part of odds

spec fn adds_hazards(a: Hazards, b: Hazards, sum: Hazards) -> Bool {
  hazard.is_sum(sum.least, a.least, b.least) and hazard.is_sum(sum.most, a.most, b.most)
}

// Whether the two hazards are on either side of the exact one, for any number taken in the bounds.
spec fn are_hazards_of(hazards: Hazards, pools: [Pool], size: Int, taken: Bounds) -> Bool {
  every exact: Fraction {
    if taken.holds(exact.top, exact.bottom) {
      hazards.least.caps(draws.no_clash_in_pools(pools, size, exact))
        and hazards.most.floors(draws.no_clash_in_pools(pools, size, exact))
    }
  }
}

spec fn is_moved(after: Bounds, before: Bounds, n: Int) -> Bool {
  after.bits == before.bits
    and after.low.value() == before.low.value() + n * big.power(2, before.bits)
    and after.high.value() == before.high.value() + n * big.power(2, before.bits)
}

spec fn is_exactly(bounds: Bounds, n: Int) -> Bool {
  bounds.low.value() == n * big.power(2, bounds.bits) and bounds.high.value() == bounds.low.value()
}

proof fn pool_is_added(
  pools: [Pool],
  size: Int,
  first_taken: Bounds,
  taken: Bounds,
  before: Hazards,
  added: Hazards,
  after: Hazards,
) {
  require size > 0,
    pools.size > 0,
    is_moved(taken, first_taken, pools[..pools.size - 1].sum(pool => pool.count))
  require are_hazards_of(before, pools[..pools.size - 1], size, first_taken)
  require added.least.caps(
    draws.no_clash(
      size,
      taken.lower(),
      pools[pools.size - 1].count,
      pools[pools.size - 1].duplicates,
    )
  )
  require added.most.floors(
    draws.no_clash(
      size,
      taken.upper(),
      pools[pools.size - 1].count,
      pools[pools.size - 1].duplicates,
    )
  )
  require adds_hazards(before, added, after)
  claim are_hazards_of(after, pools, size, first_taken)

  (earlier, last) = (pools[..pools.size - 1], pools[pools.size - 1])
  prove every exact: Fraction {
    if first_taken.holds(exact.top, exact.bottom) {
      after.least.caps(draws.no_clash_in_pools(pools, size, exact))
        and after.most.floors(draws.no_clash_in_pools(pools, size, exact))
    }
  } by {
    now = exact.plus(fraction.whole(earlier.sum(pool => pool.count)))
    prove taken.lower().is_at_most(now) and now.is_at_most(taken.upper())
    chance = draws.no_clash(size, now, last.count, last.duplicates)
    draws.falls_with_taken(size, taken.lower(), now, last.count, last.duplicates)
    draws.falls_with_taken(size, now, taken.upper(), last.count, last.duplicates)
    hazard.loosens(
      added.least,
      chance,
      draws.no_clash(size, taken.lower(), last.count, last.duplicates),
    )
    hazard.loosens(
      added.most,
      draws.no_clash(size, taken.upper(), last.count, last.duplicates),
      chance,
    )
  }
}

proof fn earlier_layer_is_inside(group: Group, at: Int, overlap: Overlap) {
  require group.is_right(), 0 <= at < group.layers.size, group.layers[at].overlaps.has(overlap)
  claim overlap.other != at and overlap.other < group.layers.size
  claim if is_nested(group) and overlap.other < at {
    overlap.size == group.layers[overlap.other].size
  }

  overlap.size.equals_by_value(group.layers[overlap.other].size)
}

// Whether each layer has one pool, and overlaps nothing.
spec fn are_alone(group: Group) -> Bool {
  every layer in group.layers { layer.pools.size == 1 and layer.overlaps.is_empty() }
}

spec fn never_repeat(group: Group) -> Bool {
  every layer in group.layers { layer.pools.all(pool => never_repeats(pool)) }
}

proof fn disjoint_pools_are_alone(group: Group, pools: [Pool]) {
  require group.is_right(), groups.gathers(group.layers, pools)
  claim if are_disjoint(pools) { are_alone(group) }
  claim if pools.all(pool => never_repeats(pool)) { never_repeat(group) }

  if are_disjoint(pools) {
    prove every at, layer in group.layers {
      layer.pools.size == 1 and layer.overlaps.is_empty()
    } by {
      one_pool_has_the_space(pools, layer.space)
      prove groups.has_true_overlaps(layer.overlaps, group.layers.map(each => each.space), at)
      if layer.overlaps.first() is some(overlap) {
        other = group.layers[overlap.other]
        prove pools.has(layer.pools[0]) and pools.has(other.pools[0]) and layer.space != other.space
        space.order_is_ignored(layer.space, other.space)
      }
    }
  }
}

proof fn one_pool_has_the_space(pools: [Pool], own: space.Space) {
  require are_disjoint(pools)
  claim pools.filter(pool => pool.format.compared == own).size <= 1

  space.overlaps_itself(own)
  if pools.size > 0 { one_pool_has_the_space(pools[..pools.size - 1], own) }
}

spec fn meets_markov(no_clash: Fraction, odds: Odds) -> Bool {
  no_clash.complement()
    .is_at_most(odds.pairs.within_pools.upper().plus(odds.pairs.between_pools.upper()))
}

spec fn meets_hoeffding(no_clash: Fraction, group: Group) -> Bool {
  every layer in group.layers {
    every overlap in layer.overlaps {
      no_clash.top == 0
        or no_clash.top > 0
          and exponential.is_at_most(exact_pairs(group, layer, overlap), no_clash.inverse())
    }
  }
}

spec fn exact_pairs(group: Group, layer: Layer, overlap: Overlap) -> Fraction {
  other = group.layers.get(overlap.other) else return fraction.whole(0)
  fraction.of(
    layer.count.value() * other.count.value() * overlap.size.value(),
    max(layer.size.value() * other.size.value(), 1),
  )
}

proof fn hoeffding_caps(expected: Bounds, group: Group, layer: Layer, overlap: Overlap) {
  require group.layers.has(layer),
    layer.overlaps.has(overlap),
    holds_overlap(expected, group, layer, overlap)
  claim every no_clash: Fraction {
    if meets_hoeffding(no_clash, group) { Hazard.finite(expected).caps(no_clash) }
  } by {
    if no_clash.top > 0 {
      exponential.loosens(
        exact_pairs(group, layer, overlap),
        no_clash.inverse(),
        expected.lower(),
        no_clash.inverse(),
      )
    }
  }
}

proof fn markov_is_rounded_up(odds: Odds, all_pairs: Bounds) {
  require odds.pairs.within_pools.upper()
    .plus(odds.pairs.between_pools.upper())
    .is_at_most(all_pairs.upper())
  claim every no_clash: Fraction {
    if meets_markov(no_clash, odds) { no_clash.complement().is_at_most(all_pairs.upper()) }
  }
}
