// The odds of a clash among many pools.
//
// Think of the pools as drawn one after another, from the smallest space to the largest. The chance
// of no clash is the product of each draw's chance of being free, given that there's been no clash
// so far, and that depends only on how many earlier identifiers are in its space. If spaces are
// equal or nested, that number is known exactly. Otherwise its average is bounded.
import big { Nat }
import ./crowding { Crowding }
import ./figure { Range }
import ./fixed { Bounds }
import ./groups { Group, Layer, Overlap }
import ./hazard { Chances, Hazard }
import ./nat

pub type Odds {
  // The true hazard is between these two.
  least: Hazard = hazard.zero(),
  most: Hazard = hazard.zero(),

  // The expected numbers of matching pairs.
  within_pools: Bounds = fixed.exactly(Nat.zero(), 0),
  between_pools: Bounds = fixed.exactly(Nat.zero(), 0),
}

pub data Summary { chances: Chances, pairs: Range, pairs_between_pools: Range }

pub fn of_group(group: Group) -> Odds {
  crowdings = crowding.of_group(group)
  var odds = Odds {}
  for at, layer in group.layers {
    bits = hazard.bits_for(layer.size)
    var taken = taken_by_earlier(group, crowdings, at, bits)
    for pool in layer.pools {
      least = hazard.of_draws(layer.size, taken.low, pool.count, pool.duplicates, bits)
      most = if taken.high == taken.low {
        least
      } else {
        hazard.of_draws(layer.size, taken.high, pool.count, pool.duplicates, bits)
      }

      odds = odds.plus(Odds { least, most })
      taken = taken.plus(fixed.exactly(nat.of(pool.count), bits))
    }

    odds = odds.plus(pairs_added_by(group, at, bits))
  }

  if odds.least != odds.most { odds.narrow_by_pairs(group) }
  odds
}

// Where a nearly full space partly overlaps another, the bounds above are far apart, and these
// simpler ones can be closer.
fn Odds.narrow_by_pairs(edit self, group: Group) {
  // A clash is no likelier than its expected number of pairs (Markov's inequality).
  ceiling = hazard.of_chance(@pairs())
  if ceiling.is_below(@most) { @most = ceiling }

  // Two layers that expect p matching pairs avoid each other with a chance of at most e^-p, since
  // drawing without replacement is the more concentrated (Hoeffding 1963, theorem 4).
  for at, layer in group.layers {
    for overlap in layer.overlaps {
      if overlap.other > at { continue }
      floor: Hazard = :finite(pairs_in(group, layer, overlap))
      if @least.is_below(floor) { @least = floor }
    }
  }
}

// Bounds how many identifiers of earlier layers are in this one's space.
fn taken_by_earlier(group: Group, crowdings: [Crowding], at: Size, bits: Size) -> Bounds {
  var taken = fixed.exactly(Nat.zero(), bits)
  for overlap in group.layers[at].overlaps {
    if overlap.other > at { continue }
    earlier = group.layers[overlap.other]
    taken = taken.plus(crowdings[overlap.other].count_in(earlier, overlap.size, bits))
  }

  taken
}

// Returns the pairs that match inside a layer, or between it and an earlier one.
fn pairs_added_by(group: Group, at: Size, bits: Size) -> Odds {
  layer = group.layers[at]
  var within = Nat.zero(), between = Nat.zero(), drawn = Nat.zero()
  for pool in layer.pools {
    count = nat.of(pool.count)
    if pool.duplicates == :possible {
      within = within.add(count.mul(nat.excess(count, nat.of(1))).shr(1))
    }

    between = between.add(count.mul(drawn))
    drawn = drawn.add(count)
  }

  var between_pools = fixed.ratio(between, layer.size, bits)
  for overlap in layer.overlaps {
    if overlap.other > at { continue }
    between_pools = between_pools.plus(pairs_in(group, layer, overlap))
  }

  Odds { within_pools: fixed.ratio(within, layer.size, bits), between_pools }
}

// Returns the expected number of pairs that match in one of a layer's overlaps.
fn pairs_in(group: Group, layer: Layer, overlap: Overlap) -> Bounds {
  other = group.layers[overlap.other]
  matches = layer.count.mul(other.count).mul(overlap.size)
  fixed.ratio(matches, layer.size.mul(other.size), hazard.bits_for(layer.size))
}

fn Odds.pairs(self) -> Bounds { @within_pools.plus_at_finest(@between_pools) }

// Combines the odds of separate groups, or of one draw after another.
pub fn Odds.plus(self, other: Odds) -> Odds {
  Odds {
    least: @least.plus(other.least),
    most: @most.plus(other.most),
    within_pools: @within_pools.plus_at_finest(other.within_pools),
    between_pools: @between_pools.plus_at_finest(other.between_pools),
  }
}

pub fn Odds.summary(self) -> Summary {
  best = @least.chances()
  worst = if @most == @least { best } else { @most.chances() }
  Summary {
    chances: Chances {
      clash: Range { low: best.clash.low, high: worst.clash.high },
      no_clash: Range { low: worst.no_clash.low, high: best.no_clash.high },
    },
    pairs: figure.range_of(@pairs()),
    pairs_between_pools: figure.range_of(@between_pools),
  }
}

pub fn total(all: [Odds]) -> Odds {
  var sum = Odds {}
  for odds in all { sum = sum.plus(odds) }
  sum
}
