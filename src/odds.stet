// The odds of a clash among many pools.
//
// Think of the pools as drawn one after another, from the smallest space to the largest. The chance
// of no clash is the product of each draw's chance of being free, given that there's been no clash
// so far, and that depends only on how many earlier identifiers are in its space. If spaces are
// equal or nested, that number is known exactly. Otherwise its average is bounded.
// src/twins.stet explains what changes when case is ignored.
import big { Nat }
import ./crowding { Crowding }
import ./draws { is_nested }
import ./exponential
import ./figure { Range }
import ./fixed { Bounds }
import ./fraction { Fraction }
import ./groups { Group, Layer, Overlap, all_pools, pools_in }
import ./hazard { Chances, Hazard, Hazards }
import ./nat
import ./pairs { Scale, is_scale }
import ./pools { Pool }
import ./space
import ./twins

part odds_chance_lemmas, odds_pair_lemmas

pub type Odds {
  hazards: Hazards = Hazards { least: hazard.zero(), most: hazard.zero() },
  pairs: Pairs = Pairs {},
}

// The expected numbers of matching pairs.
data Pairs {
  within_pools: Bounds = fixed.exactly(Nat.zero(), 0),
  between_pools: Bounds = fixed.exactly(Nat.zero(), 0),
}

// How many pairs of identifiers there are that could match: inside the pools whose duplicates are
// possible, inside those whose duplicates were prevented, and between pools.
data Candidates { possible: Nat, prevented: Nat, between_pools: Nat }

pub data Summary { chances: Chances, pairs: Range, pairs_between_pools: Range }

// The groups, each one's odds, and the odds of all the pools together.
pub data Survey { groups: List<Group>, by_group: List<Odds>, total: Odds }

// Whether the expected numbers of matching pairs among these pools are within the bounds.
pub spec fn Odds.has_pairs_of(self, pools: [Pool]) -> Bool {
  every scale: Scale {
    if is_scale(pools, scale.value) {
      @pairs.within_pools.holds(pairs.within(pools, scale.value), scale.value * scale.value)
        and @pairs.between_pools.holds(pairs.between(pools, scale.value), scale.value * scale.value)
    }
  }
}

// Whether this chance of no clash goes with a hazard from the least to the most.
pub spec fn Odds.holds(self, no_clash: Fraction) -> Bool {
  @hazards.least.caps(no_clash) and @hazards.most.floors(no_clash)
}

pub spec fn Odds.has_chance_of(self, group: Group) -> Bool {
  if is_nested(group) { @holds(draws.no_clash_in_layers(group, group.layers.size)) } else { true }
}

pub spec fn are_disjoint(pools: [Pool]) -> Bool {
  every j in 0..pools.size {
    every i in 0..j {
      space.in_both(pools[i].format.compared, pools[j].format.compared) == 0
    }
  }
}

pub spec fn never_repeats(pool: Pool) -> Bool {
  pool.duplicates == :prevented
    and pool.count <= pool.format.compared.capacity()
    and not pool.format.compared.has_twins()
}

// Separates the pools, and works out the odds of each group and of them all.
pub fn survey(pools: [Pool]) -> Survey {
  // Disjoint pools have exactly zero chance of clashing with each other, and not just a tiny one.
  claim if are_disjoint(pools) {
    result.total.pairs.between_pools.is_zero()
      and (result.total.hazards.most.is_zero() or not pools.all(pool => never_repeats(pool)))
  }

  // The groups have just these pools, and no overlap is missed.
  claim is_permutation(all_pools(result.groups), pools) and groups.are_all_apart(result.groups)
  claim every group in result.groups { group.is_right() }

  // The bounds hold the exact values, in all and for each group.
  claim if result.groups.all(group => is_nested(group)) {
    result.total.holds(draws.no_clash_in_groups(result.groups))
  }

  claim result.total.has_pairs_of(pools)
  claim result.by_group.size == result.groups.size
  claim every at, odds in result.by_group {
    odds.has_pairs_of(pools_in(result.groups[at].layers)) and odds.has_chance_of(result.groups[at])
  }

  separated = groups.separate(pools)
  var total = Odds {}, by_group = List<Odds>()
  for at, group in separated {
    invariant total.has_pairs_of(all_pools(separated[..at]))
    invariant if separated[..at].all(each => is_nested(each)) {
      total.holds(draws.no_clash_in_groups(separated[..at]))
    }

    odds = of_group(group)
    proof disjoint_pools_are_alone(group, pools)
    spec before = total
    total = total.plus(odds)
    proof group_is_added(separated, at, before, odds, total)
    by_group.push(odds)
  }

  proof order_is_ignored(total, all_pools(separated), pools)
  Survey { groups: separated, by_group, total }
}

fn of_group(group: Group) -> Odds {
  proved require group.is_right()
  claim result.has_pairs_of(pools_in(group.layers))
  claim result.has_chance_of(group)
  claim if are_alone(group) { result.pairs.between_pools.is_zero() }
  claim if are_alone(group) and never_repeat(group) { result.hazards.most.is_zero() }

  crowdings = crowding.of_group(group)
  var odds = Odds {}
  for at, layer in group.layers {
    invariant odds.has_pairs_of(pools_in(group.layers[..at]))
    invariant if are_alone(group) and never_repeat(group) {
      odds.hazards.least == odds.hazards.most and odds.hazards.most.is_zero()
    }

    invariant if is_nested(group) {
      odds.hazards.least == odds.hazards.most and odds.holds(draws.no_clash_in_layers(group, at))
    }

    bits = hazard.bits_for(layer.size)
    taken = taken_by_earlier(group, crowdings, at, bits)
    hazards = if layer.space.has_twins() {
      twins.hazards_of(layer, crowdings[at], taken)
    } else {
      hazards_without_twins(layer, taken)
    }

    proof taken.low.equals_by_value(taken.high)
    spec before = odds
    added = Odds { hazards, pairs: pairs_added_by(group, at, bits) }
    odds = odds.plus(added)
    proof layer_is_added(group, at, before, added, odds)
  }

  if odds.hazards.least != odds.hazards.most { odds.narrow_by_pairs(group) }
  odds
}

// Bounds the hazard of drawing a layer's pools, after the earlier layers.
fn hazards_without_twins(layer: Layer, taken_before: Bounds) -> Hazards {
  proved require layer.size.value() > 0
  claim are_hazards_of(result, layer.pools, layer.size.value(), taken_before)
  claim if taken_before.low == taken_before.high { result.least == result.most }
  claim if taken_before.is_zero()
      and layer.is_right()
      and layer.pools is [only]
      and never_repeats(only) {
    result.most.is_zero()
  }

  bits = taken_before.bits
  var taken = copy taken_before, total = Hazards { least: hazard.zero(), most: hazard.zero() }
  for at, pool in layer.pools {
    invariant is_moved(taken, taken_before, layer.pools[..at].sum(each => each.count))
    invariant are_hazards_of(total, layer.pools[..at], layer.size.value(), taken_before)
    invariant if taken_before.low == taken_before.high {
      taken.low == taken.high and total.least == total.most
    }

    invariant if taken_before.is_zero()
        and layer.is_right()
        and layer.pools is [only]
        and never_repeats(only) {
      total.most.is_zero()
    }

    low = hazard.of_draws(layer.size, taken.low, pool.count, pool.duplicates, bits)
    high = if taken.high == taken.low {
      copy low
    } else {
      hazard.of_draws(layer.size, taken.high, pool.count, pool.duplicates, bits)
    }

    spec before = total
    added = Hazards { least: low, most: high }
    total = total.plus(added)
    proof pool_is_added(
      layer.pools[..at + 1],
      layer.size.value(),
      taken_before,
      taken,
      before,
      added,
      total,
    )
    taken = taken.plus(fixed.exactly(nat.of(pool.count), bits))
  }

  total
}

// Where a nearly full space partly overlaps another, the bounds above are far apart, and these
// simpler ones can be closer.
fn Odds.narrow_by_pairs(edit self, group: Group) {
  proved require group.is_right()
  claim @pairs == old @pairs

  // The two inequalities below aren't proved, but any chance that meets them is kept.
  claim every no_clash: Fraction {
    if (old self).holds(no_clash)
        and not group.has_twins()
        and meets_markov(no_clash, self)
        and meets_hoeffding(no_clash, group) {
      @holds(no_clash)
    }
  }

  // A clash is no likelier than its expected number of pairs (Markov's inequality).
  ceiling = hazard.of_chance(@pairs.total())
  proof markov_is_rounded_up(self, @pairs.total())
  if ceiling.is_below(@hazards.most) { @hazards.most = ceiling }

  // Two layers that expect p matching pairs avoid each other with a chance of at most e^-p, since
  // drawing without replacement is the more concentrated (Hoeffding 1963, theorem 4).
  for at, layer in group.layers {
    for overlap in layer.overlaps {
      if overlap.other > at { continue }
      expected = pairs_in(group, layer, overlap)
      proof hoeffding_caps(expected, group, layer, overlap)
      @raise_least(twins.sure_hazard_between(expected, layer, group.layers[overlap.other]))
    }

    // With no twins, the least hazard already has all of a layer's clashes with itself.
    if layer.space.has_twins() {
      inside = pairs_inside(layer, hazard.bits_for(layer.size))
      @raise_least(twins.sure_hazard_inside(inside.within_pools.plus(inside.between_pools), layer))
    }
  }
}

fn Odds.raise_least(edit self, take floor: Hazard) {
  if @hazards.least.is_below(floor) { @hazards.least = floor }
}

// Bounds how many of this layer's ways the identifiers of earlier layers take.
fn taken_by_earlier(group: Group, crowdings: [Crowding], at: Size, bits: Size) -> Bounds {
  proved require group.is_right() and at < group.layers.size
  claim if group.layers[at].overlaps.is_empty() { result.is_zero() }
  claim if is_nested(group) {
    is_exactly(result, draws.taken_inside(group, group.layers[at].overlaps, at))
  }

  doublings = group.layers[at].space.doublings
  var taken = fixed.exactly(Nat.zero(), bits)
  for done, overlap in group.layers[at].overlaps {
    invariant if is_nested(group) {
      is_exactly(taken, draws.taken_inside(group, group.layers[at].overlaps[..done], at))
    }

    proof earlier_layer_is_inside(group, at, overlap)
    if overlap.other > at { continue }
    earlier = group.layers[overlap.other]
    taken = taken.plus(
      crowdings[overlap.other].taken_by(earlier.count, earlier, overlap.size, doublings, bits)
    )
  }

  taken
}

// Returns the pairs that match inside a layer's pools, and those between one of its pools and
// another, in it or in an earlier layer.
fn pairs_added_by(group: Group, at: Size, bits: Size) -> Pairs {
  proved require group.is_right() and at < group.layers.size
  claim are_pairs_added_by(group, at, result)
  claim if are_alone(group) { result.between_pools.is_zero() }

  layer = group.layers[at]
  Pairs { within_pools, between_pools: in_layer } = pairs_inside(layer, bits)
  var between_pools = in_layer
  for done, overlap in layer.overlaps {
    if overlap.other > at { continue }
    added = pairs_in(group, layer, overlap)
    spec before = between_pools
    between_pools = between_pools.plus(added)
    proof overlap_is_added(group, at, done, before, added, between_pools)
  }

  proof overlaps_are_all(group, at)
  Pairs { within_pools, between_pools }
}

// Returns the pairs that match inside a layer's pools, and those between two of them.
fn pairs_inside(layer: Layer, bits: Size) -> Pairs {
  proved require layer.is_right()
  claim are_pairs_inside(layer, result)
  claim if layer.pools.size == 1 { result.between_pools.is_zero() }

  if layer.space.has_twins() {
    pairs_with_twins(layer, bits)
  } else {
    pairs_without_twins(layer, bits)
  }
}

// Two draws match in one case out of `size`, and never if their pool prevented it.
fn pairs_without_twins(layer: Layer, bits: Size) -> Pairs {
  proved require layer.is_right() and not layer.space.has_twins()
  claim are_pairs_inside(layer, result)
  claim if layer.pools.size == 1 { result.between_pools.is_zero() }

  candidates = candidate_pairs(layer.pools)
  inside = Pairs {
    within_pools: fixed.ratio(candidates.possible, layer.size, bits),
    between_pools: fixed.ratio(candidates.between_pools, layer.size, bits),
  }

  proof repeats_are_counted(layer, inside)
  inside
}

// Two draws can go `all` ways, of which `matches` match. Preventing duplicates takes from both the
// `size` ways that repeat a draw, and leaves the twins.
fn pairs_with_twins(layer: Layer, bits: Size) -> Pairs {
  proved require layer.is_right()
  claim are_pairs_inside(layer, result)
  claim if layer.pools.size == 1 { result.between_pools.is_zero() }

  candidates = candidate_pairs(layer.pools)
  (matches, all) = (space.overlap(layer.space, layer.space), layer.size.mul(layer.size))
  proof space.overlaps_itself(layer.space)
  repeats = fixed.ratio(candidates.possible.mul(matches), all, bits)
  twinned = fixed.ratio(
    candidates.prevented.mul(nat.excess(matches, layer.size)),
    nat.excess(all, layer.size),
    bits,
  )
  inside = Pairs {
    within_pools: repeats.plus(twinned),
    between_pools: fixed.ratio(candidates.between_pools.mul(matches), all, bits),
  }

  proof twins_are_counted(layer, repeats, twinned, inside)
  inside
}

fn candidate_pairs(pools: [Pool]) -> Candidates {
  claim result.possible.value() == pools.sum(pool => pairs.own_pairs(pool, :possible))
  claim result.prevented.value() == pools.sum(pool => pairs.own_pairs(pool, :prevented))
  claim result.between_pools.value() == pairs.candidates(pools)
  claim if pools.size == 1 { result.between_pools.is_zero() }

  var possible = Nat.zero(), prevented = Nat.zero(), between = Nat.zero(), drawn = Nat.zero()
  for at, pool in pools {
    invariant possible.value() == pools[..at].sum(each => pairs.own_pairs(each, :possible))
    invariant prevented.value() == pools[..at].sum(each => pairs.own_pairs(each, :prevented))
    invariant drawn.value() == pools[..at].sum(each => each.count)

    count = nat.of(pool.count)
    own = count.mul(nat.excess(count, nat.of(1))).shr(1)
    match pool.duplicates {
      :possible => possible = possible.add(own)
      :prevented => prevented = prevented.add(own)
    }

    between = between.add(count.mul(drawn))
    drawn = drawn.add(count)
  }

  Candidates { possible, prevented, between_pools: between }
}

// Returns the expected number of pairs that match in one of a layer's overlaps.
fn pairs_in(group: Group, layer: Layer, overlap: Overlap) -> Bounds {
  claim holds_overlap(result, group, layer, overlap)

  other = group.layers[overlap.other]
  matches = layer.count.mul(other.count).mul(overlap.size)
  fixed.ratio(matches, layer.size.mul(other.size), hazard.bits_for(layer.size))
}

fn Pairs.total(self) -> Bounds { @within_pools.plus_at_finest(@between_pools) }

// Combines the odds of separate groups, or of one draw after another.
fn Odds.plus(self, other: Odds) -> Odds {
  claim adds_pairs(self, other, result) and adds_hazards(@hazards, other.hazards, result.hazards)
  claim if @hazards.least == @hazards.most and other.hazards.least == other.hazards.most {
    result.hazards.least == result.hazards.most
  }

  claim if @hazards.most.is_zero() and other.hazards.most.is_zero() {
    result.hazards.most.is_zero()
  }

  claim if @pairs.between_pools.is_zero() and other.pairs.between_pools.is_zero() {
    result.pairs.between_pools.is_zero()
  }

  Odds {
    hazards: @hazards.plus(other.hazards),
    pairs: Pairs {
      within_pools: @pairs.within_pools.plus_at_finest(other.pairs.within_pools),
      between_pools: @pairs.between_pools.plus_at_finest(other.pairs.between_pools),
    },
  }
}

pub fn Odds.summary(self) -> Summary {
  claim if @pairs.between_pools.is_zero() { result.pairs_between_pools.high is :zero }
  claim if @hazards.most.is_zero() { result.chances.clash.high is :zero }
  claim every no_clash: Fraction {
    if @holds(no_clash) {
      result.chances.caps(no_clash) and result.chances.floors(no_clash)
    }
  }

  claim every within: Fraction, between: Fraction {
    if @pairs.within_pools.holds(within.top, between.bottom)
        and @pairs.between_pools.holds(between.top, between.bottom) {
      result.pairs.holds(within.top + between.top, between.bottom)
        and result.pairs_between_pools.holds(between.top, between.bottom)
    }
  }

  all_pairs = @pairs.total()
  prove every within: Fraction, between: Fraction {
    if @pairs.within_pools.holds(within.top, between.bottom)
        and @pairs.between_pools.holds(between.top, between.bottom) {
      all_pairs.holds(within.top + between.top, between.bottom)
    }
  } by {
    fixed.sum_is_held(
      all_pairs, @pairs.within_pools, @pairs.between_pools, within.top, between.top, between.bottom,
    )
  }

  best = @hazards.least.chances()
  worst = if @hazards.most == @hazards.least { best } else { @hazards.most.chances() }
  Summary {
    chances: Chances {
      clash: Range { low: best.clash.low, high: worst.clash.high },
      no_clash: Range { low: worst.no_clash.low, high: best.no_clash.high },
    },
    pairs: figure.range_of(all_pairs),
    pairs_between_pools: figure.range_of(@pairs.between_pools),
  }
}
