// Why adding up by overlap, by layer and by group counts every pair once.
part of odds

spec fn adds_pairs(a: Odds, b: Odds, sum: Odds) -> Bool {
  fixed.is_sum(sum.pairs.within_pools, a.pairs.within_pools, b.pairs.within_pools)
    and fixed.is_sum(sum.pairs.between_pools, a.pairs.between_pools, b.pairs.between_pools)
}

proof fn order_is_ignored(odds: Odds, a: [Pool], b: [Pool]) {
  require odds.has_pairs_of(a), is_permutation(a, b)
  claim odds.has_pairs_of(b)

  prove every scale: Scale {
    if is_scale(b, scale.value) { is_scale(a, scale.value) }
  }

  prove every scale: Scale {
    pairs.between(a, scale.value) == pairs.between(b, scale.value)
      and pairs.within(a, scale.value) == pairs.within(b, scale.value)
  } by {
    pairs.order_is_ignored(a, b, scale.value)
  }
}

proof fn group_is_added(all: [Group], at: Int, before: Odds, added: Odds, after: Odds) {
  require 0 <= at < all.size, groups.are_all_apart(all), every group in all { group.is_right() }
  require before.has_pairs_of(all_pools(all[..at])), added.has_pairs_of(pools_in(all[at].layers))
  require adds_pairs(before, added, after)
  claim after.has_pairs_of(all_pools(all[..at + 1]))

  (earlier, more) = (all_pools(all[..at]), pools_in(all[at].layers))
  prove every scale: Scale {
    if is_scale(earlier + more, scale.value) { holds_pairs(after, earlier + more, scale.value) }
  } by {
    groups_expect_none(all[..at], all[at], scale.value)
    pairs_are_added(before, added, after, earlier, more, scale.value)
  }
}

proof fn groups_expect_none(earlier: [Group], group: Group, scale: Int) {
  require group.is_right(),
    every other in earlier { other.is_right() and groups.are_apart(other, group) }
  claim pairs.across(all_pools(earlier), pools_in(group.layers), scale) == 0

  if earlier.last() is some(last) {
    rest = earlier[..earlier.size - 1]
    groups_expect_none(rest, group, scale)
    pairs.across_splits(all_pools(rest), pools_in(last.layers), pools_in(group.layers), scale)
    pairs.none_across(pools_in(last.layers), pools_in(group.layers), scale)
  }
}

spec fn holds_pairs(odds: Odds, pools: [Pool], scale: Int) -> Bool {
  odds.pairs.within_pools.holds(pairs.within(pools, scale), scale * scale)
    and odds.pairs.between_pools.holds(pairs.between(pools, scale), scale * scale)
}

proof fn pairs_are_added(
  before: Odds,
  added: Odds,
  after: Odds,
  earlier: [Pool],
  more: [Pool],
  scale: Int,
) {
  require adds_pairs(before, added, after), holds_pairs(before, earlier, scale)
  require added.pairs.within_pools.holds(pairs.within(more, scale), scale * scale)
  require added.pairs.between_pools.holds(
    pairs.between(more, scale) + pairs.across(earlier, more, scale),
    scale * scale,
  )
  claim holds_pairs(after, earlier + more, scale)

  pairs.lists_join(earlier, more, scale)
  fixed.sum_is_held(
    after.pairs.within_pools,
    before.pairs.within_pools,
    added.pairs.within_pools,
    pairs.within(earlier, scale),
    pairs.within(more, scale),
    scale * scale,
  )
  fixed.sum_is_held(
    after.pairs.between_pools,
    before.pairs.between_pools,
    added.pairs.between_pools,
    pairs.between(earlier, scale),
    pairs.between(more, scale) + pairs.across(earlier, more, scale),
    scale * scale,
  )
}

// Whether the scale suits the layers up to and including this one.
spec fn suits(group: Group, at: Int, scale: Int) -> Bool {
  0 <= at < group.layers.size
    and scale > 0
    and every i in 0..at + 1 { pairs.divides(group.layers[i].space, scale) }
}

spec fn are_pairs_added_by(group: Group, at: Int, found: Pairs) -> Bool {
  every scale: Scale {
    if suits(group, at, scale.value) {
      found.within_pools.holds(
        pairs.within(group.layers[at].pools, scale.value),
        scale.value * scale.value,
      )
        and found.between_pools.holds(
          pairs.between(group.layers[at].pools, scale.value)
            + pairs.across(pools_in(group.layers[..at]), group.layers[at].pools, scale.value),
          scale.value * scale.value,
        )
    }
  }
}

proof fn layer_is_added(group: Group, at: Int, before: Odds, added: Odds, after: Odds) {
  require 0 <= at < group.layers.size, group.is_right(), adds_pairs(before, added, after)
  require before.has_pairs_of(pools_in(group.layers[..at]))
  require are_pairs_added_by(group, at, added.pairs)
  claim after.has_pairs_of(pools_in(group.layers[..at + 1]))

  (earlier, more) = (pools_in(group.layers[..at]), group.layers[at].pools)
  prove pools_in(group.layers[..at + 1]) == earlier + more
  prove every scale: Scale {
    if is_scale(earlier + more, scale.value) { holds_pairs(after, earlier + more, scale.value) }
  } by {
    prove every i in 0..at + 1 { (earlier + more).has(group.layers[i].pools[0]) }
    prove suits(group, at, scale.value) and is_scale(earlier, scale.value)
    pairs_are_added(before, added, after, earlier, more, scale.value)
  }
}

// The pairs that are expected in those overlaps that are with a layer before `end`.
spec fn in_overlaps(group: Group, layer: Layer, overlaps: [Overlap], end: Int, scale: Int) -> Int {
  overlaps.sum(overlap => if overlap.other < end {
    with_layer(group, overlap.other, layer, scale)
  } else {
    0
  })
}

spec fn with_layer(group: Group, at: Int, layer: Layer, scale: Int) -> Int {
  opaque

  other = group.layers.get(at) else return 0
  pairs.across(other.pools, layer.pools, scale)
}

spec fn has_overlaps_so_far(between: Bounds, group: Group, at: Int, done: Int) -> Bool {
  every scale: Scale {
    if suits(group, at, scale.value) and 0 <= done <= group.layers[at].overlaps.size {
      between.holds(so_far(group, at, done, scale.value), scale.value * scale.value)
    }
  }
}

spec fn so_far(group: Group, at: Int, done: Int, scale: Int) -> Int {
  require 0 <= at < group.layers.size, 0 <= done <= group.layers[at].overlaps.size

  layer = group.layers[at]
  pairs.between(layer.pools, scale) + in_overlaps(group, layer, layer.overlaps[..done], at, scale)
}

spec fn are_pairs_inside(layer: Layer, found: Pairs) -> Bool {
  every scale: Scale {
    if scale.value > 0 and pairs.divides(layer.space, scale.value) {
      found.within_pools.holds(pairs.within(layer.pools, scale.value), scale.value * scale.value)
        and found.between_pools.holds(
          pairs.between(layer.pools, scale.value),
          scale.value * scale.value,
        )
    }
  }
}

proof fn repeats_are_counted(layer: Layer, found: Pairs) {
  require layer.is_right(), not layer.space.has_twins()
  require found.within_pools.holds(
    layer.pools.sum(pool => pairs.own_pairs(pool, :possible)),
    layer.size.value(),
  )
  require found.between_pools.holds(pairs.candidates(layer.pools), layer.size.value())
  claim are_pairs_inside(layer, found)

  prove every scale: Scale {
    if scale.value > 0 and pairs.divides(layer.space, scale.value) {
      found.within_pools.holds(pairs.within(layer.pools, scale.value), scale.value * scale.value)
        and found.between_pools.holds(
          pairs.between(layer.pools, scale.value),
          scale.value * scale.value,
        )
    }
  } by {
    pairs.within_one_space(layer.pools, layer.space, scale.value)
    pairs.between_one_space(layer.pools, layer.space, scale.value)
    one_space_is_scaled(
      found.within_pools,
      layer.pools.sum(pool => pairs.own_pairs(pool, :possible)),
      layer.space,
      scale.value,
    )
    one_space_is_scaled(
      found.between_pools,
      pairs.candidates(layer.pools),
      layer.space,
      scale.value,
    )
  }
}

proof fn twins_are_counted(layer: Layer, repeats: Bounds, twinned: Bounds, found: Pairs) {
  require layer.is_right(), fixed.is_sum(found.within_pools, repeats, twinned)
  require holds_matches(
    repeats,
    layer.pools.sum(pool => pairs.own_pairs(pool, :possible)),
    layer.space,
  )
  require holds_twins(
    twinned,
    layer.pools.sum(pool => pairs.own_pairs(pool, :prevented)),
    layer.space,
  )
  require holds_matches(found.between_pools, pairs.candidates(layer.pools), layer.space)
  claim are_pairs_inside(layer, found)

  possible = layer.pools.sum(pool => pairs.own_pairs(pool, :possible))
  prevented = layer.pools.sum(pool => pairs.own_pairs(pool, :prevented))
  prove every scale: Scale {
    if scale.value > 0 and pairs.divides(layer.space, scale.value) {
      found.within_pools.holds(pairs.within(layer.pools, scale.value), scale.value * scale.value)
        and found.between_pools.holds(
          pairs.between(layer.pools, scale.value),
          scale.value * scale.value,
        )
    }
  } by {
    pairs.within_one_space(layer.pools, layer.space, scale.value)
    pairs.between_one_space(layer.pools, layer.space, scale.value)
    matches_are_scaled(repeats, possible, layer.space, scale.value)
    twins_are_scaled(twinned, prevented, layer.space, scale.value)
    fixed.sum_is_held(
      found.within_pools,
      repeats,
      twinned,
      possible * pairs.chance_of_match(layer.space, layer.space, scale.value),
      prevented * pairs.chance_of_twins(layer.space, scale.value),
      scale.value * scale.value,
    )
  }
}

spec fn holds_matches(x: Bounds, count: Int, own: space.Space) -> Bool {
  x.holds(count * space.in_both(own, own), own.capacity() * own.capacity())
}

spec fn holds_twins(x: Bounds, count: Int, own: space.Space) -> Bool {
  x.holds(
    count * (space.in_both(own, own) - own.capacity()),
    own.capacity() * own.capacity() - own.capacity(),
  )
}

proof fn matches_are_scaled(x: Bounds, count: Int, own: space.Space, scale: Int) {
  require holds_matches(x, count, own), scale > 0, pairs.divides(own, scale)
  claim x.holds(count * pairs.chance_of_match(own, own, scale), scale * scale)

  fixed.equal_is_held(
    x,
    count * space.in_both(own, own),
    own.capacity() * own.capacity(),
    count * pairs.chance_of_match(own, own, scale),
    scale * scale,
  )
}

proof fn twins_are_scaled(x: Bounds, count: Int, own: space.Space, scale: Int) {
  require holds_twins(x, count, own), scale > 0, pairs.divides(own, scale)
  claim x.holds(count * pairs.chance_of_twins(own, scale), scale * scale)

  prove pairs.other_ways(own) == own.capacity() - 1

  fixed.equal_is_held(
    x,
    count * (space.in_both(own, own) - own.capacity()),
    own.capacity() * own.capacity() - own.capacity(),
    count * pairs.chance_of_twins(own, scale),
    scale * scale,
  )
}

proof fn one_space_is_scaled(x: Bounds, count: Int, own: space.Space, scale: Int) {
  require x.holds(count, own.capacity()), not own.has_twins(), scale > 0, pairs.divides(own, scale)
  claim x.holds(count * pairs.chance_of_match(own, own, scale), scale * scale)
  claim pairs.chance_of_twins(own, scale) == 0

  space.overlaps_itself(own)
  fixed.equal_is_held(
    x,
    count,
    own.capacity(),
    count * space.in_both(own, own),
    own.capacity() * own.capacity(),
  )
}

proof fn overlap_is_added(
  group: Group,
  at: Int,
  done: Int,
  before: Bounds,
  added: Bounds,
  after: Bounds,
) {
  require 0 <= at < group.layers.size, group.is_right(), 0 <= done < group.layers[at].overlaps.size
  require group.layers[at].overlaps[done].other <= at
  require has_overlaps_so_far(before, group, at, done), fixed.is_sum(after, before, added)
  require holds_overlap(added, group, group.layers[at], group.layers[at].overlaps[done])
  claim has_overlaps_so_far(after, group, at, done + 1)

  layer = group.layers[at]
  overlap = layer.overlaps[done]
  other = group.layers[overlap.other]
  prove groups.has_true_overlaps(layer.overlaps, group.layers.map(each => each.space), at)
  prove overlap.other < at and overlap.size.value() == space.in_both(layer.space, other.space)
  prove every scale: Scale {
    if suits(group, at, scale.value) {
      after.holds(so_far(group, at, done + 1, scale.value), scale.value * scale.value)
    }
  } by {
    two_layers_are_scaled(added, other, layer, scale.value)
    prove so_far(group, at, done + 1, scale.value)
      == so_far(group, at, done, scale.value) + pairs.across(other.pools, layer.pools, scale.value)
    fixed.sum_is_held(
      after,
      before,
      added,
      so_far(group, at, done, scale.value),
      pairs.across(other.pools, layer.pools, scale.value),
      scale.value * scale.value,
    )
  }
}

spec fn holds_overlap(x: Bounds, group: Group, layer: Layer, overlap: Overlap) -> Bool {
  other = group.layers.get(overlap.other) else return false
  x.holds(
    layer.count.value() * other.count.value() * overlap.size.value(),
    layer.size.value() * other.size.value(),
  )
}

proof fn two_layers_are_scaled(x: Bounds, a: Layer, b: Layer, scale: Int) {
  require a.is_right(), b.is_right(), scale > 0
  require pairs.chance_of_one(a.space, scale) * a.space.capacity() == scale
  require pairs.chance_of_one(b.space, scale) * b.space.capacity() == scale
  require x.holds(
    b.count.value() * a.count.value() * space.in_both(b.space, a.space),
    b.size.value() * a.size.value(),
  )
  claim x.holds(pairs.across(a.pools, b.pools, scale), scale * scale)

  space.order_is_ignored(a.space, b.space)
  pairs.across_two_spaces(a.pools, a.space, b.pools, b.space, scale)
  fixed.equal_is_held(
    x,
    b.count.value() * a.count.value() * space.in_both(b.space, a.space),
    b.size.value() * a.size.value(),
    pairs.across(a.pools, b.pools, scale),
    scale * scale,
  )
}

proof fn overlaps_are_all(group: Group, at: Int) {
  require 0 <= at < group.layers.size, group.is_right()
  claim every scale: Scale {
    so_far(group, at, group.layers[at].overlaps.size, scale.value)
      == pairs.between(group.layers[at].pools, scale.value)
        + pairs.across(pools_in(group.layers[..at]), group.layers[at].pools, scale.value)
  } by {
    other_layers_add_none(group, at, at, scale.value)
  }
}

proof fn other_layers_add_none(group: Group, at: Int, end: Int, scale: Int) {
  require 0 <= end <= at < group.layers.size, group.is_right()
  claim in_overlaps(group, group.layers[at], group.layers[at].overlaps, end, scale)
    == pairs.across(pools_in(group.layers[..end]), group.layers[at].pools, scale)

  if end > 0 {
    (layer, other) = (group.layers[at], group.layers[end - 1])
    other_layers_add_none(group, at, end - 1, scale)
    one_more_layer(group, layer, layer.overlaps, end - 1, scale)
    pairs.across_splits(pools_in(group.layers[..end - 1]), other.pools, layer.pools, scale)
    if not groups.names(layer.overlaps, end - 1) {
      space.order_is_ignored(layer.space, other.space)
      pairs.none_across(other.pools, layer.pools, scale)
    }
  }
}

proof fn one_more_layer(group: Group, layer: Layer, overlaps: [Overlap], end: Int, scale: Int) {
  require overlaps.all_distinct(overlap => overlap.other)
  claim in_overlaps(group, layer, overlaps, end + 1, scale)
    == in_overlaps(group, layer, overlaps, end, scale)
      + if groups.names(overlaps, end) { with_layer(group, end, layer, scale) } else { 0 }

  if overlaps.size > 0 {
    one_more_layer(group, layer, overlaps[..overlaps.size - 1], end, scale)
  }
}
