// Why skipping most pairs of spaces, and renumbering the rest, loses no overlap.
part of groups

// Whether each position below `size` is listed once.
spec fn is_order(order: [Int], size: Int) -> Bool {
  order.size == size
    and order.all_distinct(index => index)
    and (every index in order { 0 <= index < size })
    and every index in 0..size { order.has(index) }
}

spec fn is_sorted(order: [Int], spaces: [Space]) -> Bool {
  every j in 0..order.size {
    every i in 0..j {
      0 <= order[i] < spaces.size
        and 0 <= order[j] < spaces.size
        and is_no_later(spaces[order[i]], spaces[order[j]])
    }
  }
}

spec fn is_no_later(a: Space, b: Space) -> Bool {
  a.width < b.width or a.width == b.width and not b.prefix().less(a.prefix())
}

// Whether the lists have just the overlaps of the pairs that come before (at, next) in the order.
spec fn has_found(
  overlaps: [List<Overlap>],
  spaces: [Space],
  order: [Int],
  at: Int,
  next: Int,
) -> Bool {
  is_order(order, spaces.size)
    and overlaps.size == spaces.size
    and (every index, found in overlaps { has_true_overlaps(found, spaces, index) })
    and every i in 0..order.size {
      every j in 0..order.size {
        names(overlaps[order[i]], order[j])
          == (i != j
            and (min(i, j) < at or min(i, j) == at and max(i, j) < next)
            and in_both(spaces[order[i]], spaces[order[j]]) > 0)
      }
    }
}

proof fn pair_is_added(
  before: [List<Overlap>],
  after: [List<Overlap>],
  spaces: [Space],
  order: [Int],
  at: Int,
  next: Int,
) {
  require 0 <= at < next < order.size,
    order.size <= Size.max_items(),
    has_found(before, spaces, order, at, next)
  require after.size == before.size
  require every index, found in before {
    if in_both(spaces[order[at]], spaces[order[next]]) > 0
        and (index == order[at] or index == order[next]) {
      after[index].size == found.size + 1
        and after[index][..found.size] == found
        and after[index][found.size].size.value() == in_both(spaces[order[at]], spaces[order[next]])
        and after[index][found.size].other == order[at] + order[next] - index
    } else {
      after[index] == found
    }
  }

  claim has_found(after, spaces, order, at, next + 1)

  space.order_is_ignored(spaces[order[at]], spaces[order[next]])
}

proof fn gap_can_be_skipped(
  overlaps: [List<Overlap>],
  spaces: [Space],
  order: [Int],
  at: Int,
  next: Int,
  end: Int,
) {
  require 0 <= at < next <= end <= order.size, has_found(overlaps, spaces, order, at, next)
  require every later in next..end { in_both(spaces[order[at]], spaces[order[later]]) == 0 }
  claim has_found(overlaps, spaces, order, at, end)

  prove every later in next..end { in_both(spaces[order[later]], spaces[order[at]]) == 0 } by {
    space.order_is_ignored(spaces[order[at]], spaces[order[later]])
  }
}

// Whether the list has the spaces from `start` up to the first that its prefix or width rules out.
spec fn has_rivals(list: [Indexed], spaces: [Space], order: [Int], start: Int) -> Bool {
  is_order(order, spaces.size)
    and 0 <= start < start + list.size <= order.size
    and (every place, each in list { each.space == spaces[order[start + place]] })
    and (start + list.size == order.size
      or not may_overlap(spaces[order[start]], spaces[order[start + list.size]]))
}

proof fn rest_can_be_skipped(
  overlaps: [List<Overlap>],
  spaces: [Space],
  order: [Int],
  at: Int,
  next: Int,
) {
  require 0 <= at < next <= order.size,
    has_found(overlaps, spaces, order, at, next),
    is_sorted(order, spaces)
  require next == order.size or not may_overlap(spaces[order[at]], spaces[order[next]])
  claim has_found(overlaps, spaces, order, at + 1, at + 2)

  prove every later in next..order.size {
    in_both(spaces[order[at]], spaces[order[later]]) == 0
      and in_both(spaces[order[later]], spaces[order[at]]) == 0
  } by {
    none_overlap_after(spaces[order[at]], spaces[order[next]], spaces[order[later]])
  }
}

proof fn none_overlap_after(first: Space, stop: Space, later: Space) {
  require is_no_later(first, stop), is_no_later(stop, later), not may_overlap(first, stop)
  claim in_both(first, later) == 0 and in_both(later, first) == 0

  if in_both(first, later) > 0 {
    space.overlap_needs_a_shared_prefix(first, later)
    prefixes_are_adjacent(first.prefix(), stop.prefix(), later.prefix())
  }
}

proof fn prefixes_are_adjacent(first: [u8], middle: [u8], last: [u8]) {
  require not middle.less(first), not last.less(middle)
  require last.starts_with(first) or first.starts_with(last)
  claim middle.starts_with(first)

  if first.size > 0 and middle.size > 0 and last.size > 0 {
    prefixes_are_adjacent(first[1..], middle[1..], last[1..])
  }
}

proof fn all_are_found(overlaps: [List<Overlap>], spaces: [Space], order: [Int], index: Int) {
  require has_found(overlaps, spaces, order, order.size, order.size + 1), 0 <= index < spaces.size
  claim lists_overlaps(overlaps[index], spaces, index)
}

spec fn is_joined(sets: UnionFind, index: Int, overlaps: [Overlap]) -> Bool {
  every overlap in overlaps {
    sets.smallest_in_set(overlap.other) == sets.smallest_in_set(index)
  }
}

// Whether no overlap leads out of the part.
spec fn is_closed(part: [Int], overlaps: [List<Overlap>]) -> Bool {
  every index in part {
    0 <= index < overlaps.size and every overlap in overlaps[index] { part.has(overlap.other) }
  }
}

// Whether the group has a layer for each of the part's spaces, with all of that space's pools.
spec fn is_made_of(group: Group, part: [Int], spaces: [Space], pools: [Pool]) -> Bool {
  group.layers.all_distinct(layer => layer.space)
    and (every index in part {
      0 <= index < spaces.size and any layer in group.layers { layer.space == spaces[index] }
    })
    and every layer in group.layers {
      layer.pools == pools.filter(pool => pool.format.compared == layer.space)
        and any index in part { 0 <= index < spaces.size and layer.space == spaces[index] }
    }
}

proof fn renumbering_keeps_overlaps(
  before: [Overlap],
  after: [Overlap],
  spaces: [Space],
  kept: [Space],
  members: [Int],
  at: Int,
) {
  require 0 <= at < members.size, members.all_distinct(member => member), kept.size == members.size
  require every place, member in members {
    0 <= member < spaces.size and kept[place] == spaces[member]
  }

  require lists_overlaps(before, spaces, members[at]), after.size == before.size
  require every i, overlap in after {
    overlap.size == before[i].size
      and overlap.other < members.size
      and members[overlap.other] == before[i].other
  }

  claim lists_overlaps(after, kept, at)
}

proof fn parts_are_apart(
  a: Group,
  b: Group,
  a_part: [Int],
  b_part: [Int],
  spaces: [Space],
  pools: [Pool],
  overlaps: [List<Overlap>],
) {
  require is_made_of(a, a_part, spaces, pools), is_made_of(b, b_part, spaces, pools)
  require is_closed(a_part, overlaps), every index in a_part { not b_part.has(index) }
  require overlaps.size == spaces.size,
    every at, found in overlaps { lists_overlaps(found, spaces, at) }
  claim are_apart(a, b)

  prove every i in a_part {
    every j in b_part { in_both(spaces[i], spaces[j]) == 0 }
  } by {
    prove lists_overlaps(overlaps[i], spaces, i)
  }
}

spec fn has_space(groups: [Group], space: Space) -> Bool {
  any group in groups {
    any layer in group.layers { layer.space == space }
  }
}

proof fn each_pool_is_kept(groups: [Group], pools: [Pool]) {
  require are_all_apart(groups), every group in groups { gathers(group.layers, pools) }
  require every pool in pools { has_space(groups, pool.format.compared) }
  claim is_permutation(all_pools(groups), pools)

  prove every pool in all_pools(groups) + pools {
    all_pools(groups).count_of(pool) == pools.count_of(pool)
  } by {
    copies_in_groups(groups, pools, pool)
  }
}

proof fn copies_in_groups(groups: [Group], pools: [Pool], pool: Pool) {
  require are_all_apart(groups), every group in groups { gathers(group.layers, pools) }
  claim all_pools(groups).count_of(pool)
    == if has_space(groups, pool.format.compared) { pools.count_of(pool) } else { 0 }

  if groups.last() is some(last) {
    rest = groups[..groups.size - 1]
    copies_in_groups(rest, pools, pool)
    copies_in_layers(last.layers, pools, pool)
    space.overlaps_itself(pool.format.compared)
  }
}

proof fn copies_in_layers(layers: [Layer], pools: [Pool], pool: Pool) {
  require gathers(layers, pools)
  claim pools_in(layers).count_of(pool)
    == if layers.any(layer => layer.space == pool.format.compared) {
      pools.count_of(pool)
    } else {
      0
    }

  if layers.last() is some(last) {
    rest = layers[..layers.size - 1]
    copies_in_layers(rest, pools, pool)
  }
}
