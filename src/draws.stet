// What the chance of no clash is for a run of draws, for claims. It's the plain product, with a
// factor for each draw.
import big { power }
import ./fraction { Fraction }
import ./groups { Group, Overlap }
import ./hazard { Duplicates }
import ./pools { Pool }
import ./space { Space, in_both }
import ./stirling { falling }

// The chance that `count` draws from a space of `size` all miss each other, and miss the `taken`
// identifiers that are in use. If duplicates were prevented, it's given that they miss each other.
pub spec fn no_clash(size: Int, taken: Fraction, count: Int, duplicates: Duplicates) -> Fraction {
  opaque

  claim result.top >= 0

  unit = taken.bottom
  fraction.of(
    falling(size * unit - taken.top, unit, count),
    max(outcomes(size, unit, count, duplicates), 1),
  )
}

pub spec fn outcomes(size: Int, unit: Int, count: Int, duplicates: Duplicates) -> Int {
  match duplicates {
    :possible => power(size * unit, count)
    :prevented => falling(size * unit, unit, count)
  }
}

// The same for pools that draw from one space, one after another.
pub spec fn no_clash_in_pools(pools: [Pool], size: Int, taken: Fraction) -> Fraction {
  claim result.top >= 0

  last = pools.last() else return fraction.whole(1)
  earlier = pools[..pools.size - 1]
  now_taken = taken.plus(fraction.whole(earlier.sum(pool => pool.count)))
  no_clash_in_pools(earlier, size, taken)
    .times(no_clash(size, now_taken, last.count, last.duplicates))
}

// Whether the group has no twins, and every two of its spaces are disjoint or have one inside the
// other.
pub spec fn is_nested(group: Group) -> Bool {
  not group.has_twins() and every a in group.layers {
    every b in group.layers { nests(a.space, b.space) }
  }
}

pub spec fn nests(a: Space, b: Space) -> Bool {
  in_both(a, b) == 0 or in_both(a, b) == min(a.capacity(), b.capacity())
}

// In a nested group, a layer's space has all the identifiers of each earlier one that it overlaps.
pub spec fn taken_inside(group: Group, overlaps: [Overlap], at: Int) -> Int {
  overlaps.sum(overlap => if overlap.other < at and group.layers.get(overlap.other) is some(inner) {
    inner.count.value()
  } else {
    0
  })
}

// The chance of no clash in the layers before `end`, if the group is nested.
pub spec fn no_clash_in_layers(group: Group, end: Int) -> Fraction {
  layer = group.layers.get(end - 1) else return fraction.whole(1)
  taken = fraction.whole(taken_inside(group, layer.overlaps, end - 1))
  no_clash_in_layers(group, end - 1)
    .times(no_clash_in_pools(layer.pools, layer.size.value(), taken))
}

// The chance of no clash in any of these groups, if each is nested.
pub spec fn no_clash_in_groups(all: [Group]) -> Fraction {
  last = all.last() else return fraction.whole(1)
  no_clash_in_groups(all[..all.size - 1]).times(no_clash_in_layers(last, last.layers.size))
}

// A clash is no less likely if more is taken.
pub proof fn falls_with_taken(
  size: Int,
  less: Fraction,
  more: Fraction,
  count: Int,
  duplicates: Duplicates,
) {
  require size > 0, less.top >= 0, less.is_at_most(more)
  claim no_clash(size, more, count, duplicates).is_at_most(no_clash(size, less, count, duplicates))

  unit = less.bottom * more.bottom
  (few, many) =
    (fraction.of(less.top * more.bottom, unit), fraction.of(more.top * less.bottom, unit))
  unit_is_ignored(size, less, more.bottom, count, duplicates)
  unit_is_ignored(size, more, less.bottom, count, duplicates)
  falling_grows(size * unit - many.top, size * unit - few.top, unit, unit, count)
  prove no_clash(size, many, count, duplicates).is_at_most(no_clash(size, few, count, duplicates))
}

// A clash is no likelier if the space is larger, and no larger a share of it is taken.
pub proof fn rises_with_size(size: Int, taken: Fraction, larger: Int, less: Fraction, count: Int) {
  require 0 < size <= larger, taken.top >= 0, less.top >= 0
  require less.top * taken.bottom * size <= taken.top * less.bottom * larger
  claim no_clash(size, taken, count, :possible).is_at_most(no_clash(larger, less, count, :possible))

  (small, large) = (size * taken.bottom, larger * less.bottom)
  falling_scales(small - taken.top, taken.bottom, large, count)
  falling_scales(large - less.top, less.bottom, small, count)
  falling_grows(
    (small - taken.top) * large,
    (large - less.top) * small,
    taken.bottom * large,
    less.bottom * small,
    count,
  )
}

proof fn unit_is_ignored(
  size: Int,
  taken: Fraction,
  factor: Int,
  count: Int,
  duplicates: Duplicates,
) {
  require size > 0, factor > 0, taken.top >= 0
  claim no_clash(size, fraction.of(taken.top * factor, taken.bottom * factor), count, duplicates)
    .equals(no_clash(size, taken, count, duplicates))

  unit = taken.bottom
  falling_scales(size * unit - taken.top, unit, factor, count)
  falling_scales(size * unit, unit, factor, count)
  fraction.power_of_factors(size * unit, factor, count)
  falling_grows(size * unit - taken.top, size * unit, unit, unit, count)
}

proof fn falling_scales(first: Int, unit: Int, factor: Int, count: Int) {
  require factor > 0
  claim falling(first * factor, unit * factor, count)
    == falling(first, unit, count) * power(factor, count)

  if count > 0 {
    falling_scales(first, unit, factor, count - 1)
    prove max(first * factor - (count - 1) * (unit * factor), 0)
      == max(first - (count - 1) * unit, 0) * factor
  }
}

pub proof fn falling_grows(first: Int, higher: Int, unit: Int, finer: Int, count: Int) {
  require first <= higher, finer <= unit
  claim falling(first, unit, count) <= falling(higher, finer, count)

  if count > 0 { falling_grows(first, higher, unit, finer, count - 1) }
}
