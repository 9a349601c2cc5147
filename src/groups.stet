// Separates pools into groups that have no identifier in common, and so can't affect each other.
import big { Nat }
import graph { UnionFind }
import ./indexed { Indexed }
import ./nat
import ./pools { Pool }
import ./sieve { Sieve }
import ./space { Space, in_both }

part groups_lemmas

// Spaces that are joined by overlaps. The layers go from the smallest space to the largest.
pub data Group { layers: List<Layer> }

// All the pools that are compared as one space. `size` is the space's, and `count` is the pools'
// total.
pub data Layer { space: Space, pools: List<Pool>, size: Nat, count: Nat, overlaps: List<Overlap> }

// There are `size` ways to draw the same identifier from this layer and from the one at `other`.
pub data Overlap { other: Size, size: Nat }

// Whether the layers are in order of size, and each has the right size, count and overlaps.
pub spec fn Group.is_right(self) -> Bool {
  every at, layer in @layers {
    layer.is_right()
      and lists_overlaps(layer.overlaps, @layers.map(each => each.space), at)
      and every earlier in @layers[..at] { earlier.size.value() <= layer.size.value() }
  }
}

pub spec fn Group.has_twins(self) -> Bool {
  any layer in @layers { layer.space.has_twins() }
}

pub spec fn Layer.is_right(self) -> Bool {
  @size.value() == @space.capacity()
    and @pools.size > 0
    and @count.value() == @pools.sum(pool => pool.count)
    and every pool in @pools { pool.format.compared == @space }
}

// Whether the list has each other space that overlaps the one at `at`, just once, and nothing else.
pub spec fn lists_overlaps(overlaps: [Overlap], spaces: [Space], at: Int) -> Bool {
  opaque

  0 <= at < spaces.size
    and has_true_overlaps(overlaps, spaces, at)
    and every other in 0..spaces.size {
      if other != at and in_both(spaces[at], spaces[other]) > 0 { names(overlaps, other) }
    }
}

pub spec fn has_true_overlaps(overlaps: [Overlap], spaces: [Space], at: Int) -> Bool {
  0 <= at < spaces.size
    and overlaps.all_distinct(overlap => overlap.other)
    and every overlap in overlaps {
      overlap.other < spaces.size
        and overlap.other != at
        and overlap.size.value() == in_both(spaces[at], spaces[overlap.other])
        and overlap.size.value() > 0
    }
}

pub spec fn names(overlaps: [Overlap], other: Int) -> Bool {
  any overlap in overlaps { overlap.other == other }
}

pub spec fn pools_in(layers: [Layer]) -> [Pool] { layers.flat_map(layer => layer.pools) }

pub spec fn all_pools(groups: [Group]) -> [Pool] {
  groups.flat_map(group => pools_in(group.layers))
}

// Whether the layers' spaces differ, and each has all of that space's pools.
pub spec fn gathers(layers: [Layer], pools: [Pool]) -> Bool {
  layers.all_distinct(layer => layer.space) and every layer in layers {
    layer.pools == pools.filter(pool => pool.format.compared == layer.space)
  }
}

pub spec fn are_all_apart(groups: [Group]) -> Bool {
  every j in 0..groups.size {
    every i in 0..j { are_apart(groups[i], groups[j]) }
  }
}

pub spec fn are_apart(a: Group, b: Group) -> Bool {
  every first in a.layers {
    every second in b.layers { in_both(first.space, second.space) == 0 }
  }
}

// How many others each of the layer's identifiers has beside it.
pub fn Layer.all_but_one(self) -> Nat { nat.excess(@count, nat.of(1)) }

// The groups are in the order of their first pools.
pub fn separate(pools: [Pool]) -> List<Group> {
  claim every group in result { group.is_right() }

  // Pools in different groups have no identifier in common.
  claim are_all_apart(result)

  // No pool is lost or counted twice, and each space has one layer.
  claim is_permutation(all_pools(result), pools) by { each_pool_is_kept(result, pools) }
  claim every group in result { gathers(group.layers, pools) }

  by_space = pools.group_by(pool => pool.format.compared)
  spaces = by_space.keys()
  overlaps = find_overlaps(spaces)
  sizes = spaces.map(space => space.size())
  parts = connected(overlaps)

  var groups = List<Group>(), place_in_group = List.filled(spaces.size, 0)
  for done, joined in parts {
    invariant groups.size == done and place_in_group.size == spaces.size
    invariant every at, group in groups {
      group.is_right() and is_made_of(group, parts[at], spaces, pools)
    }

    members = by_size(joined, sizes)
    note_places(edit place_in_group, members)
    group = Group {
      layers: members.map(
        member => layer_of(
          spaces[member],
          by_space[spaces[member]],
          sizes[member],
          renumbered(overlaps[member], place_in_group),
        )
      ),
    }

    prove every at, layer in group.layers {
      lists_overlaps(layer.overlaps, group.layers.map(each => each.space), at)
    } by {
      renumbering_keeps_overlaps(
        overlaps[members[at]],
        layer.overlaps,
        spaces,
        group.layers.map(each => each.space),
        members,
        at,
      )
    }

    prove every layer in group.layers {
      layer.is_right() and layer.pools == pools.filter(pool => pool.format.compared == layer.space)
    }

    prove group.is_right()
    prove is_made_of(group, joined, spaces, pools)
    groups.push(group)
  }

  prove every j in 0..groups.size {
    every i in 0..j { are_apart(groups[i], groups[j]) }
  } by {
    parts_are_apart(groups[i], groups[j], parts[i], parts[j], spaces, pools, overlaps)
  }

  prove every index, space in spaces { has_space(groups, space) } by {
    if parts.find_where(part => part.has(index)) is some(at) {
      prove is_made_of(groups[at], parts[at], spaces, pools)
    }
  }

  groups
}

fn by_size(joined: [Int], sizes: [Nat]) -> List<Int> {
  proved require every member in joined { 0 <= member < sizes.size }
  claim is_permutation(result, joined)
  claim every j in 0..result.size {
    every i in 0..j { sizes[result[i]].value() <= sizes[result[j]].value() }
  }

  var members = copy joined
  members.sort_with((a, b) => nat.is_below(sizes[a], sizes[b]))
  members
}

fn note_places(edit places: [Int], members: [Int]) {
  proved require members.all_distinct(member => member)
  claim every place, member in members { 0 <= member < places.size and places[member] == place }

  for place, member in members { places[member] = place }
}

fn renumbered(overlaps: [Overlap], places: [Int]) -> List<Overlap> {
  claim result.size == overlaps.size
  claim every at, overlap in overlaps {
    overlap.other < places.size
      and result[at].size == overlap.size
      and result[at].other == places[overlap.other]
  }

  overlaps.map(overlap => Overlap { ..overlap, other: places[overlap.other] })
}

fn layer_of(
  take space: Space,
  take pools: List<Pool>,
  take size: Nat,
  take overlaps: List<Overlap>,
) -> Layer {
  claim result.space == space
    and result.pools == pools
    and result.size == size
    and result.overlaps == overlaps
  claim result.count.value() == pools.sum(pool => pool.count)

  var count = Nat.zero()
  for pool in pools { count = count.add(nat.of(pool.count)) }
  Layer { space, pools, size, count, overlaps }
}

// Two spaces overlap only if their widths are equal and one's prefix starts the other's. In sorted
// order, all such spaces come just after the one with the shorter prefix, so most pairs are
// skipped. The spaces with one prefix share a sieve for the rest.
fn find_overlaps(spaces: [Space]) -> List<List<Overlap>> {
  claim result.size == spaces.size
  claim every at, found in result { lists_overlaps(found, spaces, at) }

  order = sorted_order(spaces)
  sorted = order.map(index => Indexed(spaces[index]))
  var overlaps = List.filled(spaces.size, List<Overlap>())
  var sieve = Sieve.new([]), start = 0
  for at, index in order {
    invariant has_found(overlaps, spaces, order, at, at + 1)
    invariant at == 0
      or start < at <= start + sieve.list.size and has_rivals(sieve.list, spaces, order, start)

    first = spaces[index]
    if at == 0 or not start_alike(first, sorted[start].space) {
      rest = sorted[at..]
      count = rest.find_where(later => not may_overlap(first, later.space)) else rest.size
      sieve = Sieve.new(rest[..count])
      start = at
    }

    hits = sieve.later_hits(at - start)
    spec var next = at + 1
    for done, hit in hits {
      invariant next == if done == 0 { at + 1 } else { start + hits[done - 1].place + 1 }
      invariant has_found(overlaps, spaces, order, at, next)

      other = order[start + hit.place]
      proof gap_can_be_skipped(overlaps, spaces, order, at, next, start + hit.place)
      spec before = overlaps
      overlaps[index].push(Overlap { other, size: hit.size })
      overlaps[other].push(Overlap { other: index, size: hit.size })
      proof pair_is_added(before, overlaps, spaces, order, at, start + hit.place)
      spec next = start + hit.place + 1
    }

    proof gap_can_be_skipped(overlaps, spaces, order, at, next, start + sieve.list.size)
    proof rest_can_be_skipped(overlaps, spaces, order, at, start + sieve.list.size)
  }

  prove every at, found in overlaps { lists_overlaps(found, spaces, at) } by {
    all_are_found(overlaps, spaces, order, at)
  }

  overlaps
}

fn start_alike(a: Space, b: Space) -> Bool { a.width == b.width and a.prefix() == b.prefix() }

fn may_overlap(first: Space, later: Space) -> Bool {
  later.width == first.width and later.prefix().starts_with(first.prefix())
}

// Returns the spaces' positions, sorted by width, then by prefix and then by the other pieces.
fn sorted_order(spaces: [Space]) -> List<Int> {
  claim is_order(result, spaces.size) and is_sorted(result, spaces)

  keys = spaces.map(space => sort_key(space))
  var order = List.filled_by(spaces.size, index => index)
  order.sort_by(index => (spaces[index].width, spaces[index].prefix(), keys[index][..]))
  order
}

// Sorting by this brings together the spaces that start alike, which ask a sieve the same things.
fn sort_key(space: Space) -> List<u8> {
  var key = List<u8>()
  for piece in space.pieces {
    match piece {
      :fixed(text) => key.extend(text)
      :random(alphabet, length) => {
        key.push(0)
        key.extend(alphabet.members)
        key.put_be16(u16(length))
      }
    }
  }

  key
}

// Splits the spaces into parts that no overlap leads out of.
fn connected(overlaps: [List<Overlap>]) -> List<List<Int>> {
  proved require every found in overlaps {
    every overlap in found { overlap.other < overlaps.size }
  }

  claim every part in result {
    is_closed(part, overlaps) and part.all_distinct(index => index)
  }

  claim every index in 0..overlaps.size { result.any(part => part.has(index)) }
  claim every j in 0..result.size {
    every i in 0..j {
      every index in result[i] { not result[j].has(index) }
    }
  }

  roots = roots_of(overlaps)
  indexes = List.filled_by(overlaps.size, index => index)
  by_root = indexes.group_by(index => roots[index])
  prove every root, part in by_root {
    (every index in part { 0 <= index < roots.size and roots[index] == root })
      and every index in 0..roots.size {
        if roots[index] == root { part.has(index) }
      }
  }

  prove every _, part in by_root { is_closed(part, overlaps) }

  by_root.values()
}

// Returns a number for each space, which is the same for any two that overlap.
fn roots_of(overlaps: [List<Overlap>]) -> List<Size> {
  proved require every found in overlaps {
    every overlap in found { overlap.other < overlaps.size }
  }

  claim result.size == overlaps.size
  claim every index, found in overlaps {
    every overlap in found { result[overlap.other] == result[index] }
  }

  var sets = UnionFind.new()
  for index, found in overlaps {
    for at, overlap in found {
      invariant every earlier in 0..index { is_joined(sets, earlier, overlaps[earlier]) }
      invariant is_joined(sets, index, found[..at])

      _ = sets.union(index, overlap.other)
    }
  }

  sets.labels(overlaps.size)
}
