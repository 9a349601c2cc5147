// Separates pools into groups that have no identifier in common, and so can't affect each other.
import big { Nat }
import graph { UnionFind }
import ./nat
import ./pools { Pool }
import ./space { Space }

// Spaces that are joined by overlaps. The layers go from the smallest space to the largest.
pub data Group { layers: List<Layer> }

// All the pools that draw from one space. `size` is the space's, and `count` is the pools' total.
pub data Layer { pools: List<Pool>, size: Nat, count: Nat, overlaps: List<Overlap> }

// `size` identifiers are also in the space of the layer at `other`.
pub data Overlap { other: Size, size: Nat }

// The groups are in the order of their first pools.
pub fn separate(pools: [Pool]) -> List<Group> {
  var by_space = Map<Space, List<Pool>>()
  for pool in pools { by_space.get_or_insert(pool.space, []).push(pool) }
  spaces = by_space.keys()
  overlaps = find_overlaps(spaces)
  sizes = spaces.map(space => space.size())

  var groups = List<Group>(), place_in_group = List.filled(spaces.size, 0)
  for joined in connected(overlaps) {
    var members = copy joined
    members.sort_with((a, b) => nat.is_below(sizes[a], sizes[b]))
    for place, member in members { place_in_group[member] = place }
    groups.push(Group {
      layers: members.map(
        member => layer_of(
          by_space[spaces[member]],
          sizes[member],
          overlaps[member].map(overlap => Overlap {
            ..overlap,
            other: place_in_group[overlap.other],
          }),
        )
      ),
    })
  }

  groups
}

fn layer_of(take pools: List<Pool>, take size: Nat, take overlaps: List<Overlap>) -> Layer {
  var count = Nat.zero()
  for pool in pools { count = count.add(nat.of(pool.count)) }
  Layer { pools, size, count, overlaps }
}

// Two spaces overlap only if their widths are equal and one's prefix starts the other's. In sorted
// order, all such spaces come just after the one with the shorter prefix, so most pairs are
// skipped.
fn find_overlaps(spaces: [Space]) -> List<List<Overlap>> {
  var order = List.filled_by(spaces.size, index => index)
  order.sort_by(index => (spaces[index].width(), spaces[index].prefix[..]))
  var overlaps = List.filled(spaces.size, List<Overlap>())
  for at, index in order {
    first = spaces[index]
    for other in order[at + 1..] {
      second = spaces[other]
      if second.width() != first.width() or not second.prefix.starts_with(first.prefix) { break }
      size = space.overlap(first, second)
      if size.is_zero() { continue }
      overlaps[index].push(Overlap { other, size })
      overlaps[other].push(Overlap { other: index, size })
    }
  }

  overlaps
}

fn connected(overlaps: [List<Overlap>]) -> List<List<Int>> {
  var sets = UnionFind.new()
  for index, found in overlaps {
    for overlap in found { _ = sets.union(index, overlap.other) }
  }

  var by_root = Map<Int, List<Int>>()
  for index, root in sets.labels(overlaps.size) { by_root.get_or_insert(root, []).push(index) }
  by_root.values()
}
