// An exact model of spaces that overlap in any way, for far more identifiers than model.tests can
// list.
//
// The spaces cut each other into regions, as in a Venn diagram. With no clash, each identifier of a
// region is unused, or is used by just one of the spaces that it's in. So the ways to give space i
// a set of n_i are the coefficient of x_0^n_0 x_1^n_1 … in the product, over the regions, of
// (1 + the sum of its spaces' x)^size.
import big { Nat }
import ./helpers { every_identifier }
import ./nat
import ./space { Space }

// `size` identifiers are in just the spaces at these positions.
pub data Region { owners: List<Int>, size: Int }

// The ways to give each space a set of `counts` identifiers, with no clash. `sparing` has, for each
// region, those that leave one given identifier of it unused.
pub data Ways { counts: List<Int>, all: Nat, sparing: List<Nat> }

pub fn regions_of(spaces: [Space]) -> List<Region> {
  var owners = Map<Text, List<Int>>(), sizes = Map<List<Int>, Int>()
  for at, space in spaces {
    for identifier in every_identifier(space) { owners.get_or_insert(identifier, []).push(at) }
  }

  for _, found in owners { sizes.increment(found) }
  sizes.map((found, size) => Region { owners: found, size })
}

// Returns the ways for every list of counts up to `most`, which is the last.
pub fn count_ways(regions: [Region], most: [Int]) -> List<Ways> {
  // The ways with one fewer in space i are `strides[i]` earlier in the table.
  var strides: List<Int> = [1]
  for count in most { strides.push(strides[strides.size - 1] * (count + 1)) }

  var table = List<Ways>()
  for at in 0..strides[most.size] {
    counts = List.filled_by(most.size, i => at / strides[i] % (most[i] + 1))
    var all = nat.of(1)
    if counts.find_where(count => count > 0) is some(i) {
      all = nat.divide(uses(regions, table[at - strides[i]], i, i), nat.of(counts[i]), :down)
    }

    sparing = List.filled_by(regions.size, r => {
      var left = copy all
      for i in regions[r].owners {
        if counts[i] > 0 { left = nat.excess(left, table[at - strides[i]].sparing[r]) }
      }

      left
    })

    table.push(Ways { counts, all, sparing })
  }

  table
}

// Counts the identifiers that space `user` has inside space `inside`, over all the ways in which it
// has one more than in `before`.
pub fn uses(regions: [Region], before: Ways, user: Int, inside: Int) -> Nat {
  var total = Nat.zero()
  for r, region in regions {
    if region.owners.has(user) and region.owners.has(inside) {
      total = total.add(before.sparing[r].mul(nat.of(region.size)))
    }
  }

  total
}
