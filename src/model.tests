// A plain version of the model, which lists every identifier and counts every outcome.
import big { Nat }
import ./hazard { Duplicates }
import ./helpers { Tiny, every_identifier }
import ./nat
import ./pools { Pool }

pub type TinyCount = Int where 0 <= it <= 3
pub data TinyPool { space: Tiny, count: TinyCount, duplicates: Duplicates }
pub type TinyPools = List<TinyPool> where it.size <= 4

pub data Exact { top: Nat, bottom: Nat }

// A pool whose duplicates were prevented can't be larger than its space.
pub fn pools_of(tiny: [TinyPool]) -> List<Pool> {
  tiny.map(pool => {
    space = pool.space.space()
    most = if pool.duplicates == :prevented { every_identifier(space).size } else { pool.count }
    Pool { name: pool.space.name, space, count: min(pool.count, most), duplicates: pool.duplicates }
  })
}

pub fn chance_of_no_clash(pools: [Pool]) -> Exact {
  // For each sorted list of distinct identifiers, how many sequences of draws have led to it.
  var ways = Map.of_pairs([(List<Text>(), 1)]), outcomes = 1
  for pool in pools {
    identifiers = every_identifier(pool.space)
    for drawn in 0..pool.count {
      outcomes *= identifiers.size - if pool.duplicates == :prevented { drawn } else { 0 }
      var next = Map<List<Text>, Int>()
      for used, count in ways {
        for identifier in identifiers {
          if not used.has(identifier) {
            next.get_or_insert((used + [identifier]).sorted(), 0) += count
          }
        }
      }

      ways = next
    }
  }

  Exact { top: nat.of(ways.values().sum()), bottom: nat.of(outcomes) }
}

// Adds up the chance of a match for every two identifiers that were issued.
pub fn expected_pairs(pools: [Pool], counts_own_pool: Bool) -> Exact {
  bottom = 36 * 36  // The size of each tiny space divides 36.
  var top = 0
  for i, a in pools {
    for j, b in pools[..i + 1] {
      if i == j and (a.duplicates == :prevented or not counts_own_pool) { continue }
      pairs = if i == j { a.count * (a.count - 1) / 2 } else { a.count * b.count }
      (in_a, in_b) = (every_identifier(a.space), every_identifier(b.space))
      top += pairs * in_a.count(each => in_b.has(each)) * bottom / (in_a.size * in_b.size)
    }
  }

  Exact { top: nat.of(top), bottom: nat.of(bottom) }
}
