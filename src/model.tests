// A plain version of the model, which lists every identifier and counts every outcome.
import big { Nat }
import ./format { Format }
import ./hazard { Duplicates }
import ./helpers { Listed, every_identifier }
import ./nat
import ./pools { Pool }

pub type TinyCount = Int where 0 <= it <= 3
pub data TinyPool<S: Listed> { space: S, count: TinyCount, duplicates: Duplicates }
pub type TinyPools<S: Listed> = List<TinyPool<S>> where it.size <= 4

pub data Exact { top: Nat, bottom: Nat }

// A pool whose duplicates were prevented can't be larger than its space.
pub fn pools_of<S: Listed>(tiny: [TinyPool<S>]) -> List<Pool> {
  tiny.map(pool => {
    space = pool.space.space()
    most = if pool.duplicates == :prevented { every_identifier(space).size } else { pool.count }
    Pool {
      name: "",
      format: Format(space),
      count: min(pool.count, most),
      duplicates: pool.duplicates,
    }
  })
}

// Two identifiers clash if they have the same key. The model is given pools as they were described.
pub fn key_of(identifier: Str, ignores_case: Bool) -> Text {
  if ignores_case { identifier.lower_ascii() } else { identifier }
}

pub fn chance_of_no_clash(pools: [Pool], ignores_case: Bool = false) -> Exact {
  // For each sorted list of distinct keys, how many sequences of draws have led to it.
  var ways = Map.of_pairs([(List<Text>(), 1)]), outcomes = 1
  for pool in pools {
    keys = keys_of(pool, ignores_case)
    for drawn in 0..pool.count {
      outcomes *= keys.size - if pool.duplicates == :prevented { drawn } else { 0 }
      var next = Map<List<Text>, Int>()
      for used, count in ways {
        for key in keys {
          if not used.has(key) { next.get_or_insert((used + [key]).sorted(), 0) += count }
        }
      }

      ways = next
    }
  }

  Exact { top: nat.of(ways.values().sum()), bottom: nat.of(outcomes) }
}

// Adds up the chance of a match for every two identifiers that were issued.
pub fn expected_pairs(pools: [Pool], counts_own_pool: Bool, ignores_case: Bool = false) -> Exact {
  var top = Nat.zero(), bottom = nat.of(1)
  for i, a in pools {
    for j, b in pools[..i + 1] {
      if i == j and not counts_own_pool { continue }
      var matching = 0, outcomes = 0
      for x in every_identifier(a.format.described()) {
        for y in every_identifier(b.format.described()) {
          if i == j and a.duplicates == :prevented and x == y { continue }
          outcomes += 1
          if key_of(x, ignores_case) == key_of(y, ignores_case) { matching += 1 }
        }
      }

      pairs = if i == j { a.count * (a.count - 1) / 2 } else { a.count * b.count }
      top = top.mul(nat.of(outcomes)).add(bottom.mul(nat.of(pairs * matching)))
      bottom = bottom.mul(nat.of(outcomes))
    }
  }

  Exact { top, bottom }
}

fn keys_of(pool: Pool, ignores_case: Bool) -> List<Text> {
  every_identifier(pool.format.described()).map(identifier => key_of(identifier, ignores_case))
}
