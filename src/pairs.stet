// What the expected number of matching pairs is, for claims.
//
// It's the sum, over every two identifiers that were issued, of the chance that they're equal. So
// that those chances can be added as whole numbers, they're in units of 1 / scale^2, where `scale`
// is any common multiple of the spaces' sizes.
import ./pools { Pool }
import ./space { Space, in_both }

part pairs_lemmas

// This lets a claim cover every scale, however large.
pub spec data Scale { value: Int }

pub spec fn is_scale(pools: [Pool], scale: Int) -> Bool {
  scale > 0 and every pool in pools {
    chance_of_one(pool.space, scale) * pool.space.capacity() == scale
  }
}

// The chance of drawing one given identifier, in units of 1 / scale.
pub spec fn chance_of_one(space: Space, scale: Int) -> Int { scale / space.capacity() }

pub spec fn chance_of_match(a: Space, b: Space, scale: Int) -> Int {
  opaque

  in_both(a, b) * chance_of_one(a, scale) * chance_of_one(b, scale)
}

// The pairs whose identifiers are both from one pool.
pub spec fn within(pools: [Pool], scale: Int) -> Int {
  pools.sum(pool => own_pairs(pool) * chance_of_match(pool.space, pool.space, scale))
}

pub spec fn own_pairs(pool: Pool) -> Int {
  if pool.duplicates == :possible { pool.count * (pool.count - 1) / 2 } else { 0 }
}

// The pairs whose identifiers are from different pools.
pub spec fn between(pools: [Pool], scale: Int) -> Int {
  last = pools.last() else return 0
  earlier = pools[..pools.size - 1]
  between(earlier, scale) + with_pool(earlier, last, scale)
}

pub spec fn with_pool(pools: [Pool], other: Pool, scale: Int) -> Int {
  pools.sum(pool => of_two(pool, other, scale))
}

pub spec fn of_two(a: Pool, b: Pool, scale: Int) -> Int {
  a.count * b.count * chance_of_match(a.space, b.space, scale)
}
