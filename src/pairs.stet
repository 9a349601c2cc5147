// What the expected number of matching pairs is, for claims.
//
// It's the sum, over every two identifiers that were issued, of the chance that they're equal. So
// that those chances can be added as whole numbers, they're in units of 1 / scale^2, where `scale`
// is any common multiple of the spaces' sizes, and of their sizes less one.
import ./hazard { Duplicates }
import ./pools { Pool }
import ./space { Space, in_both }

part pairs_lemmas

// This lets a claim cover every scale, however large.
pub spec data Scale { value: Int }

pub spec fn is_scale(pools: [Pool], scale: Int) -> Bool {
  scale > 0 and every pool in pools { divides(pool.format.compared, scale) }
}

pub spec fn divides(space: Space, scale: Int) -> Bool {
  chance_of_one(space, scale) * space.capacity() == scale
    and chance_of_another(space, scale) * other_ways(space) == scale
}

// The chance of drawing in one given way, in units of 1 / scale.
pub spec fn chance_of_one(space: Space, scale: Int) -> Int { scale / space.capacity() }

// The same, once some other way has been ruled out.
pub spec fn chance_of_another(space: Space, scale: Int) -> Int { scale / other_ways(space) }

pub spec fn other_ways(space: Space) -> Int { max(space.capacity() - 1, 1) }

pub spec fn chance_of_match(a: Space, b: Space, scale: Int) -> Int {
  opaque

  in_both(a, b) * chance_of_one(a, scale) * chance_of_one(b, scale)
}

// The chance that two identifiers match, if they were never drawn in just the same way.
pub spec fn chance_of_twins(space: Space, scale: Int) -> Int {
  opaque

  (in_both(space, space) - space.capacity()) * chance_of_one(space, scale)
    * chance_of_another(space, scale)
}

// The pairs whose identifiers are both from one pool.
pub spec fn within(pools: [Pool], scale: Int) -> Int {
  pools.sum(pool => {
    space = pool.format.compared
    own_pairs(pool, :possible) * chance_of_match(space, space, scale)
      + own_pairs(pool, :prevented) * chance_of_twins(space, scale)
  })
}

pub spec fn own_pairs(pool: Pool, duplicates: Duplicates) -> Int {
  if pool.duplicates == duplicates { pool.count * (pool.count - 1) / 2 } else { 0 }
}

// The pairs whose identifiers are from different pools.
pub spec fn between(pools: [Pool], scale: Int) -> Int {
  last = pools.last() else return 0
  earlier = pools[..pools.size - 1]
  between(earlier, scale) + with_pool(earlier, last, scale)
}

pub spec fn with_pool(pools: [Pool], other: Pool, scale: Int) -> Int {
  pools.sum(pool => of_two(pool, other, scale))
}

pub spec fn of_two(a: Pool, b: Pool, scale: Int) -> Int {
  a.count * b.count * chance_of_match(a.format.compared, b.format.compared, scale)
}
