// Why pairs can be added up by layer and by group, in any order.
part of pairs

// The pairs that have one identifier from each list.
pub spec fn across(first: [Pool], second: [Pool], scale: Int) -> Int {
  second.sum(pool => with_pool(first, pool, scale))
}

pub proof fn lists_join(first: [Pool], second: [Pool], scale: Int) {
  claim between(first + second, scale)
    == between(first, scale) + between(second, scale) + across(first, second, scale)
  claim within(first + second, scale) == within(first, scale) + within(second, scale)

  if second.last() is some(last) {
    rest = second[..second.size - 1]
    lists_join(first, rest, scale)
  }
}

pub proof fn across_splits(first: [Pool], more: [Pool], second: [Pool], scale: Int) {
  claim across(first + more, second, scale)
    == across(first, second, scale) + across(more, second, scale)

  if second.last() is some(last) { across_splits(first, more, second[..second.size - 1], scale) }
}

pub proof fn order_is_ignored(a: [Pool], b: [Pool], scale: Int) {
  require is_permutation(a, b)
  claim between(a, scale) == between(b, scale) and within(a, scale) == within(b, scale)

  each_pair_twice(a, scale)
  prove every pool in a { with_pool(a, pool, scale) == with_pool(b, pool, scale) }
  prove across(a, a, scale) == across(b, a, scale)
}

proof fn each_pair_twice(pools: [Pool], scale: Int) {
  claim across(pools, pools, scale)
    == 2 * between(pools, scale) + pools.sum(pool => of_two(pool, pool, scale))

  if pools.last() is some(last) {
    rest = pools[..pools.size - 1]
    each_pair_twice(rest, scale)
    across_splits(rest, [last], rest, scale)
    prove pools == rest + [last]
    prove every pool in rest { with_pool([last], pool, scale) == of_two(pool, last, scale) } by {
      space.order_is_ignored(pool.format.compared, last.format.compared)
    }

    prove across([last], rest, scale) == with_pool(rest, last, scale)
  }
}

pub proof fn with_one_space(pools: [Pool], space: Space, other: Pool, scale: Int) {
  require every pool in pools { pool.format.compared == space }
  claim with_pool(pools, other, scale)
    == pools.sum(pool => pool.count) * other.count
      * chance_of_match(space, other.format.compared, scale)

  if pools.size > 0 { with_one_space(pools[..pools.size - 1], space, other, scale) }
}

pub proof fn across_two_spaces(first: [Pool], a: Space, second: [Pool], b: Space, scale: Int) {
  require every pool in first { pool.format.compared == a },
    every pool in second { pool.format.compared == b }
  claim across(first, second, scale)
    == first.sum(pool => pool.count) * second.sum(pool => pool.count) * chance_of_match(a, b, scale)

  if second.last() is some(last) {
    across_two_spaces(first, a, second[..second.size - 1], b, scale)
    with_one_space(first, a, last, scale)
  }
}

pub proof fn within_one_space(pools: [Pool], space: Space, scale: Int) {
  require every pool in pools { pool.format.compared == space }
  claim within(pools, scale)
    == pools.sum(pool => own_pairs(pool, :possible)) * chance_of_match(space, space, scale)
      + pools.sum(pool => own_pairs(pool, :prevented)) * chance_of_twins(space, scale)

  if pools.size > 0 { within_one_space(pools[..pools.size - 1], space, scale) }
}

// Counts every two identifiers from different pools, whether or not they match.
pub spec fn candidates(pools: [Pool]) -> Int {
  last = pools.last() else return 0
  earlier = pools[..pools.size - 1]
  candidates(earlier) + earlier.sum(pool => pool.count) * last.count
}

pub proof fn between_one_space(pools: [Pool], space: Space, scale: Int) {
  require every pool in pools { pool.format.compared == space }
  claim between(pools, scale) == candidates(pools) * chance_of_match(space, space, scale)

  if pools.last() is some(last) {
    between_one_space(pools[..pools.size - 1], space, scale)
    with_one_space(pools[..pools.size - 1], space, last, scale)
  }
}

// Pools that share no identifier expect exactly no matches with each other.
pub proof fn none_across(first: [Pool], second: [Pool], scale: Int) {
  require every a in first {
    every b in second { in_both(a.format.compared, b.format.compared) == 0 }
  }

  claim across(first, second, scale) == 0

  prove every b in second { with_pool(first, b, scale) == 0 }
}

// There always is a scale, so the claims that start from one aren't empty.
pub proof fn a_scale_exists(pools: [Pool]) {
  claim is_scale(pools, product_of_sizes(pools))

  if pools.last() is some(last) {
    rest = pools[..pools.size - 1]
    a_scale_exists(rest)
    before = product_of_sizes(rest)
    (size, others) = (last.format.compared.capacity(), other_ways(last.format.compared))
    divides_exactly(last.format.compared, before * others, before * size, before * (size * others))
    prove every pool in rest { divides(pool.format.compared, before * (size * others)) } by {
      divides_exactly(
        pool.format.compared,
        chance_of_one(pool.format.compared, before) * (size * others),
        chance_of_another(pool.format.compared, before) * (size * others),
        before * (size * others),
      )
    }
  }
}

proof fn divides_exactly(space: Space, one: Int, another: Int, scale: Int) {
  require scale == one * space.capacity(), scale == another * other_ways(space)
  claim divides(space, scale)
}

pub spec fn product_of_sizes(pools: [Pool]) -> Int {
  last = pools.last() else return 1
  product_of_sizes(pools[..pools.size - 1])
    * (last.format.compared.capacity() * other_ways(last.format.compared))
}
