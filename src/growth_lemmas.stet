// Why the computed bound is above the plain product's, and why unshared lengths needn't be tried.
part of growth

spec fn holds_average(taken: Bounds, pools: [Pool], future: Space) -> Bool {
  taken.holds(average_taken(pools, future).top, average_taken(pools, future).bottom)
}

proof fn pool_is_added(pools: [Pool], future: Space, before: Bounds, added: Bounds, after: Bounds) {
  require pools.size > 0,
    holds_average(before, pools[..pools.size - 1], future),
    fixed.is_sum(after, before, added)
  require in_both(pools[pools.size - 1].space, future) > 0
  require added.holds(
    pools[pools.size - 1].count * in_both(pools[pools.size - 1].space, future),
    pools[pools.size - 1].space.capacity(),
  )
  claim holds_average(after, pools, future)
}

proof fn most_floors_the_average(
  most: Hazard,
  size: Int,
  average: Fraction,
  highest: Fraction,
  count: Int,
) {
  require size > 0, average.top >= 0, average.is_at_most(highest)
  require most.floors(draws.no_clash(size, highest, count, :possible))
  claim most.floors(draws.no_clash(size, average, count, :possible))

  draws.falls_with_taken(size, average, highest, count, :possible)
  hazard.loosens(
    most,
    draws.no_clash(size, highest, count, :possible),
    draws.no_clash(size, average, count, :possible),
  )
}

proof fn longer_and_unshared_is_safe(
  pools: [Pool],
  plan: Plan,
  template: Template,
  short: Length,
  long: Length,
) {
  require short <= long <= template.longest(), is_safe(pools, plan, template.space(short))
  require every pool in pools { in_both(pool.space, template.space(long)) == 0 }
  claim is_safe(pools, plan, template.space(long))

  (small, large) = (template.space(short).capacity(), template.space(long).capacity())
  none_are_taken(pools, template.space(long))
  big.exponents_add(template.alphabet.members.size, short, long - short)
  (taken, unused) = (average_taken(pools, template.space(short)), fraction.whole(0))
  draws.falls_with_taken(small, unused, taken, plan.count, :possible)
  draws.rises_with_size(small, large, plan.count)
  (before, after) = (
    draws.no_clash(small, taken, plan.count, :possible),
    draws.no_clash(large, unused, plan.count, :possible),
  )
  fraction.order_chains(before, draws.no_clash(small, unused, plan.count, :possible), after)
  fraction.order_chains(after.complement(), before.complement(), plan.risk.value())
}

proof fn none_are_taken(pools: [Pool], future: Space) {
  require every pool in pools { in_both(pool.space, future) == 0 }
  claim average_taken(pools, future) == fraction.whole(0)

  if pools.size > 0 { none_are_taken(pools[..pools.size - 1], future) }
}
