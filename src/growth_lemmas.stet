// Why the computed bound is above the plain product's, and why unshared lengths needn't be tried.
part of growth

spec fn holds_average(taken: Bounds, pools: [Pool], future: Space) -> Bool {
  taken.holds(average_taken(pools, future).top, average_taken(pools, future).bottom)
}

proof fn pool_is_added(pools: [Pool], future: Space, before: Bounds, added: Bounds, after: Bounds) {
  require pools.size > 0,
    holds_average(before, pools[..pools.size - 1], future),
    fixed.is_sum(after, before, added)
  require in_both(pools[pools.size - 1].format.compared, future) > 0
  require added.holds(
    counted(pools[pools.size - 1], future) * in_both(pools[pools.size - 1].format.compared, future),
    pools[pools.size - 1].format.compared.capacity(),
  )
  claim holds_average(after, pools, future)
}

proof fn most_floors_the_average(
  most: Hazard,
  future: Space,
  average: Fraction,
  highest: Fraction,
  share: Fraction,
  count: Int,
) {
  require average.top >= 0, average.is_at_most(highest), share.top >= 0
  require highest.top * share.bottom * stand_in_size(future, highest)
    <= share.top * highest.bottom * future.capacity()
  require most.floors(draws.no_clash(stand_in_size(future, highest), share, count, :possible))
  claim most.floors(no_new_clash(future, average, count))

  size = stand_in_size(future, highest)
  shrinks_with_taken(future, average, highest)
  is_no_riskier(future, average, size, share, count)
  hazard.loosens(
    most,
    draws.no_clash(size, share, count, :possible),
    no_new_clash(future, average, count),
  )
}

proof fn shrinks_with_taken(future: Space, less: Fraction, more: Fraction) {
  require less.is_at_most(more)
  claim 0 < stand_in_size(future, more) <= stand_in_size(future, less)

  space.overlaps_itself(future)
  (size, matches) = (future.capacity(), future.own_matches())
  (little, much) = (max(size * more.bottom - more.top, 0), max(size * less.bottom - less.top, 0))
  prove little * less.bottom <= much * more.bottom
  floors_keep_order(size * little, matches * more.bottom, size * much, matches * less.bottom)
}

proof fn floors_keep_order(a: Int, b: Int, c: Int, d: Int) {
  require a >= 0, b > 0, c >= 0, d > 0, a * d <= c * b
  claim a / b <= c / d
}

// Compares the future space with one that's no larger than its stand-in, and is no less full.
proof fn is_no_riskier(future: Space, taken: Fraction, size: Int, share: Fraction, count: Int) {
  require 0 < size <= stand_in_size(future, taken), taken.top >= 0, share.top >= 0
  require taken.top * share.bottom * size <= share.top * taken.bottom * future.capacity()
  claim draws.no_clash(size, share, count, :possible).is_at_most(no_new_clash(future, taken, count))

  larger = stand_in_size(future, taken)
  if future.has_twins() {
    draws.rises_with_size(
      size,
      share,
      larger,
      fraction.of(taken.top * larger, taken.bottom * future.capacity()),
      count,
    )
  } else {
    draws.rises_with_size(size, share, larger, taken, count)
  }
}

proof fn longer_and_unshared_is_safe(
  pools: [Pool],
  plan: Plan,
  template: Template,
  short: Length,
  long: Length,
) {
  require short < long <= template.longest(), is_safe(pools, plan, template.space(short))
  require every pool in pools { in_both(pool.format.compared, template.space(long)) == 0 }
  claim is_safe(pools, plan, template.space(long))

  (small, large) = (template.space(short), template.space(long))
  none_are_taken(pools, large)
  longer_is_extended(template, short, long)
  extended_is_no_riskier(
    small,
    average_taken(pools, small),
    large,
    :random(template.alphabet, long - short),
    plan.count,
  )
  (before, after) = (
    no_new_clash(small, average_taken(pools, small), plan.count),
    no_new_clash(large, fraction.whole(0), plan.count),
  )
  fraction.order_chains(after.complement(), before.complement(), plan.risk.value())
}

// Whether `large` counts as `small` would with one more piece.
spec fn is_extended(large: Space, small: Space, piece: space.Piece) -> Bool {
  large.capacity() == small.capacity() * piece.capacity()
    and large.own_matches() == small.own_matches() * piece.own_matches()
    and large.doublings == small.doublings + piece.doublings()
    and large.has_twins() == small.has_twins()
}

proof fn longer_is_extended(template: Template, short: Length, long: Length) {
  require short < long <= template.longest()
  claim is_extended(
    template.space(long),
    template.space(short),
    :random(template.alphabet, long - short),
  )

  big.exponents_add(template.alphabet.members.size, short, long - short)
  big.exponents_add(space.equal_members(template.alphabet, template.alphabet), short, long - short)
}

proof fn extended_is_no_riskier(
  small: Space,
  taken: Fraction,
  large: Space,
  piece: space.Piece,
  count: Int,
) {
  require is_extended(large, small, piece), taken.top >= 0
  claim no_new_clash(small, taken, count).is_at_most(no_new_clash(large, fraction.whole(0), count))

  size = stand_in_size(small, taken)
  shrinks_with_taken(small, fraction.whole(0), taken)
  grows_when_extended(small, large, piece)
  share = fraction.of(taken.top * size, taken.bottom * small.capacity())
  is_no_riskier(
    large,
    fraction.whole(0),
    size,
    if small.has_twins() { share } else { taken },
    count,
  )
}

proof fn grows_when_extended(small: Space, large: Space, piece: space.Piece) {
  require is_extended(large, small, piece)
  claim stand_in_size(small, fraction.whole(0)) <= stand_in_size(large, fraction.whole(0))

  space.piece_matches_itself(piece)
  big.exponents_add(2, small.doublings, piece.doublings())
  (few, many) = (small.capacity(), large.capacity())
  floors_keep_order(few, power(2, small.doublings), many, power(2, large.doublings))
  floors_keep_order(few * few, small.own_matches(), many * many, large.own_matches())
}

proof fn none_are_taken(pools: [Pool], future: Space) {
  require every pool in pools { in_both(pool.format.compared, future) == 0 }
  claim average_taken(pools, future) == fraction.whole(0)

  if pools.size > 0 { none_are_taken(pools[..pools.size - 1], future) }
}
