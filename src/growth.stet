// Finds how long future identifiers have to be, or checks a format that's been chosen for them.
import big { Nat, power }
import ./draws
import ./figure { Figure }
import ./fixed { Bounds }
import ./fraction { Fraction }
import ./hazard { Hazard }
import ./nat
import ./pools { Pool }
import ./space { Length, Space, in_both }
import ./template { Template }
import ./twins

part growth_lemmas

// `count` more identifiers will be drawn, with nothing to prevent duplicates. `risk` is the highest
// acceptable chance that any of them equals another, whether that's new or old.
pub data Plan { count: Int, risk: Figure } where count >= 0

pub data Advice { length: Length, upper_bound: Figure }

pub data Verdict { upper_bound: Figure, meets_risk: Bool }

// The chance of a new clash, by the plain product, if the average number is taken. The true chance
// is no higher, as `upper_bound` explains.
pub spec fn risk_by_product(pools: [Pool], plan: Plan, future: Space) -> Fraction {
  no_new_clash(future, average_taken(pools, future), plan.count).complement()
}

pub spec fn no_new_clash(future: Space, taken: Fraction, count: Int) -> Fraction {
  opaque

  size = stand_in_size(future, taken)
  share = fraction.of(taken.top * size, taken.bottom * future.capacity())
  draws.no_clash(size, if future.has_twins() { share } else { taken }, count, :possible)
}

// The size of a space with no twins that's no safer than this one. It's N / m, rounded down, for
// the m of src/twins.stet. That's at most 2^doublings, and at most the ways that two draws can
// match over the ways that are free.
pub spec fn stand_in_size(future: Space, taken: Fraction) -> Int {
  opaque

  size = future.capacity()
  if not future.has_twins() { return size }
  free = max(size * taken.bottom - taken.top, 0)
  max(size / power(2, future.doublings), size * free / (future.own_matches() * taken.bottom))
}

// How many of this space's ways the pools' counted identifiers take, on average.
pub spec fn average_taken(pools: [Pool], future: Space) -> Fraction {
  claim result.top >= 0

  last = pools.last() else return fraction.whole(0)
  earlier = average_taken(pools[..pools.size - 1], future)
  shared = in_both(last.format.compared, future)
  if shared == 0 {
    earlier
  } else {
    earlier.plus(fraction.of(counted(last, future) * shared, last.format.compared.capacity()))
  }
}

// How many of a pool's identifiers count toward that. Any beyond its space's size are repeats.
// Those are only left out where there are no twins, as `taken_by` explains.
pub spec fn counted(pool: Pool, future: Space) -> Int {
  if pool.format.compared.has_twins() or future.has_twins() {
    pool.count
  } else {
    min(pool.count, pool.format.compared.capacity())
  }
}

pub spec fn is_safe(pools: [Pool], plan: Plan, future: Space) -> Bool {
  risk_by_product(pools, plan, future).is_at_most(plan.risk.value())
}

// Whether a bound meets the plan's risk, going by the numbers that the two figures stand for.
pub spec fn Plan.is_met_by(self, bound: Figure) -> Bool { bound.value().is_at_most(@risk.value()) }

pub fn check(pools: [Pool], plan: Plan, future: Space) -> Verdict {
  claim result.upper_bound == upper_bound(pools, plan, future)
  claim result.meets_risk == plan.is_met_by(result.upper_bound)

  // Nobody is told that a format will do when its risk is too high.
  claim if result.meets_risk { is_safe(pools, plan, future) }

  bound = upper_bound(pools, plan, future)
  Verdict { upper_bound: bound, meets_risk: bound.is_at_most(plan.risk) }
}

// Returns the shortest length that meets the plan's risk, or none if no length does.
pub fn recommend(pools: [Pool], plan: Plan, template: Template) -> Advice? {
  claim if result is some(advice) {
    advice.length <= template.longest()
      and advice.upper_bound == upper_bound(pools, plan, template.space(advice.length))
      and plan.is_met_by(advice.upper_bound)
  }

  claim if result is some(advice) { is_safe(pools, plan, template.space(advice.length)) }

  // A length is only passed over if its bound misses the risk, or if it's too short even alone.
  claim every length in shortest_alone(plan, template)..(result?.length
      else template.longest() + 1) {
    not plan.is_met_by(upper_bound(pools, plan, template.space(length)))
  }

  // Longer isn't always safer, since a length may be one that existing pools use.
  for length in shortest_alone(plan, template)..=template.longest() {
    bound = upper_bound(pools, plan, template.space(length))
    if bound.is_at_most(plan.risk) { return Advice { length, upper_bound: bound } }
  }

  none
}

// With no existing pools the risk only falls with the length, so this is a binary search. The
// result is above the template's longest if no length will do.
fn shortest_alone(plan: Plan, template: Template) -> Int {
  claim 1 <= result <= template.longest() + 1
  claim result == 1 or not plan.is_met_by(upper_bound([], plan, template.space(result - 1)))
  claim result > template.longest() or plan.is_met_by(upper_bound([], plan, template.space(result)))

  var low = 1, high = template.longest() + 1
  while low < high {
    middle = (low + high) / 2
    if upper_bound([], plan, template.space(middle)).is_at_most(plan.risk) {
      high = middle
    } else {
      low = middle + 1
    }
  }

  low
}

// Returns the longer lengths that miss the risk, so that nobody rounds the advice up to one of
// them.
pub fn lengths_to_avoid(
  pools: [Pool],
  plan: Plan,
  template: Template,
  recommended: Length,
) -> List<Length> {
  require recommended <= template.longest()
  claim every length in result {
    recommended < length <= template.longest()
      and not plan.is_met_by(upper_bound(pools, plan, template.space(length)))
  }

  // Whoever rounds the advice up to a length that isn't listed still meets the risk.
  claim if is_safe(pools, plan, template.space(recommended)) {
    every length in recommended..=template.longest() {
      result.has(length) or is_safe(pools, plan, template.space(length))
    }
  }

  shared = shared_lengths(pools, template, recommended)
  var avoided = List<Length>()
  for at, length in shared {
    invariant every each in shared[..at] {
      avoided.has(each) or is_safe(pools, plan, template.space(each))
    }

    bound = upper_bound(pools, plan, template.space(length))
    if not bound.is_at_most(plan.risk) { avoided.push(length) }
  }

  prove every length in recommended..=template.longest() {
    if is_safe(pools, plan, template.space(recommended))
        and length > recommended
        and not shared.has(length) {
      is_safe(pools, plan, template.space(length))
    }
  } by {
    longer_and_unshared_is_safe(pools, plan, template, recommended, length)
  }

  avoided
}

// Returns the lengths above `recommended` at which a new identifier could equal an old one.
fn shared_lengths(pools: [Pool], template: Template, recommended: Length) -> List<Length> {
  claim every length in result { recommended < length <= template.longest() }
  claim every length in recommended + 1..=template.longest() {
    result.has(length)
      or every pool in pools { in_both(pool.format.compared, template.space(length)) == 0 }
  }

  var shared = Set<Length>()
  for at, pool in pools {
    invariant every each in recommended + 1..=template.longest() {
      shared.has(each) or every earlier in pools[..at] {
        in_both(earlier.format.compared, template.space(each)) == 0
      }
    }

    length = Length.of(pool.format.compared.width - template.other_width()) else continue
    if length > template.longest() { continue }
    if length > recommended
        and not space.overlap(pool.format.compared, template.space(length)).is_zero() {
      shared.add(length)
    }
  }

  shared.keys().sorted()
}

// The chance that the new identifiers are all free is a convex function of how many are taken. So
// putting the average for that number can only overstate the risk (Jensen's inequality), and so can
// counting an old duplicate twice. A pool that counts as its whole space takes all that it could.
//
// With twins, suppose that the old identifiers leave a share u of the ways free, and that two draws
// match with the chance q. Two that are both free then match with a chance of at most q / u^2, and
// knowing that earlier draws all differ only moves them to less likely identifiers (Chebyshev's sum
// inequality). So draw j is free with a chance of at least u - j q / u, and that product is convex
// too.
pub fn upper_bound(pools: [Pool], plan: Plan, future: Space) -> Figure {
  claim risk_by_product(pools, plan, future).is_at_most(result.value())

  size = future.size()
  bits = hazard.bits_for(size)
  var taken = fixed.exactly(Nat.zero(), bits)
  for at, pool in pools {
    invariant taken.bits == bits and holds_average(taken, pools[..at], future)

    shared = space.overlap(pool.format.compared, future)
    if shared.is_zero() { continue }
    added = taken_by(pool, future, shared, bits)
    spec before = taken
    taken = taken.plus(added)
    proof pool_is_added(pools[..at + 1], future, before, added, taken)
  }

  stand_in = size_without_twins(future, size, taken)
  share = twins.same_share(taken.high, size, stand_in, :up)
  most = hazard.of_draws(stand_in, share, plan.count, :possible, bits)
  proof most_floors_the_average(
    most,
    future,
    average_taken(pools, future),
    taken.upper(),
    fraction.of(share.value(), power(2, bits)),
    plan.count,
  )
  most.chances().clash.high
}

// Bounds how many of the future space's ways one pool takes, on average.
fn taken_by(pool: Pool, future: Space, shared: Nat, bits: Size) -> Bounds {
  proved require shared.value() == in_both(pool.format.compared, future)
  claim result.bits == bits
    and result.holds(
      counted(pool, future) * in_both(pool.format.compared, future),
      pool.format.compared.capacity(),
    )

  // However many it issued, it can't have more different identifiers than the two spaces share.
  claim if not pool.format.compared.has_twins() and not future.has_twins() {
    result.upper().is_at_most(fraction.whole(in_both(pool.format.compared, future)))
  }

  // That limit rests on `size` and `shared` being numbers of different identifiers. With twins they
  // count ways, so every repeat is counted instead, which can only overstate the risk.
  (issued, size) = (nat.of(pool.count), pool.format.compared.size())
  has_twins = pool.format.compared.has_twins() or future.has_twins()
  count = if has_twins { issued } else { nat.smaller(issued, size) }
  fixed.ratio(count.mul(shared), size, bits)
}

fn size_without_twins(future: Space, size: Nat, taken: Bounds) -> Nat {
  proved require size.value() == future.capacity()
  claim result.value() == stand_in_size(future, taken.upper())

  if not future.has_twins() { return size }
  proof space.overlaps_itself(future)
  free = nat.excess(size.shl(taken.bits), taken.high)
  matches = space.overlap(future, future).shl(taken.bits)
  nat.larger(size.shr(future.doublings), nat.divide(size.mul(free), matches, :down))
}
