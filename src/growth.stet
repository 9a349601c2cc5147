// Finds how long future identifiers have to be.
import big { Nat }
import ./alphabet { Alphabet }
import ./figure { Figure }
import ./fixed
import ./hazard
import ./nat
import ./pools { Pool }
import ./space { Length, Space, max_length }

// `count` more identifiers will be drawn, with nothing to prevent duplicates. `risk` is the highest
// acceptable chance that any of them equals another, whether that's new or old.
pub data Plan { count: Int, prefix: Text, alphabet: Alphabet, risk: Figure } where count >= 0

pub data Advice { length: Length, upper_bound: Figure }

pub fn Plan.space(self, length: Length) -> Space {
  Space { prefix: @prefix, alphabet: @alphabet, length }
}

// Returns the shortest length that meets the plan's risk, or none if no length does.
pub fn recommend(pools: [Pool], plan: Plan) -> Advice? {
  claim if result is some(advice) {
    advice.upper_bound == upper_bound(pools, plan, advice.length)
      and figure.is_no_larger(advice.upper_bound, plan.risk)
  }

  // Longer isn't always safer, since a length may be one that existing pools use.
  for length in shortest_alone(plan)..=max_length {
    bound = upper_bound(pools, plan, length)
    if bound.is_at_most(plan.risk) { return Advice { length, upper_bound: bound } }
  }

  none
}

// With no existing pools the risk only falls with the length, so this is a binary search. The
// result is above `max_length` if no length will do.
fn shortest_alone(plan: Plan) -> Int {
  var low = 1, high = max_length + 1
  while low < high {
    middle = (low + high) / 2
    if upper_bound([], plan, middle).is_at_most(plan.risk) {
      high = middle
    } else {
      low = middle + 1
    }
  }

  low
}

// Returns the longer lengths that miss the risk, so that nobody rounds the advice up to one of
// them.
pub fn lengths_to_avoid(pools: [Pool], plan: Plan, recommended: Length) -> List<Length> {
  var shared = Set<Length>()
  for pool in pools {
    length = Length.of(pool.space.width() - plan.prefix.size) else continue
    if length > recommended and not space.overlap(pool.space, plan.space(length)).is_zero() {
      shared.add(length)
    }
  }

  shared.keys()
    .sorted()
    .filter(length => not upper_bound(pools, plan, length).is_at_most(plan.risk))
}

// The chance that the new identifiers are all free is a convex function of how many are taken. So
// putting the average for that number can only overstate the risk (Jensen's inequality), and so can
// counting an old duplicate twice.
pub fn upper_bound(pools: [Pool], plan: Plan, length: Length) -> Figure {
  future = plan.space(length)
  size = future.size()
  bits = hazard.bits_for(size)
  var taken = fixed.exactly(Nat.zero(), bits)
  for pool in pools {
    shared = space.overlap(pool.space, future)
    if shared.is_zero() { continue }
    taken = taken.plus(fixed.ratio(nat.of(pool.count).mul(shared), pool.space.size(), bits))
  }

  hazard.of_draws(size, taken.high, plan.count, :possible, bits).chances().clash.high
}
