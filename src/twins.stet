// The hazard of drawing from a folded space in which some identifiers have more ways than others.
//
// With no twins, each identifier takes one of a space's N ways, and draw j is free with the chance
// (N - taken - j) / N. With twins, an identifier takes all of its own ways. If that's m of them on
// average, given no clash so far, the chance is (N - taken - j m) / N. That's as if the draws came
// from a space of N / m with no twins, of which the same share was taken.
import big { Nat }
import ./crowding { Crowding }
import ./fixed { Bounds }
import ./groups { Layer }
import ./hazard { Hazard, Hazards }
import ./nat { Direction }
import ./space

// Bounds the hazard of drawing a layer's pools, after the earlier layers.
pub fn hazards_of(layer: Layer, crowding: Crowding, taken: Bounds) -> Hazards {
  if nat.is_below(layer.space.distinct_identifiers(), layer.count) {
    return Hazards { least: :infinite, most: :infinite }
  }

  bits = taken.bits
  matches = space.overlap(layer.space, layer.space)
  each = crowding.taken_by(nat.of(1), layer, matches, layer.space.doublings, bits)
  fewest = nat.larger(each.low, nat.of(1).shl(bits))
  Hazards {
    least: hazard_of(layer, taken.low, fewest, :down, bits),
    most: hazard_of(layer, taken.high, each.high, :up, bits),
  }
}

// `each` is m. Like `taken_before`, it's in units of 2^-bits.
fn hazard_of(
  layer: Layer,
  taken_before: Nat,
  each: Nat,
  direction: Direction,
  bits: Size,
) -> Hazard {
  // The larger the space, the less the hazard.
  even_size = nat.divide(layer.size.shl(bits), each, if direction == :up { :down } else { :up })
  var taken = copy taken_before, total = hazard.zero()
  for pool in layer.pools {
    share = same_share(taken, layer.size, even_size, direction)
    var added = hazard.of_draws(even_size, share, pool.count, :possible, bits)

    // Such a pool is like any other, given that no draw was repeated in just the same way.
    if pool.duplicates == :prevented {
      added =
        without(added, hazard.of_draws(layer.size, Nat.zero(), pool.count, :possible, bits), bits)
    }

    total = total.plus(added)
    taken = taken.add(each.mul(nat.of(pool.count)))
  }

  total
}

// Returns what's to `even_size` as `taken` is to `size`.
pub fn same_share(taken: Nat, size: Nat, even_size: Nat, direction: Direction) -> Nat {
  require not size.is_zero()
  claim nat.is_rounded(result.value(), taken.value() * even_size.value(), size.value(), direction)

  if even_size == size { taken } else { nat.divide(taken.mul(even_size), size, direction) }
}

fn without(whole: Hazard, part: Hazard, bits: Size) -> Hazard {
  (:finite(a), :finite(b)) = (whole, part) else return :infinite
  :finite(a.with_bits(bits).minus(b.with_bits(bits)))
}

// Returns a hazard that's sure to be reached, if this many pairs are expected to match between two
// layers. With no twins, it's just that number.
pub fn sure_hazard_between(take pairs: Bounds, a: Layer, b: Layer) -> Hazard {
  claim if not a.space.has_twins() and not b.space.has_twins() { result == :finite(pairs) }

  :finite(discounted(discounted(pairs, a), b))
}

// The same, for the pairs inside one layer. Either identifier of a pair can bunch with others, and
// here both are this layer's, so its discount applies twice.
pub fn sure_hazard_inside(take pairs: Bounds, layer: Layer) -> Hazard {
  :finite(discounted(discounted(pairs, layer), layer))
}

// Discounts expected pairs for the twins on one side of them.
//
// Pairs can bunch on a likely identifier, and then make only one clash between them. But a draw
// expects to share its identifier with at most (count - 1) 2^doublings / N others of its layer, so
// dividing by one more than that allows for it (Jensen's inequality). Clashes on different
// identifiers are negatively associated (Joag-Dev and Proschan 1983), so the chance of avoiding
// them all is at most e to the minus the sum of their chances.
fn discounted(take pairs: Bounds, layer: Layer) -> Bounds {
  claim if not layer.space.has_twins() { result == pairs }

  if not layer.space.has_twins() { return pairs }
  bunched = layer.all_but_one().shl(layer.space.doublings)
  pairs.times_whole(layer.size).over(layer.size.add(bunched))
}
