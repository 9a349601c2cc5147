// Bounds how many of one layer's identifiers lie in a part of its space, given that none clash.
//
// This is needed when spaces overlap without either holding the other, as hex and base58 do. With n
// identifiers in a space of N, a part of size R has n R / N of them on average. But knowing that
// nothing has clashed shifts that a little, away from wherever other layers are.
//
// Given no clash, every way of placing the identifiers is equally likely. Moving one of the layer's
// from x to y pairs off the ways in which it has x and no other layer has y, with those in which it
// has y and no other layer has x. Summing that over x and y gives
//
//     n (R - others in the part) / N  <=  average  <=  n R / (N - others in the space)
//
// where "others" are upper bounds on the average number of other layers' identifiers there. Those
// have to hold wherever this layer's are, and however many of the others have been drawn.
import big { Nat, power }
import ./fixed { Bounds }
import ./fraction { Fraction }
import ./groups { Group, Layer }
import ./hazard { guard_bits }
import ./nat

// Upper bounds on the other layers' presence in one layer's space, in units of 2^-guard_bits.
pub type Crowding {
  others: Nat,   // the average number of their identifiers in it
  density: Nat,  // the chance that they have any one identifier of it
}

// Returns the crowding of each layer.
pub fn of_group(group: Group) -> List<Crowding> {
  rooms = group.layers.map(layer => least_room(group, layer))
  group.layers.map(layer => {
    var others = Nat.zero(), density = Nat.zero()
    for overlap in layer.overlaps {
      (count, room) = (group.layers[overlap.other].count.shl(guard_bits), rooms[overlap.other])
      others = others.add(nat.smaller(count, nat.divide(count.mul(overlap.size), room, :up)))
      density = density.add(nat.divide(count, room, :up))
    }

    Crowding { others, density }
  })
}

// Wherever the other layers' identifiers are, this one's are spread evenly over at least this many.
fn least_room(group: Group, layer: Layer) -> Nat {
  var room = copy layer.size
  for overlap in layer.overlaps {
    room = nat.excess(room, nat.smaller(group.layers[overlap.other].count, overlap.size))
  }

  nat.larger(room, nat.larger(layer.count, nat.of(1)))
}

// Whether this average meets the two inequalities above, and fits in the part.
pub spec fn Crowding.allows(self, average: Fraction, layer: Layer, part: Int) -> Bool {
  (n, size, unit) = (layer.count.value(), layer.size.value(), power(2, guard_bits))
  free_in_part = max(part * unit - min(@others.value(), @density.value() * part), 0)
  free_in_space = max(size * unit - @others.value(), 0)
  average.is_at_most(fraction.whole(min(n, part)))
    and size > 0
    and fraction.of(n * free_in_part, size * unit).is_at_most(average)
    and (free_in_space == 0 or average.is_at_most(fraction.of(n * (part * unit), free_in_space)))
}

// Bounds the average number of the layer's identifiers in a part of its space that has this size.
pub fn Crowding.count_in(self, layer: Layer, part: Nat, bits: Size) -> Bounds {
  claim result.bits == bits
  claim if part == layer.size {
    result.low == result.high and result.holds(layer.count.value(), 1)
  }

  claim every average: Fraction {
    if part != layer.size and @allows(average, layer, part.value()) {
      result.holds(average.top, average.bottom)
    }
  }

  if part == layer.size { return fixed.exactly(layer.count, bits) }

  @fewest_in(layer, part, bits).up_to(@most_in(layer, part, bits))
}

fn Crowding.fewest_in(self, layer: Layer, part: Nat, bits: Size) -> Bounds {
  claim result.bits == bits
  claim every average: Fraction {
    if @allows(average, layer, part.value()) { result.lower().is_at_most(average) }
  }

  free_in_part = nat.excess(part.shl(guard_bits), nat.smaller(@others, @density.mul(part)))
  fixed.ratio(layer.count.mul(free_in_part), layer.size.shl(guard_bits), bits)
}

fn Crowding.most_in(self, layer: Layer, part: Nat, bits: Size) -> Bounds {
  claim result.bits == bits
  claim every average: Fraction {
    if @allows(average, layer, part.value()) { average.is_at_most(result.upper()) }
  }

  all_that_fit = fixed.exactly(nat.smaller(layer.count, part), bits)
  free_in_space = nat.excess(layer.size.shl(guard_bits), @others)
  if free_in_space.is_zero() { return all_that_fit }
  most = fixed.ratio(layer.count.mul(part.shl(guard_bits)), free_in_space, bits)
  if nat.is_below(most.high, all_that_fit.high) { most } else { all_that_fit }
}
