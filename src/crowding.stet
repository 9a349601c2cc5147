// Bounds how many of one layer's identifiers lie in a part of its space, given that none clash.
//
// This is needed when spaces overlap without either holding the other, as hex and base58 do. With n
// identifiers in a space of N, a part of size R has n R / N of them on average. But knowing that
// nothing has clashed shifts that a little, away from wherever other layers are.
//
// Given no clash, every way of placing the identifiers is equally likely. Moving one of the layer's
// from x to y pairs off the ways in which it has x and no other layer has y, with those in which it
// has y and no other layer has x. Summing that over x and y gives
//
//     n (R - others in the part) / N  <=  average  <=  n R / (N - others in the space)
//
// where "others" are upper bounds on the average number of other layers' identifiers there. Those
// have to hold wherever this layer's are, and however many of the others have been drawn.
import big { Nat }
import ./fixed { Bounds }
import ./groups { Group, Layer }
import ./hazard { guard_bits }
import ./nat

// Upper bounds on the other layers' presence in one layer's space, in units of 2^-guard_bits.
pub type Crowding {
  others: Nat,   // the average number of their identifiers in it
  density: Nat,  // the chance that they have any one identifier of it
}

// Returns the crowding of each layer.
pub fn of_group(group: Group) -> List<Crowding> {
  rooms = group.layers.map(layer => least_room(group, layer))
  group.layers.map(layer => {
    var others = Nat.zero(), density = Nat.zero()
    for overlap in layer.overlaps {
      (count, room) = (group.layers[overlap.other].count.shl(guard_bits), rooms[overlap.other])
      others = others.add(nat.smaller(count, nat.divide(count.mul(overlap.size), room, :up)))
      density = density.add(nat.divide(count, room, :up))
    }

    Crowding { others, density }
  })
}

// Wherever the other layers' identifiers are, this one's are spread evenly over at least this many.
fn least_room(group: Group, layer: Layer) -> Nat {
  var room = copy layer.size
  for overlap in layer.overlaps {
    room = nat.excess(room, nat.smaller(group.layers[overlap.other].count, overlap.size))
  }

  nat.larger(room, nat.larger(layer.count, nat.of(1)))
}

// Bounds the average number of the layer's identifiers in a part of its space that has this size.
pub fn Crowding.count_in(self, layer: Layer, part: Nat, bits: Size) -> Bounds {
  if part == layer.size { return fixed.exactly(layer.count, bits) }

  (part_units, space_units) = (part.shl(guard_bits), layer.size.shl(guard_bits))
  free_in_part = nat.excess(part_units, nat.smaller(@others, @density.mul(part)))
  free_in_space = nat.excess(space_units, @others)
  fewest = fixed.ratio(layer.count.mul(free_in_part), space_units, bits)
  all_that_fit = fixed.exactly(nat.smaller(layer.count, part), bits)
  if free_in_space.is_zero() { return fewest.up_to(all_that_fit) }
  most = fixed.ratio(layer.count.mul(part_units), free_in_space, bits)
  fewest.up_to(if nat.is_below(most.high, all_that_fit.high) { most } else { all_that_fit })
}
