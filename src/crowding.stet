// Bounds how many of one layer's identifiers lie in a part of its space, given that none clash.
//
// This is needed when spaces overlap without either holding the other, as hex and base58 do. With n
// identifiers in a space of N, a part of size R has n R / N of them on average. But knowing that
// nothing has clashed shifts that a little, away from wherever other layers are.
//
// Given no clash, every way of placing the identifiers is equally likely. Moving one of the layer's
// from x to y pairs off the ways in which it has x and no other layer has y, with those in which it
// has y and no other layer has x. Summing that over x and y gives
//
//     n (R - others in the part) / N  <=  average  <=  n R / (N - others in the space)
//
// where "others" are upper bounds on the average number of other layers' identifiers there. Those
// have to hold wherever this layer's are, and however many of the others have been drawn.
//
// In folded spaces, sizes count ways, and an identifier takes all of its ways in a space. The same
// argument bounds how many of another space's ways the layer takes, with the overlap for R. A layer
// that has twins isn't spread evenly, so the argument is made for each of its identifiers alone,
// and the rest of them count among the others.
import big { Nat, power }
import ./fixed { Bounds }
import ./fraction { Fraction }
import ./groups { Group, Layer }
import ./hazard { guard_bits }
import ./nat
import ./space

// Upper bounds on the other layers' presence in one layer's space, in units of 2^-guard_bits.
pub type Crowding {
  others: Nat,   // the average number of its ways that they take
  density: Nat,  // the chance that they have any one identifier of it
}

// Returns the crowding of each layer.
pub fn of_group(group: Group) -> List<Crowding> {
  rooms = group.layers.map(layer => least_room(group, layer))
  List.filled_by(group.layers.size, at => {
    layer = group.layers[at]
    var crowding = Crowding { others: Nat.zero(), density: Nat.zero() }
    for overlap in layer.overlaps {
      other = group.layers[overlap.other]
      crowding.add(layer, other, other.count, overlap.size, rooms[overlap.other])
    }

    if layer.space.has_twins() {
      crowding.add(
        layer,
        layer,
        layer.all_but_one(),
        space.overlap(layer.space, layer.space),
        rooms[at],
      )
    }

    crowding
  })
}

// Adds `count` identifiers of the other layer, which has this overlap and this much room.
fn Crowding.add(edit self, layer: Layer, other: Layer, count: Nat, overlap: Nat, room: Nat) {
  units = count.shl(guard_bits)
  on_average = nat.divide(units.mul(overlap), room, :up)
  @others = @others.add(nat.smaller(units.shl(layer.space.doublings), on_average))
  @density = @density.add(nat.divide(units.shl(other.space.doublings), room, :up))
}

// Wherever the others are, this layer's identifiers are spread evenly over at least this many ways.
fn least_room(group: Group, layer: Layer) -> Nat {
  doublings = layer.space.doublings
  var room = copy layer.size
  for overlap in layer.overlaps {
    room =
      nat.excess(room, nat.smaller(group.layers[overlap.other].count.shl(doublings), overlap.size))
  }

  room = if layer.space.has_twins() {
    nat.excess(room, layer.all_but_one().shl(doublings))
  } else {
    nat.larger(room, layer.count)
  }

  nat.larger(room, nat.of(1))
}

// Whether this average meets the two inequalities above, and fits in the part.
pub spec fn Crowding.allows(
  self,
  average: Fraction,
  n: Int,
  size: Int,
  part: Int,
  doublings: Int,
) -> Bool {
  (most_ways, unit) = (power(2, doublings), power(2, guard_bits))
  free_in_part = max(part * unit - min(@others.value() * most_ways, @density.value() * part), 0)
  free_in_space = max(size * unit - @others.value(), 0)
  average.is_at_most(fraction.whole(min(n * most_ways, part)))
    and size > 0
    and fraction.of(n * free_in_part, size * unit).is_at_most(average)
    and (free_in_space == 0 or average.is_at_most(fraction.of(n * (part * unit), free_in_space)))
}

// Bounds the average number of a space's ways that `count` of the layer's identifiers take. That
// space has these doublings, and `part` is its overlap with the layer's.
pub fn Crowding.taken_by(
  self,
  count: Nat,
  layer: Layer,
  part: Nat,
  doublings: Size,
  bits: Size,
) -> Bounds {
  claim result.bits == bits
  claim if part.value() == layer.size.value() * power(2, doublings) {
    result.low == result.high and result.holds(count.value() * power(2, doublings), 1)
  }

  claim every average: Fraction {
    if part.value() != layer.size.value() * power(2, doublings)
        and @allows(average, count.value(), layer.size.value(), part.value(), doublings) {
      result.holds(average.top, average.bottom)
    }
  }

  proof part.equals_by_value(layer.size.shl(doublings))

  // Each then takes as many ways as any can.
  if part == layer.size.shl(doublings) { return fixed.exactly(count.shl(doublings), bits) }

  @fewest_in(count, layer.size, part, doublings, bits)
    .up_to(@most_in(count, layer.size, part, doublings, bits))
}

fn Crowding.fewest_in(
  self,
  count: Nat,
  size: Nat,
  part: Nat,
  doublings: Size,
  bits: Size,
) -> Bounds {
  claim result.bits == bits
  claim every average: Fraction {
    if @allows(average, count.value(), size.value(), part.value(), doublings) {
      result.lower().is_at_most(average)
    }
  }

  others_in_part = nat.smaller(@others.shl(doublings), @density.mul(part))
  free_in_part = nat.excess(part.shl(guard_bits), others_in_part)
  fixed.ratio(count.mul(free_in_part), size.shl(guard_bits), bits)
}

fn Crowding.most_in(self, count: Nat, size: Nat, part: Nat, doublings: Size, bits: Size) -> Bounds {
  claim result.bits == bits
  claim every average: Fraction {
    if @allows(average, count.value(), size.value(), part.value(), doublings) {
      average.is_at_most(result.upper())
    }
  }

  all_that_fit = fixed.exactly(nat.smaller(count.shl(doublings), part), bits)
  free_in_space = nat.excess(size.shl(guard_bits), @others)
  if free_in_space.is_zero() { return all_that_fit }
  most = fixed.ratio(count.mul(part.shl(guard_bits)), free_in_space, bits)
  if nat.is_below(most.high, all_that_fit.high) { most } else { all_that_fit }
}
