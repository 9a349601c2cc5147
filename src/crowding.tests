import ./format { Format }
import ./helpers { Tiny, space_of }
import ./model
import ./pools { Pool }
import ./regions { Region, Ways, count_ways, regions_of, uses }
import ./space { Space }

fn pools_in(spaces: [Space], counts: [Int]) -> List<Pool> {
  List.filled_by(spaces.size, at => Pool {
    name: "",
    format: Format(spaces[at]),
    count: counts[at],
    duplicates: :possible,
  })
}

// Checks what the argument starts from: how much of the space at `at` the other layers have.
fn check_presence(crowding: Crowding, regions: [Region], ways: Ways, at: Int) {
  var total = Nat.zero()
  for r, region in regions {
    if not region.owners.has(at) { continue }
    having_one = nat.excess(ways.all, ways.sparing[r]).shl(guard_bits)
    expect not nat.is_below(crowding.density.mul(ways.all), having_one)
    total = total.add(having_one.mul(nat.of(region.size)))
  }

  expect not nat.is_below(crowding.others.mul(ways.all), total)
}

// Checks each bound against the exact average, however many of the others have been drawn.
fn check_averages(spaces: [Space], counts: [Int]) {
  for group in groups.separate(pools_in(spaces, counts)) {
    regions = regions_of(group.layers.map(layer => layer.space))
    most = group.layers.map(layer => layer.pools.sum(pool => pool.count))
    table = count_ways(regions, most)
    var stride = 1
    for at, crowding in of_group(group) {
      layer = group.layers[at]
      for ways in table {
        if ways.counts[at] == 0 { check_presence(crowding, regions, ways, at) }
      }

      for overlap in layer.overlaps {
        bounds = crowding.taken_by(layer.count, layer, overlap.size, 0, 64)
        for index, ways in table {
          if ways.counts[at] < most[at] or ways.all.is_zero() { continue }
          used = if most[at] == 0 {
            Nat.zero()
          } else {
            uses(regions, table[index - stride], at, overlap.other).shl(64)
          }

          expect not nat.is_below(used, bounds.low.mul(ways.all))
          expect not nat.is_below(bounds.high.mul(ways.all), used)
        }
      }

      stride *= most[at] + 1
    }
  }
}

test "three spaces that all partly overlap, from sparse to full" {
  spaces = each(
    ["[a-d]", "[b-e]", "[a-ce]"],
    ["[abc]", "[cde]", "[aef]"],
    ["[ab]", "[b-e]", "[ac-f]"],
  ).map(alphabet => space_of("", alphabet, 2))
  check_averages(spaces, [each(1, 4), each(1, 3, 9), each(2, 16)])
}

// Its alphabet has the letters whose bits are set, and it's one character wide.
type Letters = u8 where it.count_ones() >= 2
type SmallCount = Int where 0 <= it <= 4

test "any four alphabets of up to eight letters" (drawn: [(Letters, SmallCount); 4]) {
  spaces = drawn.map(((letters, _)) => {
    listed = List.filled_by(8, bit => if (letters >> bit) & 1 == 1 { "{bit}" } else { "" })
    space_of("", "[{listed.join("")}]", 1)
  })

  check_averages(spaces, drawn.map(((_, count)) => Int(count)))
}

test "the regions' model agrees with counting every outcome" (drawn: [(Tiny, model.TinyCount); 3]) {
  (spaces, counts) = (drawn.map(each => each.0.space()), drawn.map(each => Int(each.1)))
  sets = count_ways(regions_of(spaces), counts).last() else panic("there's always one")
  var sequences = copy sets.all
  for count in counts {
    for factor in 1..=count { sequences = sequences.mul(nat.of(factor)) }
  }

  expect sequences == model.chance_of_no_clash(pools_in(spaces, counts)).top
}
