import ./format { Format }
import ./helpers { Tiny, TinyPiece, every_identifier, space_from }

fn one_in_each(spaces: [Tiny]) -> List<Pool> {
  List.filled_by(spaces.size, at => Pool {
    name: "{at}",
    format: Format(spaces[at].space()),
    count: 1,
    duplicates: :possible,
  })
}

fn shared_identifiers(a: Space, b: Space) -> Int {
  in_b = every_identifier(b)
  every_identifier(a).count(identifier => in_b.has(identifier))
}

// Groups are parted by semicolons, and layers by commas.
fn outline(spaces: [Tiny]) -> Text {
  separate(one_in_each(spaces))
    .map(
      group => group.layers.map(layer => layer.pools.map(pool => pool.name).join(" ")).join(", ")
    )
    .join("; ")
}

test outline {
  []                            => ""
  [:ab, :cd, :narrow, :ab]      => "0 3; 1; 2"
  [:abc, :ab, :a_then_ab]       => "2, 1, 0"
  [:ab, :cd, :bc]               => "0, 1, 2"
  [:a_then_abcd, :b_then_bcd]   => "0; 1"
  [:wide, :narrow, :a_then_two] => "0, 2; 1"
}

type FewSpaces = List<Tiny> where it.size <= 8

test "every pool is in one layer, and every overlap is listed within a group" (spaces: FewSpaces) {
  check_groups(one_in_each(spaces))
}

// Each of these is one byte wide, so that spaces of three all have the same width.
table Place | piece: TinyPiece {
  a         | :fixed(:a)
  b         | :fixed(:b)
  c         | :fixed(:c)
  ab        | :random(:ab, 1)
  cd        | :random(:cd, 1)
}

type Shapes = List<[Place; 3]> where it.size <= 40

fn one_of_each_shape(shapes: [[Place; 3]]) -> List<Pool> {
  List.filled_by(shapes.size, at => Pool {
    name: at.zero_pad(3),
    format: Format(space_from(shapes[at].map(place => place.piece))),
    count: 1,
    duplicates: :possible,
  })
}

test "the groups are right wherever the fixed characters fall" (shapes: Shapes) {
  check_groups(one_of_each_shape(shapes))
}

test "the groups are right for every shape at once" {
  var shapes = List<[Place; 3]>()
  for first in Place.all {
    for second in Place.all {
      for third in Place.all { shapes.push([first, second, third]) }
    }
  }

  check_groups(one_of_each_shape(shapes))
}

fn check_groups(pools: [Pool]) {
  groups = separate(pools)
  layers = groups.flat_map(group => group.layers)
  expect layers.flat_map(layer => layer.pools).sorted_by(pool => pool.name) == pools

  for group in groups {
    for layer in group.layers {
      own = layer.space
      expect layer.pools.all(pool => pool.format.compared == own)
        and layer.count == nat.of(layer.pools.size)

      // The count includes the layer itself.
      expect layers.count(other => shared_identifiers(own, other.space) > 0)
        == layer.overlaps.size + 1
      for overlap in layer.overlaps {
        other = group.layers[overlap.other].space
        expect overlap.size == nat.of(shared_identifiers(own, other))
      }
    }
  }
}
