import ./helpers {
  Tiny, TinyPiece, TinyPieces, every_identifier, identifiers_of, space_from, space_of,
}

test "sizes and overlaps match lists of the identifiers" {
  (a, b) = (each(Tiny.all).space(), each(Tiny.all).space())
  (in_a, in_b) = (every_identifier(a), every_identifier(b))
  expect a.size() == nat.of(in_a.size)
  expect overlap(a, b) == nat.of(in_a.count(identifier => in_b.has(identifier)))
}

test "joining pieces changes no identifier" (written: TinyPieces) {
  listed = identifiers_of(written.map(piece => piece.piece()))
  expect every_identifier(space_from(written)) == listed
  expect space_from(written).size() == nat.of(listed.size)
}

// Every way to write three bytes with these pieces.
fn three_bytes_wide() -> List<Space> {
  choices: List<TinyPiece> = [
    :fixed(:a),
    :fixed(:c),
    :fixed(:accented),
    :random(:ab, 1),
    :random(:ab, 2),
    :random(:abc, 1),
    :random(:cd, 1),
  ]

  ones: List<List<TinyPiece>> = choices.map(only => [only])
  twos = ones.flat_map(start => choices.map(last => start + [last]))
  threes = twos.flat_map(start => choices.map(last => start + [last]))
  (twos + threes).map(pieces => space_from(pieces)).filter(space => space.width == 3)
}

test "wherever the pieces fall, spaces overlap and are equal just as their identifiers do" {
  spaces = three_bytes_wide()
  listed = spaces.map(space => Set.of(every_identifier(space)))
  for i, a in spaces {
    for j, b in spaces {
      expect overlap(a, b) == nat.of(listed[i].intersection(listed[j]).size)
      expect (a == b) == (listed[i] == listed[j])
    }
  }
}

test "a prefix can be another space's random characters" {
  bare = space_of("", "hex", 32)
  expect overlap(bare, space_of("cafe", "base36", 28)) == nat.of(16).pow(28)
  expect overlap(bare, space_of("user", "hex", 28)).is_zero()
  expect overlap(bare, space_of("CAFE", "hex", 28)).is_zero()
  expect overlap(bare, space_of("é", "hex", 30)).is_zero()
}
