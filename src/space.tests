import ./helpers {
  Tiny, TinyPiece, TinyPieces, alphabet_of, every_identifier, identifiers_of, space_from, space_of,
}

test "sizes and overlaps match lists of the identifiers" {
  (a, b) = (each(Tiny.all).space(), each(Tiny.all).space())
  (in_a, in_b) = (every_identifier(a), every_identifier(b))
  expect a.size() == nat.of(in_a.size)
  expect overlap(a, b) == nat.of(in_a.count(identifier => in_b.has(identifier)))
}

test "joining pieces changes no identifier" (written: TinyPieces) {
  listed = identifiers_of(written.map(piece => piece.piece()))
  expect every_identifier(space_from(written)) == listed
  expect space_from(written).size() == nat.of(listed.size)
}

// Every way to write three bytes with these pieces.
fn three_bytes_wide() -> List<Space> {
  choices: List<TinyPiece> = [
    :fixed(:a),
    :fixed(:c),
    :fixed(:accented),
    :random(:ab, 1),
    :random(:ab, 2),
    :random(:abc, 1),
    :random(:cd, 1),
  ]

  ones: List<List<TinyPiece>> = choices.map(only => [only])
  twos = ones.flat_map(start => choices.map(last => start + [last]))
  threes = twos.flat_map(start => choices.map(last => start + [last]))
  (twos + threes).map(pieces => space_from(pieces)).filter(space => space.width == 3)
}

test "wherever the pieces fall, spaces overlap and are equal just as their identifiers do" {
  spaces = three_bytes_wide()
  listed = spaces.map(space => Set.of(every_identifier(space)))
  for i, a in spaces {
    for j, b in spaces {
      expect overlap(a, b) == nat.of(listed[i].intersection(listed[j]).size)
      expect (a == b) == (listed[i] == listed[j])
    }
  }
}

test "a prefix can be another space's random characters" {
  bare = space_of("", "hex", 32)
  expect overlap(bare, space_of("cafe", "base36", 28)) == nat.of(16).pow(28)
  expect overlap(bare, space_of("user", "hex", 28)).is_zero()
  expect overlap(bare, space_of("CAFE", "hex", 28)).is_zero()
  expect overlap(bare, space_of("é", "hex", 30)).is_zero()
}

// Capitals and small letters, alone and together, and a pair of bytes that differ as a case does.
fn in_either_case() -> List<Space> {
  fixed: List<Text> = ["a", "A", "B", "0", "^", "~"]
  listings = ["[ab]", "[AB]", "[aB]", "[aA]", "[0aAb]", "[aAbB]", "[0~]"]
  pieces = fixed.map(text => Piece.fixed(text))
    + listings.map(listing => Piece.random(alphabet_of(listing), 1))
  pieces.flat_map(first => pieces.map(second => {
    var space = Space.empty()
    space.add(first)
    space.add(second)
    space
  }))
}

test "folded spaces overlap in as many ways as their identifiers are equal apart from case" {
  spaces = in_either_case()
  (listed, folded) =
    (spaces.map(space => every_identifier(space)), spaces.map(space => space.folded()))
  for i, a in folded {
    expect every_identifier(a).sorted() == listed[i].map(each => each.lower_ascii()).sorted()
    expect a.size() == spaces[i].size()
    expect a.distinct_identifiers() == nat.of(Set.of(every_identifier(a)).size)
    expect listed[i].map(x => listed[i].count(y => x.equals_no_case_ascii(y))).max()
      == 1 << a.doublings
    for j, b in folded {
      pairs = listed[i].sum(x => listed[j].count(y => x.equals_no_case_ascii(y)))
      expect overlap(a, b) == nat.of(pairs)
    }
  }
}

test "only A to Z are folded" {
  expect space_of("@AZ[`az\{ÉéКİ", "[@AZ\\[]", 2).folded()
    == space_of("@az[`az\{ÉéКİ", "[@az\\[]", 2)
}

test "a fixed letter matches twice as many of base62 as a digit does" {
  bare = space_of("", "base62", 8).folded()
  expect overlap(bare, space_of("aB1c22D", "digits", 1).folded()) == nat.of(16 * 10)
  expect overlap(bare, space_of("aB1c2_D", "digits", 1).folded()).is_zero()
  expect overlap(bare, bare) == nat.of(10 + 26 * 4).pow(8)
}
