import ./helpers { alphabet_of, every_identifier, space_of }

// Capitals and small letters, alone and together, and a pair of bytes that differ as a case does.
fn in_either_case() -> List<Space> {
  fixed: List<Text> = ["a", "A", "B", "0", "^", "~"]
  listings = ["[ab]", "[AB]", "[aB]", "[aA]", "[0aAb]", "[aAbB]", "[0~]"]
  pieces = fixed.map(text => Piece.fixed(text))
    + listings.map(listing => Piece.random(alphabet_of(listing), 1))
  pieces.flat_map(first => pieces.map(second => {
    var space = Space.empty()
    space.add(first)
    space.add(second)
    space
  }))
}

test "folded spaces overlap in as many ways as their identifiers are equal apart from case" {
  spaces = in_either_case()
  (listed, folded) =
    (spaces.map(space => every_identifier(space)), spaces.map(space => space.folded()))
  for i, a in folded {
    expect every_identifier(a).sorted() == listed[i].map(each => each.lower_ascii()).sorted()
    expect a.size() == spaces[i].size()
    expect a.distinct_identifiers() == nat.of(Set.of(every_identifier(a)).size)
    expect listed[i].map(x => listed[i].count(y => x.equals_no_case_ascii(y))).max()
      == 1 << a.doublings
    for j, b in folded {
      pairs = listed[i].sum(x => listed[j].count(y => x.equals_no_case_ascii(y)))
      expect overlap(a, b) == nat.of(pairs)
    }
  }
}

test "only A to Z are folded" {
  expect space_of("@AZ[`az\{ÉéКİ", "[@AZ\\[]", 2).folded()
    == space_of("@az[`az\{ÉéКİ", "[@az\\[]", 2)
}

test "a fixed letter matches twice as many of base62 as a digit does" {
  bare = space_of("", "base62", 8).folded()
  expect overlap(bare, space_of("aB1c22D", "digits", 1).folded()) == nat.of(16 * 10)
  expect overlap(bare, space_of("aB1c2_D", "digits", 1).folded()).is_zero()
  expect overlap(bare, bare) == nat.of(10 + 26 * 4).pow(8)
}
