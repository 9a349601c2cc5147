// Why folded spaces overlap just when identifiers can be equal apart from case.
part of space

proof fn small_letters_are_in(folded: Space, described: Space, identifier: [u8], small: [u8]) {
  require folded.is_fold_of(described), described.has(identifier), small.size == identifier.size
  require every at, byte in identifier { small[at] == byte.lower_ascii() }
  claim folded.has(small)
}

// An identifier of the space that folds to this one, if any does.
pub spec fn spelling_in(space: Space, small: [u8]) -> [u8] {
  claim result.size == small.size

  range_list(0, small.size)
    .map(at => if space.allows(at, small[at]) { small[at] } else { small[at].upper_ascii() })
}

proof fn spelling_is_in(folded: Space, described: Space, small: [u8]) {
  require folded.is_fold_of(described), folded.has(small)
  claim described.has(spelling_in(described, small))
  claim every at, byte in small { spelling_in(described, small)[at].lower_ascii() == byte }

  prove every at, byte in small {
    described.allows(at, spelling_in(described, small)[at])
      and spelling_in(described, small)[at].lower_ascii() == byte
  }
}

proof fn folded_piece_is_added(before: Space, after: Space, pieces: [Piece], folded: Piece) {
  require pieces.size > 0,
    folds(before, pieces[..pieces.size - 1]),
    folded.is_fold_of(pieces[pieces.size - 1])
  require after.width == before.width + folded.width()
  require every at: Int, byte: Int {
    after.ways(at, byte) == before.ways(at, byte) + folded.ways(at - before.width, byte)
  }

  claim folds(after, pieces)
}
