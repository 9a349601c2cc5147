// Folds a space to small letters, so that comparing it ignores case.
part of space

// What a database that ignores case sees, which is each identifier with A to Z made small.
pub fn Space.folded(self) -> Space {
  require not @has_twins()
  claim result.is_fold_of(self) and result.random_characters == @random_characters

  var folded = Space.empty()
  for at, piece in @pieces {
    invariant folds(folded, @pieces[..at]) and folded.capacity() == capacity_of(@pieces[..at])
    invariant folded.random_characters == random_in(@pieces[..at])

    spec before = folded
    folded.add(piece.folded())
    proof folded_piece_is_added(before, folded, @pieces[..at + 1], piece.folded())
  }

  folded
}

fn Piece.folded(self) -> Piece {
  claim result.is_fold_of(self) and result.capacity() == @capacity()
  claim result.random_characters() == @random_characters()

  match self {
    :fixed(text) => :fixed(text.lower_ascii())
    :random(alphabet, length) => :random(alphabet.folded(), length)
  }
}

// Whether each capital's ways have gone to its small letter, and nothing else has changed.
pub spec fn Space.is_fold_of(self, described: Space) -> Bool {
  folds(self, described.pieces) and @capacity() == described.capacity()
}

pub spec fn folds(folded: Space, pieces: [Piece]) -> Bool {
  folded.width == width_of(pieces) and every at: Int, byte: Int {
    folded.ways(at, byte) == folded_ways(byte, each => ways_in(pieces, at, each))
  }
}

pub spec fn Piece.is_fold_of(self, described: Piece) -> Bool {
  @width() == described.width() and every at: Int, byte: Int {
    @ways(at, byte) == folded_ways(byte, each => described.ways(at, each))
  }
}

// Two folded spaces overlap exactly when an identifier of one can equal one of the other, apart
// from case.
pub proof fn only_case_is_ignored(a: Space, b: Space, folded_a: Space, folded_b: Space) {
  require folded_a.is_fold_of(a), folded_b.is_fold_of(b)
  claim every x: [u8], y: [u8] {
    if a.has(x) and b.has(y) and are_equal_apart_from_case(x, y) { in_both(folded_a, folded_b) > 0 }
  } by {
    if a.has(x) and b.has(y) and are_equal_apart_from_case(x, y) {
      small = x.map(byte => byte.lower_ascii())
      small_letters_are_in(folded_a, a, x, small)
      small_letters_are_in(folded_b, b, y, small)
      shared_identifier_is_counted(folded_a, folded_b, small)
    }
  }

  spec shared = example(folded_a, folded_b)
  claim if in_both(folded_a, folded_b) > 0 {
    a.has(spelling_in(a, shared))
      and b.has(spelling_in(b, shared))
      and are_equal_apart_from_case(spelling_in(a, shared), spelling_in(b, shared))
  } by {
    example_is_shared(folded_a, folded_b)
    spelling_is_in(folded_a, a, shared)
    spelling_is_in(folded_b, b, shared)
  }
}

pub spec fn are_equal_apart_from_case(x: [u8], y: [u8]) -> Bool {
  x.size == y.size and every at in 0..x.size { x[at].lower_ascii() == y[at].lower_ascii() }
}
