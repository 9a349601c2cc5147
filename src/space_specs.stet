// What a space means, for claims: the identifiers that it has, and the ways to draw them.
part of space

pub spec fn width_of(pieces: [Piece]) -> Int { pieces.sum(piece => piece.width()) }

pub spec fn random_in(pieces: [Piece]) -> Int { pieces.sum(piece => piece.random_characters()) }

pub spec fn doublings_in(pieces: [Piece]) -> Int { pieces.sum(piece => piece.doublings()) }

pub spec fn are_joined(pieces: [Piece]) -> Bool {
  (every piece in pieces { piece.width() > 0 })
    and every at in 1..pieces.size { not can_join(pieces[at - 1], pieces[at]) }
}

spec fn can_join(a: Piece, b: Piece) -> Bool {
  match (a, b) {
    (:fixed(_), :fixed(_)) => true
    (:random(first, _), :random(second, _)) => first == second
    else => false
  }
}

pub spec fn Space.has(self, identifier: [u8]) -> Bool {
  identifier.size == @width and every at, byte in identifier { @allows(at, byte) }
}

// Whether an identifier can have this byte at this position.
pub spec fn Space.allows(self, at: Int, byte: Int) -> Bool { allowed_by(@pieces, at, byte) }

pub spec fn allowed_by(pieces: [Piece], at: Int, byte: Int) -> Bool {
  ways_in(pieces, at, byte) > 0
}

pub spec fn Piece.allows(self, at: Int, byte: Int) -> Bool { @ways(at, byte) > 0 }

// How many ways there are to draw this byte at this position.
pub spec fn Space.ways(self, at: Int, byte: Int) -> Int { ways_in(@pieces, at, byte) }

pub spec fn ways_in(pieces: [Piece], at: Int, byte: Int) -> Int {
  claim result >= 0
  claim if result > 0 { 0 <= at < width_of(pieces) and 0 <= byte < 256 }

  last = pieces.last() else return 0
  earlier = pieces[..pieces.size - 1]
  ways_in(earlier, at, byte) + last.ways(at - width_of(earlier), byte)
}

pub spec fn Piece.ways(self, at: Int, byte: Int) -> Int {
  if not 0 <= at < @width() { return 0 }
  match self {
    :fixed(text) => Int(text[at] == byte)
    :random(alphabet, _) => alphabet.members.count(member => member == byte)
  }
}

// How many ways there are to draw the same identifier from both spaces, counted a position at a
// time. With no twins, that's how many identifiers are in both.
pub spec fn in_both(a: Space, b: Space) -> Int {
  opaque

  claim result >= 0

  if a.width == b.width { starts_in_both(a, b, a.width) } else { 0 }
}

spec fn starts_in_both(a: Space, b: Space, size: Int) -> Int {
  claim result >= 0

  if size <= 0 {
    1
  } else {
    starts_in_both(a, b, size - 1) * bytes_in_both(a, b, size - 1)
  }
}

pub spec fn bytes_in_both(a: Space, b: Space, at: Int) -> Int {
  range_list(0, 256).sum(byte => a.ways(at, byte) * b.ways(at, byte))
}

// How many ways there are to draw an identifier.
pub spec fn Space.capacity(self) -> Int {
  claim result > 0

  capacity_of(@pieces)
}

pub spec fn capacity_of(pieces: [Piece]) -> Int {
  claim result > 0

  last = pieces.last() else return 1
  capacity_of(pieces[..pieces.size - 1]) * last.capacity()
}

pub spec fn Piece.capacity(self) -> Int {
  claim result > 0

  if self is :random(alphabet, length) { power(alphabet.members.size, length) } else { 1 }
}

// How many ways there are to draw the same identifier twice.
pub spec fn Space.own_matches(self) -> Int {
  claim result > 0

  own_matches_of(@pieces)
}

pub spec fn own_matches_of(pieces: [Piece]) -> Int {
  claim result > 0

  last = pieces.last() else return 1
  own_matches_of(pieces[..pieces.size - 1]) * last.own_matches()
}

pub spec fn Piece.own_matches(self) -> Int {
  claim result > 0

  if self is :random(alphabet, length) {
    power(equal_members(alphabet, alphabet), length)
  } else {
    1
  }
}

pub spec fn equal_members(a: Alphabet, b: Alphabet) -> Int {
  a.members.sum(member => b.members.count(other => other == member))
}

// An identifier that's in both spaces, if any is.
pub spec fn example(a: Space, b: Space) -> [u8] {
  range_list(0, a.width).map(at => u8(common_byte(a, b, at)))
}

spec fn common_byte(a: Space, b: Space, at: Int) -> Int {
  claim 0 <= result < 256

  range_list(0, 256).find_where(byte => a.allows(at, byte) and b.allows(at, byte)) else 0
}

// Spaces that were described with the same identifiers are equal, so no answer depends on how one
// was written.
pub proof fn spelling_is_ignored(a: Space, b: Space) {
  require not a.has_twins() and not b.has_twins()
  require every identifier: [u8] { a.has(identifier) == b.has(identifier) }
  claim a == b

  identifiers_give_bytes(a, b, 0, 0)
  prove every at: Int, byte: Int {
    allowed_by(a.pieces, at, byte) == allowed_by(b.pieces, at, byte)
  } by {
    identifiers_give_bytes(a, b, at, byte)
    identifiers_give_bytes(b, a, at, byte)
  }

  bytes_give_pieces(a.pieces, b.pieces)
}
