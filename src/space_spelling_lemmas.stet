// Why a set of identifiers has only one list of pieces.
part of space

proof fn identifiers_give_bytes(a: Space, b: Space, at: Int, byte: Int) {
  require every identifier: [u8] { a.has(identifier) == b.has(identifier) }
  claim a.width == b.width
  claim if a.allows(at, byte) { b.allows(at, byte) }

  overlaps_itself(a)
  example_is_shared(a, a)
  if a.allows(at, byte) {
    changed = example(a, a).with_item_at(at, u8(byte))
    prove a.has(changed)
  }
}

spec fn allow_the_same(a: [Piece], b: [Piece]) -> Bool {
  opaque

  every at in 0..width_of(a) {
    every byte in 0..256 { allowed_by(a, at, byte) == allowed_by(b, at, byte) }
  }
}

spec fn agree_at(a: Piece, a_at: Int, b: Piece, b_at: Int) -> Bool {
  every byte in 0..256 { a.allows(a_at, byte) == b.allows(b_at, byte) }
}

spec fn are_described(pieces: [Piece]) -> Bool {
  are_joined(pieces) and every piece in pieces { piece.doublings() == 0 }
}

proof fn bytes_give_pieces(a: [Piece], b: [Piece]) {
  require are_described(a), are_described(b), width_of(a) == width_of(b), allow_the_same(a, b)
  claim a == b

  if a.last() is some(ours) and b.last() is some(theirs) {
    (a_rest, b_rest) = (a[..a.size - 1], b[..b.size - 1])
    last_is_no_narrower(a, b)
    last_is_no_narrower(b, a)
    last_pieces_agree(a, b)
    bytes_give_piece(ours, theirs)
    rests_agree(a, b)
    bytes_give_pieces(a_rest, b_rest)
  }
}

proof fn last_pieces_agree(a: [Piece], b: [Piece]) {
  require a.size > 0, b.size > 0, allow_the_same(a, b)
  require width_of(a[..a.size - 1]) == width_of(b[..b.size - 1]),
    a[a.size - 1].width() == b[b.size - 1].width()
  claim every at in 0..a[a.size - 1].width() { agree_at(a[a.size - 1], at, b[b.size - 1], at) } by {
    overlaid_pieces_agree(a, a.size - 1, b, b.size - 1, width_of(a[..a.size - 1]) + at)
  }
}

proof fn rests_agree(a: [Piece], b: [Piece]) {
  require a.size > 0, b.size > 0, allow_the_same(a, b)
  require width_of(a[..a.size - 1]) == width_of(b[..b.size - 1])
  claim allow_the_same(a[..a.size - 1], b[..b.size - 1])
}

// If it were, the piece before it would lie under the other's last too, and so could be joined to
// it.
proof fn last_is_no_narrower(a: [Piece], b: [Piece]) {
  require a.size > 0, b.size > 0
  require are_described(a), are_described(b), width_of(a) == width_of(b), allow_the_same(a, b)
  claim a[a.size - 1].width() >= b[b.size - 1].width()

  if a[a.size - 1].width() < b[b.size - 1].width() {
    start = width_of(a[..a.size - 1])
    overlaid_pieces_can_join(a, a.size - 1, b, b.size - 1, start)

    // This is the piece before the last.
    overlaid_pieces_can_join(a, a.size - 2, b, b.size - 1, start - 1)
  }
}

proof fn overlaid_pieces_can_join(a: [Piece], i: Int, b: [Piece], j: Int, at: Int) {
  require 0 <= i < a.size, 0 <= j < b.size, covers(a, i, at), covers(b, j, at), allow_the_same(a, b)
  require a[i].doublings() == 0, b[j].doublings() == 0
  claim can_join(a[i], b[j])

  overlaid_pieces_agree(a, i, b, j, at)
  bytes_give_kind(a[i], at - width_of(a[..i]), b[j], at - width_of(b[..j]))
}

proof fn overlaid_pieces_agree(a: [Piece], i: Int, b: [Piece], j: Int, at: Int) {
  require 0 <= i < a.size, 0 <= j < b.size, covers(a, i, at), covers(b, j, at), allow_the_same(a, b)
  claim agree_at(a[i], at - width_of(a[..i]), b[j], at - width_of(b[..j]))

  piece_decides(a, i, at)
  piece_decides(b, j, at)
}

proof fn bytes_give_piece(a: Piece, b: Piece) {
  require a.width() == b.width(), a.width() > 0, a.doublings() == 0, b.doublings() == 0
  require every at in 0..a.width() { agree_at(a, at, b, at) }
  claim a == b

  bytes_give_kind(a, 0, b, 0)
  if a is :fixed(ours) and b is :fixed(theirs) {
    prove every at in 0..ours.size { ours[at] == theirs[at] } by {
      prove agree_at(a, at, b, at) and a.allows(at, ours[at])
    }
  }
}

// An alphabet has at least two members, so it can't pass for a fixed character.
proof fn bytes_give_kind(a: Piece, a_at: Int, b: Piece, b_at: Int) {
  require 0 <= a_at < a.width(), 0 <= b_at < b.width()
  require agree_at(a, a_at, b, b_at), a.doublings() == 0, b.doublings() == 0
  claim can_join(a, b)

  if a is :random(ours, _) {
    prove every member in ours.members { b.allows(b_at, member) }
  }

  if b is :random(theirs, _) {
    prove every member in theirs.members { a.allows(a_at, member) }
  }

  if a is :random(ours, _) and b is :random(theirs, _) {
    same_members_sorted(ours.members, theirs.members, (x, y) => x < y)
  }
}
