// Why counting a position at a time gives the powers that the code works out.
part of space

pub proof fn order_is_ignored(a: Space, b: Space) {
  claim in_both(a, b) == in_both(b, a)

  starts_ignore_order(a, b, a.width)
}

proof fn starts_ignore_order(a: Space, b: Space, size: Int) {
  claim starts_in_both(a, b, size) == starts_in_both(b, a, size)

  if size > 0 { starts_ignore_order(a, b, size - 1) }
}

pub proof fn overlaps_itself(space: Space) {
  claim in_both(space, space) == space.own_matches()
  claim space.capacity() <= space.own_matches()
  claim if not space.has_twins() { in_both(space, space) == space.capacity() }
  claim power(2, space.doublings) <= space.capacity()

  pieces_overlap_themselves(space, space.pieces.size)
  pieces_match_themselves(space.pieces)
}

proof fn pieces_match_themselves(pieces: [Piece]) {
  claim power(2, doublings_in(pieces)) <= capacity_of(pieces) <= own_matches_of(pieces)
  claim if doublings_in(pieces) == 0 { own_matches_of(pieces) == capacity_of(pieces) }

  if pieces.last() is some(last) {
    rest = pieces[..pieces.size - 1]
    pieces_match_themselves(rest)
    piece_matches_itself(last)
    big.exponents_add(2, doublings_in(rest), last.doublings())
  }
}

pub proof fn piece_matches_itself(piece: Piece) {
  claim power(2, piece.doublings()) <= piece.capacity() <= piece.own_matches()
  claim piece.own_matches() <= piece.capacity() * piece.capacity()
  claim if piece.doublings() == 0 { piece.own_matches() == piece.capacity() }

  if piece is :random(letters, length) {
    (size, matches) = (letters.members.size, equal_members(letters, letters))
    sum_bounds(letters.members, member => letters.members.count(other => other == member), 1, 2)
    if not letters.has_twins() {
      prove every member in letters.members {
        letters.members.count(other => other == member) == 1
      } by {
        alphabet.counted_once(letters.members, member)
      }

      sum_bounds(letters.members, member => letters.members.count(other => other == member), 1, 1)
    }

    fraction.power_grows(2, size, length)
    fraction.power_grows(size, matches, length)
    fraction.power_grows(matches, size * size, length)
    fraction.power_of_factors(size, size, length)
  }
}

proof fn pieces_overlap_themselves(space: Space, count: Int) {
  require 0 <= count <= space.pieces.size
  claim starts_in_both(space, space, width_of(space.pieces[..count]))
    == own_matches_of(space.pieces[..count])

  if count > 0 {
    pieces_overlap_themselves(space, count - 1)
    piece = space.pieces[count - 1]
    start = width_of(space.pieces[..count - 1])
    prove every at in start..start + piece.width() {
      bytes_in_both(space, space, at) == choices(piece, piece)
    } by {
      pieces_decide(space, count - 1, space, count - 1, at)
      bytes_are_counted(piece, at - start, piece, at - start)
    }

    stretch_is_counted(space, space, start, piece.width(), choices(piece, piece))
    fraction.power_of_one(piece.width())
  }
}

// This ties the count to the identifiers themselves.
pub proof fn shared_identifier_is_counted(a: Space, b: Space, identifier: [u8]) {
  require a.has(identifier), b.has(identifier)
  claim in_both(a, b) > 0

  start_is_counted(a, b, identifier, identifier.size)
}

proof fn start_is_counted(a: Space, b: Space, identifier: [u8], size: Int) {
  require a.has(identifier), b.has(identifier), size <= identifier.size
  claim starts_in_both(a, b, size) > 0

  if size > 0 {
    start_is_counted(a, b, identifier, size - 1)
    byte = Int(identifier[size - 1])
    prove range_list(0, 256)[byte] == byte
  }
}

proof fn example_is_shared(a: Space, b: Space) {
  require in_both(a, b) > 0
  claim a.has(example(a, b)) and b.has(example(a, b))

  prove every at in 0..a.width {
    a.allows(at, common_byte(a, b, at)) and b.allows(at, common_byte(a, b, at))
  } by {
    conflict_parts_them(a, b, at)
  }
}

pub proof fn conflict_parts_them(a: Space, b: Space, at: Int) {
  require 0 <= at < a.width
  claim if bytes_in_both(a, b, at) == 0 { in_both(a, b) == 0 }

  if bytes_in_both(a, b, at) == 0 { conflict_ends_every_start(a, b, at, a.width) }
}

proof fn conflict_ends_every_start(a: Space, b: Space, at: Int, size: Int) {
  require 0 <= at < size, bytes_in_both(a, b, at) == 0
  claim starts_in_both(a, b, size) == 0

  if size - 1 > at { conflict_ends_every_start(a, b, at, size - 1) }
}

pub proof fn overlap_needs_a_shared_byte(a: Space, b: Space, at: Int) {
  require 0 <= at < a.width
  claim if in_both(a, b) > 0 {
    any byte in 0..256 { a.allows(at, byte) and b.allows(at, byte) }
  }

  conflict_parts_them(a, b, at)
}

pub proof fn overlap_needs_a_shared_prefix(a: Space, b: Space) {
  require in_both(a, b) > 0
  claim a.width == b.width
  claim a.prefix().starts_with(b.prefix()) or b.prefix().starts_with(a.prefix())

  prove every at in 0..min(a.prefix().size, b.prefix().size) {
    a.prefix()[at] == b.prefix()[at]
  } by {
    pieces_decide(a, 0, b, 0, at)
    bytes_are_counted(a.pieces[0], at, b.pieces[0], at)
    conflict_parts_them(a, b, at)
  }
}

// Whether the piece at `index` has this position.
pub spec fn covers(pieces: [Piece], index: Int, at: Int) -> Bool {
  0 <= index < pieces.size and 0 <= at - width_of(pieces[..index]) < pieces[index].width()
}

pub proof fn piece_decides(pieces: [Piece], index: Int, at: Int) {
  require covers(pieces, index, at)
  claim at < width_of(pieces)
  claim every byte: Int {
    ways_in(pieces, at, byte) == pieces[index].ways(at - width_of(pieces[..index]), byte)
  }

  if index < pieces.size - 1 { piece_decides(pieces[..pieces.size - 1], index, at) }
}

spec fn bytes_in_pieces(a: Piece, a_at: Int, b: Piece, b_at: Int) -> Int {
  range_list(0, 256).sum(byte => a.ways(a_at, byte) * b.ways(b_at, byte))
}

proof fn pieces_decide(a: Space, i: Int, b: Space, j: Int, at: Int) {
  require covers(a.pieces, i, at), covers(b.pieces, j, at)
  claim at < a.width
  claim bytes_in_both(a, b, at) == bytes_in_pieces(
    a.pieces[i],
    at - width_of(a.pieces[..i]),
    b.pieces[j],
    at - width_of(b.pieces[..j]),
  )

  piece_decides(a.pieces, i, at)
  piece_decides(b.pieces, j, at)
}

// How many ways two pieces of one kind can match at a position, unless there's a conflict.
spec fn choices(a: Piece, b: Piece) -> Int {
  if a is :random(ours, _) and b is :random(theirs, _) { equal_members(ours, theirs) } else { 1 }
}

proof fn bytes_are_counted(a: Piece, a_at: Int, b: Piece, b_at: Int) {
  require 0 <= a_at < a.width(), 0 <= b_at < b.width()
  claim bytes_in_pieces(a, a_at, b, b_at) == match (a, b) {
    (:fixed(text), _) => b.ways(b_at, text[a_at])
    (_, :fixed(text)) => a.ways(a_at, text[b_at])
    else => choices(a, b)
  }

  match (a, b) {
    (:fixed(text), _) => counted_by_byte([text[a_at]], byte => b.ways(b_at, byte))
    (_, :fixed(text)) => counted_by_byte([text[b_at]], byte => a.ways(a_at, byte))
    (:random(ours, _), _) => counted_by_byte(ours.members, byte => b.ways(b_at, byte))
  }
}

proof fn stretch_is_counted(a: Space, b: Space, start: Int, length: Int, each: Int) {
  require start >= 0, length >= 0
  require every at in start..start + length { bytes_in_both(a, b, at) == each }
  claim starts_in_both(a, b, start + length) == starts_in_both(a, b, start) * power(each, length)

  if length > 0 { stretch_is_counted(a, b, start, length - 1, each) }
}

// Whether the cursor is at the piece that has this position, or else at the end.
spec fn Cursor.is_at(self, space: Space, at: Int) -> Bool {
  @index <= space.pieces.size
    and @start == width_of(space.pieces[..@index])
    and if @index == space.pieces.size {
      at == space.width
    } else {
      covers(space.pieces, @index, at)
    }
}

spec fn product_of(stretches: [Stretch]) -> Int {
  last = stretches.last() else return 1
  product_of(stretches[..stretches.size - 1]) * power(last.choices, last.length)
}

proof fn pieces_are_counted(
  a: Space,
  in_a: Cursor,
  b: Space,
  in_b: Cursor,
  at: Int,
  stretch: Stretch,
) {
  require in_a.is_at(a, at), in_b.is_at(b, at), stretch.length > 0
  require covers(a.pieces, in_a.index, at + stretch.length - 1),
    covers(b.pieces, in_b.index, at + stretch.length - 1)
  require every offset in 0..stretch.length {
    bytes_in_pieces(
      a.pieces[in_a.index],
      at - in_a.start + offset,
      b.pieces[in_b.index],
      at - in_b.start + offset,
    ) == stretch.choices
  }

  claim starts_in_both(a, b, at + stretch.length)
    == starts_in_both(a, b, at) * power(stretch.choices, stretch.length)
  claim power(1, stretch.length) == 1

  prove every offset in 0..stretch.length {
    bytes_in_both(a, b, at + offset) == stretch.choices
  } by {
    pieces_decide(a, in_a.index, b, in_b.index, at + offset)
  }

  stretch_is_counted(a, b, at, stretch.length, stretch.choices)
}

// Whether `whole` is the two pieces as one.
spec fn is_join(whole: Piece, a: Piece, b: Piece) -> Bool {
  match (whole, a, b) {
    (:fixed(text), :fixed(first), :fixed(second)) => text.bytes == first.bytes + second.bytes
    (:random(alphabet, length), :random(first, m), :random(second, n)) =>
      alphabet == first and alphabet == second and length == m + n
    else => false
  }
}

proof fn appending_is_kept(before: [Piece], piece: Piece, after: [Piece]) {
  require after == before + [piece]
    or piece.width() == 0 and after == before
    or before.size > 0
      and after.size == before.size
      and after[..after.size - 1] == before[..before.size - 1]
      and is_join(after[after.size - 1], before[before.size - 1], piece)
  claim capacity_of(after) == capacity_of(before) * piece.capacity()
  claim own_matches_of(after) == own_matches_of(before) * piece.own_matches()
  claim every at: Int, byte: Int {
    ways_in(after, at, byte) == ways_in(before, at, byte) + piece.ways(at - width_of(before), byte)
  }

  if after.size == before.size and piece.width() > 0 {
    joining_is_kept(after[after.size - 1], before[before.size - 1], piece)
  }
}

proof fn joining_is_kept(whole: Piece, a: Piece, b: Piece) {
  require is_join(whole, a, b)
  claim whole.capacity() == a.capacity() * b.capacity()
  claim whole.own_matches() == a.own_matches() * b.own_matches()
  claim every at: Int, byte: Int {
    whole.ways(at, byte) == a.ways(at, byte) + b.ways(at - a.width(), byte)
  }

  if a is :random(alphabet, m) and b is :random(_, n) {
    big.exponents_add(alphabet.members.size, m, n)
    big.exponents_add(equal_members(alphabet, alphabet), m, n)
  }
}

// Going through the bytes finds each member once.
proof fn counted_by_byte(members: [u8], weight: fn(Int) -> Int) {
  claim range_list(0, 256).sum(byte => members.count(member => member == byte) * weight(byte))
    == members.sum(member => weight(member))

  if members.last() is some(last) {
    rest = members[..members.size - 1]
    counted_by_byte(rest, weight)
    sum_differs_at(
      range_list(0, 256),
      last,
      byte => members.count(member => member == byte) * weight(byte),
      byte => rest.count(member => member == byte) * weight(byte),
    )
  }
}
