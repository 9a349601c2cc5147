// Compares two spaces, to find how much they overlap or where they conflict.
part of space

// Returns how many ways there are to draw the same identifier from both spaces.
pub fn overlap(a: Space, b: Space) -> Nat {
  claim result.value() == in_both(a, b)

  // It's 0 only if no identifier is in both.
  claim every identifier: [u8] {
    if a.has(identifier) and b.has(identifier) { result.value() > 0 }
  } by {
    if a.has(identifier) and b.has(identifier) { shared_identifier_is_counted(a, b, identifier) }
  }

  // And it's 0 whenever that's so.
  claim if result.value() > 0 { a.has(example(a, b)) and b.has(example(a, b)) } by {
    example_is_shared(a, b)
  }

  if a.width == b.width and compare(a, b) is :shared(size) { size } else { Nat.zero() }
}

// Either some identifiers are in both spaces, or there's a position at which no byte fits both.
pub type Comparison = shared(size: Nat) | conflict(at: Size)

// The piece of a space that's being read, and the position at which it starts.
data Cursor { index: Size = 0, start: Size = 0 }

// At each of `length` positions, there are `choices` ways to draw the same byte from both spaces.
data Stretch { choices: Size, length: Size }

// Goes through both spaces, a stretch at a time. A stretch never goes past the end of a piece.
pub fn compare(a: Space, b: Space) -> Comparison {
  proved require a.width == b.width
  claim match result {
    :shared(size) => size.value() == in_both(a, b) and size.value() > 0
    :conflict(at) => at < a.width and bytes_in_both(a, b, at) == 0 and in_both(a, b) == 0
  }

  // Nothing is multiplied until the end, since a late conflict would waste that work.
  var stretches = List<Stretch>(), in_a = Cursor {}, in_b = Cursor {}, at: Size = 0
  while at < a.width {
    invariant in_a.is_at(a, at) and in_b.is_at(b, at)
    invariant product_of(stretches) == starts_in_both(a, b, at) and product_of(stretches) > 0

    (first, second) = (a.pieces[in_a.index], b.pieces[in_b.index])
    (first_end, second_end) = (in_a.start + first.width(), in_b.start + second.width())
    left = min(first_end, second_end) - at
    stretch = first_stretch(first, at - in_a.start, second, at - in_b.start, left)
    if stretch.choices == 0 {
      proof pieces_decide(a, in_a.index, b, in_b.index, at)
      proof conflict_parts_them(a, b, at)
      return :conflict(at)
    }

    proof pieces_are_counted(a, in_a, b, in_b, at, stretch)
    if stretch.choices > 1 { stretches.push(stretch) }
    at += stretch.length
    if at == first_end { in_a = Cursor { index: in_a.index + 1, start: at } }
    if at == second_end { in_b = Cursor { index: in_b.index + 1, start: at } }
  }

  var size = nat.of(1)
  for done, stretch in stretches {
    invariant size.value() == product_of(stretches[..done])

    size = size.mul(nat.of(stretch.choices).pow(stretch.length))
  }

  :shared(size)
}

// Lays `length` positions of one piece over as many of another, and returns the first stretch.
fn first_stretch(a: Piece, a_from: Size, b: Piece, b_from: Size, length: Size) -> Stretch {
  proved require length > 0, a_from + length <= a.width(), b_from + length <= b.width()
  claim 0 < result.length <= length
  claim every offset in 0..result.length {
    bytes_in_pieces(a, a_from + offset, b, b_from + offset) == result.choices
  } by {
    bytes_are_counted(a, a_from + offset, b, b_from + offset)
  }

  match (a, b) {
    (:fixed(ours), :fixed(theirs)) => {
      same = ours.bytes[a_from..a_from + length].common_prefix(theirs.bytes[b_from..]).size
      if same > 0 {
        Stretch { choices: 1, length: same }
      } else {
        Stretch { choices: 0, length: 1 }
      }
    }
    (:fixed(text), :random(alphabet, _)) => run_in(alphabet, text.bytes[a_from..a_from + length])
    (:random(alphabet, _), :fixed(text)) => run_in(alphabet, text.bytes[b_from..b_from + length])
    (:random(ours, _), :random(theirs, _)) => Stretch {
      choices: common_members(ours, theirs),
      length,
    }
  }
}

// The bytes at the start of the text that the alphabet has equally many ways to draw.
fn run_in(alphabet: Alphabet, text: [u8]) -> Stretch {
  proved require text.size > 0
  claim 0 < result.length <= text.size
  claim every at in 0..result.length {
    alphabet.members.count(member => member == text[at]) == result.choices
  }

  choices = alphabet.ways(text[0])
  length = text.find_where(byte => alphabet.ways(byte) != choices) else text.size
  Stretch { choices, length }
}

fn common_members(a: Alphabet, b: Alphabet) -> Size {
  claim result == equal_members(a, b)

  var ways: [u8; 256] = [0; 256]
  for at, member in b.members {
    invariant every byte in 0..256 { ways[byte] == b.members[..at].count(other => other == byte) }

    ways[member] += 1
  }

  a.members.sum(member => Int(ways[member]))
}
