// The identifiers that a pool could have issued, and the ways to draw each.
//
// As it's described, a space has one way to draw each identifier. To ignore case, it's folded to
// small letters. Identifiers that differed only in case, called twins, are then so many ways to
// draw the same one. So sizes and overlaps count ways, and every way is as likely as any other.
import big { Nat, power }
import ./alphabet { Alphabet, folded_ways }
import ./fraction
import ./nat

part space_folding_lemmas, space_lemmas, space_spelling_lemmas

// The work grows faster than the length, so there has to be a limit. No real identifier nears it.
pub const max_length = 4096

pub type Length = Int where 1 <= it <= max_length

// A part of every identifier: some fixed text, or that many characters of an alphabet.
pub type Piece = fixed(Text) | random(Alphabet, Length)

// Each identifier has the pieces in order, and is `width` bytes long. Neighbours are joined
// wherever they can be, so a set of identifiers is the same value however it was written.
pub type Space {
  pub readonly pieces: List<Piece> = [],
  pub readonly width: Size = 0,
  pub readonly random_characters: Size = 0,

  // How many of those have an alphabet with twins. No identifier has more than 2^doublings ways.
  pub readonly doublings: Size = 0,
}
  claim @width == width_of(@pieces) and @width <= Size.max_items()
  claim @random_characters == random_in(@pieces) and @random_characters <= max_length
  claim @doublings == doublings_in(@pieces) and @doublings <= @random_characters
  claim are_joined(@pieces)

pub spec fn width_of(pieces: [Piece]) -> Int { pieces.sum(piece => piece.width()) }

pub spec fn random_in(pieces: [Piece]) -> Int { pieces.sum(piece => piece.random_characters()) }

pub spec fn doublings_in(pieces: [Piece]) -> Int { pieces.sum(piece => piece.doublings()) }

pub spec fn are_joined(pieces: [Piece]) -> Bool {
  (every piece in pieces { piece.width() > 0 })
    and every at in 1..pieces.size { not can_join(pieces[at - 1], pieces[at]) }
}

spec fn can_join(a: Piece, b: Piece) -> Bool {
  match (a, b) {
    (:fixed(_), :fixed(_)) => true
    (:random(first, _), :random(second, _)) => first == second
    else => false
  }
}

pub spec fn Space.has(self, identifier: [u8]) -> Bool {
  identifier.size == @width and every at, byte in identifier { @allows(at, byte) }
}

// Spaces that were described with the same identifiers are equal, so no answer depends on how one
// was written.
pub proof fn spelling_is_ignored(a: Space, b: Space) {
  require not a.has_twins() and not b.has_twins()
  require every identifier: [u8] { a.has(identifier) == b.has(identifier) }
  claim a == b

  identifiers_give_bytes(a, b, 0, 0)
  prove every at: Int, byte: Int {
    allowed_by(a.pieces, at, byte) == allowed_by(b.pieces, at, byte)
  } by {
    identifiers_give_bytes(a, b, at, byte)
    identifiers_give_bytes(b, a, at, byte)
  }

  bytes_give_pieces(a.pieces, b.pieces)
}

// Two folded spaces overlap exactly when an identifier of one can equal one of the other, apart
// from case.
pub proof fn only_case_is_ignored(a: Space, b: Space, folded_a: Space, folded_b: Space) {
  require folded_a.is_fold_of(a), folded_b.is_fold_of(b)
  claim every x: [u8], y: [u8] {
    if a.has(x) and b.has(y) and are_equal_apart_from_case(x, y) { in_both(folded_a, folded_b) > 0 }
  } by {
    if a.has(x) and b.has(y) and are_equal_apart_from_case(x, y) {
      small = x.map(byte => byte.lower_ascii())
      small_letters_are_in(folded_a, a, x, small)
      small_letters_are_in(folded_b, b, y, small)
      shared_identifier_is_counted(folded_a, folded_b, small)
    }
  }

  spec shared = example(folded_a, folded_b)
  claim if in_both(folded_a, folded_b) > 0 {
    a.has(spelling_in(a, shared))
      and b.has(spelling_in(b, shared))
      and are_equal_apart_from_case(spelling_in(a, shared), spelling_in(b, shared))
  } by {
    example_is_shared(folded_a, folded_b)
    spelling_is_in(folded_a, a, shared)
    spelling_is_in(folded_b, b, shared)
  }
}

pub spec fn are_equal_apart_from_case(x: [u8], y: [u8]) -> Bool {
  x.size == y.size and every at in 0..x.size { x[at].lower_ascii() == y[at].lower_ascii() }
}

// Whether each capital's ways have gone to its small letter, and nothing else has changed.
pub spec fn Space.is_fold_of(self, described: Space) -> Bool {
  folds(self, described.pieces) and @capacity() == described.capacity()
}

pub spec fn folds(folded: Space, pieces: [Piece]) -> Bool {
  folded.width == width_of(pieces) and every at: Int, byte: Int {
    folded.ways(at, byte) == folded_ways(byte, each => ways_in(pieces, at, each))
  }
}

pub spec fn Piece.is_fold_of(self, described: Piece) -> Bool {
  @width() == described.width() and every at: Int, byte: Int {
    @ways(at, byte) == folded_ways(byte, each => described.ways(at, each))
  }
}

// Whether an identifier can have this byte at this position.
pub spec fn Space.allows(self, at: Int, byte: Int) -> Bool { allowed_by(@pieces, at, byte) }

pub spec fn allowed_by(pieces: [Piece], at: Int, byte: Int) -> Bool {
  ways_in(pieces, at, byte) > 0
}

pub spec fn Piece.allows(self, at: Int, byte: Int) -> Bool { @ways(at, byte) > 0 }

// How many ways there are to draw this byte at this position.
pub spec fn Space.ways(self, at: Int, byte: Int) -> Int { ways_in(@pieces, at, byte) }

pub spec fn ways_in(pieces: [Piece], at: Int, byte: Int) -> Int {
  claim result >= 0
  claim if result > 0 { 0 <= at < width_of(pieces) and 0 <= byte < 256 }

  last = pieces.last() else return 0
  earlier = pieces[..pieces.size - 1]
  ways_in(earlier, at, byte) + last.ways(at - width_of(earlier), byte)
}

pub spec fn Piece.ways(self, at: Int, byte: Int) -> Int {
  if not 0 <= at < @width() { return 0 }
  match self {
    :fixed(text) => Int(text[at] == byte)
    :random(alphabet, _) => alphabet.members.count(member => member == byte)
  }
}

// How many ways there are to draw the same identifier from both spaces, counted a position at a
// time. With no twins, that's how many identifiers are in both.
pub spec fn in_both(a: Space, b: Space) -> Int {
  opaque

  claim result >= 0

  if a.width == b.width { starts_in_both(a, b, a.width) } else { 0 }
}

spec fn starts_in_both(a: Space, b: Space, size: Int) -> Int {
  claim result >= 0

  if size <= 0 {
    1
  } else {
    starts_in_both(a, b, size - 1) * bytes_in_both(a, b, size - 1)
  }
}

pub spec fn bytes_in_both(a: Space, b: Space, at: Int) -> Int {
  range_list(0, 256).sum(byte => a.ways(at, byte) * b.ways(at, byte))
}

// How many ways there are to draw an identifier.
pub spec fn Space.capacity(self) -> Int {
  claim result > 0

  capacity_of(@pieces)
}

pub spec fn capacity_of(pieces: [Piece]) -> Int {
  claim result > 0

  last = pieces.last() else return 1
  capacity_of(pieces[..pieces.size - 1]) * last.capacity()
}

pub spec fn Piece.capacity(self) -> Int {
  claim result > 0

  if self is :random(alphabet, length) { power(alphabet.members.size, length) } else { 1 }
}

// How many ways there are to draw the same identifier twice.
pub spec fn Space.own_matches(self) -> Int {
  claim result > 0

  own_matches_of(@pieces)
}

pub spec fn own_matches_of(pieces: [Piece]) -> Int {
  claim result > 0

  last = pieces.last() else return 1
  own_matches_of(pieces[..pieces.size - 1]) * last.own_matches()
}

pub spec fn Piece.own_matches(self) -> Int {
  claim result > 0

  if self is :random(alphabet, length) {
    power(equal_members(alphabet, alphabet), length)
  } else {
    1
  }
}

pub fn Piece.width(self) -> Size {
  match self {
    :fixed(text) => text.size
    :random(_, length) => length
  }
}

pub fn Piece.random_characters(self) -> Size {
  if self is :random(_, length) { length } else { 0 }
}

pub fn Piece.doublings(self) -> Size {
  if self is :random(alphabet, length) and alphabet.has_twins() { length } else { 0 }
}

pub fn Space.has_twins(self) -> Bool { @doublings > 0 }

pub fn Space.empty() -> Space { Space {} }

// The prefix, and then `length` characters of the alphabet.
pub fn Space.prefixed(prefix: Str, take alphabet: Alphabet, length: Length) -> Space {
  claim result.width == prefix.size + length and result.has_twins() == alphabet.has_twins()
  claim every at in 0..result.width {
    every byte: Int {
      result.allows(at, byte)
        == if at < prefix.size {
          prefix[at] == byte
        } else {
          alphabet.members.any(member => member == byte)
        }
    }
  }

  var space = Space.empty()
  space.add(:fixed(prefix))
  space.add(:random(alphabet, length))
  space
}

// Puts the piece at the end of every identifier.
pub fn Space.add(edit self, take piece: Piece) {
  require @random_characters + piece.random_characters() <= max_length
  require @width + piece.width() <= Size.max_items()
  claim never panics
  claim terminates
  claim @random_characters == old @random_characters + piece.random_characters()
  claim @doublings == old @doublings + piece.doublings()

  // Joining it to its neighbour changes no identifier.
  claim @width == old @width + piece.width()
  claim @capacity() == (old self).capacity() * piece.capacity()
      and @own_matches() == (old self).own_matches() * piece.own_matches() by {
    appending_is_kept(old @pieces, piece, @pieces)
  }

  claim every at: Int, byte: Int {
    @ways(at, byte) == (old self).ways(at, byte) + piece.ways(at - old @width, byte)
  } by {
    appending_is_kept(old @pieces, piece, @pieces)
  }

  if piece.width() == 0 { return }
  @width += piece.width()
  @random_characters += piece.random_characters()
  @doublings += piece.doublings()
  match take (@pieces.pop(), piece) {
    (some(:fixed(text)), :fixed(more)) => @pieces.push(:fixed(text + more))
    (some(:random(alphabet, length)), :random(same, more)) if alphabet == same =>
      @pieces.push(:random(alphabet, length + more))
    (some(last), next) => {
      @pieces.push(last)
      @pieces.push(next)
    }
    (none, first) => @pieces.push(first)
  }
}

// What a database that ignores case sees, which is each identifier with A to Z made small.
pub fn Space.folded(self) -> Space {
  require not @has_twins()
  claim result.is_fold_of(self) and result.random_characters == @random_characters

  var folded = Space.empty()
  for at, piece in @pieces {
    invariant folds(folded, @pieces[..at]) and folded.capacity() == capacity_of(@pieces[..at])
    invariant folded.random_characters == random_in(@pieces[..at])

    spec before = folded
    folded.add(piece.folded())
    proof folded_piece_is_added(before, folded, @pieces[..at + 1], piece.folded())
  }

  folded
}

fn Piece.folded(self) -> Piece {
  claim result.is_fold_of(self) and result.capacity() == @capacity()
  claim result.random_characters() == @random_characters()

  match self {
    :fixed(text) => :fixed(text.lower_ascii())
    :random(alphabet, length) => :random(alphabet.folded(), length)
  }
}

// The fixed text that every identifier starts with.
pub fn Space.prefix(self) -> Str {
  if @pieces is [:fixed(text), ..] { text } else { "" }
}

pub fn Space.size(self) -> Nat {
  claim result.value() == @capacity()

  var size = nat.of(1)
  for piece in @pieces {
    if piece is :random(alphabet, length) {
      size = size.mul(nat.of(alphabet.members.size).pow(length))
    }
  }

  size
}

// With twins, that's fewer than the size.
pub fn Space.distinct_identifiers(self) -> Nat {
  var found = nat.of(1)
  for piece in @pieces {
    if piece is :random(alphabet, length) {
      found = found.mul(nat.of(Set.of(alphabet.members).size).pow(length))
    }
  }

  found
}

// Returns how many ways there are to draw the same identifier from both spaces.
pub fn overlap(a: Space, b: Space) -> Nat {
  claim result.value() == in_both(a, b)

  // It's 0 only if no identifier is in both.
  claim every identifier: [u8] {
    if a.has(identifier) and b.has(identifier) { result.value() > 0 }
  } by {
    if a.has(identifier) and b.has(identifier) { shared_identifier_is_counted(a, b, identifier) }
  }

  // And it's 0 whenever that's so.
  claim if result.value() > 0 { a.has(example(a, b)) and b.has(example(a, b)) } by {
    example_is_shared(a, b)
  }

  if a.width == b.width and compare(a, b) is :shared(size) { size } else { Nat.zero() }
}

// An identifier that's in both spaces, if any is.
pub spec fn example(a: Space, b: Space) -> [u8] {
  range_list(0, a.width).map(at => u8(common_byte(a, b, at)))
}

spec fn common_byte(a: Space, b: Space, at: Int) -> Int {
  claim 0 <= result < 256

  range_list(0, 256).find_where(byte => a.allows(at, byte) and b.allows(at, byte)) else 0
}

// Either some identifiers are in both spaces, or there's a position at which no byte fits both.
pub type Comparison = shared(size: Nat) | conflict(at: Size)

// The piece of a space that's being read, and the position at which it starts.
data Cursor { index: Size = 0, start: Size = 0 }

// At each of `length` positions, there are `choices` ways to draw the same byte from both spaces.
data Stretch { choices: Size, length: Size }

// Goes through both spaces, a stretch at a time. A stretch never goes past the end of a piece.
pub fn compare(a: Space, b: Space) -> Comparison {
  proved require a.width == b.width
  claim match result {
    :shared(size) => size.value() == in_both(a, b) and size.value() > 0
    :conflict(at) => at < a.width and bytes_in_both(a, b, at) == 0 and in_both(a, b) == 0
  }

  // Nothing is multiplied until the end, since a late conflict would waste that work.
  var stretches = List<Stretch>(), in_a = Cursor {}, in_b = Cursor {}, at: Size = 0
  while at < a.width {
    invariant in_a.is_at(a, at) and in_b.is_at(b, at)
    invariant product_of(stretches) == starts_in_both(a, b, at) and product_of(stretches) > 0

    (first, second) = (a.pieces[in_a.index], b.pieces[in_b.index])
    (first_end, second_end) = (in_a.start + first.width(), in_b.start + second.width())
    left = min(first_end, second_end) - at
    stretch = first_stretch(first, at - in_a.start, second, at - in_b.start, left)
    if stretch.choices == 0 {
      proof pieces_decide(a, in_a.index, b, in_b.index, at)
      proof conflict_parts_them(a, b, at)
      return :conflict(at)
    }

    proof pieces_are_counted(a, in_a, b, in_b, at, stretch)
    if stretch.choices > 1 { stretches.push(stretch) }
    at += stretch.length
    if at == first_end { in_a = Cursor { index: in_a.index + 1, start: at } }
    if at == second_end { in_b = Cursor { index: in_b.index + 1, start: at } }
  }

  var size = nat.of(1)
  for done, stretch in stretches {
    invariant size.value() == product_of(stretches[..done])

    size = size.mul(nat.of(stretch.choices).pow(stretch.length))
  }

  :shared(size)
}

// Lays `length` positions of one piece over as many of another, and returns the first stretch.
fn first_stretch(a: Piece, a_from: Size, b: Piece, b_from: Size, length: Size) -> Stretch {
  proved require length > 0, a_from + length <= a.width(), b_from + length <= b.width()
  claim 0 < result.length <= length
  claim every offset in 0..result.length {
    bytes_in_pieces(a, a_from + offset, b, b_from + offset) == result.choices
  } by {
    bytes_are_counted(a, a_from + offset, b, b_from + offset)
  }

  match (a, b) {
    (:fixed(ours), :fixed(theirs)) => {
      same = ours.bytes[a_from..a_from + length].common_prefix(theirs.bytes[b_from..]).size
      if same > 0 {
        Stretch { choices: 1, length: same }
      } else {
        Stretch { choices: 0, length: 1 }
      }
    }
    (:fixed(text), :random(alphabet, _)) => run_in(alphabet, text.bytes[a_from..a_from + length])
    (:random(alphabet, _), :fixed(text)) => run_in(alphabet, text.bytes[b_from..b_from + length])
    (:random(ours, _), :random(theirs, _)) => Stretch {
      choices: common_members(ours, theirs),
      length,
    }
  }
}

// The bytes at the start of the text that the alphabet has equally many ways to draw.
fn run_in(alphabet: Alphabet, text: [u8]) -> Stretch {
  proved require text.size > 0
  claim 0 < result.length <= text.size
  claim every at in 0..result.length {
    alphabet.members.count(member => member == text[at]) == result.choices
  }

  choices = alphabet.ways(text[0])
  length = text.find_where(byte => alphabet.ways(byte) != choices) else text.size
  Stretch { choices, length }
}

pub spec fn equal_members(a: Alphabet, b: Alphabet) -> Int {
  a.members.sum(member => b.members.count(other => other == member))
}

fn common_members(a: Alphabet, b: Alphabet) -> Size {
  claim result == equal_members(a, b)

  var ways: [u8; 256] = [0; 256]
  for at, member in b.members {
    invariant every byte in 0..256 { ways[byte] == b.members[..at].count(other => other == byte) }

    ways[member] += 1
  }

  a.members.sum(member => Int(ways[member]))
}
