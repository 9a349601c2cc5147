import big { Nat }
import unicode
import ./alphabet { Alphabet }
import ./figure { Figure, Range }
import ./fixed { Bounds }
import ./space { Length, Piece, Space }

// So few bits that a slip of one unit shows, and a float is as good as exact.
pub type FewBits = Int where 0 <= it <= 24

pub fn to_float(top: Nat, bottom: Nat) -> F64 {
  top.to_integer().divide_to_float(bottom.to_integer()) else panic("too large for a float")
}

pub fn holds_float(bounds: Bounds, x: F64) -> Bool {
  one = Nat.from_u64(1).shl(bounds.bits)
  to_float(bounds.low, one) <= x <= to_float(bounds.high, one)
}

// The digits that both bounds share, out of the first `places` after the point.
pub fn sure_digits(bounds: Bounds, places: Size) -> Text {
  scale = Nat.from_u64(10).pow(places)
  low = bounds.low.mul(scale).shr(bounds.bits).decimal()
  high = bounds.high.mul(scale).shr(bounds.bits).decimal()
  if low == high { low } else { "from {low} to {high}" }
}

pub fn shown(range: Range) -> Text { "{range.low} {range.high}" }

// Returns -1, 0 or 1 as the figure is below, at or above top / bottom.
fn compare(figure: Figure, top: Nat, bottom: Nat) -> Int {
  :positive(digits, exponent) = figure else return Nat.zero().compare(top)
  ten = Nat.from_u64(10)
  scaled = Nat.from_u64(u64(digits)).mul(bottom).mul(ten.pow(Size(max(exponent, 0))))
  scaled.compare(top.mul(ten.pow(Size(max(-exponent, 0)))))
}

pub fn holds_exactly(range: Range, top: Nat, bottom: Nat) -> Bool {
  compare(range.low, top, bottom) <= 0 and compare(range.high, top, bottom) >= 0
}

// Whether both ends are within a few parts in a billion of top / bottom. For 0, they have to be 0.
pub fn holds_tightly(range: Range, top: Nat, bottom: Nat) -> Bool {
  scaled = bottom.mul(Nat.from_u64(1_000_000_000))
  holds_exactly(range, top, bottom)
    and compare(range.low, top.mul(Nat.from_u64(999_999_998)), scaled) >= 0
    and compare(range.high, top.mul(Nat.from_u64(1_000_000_002)), scaled) <= 0
}

// A character of ASCII that shows.
pub type Printable = u8 where '!' <= it <= '~'

pub fn text_of(bytes: [u8]) -> Text { bytes.map(byte => "{Char(byte)}").join("") }

pub fn characters_with(property: Str) -> List<Char> {
  ranges = unicode.property_ranges(property) else panic("not a Unicode property")
  var found = List<Char>()
  for range in ranges.chunks(2) {
    for code in range[0]..=range[1] { found.push(Char.of(u32(code)) else panic("not a character")) }
  }

  found
}

pub fn alphabet_of(text: Str) -> Alphabet { Alphabet.read(text) else panic("not an alphabet") }

pub fn space_of(prefix: Str, alphabet: Str, length: Length) -> Space {
  Space.prefixed(prefix, alphabet_of(alphabet), length)
}

// A table of spaces that are small enough to list.
pub trait Listed: Copy { space(self) -> Space }

// Between them these are equal, nested, partly overlapping and disjoint, by prefix, by alphabet and
// by width.
pub table Tiny | prefix: Str | alphabet: Str | length: Length {
  ab           | ""          | "[ab]"        | 2
  abc          | ""          | "[abc]"       | 2
  bc           | ""          | "[bc]"        | 2
  cd           | ""          | "[cd]"        | 2
  a_then_ab    | "a"         | "[ab]"        | 1
  a_then_abcd  | "a"         | "[a-d]"       | 1
  b_then_bcd   | "b"         | "[bcd]"       | 1
  narrow       | ""          | "[abc]"       | 1
  wide         | "ab"        | "[abc]"       | 1
  a_then_two   | "a"         | "[ab]"        | 2
}

pub Tiny is Listed {
  fn space(self) -> Space { space_of(@prefix, @alphabet, @length) }
}

// More of them, in capitals, in small letters and in both. The last five have twins once they're
// folded, and `either` and `either_ab` have as many for every identifier.
pub table Cased | pieces: List<Str> {
  small         | ["[ab]", "[ab]"]
  capital       | ["[AB]", "[AB]"]
  unpaired      | ["[aB0]", "[Ab]"]
  prefixed      | ["A", "[ab0]"]
  digit         | ["0", "[0B]"]
  apart         | ["C", "[ab]"]
  either        | ["[aA]", "[aA]"]
  either_ab     | ["a", "[abAB]"]
  uneven        | ["[aA0]", "[aA0]"]
  lopsided      | ["[aAb]", "[Bb0]"]
  suffixed      | ["[aAbB0]", "B"]
}

pub Cased is Listed {
  fn space(self) -> Space {
    var space = Space.empty()
    for piece in @pieces {
      space.add(if piece.size == 1 { :fixed(piece) } else { :random(alphabet_of(piece), 1) })
    }

    space
  }
}

// Pieces whose characters often meet, to make spaces of every shape.
pub type Letter = a | b | c | accented
pub type TinyAlphabet = ab | bc | abc | cd
pub type TinyLength = Int where 1 <= it <= 2
pub type TinyPiece = fixed(Letter) | random(TinyAlphabet, TinyLength)
pub type TinyPieces = List<TinyPiece> where it.size <= 4

pub fn TinyPiece.piece(self) -> Piece {
  match self {
    :fixed(:accented) => :fixed("é")
    :fixed(letter) => :fixed(letter.name)
    :random(alphabet, length) => :random(alphabet_of("[{alphabet.name}]"), length)
  }
}

pub fn space_from(pieces: [TinyPiece]) -> Space {
  var space = Space.empty()
  for piece in pieces { space.add(piece.piece()) }
  space
}

pub fn every_identifier(space: Space) -> List<Text> { identifiers_of(space.pieces) }

pub fn identifiers_of(pieces: [Piece]) -> List<Text> {
  var found: List<Text> = [""]
  for piece in pieces {
    match piece {
      :fixed(text) => found = found.map(start => "{start}{text}")
      :random(alphabet, length) => for _ in 0..length {
        found = found.flat_map(start => alphabet.members.map(next => "{start}{Char(next)}"))
      }
    }
  }

  found
}
