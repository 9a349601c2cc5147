// The identifiers that a pool could have issued, and the ways to draw each.
//
// As it's described, a space has one way to draw each identifier. To ignore case, it's folded to
// small letters. Identifiers that differed only in case, called twins, are then so many ways to
// draw the same one. So sizes and overlaps count ways, and every way is as likely as any other.
//
// This file has the type, and how a space is built and measured. Of its parts, space_overlap
// compares two spaces, space_folding ignores case, and space_specs defines the terms of the claims.
import big { Nat, power }
import ./alphabet { Alphabet, folded_ways }
import ./fraction
import ./nat

part space_folding, space_overlap, space_specs
part space_folding_lemmas, space_lemmas, space_spelling_lemmas

// The work grows faster than the length, so there has to be a limit. No real identifier nears it.
pub const max_length = 4096

pub type Length = Int where 1 <= it <= max_length

// A part of every identifier: some fixed text, or that many characters of an alphabet.
pub type Piece = fixed(Text) | random(Alphabet, Length)

// Each identifier has the pieces in order, and is `width` bytes long. Neighbours are joined
// wherever they can be, so a set of identifiers is the same value however it was written.
pub type Space {
  pub readonly pieces: List<Piece> = [],
  pub readonly width: Size = 0,
  pub readonly random_characters: Size = 0,

  // How many of those have an alphabet with twins. No identifier has more than 2^doublings ways.
  pub readonly doublings: Size = 0,
}
  claim @width == width_of(@pieces) and @width <= Size.max_items()
  claim @random_characters == random_in(@pieces) and @random_characters <= max_length
  claim @doublings == doublings_in(@pieces) and @doublings <= @random_characters
  claim are_joined(@pieces)

pub fn Piece.width(self) -> Size {
  match self {
    :fixed(text) => text.size
    :random(_, length) => length
  }
}

pub fn Piece.random_characters(self) -> Size {
  if self is :random(_, length) { length } else { 0 }
}

pub fn Piece.doublings(self) -> Size {
  if self is :random(alphabet, length) and alphabet.has_twins() { length } else { 0 }
}

pub fn Space.has_twins(self) -> Bool { @doublings > 0 }

pub fn Space.empty() -> Space { Space {} }

// The prefix, and then `length` characters of the alphabet.
pub fn Space.prefixed(prefix: Str, take alphabet: Alphabet, length: Length) -> Space {
  claim result.width == prefix.size + length and result.has_twins() == alphabet.has_twins()
  claim every at in 0..result.width {
    every byte: Int {
      result.allows(at, byte)
        == if at < prefix.size {
          prefix[at] == byte
        } else {
          alphabet.members.any(member => member == byte)
        }
    }
  }

  var space = Space.empty()
  space.add(:fixed(prefix))
  space.add(:random(alphabet, length))
  space
}

// Puts the piece at the end of every identifier.
pub fn Space.add(edit self, take piece: Piece) {
  require @random_characters + piece.random_characters() <= max_length
  require @width + piece.width() <= Size.max_items()
  claim never panics
  claim terminates
  claim @random_characters == old @random_characters + piece.random_characters()
  claim @doublings == old @doublings + piece.doublings()

  // Joining it to its neighbour changes no identifier.
  claim @width == old @width + piece.width()
  claim @capacity() == (old self).capacity() * piece.capacity()
      and @own_matches() == (old self).own_matches() * piece.own_matches() by {
    appending_is_kept(old @pieces, piece, @pieces)
  }

  claim every at: Int, byte: Int {
    @ways(at, byte) == (old self).ways(at, byte) + piece.ways(at - old @width, byte)
  } by {
    appending_is_kept(old @pieces, piece, @pieces)
  }

  if piece.width() == 0 { return }
  @width += piece.width()
  @random_characters += piece.random_characters()
  @doublings += piece.doublings()
  match take (@pieces.pop(), piece) {
    (some(:fixed(text)), :fixed(more)) => @pieces.push(:fixed(text + more))
    (some(:random(alphabet, length)), :random(same, more)) if alphabet == same =>
      @pieces.push(:random(alphabet, length + more))
    (some(last), next) => {
      @pieces.push(last)
      @pieces.push(next)
    }
    (none, first) => @pieces.push(first)
  }
}

// The fixed text that every identifier starts with.
pub fn Space.prefix(self) -> Str {
  if @pieces is [:fixed(text), ..] { text } else { "" }
}

pub fn Space.size(self) -> Nat {
  claim result.value() == @capacity()

  var size = nat.of(1)
  for piece in @pieces {
    if piece is :random(alphabet, length) {
      size = size.mul(nat.of(alphabet.members.size).pow(length))
    }
  }

  size
}

// With twins, that's fewer than the size.
pub fn Space.distinct_identifiers(self) -> Nat {
  var found = nat.of(1)
  for piece in @pieces {
    if piece is :random(alphabet, length) {
      found = found.mul(nat.of(Set.of(alphabet.members).size).pow(length))
    }
  }

  found
}
