// A format for future identifiers, in which the length of one listing is still to be chosen.
import big { power }
import ./alphabet { Alphabet }
import ./space { Length, Piece, Space, max_length }

// Each identifier is one of `before`, then n characters of the alphabet, and then one of `after`.
pub data Template { before: Space, alphabet: Alphabet, after: Space }
  where before.random_characters + after.random_characters < max_length,
    before.width + after.width + max_length <= Size.max_items()

pub fn Template.prefixed(prefix: Str, take alphabet: Alphabet) -> Template {
  claim result.before.pieces == if prefix == "" { [] } else { [:fixed(prefix)] }
  claim result.alphabet == alphabet and result.after.width == 0 and result.longest() == max_length

  var before = Space.empty()
  before.add(:fixed(prefix))
  Template { before, alphabet, after: Space.empty() }
}

// What a database that ignores case sees.
pub fn Template.folded(self) -> Template {
  claim result.longest() == @longest()
  claim every n in 1..=@longest() { result.space(n).is_fold_of(@space(n)) } by {
    spaces_are_folded(result, self, n)
  }

  Template { before: @before.folded(), alphabet: @alphabet.folded(), after: @after.folded() }
}

proof fn spaces_are_folded(folded: Template, described: Template, n: Length) {
  require n <= folded.longest(), n <= described.longest()
  require folded.before.is_fold_of(described.before), folded.after.is_fold_of(described.after)
  require Piece.random(folded.alphabet, n).is_fold_of(:random(described.alphabet, n))
  require folded.alphabet.members.size == described.alphabet.members.size
  claim folded.space(n).is_fold_of(described.space(n))

  prove every at: Int, byte: Int {
    folded.space(n).ways(at, byte)
      == alphabet.folded_ways(byte, each => described.space(n).ways(at, each))
  }
}

// The largest n, at which the space has as many random characters as any may.
pub fn Template.longest(self) -> Length {
  max_length - @before.random_characters - @after.random_characters
}

// The bytes in each identifier, besides the n.
pub fn Template.other_width(self) -> Int { @before.width + @after.width }

pub fn Template.space(self, n: Length) -> Space {
  require n <= @longest()
  claim never panics
  claim terminates
  claim result.width == @other_width() + n
  claim result.capacity()
    == @before.capacity() * power(@alphabet.members.size, n) * @after.capacity()
  claim result.own_matches()
    == @before.own_matches() * Piece.random(@alphabet, n).own_matches() * @after.own_matches()
  claim result.doublings
    == @before.doublings + Piece.random(@alphabet, n).doublings() + @after.doublings

  claim every at: Int, byte: Int {
    result.ways(at, byte)
      == @before.ways(at, byte)
        + Piece.random(@alphabet, n).ways(at - @before.width, byte)
        + @after.ways(at - @before.width - n, byte)
  }

  var whole = copy @before
  whole.add(:random(@alphabet, n))
  for at, piece in @after.pieces {
    invariant whole.width == @before.width + n + space.width_of(@after.pieces[..at])
    invariant whole.random_characters
      == @before.random_characters + n + space.random_in(@after.pieces[..at])
    invariant whole.capacity()
      == @before.capacity() * power(@alphabet.members.size, n)
        * space.capacity_of(@after.pieces[..at])
    invariant whole.own_matches()
      == @before.own_matches() * Piece.random(@alphabet, n).own_matches()
        * space.own_matches_of(@after.pieces[..at])
    invariant whole.doublings
      == @before.doublings
        + Piece.random(@alphabet, n).doublings()
        + space.doublings_in(@after.pieces[..at])
    invariant every position: Int, byte: Int {
      whole.ways(position, byte)
        == @before.ways(position, byte)
          + Piece.random(@alphabet, n).ways(position - @before.width, byte)
          + space.ways_in(@after.pieces[..at], position - @before.width - n, byte)
    }

    whole.add(piece)
  }

  whole
}
