// A space, and where each of its pieces starts, so that any position is quick to look up.
import ./space { Space, width_of }

pub type Indexed { pub readonly space: read Space, starts: List<Size> }
  claim @starts.size == @space.pieces.size
  claim every index, start in @starts { start == width_of(@space.pieces[..index]) }

pub fn Indexed.new(space: Space) -> Indexed {
  claim result.space == space

  var starts = List<Size>(), start: Size = 0
  for piece in space.pieces {
    starts.push(start)
    start += piece.width()
  }

  Indexed { space, starts }
}

// The bytes that an identifier can have at this position.
pub fn Indexed.bytes_at(self, at: Size) -> [u8] {
  require at < @space.width
  claim every byte: u8 { result.has(byte) == @space.allows(at, byte) }

  index = @starts.partition_point(start => start <= at) - 1
  offset = at - @starts[index]
  proof space.piece_decides(@space.pieces, index, at)
  match @space.pieces[index] {
    :fixed(text) => text.bytes[offset..offset + 1]
    :random(alphabet, _) => alphabet.members[..]
  }
}
