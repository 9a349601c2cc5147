// The set of identifiers that a pool could have issued.
import big { Nat, power }
import ./alphabet { Alphabet }
import ./nat

part space_lemmas

// The work grows faster than the length, so there has to be a limit. No real identifier nears it.
pub const max_length = 4096

pub type Length = Int where 1 <= it <= max_length

// Each identifier is the prefix and then `length` characters of the alphabet.
pub data Space { prefix: Text, alphabet: Alphabet, length: Length }

pub spec fn Space.has(self, identifier: [u8]) -> Bool {
  identifier.size == @prefix.size + @length and every at in 0..identifier.size {
    if at < @prefix.size {
      identifier[at] == @prefix[at]
    } else {
      @alphabet.members.has(identifier[at])
    }
  }
}

// Whether an identifier can have this byte at this position.
pub spec fn Space.allows(self, at: Int, byte: Int) -> Bool {
  if 0 <= at < @prefix.size {
    @prefix[at] == byte
  } else {
    @alphabet.members.any(member => member == byte)
  }
}

// How many identifiers are in both spaces, counted a position at a time.
pub spec fn in_both(a: Space, b: Space) -> Int {
  opaque

  claim result >= 0

  if a.width() == b.width() { starts_in_both(a, b, a.width()) } else { 0 }
}

spec fn starts_in_both(a: Space, b: Space, size: Int) -> Int {
  claim result >= 0

  if size <= 0 {
    1
  } else {
    starts_in_both(a, b, size - 1) * bytes_in_both(a, b, size - 1)
  }
}

spec fn bytes_in_both(a: Space, b: Space, at: Int) -> Int {
  range_list(0, 256).count(byte => a.allows(at, byte) and b.allows(at, byte))
}

// How many identifiers are in the space.
pub spec fn Space.capacity(self) -> Int {
  claim result > 0

  power(@alphabet.members.size, @length)
}

// The bytes in each identifier.
pub fn Space.width(self) -> Int { @prefix.size + @length }

pub fn Space.size(self) -> Nat {
  claim result.value() == @capacity()

  nat.of(@alphabet.members.size).pow(@length)
}

// Returns how many identifiers are in both spaces.
pub fn overlap(a: Space, b: Space) -> Nat {
  claim result.value() == in_both(a, b) by { order_is_ignored(a, b) }

  // It's 0 only if no identifier is in both.
  claim every identifier: [u8] {
    if a.has(identifier) and b.has(identifier) { result.value() > 0 }
  }

  // And it's 0 whenever that's so.
  claim if result.value() > 0 { a.has(example(a, b)) and b.has(example(a, b)) }

  if a.prefix.size <= b.prefix.size { overlap_in_order(a, b) } else { overlap_in_order(b, a) }
}

// The shorter prefix has to start the longer, and the first random characters have to finish it.
fn overlap_in_order(short: Space, long: Space) -> Nat {
  require short.prefix.size <= long.prefix.size
  claim result.value() == in_both(short, long) by { counted_in_order(short, long) }

  if short.width() != long.width() or not long.prefix.starts_with(short.prefix) {
    return Nat.zero()
  }

  members = short.alphabet.members
  if not long.prefix.bytes[short.prefix.size..].all(byte => members.has(byte)) { return Nat.zero() }
  nat.of(long.alphabet.members.count(member => members.has(member))).pow(long.length)
}

// An identifier that's in both spaces, if any is.
pub spec fn example(a: Space, b: Space) -> [u8] {
  common = a.alphabet.members.first_where(member => b.alphabet.members.has(member)) else 0
  long = if a.prefix.size <= b.prefix.size { b } else { a }
  long.prefix.bytes + range_list(0, long.length).map(_ => common)
}

// It's written as a pattern, as in usr_[0-9a-f]{16}.
pub Space is Shown {
  fn text(self) -> Text { "{@prefix}{@alphabet}\{{@length}}" }
}
