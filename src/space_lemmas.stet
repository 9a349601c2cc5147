// Why counting a position at a time gives the powers that space.stet works out.
part of space

pub proof fn order_is_ignored(a: Space, b: Space) {
  claim in_both(a, b) == in_both(b, a)

  starts_ignore_order(a, b, a.width)
}

proof fn starts_ignore_order(a: Space, b: Space, size: Int) {
  claim starts_in_both(a, b, size) == starts_in_both(b, a, size)

  if size > 0 { starts_ignore_order(a, b, size - 1) }
}

pub proof fn overlaps_itself(space: Space) { claim in_both(space, space) == space.capacity() }

// This ties the count to the identifiers themselves.
pub proof fn shared_identifier_is_counted(a: Space, b: Space, identifier: [u8]) {
  require a.has(identifier), b.has(identifier)
  claim in_both(a, b) > 0

  start_is_counted(a, b, identifier, identifier.size)
}

proof fn start_is_counted(a: Space, b: Space, identifier: [u8], size: Int) {
  require a.has(identifier), b.has(identifier), size <= identifier.size
  claim starts_in_both(a, b, size) > 0

  if size > 0 {
    start_is_counted(a, b, identifier, size - 1)
    byte = Int(identifier[size - 1])
    prove range_list(0, 256)[byte] == byte
  }
}

pub proof fn overlap_needs_a_shared_prefix(a: Space, b: Space) {
  require in_both(a, b) > 0
  claim a.width == b.width
  claim a.prefix().starts_with(b.prefix()) or b.prefix().starts_with(a.prefix())
}

// Going through the bytes finds each member once.
proof fn counted_by_byte(members: [u8], is_wanted: fn(Int) -> Bool, end: Int) {
  require members.strictly_sorted((a, b) => a < b), end >= 0
  require every member in members { member < end }
  claim range_list(0, end).count(byte => is_wanted(byte) and members.any(member => member == byte))
    == members.count(member => is_wanted(member))
  decreases end

  if end > 0 {
    rest = if members.last() is some(last) and last == end - 1 {
      members[..members.size - 1]
    } else {
      members
    }

    counted_by_byte(rest, is_wanted, end - 1)
  }
}
