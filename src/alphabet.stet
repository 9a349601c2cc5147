// The characters that an identifier's random part is drawn from.

// The members are in order, so two alphabets are equal if they have the same characters.
pub type Alphabet { pub readonly members: List<u8> } where members.size >= 2
  claim @members.strictly_sorted((a, b) => a < b)

Alphabet is Ordered

table Named | listing: Str {
  binary    | "01"
  digits    | "0-9"
  hex       | "0-9a-f"
  base32    | "A-Z2-7"
  crockford | "0-9A-HJKMNP-TV-Z"
  base36    | "0-9a-z"
  base58    | "1-9A-HJ-NP-Za-km-z"
  base62    | "0-9A-Za-z"
  base64url | "0-9A-Za-z_-"
}

pub Alphabet is Shown, FromText {
  misfit = "must be a name such as hex or base62, or two or more different ASCII characters as in [a-z0-9_]"

  fn text(self) -> Text {
    var listing = "", start = 0
    members = @members.filter(member => member != '-')
    for at, member in members {
      if members.get(at + 1) is some(next) and next - 1 == member and is_range(member, next) {
        continue
      }

      if at - start >= 2 { listing.add("{Char(members[start])}-") }
      if at - start == 1 { listing.push_char(Char(members[start])) }
      listing.push_char(Char(member))
      start = at + 1
    }

    // At the end, a dash can't be taken for a range.
    if @members.has('-') { "[{listing}-]" } else { "[{listing}]" }
  }

  fn read(text: Str) -> Alphabet? {
    if Named.from_name(text) is some(named) { return from_listing(named.listing) }
    from_listing(try (try text.strip_prefix("[")).strip_suffix("]"))
  }
}

fn from_listing(listing: [u8]) -> Alphabet? {
  var members = List<u8>(), rest = listing
  while rest is [first, ..] {
    if rest is [_, '-', last, ..] {
      if not is_range(first, last) { return none }
      for member in first..=last { members.push(member) }
      rest = rest[3..]
    } else {
      if first is not '!'..='~' { return none }
      members.push(first)
      rest = rest[1..]
    }
  }

  // A character that's listed twice would be drawn twice as often, which the model doesn't cover.
  members.sort()
  if members.size < 2 or has_repeat(members) { return none }
  Alphabet { members }
}

fn has_repeat(sorted: [u8]) -> Bool {
  claim result == any at in 1..sorted.size { sorted[at - 1] == sorted[at] }

  for at in 1..sorted.size {
    if sorted[at - 1] == sorted[at] { return true }
  }

  false
}

// A range such as A-z is refused, since it would take in punctuation and overstate the alphabet.
fn is_range(first: u8, last: u8) -> Bool {
  '0' <= first < last <= '9' or 'A' <= first < last <= 'Z' or 'a' <= first < last <= 'z'
}
