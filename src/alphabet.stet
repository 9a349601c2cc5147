// The characters that an identifier's random part is drawn from. A listing of them, such as
// [0-9a-f], means what it would in a regular expression, or else is refused.

// The members are in order, so two alphabets are equal if they have the same characters. Each is as
// likely to be drawn as any other. Only `folded` gives an alphabet twins, which are equal members.
pub type Alphabet { pub readonly members: List<u8> } where members.size >= 2
  claim every j in 0..@members.size {
    every i in 0..j { @members[i] <= @members[j] }
  }

  claim every member in @members { @members.count(other => other == member) <= 2 }

Alphabet is Ordered

table Named | listing: Str {
  binary    | "01"
  digits    | "0-9"
  hex       | "0-9a-f"
  base32    | "A-Z2-7"
  crockford | "0-9A-HJKMNP-TV-Z"
  base36    | "0-9a-z"
  base58    | "1-9A-HJ-NP-Za-km-z"
  base62    | "0-9A-Za-z"
  base64url | "0-9A-Za-z_-"
}

pub Alphabet is Shown, FromText {
  misfit = "must be a name such as hex or base62, or two or more different ASCII characters as in [a-z0-9_], with a backslash before a bracket, a backslash or a leading ^"

  fn text(self) -> Text {
    var listing = "", start = 0
    members = @members.filter(member => member != '-')
    for at, member in members {
      if members.get(at + 1) is some(next) and next - 1 == member and is_range(member, next) {
        continue
      }

      if at - start >= 2 { listing.add("{written(members[start])}-") }
      if at - start == 1 { listing.add(written(members[start])) }
      listing.add(written(member))
      start = at + 1
    }

    // At the end, a dash can't be taken for a range.
    if @members.has('-') { "[{listing}-]" } else { "[{listing}]" }
  }

  fn read(text: Str) -> Alphabet? {
    if Named.from_name(text) is some(named) { return from_listing(named.listing) }
    from_listing(try (try text.strip_prefix("[")).strip_suffix("]"))
  }
}

// How many ways there are to draw this byte.
pub fn Alphabet.ways(self, byte: u8) -> Size {
  claim result == @members.count(member => member == byte)

  at = @members.find(byte) else return 0
  if @members.get(at + 1) == byte { 2 } else { 1 }
}

pub fn Alphabet.has_twins(self) -> Bool {
  claim result == not @members.strictly_sorted((a, b) => a < b)

  has_repeat(@members)
}

// What a database that ignores case sees. A capital counts as its small letter, so there are two
// ways to draw a letter that's listed in both cases.
pub fn Alphabet.folded(self) -> Alphabet {
  require not @has_twins()
  claim result.members.size == @members.size
  claim every byte: Int {
    result.members.count(member => member == byte)
      == folded_ways(byte, each => @members.count(member => member == each))
  }

  members = @members.lower_ascii().sorted()
  prove every byte: Int {
    members.count(member => member == byte)
        == folded_ways(byte, each => @members.count(member => member == each))
      and members.count(member => member == byte) <= 2
  } by {
    cases_add(@members, byte)
    counted_once(@members, byte)
    counted_once(@members, byte - 32)
  }

  Alphabet { members }
}

// How many ways there are to draw a byte once case is ignored, given the ways for each before.
pub spec fn folded_ways(byte: Int, ways: fn(Int) -> Int) -> Int {
  if 'A' <= byte <= 'Z' {
    0
  } else if 'a' <= byte <= 'z' {
    ways(byte) + ways(byte - 'a' + 'A')
  } else {
    ways(byte)
  }
}

proof fn cases_add(members: [u8], byte: Int) {
  claim members.map(member => member.lower_ascii()).count(member => member == byte)
    == folded_ways(byte, each => members.count(member => member == each))

  if members.size > 0 { cases_add(members[..members.size - 1], byte) }
}

pub proof fn counted_once(members: [u8], byte: Int) {
  require members.strictly_sorted((a, b) => a < b)
  claim members.count(member => member == byte) <= 1

  if members.size > 0 { counted_once(members[..members.size - 1], byte) }
}

// Returns the alphabet of the listing that a pattern starts with, and what follows it.
pub fn first_listing(pattern: Str) -> (Alphabet, Str)? {
  var end = 0
  while (try pattern.get(end)) != ']' {
    end += if pattern[end] == '\\' { 2 } else { 1 }
  }

  (try Alphabet.read(pattern[..end + 1]), pattern[end + 1..])
}

fn written(member: u8) -> Text {
  if member is '[' | ']' | '\\' | '^' { "\\{Char(member)}" } else { "{Char(member)}" }
}

fn from_listing(listing: [u8]) -> Alphabet? {
  claim if result is some(listed) { not listed.has_twins() }

  if listing.starts_with("^") { return none }  // That would mean every character but these.
  var members = List<u8>(), rest = listing
  while not rest.is_empty() {
    (first, after) = try first_member(rest)
    if after is ['-', last, ..] {
      if not is_range(first, last) { return none }
      for member in first..=last { members.push(member) }
      rest = after[2..]
    } else {
      members.push(first)
      rest = after
    }
  }

  // A character that's listed twice counts once in a regular expression, and would count twice
  // here.
  members.sort()
  if members.size < 2 or has_repeat(members) { return none }
  Alphabet { members }
}

// Returns the character that a listing starts with, and the rest. A backslash can only escape
// punctuation, since \d and its like stand for whole classes.
fn first_member(listing: [u8]) -> (u8, [u8])? {
  match listing {
    ['\\', escaped, ..] if is_punctuation(escaped) => (escaped, listing[2..])
    ['[' | ']' | '\\', ..] => none
    [plain, ..] if plain is '!'..='~' => (plain, listing[1..])
    else => none
  }
}

pub fn is_punctuation(byte: u8) -> Bool {
  byte is '!'..='~' and not byte.is_letter() and not byte.is_digit()
}

fn has_repeat(sorted: [u8]) -> Bool {
  claim result == any at in 1..sorted.size { sorted[at - 1] == sorted[at] }

  for at in 1..sorted.size {
    if sorted[at - 1] == sorted[at] { return true }
  }

  false
}

// A range such as A-z is refused, since it would take in punctuation and overstate the alphabet.
fn is_range(first: u8, last: u8) -> Bool {
  '0' <= first < last <= '9' or 'A' <= first < last <= 'Z' or 'a' <= first < last <= 'z'
}
