import ./helpers { Printable }

fn reread(text: Str) -> Text { Alphabet.read(text).map(found => "{found}") else "refused" }

test reread {
  "hex"       => "[0-9a-f]"
  "base64url" => "[0-9A-Z_a-z-]"
  "[cba9]"    => "[9a-c]"
  "[-ba]"     => "[ab-]"
  "[9:;]"     => "[9:;]"
  `[\[\]]`    => `[\[\]]`
  `[a^\\\.]`  => `[.\\\^a]`
  "[[]]"      => "refused"
  `[\.-a]`    => "refused"
  `[ab\]`     => "refused"
  "HEX"       => "refused"
  "a-z"       => "refused"
  "[]"        => "refused"
  "[a]"       => "refused"
  "[a-cb]"    => "refused"
  "[z-a]"     => "refused"
  "[A-z]"     => "refused"
  "[a b]"     => "refused"
  "[aé]"      => "refused"
}

test "a pattern's syntax isn't taken for characters of the alphabet" {
  expect reread(each(`[\d]`, `[\w-]`, "[^a-z]", "[0-9][a-f]", "[[0-9]]")) == "refused"
  expect reread(`[A-Za-z0-9_\-]`) == reread("base64url")
}

test "the named alphabets have their usual sizes" {
  sizes = Named.all.map(named => (Alphabet.read(named.name) else panic("unknown")).members.size)
  expect sizes == [2, 10, 16, 32, 32, 36, 58, 62, 64]
}

fn spelled_out(name: Str) -> Text {
  (Alphabet.read(name) else panic("unknown")).members.utf8_lossy()
}

// These are from RFC 4648, Crockford's definition and Bitcoin's, in ASCII's order.
test spelled_out {
  "binary"    => "01"
  "digits"    => "0123456789"
  "hex"       => "0123456789abcdef"
  "base32"    => "234567ABCDEFGHIJKLMNOPQRSTUVWXYZ"
  "crockford" => "0123456789ABCDEFGHJKMNPQRSTVWXYZ"
  "base36"    => "0123456789abcdefghijklmnopqrstuvwxyz"
  "base58"    => "123456789ABCDEFGHJKLMNPQRSTUVWXYZabcdefghijkmnopqrstuvwxyz"
  "base62"    => "0123456789ABCDEFGHIJKLMNOPQRSTUVWXYZabcdefghijklmnopqrstuvwxyz"
  "base64url" => "-0123456789ABCDEFGHIJKLMNOPQRSTUVWXYZ_abcdefghijklmnopqrstuvwxyz"
}

test "an alphabet reads back from its text" (characters: List<Printable>) {
  var members: List<u8> = ['a', 'b']
  for character in characters { members.push_unique(character) }
  alphabet = Alphabet { members: members.sorted() }
  expect Alphabet.read("{alphabet}") == alphabet
}
