import ./helpers {
  Printable, TinyPieces, alphabet_of, characters_with, space_from, space_of, text_of,
}

fn reread(text: Str) -> Text { Pattern.read(text).map(found => "{found}") else "refused" }

test reread {
  `ord_[A-Z]{2}[0-9]{12}-eu` => `ord_[A-Z]{2}[0-9]{12}-eu`
  "uuid4"                    => `[0-9a-f]{8}-[0-9a-f]{4}-4[0-9a-f]{3}-[89ab]{1}[0-9a-f]{3}-[0-9a-f]{12}`
  "uuid4[01]"                => `uuid4[01]{1}`
  `[ab][ba]{2}[a-b]{03}`     => `[ab]{6}`
  "[ab]a[ab]"                => `[ab]{1}a[ab]{1}`
  `\-\_\.\\[01]\[\{`         => `-_\.\\[01]{1}\[\{`
  `[\]\\][{}"]{2}`           => `[\\\]]{1}["{}]{2}`
  "счёт[01]用"               => `счёт[01]{1}用`
  `[ab]{4096}`               => `[ab]{4096}`
  `[ab]{4095}x[cd]`          => `[ab]{4095}x[cd]{1}`
}

fn largest_n(text: Str) -> Int? {
  if Pattern.read(text) is some(:open(template)) { template.longest() } else { none }
}

test largest_n {
  `[ab]{n}`                 => 4096
  `usr_[ab]{2}[ab]{n}-[cd]` => 4093
  `[ab]{n}[cd]{4095}`       => 1
  `[ab]{n}[cd]{4096}`       => none
  `[cd]{4096}[ab]{n}`       => none
  `[ab]{n}[ab]{n}`          => none
  `[ab]{n}-[cd]{n}`         => none
  `[ab]{N}`                 => none
  `[ab]{2}{n}`              => none
  `[ab]{n}{2}`              => none
  `[ab]x{n}`                => none
}

expect reread(`v1\.[ab][ba]{n}[ab]-eu`) == `v1\.[ab]{1}[ab]{n}[ab]{1}-eu`

test "a pattern has 1 to 4096 random characters" {
  text = each(
    "",
    "fixed",
    "hex",
    "UUID4",
    `[ab]{0}`,
    `[ab]{0}[ab]`,
    `[ab]{4097}`,
    `[ab]{4096}[ab]`,
    `[ab]{4096}-[cd]`,
    `[ab]{99999999999999999999}`,
  )
  expect Pattern.read(text) is none
}

test "any other syntax is refused, wherever it is" {
  mistake = each(
    `[ab]{4,8}`,
    `[ab]{}`,
    `[ab]{+2}`,
    `[ab]{2`,
    `[ab]{2}{2}`,
    `a{2}`,
    `\.{2}`,
    `hex{2}`,
    `\d`,
    `\1`,
    `\é`,
    ".",
    "]",
    "}",
    "(a)",
    "a|b",
    "a?",
    "[ab]*",
    "[ab]+",
    "^",
    "$",
    "[ab",
    "[]",
    "[a]",
    "[^ab]",
    "[aab]",
    "[A-z]",
    "[aé]",
    `[\d]`,
    `[a\é]`,
  )
  expect Pattern.read(each("{mistake}[01]", "[01]x{mistake}")) is none
}

expect Pattern.read(`[01]\`) is none and Pattern.read(`[01\`) is none

test "a fixed character can't be a quote, a blank or an odd symbol, even after a backslash" {
  (odd, escape) = (each("\"", "'", "`", " ", "\t", "\u{a0}", "\u{200b}", "–", "」"), each("", `\`))
  expect Pattern.read("[01]{escape}{odd}") is none
}

fn printed(prefix: Str, length: Length) -> Text { of_space(space_of(prefix, "hex", length)) }

test printed {
  "usr_", 16            => `usr_[0-9a-f]{16}`
  "v1.", 1              => `v1\.[0-9a-f]{1}`
  `\[]{}()|?*+.^$`, 2   => `\\\[\]\{\}\(\)\|\?\*\+\.\^\$[0-9a-f]{2}`
  "é!#%&,-/:;<=>@_~", 2 => `é!#%&,-/:;<=>@_~[0-9a-f]{2}`
}

test "fixed text has no character that Unicode calls a quote, a dash, a blank or syntax" {
  property =
    each("Quotation_Mark", "Dash", "White_Space", "Default_Ignorable_Code_Point", "Pattern_Syntax")
  for c in characters_with(property) {
    if Int(c) > 127 { expect not is_fixed_text("usr{c}") }
  }
}

test "fixed text can have words in any script, and all that shows in ASCII but its quotes" {
  expect is_fixed_text(each("café_", "cafe\u{301}_", "счёт-", "ユーザー_", "ग्राहक_", "عميل٣_"))
  for c in characters_with("ASCII") {
    expect is_fixed_text("usr{c}") == (c is '!'..='~' and c is not '"' | '\'' | '`')
  }
}

type FixedByte = Printable where it is not '"' | '\'' | '`'

test "fixed text and one listing read back from their pattern" (
  prefix: List<FixedByte>,
  length: Length,
) {
  space = space_of(text_of(prefix), "base64url", length)
  expect Pattern.read(of_space(space)) == :complete(space)
}

test "a space of any shape reads back from its pattern" (
  pieces: TinyPieces,
  suffix: List<FixedByte>,
) {
  var space = space_from(pieces)
  space.add(:random(alphabet_of(`[\[\]\\^{}-]`), 1))
  space.add(:fixed(text_of(suffix)))
  expect Pattern.read(of_space(space)) == :complete(space)
}
