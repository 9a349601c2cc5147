// Reads and writes a pattern, which is fixed characters and listings, as in
// ord_[A-Z]{2}[0-9]{12}-eu. It means what it would as a regular expression, or else is refused.
import unicode
import ./alphabet { Alphabet }
import ./space { Length, Piece, Space, max_length }
import ./template { Template }

const uuid4 = `[0-9a-f]{8}-[0-9a-f]{4}-4[0-9a-f]{3}-[89ab][0-9a-f]{3}-[0-9a-f]{12}`

// These only stand for themselves after a backslash.
pub const syntax = `\[]{}()|?*+.^$`

const syntax_set = ascii_set(syntax)

pub const rule: Text = "must be uuid4, or fixed text and listings as in ord_[A-Z]\{2}[0-9]\{12}-eu, with 1 to 4096 random characters. Fixed text has what a prefix may, with a backslash before each of {syntax}"

// A pattern is open if one of its listings has {n} for its number.
pub type Pattern = complete(Space) | open(Template)

type Token = piece(Piece) | open(Alphabet)

pub Pattern is Shown, FromText {
  misfit = "{rule}, and one listing may have \{n}"

  fn text(self) -> Text {
    match self {
      :complete(space) => of_space(space)
      :open(template) =>
        "{of_space(template.before)}{template.alphabet}\{n}{of_space(template.after)}"
    }
  }

  fn read(text: Str) -> Pattern? {
    claim if result is some(:complete(space)) { not space.has_twins() }

    var rest = if text == "uuid4" { uuid4 } else { text }
    var space = Space.empty(), opened: (Space, Alphabet)? = none, random_characters = 0
    while not rest.is_empty() {
      (token, after) = try first_token(rest)
      random_characters += token.fewest_random_characters()
      if random_characters > max_length { return none }
      match token {
        :piece(piece) => space.add(piece)
        :open(_) if opened is not none => return none
        :open(listed) => opened = (replace(edit space, Space.empty()), listed)
      }

      rest = after
    }

    if random_characters == 0 { return none }
    (before, listed) = opened else return :complete(space)
    :open(Template { before, alphabet: listed, after: space })
  }
}

fn Token.fewest_random_characters(self) -> Int {
  match self {
    :piece(piece) => piece.random_characters()
    :open(_) => 1
  }
}

// Returns the token that a pattern starts with, and the rest.
fn first_token(text: Str) -> (Token, Str)? {
  claim if result is some((:piece(piece), _)) { piece.doublings() == 0 }

  if not text.starts_with("[") {
    (fixed, after) = try first_fixed(text)
    return if is_fixed_text(fixed) { (:piece(:fixed(fixed)), after) } else { none }
  }

  (listed, after) = try alphabet.first_listing(text)
  braced = after.strip_prefix("\{") else return (:piece(:random(listed, 1)), after)
  (number, some(rest)) = braced.cut('}') else return none
  if number == "n" { return (:open(listed), rest) }
  (:piece(:random(listed, try Length.of(try number.parse_digits(10)))), rest)
}

// Returns one escaped character, or the text up to the next syntax, and then the rest.
fn first_fixed(text: Str) -> (Str, Str)? {
  if text.bytes is ['\\', escaped, ..] and alphabet.is_punctuation(escaped) {
    return (text[1..2], text[2..])
  }

  end = text.find_in(syntax_set) else text.size
  if end == 0 { none } else { (text[..end], text[end..]) }
}

// Writes a space as a pattern that reads back, as in usr_[0-9a-f]{16}.
pub fn of_space(space: Space) -> Text {
  var written = ""
  for piece in space.pieces {
    match piece {
      :fixed(text) => add_escaped(edit written, text)
      :random(listed, length) => written.add("{listed}\{{length}}")
    }
  }

  written
}

fn add_escaped(edit written: Text, text: Str) {
  for c in text.chars {
    if u8.of(Int(c)) is some(byte) and syntax_set.has(byte) { written.push('\\') }
    written.push_char(c)
  }
}

// Whether identifiers can have this as fixed text. A prefix has one more rule, in src/prefix.stet.
//
// Quotes around the text would be taken for part of it, and would hide an overlap. So would a blank
// that was pasted with it, or a dash that a word processor replaced. Unicode has too many of those
// to list, so beyond ASCII it can only have what words are made of.
pub fn is_fixed_text(text: Str) -> Bool {
  text.chars.all(c => match c {
    '"' | '\'' | '`' => false
    '!'..='~' => true
    '\u{2b0}'..='\u{2ff}' | '\u{2e2f}' => false  // These count as letters, but look like quotes.
    else => is_part_of_a_word(c)
  })
}

fn is_part_of_a_word(c: Char) -> Bool {
  is_mark = unicode.category(c) is :nonspacing_mark | :spacing_mark
  (unicode.is_letter(c) or unicode.is_digit(c) or is_mark) and not unicode.is_default_ignorable(c)
}
