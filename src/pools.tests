import ./helpers { characters_with, space_of, text_of }
import ./prefix { PrefixByte }

test "settings come in any order, among comments and blank lines" {
  text = """
    # Acme
    users count=4e9 prefix=usr_ alphabet=hex length=16 duplicates=prevented # since 2019

    \torders  duplicates=possible length=8 alphabet=[#a-z] count=0\r
    """
  expect parse(text) == [
    Pool {
      name: "users",
      format: Format(space_of("usr_", "hex", 16)),
      count: 4_000_000_000,
      duplicates: :prevented,
    },
    Pool {
      name: "orders",
      format: Format(space_of("", "[#a-z]", 8)),
      count: 0,
      duplicates: :possible,
    },
  ]
}

data Drawn { prefix: List<PrefixByte>, length: Length, count: Count }

test "every pool reads back from its description" (drawn: List<Drawn>) {
  var text = "", described = List<Pool>()
  for at, pool in drawn {
    (prefix, count) = (text_of(pool.prefix), pool.count.value)
    text.add("P{at} count={count} prefix={prefix} alphabet=hex length={pool.length}")
    text.add(" duplicates=possible\n")
    space = space_of(prefix, "hex", pool.length)
    described.push(Pool { name: "P{at}", format: Format(space), count, duplicates: :possible })
  }

  expect parse(text) == described
}

// Returns what's said about a good line after one part of it is replaced.
fn complaint(part: Str, replacement: Str) -> Text {
  line = "a count=100 alphabet=digits length=2 duplicates=prevented".replace(part, replacement)
  _ = parse(line) catch mistake { return "{mistake.problem}" }
  "accepted"
}

test complaint {
  "100", "100"               => "accepted"
  "100", "101"               => "duplicates can't have been prevented, as only 100 identifiers exist"
  "100", "1,000"             => "count must be a whole number below 2^63, such as 4_000_000 or 2.5e9"
  "a count", "count"         => "a line starts with the pool's name"
  "count", "size"            => "expected count=, pattern=, prefix=, alphabet=, length= or duplicates=, but found size=100"
  "count=", ""               => "expected count=, pattern=, prefix=, alphabet=, length= or duplicates=, but found 100"
  "=2", "=2 length=3"        => "length is given twice"
  "=2", "=0"                 => "length must be from 1 to 4096"
  "=2", "=4096"              => "accepted"
  "=2", "=4097"              => "length must be from 1 to 4096"
  "prevented", "yes"         => "duplicates must be possible or prevented"
  "duplicates=prevented", "" => "duplicates is missing"
}

fn with_pattern(settings: Str) -> Text { complaint("alphabet=digits length=2", settings) }

test with_pattern {
  `pattern=[0-9]{2}`            => "accepted"
  `pattern=a=[0-9]#[0-9]`       => "accepted"
  `pattern=[0-9]-[0-8]`         => "duplicates can't have been prevented, as only 90 identifiers exist"
  "pattern=uuid4 pattern=uuid4" => "pattern is given twice"
  "pattern=uuid4 prefix="       => "pattern can't be given with prefix"
  "alphabet=hex pattern=uuid4"  => "pattern can't be given with alphabet"
  "pattern=uuid4 length=32"     => "pattern can't be given with length"
  "pattern="                    => "pattern {pattern.rule}"
  `pattern=[0-9]{n}`            => `a pool's pattern can't have {n}, which is only for --pattern`
}

test "a name is used once, and a mistake says which line it's on" {
  line = "a count=1 alphabet=hex length=2 duplicates=possible"
  expect parse("{line}\n\n{line}") fails Mistake { line_number: 3, problem: :repeated_name("a") }
}

test "a comment can't hide the pools after a lone carriage return" {
  settings = "count=1 alphabet=hex length=2 duplicates=possible"
  expect parse("a {settings} # old\rb {settings}\r") fails Mistake {
    line_number: 1,
    problem: :odd_line_break,
  }
}

test "a comment can't hide the pools after any other kind of line break" {
  settings = "count=1 alphabet=hex length=2 duplicates=possible"
  line_break = each("\u{b}", "\u{c}", "\u{85}", "\u{2028}", "\u{2029}")
  expect parse("a {settings} # old{line_break}b {settings}") fails Mistake {
    line_number: 1,
    problem: :odd_line_break,
  }
}

const settings_of_one = "count=1 alphabet=hex length=2 duplicates=possible"

table Line      | written: Text {
  acme          | "acme {settings_of_one}"
  globex        | "globex {settings_of_one} # audited"
  indented      | " \tinitech {settings_of_one}"
  commented_out | "#retired {settings_of_one}"
  comment       | "# Globex"
  blank         | ""
  new_page      | "\u{c}"
}

type FewLines = List<Line> where it.size <= 3
data File { has_mark: Bool, ends_lines_with_cr_lf: Bool, lines: FewLines }

fn outcome_of(text: Str) -> Text {
  pools = parse(text) catch mistake { return "line {mistake.line_number}: {mistake.problem}" }
  pools.map(pool => pool.name).join(" ")
}

test "joined files read as their lines do, however each was saved" (files: List<File>) {
  var joined = "", plain = ""
  for file in files {
    if file.has_mark { joined.add("\u{feff}") }
    for line in file.lines {
      joined.add(line.written + if file.ends_lines_with_cr_lf { "\r\n" } else { "\n" })
      plain.add("{line.written}\n")
    }
  }

  expect outcome_of(joined) == outcome_of(plain)
}

// Unicode's blanks, controls and formatting, less the few signs that show above a number. The last
// ones are filed as symbols, letters or marks, but are drawn as nothing.
fn unseen_characters() -> List<Char> {
  shown = characters_with("Prepended_Concatenation_Mark")
  ["White_Space", "Cc", "Cf", "Default_Ignorable_Code_Point"]
      .flat_map(property => characters_with(property))
      .filter(c => not shown.has(c))
    + "\u{2800}\u{fffc}\u{13440}\u{13441}\u{13442}\u{16fe4}\u{1d159}".char_list()
}

test "no unseen character turns a comment into a pool, or lets a repeated name through" {
  // It goes where the % is. Without it, each of these lines is a comment or a repeat.
  start = each("%#old", " %#old", "%%#old", "#%old", "%acme", "ac%me", "acme%", "acme %", "acme%#")
  for c in unseen_characters() {
    if c == '\n' { continue }
    outcome = outcome_of("acme {settings_of_one}\n{start.replace("%", "{c}")} {settings_of_one}")
    expect outcome == "acme" or outcome.starts_with("line 2: ")
  }
}

test "a name can have any other character, and a comment any but a line break" {
  unseen = unseen_characters()
  refused = Set.of(unseen + ['='])
  var name = ""
  for code in 0..=0x10ffff {
    if Char.of(u32(code)) is some(c) and not refused.has(c) { name.push_char(c) }
  }

  comment = unseen.map(c => "{c}").filter(c => not has_line_break(c)).join("")
  expect outcome_of("#{comment}\n{name}\t{settings_of_one} #{comment}") == name
}
