// What a prefix may have, as a pool's and as --prefix.
import server/scenarios { run_command }
import ./helpers { Printable, alphabet_of }
import ./main { refusal, with_tool }
import ./pattern { Pattern }
import ./pools
import ./template { Template }

// The ASCII that a prefix may have.
pub type PrefixByte = Printable where it is not '"' | '\'' | '`' and not `\[]{}()?*^`.bytes.has(it)

const not_fixed = "prefix can't have spaces, quotes, invisible characters or non-ASCII symbols"

const other_settings = "count=100 alphabet=digits length=2 duplicates=prevented"

// Returns what's said about a pool that has this prefix.
fn complaint(prefix: Str, settings: Str = other_settings) -> Text {
  _ = pools.parse("a prefix={prefix} {settings}") catch mistake { return "{mistake.problem}" }
  "accepted"
}

test "a prefix can be empty, or have letters of any script" {
  expect complaint(each("", "é/用_")) == "accepted"
}

// Each of these was once accepted, and its pool then seemed unable to clash with one under usr_.
test "a prefix that was pasted with quotes or an unseen character is refused" {
  prefix =
    each(`""`, "“usr_”", "‘usr_’", "„usr_“", "`usr_`", "usr_\u{a0}", "usr_\u{200b}", "\u{feff}usr_")
  expect complaint(prefix) == not_fixed
}

test "a prefix with other quotes, a blank symbol or a word processor's dash is refused" {
  prefix = each(
    "\u{ff02}usr_\u{ff02}",
    "「usr_」",
    "´usr_´",
    "ʼusr_ʼ",
    "\u{275d}usr_\u{275e}",
    "usr_\u{2800}",
    "usr–",
  )
  expect complaint(prefix) == not_fixed
}

test "a --prefix that was pasted with an unseen character is refused" with scenarios {
  with_tool(() => {
    expect run_command("merger --growth 5 --risk 0.1 --alphabet hex --prefix usr_\u{a0}")
      == refusal(
        "--prefix: can't have spaces, quotes, invisible characters or non-ASCII symbols (see --help)"
      )
  })
}

test "a pool's prefix is refused if it has a pattern's syntax" with scenarios {
  input = """
    acme count=1000000 prefix=ord_[A-Z]\{2} alphabet=digits length=10 duplicates=prevented
    globex count=10000000 pattern=ord_[A-Z]\{2}[0-9]\{10} duplicates=prevented
    """
  with_tool(() => {
    expect run_command("", input: input) == refusal(
      `line 1: prefix can't have any of \[]{}()?*^, so use pattern= instead, where a backslash makes one a fixed character`
    )
  })
}

test "a --prefix that was copied from a report with its backslash is refused" with scenarios {
  input = "old count=4000000000 prefix=v1. alphabet=hex length=16 duplicates=prevented\n"
  with_tool(() => {
    expect run_command(`--growth 1000 --risk 1e-9 --alphabet hex --prefix 'v1\.'`, input: input)
      == refusal(
        `--prefix: can't have any of \[]{}()?*^, so use --pattern instead, where a backslash makes one a fixed character (see --help)`
      )
  })
}

test "a bad prefix is named after a line's other settings, and before a count that's too large" {
  expect complaint("*", "count=x alphabet=hex length=1 duplicates=possible").starts_with("count ")
  expect complaint("*", "count=1 alphabet=x length=1 duplicates=possible").starts_with("alphabet ")
  expect complaint("*", "count=1 alphabet=hex length=0 duplicates=possible").starts_with("length ")
  expect complaint("*", "count=1 alphabet=hex length=1 duplicates=x").starts_with("duplicates must")
  expect complaint("*", "count=1 pattern=uuid4") == "pattern can't be given with prefix"
  expect complaint("*", "count=99 alphabet=hex length=1 duplicates=prevented")
    .starts_with("prefix ")
  expect complaint("*'") == not_fixed
}

test "a bad --prefix is named after a bad --risk, and before a bad --pattern" with scenarios {
  given = each("--prefix '*'", "--prefix='*'")
  with_tool(() => {
    expect run_command("{given} --risk 2").stderr.starts_with("odds: --risk must")
    expect run_command("--pattern '(' {given}").stderr
      .starts_with("odds: --prefix: can't have any of")
  })
}

type Written = bare(Printable) | escaped(Printable) | listing | counted_listing | open_listing
type Start = List<Written> where it.size <= 4

// What text is taken for as a pool's prefix, and as --prefix, wherever it isn't refused.
fn readings_as_prefix(text: Str) -> List<Pattern> {
  line = "a count=1 prefix={text} alphabet=binary length=1 duplicates=possible"
  var readings =
    (pools.parse(line) catch _ { [] }).map(pool => Pattern.complete(pool.format.described()))
  if Prefix.of(text) is some(prefix) {
    readings.push(:complete(Template.prefixed(prefix, alphabet_of("binary")).space(1)))
  }

  readings
}

test "no text means one thing as a prefix and another at the start of a pattern" (start: Start) {
  parts = start.map(written => match written {
    :bare(byte) => "{Char(byte)}"
    :escaped(byte) => "\\{Char(byte)}"
    :listing => "[ab]"
    :counted_listing => `[A-Z]{2}`
    :open_listing => `[0-9]{n}`
  })

  text = parts.join("")
  as_pattern = Pattern.read("{text}[01]") else return
  for reading in readings_as_prefix(text) { expect reading == as_pattern }
}

test "a prefix can have any visible ASCII but quotes and the ten signs of a pattern" {
  c = Char(u8(each(33..=126)))
  is_refused = `\[]{}()?*^"'`.contains("{c}") or c == '`'
  expect readings_as_prefix(each("{c}", "{c}é", "a{c}b")).size == if is_refused { 0 } else { 2 }
}
