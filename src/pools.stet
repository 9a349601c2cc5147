// Reads the administrators' descriptions. Each line has a pool's name and then its settings:
//
//     acme-users  count=4e9  prefix=usr_  alphabet=hex  length=16  duplicates=prevented
//     eu-orders   count=9e8  pattern=ord_[0-9]{10}-eu  duplicates=prevented
import big { Nat }
import unicode
import ./alphabet { Alphabet }
import ./format { Format }
import ./hazard { Duplicates }
import ./nat
import ./numeral { Count }
import ./pattern { Pattern }
import ./prefix
import ./space { Length, Space }

pub data Pool {
  name: Text,
  format: Format<Space>,
  count: Int,
  duplicates: Duplicates,  // as they were issued, so twins are never prevented
} where count >= 0

pub data Mistake { line_number: Int, problem: Problem }

pub type Problem =
  | odd_line_break
  | no_name
  | unseen_in_name(Char)
  | repeated_name(Text)
  | unknown_setting(Text)
  | repeated_setting(Key)
  | beside_pattern(Key)
  | open_pattern
  | missing(Key)
  | invalid(Key, rule: Text)
  | too_many(space_size: Nat)

pub type Key = count | pattern | prefix | alphabet | length | duplicates

pub Problem is Shown {
  fn text(self) -> Text {
    match self {
      :odd_line_break =>
        "a line has to end with LF or CR LF, and not with CR alone or another break"
      :no_name => "a line starts with the pool's name"
      :unseen_in_name(c) => "a name can't have a blank, a control character or an invisible one, but this has U+{Int(c).hex(4).upper_ascii()}"
      :repeated_name(name) => "there's already a pool named {name}"
      :unknown_setting(word) =>
        "expected count=, pattern=, prefix=, alphabet=, length= or duplicates=, but found {word}"
      :repeated_setting(key) => "{key.name} is given twice"
      :beside_pattern(key) => "pattern can't be given with {key.name}"
      :open_pattern => "a pool's pattern can't have \{n}, which is only for --pattern"
      :missing(key) => "{key.name} is missing"
      :invalid(key, rule) => "{key.name} {rule}"
      :too_many(size) => "duplicates can't have been prevented, as only {size} identifiers exist"
    }
  }
}

const length_rule: Text = "must be from 1 to {space.max_length}"
const duplicates_rule = "must be possible or prevented"

// Until it's folded, a pool is compared just as it's printed, and has no twins.
pub spec fn Pool.is_as_described(self) -> Bool {
  @format.compared == @format.described() and not @format.compared.has_twins()
}

// The pool as a database that ignores case sees it.
pub fn Pool.folded(self) -> Pool {
  require not @format.compared.has_twins()
  claim result.format.compared.is_fold_of(@format.compared)
  claim result.format.described() == @format.described()
  claim result.name == @name and result.count == @count and result.duplicates == @duplicates

  Pool { ..self, format: @format.compared_as(@format.compared.folded()) }
}

// Blank lines are skipped, and so is a word that starts with #, with the rest of its line.
pub fn parse(text: Str) -> List<Pool> {
  claim if succeeds {
    every pool in result { pool.is_as_described() }
  }

  var pools = List<Pool>(), names = Set<Text>()
  for index, saved in text.lines() {
    line_number = index + 1

    // Each of the files that were joined may start with a byte order mark, even an empty one.
    (_, line) = unicode.split_prefix_where(saved, c => c == '\u{feff}')

    // An editor may show this as two lines, and a comment on the first would hide the second.
    if has_line_break(line.trim()) { fail Mistake { line_number, problem: :odd_line_break } }

    words = line.words().list()
    comment_at = words.find_where(word => word.starts_with("#")) else words.size
    if comment_at == 0 { continue }
    pool = parse_pool(words[0], words[1..comment_at]) catch problem {
      fail Mistake { line_number, problem }
    }

    if names.has(pool.name) {
      fail Mistake { line_number, problem: :repeated_name(pool.name) }
    }

    names.add(pool.name)
    pools.push(pool)
  }

  pools
}

// These are Unicode's line breaks and paragraph separators.
fn has_line_break(text: Str) -> Bool {
  text.chars.any(c => c is '\n'..='\r' | '\u{1c}'..='\u{1e}' | '\u{85}' | '\u{2028}' | '\u{2029}')
}

// In a name, one of these could hide that it's a repeat, or that the line is a comment.
fn is_unseen(c: Char) -> Bool {
  match c {
    '!'..='~' => false

    // These are drawn as nothing, though Unicode doesn't call them blank or ignorable.
    '\u{2800}' | '\u{fff9}'..='\u{fffc}' | '\u{13430}'..='\u{13442}' | '\u{16fe4}' | '\u{1d159}' =>
      true
    else => c.is_space() or unicode.category(c) is :control or unicode.is_default_ignorable(c)
  }
}

fn parse_pool(name: Str, settings: [Str]) -> Pool {
  claim if succeeds { result.is_as_described() }

  for c in name.chars {
    if is_unseen(c) { fail Problem.unseen_in_name(c) }
  }

  if name.has('=') { fail Problem.no_name }
  var values = Map<Key, Text>()
  for setting in settings {
    (key_name, some(value)) = setting.cut('=') else fail Problem.unknown_setting(setting)
    key = Key.from_name(key_name) else fail Problem.unknown_setting(setting)
    if values.has(key) { fail Problem.repeated_setting(key) }
    values[key] = value
  }

  count = required(values, :count, Count.misfit, text => Count.read(text)).value
  space = parse_space(values)
  duplicates = required(values, :duplicates, duplicates_rule, text => Duplicates.from_name(text))

  // A line gets the message for its first mistake, and the prefix comes after the other settings.
  // Any text can start a space, so building that first did no harm.
  if prefix.fault_in(values.get(:prefix) else "") is some(fault) {
    fail Problem.invalid(:prefix, fault.message("pattern="))
  }

  if duplicates == :prevented and nat.is_below(space.size(), nat.of(count)) {
    fail Problem.too_many(space.size())
  }

  Pool { name, format: Format(space), count, duplicates }
}

fn parse_space(values: Map<Key, Text>) -> Space {
  claim if succeeds { not result.has_twins() }

  if values.has(:pattern) {
    for key in [Key.prefix, :alphabet, :length] {
      if values.has(key) { fail Problem.beside_pattern(key) }
    }

    :complete(space) = required(values, :pattern, pattern.rule, text => Pattern.read(text))
      else fail Problem.open_pattern
    return space
  }

  Space.prefixed(
    values.get(:prefix) else "",
    required(values, :alphabet, Alphabet.misfit, text => Alphabet.read(text)),
    required(values, :length, length_rule, text => Length.of(try text.parse_digits(10))),
  )
}

fn required<T>(values: Map<Key, Text>, key: Key, rule: Str, read: fn(Str) -> T?) -> T {
  text = values.get(key) else fail Problem.missing(key)
  read(text) else fail Problem.invalid(key, rule)
}
