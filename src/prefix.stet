// What a prefix may have, whether it's a pool's or --prefix. It's fixed text, as in a pattern, but
// it's taken literally. So one that was meant as a pattern would hide an overlap, and is refused.
import ./pattern

pub type Prefix = Text where fault_in(it) is none

pub type Fault = not_fixed_text | looks_like_a_pattern

// The signs that are left out are common in real prefixes, such as v1. and auth0|.
const refused_signs: Text = without(pattern.syntax, "|+.$")
const refused_set = ascii_set_where(byte => refused_signs.has(byte))

pub fn fault_in(text: Str) -> Fault? {
  if not pattern.is_fixed_text(text) { return :not_fixed_text }
  if text.find_in(refused_set) is not none { return :looks_like_a_pattern }
  none
}

// `pattern_setting` is how to give a pattern where this prefix was given.
pub fn Fault.message(self, pattern_setting: Str) -> Text {
  match self {
    :not_fixed_text => "can't have spaces, quotes, invisible characters or non-ASCII symbols"
    :looks_like_a_pattern => "can't have any of {refused_signs}, so use {pattern_setting} instead, where a backslash makes one a fixed character"
  }
}

fn without(signs: Str, left_out: Str) -> Text {
  signs.bytes.filter(sign => not left_out.has(sign)).utf8_lossy()
}
