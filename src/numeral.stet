// Numbers as an administrator writes them: 4_000_000_000, 2.5e9 or 0.001. They're read exactly.
import big { Nat }
import ./figure { Figure }
import ./nat

// The number is digits × 10^exponent, and the digits don't end in 0.
pub data Numeral { digits: Nat, exponent: i128 }

pub fn read(text: Str) -> Numeral? {
  lowered = text.lower_ascii()
  (number, after_e) = lowered.cut('e')
  exponent = if after_e is some(written) { try written.to_int() } else { 0 }
  (before_point, after_point) = number.cut('.')
  whole = try digits_of(before_point)
  fraction = if after_point is some(written) { try digits_of(written) } else { "" }

  digits = whole + fraction
  last = digits.bytes.find_last_where(digit => digit != '0')
    else return Numeral { digits: Nat.zero(), exponent: 0 }
  Numeral {
    digits: try Nat.parse_decimal(digits[..last + 1]),
    exponent: i128(exponent) + whole.size - (last + 1),
  }
}

// Underscores may separate digits. Commas may not, as 1,000 means 1 in much of the world.
fn digits_of(text: Str) -> Text? {
  if text.split('_').any(run => run.is_empty() or not run.bytes.all(byte => byte.is_digit())) {
    return none
  }

  text.replace("_", "")
}

// A number of identifiers.
pub data Count { value: Int } where value >= 0

pub Count is Shown, FromText {
  misfit = "must be a whole number below 2^63, such as 4_000_000 or 2.5e9"

  fn text(self) -> Text { "{@value}" }

  fn read(text: Str) -> Count? {
    numeral = try read(text)
    if not (0 <= numeral.exponent <= 18) { return none }
    value = numeral.digits.mul(Nat.from_u64(10).pow(Size(numeral.exponent)))
    Count { value: try value.to_integer().to_int() }
  }
}

// A chance to stay within. It's rounded down to a figure, which can only make it stricter.
pub data Risk { limit: Figure }

pub Risk is Shown, FromText {
  misfit = "must be a chance from 0 to 1, such as 0.001 or 1e-9"

  fn text(self) -> Text { "{@limit}" }

  fn read(text: Str) -> Risk? {
    numeral = try read(text)
    if not numeral.rounded(:up).is_at_most(figure.one) { return none }
    Risk { limit: numeral.rounded(:down) }
  }
}

fn Numeral.rounded(self, direction: nat.Direction) -> Figure {
  figure.round(@digits, nat.of(1), direction).shifted(@exponent)
}
