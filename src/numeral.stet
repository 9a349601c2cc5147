// Numbers as an administrator writes them: 4_000_000_000, 2.5e9 or 0.001. They're read exactly.
import big { Nat, power }
import ./figure { Figure, ten_to_the }
import ./fraction { Fraction }
import ./nat

part numeral_lemmas

// The number is digits × 10^exponent, and the digits don't end in 0.
pub data Numeral { digits: Nat, exponent: i128 }

pub spec fn Numeral.value(self) -> Fraction { scientific(@digits.value(), @exponent) }

pub spec fn scientific(digits: Int, exponent: Int) -> Fraction {
  fraction.whole(digits).times(ten_to_the(exponent))
}

// The number that a well-formed text stands for.
pub spec fn meaning(text: [u8]) -> Fraction {
  opaque

  (number, after_e) = text.lower_ascii().cut('e')
  (before_point, after_point) = number.cut('.')
  decimals = if after_point is some(written) { written.replace("_", "") } else { [] }
  exponent = if after_e is some(written) { parsed_int(written) else 0 } else { 0 }
  scientific(
    value_of_digits(before_point.replace("_", "") + decimals, 10),
    exponent - decimals.size,
  )
}

pub fn read(text: Str) -> Numeral? {
  claim if result is some(numeral) { numeral.value().equals(meaning(text)) }

  lowered = text.lower_ascii()
  (number, after_e) = lowered.cut('e')
  exponent = if after_e is some(written) { try written.to_int() } else { 0 }
  (before_point, after_point) = number.cut('.')
  whole = try digits_of(before_point)
  decimals = if after_point is some(written) { try digits_of(written) } else { "" }

  digits = whole + decimals
  prove meaning(text)
    == scientific(value_of_digits(digits, 10), exponent + whole.size - digits.size)
  proof zeros_move_to_the_exponent(
    digits,
    (digits.bytes.find_last_where(digit => digit != '0') else -1) + 1,
    exponent + whole.size,
  )
  last = digits.bytes.find_last_where(digit => digit != '0')
    else return Numeral { digits: Nat.zero(), exponent: 0 }
  Numeral {
    digits: try Nat.parse_decimal(digits[..last + 1]),
    exponent: i128(exponent) + whole.size - (last + 1),
  }
}

// Underscores may separate digits. Commas may not, as 1,000 means 1 in much of the world.
fn digits_of(text: Str) -> Text? {
  if text.split('_').any(run => run.is_empty() or not run.bytes.all(byte => byte.is_digit())) {
    return none
  }

  text.replace("_", "")
}

// A number of identifiers.
pub data Count { value: Int } where value >= 0

pub Count is Shown, FromText {
  misfit = "must be a whole number below 2^63, such as 4_000_000 or 2.5e9"

  fn text(self) -> Text { "{@value}" }

  fn read(text: Str) -> Count? {
    claim if result is some(count) { fraction.whole(count.value).equals(meaning(text)) }

    // 250.000 means 250,000 in much of the world. With any other three digits it isn't whole.
    if text.ends_with(".000") { return none }

    numeral = try read(text)
    if not (0 <= numeral.exponent <= 18) { return none }
    value = numeral.digits.mul(Nat.from_u64(10).pow(Size(numeral.exponent)))
    Count { value: try value.to_integer().to_int() }
  }
}

// A chance to stay within. It's rounded down to a figure, which can only make it stricter.
pub data Risk { limit: Figure }

pub Risk is Shown, FromText {
  misfit = "must be a chance from 0 to 1, such as 0.001 or 1e-9"

  fn text(self) -> Text { "{@limit}" }

  fn read(text: Str) -> Risk? {
    // The limit is no higher than what was typed, and a chance above 1 is refused.
    claim if result is some(risk) {
      risk.limit.value().is_at_most(meaning(text)) and meaning(text).is_at_most(fraction.whole(1))
    }

    numeral = try read(text)
    (limit, ceiling) = (numeral.rounded(:down), numeral.rounded(:up))
    if not ceiling.is_at_most(figure.one) { return none }
    proof fraction.order_chains(meaning(text), numeral.value(), ceiling.value())
    Risk { limit }
  }
}

fn Numeral.rounded(self, direction: nat.Direction) -> Figure {
  claim match direction {
    :down => result.value().is_at_most(@value())
    :up => @value().is_at_most(result.value())
  }

  leading = figure.round(@digits, nat.of(1), direction)
  shifted = leading.shifted(@exponent)
  proof shifting_keeps_order(leading.value(), @digits.value(), @exponent, shifted.value())
  shifted
}
