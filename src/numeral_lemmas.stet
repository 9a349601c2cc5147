// Why dropping a numeral's last zeros keeps its value, and rounding its digits rounds it.
part of numeral

// `point` is how many of the digits are before the decimal point.
proof fn zeros_move_to_the_exponent(digits: [u8], kept: Int, point: Int) {
  require 0 <= kept <= digits.size, every at in kept..digits.size { digits[at] == '0' }
  claim scientific(value_of_digits(digits[..kept], 10), point - kept)
    .equals(scientific(value_of_digits(digits, 10), point - digits.size))
  claim if kept == 0 { value_of_digits(digits, 10) == 0 }

  zeros_multiply(digits, kept)
  exponent_absorbs(value_of_digits(digits[..kept], 10), digits.size - kept, point - digits.size)
}

proof fn exponent_absorbs(n: Int, zeros: Int, exponent: Int) {
  require zeros >= 0
  claim scientific(n, zeros + exponent).equals(scientific(n * power(10, zeros), exponent))

  figure.powers_of_ten_multiply(zeros, exponent)
}

proof fn zeros_multiply(digits: [u8], kept: Int) {
  require 0 <= kept <= digits.size, every at in kept..digits.size { digits[at] == '0' }
  claim value_of_digits(digits, 10)
    == value_of_digits(digits[..kept], 10) * power(10, digits.size - kept)

  if kept < digits.size { zeros_multiply(digits[..digits.size - 1], kept) }
}

proof fn shifting_keeps_order(leading: Fraction, digits: Int, exponent: Int, shifted: Fraction) {
  require leading.top >= 0, digits >= 0, shifted.equals(leading.times(ten_to_the(exponent)))
  claim if leading.is_at_most(fraction.whole(digits)) {
    shifted.is_at_most(scientific(digits, exponent))
  }

  claim if fraction.whole(digits).is_at_most(leading) {
    scientific(digits, exponent).is_at_most(shifted)
  }

  scale = ten_to_the(exponent)
  if leading.is_at_most(fraction.whole(digits)) {
    fraction.products_keep_order(leading, fraction.whole(digits), scale, scale)
  }

  if fraction.whole(digits).is_at_most(leading) {
    fraction.products_keep_order(fraction.whole(digits), leading, scale, scale)
  }
}
