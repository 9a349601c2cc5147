// The few operations on whole numbers of any size that `big` doesn't have in this form.
import big { Nat }

pub type Direction = down | up

pub fn of(n: Int) -> Nat {
  require n >= 0
  claim result.value() == n

  Nat.from_u64(u64(n))
}

pub fn is_below(a: Nat, b: Nat) -> Bool { a.compare(b) < 0 }

pub fn smaller(a: Nat, b: Nat) -> Nat {
  if is_below(b, a) { b } else { a }
}

pub fn larger(a: Nat, b: Nat) -> Nat {
  if is_below(a, b) { b } else { a }
}

// Returns how far `a` is above `b`, which is 0 if it isn't.
pub fn excess(a: Nat, b: Nat) -> Nat {
  claim result.value() == max(a.value() - b.value(), 0)

  a.checked_sub(b) else Nat.zero()
}

// Returns the nearest whole number on that side of the exact quotient.
pub fn divide(dividend: Nat, divisor: Nat, direction: Direction) -> Nat {
  require not divisor.is_zero()
  claim is_rounded(result.value(), dividend.value(), divisor.value(), direction)

  division = dividend.div_rem(divisor) else panic("the divisor isn't zero")
  if direction == :up and not division.remainder.is_zero() {
    division.quotient.add(of(1))
  } else {
    division.quotient
  }
}

// The same as dividing by 2^places.
pub fn shift_right(n: Nat, places: Size, direction: Direction) -> Nat {
  claim is_rounded(result.value(), n.value(), big.power(2, places), direction)

  if direction == :up and not n.low_bits(places).is_zero() {
    n.shr(places).add(of(1))
  } else {
    n.shr(places)
  }
}

pub spec fn is_rounded(quotient: Int, dividend: Int, divisor: Int, direction: Direction) -> Bool {
  match direction {
    :down => quotient * divisor <= dividend < (quotient + 1) * divisor
    :up => (quotient - 1) * divisor < dividend <= quotient * divisor
  }
}
