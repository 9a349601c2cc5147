import big { Nat }
import ./fixed { Bounds }

// So few bits that a slip of one unit shows, and a float is as good as exact.
pub type FewBits = Int where 0 <= it <= 24

pub fn to_float(top: Nat, bottom: Nat) -> F64 {
  top.to_integer().divide_to_float(bottom.to_integer()) else panic("too large for a float")
}

pub fn holds_float(bounds: Bounds, x: F64) -> Bool {
  one = Nat.from_u64(1).shl(bounds.bits)
  to_float(bounds.low, one) <= x <= to_float(bounds.high, one)
}

// The digits that both bounds share, out of the first `places` after the point.
pub fn sure_digits(bounds: Bounds, places: Size) -> Text {
  scale = Nat.from_u64(10).pow(places)
  low = bounds.low.mul(scale).shr(bounds.bits).decimal()
  high = bounds.high.mul(scale).shr(bounds.bits).decimal()
  if low == high { low } else { "from {low} to {high}" }
}
