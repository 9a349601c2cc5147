// What identifiers look like, which is a pool's Space or the future's Space or Template.
//
// A format is printed as it was described, and is compared as the database sees it. Those only
// differ once it's been folded, to ignore case.

pub type Format<T: Copy> { pub readonly compared: T, unfolded: T? = none }

pub fn Format.new(take described: T) -> Format<T> {
  claim result.compared == described and result.described() == described

  Format { compared: described }
}

pub fn Format.described(self) -> read T {
  if @unfolded is some(described) { described } else { @compared }
}

// Changes what's compared, and keeps what's printed.
pub fn Format.compared_as(self, take folded: T) -> Format<T> {
  claim result.compared == folded and result.described() == @described()

  Format { compared: folded, unfolded: @described() }
}
