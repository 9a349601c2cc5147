// Finds which spaces of a list overlap, without comparing every two.
//
// When a comparison ends in a conflict at some position, a bit set rules out every other space that
// would conflict there. So only a few comparisons fail for each space, however long the list is.
import big { Nat }
import bitset { BitSet }
import ./indexed { Indexed }
import ./space { in_both }

// It's quicker to compare with this many spaces than to make a column for them.
const few = 16

// A column keeps no more answers than it has sets for bytes, which bounds its memory.
const most_answers = 256

// A position gets a column when it first has a conflict.
pub type Sieve { pub readonly list: [Indexed], columns: Map<Size, Column> = Map() }
  claim have_one_width(@list)
  claim every position, column in @columns { has_all_allowed(column.by_byte, @list, position) }

// The places in the list whose spaces allow each byte at one position, and those that allow any of
// the bytes that were lately asked about together.
type Column { by_byte: List<BitSet>, answers: Map<List<u8>, BitSet> = Map() }
  claim every bytes, answer in @answers { has_all_of(answer, @by_byte, bytes) }

// There are `size` ways to draw the same identifier from one space and from the one at `place`.
pub data Hit { place: Size, size: Nat }

pub spec fn have_one_width(list: [Indexed]) -> Bool {
  every each in list { each.space.width == list[0].space.width }
}

// Whether the hits are in order, and are all the overlaps of the space at `at` with later ones
// before `end`.
pub spec fn are_hits(hits: [Hit], list: [Indexed], at: Int, end: Int) -> Bool {
  0 <= at < end <= list.size
    and hits.strictly_sorted((a, b) => a.place < b.place)
    and (every hit in hits {
      at < hit.place < end
        and hit.size.value() == in_both(list[at].space, list[hit.place].space)
        and hit.size.value() > 0
    })
    and every place in at + 1..end {
      in_both(list[at].space, list[place].space) == 0 or any hit in hits { hit.place == place }
    }
}

spec fn has_all_allowed(by_byte: [BitSet], list: [Indexed], position: Int) -> Bool {
  by_byte.size == 256 and every place, each in list {
    every byte in 0..256 {
      if each.space.allows(position, byte) { by_byte[byte].has(place) }
    }
  }
}

spec fn has_all_of(answer: BitSet, by_byte: [BitSet], bytes: [u8]) -> Bool {
  every byte in bytes {
    byte < by_byte.size and every place: Int {
      if by_byte[byte].has(place) { answer.has(place) }
    }
  }
}

pub fn Sieve.new(list: [Indexed]) -> Sieve {
  proved require have_one_width(list)
  claim result.list == list

  Sieve { list }
}

// Returns the overlaps of the space at this place with those after it, in order.
pub fn Sieve.later_hits(edit self, at: Size) -> List<Hit> {
  proved require at < @list.size
  claim @list == old @list and are_hits(result, @list, at, @list.size)

  var hits = List<Hit>(), left = BitSet.new(), next = at + 1
  _ = left.add_range(next, @list.size)
  while left.first_from(next) is some(place) {
    invariant @list == old @list and are_hits(hits, @list, at, next)
    invariant every each in next..@list.size {
      left.has(each) or in_both(@list[at].space, @list[each].space) == 0
    }

    next = place + 1
    match take space.compare(@list[at].space, @list[place].space) {
      :shared(size) => hits.push(Hit { place, size })
      :conflict(position) => if @list.size - next > few { @sift(edit left, at, position) }
    }
  }

  hits
}

// Removes the places whose spaces conflict at this position with the one at `at`.
fn Sieve.sift(edit self, edit places: BitSet, at: Size, position: Size) {
  proved require at < @list.size and position < @list[at].space.width
  claim @list == old @list
  claim every place: Int {
    if places.has(place) { (old places).has(place) }
  }

  claim every place, each in @list {
    if (old places).has(place) and in_both(@list[at].space, each.space) > 0 { places.has(place) }
  } by {
    space.overlap_needs_a_shared_byte(@list[at].space, each.space, position)
  }

  if not @columns.has(position) { @columns[position] = column_of(@list, position) }
  @columns[position].keep_allowing(edit places, @list[at].bytes_at(position))
}

fn column_of(list: [Indexed], position: Size) -> Column {
  claim has_all_allowed(result.by_byte, list, position)

  var by_byte = List.filled(256, BitSet.new())
  for place, each in list {
    bytes = each.bytes_at(position)
    for done, byte in bytes {
      invariant has_all_allowed(by_byte, list[..place], position)
      invariant every earlier in bytes[..done] { by_byte[earlier].has(place) }

      by_byte[byte].add(place)
    }
  }

  Column { by_byte }
}

// Keeps just the places that allow one of these bytes.
fn Column.keep_allowing(edit self, edit places: BitSet, bytes: [u8]) {
  claim @by_byte == old @by_byte
  claim every place: Int {
    if places.has(place) { (old places).has(place) }
  }

  claim every byte in bytes {
    byte < @by_byte.size and every place: Int {
      if (old places).has(place) and @by_byte[byte].has(place) { places.has(place) }
    }
  }

  if not @answers.has(bytes) {
    if @answers.size == most_answers { @answers.clear() }
    var allowing = BitSet.new()
    for done, byte in bytes {
      invariant has_all_of(allowing, @by_byte, bytes[..done])

      allowing.add_all(@by_byte[byte])
    }

    @answers[bytes] = allowing
  }

  places.retain_all(@answers[bytes])
}
