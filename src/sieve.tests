import ./helpers { alphabet_of }
import ./space { Space }

fn check_hits(spaces: [Space]) {
  list = spaces.map(each => Indexed(each))
  var sieve = Sieve.new(list)
  for at, first in spaces {
    every_later =
      List.filled_by(spaces.size, place => Hit { place, size: space.overlap(first, spaces[place]) })
    expect sieve.later_hits(at) == every_later[at + 1..].filter(hit => not hit.size.is_zero())
  }
}

test "the hits are what comparing every two finds, with more listings than a column keeps" {
  (letters, endings) = ("abcdefghijklmnopqrstuvwxyz".char_list(), ["é", "è", "0a", "[01]", "[aA]"])
  var spaces = List<Space>()
  for at, first in letters {
    for second in letters[at + 1..] {
      var each = Space.empty()
      each.add(:random(alphabet_of("[{first}{second}]"), 1))
      ending = endings[spaces.size % endings.size]
      each.add(if ending.size == 2 { :fixed(ending) } else { :random(alphabet_of(ending), 2) })
      spaces.push(each.folded())
    }
  }

  expect spaces.size > most_answers + few
  check_hits(spaces)
}
