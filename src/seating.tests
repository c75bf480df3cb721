import random

fn filled(seats: List<List<Int>>) -> List<Int>? { fill(seats) }

expect filled([]) == []
expect filled([[2, 1], [2, 1, 3]]) == [2, 1]
expect filled([[1, 2], [1]]) == [2, 1]
expect filled([[1, 2], []]) is none
expect filled([[1, 2], [2, 1], [1, 2]]) is none

// Lists every way to fill the seats, best first.
fn all_ways(seats: [List<Int>]) -> List<List<Int>> {
  choices = seats.first() else return [[]]
  rests = all_ways(seats[1..])
  choices.flat_map(first => rests.filter(rest => not rest.has(first)).map(rest => [first] + rest))
}

test "seats are filled in the best of all the ways, if there are any" {
  var rng = random.new(1), unfilled = 0
  for _ in 0..3000 {
    seats =
      List.filled_by(rng.between(1, 6), _ => rng.sample([0, 1, 2, 3, 4, 5], rng.between(1, 3)))
    expect (seats, fill(seats)) == (seats, all_ways(seats).first())
    unfilled += Int(fill(seats) is none)
  }

  expect 300 < unfilled < 2700
}

test "a dead end at the last of many seats is found without trying every way to reach it" {
  everyone: List<Int> = List.filled_by(100, at => at)
  expect fill(List.filled(101, everyone)) is none
  expect fill(List.filled(99, everyone) + [[0]]) == everyone[1..] + [0]
}
