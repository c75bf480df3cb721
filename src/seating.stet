// Shares people out among seats, so that nobody has two.

// Each seat lists who could take it, best first. In turn, each gets the best who still lets the
// later seats be filled. Returns none if there's no way to fill them all.
pub fn fill<T: Key + Plain>(seats: [List<T>]) -> List<T>? {
  claim if result is some(people) {
    people.size == seats.size
      and every at, person in people { seats[at].has(person) and not people[..at].has(person) }
  }

  if not can_fill(seats, without: []) { return none }

  var chosen = List<T>()
  for at, choices in seats {
    best = choices.first_where(person => {
      not chosen.has(person) and can_fill(seats[at + 1..], without: (copy chosen) + [person])
    }) else panic("each choice leaves a way to fill the rest")

    chosen.push(best)
  }

  chosen
}

// This is bipartite matching, by augmenting paths.
pub fn can_fill<T: Key + Plain>(seats: [List<T>], without: [T]) -> Bool {
  var seat_of = Map<T, Int>()
  for at in 0..seats.size {
    var ruled_out = Set.of(without)
    if not find_someone(seats, at, edit seat_of, edit ruled_out) { return false }
  }

  true
}

// Gives a seat someone who has none, or else someone whose own seat can be filled in the same way.
fn find_someone<T: Key + Plain>(
  seats: [List<T>],
  at: Int,
  edit seat_of: Map<T, Int>,
  edit ruled_out: Set<T>,
) -> Bool {
  if seats[at].first_where(each => not seat_of.has(each) and not ruled_out.has(each))
      is some(spare) {
    seat_of[spare] = at
    return true
  }

  for person in seats[at] {
    if ruled_out.add(person)
        and find_someone(seats, seat_of[person], edit seat_of, edit ruled_out) {
      seat_of[person] = at
      return true
    }
  }

  false
}
