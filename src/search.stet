// Finds a day for one more candidate, while everyone who's booked stays booked.
//
// The search picks times for the candidate's interviews, in any order that their stages allow, and
// then fills their seats. It may take an interviewer from another booking. That leaves a vacancy,
// to be filled in the same way or else by moving that whole day. Each choice is pinned until it's
// undone, so a chain of moves can't go round in circles, and a try that runs out of choices shows
// that there's no way at all.
//
// One long try can spend all its time below a bad first choice. So there are many short tries,
// which break ties differently and may each displace one more duty than the last, and a few long
// ones. This file runs the tries, and its parts make the choices in each.
part search_panels, search_times

import random
import ./boards { Board, Held, SlotId, StaffId, Timetable, VisitId, When }
import ./capacity
import ./easy_days
import ./pauses { Pace }
import ./requests { Stage }
import ./seating
import ./times { Span }

pub type Verdict = booked | impossible | undecided

const shortest_try = 5000
const max_depth = 1000  // This keeps the recursion well within the stack.

// Takes about `steps` steps at most, and then just looks for an easy day. The board is left changed
// only if the candidate is booked, and the caller then commits that or undoes it.
pub fn book(edit board: Board, visit: VisitId, steps: Int) -> Verdict {
  var steps_left = steps
  book_within(edit board, visit, edit steps_left)
}

// Books a candidate without disturbing what's held, commits that, and says whether it could. It
// counts down the steps that it takes.
pub fn book_around(edit board: Board, held: Held, visit: VisitId, edit steps_left: Int) -> Bool {
  board.hold(held)
  verdict = book_within(edit board, visit, edit steps_left)
  board.commit()
  verdict is :booked
}

fn book_within(edit board: Board, visit: VisitId, edit steps_left: Int) -> Verdict {
  if board.availability_of(visit).fit is :ruled_out(_)
      or capacity.has_too_few_qualified(board, board.visits[visit].slots)
      or capacity.is_used_up(board, visit) {
    return :impossible
  }

  var prices = all_prices(board, visit), tries = 0
  while steps_left > 0 {
    var search = if tries == 0 {
      Search.moving_nobody(visit, steps_left)
    } else {
      Search.shuffled(visit, tries, steps_left)
    }

    share = search.steps_left
    is_booked = search.try_prices(edit board, visit, edit prices)
    steps_left -= share - search.steps_left
    if is_booked { return :booked }
    if not search.was_cut_short { return :impossible }

    tries += 1
  }

  if easy_days.book(edit board, visit) { :booked } else { :undecided }
}

// This is poor at finding a day, but the quickest way to show that there's none, since it never
// starts again.
pub fn book_in_one_try(edit board: Board, visit: VisitId, steps: Int) -> Verdict {
  var prices = all_prices(board, visit)
  var search = Search.moving_anyone(visit, steps)
  if search.try_prices(edit board, visit, edit prices) { return :booked }
  if search.was_cut_short { :undecided } else { :impossible }
}

fn all_prices(board: Board, visit: VisitId) -> List<Int> {
  List.filled_by(board.visits[visit].slots.size + 1, price => Int(price))
}

// Luby's sequence, 1, 1, 2, 1, 1, 2, 4 and so on, gives equal time to tries of every length.
fn luby(position: Int) -> Int {
  var power = 1
  while 2 * power - 1 < position { power *= 2 }
  if position == 2 * power - 1 { power } else { luby(position - power + 1) }
}

// One try. Each method that returns a Bool goes on to finish the whole schedule, and either returns
// true or leaves the board as it found it.
type Search {
  rng: random.Rng? = none,  // With none, ties are broken in the order that things are listed.
  may_move_others: Bool = true,
  steps_left: Int,
  moves_left: Int,
  touched: List<VisitId>,  // Only these can have vacancies.
  depth: Int = 0,
  was_cut_short: Bool = false,
}

// The first try is a long one, so that a day which simply fits isn't missed.
fn Search.moving_nobody(visit: VisitId, steps_left: Int) -> Search {
  Search {
    may_move_others: false,
    steps_left: steps_left.ceil_div(4),
    moves_left: 0,
    touched: [visit],
  }
}

// Each later try has its own order, and may displace one more duty than the last.
fn Search.shuffled(visit: VisitId, tries: Int, steps_left: Int) -> Search {
  Search {
    rng: random.stream(Int(visit), tries),
    steps_left: min(shortest_try * luby(tries), steps_left),
    moves_left: tries,
    touched: [visit],
  }
}

// Every move takes a step, so this runs out of steps before it runs out of moves.
fn Search.moving_anyone(visit: VisitId, steps: Int) -> Search {
  Search { steps_left: steps, moves_left: steps, touched: [visit] }
}

fn Search.must_stop(edit self) -> Bool {
  @steps_left -= 1
  if @steps_left >= 0 and @depth < max_depth { return false }
  @was_cut_short = true
  true
}

fn Search.can_afford(edit self, price: Int) -> Bool {
  if price > @moves_left { @was_cut_short = true }
  price <= @moves_left
}

fn Search.shuffle<T>(edit self, edit choices: [T]) {
  if edit @rng is some(rng) { rng.shuffle(edit choices) }
}
