// Chooses who stands in when an interviewer can't take their seat in an unconfirmed booking.
import ./boards { Board, VisitId }
import ./bookings { Booking, Bookings }
import ./offered_days { Ledger, OfferedDay }
import ./sparing

pub data StandIns {
  working: Set<VisitId>,        // These visits' bookings still work as they are.
  days: Map<VisitId, Booking>,  // These fit beside those and each other, in order of arrival.
}

// The board has to have the old scheduler's days. Those that it added or booked again don't count.
pub fn choose(board: Board, requested: Bookings) -> StandIns {
  var chosen = StandIns { working: Set(), days: Map() }, ledger = Ledger.new()
  for visit in board.visit_ids() {
    if requested.get(board.visits[visit].name) is some(day) and board.booking(visit) == day {
      chosen.working.add(visit)
      ledger.add(board, day)
    }
  }

  for visit in board.visit_ids() {
    if chosen.working.has(visit) { continue }
    original = requested.get(board.visits[visit].name) else continue
    offered = OfferedDay.new(board, visit, original, ledger) else continue
    people = offered.best_seating((seat, staff) => ledger.leaves_free(board, staff, seat.when))
      else continue
    chosen.days[visit] = offered.with_seating(board, people)
    ledger.add(board, chosen.days[visit])
  }

  chosen
}

// Brings each booking that didn't work as close to the request as the new and rebooked days allow,
// and says whether any changed. A change lowers a day's rank, and only later days' ranks depend on
// it, so repeating this comes to an end. Each day's searches count down its steps.
pub fn restore(
  edit board: Board,
  requested: Bookings,
  chosen: StandIns,
  edit steps_left: SideTable<VisitId, Int>,
) -> Bool {
  var ledger = Ledger.new(), has_changed = false
  for visit in chosen.working {
    original = requested[board.visits[visit].name]
    ledger.add(board, day_at_offered_times(board, visit) else original)
  }

  for visit in board.visit_ids() {
    if chosen.working.has(visit) { continue }
    original = requested.get(board.visits[visit].name) else continue
    offered = OfferedDay.new(board, visit, original, ledger) else continue
    if seat_the_idle(edit board, offered) { has_changed = true }

    if sparing.improved(board, offered, edit steps_left[visit]) is some(next) {
      board = next
      has_changed = true
    }

    if day_at_offered_times(board, visit) is some(day) {
      ledger.add(board, day)
    } else if chosen.days.get(visit) is some(first_choice) {
      ledger.add(board, first_choice)
    }
  }

  has_changed
}

fn day_at_offered_times(board: Board, visit: VisitId) -> Booking? {
  if board.has_offered_times(visit) { board.booking(visit) } else { none }
}

// Gives a day the best people who are idle, if that's better than what it has. This takes no steps,
// so it holds at any effort.
fn seat_the_idle(edit board: Board, offered: OfferedDay) -> Bool {
  people = offered.best_seating((seat, staff) => {
    board.can_take(staff, seat.when, beside: other => other != offered.visit)
  }) else return false

  if offered.seating_on(board) is some(now) and offered.rank(now) <= offered.rank(people) {
    return false
  }

  if not board.put(offered.visit, offered.with_seating(board, people)) { panic("they're idle") }
  true
}
