// Chooses who stands in when an interviewer can't take their seat in an unconfirmed booking.
import ./boards { Board, VisitId }
import ./bookings { Booking, Bookings }
import ./offered_days { Ledger, OfferedDay }
import ./schedules
import ./sparing

pub data StandIns {
  working: Set<VisitId>,        // These visits' bookings still work as they are.
  days: Map<VisitId, Booking>,  // These fit beside those and each other, in order of arrival.
}

// The board has to have the old scheduler's days. Those that it added or booked again don't count.
pub fn choose(board: Board, requested: Bookings) -> StandIns {
  var chosen = StandIns { working: Set(), days: Map() }, ledger = Ledger.new()
  for visit in board.visit_ids() {
    if requested.get(board.visits[visit].name) is some(day) and board.booking(visit) == day {
      chosen.working.add(visit)
      ledger.add(board, day)
    }
  }

  for visit in board.visit_ids() {
    if chosen.working.has(visit) { continue }
    original = requested.get(board.visits[visit].name) else continue
    offered = OfferedDay.new(board, visit, original, ledger) else continue
    people =
      offered.best_seating((seat, staff) => ledger.can_take(board, staff, seat.when)) else continue
    chosen.days[visit] = offered.with_seating(board, people)
    ledger.add(board, chosen.days[visit])
  }

  chosen
}

// Brings each booking that didn't work as close to the request as the new and rebooked days allow,
// and says whether any changed. A change lowers a day's rank, and only later days' ranks depend on
// it, so repeating this comes to an end. Each day's searches count down its steps.
pub fn restore(
  edit board: Board,
  requested: Bookings,
  chosen: StandIns,
  edit steps_left: SideTable<VisitId, Int>,
) -> Bool {
  var ledger = Ledger.new(), fixed = at_offered_times(board, requested), has_changed = false
  for visit in chosen.working {
    original = requested[board.visits[visit].name]
    ledger.add(board, day_at_times_of(original, board, visit) else original)
  }

  for visit in board.visit_ids() {
    if chosen.working.has(visit) { continue }
    original = requested.get(board.visits[visit].name) else continue
    offered = OfferedDay.new(board, visit, original, ledger) else continue
    if seat_the_idle(edit board, offered) {
      _ = fixed.add(visit)
      has_changed = true
    }

    if sparing.improved(board, offered, fixed, edit steps_left[visit]) is some(next) {
      board = next
      fixed = at_offered_times(board, requested)
      has_changed = true
    }

    if day_at_times_of(original, board, visit) is some(day) {
      ledger.add(board, day)
    } else if chosen.days.get(visit) is some(first_choice) {
      ledger.add(board, first_choice)
    }
  }

  has_changed
}

fn at_offered_times(board: Board, requested: Bookings) -> Set<VisitId> {
  Set.of(board.visit_ids().filter(visit => {
    requested.get(board.visits[visit].name) is some(original)
      and day_at_times_of(original, board, visit) is not none
  }))
}

fn day_at_times_of(original: Booking, board: Board, visit: VisitId) -> Booking? {
  day = try board.booking(visit)
  if schedules.keeps_times(original, day) { day } else { none }
}

// Gives a day the best people who are idle, if that's better than what it has. This takes no steps,
// so it holds at any effort.
fn seat_the_idle(edit board: Board, offered: OfferedDay) -> Bool {
  people = offered.best_seating((seat, staff) => {
    board.can_take(staff, seat.when, beside: other => other != offered.visit)
  }) else return false

  if offered.seating_on(board) is some(now) and offered.rank(now) <= offered.rank(people) {
    return false
  }

  if not board.put(offered.visit, offered.with_seating(board, people)) { panic("they're idle") }
  true
}
