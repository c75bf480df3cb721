// The request's unconfirmed bookings. People may have been told of these, so a run changes them as
// little as it can.
import ./boards { Board, VisitId }
import ./bookings { Booking, Bookings }

pub type Offers {
  pub readonly days: Map<VisitId, Booking>,  // These are in order of arrival.
  pub readonly working: Set<VisitId>,        // These visits' offers still work as they are.
}

// The board has to have the old scheduler's days, since it keeps just the offers that still work.
pub fn Offers.new(board: Board, requested: Bookings) -> Offers {
  var offers = Offers { days: Map(), working: Set() }
  for visit in board.visit_ids() {
    day = requested.get(board.visits[visit].name) else continue
    offers.days[visit] = day
    if board.booking(visit) == day { offers.working.add(visit) }
  }

  offers
}

// Puts back each offer that fits the board exactly as it was made, and says whether any changed.
pub fn Offers.reinstate_those_that_fit(self, edit board: Board) -> Bool {
  var has_changed = false
  for visit, day in @days {
    if board.booking(visit) != day and board.put(visit, day) { has_changed = true }
  }

  has_changed
}
