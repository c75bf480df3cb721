// Chooses who stands in when an interviewer can't take their seat in an offered day. That's done
// once before any day has moved, and then again beside the final days.
import ./boards { Board, VisitId }
import ./bookings { Booking }
import ./offered_days { Ledger, OfferedDay }
import ./offers { Offers }
import ./sparing

// The offered days that stand-ins can mend, with the best of them, in order of arrival. These fit
// beside the offers that still work and each other, but take no account of new or rebooked days.
pub type FirstChoices = Map<VisitId, Booking>

pub fn choose_first(board: Board, offers: Offers) -> FirstChoices {
  var first_choices: FirstChoices = Map(), round = Round(board, offers)
  while round.next_day(board, offers) is some(offered) {
    people = offered.best_seating((seat, staff) => {
      round.ledger.leaves_free(board, staff, seat.when)
    }) else continue

    first_choices[offered.visit] = offered.with_seating(board, people)
    round.ledger.add(board, first_choices[offered.visit])
  }

  first_choices
}

// Gives each offer that didn't work its times, and the best people, as far as the new and rebooked
// days allow, and says whether any changed. A change lowers a day's rank, and only later days'
// ranks depend on it, so repeating this comes to an end. Each day's searches count down its steps.
pub fn improve_seatings(
  edit board: Board,
  offers: Offers,
  first_choices: FirstChoices,
  edit steps_left: SideTable<VisitId, Int>,
) -> Bool {
  var round = Round(board, offers), has_changed = false
  while round.next_day(board, offers) is some(offered) {
    visit = offered.visit
    if seat_the_idle(edit board, offered) { has_changed = true }
    if sparing.board_with_better_seating(board, offered, edit steps_left[visit]) is some(better) {
      board = better
      has_changed = true
    }

    round.count(board, visit, if_moved: first_choices.get(visit))
  }

  has_changed
}

// One walk through the offers that didn't work, in order of arrival. Each day's stand-ins are
// ranked by the ledger, which has the offers that worked and whichever days were added since.
type Round { ledger: Ledger, waiting: List<VisitId> }

fn Round.new(board: Board, offers: Offers) -> Round {
  waiting = offers.days.keys().filter(visit => not offers.working.has(visit)).reversed()
  var round = Round { ledger: Ledger.new(), waiting }
  for visit in offers.working { round.count(board, visit, if_moved: offers.days[visit]) }
  round
}

// Passes over any offer that has a fault which stand-ins can't mend.
fn Round.next_day(edit self, board: Board, offers: Offers) -> OfferedDay? {
  while @waiting.pop() is some(visit) {
    if OfferedDay.new(board, visit, offers.days[visit], @ledger) is some(day) { return day }
  }

  none
}

// Adds a day to the ledger as the board has it, unless it has lost its offered times there.
fn Round.count(edit self, board: Board, visit: VisitId, if_moved: read Booking?) {
  if board.has_offered_times(visit) {
    @ledger.add(board, board.booking(visit) else panic("it has times"))
  } else if if_moved is some(day) {
    @ledger.add(board, day)
  }
}

// Gives a day the best people who are idle, if that's better than what it has. This takes no steps,
// so it holds at any effort.
fn seat_the_idle(edit board: Board, offered: OfferedDay) -> Bool {
  people = offered.best_seating((seat, staff) => {
    board.can_take(staff, seat.when, beside: other => other != offered.visit)
  }) else return false

  if offered.seating_on(board) is some(now) and offered.rank(now) <= offered.rank(people) {
    return false
  }

  if not board.put(offered.visit, offered.with_seating(board, people)) { panic("they're idle") }
  true
}
