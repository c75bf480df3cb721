// Has the days that a run adds or books again give way to those with stand-ins.
//
// Everyone whom the old scheduler books has to stay booked, and that comes before any stand-in. So
// the work is done on a copy of the board, which is only kept if they all have a day on it.
import ./boards { Board, VisitId }
import ./search
import ./stand_ins { StandIns }

// Gives each day with stand-ins its times, in order of arrival, if the others can make way. It
// tries them all at once, since one may need the interviewers that another was booked again with.
// If that fails, it tries each half in turn.
pub fn place(edit board: Board, chosen: StandIns, steps: Int) {
  var placed = StandIns { working: chosen.working, days: Map() }
  var groups: List<List<VisitId>> = [chosen.days.keys()]
  while groups.pop() is some(group) and not group.is_empty() {
    var wanted = copy placed
    for visit in group { wanted.days[visit] = chosen.days[visit] }
    if rearranged(board, placed, wanted, steps) is some(next) {
      (board, placed) = (next, wanted)
    } else if group.size > 1 {
      groups.push(group[group.size / 2..])
      groups.push(group[..group.size / 2])
    }
  }
}

// Returns a board on which all the wanted days have their times, and nobody has lost a booking.
fn rearranged(board: Board, placed: StandIns, wanted: StandIns, steps: Int) -> Board? {
  var next = copy board
  movable = board.visit_ids().filter(visit => not wanted.working.has(visit))
  for visit in movable { next.clear(visit) }
  for visit, day in wanted.days {
    if not next.put(visit, day) { panic("days with stand-ins fit together") }
  }

  // One that was placed earlier may have needed other interviewers, and keeps them if it can.
  for visit, _ in placed.days {
    _ = next.put(visit, board.booking(visit) else panic("it was placed"))
  }

  var displaced = List<VisitId>()
  for visit in movable {
    if wanted.days.has(visit) { continue }
    if board.booking(visit) is some(day) and not next.put(visit, day) { displaced.push(visit) }
  }

  for visit in displaced {
    if not book_around(edit next, wanted, visit, steps) { return none }
  }

  next
}

// Tries to book one more candidate without touching the bookings that still work, or the times of
// the days with stand-ins. It only changes those days' interviewers if it has to.
fn book_around(edit board: Board, kept: StandIns, visit: VisitId, steps: Int) -> Bool {
  for with_panels in [true, false] {
    for each in kept.working { board.hold(each, with_panels: true) }
    for each, _ in kept.days { board.hold(each, with_panels) }
    verdict = search.book(edit board, visit, steps)
    board.commit()
    board.release()
    if verdict is :booked { return true }
  }

  false
}
