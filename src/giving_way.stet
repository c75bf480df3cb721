// Has the days that a run adds or books again give way to those with stand-ins.
//
// Everyone whom the old scheduler books has to stay booked, and that comes before any stand-in. So
// the work is done on a copy of the board, which is only kept if they all have a day on it.
import ./boards { Board, Held, VisitId }
import ./search { Verdict }
import ./stand_ins { StandIns }

// Gives each day with stand-ins its times, in order of arrival, if the others can make way. It
// tries them all at once, since one may need the interviewers that another was booked again with.
// If that fails, it tries each half in turn.
pub fn place(edit board: Board, chosen: StandIns, steps: Int) {
  var placed = StandIns { working: chosen.working, days: Map() }
  var groups: List<List<VisitId>> = [chosen.days.keys()]
  while groups.pop() is some(group) and not group.is_empty() {
    var wanted = copy placed
    for visit in group { wanted.days[visit] = chosen.days[visit] }
    if rearranged(board, placed, wanted, steps) is some(next) {
      (board, placed) = (next, wanted)
    } else if group.size > 1 {
      groups.push(group[group.size / 2..])
      groups.push(group[..group.size / 2])
    }
  }
}

// Returns a board on which all the wanted days have their times, and nobody has lost a booking.
fn rearranged(board: Board, placed: StandIns, wanted: StandIns, steps: Int) -> Board? {
  var next = copy board
  movable = board.visit_ids().filter(visit => not wanted.working.has(visit))
  for visit in movable { next.clear(visit) }
  for visit, day in wanted.days {
    if not next.put(visit, day) { panic("days with stand-ins fit together") }
  }

  // One that was placed earlier may have needed other interviewers, and keeps them if it can.
  for visit, _ in placed.days {
    _ = next.put(visit, board.booking(visit) else panic("it was placed"))
  }

  var displaced = List<VisitId>()
  for visit in movable {
    if wanted.days.has(visit) { continue }
    if board.booking(visit) is some(day) and not next.put(visit, day) { displaced.push(visit) }
  }

  for visit in displaced {
    if not book_keeping_times(edit next, wanted, visit, steps) { return none }
  }

  next
}

// Books one more candidate if it can. It only disturbs a day with stand-ins if it finds no other
// way.
pub fn book(edit board: Board, chosen: StandIns, visit: VisitId, steps: Int) -> Verdict {
  var kept = copy chosen
  kept.days.retain((each, _) => board.has_offered_times(each))

  // The search that may move anyone comes first, so that a candidate who doesn't fit takes just
  // one.
  fallback: Board? = if kept.days.is_empty() { none } else { copy board }
  verdict = search.book(edit board, visit, steps)
  if verdict is not :booked { return verdict }

  board.commit()
  var before = take fallback else return :booked
  is_disturbed = kept.days.any((each, _) => board.booking(each) != before.booking(each))
  if is_disturbed and book_keeping_times(edit before, kept, visit, steps) { board = before }
  :booked
}

// Tries to book one more candidate without touching the bookings that still work, or the times of
// the days with stand-ins. It only changes those days' interviewers if it has to.
fn book_keeping_times(edit board: Board, kept: StandIns, visit: VisitId, steps: Int) -> Bool {
  (working, with_stand_ins) = (kept.working.keys(), kept.days.keys())
  strictest_first = [
    Held { whole_days: working + with_stand_ins },
    Held { whole_days: working, just_times: with_stand_ins },
  ]

  for held in strictest_first {
    var steps_left = steps
    if search.book_around(edit board, held, visit, edit steps_left) { return true }
  }

  false
}
