// Has the days that a run adds or books again give way to those with stand-ins.
//
// Everyone whom the old scheduler books has to stay booked, and that comes before any stand-in. So
// the work is done on a copy of the board, which is only kept if they all have a day on it.
import ./boards { Board, Held, VisitId }
import ./offers { Offers }
import ./search { Verdict }
import ./stand_ins { FirstChoices }

// Puts each first choice on the board at its times, in order of arrival, if the others can make
// way. It tries them all at once, since one may need the interviewers that another was booked again
// with. If that fails, it tries each half in turn.
pub fn make_way_for(edit board: Board, offers: Offers, first_choices: FirstChoices, steps: Int) {
  var placed = List<VisitId>(), groups: List<List<VisitId>> = [first_choices.keys()]
  while groups.pop() is some(group) and not group.is_empty() {
    if board_with_group(board, offers, first_choices, placed, group, steps) is some(next) {
      board = next
      placed.extend(group)
    } else if group.size > 1 {
      groups.push(group[group.size / 2..])
      groups.push(group[..group.size / 2])
    }
  }
}

// Returns a board on which a group of first choices have their times, as well as those that were
// placed before, and nobody has lost a booking.
fn board_with_group(
  board: Board,
  offers: Offers,
  first_choices: FirstChoices,
  placed: [VisitId],
  group: [VisitId],
  steps: Int,
) -> Board? {
  var next = copy board
  wanted = Set.of(placed + group)
  movable = board.visit_ids().filter(visit => not offers.working.has(visit))
  for visit in movable { next.clear(visit) }
  for visit in wanted {
    if not next.put(visit, first_choices[visit]) { panic("first choices fit together") }
  }

  // One that was placed earlier may have needed other interviewers, and keeps them if it can.
  for visit in placed {
    _ = next.put(visit, board.booking(visit) else panic("it was placed"))
  }

  var displaced = List<VisitId>()
  for visit in movable {
    if wanted.has(visit) { continue }
    if board.booking(visit) is some(day) and not next.put(visit, day) { displaced.push(visit) }
  }

  for visit in displaced {
    if not book_keeping_times(edit next, offers, wanted.keys(), visit, steps) { return none }
  }

  next
}

// Books one more candidate if it can. It only disturbs a day with stand-ins if it finds no other
// way.
pub fn book_one_more(
  edit board: Board,
  offers: Offers,
  first_choices: FirstChoices,
  visit: VisitId,
  steps: Int,
) -> Verdict {
  kept = first_choices.keys().filter(each => board.has_offered_times(each))

  // The search that may move anyone comes first, so that a candidate who doesn't fit takes just
  // one.
  fallback: Board? = if kept.is_empty() { none } else { copy board }
  verdict = search.book(edit board, visit, steps)
  if verdict is not :booked { return verdict }

  board.commit()
  var before = take fallback else return :booked
  is_disturbed = kept.any(each => board.booking(each) != before.booking(each))
  if is_disturbed and book_keeping_times(edit before, offers, kept, visit, steps) { board = before }
  :booked
}

// Tries to book a candidate without touching the offers that still work, or the times of these
// days with stand-ins. It only changes those days' interviewers if it has to.
fn book_keeping_times(
  edit board: Board,
  offers: Offers,
  with_stand_ins: [VisitId],
  visit: VisitId,
  steps: Int,
) -> Bool {
  working = offers.working.keys()
  strictest_first = [
    Held { whole_days: working + with_stand_ins },
    Held { whole_days: working, just_times: with_stand_ins },
  ]

  for held in strictest_first {
    var steps_left = steps
    if search.book_around(edit board, held, visit, edit steps_left) { return true }
  }

  false
}
