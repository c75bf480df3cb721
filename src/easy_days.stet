// Finds a day that moves nobody, in the old scheduler's order. That's one timetable for each start,
// and one matching for its seats, so unlike the search it needs no limit on its steps.
import ./boards { Board, SlotId, StaffId, Timetable, VisitId, When }
import ./seating

// Says whether it found one. The caller then commits that or undoes it.
pub fn book(edit board: Board, visit: VisitId) -> Bool {
  availability = board.visits[visit].availability
  if availability.odd_times() is some(own) and adopt(edit board, own) { return true }

  slots = board.visits[visit].slots.sorted_by(slot => board.skill_of(slot).stage)
  lengths = slots.map(slot => Int(board.skill_of(slot).minutes))
  for window in availability.windows {
    for start in availability.allowed_starts(window) {
      spans = board.pauses.times_from(start, lengths, close: window.time.end) else continue
      timetable =
        List.filled_by(slots.size, at => (slots[at], When { day: window.day, time: spans[at] }))
      if adopt(edit board, timetable) { return true }
    }
  }

  false
}

// Gives a visit these times, if idle interviewers can fill every seat.
fn adopt(edit board: Board, timetable: Timetable) -> Bool {
  var seats = List<SlotId>(), choices = List<List<StaffId>>()
  for (slot, when) in timetable.sorted_by(((slot, _)) => board.skill_of(slot).qualified.size) {
    idle = idle_for(board, slot, when)
    if idle.size < board.slots[slot].seats { return false }
    seats.grow_by(board.slots[slot].seats, slot)
    choices.grow_by(board.slots[slot].seats, idle)
  }

  people = seating.fill(choices) else return false
  for (slot, when) in timetable { board.set_time(slot, when) }
  for at, slot in seats { board.seat(slot, people[at]) }
  true
}

// Those with the most room left in their week come first.
fn idle_for(board: Board, slot: SlotId, when: When) -> List<StaffId> {
  board.skill_of(slot).qualified
    .filter(staff => board.price(staff, board.slots[slot].visit, when) == 0)
    .sorted_by(staff => -board.week_of(staff, when.day).room())
}
