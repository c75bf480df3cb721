// Shows by counting that a skill is used up, which a search could only do by trying every way of
// sharing it out.
import ./boards { Board, DayId, Duty, SlotId, StaffId, VisitId }

// Every seat in a day needs a different interviewer.
pub fn has_too_few_qualified(board: Board, visit: VisitId) -> Bool {
  staffed = board.visits[visit].slots.filter(slot => board.slots[slot].seats > 0)
  people = Set.of(staffed.flat_map(slot => board.skill_of(slot).qualified))
  people.size < staffed.sum(slot => i128(board.slots[slot].seats))
}

// Forgets that days are back to back, and asks only whether duties could be passed from one
// interviewer to another until someone has room. If not even that frees a place, no schedule can.
// This is the search for an augmenting path in a flow from interviews, through an interviewer's
// day, to their week.
pub fn is_used_up(board: Board, visit: VisitId) -> Bool {
  board.visits[visit].slots.any(
    slot => board.vacancies(slot) > 0 and not can_find_room(board, slot)
  )
}

fn can_find_room(board: Board, needy: SlotId) -> Bool {
  var reached = Set.of([needy]), waiting: List<SlotId> = [needy]
  while waiting.pop() is some(slot) {
    for window in board.visits[board.slots[slot].visit].windows {
      for staff in board.skill_of(slot).qualified {
        if not board.has_time_for(staff, slot, window) { continue }
        rivals = rivals_if_full(board, staff, slot, window.day) else return true
        for rival in rivals {
          if reached.add(rival.slot) { waiting.push(rival.slot) }
        }
      }
    }
  }

  false
}

// Returns the duties of which one has to go before an interviewer can add this interview to their
// day, or none if they may have room already.
fn rivals_if_full(board: Board, staff: StaffId, slot: SlotId, day: DayId) -> List<Duty>? {
  week = board.week_of(staff, day)
  skill = board.slots[slot].skill
  alike = week.duties.filter(duty => duty.when.day == day and board.slots[duty.slot].skill == skill)
  most = board.staff[staff].free[day].sum(span => span.minutes() / board.skills[skill].minutes)
  if alike.size == most { alike } else if week.room() == 0 { week.duties } else { none }
}
