// Explains why a candidate has no booking.
import json { Json }
import ./boards { Board, SlotId, StaffId, VisitId, When }
import ./capacity
import ./search { Verdict }
import ./times { Span }

pub data Shortage {
  candidate: Text,
  reason: Reason,
  scarce_skills: List<ScarceSkill>,
  is_certain: Bool,       // No day fits, and each of those skills is to blame.
  may_fit: Bool = false,  // The search didn't even show that no day fits.
}

pub Shortage is Json { skip may_fit }

pub type Reason =
  | availability_too_short
  | no_allowed_start
  | no_room_for_breaks
  | too_few_qualified
  | no_panel_free

pub data ScarceSkill { skill: Text, interviewers: Map<Text, Obstacle> }

// What keeps a qualified interviewer from the candidate, in the schedule as it stands.
pub table Obstacle     | description: Str {
  not_free             | "not free when the candidate is"
  confirmed_interviews | "in confirmed interviews"
  weekly_limit         | "at the weekly limit"
  other_candidates     | "with other candidates"
  rest_of_day          | "free, but not enough to make up the whole day"
}

// Asks what would happen if an interview needed no interviewers, for each in turn, starting with
// the most common skill. If the candidate still couldn't be booked, that skill isn't to blame, and
// it stays waived. The skills that are left can't be staffed together, even by moving other
// bookings. One is only known to be to blame if waiving it does give a day.
pub fn explain(edit board: Board, visit: VisitId, verdict: Verdict, steps: Int) -> Shortage {
  require verdict is not :booked

  candidate = board.visits[visit].name
  if board.has_no_room(visit) {
    return Shortage {
      candidate,
      reason: why_no_room(board, visit),
      scarce_skills: [],
      is_certain: true,
    }
  }

  start = board.mark()
  var scarce = board.visits[visit].slots.sorted_by(slot => board.skill_of(slot).qualified.size)
  var is_blocked = verdict is :impossible, to_blame = List<SlotId>()
  for slot in scarce.reversed() {
    if scarce.size == 1 { break }
    mark = board.mark()
    board.waive(slot)
    var without = search.book(edit board, visit, steps)
    if without is :undecided and is_blocked {
      without = search.book_in_one_try(edit board, visit, steps.ceil_div(4))
    }

    if without is :booked { to_blame.push(slot) }
    if without is :booked or (without is :undecided and is_blocked) {
      board.undo_to(mark)
    } else {
      scarce.retain(each => each != slot)
      is_blocked = without is :impossible
    }
  }

  // With no interviewers to find, a candidate has a day if they have room for one.
  is_each_to_blame = not board.visits[visit].is_room_in_doubt
    and (scarce.size == 1 or scarce.all(slot => to_blame.has(slot)))
  reason: Reason = if capacity.has_too_few_qualified(board, visit) {
    :too_few_qualified
  } else {
    :no_panel_free
  }

  board.undo_to(start)
  Shortage {
    candidate,
    reason,
    scarce_skills: scarce.map(slot => scarce_skill(board, slot)),
    is_certain: is_blocked and is_each_to_blame,
    may_fit: not is_blocked,
  }
}

fn why_no_room(board: Board, visit: VisitId) -> Reason {
  if board.visits[visit].long_periods.is_empty() {
    :availability_too_short
  } else if board.has_allowed_start(visit) or board.visits[visit].has_odd_times_without_pauses {
    :no_room_for_breaks
  } else {
    :no_allowed_start
  }
}

fn scarce_skill(board: Board, slot: SlotId) -> ScarceSkill {
  skill = board.skill_of(slot)
  interviewers =
    Map.of(skill.qualified, staff => (board.staff[staff].name, obstacle(board, staff, slot)))
  ScarceSkill { skill: skill.name, interviewers }
}

fn obstacle(board: Board, staff: StaffId, slot: SlotId) -> Obstacle {
  minutes = board.skill_of(slot).minutes
  var windows = copy board.visits[board.slots[slot].visit].long_periods
  calendar = board.staff[staff].free_in_calendar
  windows.retain(window => has_room(calendar[window.day], window, minutes))
  if windows.is_empty() { return :not_free }

  windows.retain(window => board.has_time_for(staff, slot, window))
  if windows.is_empty() { return :confirmed_interviews }

  windows.retain(window => board.week_of(staff, window.day).room() > 0)
  if windows.is_empty() { return :weekly_limit }

  windows.retain(window => has_gap(board, staff, window, minutes))
  if windows.is_empty() { :other_candidates } else { :rest_of_day }
}

fn has_gap(board: Board, staff: StaffId, window: When, minutes: Int) -> Bool {
  var gaps = copy board.staff[staff].free[window.day]
  for duty in board.week_of(staff, window.day).duties {
    if duty.when.day == window.day { gaps = gaps.flat_map(gap => gap.without(duty.when.time)) }
  }

  has_room(gaps, window, minutes)
}

fn has_room(gaps: [Span], window: When, minutes: Int) -> Bool {
  gaps.any(gap => gap.shared_minutes(window.time) >= minutes)
}
