// Explains why a candidate has no booking.
import json { Json }
import ./availability { Misfit }
import ./boards { Board, DayId, SlotId, StaffId, VisitId }
import ./capacity
import ./search { Verdict }
import ./times { Span }

pub data Shortage {
  candidate: Text,
  reason: Reason,
  scarce_skills: List<ScarceSkill>,
  is_certain: Bool,       // No day fits, and each of those skills is to blame.
  may_fit: Bool = false,  // The search didn't even show that no day fits.
}

pub Shortage is Json { skip may_fit }

pub type Reason =
  | availability_too_short
  | no_allowed_start
  | no_room_for_breaks
  | too_few_qualified
  | no_panel_free

pub data ScarceSkill { skill: Text, interviewers: Map<Text, Obstacle> }

// What keeps a qualified interviewer from the candidate, in the schedule as it stands.
pub table Obstacle     | description: Str {
  not_free             | "not free when the candidate is"
  confirmed_interviews | "in confirmed interviews"
  weekly_limit         | "at the weekly limit"
  other_candidates     | "with other candidates"
  rest_of_day          | "free, but not enough to make up the whole day"
}

// Asks what would happen if an interview needed no interviewers, for each in turn, starting with
// the most common skill. If the candidate still couldn't be booked, that skill isn't to blame, and
// it stays waived. The skills that are left can't be staffed together, even by moving other
// bookings. One is only known to be to blame if waiving it does give a day.
pub fn explain(edit board: Board, visit: VisitId, verdict: Verdict, steps: Int) -> Shortage {
  require verdict is not :booked

  candidate = board.visits[visit].name
  fit = board.availability_of(visit).fit
  if fit is :ruled_out(misfit) {
    return Shortage { candidate, reason: reason_for(misfit), scarce_skills: [], is_certain: true }
  }

  start = board.mark()
  var scarce = board.visits[visit].slots.sorted_by(slot => board.skill_of(slot).qualified.size)
  var is_blocked = verdict is :impossible, to_blame = List<SlotId>()
  for slot in scarce.reversed() {
    if scarce.size == 1 { break }
    mark = board.mark()
    board.waive(slot)
    var without = search.book(edit board, visit, steps)
    if without is :undecided and is_blocked {
      without = search.book_in_one_try(edit board, visit, steps.ceil_div(4))
    }

    if without is :booked { to_blame.push(slot) }
    if without is :booked or (without is :undecided and is_blocked) {
      board.undo_to(mark)
    } else {
      scarce.retain(each => each != slot)
      is_blocked = without is :impossible
    }
  }

  // With no interviewers to find, a candidate has a day if one fits their availability.
  is_each_to_blame = fit is :fits and (scarce.size == 1 or scarce.all(slot => to_blame.has(slot)))
  reason: Reason = if capacity.has_too_few_qualified(board, visit) {
    :too_few_qualified
  } else {
    :no_panel_free
  }

  board.undo_to(start)
  Shortage {
    candidate,
    reason,
    scarce_skills: scarce.map(slot => scarce_skill(board, slot)),
    is_certain: is_blocked and is_each_to_blame,
    may_fit: not is_blocked,
  }
}

table reason_for(misfit: Misfit) -> Reason {
  :too_short          => :availability_too_short
  :no_allowed_start   => :no_allowed_start
  :no_time_for_pauses => :no_room_for_breaks
}

fn scarce_skill(board: Board, slot: SlotId) -> ScarceSkill {
  skill = board.skill_of(slot)
  interviewers =
    Map.of(skill.qualified, staff => (board.staff[staff].name, obstacle(board, staff, slot)))
  ScarceSkill { skill: skill.name, interviewers }
}

fn obstacle(board: Board, staff: StaffId, slot: SlotId) -> Obstacle {
  minutes = board.skill_of(slot).minutes
  var windows = copy board.availability_of(board.slots[slot].visit).long_periods
  calendar = board.staff[staff].free_in_calendar
  windows.retain(window => times.has_gap(calendar[window.day], window.time, minutes))
  if windows.is_empty() { return :not_free }

  windows.retain(window => board.has_time_for(staff, slot, window))
  if windows.is_empty() { return :confirmed_interviews }

  windows.retain(window => board.week_of(staff, window.day).room() > 0)
  if windows.is_empty() { return :weekly_limit }

  windows.retain(
    window => times.has_gap(idle_spans(board, staff, window.day), window.time, minutes)
  )
  if windows.is_empty() { :other_candidates } else { :rest_of_day }
}

fn idle_spans(board: Board, staff: StaffId, day: DayId) -> List<Span> {
  var spans = copy board.staff[staff].free[day]
  for duty in board.week_of(staff, day).duties {
    if duty.when.day == day { spans = spans.flat_map(span => span.without(duty.when.time)) }
  }

  spans
}
