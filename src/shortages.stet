// Explains why a candidate has no booking.
import json { Json }
import ./availability { Misfit }
import ./blame { Certainty }
import ./boards { Board, DayId, SlotId, StaffId, VisitId }
import ./capacity
import ./search { Verdict }
import ./times { Span }

pub data Shortage {
  candidate: Text,
  reason: Reason,
  scarce_skills: List<ScarceSkill>,
  certainty: Certainty,
}

pub Shortage is Json { certainty as "is_certain" }

pub type Reason =
  | availability_too_short
  | no_allowed_start
  | no_room_for_breaks
  | too_few_qualified
  | no_panel_free

pub data ScarceSkill { skill: Text, interviewers: Map<Text, Obstacle> }

// What keeps a qualified interviewer from the candidate, in the schedule as it stands.
pub table Obstacle     | description: Str {
  not_free             | "not free when the candidate is"
  confirmed_interviews | "in confirmed interviews"
  weekly_limit         | "at the weekly limit"
  other_candidates     | "with other candidates"
  rest_of_day          | "free, but not enough to make up the whole day"
}

// The verdict is the search's. This leaves the board as it found it.
pub fn explain(edit board: Board, visit: VisitId, verdict: Verdict, steps: Int) -> Shortage {
  require verdict is not :booked

  candidate = board.visits[visit].name
  if board.availability_of(visit).fit is :ruled_out(misfit) {
    return Shortage {
      candidate,
      reason: reason_for(misfit),
      scarce_skills: [],
      certainty: :certain,
    }
  }

  blamed = blame.find(edit board, visit, verdict, steps)
  are_too_few = capacity.has_too_few_qualified(board, blamed.slots)
  Shortage {
    candidate,
    reason: if are_too_few { :too_few_qualified } else { :no_panel_free },
    scarce_skills: blamed.slots.map(slot => scarce_skill(board, slot)),
    certainty: blamed.certainty,
  }
}

table reason_for(misfit: Misfit) -> Reason {
  :too_short          => :availability_too_short
  :no_allowed_start   => :no_allowed_start
  :no_time_for_pauses => :no_room_for_breaks
}

fn scarce_skill(board: Board, slot: SlotId) -> ScarceSkill {
  skill = board.skill_of(slot)
  interviewers =
    Map.of(skill.qualified, staff => (board.staff[staff].name, obstacle(board, staff, slot)))
  ScarceSkill { skill: skill.name, interviewers }
}

fn obstacle(board: Board, staff: StaffId, slot: SlotId) -> Obstacle {
  minutes = board.skill_of(slot).minutes
  var windows = copy board.availability_of(board.slots[slot].visit).long_periods
  calendar = board.staff[staff].free_in_calendar
  windows.retain(window => times.has_gap(calendar[window.day], window.time, minutes))
  if windows.is_empty() { return :not_free }

  windows.retain(window => board.has_time_for(staff, slot, window))
  if windows.is_empty() { return :confirmed_interviews }

  windows.retain(window => board.week_of(staff, window.day).room() > 0)
  if windows.is_empty() { return :weekly_limit }

  windows.retain(
    window => times.has_gap(idle_spans(board, staff, window.day), window.time, minutes)
  )
  if windows.is_empty() { :other_candidates } else { :rest_of_day }
}

fn idle_spans(board: Board, staff: StaffId, day: DayId) -> List<Span> {
  var spans = copy board.staff[staff].free[day]
  for duty in board.week_of(staff, day).duties {
    if duty.when.day == day { spans = spans.flat_map(span => span.without(duty.when.time)) }
  }

  spans
}
