// The search's working copy of the unconfirmed bookings. This file has what's on a board and what
// can be asked of it, and its parts build it, change it, and convert bookings to and from it.
//
// Confirmed bookings aren't on the board, so nothing here can move one. They only show as less free
// time and less room in a week.
part board_bookings, board_changes, board_setup

import ./availability { Availability }
import ./bookings { Booking, Session }
import ./pauses { Pauses }
import ./requests { Candidate, Request, Stage }
import ./schedules { Schedule }
import ./times { Date, Length, Span }

pub type DayId = index of Board.days
pub type StaffId = index of Board.staff
pub type SkillId = index of Board.skills
pub type VisitId = index of Board.visits
pub type SlotId = index of Board.slots

pub data Day { date: Date, week: Size }
pub data Skill { name: Text, minutes: Length, stage: Stage, qualified: List<StaffId> }
pub data When { day: DayId, time: Span }

pub fn When.overlaps(self, other: When) -> Bool { @day == other.day and @time.overlaps(other.time) }

// An interviewer.
pub data Staff {
  name: Text,
  free_in_calendar: SideTable<DayId, List<Span>>,
  free: SideTable<DayId, List<Span>>,  // This is what their confirmed interviews leave of that.
  weeks: List<Week>,
}

pub data Week { limit: Int, duties: List<Duty> = [] }

// Returns how many more interviews the weekly limit allows. "Room" has no other meaning here.
pub fn Week.room(self) -> Int { @limit - @duties.size }

// A place on a panel. It's pinned if the search has just chosen it, and so mustn't displace it.
pub data Duty { visit: VisitId, slot: SlotId, when: When, is_pinned: Bool }

// A candidate's day, and one interview in it. If a visit is pinned, its times mustn't change.
pub data Visit {
  name: Text,
  slots: List<SlotId> = [],
  availability: Frozen<Availability>,  // This never changes, so copies of the board share it.
  is_pinned: Bool = false,
}

pub type Timetable = List<(SlotId, When)>

pub data Slot {
  visit: VisitId,
  skill: SkillId,
  seats: Int,
  when: When? = none,
  panel: List<StaffId> = [],
}

pub type Board {
  pub readonly start_every: Length,
  pub readonly pauses: Pauses,
  pub readonly days: List<Day> = [],
  pub readonly staff: List<Staff> = [],
  pub readonly skills: List<Skill> = [],
  pub readonly visits: List<Visit> = [],  // These are in order of arrival.
  pub readonly slots: List<Slot> = [],
  day_ids: Map<Date, DayId> = Map(),
  staff_ids: Map<Text, StaffId> = Map(),
  trail: List<Undo> = [],
}

pub fn Board.day_id(self, date: Date) -> DayId? { @day_ids.get(date) }
pub fn Board.staff_id(self, name: Str) -> StaffId? { @staff_ids.get(name) }
pub fn Board.skill_of(self, slot: SlotId) -> read Skill { @skills[@slots[slot].skill] }

pub fn Board.availability_of(self, visit: VisitId) -> read Availability {
  @visits[visit].availability
}

pub fn Board.week_of(self, staff: StaffId, day: DayId) -> read Week {
  @staff[staff].weeks[@days[day].week]
}

pub fn Board.when(self, slot: SlotId) -> When {
  @slots[slot].when else panic("the slot has a time")
}

// Lists the times that a visit's interviews have been given, in order.
pub fn Board.times_so_far(self, visit: VisitId) -> List<Span> {
  var spans = @visits[visit].slots.filter_map(slot => @slots[slot].when?.time)
  spans.sort_by(span => span.start)
  spans
}

pub fn Board.vacancies(self, slot: SlotId) -> Int { @slots[slot].seats - @slots[slot].panel.size }

pub fn Board.is_booked(self, visit: VisitId) -> Bool {
  @visits[visit].slots.all(slot => @slots[slot].when is not none)
}

pub fn Board.is_at(self, timetable: Timetable) -> Bool {
  timetable.all(((slot, when)) => @slots[slot].when == when)
}

// Says whether a visit has the date and times of its booking in the request, whoever is seated.
pub fn Board.has_offered_times(self, visit: VisitId) -> Bool {
  @availability_of(visit).offered_times is some(timetable) and @is_at(timetable)
}

pub fn Board.visit_ids(self) -> List<VisitId> {
  List.filled_by(@visits.size, at => VisitId.at(@visits, at))
}

// Says whether an interviewer's calendar and confirmed interviews leave a gap for an interview
// anywhere in a window.
pub fn Board.has_time_for(self, staff: StaffId, slot: SlotId, window: When) -> Bool {
  times.has_gap(@staff[staff].free[window.day], window.time, @skill_of(slot).minutes)
}

// One interviewer can't have both this duty and another at the same time, or with the same
// candidate.
pub fn Duty.is_in_the_way(self, visit: VisitId, when: When) -> Bool {
  @visit == visit or @when.overlaps(when)
}

// Says whether an interviewer's calendar and confirmed interviews leave them this time.
pub fn Board.is_free(self, staff: StaffId, when: When) -> Bool {
  @staff[staff].free[when.day].any(span => span.covers(when.time))
}

// Says whether an interviewer has the time and the room for an interview, beside just some visits.
pub fn Board.can_take(self, staff: StaffId, when: When, beside: fn(VisitId) -> Bool) -> Bool {
  week = @week_of(staff, when.day)
  @is_free(staff, when)
    and week.duties.count(duty => beside(duty.visit)) < week.limit
    and not week.duties.any(duty => duty.when.overlaps(when) and beside(duty.visit))
}

// Returns how many duties an interviewer would have to give up to meet a candidate at this time, or
// none if their calendar, their limit or their pinned duties rule it out.
pub fn Board.price(self, staff: StaffId, visit: VisitId, when: When) -> Int? {
  if not @is_free(staff, when) { return none }

  week = @week_of(staff, when.day)
  var pinned = 0, in_the_way = 0
  for duty in week.duties {
    pinned += Int(duty.is_pinned)
    if duty.is_in_the_way(visit, when) {
      if duty.is_pinned { return none }
      in_the_way += 1
    }
  }

  if pinned >= week.limit { return none }
  if week.room() == 0 { max(in_the_way, 1) } else { in_the_way }
}
