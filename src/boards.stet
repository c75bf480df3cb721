// The search's working copy of the unconfirmed bookings, on which every change can be undone.
//
// Confirmed bookings aren't on the board, so nothing here can move one. They only show as less free
// time and less room in a week.
import ./availability { Availability }
import ./bookings { Booking, Session }
import ./pauses { Pauses }
import ./requests { Candidate, Request, Stage }
import ./schedules { Schedule }
import ./times { Date, Length, Span }

pub type DayId = index of Board.days
pub type StaffId = index of Board.staff
pub type SkillId = index of Board.skills
pub type VisitId = index of Board.visits
pub type SlotId = index of Board.slots

pub data Day { date: Date, week: Size }
pub data Skill { name: Text, minutes: Length, stage: Stage, qualified: List<StaffId> }
pub data When { day: DayId, time: Span }

pub fn When.overlaps(self, other: When) -> Bool { @day == other.day and @time.overlaps(other.time) }

// An interviewer.
pub data Staff {
  name: Text,
  free_in_calendar: SideTable<DayId, List<Span>>,
  free: SideTable<DayId, List<Span>>,  // This is what their confirmed interviews leave of that.
  weeks: List<Week>,
}

pub data Week { limit: Int, duties: List<Duty> = [] }

// Returns how many more interviews the weekly limit allows. "Room" has no other meaning here.
pub fn Week.room(self) -> Int { @limit - @duties.size }

// A place on a panel. It's pinned if the search has just chosen it, and so mustn't displace it.
pub data Duty { visit: VisitId, slot: SlotId, when: When, is_pinned: Bool }

// A candidate's day, and one interview in it. If a visit is pinned, its times mustn't change.
pub data Visit {
  name: Text,
  slots: List<SlotId> = [],
  availability: Frozen<Availability>,  // This never changes, so copies of the board share it.
  is_pinned: Bool = false,
}

pub type Timetable = List<(SlotId, When)>

pub data Slot {
  visit: VisitId,
  skill: SkillId,
  seats: Int,
  when: When? = none,
  panel: List<StaffId> = [],
}

// What a change replaced.
type Undo =
  | time(SlotId, When?)
  | seats(SlotId, Int)
  | pinned(VisitId)
  | seated(SlotId, StaffId)
  | unseated(SlotId, StaffId)

pub type Board {
  pub readonly start_every: Length,
  pub readonly pauses: Pauses,
  pub readonly days: List<Day> = [],
  pub readonly staff: List<Staff> = [],
  pub readonly skills: List<Skill> = [],
  pub readonly visits: List<Visit> = [],  // These are in order of arrival.
  pub readonly slots: List<Slot> = [],
  day_ids: Map<Date, DayId> = Map(),
  staff_ids: Map<Text, StaffId> = Map(),
  trail: List<Undo> = [],
}

// Takes about `steps` steps at most for each candidate, to see where their pauses fit.
pub fn Board.new(schedule: Schedule, steps: Int) -> Board {
  request = schedule.baseline.request
  var board = Board { start_every: request.start_every_minutes, pauses: request.pauses() }
  board.add_days_and_staff(schedule)
  board.add_skills(request)

  for candidate in request.candidates {
    booking = schedule.bookings.get(candidate.name)
    if booking is some(fixed) and fixed.confirmed {
      board.set_aside(fixed)
    } else {
      visit = board.add_visit(request, candidate, steps)
      if booking is some(movable) and not board.put(visit, movable) {
        panic("checked bookings fit together")
      }
    }
  }

  board
}

fn Board.add_days_and_staff(edit self, schedule: Schedule) {
  weeks = schedule.baseline.request.dates().group_by(date => date.monday()).values()
  for week, dates in weeks {
    for date in dates {
      @days.push(Day { date, week })
      @day_ids[date] = DayId.at(@days, @days.size - 1)
    }
  }

  for interviewer in schedule.baseline.request.interviewers {
    var free = SideTable<DayId, List<Span>>.filled(@days, [])
    for period in schedule.baseline.free[interviewer.name] {
      // The board leaves out a confirmed interview's date if no candidate is available then.
      if @day_ids.get(period.date) is some(day) { free[day].push(period.time) }
    }

    empty_weeks = List.filled(weeks.size, Week { limit: interviewer.weekly_limit })
    @staff.push(Staff { name: interviewer.name, free_in_calendar: free, free, weeks: empty_weeks })
    @staff_ids[interviewer.name] = StaffId.at(@staff, @staff.size - 1)
  }
}

fn Board.add_skills(edit self, request: Request) {
  for name, interview in request.interviews {
    var qualified = List<StaffId>()
    for each in request.interviewers {
      if each.skills.has(name) { qualified.push(@staff_ids[each.name]) }
    }

    @skills.push(Skill { name, minutes: interview.minutes, stage: interview.stage, qualified })
  }
}

fn Board.set_aside(edit self, confirmed: Booking) {
  week = @days.first_where(day => day.date.monday() == confirmed.date.monday())?.week
  for session in confirmed.sessions {
    for name in session.panel {
      edit staff = @staff[@staff_ids[name]]
      if week is some(at) { staff.weeks[at].limit -= 1 }
      if @day_ids.get(confirmed.date) is some(day) {
        staff.free[day] = staff.free[day].flat_map(span => span.without(session.time))
      }
    }
  }
}

fn Board.add_visit(edit self, request: Request, candidate: Candidate, steps: Int) -> VisitId {
  @visits.push(Visit { name: candidate.name, availability: Frozen.of(Availability.empty()) })
  visit = VisitId.at(@visits, @visits.size - 1)
  for name in candidate.needs {
    skill =
      @skills.find_where(each => each.name == name) else panic("a request's skills are checked")
    @slots.push(Slot {
      visit,
      skill: SkillId.at(@skills, skill),
      seats: request.interview(name).panel_size,
    })

    @visits[visit].slots.push(SlotId.at(@slots, @slots.size - 1))
  }

  periods = candidate.available.map(each => When { day: @day_ids[each.date], time: each.time })
  offered = request.bookings.get(candidate.name)
  @visits[visit].availability = Frozen.of(Availability.new(self, visit, periods, offered, steps))
  visit
}

// Returns a booking's times, if they make a whole day, with its stages and pauses. The candidate
// may or may not be available then.
pub fn Board.timetable(self, visit: VisitId, booking: Booking, rules: Pauses) -> Timetable? {
  sessions = booking.sessions
  if sessions.size != @visits[visit].slots.size { return none }
  if not rules.are_right_for(sessions.map(session => session.time)) { return none }

  day = try @day_ids.get(booking.date)
  var timetable: Timetable = []
  for slot in @visits[visit].slots {
    skill = @skill_of(slot)
    session = try sessions.first_where(each => each.skill == skill.name)
    if session.time.minutes() != skill.minutes { return none }
    timetable.push((slot, When { day, time: session.time }))
  }

  in_order = timetable.sorted_by(((_, when)) => when.time.start)
  if in_order.map(((slot, _)) => @skill_of(slot).stage).is_sorted() { timetable } else { none }
}

pub fn Board.day_id(self, date: Date) -> DayId? { @day_ids.get(date) }
pub fn Board.staff_id(self, name: Str) -> StaffId? { @staff_ids.get(name) }
pub fn Board.skill_of(self, slot: SlotId) -> read Skill { @skills[@slots[slot].skill] }

pub fn Board.availability_of(self, visit: VisitId) -> read Availability {
  @visits[visit].availability
}

pub fn Board.week_of(self, staff: StaffId, day: DayId) -> read Week {
  @staff[staff].weeks[@days[day].week]
}

pub fn Board.when(self, slot: SlotId) -> When {
  @slots[slot].when else panic("the slot has a time")
}

// Lists the times that a visit's interviews have been given, in order.
pub fn Board.times_so_far(self, visit: VisitId) -> List<Span> {
  var spans = @visits[visit].slots.filter_map(slot => @slots[slot].when?.time)
  spans.sort_by(span => span.start)
  spans
}

pub fn Board.vacancies(self, slot: SlotId) -> Int { @slots[slot].seats - @slots[slot].panel.size }

pub fn Board.is_booked(self, visit: VisitId) -> Bool {
  @visits[visit].slots.all(slot => @slots[slot].when is not none)
}

pub fn Board.visit_ids(self) -> List<VisitId> {
  List.filled_by(@visits.size, at => VisitId.at(@visits, at))
}

// Says whether an interviewer's calendar and confirmed interviews leave a gap for an interview
// anywhere in a window.
pub fn Board.has_time_for(self, staff: StaffId, slot: SlotId, window: When) -> Bool {
  times.has_gap(@staff[staff].free[window.day], window.time, @skill_of(slot).minutes)
}

// One interviewer can't have both this duty and another at the same time, or with the same
// candidate.
pub fn Duty.is_in_the_way(self, visit: VisitId, when: When) -> Bool {
  @visit == visit or @when.overlaps(when)
}

// Says whether an interviewer's calendar and confirmed interviews leave them this time.
pub fn Board.is_free(self, staff: StaffId, when: When) -> Bool {
  @staff[staff].free[when.day].any(span => span.covers(when.time))
}

// Says whether an interviewer has the time and the room for an interview, beside just some visits.
pub fn Board.can_take(self, staff: StaffId, when: When, beside: fn(VisitId) -> Bool) -> Bool {
  week = @week_of(staff, when.day)
  @is_free(staff, when)
    and week.duties.count(duty => beside(duty.visit)) < week.limit
    and not week.duties.any(duty => duty.when.overlaps(when) and beside(duty.visit))
}

// Returns how many duties an interviewer would have to give up to meet a candidate at this time, or
// none if their calendar, their limit or their pinned duties rule it out.
pub fn Board.price(self, staff: StaffId, visit: VisitId, when: When) -> Int? {
  if not @is_free(staff, when) { return none }

  week = @week_of(staff, when.day)
  var pinned = 0, in_the_way = 0
  for duty in week.duties {
    pinned += Int(duty.is_pinned)
    if duty.is_in_the_way(visit, when) {
      if duty.is_pinned { return none }
      in_the_way += 1
    }
  }

  if pinned >= week.limit { return none }
  if week.room() == 0 { max(in_the_way, 1) } else { in_the_way }
}

pub fn Board.booking(self, visit: VisitId) -> Booking? {
  if not @is_booked(visit) { return none }
  slots = @visits[visit].slots.sorted_by(slot => @when(slot).time.start)
  sessions = slots.map(slot => Session {
    skill: @skill_of(slot).name,
    time: @when(slot).time,
    panel: @slots[slot].panel.map(staff => @staff[staff].name),
  })

  Booking { confirmed: false, date: @days[@when(slots[0]).day].date, sessions }
}

// Gives a visit this booking, if it works and displaces nobody, and says whether it did.
pub fn Board.put(edit self, visit: VisitId, booking: Booking) -> Bool {
  timetable = @timetable(visit, booking, @pauses) else return false
  if not @availability_of(visit).suits(timetable) { return false }

  mark = @mark()
  @clear(visit)
  for (slot, when) in timetable {
    session = booking.sessions.first_where(each => each.time == when.time)
      else panic("the timetable has the booking's times")
    @set_time(slot, when)
    if not @seat_idle_panel(slot, session.panel) {
      @undo_to(mark)
      return false
    }
  }

  @commit()
  true
}

// Stops and returns false if they aren't a full panel of qualified interviewers who are idle.
fn Board.seat_idle_panel(edit self, slot: SlotId, names: [Text]) -> Bool {
  for name in names {
    staff = @staff_ids.get(name) else return false
    is_qualified = @skill_of(slot).qualified.has(staff)
    if not is_qualified or @price(staff, @slots[slot].visit, @when(slot)) != 0 { return false }
    @seat(slot, staff)
  }

  @vacancies(slot) == 0
}

pub fn Board.clear(edit self, visit: VisitId) {
  for slot in copy @visits[visit].slots {
    while @slots[slot].panel.last() is some(staff) { @unseat(slot, staff) }
    @set_time(slot, none)
  }
}

pub fn Board.set_time(edit self, slot: SlotId, when: When?) {
  require @slots[slot].panel.is_empty()

  @trail.push(:time(slot, replace(edit @slots[slot].when, when)))
}

// Has an interview take up its time with no panel. This is only for asking "what if?", so undo it.
pub fn Board.waive(edit self, slot: SlotId) {
  @trail.push(:seats(slot, replace(edit @slots[slot].seats, 0)))
}

pub fn Board.pin_times(edit self, visit: VisitId) {
  if not replace(edit @visits[visit].is_pinned, true) { @trail.push(:pinned(visit)) }
}

// Pins a booked visit's times, and perhaps its duties, for a whole search. Undoing doesn't take
// these pins out, so `release` has to.
pub fn Board.hold(edit self, visit: VisitId, with_panels: Bool) {
  @visits[visit].is_pinned = true
  if not with_panels { return }
  for slot in @visits[visit].slots {
    week = @days[@when(slot).day].week
    for staff in @slots[slot].panel {
      for edit duty in @staff[staff].weeks[week].duties {
        if duty.slot == slot { duty.is_pinned = true }
      }
    }
  }
}

pub fn Board.release(edit self) {
  for edit visit in @visits { visit.is_pinned = false }
  for edit staff in @staff {
    for edit week in staff.weeks {
      for edit duty in week.duties { duty.is_pinned = false }
    }
  }
}

// The new duty is pinned until it's undone or committed.
pub fn Board.seat(edit self, slot: SlotId, staff: StaffId) {
  @add_duty(slot, staff, is_pinned: true)
  @trail.push(:seated(slot, staff))
}

pub fn Board.unseat(edit self, slot: SlotId, staff: StaffId) {
  @remove_duty(slot, staff)
  @trail.push(:unseated(slot, staff))
}

fn Board.add_duty(edit self, slot: SlotId, staff: StaffId, is_pinned: Bool) {
  duty = Duty { visit: @slots[slot].visit, slot, when: @when(slot), is_pinned }
  @staff[staff].weeks[@days[duty.when.day].week].duties.push(duty)
  @slots[slot].panel.push(staff)
}

fn Board.remove_duty(edit self, slot: SlotId, staff: StaffId) {
  week = @days[@when(slot).day].week
  @staff[staff].weeks[week].duties.retain(duty => duty.slot != slot)
  @slots[slot].panel.retain(member => member != staff)
}

// A point that the board can go back to, until the next commit.
pub type Mark = distinct Int

pub fn Board.mark(self) -> Mark { Mark(@trail.size) }

// The members of a panel may come back in another order.
pub fn Board.undo_to(edit self, mark: Mark) {
  while @trail.size > Int(mark) and @trail.pop() is some(undo) {
    match undo {
      :time(slot, when) => @slots[slot].when = when
      :seats(slot, seats) => @slots[slot].seats = seats
      :pinned(visit) => @visits[visit].is_pinned = false
      :seated(slot, staff) => @remove_duty(slot, staff)
      :unseated(slot, staff) => @add_duty(slot, staff, is_pinned: false)
    }
  }
}

// Keeps the changes, and takes out their pins so that a later search may revise them.
pub fn Board.commit(edit self) {
  while @trail.pop() is some(undo) {
    match undo {
      :pinned(visit) => @visits[visit].is_pinned = false
      :seated(slot, staff) => {
        week = @days[@when(slot).day].week
        for edit duty in @staff[staff].weeks[week].duties { duty.is_pinned = false }
      }
      :time(_, _) | :seats(_, _) | :unseated(_, _) => {}
    }
  }
}
