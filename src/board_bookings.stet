// Converts between a Booking, which has names and dates, and a visit's slots on the board.
part of boards

// Returns a booking's times, if they make a whole day, with its stages and pauses. The candidate
// may or may not be available then.
pub fn Board.timetable(self, visit: VisitId, booking: Booking, rules: Pauses) -> Timetable? {
  sessions = booking.sessions
  if sessions.size != @visits[visit].slots.size { return none }
  if not rules.are_right_for(sessions.map(session => session.time)) { return none }

  day = try @day_ids.get(booking.date)
  var timetable: Timetable = []
  for slot in @visits[visit].slots {
    skill = @skill_of(slot)
    session = try sessions.first_where(each => each.skill == skill.name)
    if session.time.minutes() != skill.minutes { return none }
    timetable.push((slot, When { day, time: session.time }))
  }

  in_order = timetable.sorted_by(((_, when)) => when.time.start)
  if in_order.map(((slot, _)) => @skill_of(slot).stage).is_sorted() { timetable } else { none }
}

pub fn Board.booking(self, visit: VisitId) -> Booking? {
  if not @is_booked(visit) { return none }
  slots = @visits[visit].slots.sorted_by(slot => @when(slot).time.start)
  sessions = slots.map(slot => Session {
    skill: @skill_of(slot).name,
    time: @when(slot).time,
    panel: @slots[slot].panel.map(staff => @staff[staff].name),
  })

  Booking { confirmed: false, date: @days[@when(slots[0]).day].date, sessions }
}

// Gives a visit this booking, if it works and displaces nobody, and says whether it did.
pub fn Board.put(edit self, visit: VisitId, booking: Booking) -> Bool {
  timetable = @timetable(visit, booking, @pauses) else return false
  if not @availability_of(visit).suits(timetable) { return false }

  mark = @mark()
  @clear(visit)
  for (slot, when) in timetable {
    session = booking.sessions.first_where(each => each.time == when.time)
      else panic("the timetable has the booking's times")
    @set_time(slot, when)
    if not @seat_idle_panel(slot, session.panel) {
      @undo_to(mark)
      return false
    }
  }

  @commit()
  true
}

// Stops and returns false if they aren't a full panel of qualified interviewers who are idle.
fn Board.seat_idle_panel(edit self, slot: SlotId, names: [Text]) -> Bool {
  for name in names {
    staff = @staff_ids.get(name) else return false
    is_qualified = @skill_of(slot).qualified.has(staff)
    if not is_qualified or @price(staff, @slots[slot].visit, @when(slot)) != 0 { return false }
    @seat(slot, staff)
  }

  @vacancies(slot) == 0
}
