// Chooses who stands in when an interviewer can't take their seat in an unconfirmed booking.
import ./boards { Board, SlotId, StaffId, VisitId, When }
import ./bookings { Booking, Bookings }
import ./schedules
import ./seating

pub data StandIns {
  working: Set<VisitId>,        // These visits' bookings still work as they are.
  days: Map<VisitId, Booking>,  // These fit beside those and each other, in order of arrival.
}

// The board has to have the old scheduler's days. Those that it added or booked again don't count.
pub fn choose(first_come: Board, requested: Bookings) -> StandIns {
  var board = copy first_come, chosen = StandIns { working: Set(), days: Map() }
  for visit in board.visit_ids() {
    if requested.get(board.visits[visit].name) is some(day) and board.booking(visit) == day {
      chosen.working.add(visit)
    } else {
      board.clear(visit)
    }
  }

  board.commit()
  for visit in board.visit_ids() {
    if chosen.working.has(visit) { continue }
    original = requested.get(board.visits[visit].name) else continue
    day = mended(board, visit, original) else continue
    if not board.put(visit, day) { panic("stand-ins are idle") }
    chosen.days[visit] = day
  }

  chosen
}

// Brings each booking that didn't work closer to the request, if the board's other days let it, and
// says whether any changed. Each change is to a better day, so repeating this comes to an end.
pub fn restore(edit board: Board, requested: Bookings, chosen: StandIns) -> Bool {
  var has_changed = false
  for visit in board.visit_ids() {
    original = requested.get(board.visits[visit].name) else continue
    now = board.booking(visit)
    if chosen.working.has(visit) or now == original { continue }

    first_choice = chosen.days.get(visit)
    if first_choice is some(day) and now == day { continue }
    if first_choice is some(day) and board.put(visit, day) {
      has_changed = true
    } else if mended(board, visit, original) is some(day) and is_closer(original, day, than: now) {
      if not board.put(visit, day) { panic("stand-ins are idle") }
      has_changed = true
    }
  }

  has_changed
}

// The first day has the original's times. The other is only as close if it has them too, and as
// many people in their own places.
fn is_closer(original: Booking, day: Booking, than: Booking?) -> Bool {
  other = than else return true
  not schedules.keeps_times(original, other)
    or places_kept(original, day) > places_kept(original, other)
}

fn places_kept(original: Booking, day: Booking) -> Int {
  var count = 0
  for at, session in original.sessions {
    for seat, name in session.panel { count += Int(day.sessions[at].panel[seat] == name) }
  }

  count
}

// Returns a booking with a stand-in for everyone who can't take their seat beside the board's other
// days. It's none if there aren't enough, or if anything else is wrong with the booking.
fn mended(board: Board, visit: VisitId, original: Booking) -> Booking? {
  timetable = try board.timetable(visit, original, board.pauses)
  var seats = List<List<StaffId>>(), named = Set<Text>(), staying = Set<StaffId>()
  for at, (slot, when) in timetable.sorted_by(((_, when)) => when.time.start) {
    panel = original.sessions[at].panel
    if panel.size != board.slots[slot].seats { return none }

    able = able_to_take(board, slot, when)
    for name in panel {
      if not named.add(name) { return none }
      if able.first_where(staff => board.staff[staff].name == name) is some(holder) {
        staying.add(holder)
        seats.push([holder])
      } else {
        seats.push(copy able)
      }
    }
  }

  // This only saves time, since a holder's own seat has nobody else to fill it.
  for edit choices in seats {
    if choices.size > 1 { choices.retain(staff => not staying.has(staff)) }
  }

  people = try seating.fill(seats)
  with_names(original, people.map(staff => board.staff[staff].name))
}

// Lists who is qualified, free and has room, leaving aside the visit's own day. Those with the most
// room come first, and they're as listed in a tie.
fn able_to_take(board: Board, slot: SlotId, when: When) -> List<StaffId> {
  visit = board.slots[slot].visit
  var able = List<(StaffId, Int)>()
  for staff in board.skill_of(slot).qualified {
    week = board.week_of(staff, when.day)
    room = week.limit - week.duties.count(duty => duty.visit != visit)
    is_free = board.staff[staff].free[when.day].any(span => span.covers(when.time))
      and not week.duties.any(duty => duty.visit != visit and duty.is_in_the_way(visit, when))
    if is_free and room > 0 { able.push((staff, room)) }
  }

  able.sorted_by(((_, room)) => -room).map(((staff, _)) => staff)
}

// The names are for each seat in turn.
fn with_names(take day: Booking, names: [Text]) -> Booking {
  var seat = 0
  for edit session in day.sessions {
    for edit name in session.panel {
      name = names[seat]
      seat += 1
    }
  }

  day
}
