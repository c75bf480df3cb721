// Says who is best for the seats of a booking from the request, whoever turns out to be free.
import ./boards { Board, SlotId, StaffId, VisitId, When }
import ./bookings { Booking }
import ./seating

// The interviews that count against a stand-in's time and room, by interviewer and week. A day may
// count even though it has been moved, so unlike a board's duties these may clash.
pub type Ledger { interviews: Map<(StaffId, Int), List<When>> = Map() }

pub fn Ledger.new() -> Ledger { Ledger {} }

// The day has to be one that worked at some point.
pub fn Ledger.add(edit self, board: Board, day: Booking) {
  date = board.day_id(day.date) else panic("its candidate is available")
  for session in day.sessions {
    for name in session.panel {
      staff = board.staff_id(name) else panic("its interviewers are listed")
      @interviews.get_or_insert((staff, board.days[date].week), [])
        .push(When { day: date, time: session.time })
    }
  }
}

pub fn Ledger.leaves_free(self, board: Board, staff: StaffId, when: When) -> Bool {
  has_clash = @interviews.get((staff, board.days[when.day].week)) is some(week)
    and week.any(each => each.overlaps(when))
  board.is_free(staff, when) and not has_clash and @room(board, staff, when) > 0
}

fn Ledger.room(self, board: Board, staff: StaffId, when: When) -> Int {
  taken = @interviews.get((staff, board.days[when.day].week))?.size else 0
  board.week_of(staff, when.day).limit - taken
}

pub data Seat {
  slot: SlotId,
  when: When,
  holder: StaffId?,        // This is none if they're no longer listed.
  ranking: List<StaffId>,  // This has everyone who is qualified, best first.
}

// A booking that would work, with the right people in its seats.
pub type OfferedDay {
  pub readonly visit: VisitId,
  pub readonly seats: List<Seat>,  // These are in order of time, and then as listed.
  original: Booking,
}

// Returns none if the booking has a fault that stand-ins can't mend.
pub fn OfferedDay.new(
  board: Board,
  visit: VisitId,
  original: Booking,
  ledger: Ledger,
) -> OfferedDay? {
  timetable = try board.availability_of(visit).offered_times
  var seats = List<Seat>(), named = Set<Text>()
  for at, (slot, when) in timetable.sorted_by(((_, when)) => when.time.start) {
    panel = original.sessions[at].panel
    if panel.size != board.slots[slot].seats { return none }

    stand_ins = ranked_stand_ins(board, slot, when, ledger)
    for name in panel {
      if not named.add(name) { return none }
      holder = board.staff_id(name)
      seats.push(Seat { slot, when, holder, ranking: stand_ins.sorted_by(each => each != holder) })
    }
  }

  OfferedDay { visit, seats, original }
}

// Those whom the ledger leaves free come first, then those with the most room, and then as listed.
fn ranked_stand_ins(board: Board, slot: SlotId, when: When, ledger: Ledger) -> List<StaffId> {
  board.skill_of(slot).qualified
    .map(staff => {
      (not ledger.leaves_free(board, staff, when), -ledger.room(board, staff, when), staff)
    })
    .sorted_by(((is_taken, less_room, _)) => (is_taken, less_room))
    .map(((_, _, staff)) => staff)
}

// Returns who has each seat: its holder if they can take it, and otherwise the best stand-in who
// lets the later seats be filled. It's none if there aren't enough.
pub fn OfferedDay.best_seating(self, is_able: fn(Seat, StaffId) -> Bool) -> List<StaffId>? {
  var choices = List<List<StaffId>>(), staying = Set<StaffId>()
  for seat in @seats {
    if seat.holder is some(holder) and seat.ranking.has(holder) and is_able(seat, holder) {
      staying.add(holder)
      choices.push([holder])
    } else {
      choices.push(seat.ranking.filter(staff => is_able(seat, staff)))
    }
  }

  // This only saves time, since a holder's own seat has nobody else to fill it.
  for edit each in choices {
    if each.size > 1 { each.retain(staff => not staying.has(staff)) }
  }

  seating.fill(choices)
}

// The lowest is the best: it replaces the fewest people, and then has the best for each seat in
// turn.
pub type Rank = (Int, List<Int>)

pub fn OfferedDay.rank(self, people: [StaffId]) -> Rank {
  var replaced = 0, places = List<Int>()
  for at, seat in @seats {
    replaced += Int(people[at] != seat.holder)
    places.push(seat.ranking.find(people[at]) else panic("whoever is seated is qualified"))
  }

  (replaced, places)
}

// Returns who has each seat on the board, if the day is at its offered times there.
pub fn OfferedDay.seating_on(self, board: Board) -> List<StaffId>? {
  if not board.has_offered_times(@visit) { return none }
  @seats.chunks_by(seat => seat.slot).flat_map(panel => board.slots[panel[0].slot].panel)
}

pub fn OfferedDay.with_seating(self, board: Board, people: [StaffId]) -> Booking {
  var day = copy @original, seat = 0
  for edit session in day.sessions {
    for edit name in session.panel {
      name = board.staff[people[seat]].name
      seat += 1
    }
  }

  day
}
