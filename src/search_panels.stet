// Fills the vacancies in days that have times, taking interviewers from other days if it has to.
part of search

const steps_before_check = 2000  // A seat's choices take this many before `might_fill` is asked.

// An interviewer who could fill a vacancy, by giving up `price` duties.
data Prospect { staff: StaffId, price: Int, room: Int }

fn Search.fill_vacancies(edit self, edit board: Board) -> Bool {
  slot = @scarcest_vacancy(board) else return true
  visit = board.slots[slot].visit
  prospects = @prospects(board, slot)
  idle = prospects.count(prospect => prospect.price == 0)
  if board.visits[visit].is_pinned { return @take_any(edit board, slot, prospects) }

  // This booking has lost an interviewer. First try the repairs that disturb nobody else.
  if @take_any(edit board, slot, prospects[..idle]) or @reschedule_at(edit board, visit, 0) {
    return true
  }

  if edit @rng is some(rng) and rng.chance(0.5) {
    @take_any(edit board, slot, prospects[idle..]) or @reschedule(edit board, visit)
  } else {
    @reschedule(edit board, visit) or @take_any(edit board, slot, prospects[idle..])
  }
}

fn Search.scarcest_vacancy(edit self, board: Board) -> SlotId? {
  @steps_left -= @touched.size
  var scarcest: SlotId? = none, fewest = Int.max_value()
  for visit in @touched {
    for slot in board.visits[visit].slots {
      qualified = board.skill_of(slot).qualified.size
      if board.vacancies(slot) > 0 and qualified < fewest { (scarcest, fewest) = (slot, qualified) }
    }
  }

  scarcest
}

// The cheapest come first, and among the idle, those with the most room left in their week.
fn Search.prospects(edit self, board: Board, slot: SlotId) -> List<Prospect> {
  when = board.when(slot)
  var prospects = List<Prospect>()
  for staff in board.skill_of(slot).qualified {
    @steps_left -= 1
    if board.slots[slot].panel.has(staff) { continue }
    price = board.price(staff, board.slots[slot].visit, when) else continue
    prospects.push(Prospect { staff, price, room: board.week_of(staff, when.day).room() })
  }

  @shuffle(edit prospects)
  prospects.sort_by(
    prospect => (prospect.price, if prospect.price == 0 { -prospect.room } else { 0 })
  )
  prospects
}

// If an earlier seat took someone whom a later one needs, no choice here can help. Asking that is
// only worth its time once the choices have proved slow, and the answer is the same for the rest.
fn Search.take_any(edit self, edit board: Board, slot: SlotId, prospects: [Prospect]) -> Bool {
  match @take_in_turn(edit board, slot, prospects, pause_below: @steps_left - steps_before_check) {
    :filled => true
    :failed => false
    :paused(at) => @might_fill(board, board.slots[slot].visit)
      and @take_in_turn(edit board, slot, prospects[at..], pause_below: 0) is :filled
  }
}

type Attempt = filled | failed | paused(before: Int)

// Pauses if it still has some steps left, but fewer than `pause_below`.
fn Search.take_in_turn(
  edit self,
  edit board: Board,
  slot: SlotId,
  prospects: [Prospect],
  pause_below: Int,
) -> Attempt {
  for at, prospect in prospects {
    if not @can_afford(prospect.price) { break }
    if 0 <= @steps_left < pause_below { return :paused(at) }
    if @recruit(edit board, slot, prospect.staff) { return :filled }
  }

  :failed
}

// Says whether there's someone different for each of a visit's vacancies. A try that moves nobody
// needs them idle, but in any other a move may free them.
fn Search.might_fill(edit self, board: Board, visit: VisitId) -> Bool {
  slots = board.visits[visit].slots.filter(slot => board.vacancies(slot) > 0)
  vacancies = slots.sum(slot => board.vacancies(slot))
  var seats = List<List<StaffId>>()
  for slot in slots {
    var choices = List<StaffId>()
    for staff in board.skill_of(slot).qualified {
      if choices.size == vacancies { break }  // The other seats can't use up this many.
      price = board.price(staff, visit, board.when(slot)) else continue
      if @may_move_others or @can_afford(price) { choices.push(staff) }
    }

    seats.grow_by(board.vacancies(slot), choices)
  }

  seating.can_fill(seats, without: [])
}

// Frees an interviewer for an interview, a duty at a time, and seats them.
fn Search.recruit(edit self, edit board: Board, slot: SlotId, staff: StaffId) -> Bool {
  if @must_stop() { return false }
  visit = board.slots[slot].visit
  when = board.when(slot)
  week = board.week_of(staff, when.day)
  if week.duties.first_where(duty => duty.is_in_the_way(visit, when))?.slot is some(blocker) {
    return @displace(edit board, staff, from: blocker, to: slot)
  }

  if week.room() > 0 { return @seat(edit board, slot, staff) }

  var duties = week.duties.filter(duty => not duty.is_pinned)
  @shuffle(edit duties)
  for duty in duties {
    if @displace(edit board, staff, from: duty.slot, to: slot) { return true }
  }

  false
}

fn Search.displace(edit self, edit board: Board, staff: StaffId, from: SlotId, to: SlotId) -> Bool {
  mark = board.mark()
  board.unseat(from, staff)
  @touched.push(board.slots[from].visit)
  @moves_left -= 1
  if @recruit(edit board, to, staff) { return true }
  @moves_left += 1
  _ = @touched.pop()
  board.undo_to(mark)
  false
}

fn Search.seat(edit self, edit board: Board, slot: SlotId, staff: StaffId) -> Bool {
  mark = board.mark()
  board.pin_times(board.slots[slot].visit)
  board.seat(slot, staff)
  @depth += 1
  if @fill_vacancies(edit board) { return true }
  @depth -= 1
  board.undo_to(mark)
  false
}
