// Finds a day for one more candidate, while everyone who's booked stays booked.
//
// The search picks times for the candidate's interviews, in any order that their stages allow, and
// then fills their seats. It may take an interviewer from another booking. That leaves a vacancy,
// to be filled in the same way or else by moving that whole day. Each choice is pinned until it's
// undone, so a chain of moves can't go round in circles, and a try that runs out of choices shows
// that there's no way at all.
//
// One long try can spend all its time below a bad first choice. So there are many short tries,
// which break ties differently and may each displace one more duty than the last, and a few long
// ones.
import random
import ./boards { Board, Held, SlotId, StaffId, Timetable, VisitId, When }
import ./capacity
import ./easy_days
import ./pauses { Pace }
import ./requests { Stage }
import ./seating
import ./times { Span }

pub type Verdict = booked | impossible | undecided

const shortest_try = 5000
const steps_before_check = 2000  // A seat's choices take this many before `might_fill` is asked.
const max_depth = 1000           // This keeps the recursion well within the stack.

// Takes about `steps` steps at most, and then just looks for an easy day. The board is left changed
// only if the candidate is booked, and the caller then commits that or undoes it.
pub fn book(edit board: Board, visit: VisitId, steps: Int) -> Verdict {
  var steps_left = steps
  book_within(edit board, visit, edit steps_left)
}

// Books a candidate without disturbing what's held, commits that, and says whether it could. It
// counts down the steps that it takes.
pub fn book_around(edit board: Board, held: Held, visit: VisitId, edit steps_left: Int) -> Bool {
  board.hold(held)
  verdict = book_within(edit board, visit, edit steps_left)
  board.commit()
  verdict is :booked
}

fn book_within(edit board: Board, visit: VisitId, edit steps_left: Int) -> Verdict {
  if board.availability_of(visit).fit is :ruled_out(_)
      or capacity.has_too_few_qualified(board, board.visits[visit].slots)
      or capacity.is_used_up(board, visit) {
    return :impossible
  }

  var prices = all_prices(board, visit), tries = 0
  while steps_left > 0 {
    // The first try moves nobody. It's a long one, so that a day which simply fits isn't missed.
    share = if tries == 0 {
      steps_left.ceil_div(4)
    } else {
      min(shortest_try * luby(tries), steps_left)
    }

    var search = Search {
      rng: if tries > 0 { random.stream(Int(visit), tries) } else { none },
      steps_left: share,
      moves_left: tries,
      touched: [visit],
    }

    is_booked = search.try_prices(edit board, visit, edit prices)
    steps_left -= share - search.steps_left
    if is_booked { return :booked }
    if not search.was_cut_short { return :impossible }

    tries += 1
  }

  if easy_days.book(edit board, visit) { :booked } else { :undecided }
}

// This is poor at finding a day, but the quickest way to show that there's none, since it never
// starts again.
pub fn book_in_one_try(edit board: Board, visit: VisitId, steps: Int) -> Verdict {
  var prices = all_prices(board, visit)
  var search = Search { rng: none, steps_left: steps, moves_left: steps, touched: [visit] }
  if search.try_prices(edit board, visit, edit prices) { return :booked }
  if search.was_cut_short { :undecided } else { :impossible }
}

fn all_prices(board: Board, visit: VisitId) -> List<Int> {
  List.filled_by(board.visits[visit].slots.size + 1, price => Int(price))
}

// Luby's sequence, 1, 1, 2, 1, 1, 2, 4 and so on, gives equal time to tries of every length.
fn luby(position: Int) -> Int {
  var power = 1
  while 2 * power - 1 < position { power *= 2 }
  if position == 2 * power - 1 { power } else { luby(position - power + 1) }
}

// One try. Each method that returns a Bool goes on to finish the whole schedule, and either returns
// true or leaves the board as it found it.
type Search {
  rng: random.Rng?,
  steps_left: Int,
  moves_left: Int,
  touched: List<VisitId>,  // Only these can have vacancies.
  depth: Int = 0,
  was_cut_short: Bool = false,
}

fn Search.must_stop(edit self) -> Bool {
  @steps_left -= 1
  if @steps_left >= 0 and @depth < max_depth { return false }
  @was_cut_short = true
  true
}

fn Search.can_afford(edit self, price: Int) -> Bool {
  if price > @moves_left { @was_cut_short = true }
  price <= @moves_left
}

fn Search.shuffle<T>(edit self, edit choices: [T]) {
  if edit @rng is some(rng) { rng.shuffle(edit choices) }
}

// Choosing times

// The interviews that have times so far, with any pauses between them, inside a window. The rest
// have to cost exactly `price_left`, so that no timetable is tried twice as the price goes up.
data Block {
  visit: VisitId,
  window: When,
  time: Span,
  first_stage: Stage,
  last_stage: Stage,
  price_left: Int,
  pace: Pace? = none,  // This is none until the day's start is chosen.
}

// Says whether each interview that's waiting can still go on a side that its stage allows.
fn Block.can_fit(self, board: Board, waiting: [SlotId]) -> Bool {
  var minutes_before = if @pace is none { @time.start - @window.time.start } else { 0 }
  var minutes_after = @window.time.end - @time.end
  for slot in waiting {
    skill = board.skill_of(slot)
    if @first_stage < skill.stage < @last_stage { return false }
    if skill.stage < @last_stage { minutes_before -= skill.minutes }
    if skill.stage > @first_stage { minutes_after -= skill.minutes }
  }

  minutes_before >= 0 and minutes_after >= 0
}

// Returns the pace of a day that starts with this block, unless it can't start or can't finish.
fn Block.pace_as_start(self, board: Board, waiting: [SlotId]) -> Pace? {
  if @time.start % board.start_every != 0 { return none }
  pace = @pace
    else if board.pauses.are_off() {
      board.pauses.begin(@time)  // This is much quicker than listing the times.
    } else {
      try board.pauses.pace_of(board.times_so_far(@visit))
    }

  might_finish =
    board.pauses.might_finish(pace, waiting, slot => board.skill_of(slot).minutes, @window.time.end)
  if might_finish { pace } else { none }
}

// A timetable's price is how many of its interviews need someone to be displaced.
//
// This tries the new candidate's timetables, a price at a time. Just finding that there's no cheap
// one can take a whole try. So if the steps run out, later tries skip the prices that this one
// ruled out, and leave until last the one that it was on.
fn Search.try_prices(edit self, edit board: Board, visit: VisitId, edit prices: List<Int>) -> Bool {
  var in_doubt = copy prices
  for price in prices.filter(each => each <= @moves_left) {
    @was_cut_short = false
    if @reschedule_at(edit board, visit, price) { return true }
    if not @was_cut_short {
      in_doubt.retain(each => each != price)
    } else if @steps_left < 0 {
      prices = in_doubt.filter(each => each != price) + [price]
      break
    }
  }

  @was_cut_short = not in_doubt.is_empty()
  false
}

// Tries each timetable that displaces someone, cheapest first.
fn Search.reschedule(edit self, edit board: Board, visit: VisitId) -> Bool {
  for price in 1..=board.visits[visit].slots.size {
    if not @can_afford(price) { break }
    if @reschedule_at(edit board, visit, price) { return true }
  }

  false
}

// The scarcest interview gets its time first, since it rules out the most, and the day grows around
// it.
fn Search.reschedule_at(edit self, edit board: Board, visit: VisitId, price: Int) -> Bool {
  odd_times = other_odd_times(board, visit)
  mark = board.mark()
  board.clear(visit)
  board.pin_times(visit)

  anchor = board.visits[visit].slots.min_by(
    slot => (board.slots[slot].seats == 0, board.skill_of(slot).qualified.size)
  ) else panic("a candidate needs an interview")
  var choices = anchor_times(board, anchor)
  @steps_left -= choices.size
  @shuffle(edit choices)

  stage = board.skill_of(anchor).stage
  for (window, time) in choices {
    block = Block { visit, window, time, first_stage: stage, last_stage: stage, price_left: price }
    if @place(edit board, anchor, time, block) { return true }
  }

  if odd_times is some(timetable) and @adopt(edit board, timetable, price) { return true }
  board.undo_to(mark)
  false
}

// No new timetable has these times, so they need a try of their own, unless the day is at them now.
fn other_odd_times(board: Board, visit: VisitId) -> Timetable? {
  timetable = try board.availability_of(visit).odd_times()
  if board.is_at(timetable) { none } else { timetable }
}

// Gives a visit a whole timetable, if it has this price.
fn Search.adopt(edit self, edit board: Board, timetable: Timetable, price: Int) -> Bool {
  var total = 0
  for (slot, when) in timetable { total += @price_of_time(board, slot, when) else return false }
  if total != price { return false }

  mark = board.mark()
  for (slot, when) in timetable { board.set_time(slot, when) }
  if @fill_vacancies(edit board) { return true }
  board.undo_to(mark)
  false
}

// Lists every time that an interview could have, each with its window.
fn anchor_times(board: Board, anchor: SlotId) -> List<(When, Span)> {
  visit = board.visits[board.slots[anchor].visit]
  minutes = board.skill_of(anchor).minutes
  var step = Int(board.start_every)
  for slot in visit.slots {
    if slot != anchor { step = step.gcd(board.skill_of(slot).minutes) }
  }

  for gap in board.pauses.gaps() { step = step.gcd(gap else continue) }

  var choices = List<(When, Span)>()
  for window in visit.availability.windows {
    for start in window.time.start.round_up(step)..=window.time.end - minutes by step {
      choices.push((window, Span { start, end: start + minutes }))
    }
  }

  choices
}

// Gives an interview a time, which the block already includes.
fn Search.place(edit self, edit board: Board, slot: SlotId, time: Span, block: Block) -> Bool {
  if @must_stop() { return false }
  when = When { day: block.window.day, time }
  price = @price_of_time(board, slot, when) else return false
  if price > block.price_left { return false }

  mark = board.mark()
  board.set_time(slot, when)
  @depth += 1
  if @grow(edit board, Block { ..block, price_left: block.price_left - price }) { return true }
  @depth -= 1
  board.undo_to(mark)
  false
}

// Returns 0 if a whole panel is idle then, 1 if one could be freed, and otherwise none.
fn Search.price_of_time(edit self, board: Board, slot: SlotId, when: When) -> Int? {
  seats = board.slots[slot].seats
  var idle = 0, possible = 0
  for staff in board.skill_of(slot).qualified {
    if idle == seats { break }
    @steps_left -= 1
    price = board.price(staff, board.slots[slot].visit, when) else continue
    possible += 1
    idle += Int(price == 0)
  }

  if idle == seats { 0 } else if possible >= seats { 1 } else { none }
}

// A day grows earlier until its start is chosen, and from then on only later.
fn Search.grow(edit self, edit board: Board, block: Block) -> Bool {
  var waiting = copy board.visits[block.visit].slots  // This allocates once, unlike a filter.
  waiting.retain(slot => board.slots[slot].when is none)
  if block.price_left > waiting.size or not block.can_fit(board, waiting) { return false }
  as_start = block.pace_as_start(board, waiting)
  if waiting.is_empty() { return as_start is not none and @fill_vacancies(edit board) }

  @shuffle(edit waiting)
  for slot in waiting {
    for choice in board.pauses.gaps() {
      gap = choice else continue
      if as_start is some(pace) and @grow_later(edit board, block, pace, slot, gap) { return true }
      if block.pace is none and @grow_earlier(edit board, block, slot, gap) { return true }
    }
  }

  false
}

fn Search.grow_later(
  edit self,
  edit board: Board,
  block: Block,
  pace: Pace,
  slot: SlotId,
  gap: Int,
) -> Bool {
  stage = board.skill_of(slot).stage
  start = block.time.end + gap
  end = start + board.skill_of(slot).minutes
  if stage < block.last_stage or end > block.window.time.end { return false }

  time = Span { start, end }
  next = board.pauses.next(pace, time) else return false
  grown = Block { ..block, time: Span { ..block.time, end }, last_stage: stage, pace: next }
  @place(edit board, slot, time, grown)
}

// The pauses depend on the day's start, so until that's chosen, each gap is a guess.
fn Search.grow_earlier(edit self, edit board: Board, block: Block, slot: SlotId, gap: Int) -> Bool {
  stage = board.skill_of(slot).stage
  end = block.time.start - gap
  start = end - board.skill_of(slot).minutes
  if stage > block.first_stage or start < block.window.time.start { return false }

  time = Span { start, end }
  if not board.pauses.are_off() {
    @steps_left -= 1
    if not board.pauses.might_include([time] + board.times_so_far(block.visit)) { return false }
  }

  grown = Block { ..block, time: Span { ..block.time, start }, first_stage: stage }
  @place(edit board, slot, time, grown)
}

// Choosing panels

// An interviewer who could fill a vacancy, by giving up `price` duties.
data Offer { staff: StaffId, price: Int, room: Int }

fn Search.fill_vacancies(edit self, edit board: Board) -> Bool {
  slot = @scarcest_vacancy(board) else return true
  visit = board.slots[slot].visit
  offers = @offers(board, slot)
  idle = offers.count(offer => offer.price == 0)
  if board.visits[visit].is_pinned { return @take_any(edit board, slot, offers) }

  // This booking has lost an interviewer. First try the repairs that disturb nobody else.
  if @take_any(edit board, slot, offers[..idle]) or @reschedule_at(edit board, visit, 0) {
    return true
  }

  if edit @rng is some(rng) and rng.chance(0.5) {
    @take_any(edit board, slot, offers[idle..]) or @reschedule(edit board, visit)
  } else {
    @reschedule(edit board, visit) or @take_any(edit board, slot, offers[idle..])
  }
}

fn Search.scarcest_vacancy(edit self, board: Board) -> SlotId? {
  @steps_left -= @touched.size
  var scarcest: SlotId? = none, fewest = Int.max_value()
  for visit in @touched {
    for slot in board.visits[visit].slots {
      qualified = board.skill_of(slot).qualified.size
      if board.vacancies(slot) > 0 and qualified < fewest { (scarcest, fewest) = (slot, qualified) }
    }
  }

  scarcest
}

// The cheapest come first, and among the idle, those with the most room left in their week.
fn Search.offers(edit self, board: Board, slot: SlotId) -> List<Offer> {
  when = board.when(slot)
  var offers = List<Offer>()
  for staff in board.skill_of(slot).qualified {
    @steps_left -= 1
    if board.slots[slot].panel.has(staff) { continue }
    price = board.price(staff, board.slots[slot].visit, when) else continue
    offers.push(Offer { staff, price, room: board.week_of(staff, when.day).room() })
  }

  @shuffle(edit offers)
  offers.sort_by(offer => (offer.price, if offer.price == 0 { -offer.room } else { 0 }))
  offers
}

fn Search.take_any(edit self, edit board: Board, slot: SlotId, offers: [Offer]) -> Bool {
  check_below = @steps_left - steps_before_check
  var has_checked = false
  for offer in offers {
    if not @can_afford(offer.price) { break }

    // If an earlier seat took someone whom a later one needs, no choice here can help.
    if 0 <= @steps_left < check_below and not has_checked {
      if not @might_fill(board, board.slots[slot].visit) { break }
      has_checked = true
    }

    if @recruit(edit board, slot, offer.staff) { return true }
  }

  false
}

// Says whether there's someone different for each of a visit's vacancies. The first try needs them
// idle, but in any other a move may free them.
fn Search.might_fill(edit self, board: Board, visit: VisitId) -> Bool {
  is_first_try = @rng is none
  slots = board.visits[visit].slots.filter(slot => board.vacancies(slot) > 0)
  vacancies = slots.sum(slot => board.vacancies(slot))
  var seats = List<List<StaffId>>()
  for slot in slots {
    var choices = List<StaffId>()
    for staff in board.skill_of(slot).qualified {
      if choices.size == vacancies { break }  // The other seats can't use up this many.
      price = board.price(staff, visit, board.when(slot)) else continue
      if not is_first_try or @can_afford(price) { choices.push(staff) }
    }

    seats.grow_by(board.vacancies(slot), choices)
  }

  seating.can_fill(seats, without: [])
}

// Frees an interviewer for an interview, a duty at a time, and seats them.
fn Search.recruit(edit self, edit board: Board, slot: SlotId, staff: StaffId) -> Bool {
  if @must_stop() { return false }
  visit = board.slots[slot].visit
  when = board.when(slot)
  week = board.week_of(staff, when.day)
  if week.duties.first_where(duty => duty.is_in_the_way(visit, when))?.slot is some(blocker) {
    return @displace(edit board, staff, from: blocker, to: slot)
  }

  if week.room() > 0 { return @seat(edit board, slot, staff) }

  var duties = week.duties.filter(duty => not duty.is_pinned)
  @shuffle(edit duties)
  for duty in duties {
    if @displace(edit board, staff, from: duty.slot, to: slot) { return true }
  }

  false
}

fn Search.displace(edit self, edit board: Board, staff: StaffId, from: SlotId, to: SlotId) -> Bool {
  mark = board.mark()
  board.unseat(from, staff)
  @touched.push(board.slots[from].visit)
  @moves_left -= 1
  if @recruit(edit board, to, staff) { return true }
  @moves_left += 1
  _ = @touched.pop()
  board.undo_to(mark)
  false
}

fn Search.seat(edit self, edit board: Board, slot: SlotId, staff: StaffId) -> Bool {
  mark = board.mark()
  board.pin_times(board.slots[slot].visit)
  board.seat(slot, staff)
  @depth += 1
  if @fill_vacancies(edit board) { return true }
  @depth -= 1
  board.undo_to(mark)
  false
}
