// Chooses the times of a day's interviews, and then goes on to fill their seats.
part of search

// The interviews that have times so far, with any pauses between them, inside a window. The rest
// have to cost exactly `price_left`, so that no timetable is tried twice as the price goes up.
data Block {
  visit: VisitId,
  window: When,
  time: Span,
  first_stage: Stage,
  last_stage: Stage,
  price_left: Int,
  pace: Pace? = none,  // This is none until the day's start is chosen.
}

// Says whether each interview that's waiting can still go on a side that its stage allows.
fn Block.can_fit(self, board: Board, waiting: [SlotId]) -> Bool {
  var minutes_before = if @pace is none { @time.start - @window.time.start } else { 0 }
  var minutes_after = @window.time.end - @time.end
  for slot in waiting {
    skill = board.skill_of(slot)
    if @first_stage < skill.stage < @last_stage { return false }
    if skill.stage < @last_stage { minutes_before -= skill.minutes }
    if skill.stage > @first_stage { minutes_after -= skill.minutes }
  }

  minutes_before >= 0 and minutes_after >= 0
}

// Returns the pace of a day that starts with this block, unless it can't start or can't finish.
fn Block.pace_as_start(self, board: Board, waiting: [SlotId]) -> Pace? {
  if @time.start % board.start_every != 0 { return none }
  pace = @pace
    else if board.pauses.are_off() {
      board.pauses.begin(@time)  // This is much quicker than listing the times.
    } else {
      try board.pauses.pace_of(board.times_so_far(@visit))
    }

  might_finish =
    board.pauses.might_finish(pace, waiting, slot => board.skill_of(slot).minutes, @window.time.end)
  if might_finish { pace } else { none }
}

// A timetable's price is how many of its interviews need someone to be displaced.
//
// This tries the new candidate's timetables, a price at a time. Just finding that there's no cheap
// one can take a whole try. So if the steps run out, later tries skip the prices that this one
// ruled out, and leave until last the one that it was on.
fn Search.try_prices(edit self, edit board: Board, visit: VisitId, edit prices: List<Int>) -> Bool {
  var in_doubt = copy prices
  for price in prices.filter(each => each <= @moves_left) {
    @was_cut_short = false
    if @reschedule_at(edit board, visit, price) { return true }
    if not @was_cut_short {
      in_doubt.retain(each => each != price)
    } else if @steps_left < 0 {
      prices = in_doubt.filter(each => each != price) + [price]
      break
    }
  }

  @was_cut_short = not in_doubt.is_empty()
  false
}

// Tries each timetable that displaces someone, cheapest first.
fn Search.reschedule(edit self, edit board: Board, visit: VisitId) -> Bool {
  for price in 1..=board.visits[visit].slots.size {
    if not @can_afford(price) { break }
    if @reschedule_at(edit board, visit, price) { return true }
  }

  false
}

// The scarcest interview gets its time first, since it rules out the most, and the day grows around
// it.
fn Search.reschedule_at(edit self, edit board: Board, visit: VisitId, price: Int) -> Bool {
  odd_times = other_odd_times(board, visit)
  mark = board.mark()
  board.clear(visit)
  board.pin_times(visit)

  anchor = board.visits[visit].slots.min_by(
    slot => (board.slots[slot].seats == 0, board.skill_of(slot).qualified.size)
  ) else panic("a candidate needs an interview")
  var choices = anchor_times(board, anchor)
  @steps_left -= choices.size
  @shuffle(edit choices)

  stage = board.skill_of(anchor).stage
  for (window, time) in choices {
    block = Block { visit, window, time, first_stage: stage, last_stage: stage, price_left: price }
    if @place(edit board, anchor, time, block) { return true }
  }

  if odd_times is some(timetable) and @adopt(edit board, timetable, price) { return true }
  board.undo_to(mark)
  false
}

// No new timetable has these times, so they need a try of their own, unless the day is at them now.
fn other_odd_times(board: Board, visit: VisitId) -> Timetable? {
  timetable = try board.availability_of(visit).odd_times()
  if board.is_at(timetable) { none } else { timetable }
}

// Gives a visit a whole timetable, if it has this price.
fn Search.adopt(edit self, edit board: Board, timetable: Timetable, price: Int) -> Bool {
  var total = 0
  for (slot, when) in timetable { total += @price_of_time(board, slot, when) else return false }
  if total != price { return false }

  mark = board.mark()
  for (slot, when) in timetable { board.set_time(slot, when) }
  if @fill_vacancies(edit board) { return true }
  board.undo_to(mark)
  false
}

// Lists every time that an interview could have, each with its window.
fn anchor_times(board: Board, anchor: SlotId) -> List<(When, Span)> {
  visit = board.visits[board.slots[anchor].visit]
  minutes = board.skill_of(anchor).minutes
  var step = Int(board.start_every)
  for slot in visit.slots {
    if slot != anchor { step = step.gcd(board.skill_of(slot).minutes) }
  }

  for gap in board.pauses.gaps() { step = step.gcd(gap else continue) }

  var choices = List<(When, Span)>()
  for window in visit.availability.windows {
    for start in window.time.start.round_up(step)..=window.time.end - minutes by step {
      choices.push((window, Span { start, end: start + minutes }))
    }
  }

  choices
}

// Gives an interview a time, which the block already includes.
fn Search.place(edit self, edit board: Board, slot: SlotId, time: Span, block: Block) -> Bool {
  if @must_stop() { return false }
  when = When { day: block.window.day, time }
  price = @price_of_time(board, slot, when) else return false
  if price > block.price_left { return false }

  mark = board.mark()
  board.set_time(slot, when)
  @depth += 1
  if @grow(edit board, Block { ..block, price_left: block.price_left - price }) { return true }
  @depth -= 1
  board.undo_to(mark)
  false
}

// Returns 0 if a whole panel is idle then, 1 if one could be freed, and otherwise none.
fn Search.price_of_time(edit self, board: Board, slot: SlotId, when: When) -> Int? {
  seats = board.slots[slot].seats
  var idle = 0, possible = 0
  for staff in board.skill_of(slot).qualified {
    if idle == seats { break }
    @steps_left -= 1
    price = board.price(staff, board.slots[slot].visit, when) else continue
    possible += 1
    idle += Int(price == 0)
  }

  if idle == seats { 0 } else if possible >= seats { 1 } else { none }
}

// A day grows earlier until its start is chosen, and from then on only later.
fn Search.grow(edit self, edit board: Board, block: Block) -> Bool {
  var waiting = copy board.visits[block.visit].slots  // This allocates once, unlike a filter.
  waiting.retain(slot => board.slots[slot].when is none)
  if block.price_left > waiting.size or not block.can_fit(board, waiting) { return false }
  as_start = block.pace_as_start(board, waiting)
  if waiting.is_empty() { return as_start is not none and @fill_vacancies(edit board) }

  @shuffle(edit waiting)
  for slot in waiting {
    for choice in board.pauses.gaps() {
      gap = choice else continue
      if as_start is some(pace) and @grow_later(edit board, block, pace, slot, gap) { return true }
      if block.pace is none and @grow_earlier(edit board, block, slot, gap) { return true }
    }
  }

  false
}

fn Search.grow_later(
  edit self,
  edit board: Board,
  block: Block,
  pace: Pace,
  slot: SlotId,
  gap: Int,
) -> Bool {
  stage = board.skill_of(slot).stage
  start = block.time.end + gap
  end = start + board.skill_of(slot).minutes
  if stage < block.last_stage or end > block.window.time.end { return false }

  time = Span { start, end }
  next = board.pauses.next(pace, time) else return false
  grown = Block { ..block, time: Span { ..block.time, end }, last_stage: stage, pace: next }
  @place(edit board, slot, time, grown)
}

// The pauses depend on the day's start, so until that's chosen, each gap is a guess.
fn Search.grow_earlier(edit self, edit board: Board, block: Block, slot: SlotId, gap: Int) -> Bool {
  stage = board.skill_of(slot).stage
  end = block.time.start - gap
  start = end - board.skill_of(slot).minutes
  if stage > block.first_stage or start < block.window.time.start { return false }

  time = Span { start, end }
  if not board.pauses.are_off() {
    @steps_left -= 1
    if not board.pauses.might_include([time] + board.times_so_far(block.visit)) { return false }
  }

  grown = Block { ..block, time: Span { ..block.time, start }, first_stage: stage }
  @place(edit board, slot, time, grown)
}
