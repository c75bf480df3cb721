// Finds whether any start and order fits a day and its pauses into a candidate's availability.
//
// With no interviewers to think of, many orders leave a day in the same state, and each state is
// tried just once. So this settles days with far too many orders for the search.
import ./boards { Board, Visit }
import ./pauses { Pace, Pauses }
import ./requests { Stage }
import ./times { Length, Span }

pub type Room = enough | too_little | undecided

// Gives the room in each of a visit's long periods. That takes about `steps` steps at most, since
// finding the order with the fewest breaks is bin packing.
pub fn rooms(board: Board, visit: Visit, steps: Int) -> List<Room> {
  parts = visit.slots
    .map(slot => Part { stage: board.skill_of(slot).stage, minutes: board.skill_of(slot).minutes })
    .sorted_by(each => (each.stage, -each.minutes))

  var packing = Packing { pauses: board.pauses, steps_left: steps }
  visit.long_periods.map(period => {
    has_odd_times = visit.odd_times is some(timetable)
      and timetable.all(((_, when)) => when.day == period.day and period.time.covers(when.time))
    if has_odd_times { return Room.enough }

    first = period.time.start.round_up(board.start_every)
    for start in first..=period.time.end - visit.minutes by board.start_every {
      if packing.try_at(start, none, parts, period.time.end) { return Room.enough }
      if packing.steps_left < 0 { return Room.undecided }
    }

    Room.too_little
  })
}

// An interview, as far as its place in a day goes.
data Part { stage: Stage, minutes: Length }

type Packing {
  pauses: Pauses,
  steps_left: Int,

  // For each state that has failed, the most minutes that it had left to finish in.
  failed: Map<(Pace, List<Part>), Int> = Map(),
}

// Tries each interview that may come next at this start. Those that are waiting are in order of
// stage, and the pace is none if the day hasn't begun.
fn Packing.try_at(edit self, start: Int, pace: Pace?, waiting: [Part], close: Int) -> Bool {
  for at, next in waiting {
    if next.stage > waiting[0].stage or @steps_left < 0 { break }
    if start + next.minutes > close or (at > 0 and next == waiting[at - 1]) { continue }

    time = Span { start, end: start + next.minutes }
    after = match pace {
      none => @pauses.begin(time)
      some(before) => @pauses.next(before, time) else continue
    }

    if @can_finish(after, waiting[..at] + waiting[at + 1..], close) { return true }
  }

  false
}

fn Packing.can_finish(edit self, pace: Pace, waiting: List<Part>, close: Int) -> Bool {
  if not @pauses.might_finish(pace, waiting, each => each.minutes, close) { return false }
  if waiting.is_empty() { return true }

  state = (@pauses.simplified(pace, waiting.sum(each => Int(each.minutes))), waiting)
  time_left = close - pace.actual.end
  if @failed.get(state) is some(most) and most >= time_left { return false }

  @steps_left -= waiting.size
  for choice in @pauses.gaps() {
    gap = choice else continue
    if @try_at(pace.actual.end + gap, pace, waiting, close) { return true }
  }

  @failed[state] = time_left
  false
}
