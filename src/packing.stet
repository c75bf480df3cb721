// Finds whether any order fits a day and its pauses between a start and a close. Finding the order
// with the fewest breaks is bin packing, so this has a limit on its steps.
//
// With no interviewers to think of, many orders leave a day in the same state, and each state is
// tried just once. So this settles days with far too many orders for the search.
import ./pauses { Pace, Pauses }
import ./requests { Stage }
import ./times { Length, Span }

// An interview, as far as its place in a day goes.
pub data Part { stage: Stage, minutes: Length }

pub type Packing {
  pauses: Pauses,
  parts: List<Part>,  // These are in order of stage, and then the longest first.
  steps_left: Int,

  // For each state that has failed, the most minutes that it had left to finish in.
  failed: Map<(Pace, List<Part>), Int> = Map(),
}

// All of its answers together take about `steps` steps at most.
pub fn Packing.new(pauses: Pauses, parts: [Part], steps: Int) -> Packing {
  Packing { pauses, parts: parts.sorted_by(each => (each.stage, -each.minutes)), steps_left: steps }
}

// Says whether a day with this start can be over by `close`, or none if the steps have run out.
pub fn Packing.fits(edit self, start: Int, close: Int) -> Bool? {
  if @try_at(start, none, @parts, close) { return true }
  if @steps_left < 0 { none } else { false }
}

// Tries each interview that may come next at this start. Those that are waiting are in order of
// stage, and the pace is none if the day hasn't begun.
fn Packing.try_at(edit self, start: Int, pace: Pace?, waiting: [Part], close: Int) -> Bool {
  for at, next in waiting {
    if next.stage > waiting[0].stage or @steps_left < 0 { break }
    if start + next.minutes > close or (at > 0 and next == waiting[at - 1]) { continue }

    time = Span { start, end: start + next.minutes }
    after = match pace {
      none => @pauses.begin(time)
      some(before) => @pauses.next(before, time) else continue
    }

    if @can_finish(after, waiting[..at] + waiting[at + 1..], close) { return true }
  }

  false
}

fn Packing.can_finish(edit self, pace: Pace, waiting: List<Part>, close: Int) -> Bool {
  if not @pauses.might_finish(pace, waiting, each => each.minutes, close) { return false }
  if waiting.is_empty() { return true }

  state = (@pauses.simplified(pace, waiting.sum(each => Int(each.minutes))), waiting)
  time_left = close - pace.actual.end
  if @failed.get(state) is some(most) and most >= time_left { return false }

  @steps_left -= waiting.size
  for choice in @pauses.gaps() {
    gap = choice else continue
    if @try_at(pace.actual.end + gap, pace, waiting, close) { return true }
  }

  @failed[state] = time_left
  false
}
