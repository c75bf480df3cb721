// The breaks and the lunch between a day's interviews.
import ./guarantees
import ./times { Length, Span }

pub data Breaks { after_minutes: Length, minutes: Length }

pub data Lunch { minutes: Length, within: Span }
  where minutes <= within.minutes(), "minutes must fit inside within"

// A request's settings for them. Lunch is the longer, so a pause's length says which it is.
pub data Pauses { breaks: Breaks?, lunch: Lunch? }
  where if breaks is some(short) and lunch is some(long) { short.minutes < long.minutes }

// When a day's latest interview ends, and how many minutes it has then run without a pause.
pub data Progress { end: Int, unbroken: Int }

// Whether a day needs lunch depends on how it ends. So it may take lunch or skip it when the time
// comes, and `may_end` says if that was right.
pub type LunchChoice = not_needed | ahead | taken | skipped

// All that matters about the beginning of a day, for the pauses in the rest of it.
pub data Pace { actual: Progress, with_breaks_alone: Progress, lunch: LunchChoice }

// Says whether interviews at these times have exactly the pauses that they should.
pub fn Pauses.are_right_for(self, times: [Span]) -> Bool {
  claim result == guarantees.has_just_its_pauses(@breaks, @lunch, times)

  @pace_of(times) is some(pace) and @may_end(pace)
}

// Returns none if no day can begin with these times.
pub fn Pauses.pace_of(self, times: [Span]) -> Pace? {
  claim match result {
    some(pace) => @describes(pace, times, times.size)
    none => not guarantees.has_just_its_pauses(@breaks, @lunch, times)
  }

  var pace = @begin(try times.first())
  for at in 1..times.size {
    invariant @describes(pace, times, at)

    pace = try @next(pace, times[at])
  }

  pace
}

// Says that the first `count` interviews may begin a day, and leave it at this pace.
spec fn Pauses.describes(self, pace: Pace, times: [Span], count: Int) -> Bool {
  1 <= count <= times.size
    and pace.actual.end == times[count - 1].end
    and pace.actual.unbroken == guarantees.since_last_pause(times, count - 1)
    and pace.with_breaks_alone.end == guarantees.end_with_breaks_alone(@breaks, times, count - 1)
    and pace.with_breaks_alone.unbroken
      == guarantees.unbroken_with_breaks_alone(@breaks, times, count - 1)
    and (pace.lunch is :taken or guarantees.has_just_its_breaks(@breaks, times, count, except: 0))
    and (pace.lunch is :taken or pace.actual == pace.with_breaks_alone)
    and @describes_lunch(pace.lunch, times, count)
}

spec fn Pauses.describes_lunch(self, choice: LunchChoice, times: [Span], count: Int) -> Bool {
  if not (1 <= count <= times.size) { return false }
  lunch = @lunch else return choice is :not_needed
  if times[0].start > lunch.within.start { return choice is :not_needed }

  is_ahead = every at in 0..count - 1 { times[at].end < lunch.within.start }
  match choice {
    :not_needed => false
    :ahead => is_ahead
    :skipped => not is_ahead
    :taken => any at in 1..count {
      guarantees.has_lunch_before(lunch, times, at)
        and guarantees.has_just_its_breaks(@breaks, times, count, except: at)
    }
  }
}

pub fn Pauses.begin(self, first: Span) -> Pace {
  progress = Progress { end: first.end, unbroken: first.minutes() }
  may_need_lunch = @lunch is some(lunch) and first.start <= lunch.within.start
  Pace {
    actual: progress,
    with_breaks_alone: progress,
    lunch: if may_need_lunch { :ahead } else { :not_needed },
  }
}

// Returns none if the next interview can't be at this time.
pub fn Pauses.next(self, pace: Pace, time: Span) -> Pace? {
  var after = Pace {
    actual: @advance(pace.actual, time.minutes()),
    with_breaks_alone: @advance(pace.with_breaks_alone, time.minutes()),
    lunch: pace.lunch,
  }

  if pace.lunch is :ahead and @lunch is some(lunch) and pace.actual.end >= lunch.within.start {
    if time.start == pace.actual.end + lunch.minutes and time.start <= lunch.within.end {
      after.actual = Progress { end: time.end, unbroken: time.minutes() }
      after.lunch = :taken
    } else {
      after.lunch = :skipped
    }
  }

  if after.actual.end == time.end { after } else { none }
}

// Adds an interview, after a break if one is due.
fn Pauses.advance(self, progress: Progress, minutes: Int) -> Progress {
  if @breaks is some(breaks) and progress.unbroken + minutes > breaks.after_minutes {
    Progress { end: progress.end + breaks.minutes + minutes, unbroken: minutes }
  } else {
    Progress { end: progress.end + minutes, unbroken: progress.unbroken + minutes }
  }
}

fn Pauses.may_end(self, pace: Pace) -> Bool {
  needs_lunch = pace.lunch is not :not_needed
    and @lunch is some(lunch)
    and pace.with_breaks_alone.end >= lunch.within.end
  needs_lunch == (pace.lunch is :taken)
}

// Searching

pub fn Pauses.are_off(self) -> Bool { @breaks is none and @lunch is none }

// Lists the minutes that there may be between two interviews: no pause, a break or lunch.
pub fn Pauses.gaps(self) -> [Int?; 3] { [0, @breaks?.minutes, @lunch?.minutes] }

// Says whether a day might go on to the interviews that are waiting, and be over by `close`. A no
// is always right, and so is a yes if there are none.
pub fn Pauses.might_finish<T>(
  self,
  pace: Pace,
  waiting: [T],
  minutes_of: fn(T) -> Int,
  close: Int,
) -> Bool {
  if waiting.is_empty() { return pace.actual.end <= close and @may_end(pace) }

  var end = pace.actual.end + waiting.sum(each => minutes_of(each))
  if @breaks is some(breaks) {
    // No order has fewer breaks than this. An interview over the limit fills just one stretch.
    limit = Int(breaks.after_minutes)
    total = min(pace.actual.unbroken, limit) + waiting.sum(each => min(minutes_of(each), limit))
    end += breaks.minutes * (total.ceil_div(limit) - 1)
  }

  if @lunch is some(lunch) and end >= lunch.within.end {
    if pace.lunch is :skipped { return false }
    if pace.lunch is :ahead { end += lunch.minutes - (@breaks?.minutes else 0) }
  }

  end <= close
}

// Returns the times that a start gives to interviews of these lengths, in this order, unless that
// start can't be used or the day wouldn't be over by `close`.
pub fn Pauses.times_from(self, start: Int, lengths: [Int], close: Int) -> List<Span>? {
  if start + lengths[0] > close { return none }
  first = Span { start, end: start + lengths[0] }
  [first] + try @times_after(@begin(first), lengths[1..], close)
}

fn Pauses.times_after(self, pace: Pace, lengths: [Int], close: Int) -> List<Span>? {
  if not @might_finish(pace, lengths, minutes => minutes, close) { return none }
  minutes = lengths.first() else return []
  for gap in @gaps() {
    start = pace.actual.end + (gap else continue)
    if start + minutes > close { continue }
    time = Span { start, end: start + minutes }
    after = @next(pace, time) else continue
    if @times_after(after, lengths[1..], close) is some(rest) { return [time] + rest }
  }

  none
}

// Says whether these times might be part of a day, which may begin before them. A no is always
// right.
pub fn Pauses.might_include(self, times: [Span]) -> Bool {
  var unbroken = times[0].minutes(), has_paused = false, has_lunch = false
  for at in 1..times.size {
    (before, time) = (times[at - 1], times[at])
    gap = time.start - before.end
    if @lunch is some(lunch) and gap == lunch.minutes {
      first_to_end = times.find_where(each => each.end >= lunch.within.start)
      if first_to_end != at - 1 or time.start > lunch.within.end { return false }
      has_lunch = true
    } else if gap == 0 or has_paused {
      // The first break can't be judged, since earlier interviews may make it due.
      if @advance(Progress { end: before.end, unbroken }, time.minutes()).end != time.end {
        return false
      }
    }

    has_paused = has_paused or gap > 0
    unbroken = time.minutes() + if gap == 0 { unbroken } else { 0 }
  }

  whole = Span { start: times[0].start, end: times[times.size - 1].end }
  has_lunch or not (@lunch is some(lunch) and whole.covers(lunch.within))
}

// Once the rest of a day can't change whether its lunch was right, its pauses no longer depend on
// the clock. Paces that differ only in that are then made equal.
pub fn Pauses.simplified(self, pace: Pace, minutes_left: Int) -> Pace {
  is_lunch_right = pace.lunch is :not_needed
    or (pace.lunch is :taken
      and @lunch is some(lunch)
      and pace.with_breaks_alone.end + minutes_left >= lunch.within.end)
  if not is_lunch_right { return pace }

  progress = Progress { end: 0, unbroken: pace.actual.unbroken }
  Pace { actual: progress, with_breaks_alone: progress, lunch: :not_needed }
}
