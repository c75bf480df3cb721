// The breaks and the lunch between a day's interviews.
import ./times { Length, Span }

pub data Breaks { after_minutes: Length, minutes: Length }

pub data Lunch { minutes: Length, within: Span }
  where minutes <= within.minutes(), "minutes must fit inside within"

// A request's settings for them.
pub data Pauses { breaks: Breaks?, lunch: Lunch? }

// When a day's latest interview ends, and how many minutes it has then run without a pause.
pub data Progress { end: Int, unbroken: Int }

// Whether a day needs lunch depends on how it ends. So it may take lunch or skip it when the time
// comes, and `may_end` says if that was right.
pub type LunchChoice = not_needed | ahead | taken | skipped

// All that matters about the beginning of a day, for the pauses in the rest of it.
pub data Pace { actual: Progress, with_breaks_alone: Progress, lunch: LunchChoice }

// Says whether interviews at these times have exactly the pauses that they should.
pub fn Pauses.are_right_for(self, times: [Span]) -> Bool {
  @pace_of(times) is some(pace) and @may_end(pace)
}

// Returns none if no day can begin with these times.
pub fn Pauses.pace_of(self, times: [Span]) -> Pace? {
  var pace = @begin(try times.first())
  for at in 1..times.size { pace = try @next(pace, times[at]) }
  pace
}

pub fn Pauses.begin(self, first: Span) -> Pace {
  progress = Progress { end: first.end, unbroken: first.minutes() }
  may_need_lunch = @lunch is some(lunch) and first.start <= lunch.within.start
  Pace {
    actual: progress,
    with_breaks_alone: progress,
    lunch: if may_need_lunch { :ahead } else { :not_needed },
  }
}

// Returns none if the next interview can't be at this time.
pub fn Pauses.next(self, pace: Pace, time: Span) -> Pace? {
  var after = Pace {
    actual: @advance(pace.actual, time.minutes()),
    with_breaks_alone: @advance(pace.with_breaks_alone, time.minutes()),
    lunch: pace.lunch,
  }

  if pace.lunch is :ahead and @lunch is some(lunch) and pace.actual.end >= lunch.within.start {
    if time.start == pace.actual.end + lunch.minutes and time.start <= lunch.within.end {
      after.actual = Progress { end: time.end, unbroken: time.minutes() }
      after.lunch = :taken
    } else {
      after.lunch = :skipped
    }
  }

  if after.actual.end == time.end { after } else { none }
}

// Adds an interview, after a break if one is due.
fn Pauses.advance(self, progress: Progress, minutes: Int) -> Progress {
  if @breaks is some(breaks) and progress.unbroken + minutes > breaks.after_minutes {
    Progress { end: progress.end + breaks.minutes + minutes, unbroken: minutes }
  } else {
    Progress { end: progress.end + minutes, unbroken: progress.unbroken + minutes }
  }
}

fn Pauses.may_end(self, pace: Pace) -> Bool {
  needs_lunch = pace.lunch is not :not_needed
    and @lunch is some(lunch)
    and pace.with_breaks_alone.end >= lunch.within.end
  needs_lunch == (pace.lunch is :taken)
}
