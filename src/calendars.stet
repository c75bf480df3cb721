// Python isn't trusted to read the calendars. Its free periods are checked against them here.
import ./guarantees
import ./legacy { FreePeriods }
import ./requests { Interviewer, Request }
import ./times { Date, Days, Entry, Period, Span }

pub data WrongFreePeriods { interviewer: Text }

pub fn check(request: Request, free: FreePeriods) {
  claim succeeds == guarantees.free_periods_are_right(request, free)

  dates = request.calendar_dates()
  for each in request.interviewers {
    is_right = free.get(each.name) is some(periods)
      and dates[each.name].all(date => are_right_on(periods, each, date))
    if not is_right { fail WrongFreePeriods { interviewer: each.name } }
  }
}

fn are_right_on(periods: [Period], interviewer: Interviewer, date: Date) -> Bool {
  claim result == guarantees.match_calendar(periods, interviewer, date)

  day = Day {
    hours: spans_on(interviewer.hours, date),
    busy: spans_on(interviewer.busy, date),
    free: periods_on(periods, date),
  }

  day.is_right()
}

fn spans_on(entries: [Entry], date: Date) -> List<Span> {
  claim every minute: Int {
    covers(result, minute) == guarantees.entries_cover(entries, date, minute)
  }

  entries.filter_map(entry => if falls_on(entry.days, date) { entry.time } else { none })
}

fn periods_on(periods: [Period], date: Date) -> List<Span> {
  claim every minute: Int {
    covers(result, minute) == guarantees.periods_cover(periods, date, minute)
  }

  claim every span in result {
    any period in periods { period.date == date and period.time == span }
  }

  claim every period in periods {
    if period.date == date { result.has(period.time) }
  }

  periods.filter_map(period => if period.date == date { period.time } else { none })
}

fn falls_on(days: Days, date: Date) -> Bool {
  match days {
    :weekly(weekdays) => weekdays.has(date.weekday())
    :dated(first, last) => first <= date <= last
  }
}

// One interviewer's calendar on one date, and when Python says that they're free.
data Day { hours: List<Span>, busy: List<Span>, free: List<Span> }

// Nothing changes except where a span starts or ends, so only those minutes need a look.
fn Day.is_right(self) -> Bool {
  claim result
    == ((every minute: Int { @agrees_at(minute) })
      and every span in @free { not @is_open(span.end) })

  is_right_at_edges =
    @is_right_at_edges_of(@hours) and @is_right_at_edges_of(@busy) and @is_right_at_edges_of(@free)
  if not is_right_at_edges { return false }
  prove every minute: Int { @agrees_at(minute) } by { edges_are_enough(self, minute) }
  not @free.any(span => has(@free, span.end))
}

fn Day.is_right_at_edges_of(self, spans: [Span]) -> Bool {
  claim result == @agrees_at_edges_of(spans)

  spans.all(span => @is_right_at(span.start) and @is_right_at(span.end))
}

fn Day.is_right_at(self, minute: Int) -> Bool {
  claim result == @agrees_at(minute)

  has(@free, minute) == (has(@hours, minute) and not has(@busy, minute))
}

fn has(spans: [Span], minute: Int) -> Bool { spans.any(span => span.start <= minute < span.end) }

spec fn covers(spans: [Span], minute: Int) -> Bool {
  any span in spans { span.has(minute) }
}

spec fn Day.is_open(self, minute: Int) -> Bool {
  covers(@hours, minute) and not covers(@busy, minute)
}

spec fn Day.agrees_at(self, minute: Int) -> Bool { covers(@free, minute) == @is_open(minute) }

spec fn Day.agrees_at_edges_of(self, spans: [Span]) -> Bool {
  every span in spans { @agrees_at(span.start) and @agrees_at(span.end) }
}

proof fn edges_are_enough(day: Day, minute: Int) {
  require day.agrees_at_edges_of(day.hours),
    day.agrees_at_edges_of(day.busy),
    day.agrees_at_edges_of(day.free)
  claim day.agrees_at(minute)

  if minute >= 0 { edges_are_enough(day, minute - 1) }
}
