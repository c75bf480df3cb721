// Times of day, periods and calendar entries, as a request writes them. All are on one local clock.
import time
import ./guarantees

pub const minutes_per_day = 1440

// Minutes since midnight. The last value is 24:00.
pub type Minute = Int where 0 <= it <= minutes_per_day
pub type Length = Int where 1 <= it <= minutes_per_day

// Python's dates begin with the year 1.
pub type Date = time.Date where it.year >= 1, "must not be in the year 0"

fn read_date(text: Str) -> Date? {
  date = try time.Date.parse(text)
  if date.year >= 1 { date } else { none }
}

// Part of a day, such as 09:00-10:30. It leaves out its end.
pub data Span { start: Minute, end: Minute } where start < end

pub fn Span.minutes(self) -> Int { @end - @start }
pub fn Span.covers(self, other: Span) -> Bool { @start <= other.start and other.end <= @end }
pub fn Span.overlaps(self, other: Span) -> Bool { @start < other.end and other.start < @end }

pub fn Span.shared_minutes(self, other: Span) -> Int {
  max(min(@end, other.end) - max(@start, other.start), 0)
}

// Returns what's left before and after the other span.
pub fn Span.without(self, other: Span) -> List<Span> {
  claim every minute in 0..minutes_per_day {
    (any part in result { part.has(minute) }) == (@has(minute) and not other.has(minute))
  }

  var parts = List<Span>()
  if @start < other.start {
    parts.push(Span { start: @start, end: min(@end, other.start) })
  }

  if other.end < @end {
    parts.push(Span { start: max(@start, other.end), end: @end })
  }

  parts
}

// Says whether any of the free spans has this many minutes inside a window.
pub fn has_gap(free: [Span], window: Span, minutes: Int) -> Bool {
  free.any(span => span.shared_minutes(window) >= minutes)
}

pub spec fn Span.has(self, minute: Int) -> Bool { @start <= minute < @end }

pub Span is Shown {
  fn text(self) -> Text { "{minute_text(@start)}-{minute_text(@end)}" }
}

pub Span is FromText {
  misfit = "must be a start and a later end, such as 09:00-10:30"

  fn read(text: Str) -> Span? {
    (first, last) = text.cut('-')
    start = try read_minute(first)
    end = try read_minute(try last)
    if start < end { Span { start, end } } else { none }
  }
}

fn minute_text(minute: Minute) -> Text { "{(minute / 60).zero_pad(2)}:{(minute % 60).zero_pad(2)}" }

fn read_minute(text: Str) -> Minute? {
  (hour_digits, some(minute_digits)) = text.cut(':') else return none
  if hour_digits.size != 2 or minute_digits.size != 2 { return none }
  hours = try hour_digits.parse_digits(10)
  minutes = try minute_digits.parse_digits(10)
  if hours > 24 or minutes > 59 { return none }
  Minute.of(hours * 60 + minutes)
}

// A span on one date, such as 2027-01-11 09:00-12:00.
pub data Period { date: Date, time: Span }

pub Period is Shown {
  fn text(self) -> Text { "{@date} {@time}" }
}

pub Period is FromText {
  misfit = "must be a date and a time, such as 2027-01-11 09:00-12:00"

  fn read(text: Str) -> Period? {
    (date, span) = text.cut(' ')
    Period { date: try read_date(date), time: try span_or_whole_day(span) }
  }
}

fn span_or_whole_day(text: Str?) -> Span? {
  if text is some(span) { Span.read(span) } else { Span { start: 0, end: minutes_per_day } }
}

// Puts periods in order, and joins those that touch or overlap.
pub fn merged(periods: [Period]) -> List<Period> {
  claim guarantees.have_same_minutes(result, periods)

  sorted = periods.sorted_by(each => (each.date, each.time.start))
  var joined = List<Period>()
  for at, period in sorted {
    invariant guarantees.have_same_minutes(joined, sorted[..at])
    invariant if joined.last() is some(last) {
      any earlier in sorted[..at] {
        earlier.date == last.date and earlier.time.start == last.time.start
      }
    }

    if edit joined.last() is some(last) {
      if last.date == period.date and period.time.start <= last.time.end {
        last.time = Span { start: last.time.start, end: max(last.time.end, period.time.end) }
        continue
      }
    }

    joined.push(period)
  }

  joined
}

// A line of a calendar, such as Mon-Fri 09:00-17:00 or 2027-01-11..2027-01-13.
pub data Entry { days: Days, time: Span }
pub type Days = weekly(weekdays: List<Weekday>) | dated(first: Date, last: Date)
pub type Weekday = Int where 1 <= it <= 7

const weekday_names: List<Text> = ["Mon", "Tue", "Wed", "Thu", "Fri", "Sat", "Sun"]

pub fn weekday_name(weekday: Weekday) -> Text { weekday_names[weekday - 1] }

pub Entry is Shown {
  fn text(self) -> Text {
    match @days {
      :weekly(weekdays) => "{weekdays.map(day => weekday_name(day)).join(",")} {@time}"
      :dated(first, last) => "{first}..{last} {@time}"
    }
  }
}

pub Entry is FromText {
  misfit = "must be days and perhaps a time, such as Mon-Fri 09:00-17:00 or 2027-01-11"

  fn read(text: Str) -> Entry? {
    (days, span) = text.cut(' ')
    Entry {
      days: try (read_dates(days) else read_weekdays(days)),
      time: try span_or_whole_day(span),
    }
  }
}

fn read_dates(text: Str) -> Days? {
  (from, to) = text.cut_text("..")
  first = try read_date(from)
  last = try read_date(to else from)
  if first <= last { :dated(first, last) } else { none }
}

// A range may run through the end of the week, as Sun-Thu does.
fn read_weekdays(text: Str) -> Days? {
  var weekdays = List<Weekday>()
  for range in text.split(',') {
    (from, to) = range.cut('-')
    first = try weekday_names.find(from)
    last = try weekday_names.find(to else from)
    for offset in 0..=(last - first).floor_mod(7) { weekdays.push((first + offset) % 7 + 1) }
  }

  :weekly(weekdays)
}
