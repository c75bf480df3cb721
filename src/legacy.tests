// These tests call the real Python.
import random
import time
import ./drawn
import ./model
import ./samples
import ./times { Date, Entry, Span }

const week: [u8] = embed "../examples/week.json"

test "the old scheduler keeps existing bookings, and misses days that need another order" {
  request = requests.read(week)
  expect baseline(request).first_come == request.bookings
}

test "a new booking comes back whole" {
  var request = requests.read(week)
  kim = request.bookings.swap_remove("Kim")
  expect baseline(request).first_come.get("Kim") == kim
}

test "the first and last years cross to Python and back" {
  request = requests.read(week.replace("2027-01-11", each("0001-01-01", "9999-12-31")))
  var booked = baseline(request).first_come
  expect booked.swap_remove("Noor") is not none  // Jo no longer uses up Cy's week.
  expect booked == request.bookings
}

// These bookings decide who is sure of a day, and no check on a run would notice one too few.
test "Python keeps the bookings that still work, and books the rest first come, first served" {
  set_time_limit(120s)
  var kept = 0, dropped = 0
  for seed in 0..2000 {
    answer = baseline(drawn.stale_request(seed))
    expect (seed, answer.first_come) == (seed, model.first_come(answer))
    for name, day in answer.request.bookings {
      if day.confirmed { continue }
      if answer.first_come.get(name) == day { kept += 1 } else { dropped += 1 }
    }
  }

  expect kept > 1000 and dropped > 1000  // Otherwise these requests would only test one side.
}

test "Python keeps shaped days that still work, and books the rest first come, first served" {
  set_time_limit(120s)
  for seed in 0..2000 {
    answer = baseline(drawn.shaped_request(seed))
    expect (seed, answer.first_come) == (seed, model.first_come(answer))
  }
}

// Each row says whether the days include Sunday 10 January 2027, and the Monday after it.
table SampleDays | text: Str                | on_sunday: Bool | on_monday: Bool {
  weekdays       | "Mon-Fri"                | false           | true
  wrapped        | "Sat-Mon"                | true            | true
  sunday         | "2027-01-10"             | true            | false
  leave          | "2027-01-11..2027-02-01" | false           | true
  past           | "2026-12-20..2027-01-09" | false           | false
}

fn entries(lines: [(SampleDays, Span)]) -> List<Entry> {
  lines.map(((days, span)) => Entry.read("{days.text} {span}") else panic("that's an entry"))
}

fn covers(lines: [(SampleDays, Span)], date: Date, minute: Int) -> Bool {
  lines.any(((days, span)) => {
    is_that_day = if date.day == 10 { days.on_sunday } else { days.on_monday }
    is_that_day and span.start <= minute < span.end
  })
}

test "a minute is free just if it's in working hours and not busy" (
  hours: List<(SampleDays, Span)>,
  busy: List<(SampleDays, Span)>,
) {
  dates: List<Date> = [10, 11].map(day => time.Date.of(2027, 1, day) else panic("that's a date"))
  ada = Interviewer {
    name: "Ada",
    skills: [],
    weekly_limit: 1,
    hours: entries(hours),
    busy: entries(busy),
  }

  free = OldScheduler.free_periods([ada], Map.of_pairs([("Ada", dates)]))["Ada"]
  for date in dates {
    for minute in 0..times.minutes_per_day {
      is_free = free.any(each => each.date == date and each.time.start <= minute < each.time.end)
      expect is_free == (covers(hours, date, minute) and not covers(busy, date, minute))
    }
  }

  expect times.merged(free) == free
}

// A drawn calendar covers three weeks from one of these Mondays. They take in the first date, a new
// year, a leap day and a February that has none.
const first_mondays: List<Text> = ["0001-01-01", "2026-12-21", "2028-02-21", "2100-02-22"]
const days_drawn = 21
const day_names: List<Text> = ["Mon", "Tue", "Wed", "Thu", "Fri", "Sat", "Sun"]

// A line as a recruiter writes it, and what they mean by it. Days count from the first Monday.
data DrawnLine { text: Text, days: List<Int>, time: Span }

fn date_of(monday: Date, day: Int) -> Date { monday.plus_days(day) else panic("that's a date") }

fn draw_line(edit rng: random.Rng, monday: Date) -> DrawnLine {
  ends = rng.sample([0, 1, 540, 599, 600, 601, 720, 1020, 1439, 1440], 2).sorted()
  span = Span { start: ends[0], end: ends[1] }
  (text, days) = if rng.chance(0.5) {
    draw_dates(edit rng, monday)
  } else {
    draw_weekdays(edit rng)
  }

  if rng.chance(0.1) {
    return DrawnLine { text, days, time: Span { start: 0, end: 1440 } }
  }

  DrawnLine { text: "{text} {span}", days, time: span }
}

fn draw_dates(edit rng: random.Rng, monday: Date) -> (Text, List<Int>) {
  first = rng.below(days_drawn)
  if rng.chance(0.3) { return ("{date_of(monday, first)}", [first]) }
  count = rng.between(1, 15)
  text = "{date_of(monday, first)}..{date_of(monday, first + count - 1)}"
  (text, List.filled_by(count, at => first + at))
}

fn draw_weekdays(edit rng: random.Rng) -> (Text, List<Int>) {
  var ranges = List<Text>(), days = List<Int>()
  for _ in 0..rng.between(1, 3) {
    first = rng.below(7)
    count = if rng.chance(0.5) { 1 } else { rng.between(2, 7) }
    last_name = day_names[(first + count - 1) % 7]
    ranges.push(if count == 1 { last_name } else { "{day_names[first]}-{last_name}" })
    for day in 0..days_drawn {
      if (day + 7 - first) % 7 < count { days.push(day) }
    }
  }

  (ranges.join(","), days)
}

// Marks the working minutes, rubs out the busy ones, and returns each run that's left.
fn free_spans(hours: [DrawnLine], busy: [DrawnLine], day: Int) -> List<Span> {
  var is_free = List.filled(times.minutes_per_day, false)
  for line in hours {
    if line.days.has(day) { is_free[line.time.start..line.time.end].fill(true) }
  }

  for line in busy {
    if line.days.has(day) { is_free[line.time.start..line.time.end].fill(false) }
  }

  var spans = List<Span>(), start = 0
  for run in is_free.chunks_by(each => each) {
    if run[0] { spans.push(Span { start, end: start + run.size }) }
    start += run.size
  }

  spans
}

fn read_lines(lines: [DrawnLine]) -> List<Entry> {
  lines.flat_map(line => samples.entries([line.text]))
}

test "each interviewer gets the free periods of their own calendar, on their own dates" {
  set_time_limit(120s)
  var periods_seen = 0
  for seed in 0..300 {
    var rng = random.new(seed), interviewers = List<Interviewer>()
    var dates: CalendarDates = Map(), expected: FreePeriods = Map()
    monday = time.Date.parse(first_mondays[seed % first_mondays.size]) else panic("that's a date")
    for number in 0..rng.between(2, 4) {
      name = "i{number}"
      hours = List.filled_by(rng.below(8), _ => draw_line(edit rng, monday))
      busy = List.filled_by(rng.below(6), _ => draw_line(edit rng, monday))
      interviewers.push(Interviewer {
        name,
        skills: [],
        weekly_limit: 1,
        hours: read_lines(hours),
        busy: read_lines(busy),
      })

      // As in a real run, the dates may repeat and be out of order.
      asked = List.filled_by(rng.below(12), _ => rng.below(days_drawn))
      dates[name] = asked.map(day => date_of(monday, day))
      expected[name] = Set.of(asked).keys().sorted().flat_map(day => {
        free_spans(hours, busy, day).map(span => Period { date: date_of(monday, day), time: span })
      })

      periods_seen += expected[name].size
    }

    expect (seed, OldScheduler.free_periods(interviewers, dates)) == (seed, expected)
  }

  expect periods_seen > 2000  // Otherwise these calendars would be too empty to test much.
}
