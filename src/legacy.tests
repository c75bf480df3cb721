// These tests call the real Python.
import time
import ./times { Date, Entry, Span }

const week: [u8] = embed "../examples/week.json"

test "the old scheduler keeps existing bookings, and misses days that need another order" {
  request = requests.read(week)
  expect baseline(request).first_come == request.bookings
}

test "a new booking comes back whole" {
  var request = requests.read(week)
  kim = request.bookings.swap_remove("Kim")
  expect baseline(request).first_come.get("Kim") == kim
}

test "the first and last years cross to Python and back" {
  request = requests.read(week.replace("2027-01-11", each("0001-01-01", "9999-12-31")))
  var booked = baseline(request).first_come
  expect booked.swap_remove("Noor") is not none  // Jo no longer uses up Cy's week.
  expect booked == request.bookings
}

// Each row says whether the days include Sunday 10 January 2027, and the Monday after it.
table SampleDays | text: Str                | on_sunday: Bool | on_monday: Bool {
  weekdays       | "Mon-Fri"                | false           | true
  wrapped        | "Sat-Mon"                | true            | true
  sunday         | "2027-01-10"             | true            | false
  leave          | "2027-01-11..2027-02-01" | false           | true
  past           | "2026-12-20..2027-01-09" | false           | false
}

fn entries(lines: [(SampleDays, Span)]) -> List<Entry> {
  lines.map(((days, span)) => Entry.read("{days.text} {span}") else panic("that's an entry"))
}

fn covers(lines: [(SampleDays, Span)], date: Date, minute: Int) -> Bool {
  lines.any(((days, span)) => {
    is_that_day = if date.day == 10 { days.on_sunday } else { days.on_monday }
    is_that_day and span.start <= minute < span.end
  })
}

test "a minute is free just if it's in working hours and not busy" (
  hours: List<(SampleDays, Span)>,
  busy: List<(SampleDays, Span)>,
) {
  dates: List<Date> = [10, 11].map(day => time.Date.of(2027, 1, day) else panic("that's a date"))
  ada = Interviewer {
    name: "Ada",
    skills: [],
    weekly_limit: 1,
    hours: entries(hours),
    busy: entries(busy),
  }

  free = OldScheduler.free_periods([ada], Map.of_pairs([("Ada", dates)]))["Ada"]
  for date in dates {
    for minute in 0..times.minutes_per_day {
      is_free = free.any(each => each.date == date and each.time.start <= minute < each.time.end)
      expect is_free == (covers(hours, date, minute) and not covers(busy, date, minute))
    }
  }

  expect times.merged(free) == free
}
