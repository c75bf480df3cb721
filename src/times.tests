expect Span.read("09:05-24:00") == Span { start: 545, end: 1440 }
expect Entry.read("Sun-Tue,Fri 09:00-17:00")?.days == :weekly([7, 1, 2, 5])
expect Period.read("2027-01-11") == Period.read("2027-01-11 00:00-24:00")
expect Entry.read("2027-01-11") == Entry.read("2027-01-11..2027-01-11 00:00-24:00")

test "a span that's empty, backward or misspelled is refused" {
  text = each("", "09:00", "09:00-09:00", "22:00-02:00", "9:00-10:00", "09:60-11:00", "09:00-24:01")
  expect Span.read(text) is none
}

test "days that don't exist or run backward are refused" {
  text = each("", "Monday", "Mon-", "Mon,", "Mon ", "2027-02-30", "2027-01-12..2027-01-11")
  expect Entry.read(text) is none
}

test "a period reads back as it's written" (period: Period) {
  expect Period.read("{period}") == period
}

test "merging keeps the same minutes, in periods that don't touch" (spans: List<(Bool, Span)>) {
  periods = spans.map(((is_later, span)) => Period {
    date: time.Date.from_day_number(Int(is_later)),
    time: span,
  })

  joined = merged(periods)
  expect minutes_of(joined) == minutes_of(periods)
  for at in 1..joined.size {
    expect (joined[at - 1].date, joined[at - 1].time.end) < (joined[at].date, joined[at].time.start)
  }
}

fn minutes_of(periods: [Period]) -> List<Bool> {
  var covered = List.filled(2 * minutes_per_day, false)
  for period in periods {
    midnight = period.date.day_number() * minutes_per_day
    covered[midnight + period.time.start..midnight + period.time.end].fill(true)
  }

  covered
}
