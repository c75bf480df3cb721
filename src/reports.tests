import ./drawn
import ./model
import ./planner
import ./requests { Request }
import ./samples
import ./times { Date, Entry, Span }

fn has_minute(entries: [Entry], date: Date, minute: Int) -> Bool {
  entries.any(
    entry => entry.time.start <= minute < entry.time.end and match entry.days {
      :weekly(weekdays) => weekdays.has(date.weekday())
      :dated(first, last) => first <= date <= last
    }
  )
}

// Reads the request's own calendars a minute at a time, and takes nothing from Python.
fn is_free(request: Request, name: Str, date: Date, span: Span) -> Bool {
  interviewer =
    request.interviewers.first_where(each => each.name == name) else panic("they're listed")
  for minute in span.start..span.end {
    if not has_minute(interviewer.hours, date, minute)
        or has_minute(interviewer.busy, date, minute) {
      return false
    }
  }

  true
}

test "just those who aren't free for a confirmed interview are pointed out, whatever its date" {
  set_time_limit(120s)
  var free = 0, not_free = 0
  for seed in 0..1000 {
    request = drawn.finished_days_request(seed)
    var expected = List<CalendarClash>()
    for candidate, booking in request.bookings {
      if not booking.confirmed { continue }
      for session in booking.sessions {
        for interviewer in session.panel {
          if is_free(request, interviewer, booking.date, session.time) {
            free += 1
          } else {
            expected.push(CalendarClash { candidate, skill: session.skill, interviewer })
          }
        }
      }
    }

    expect (seed, planner.plan(request, effort: 2).calendar_clashes) == (seed, expected)
    not_free += expected.size
  }

  expect free > 500 and not_free > 500  // Otherwise these requests would only test one side.
}

test "confirmed days stay and use up their own week, and bring in no other week" {
  set_time_limit(120s)
  for seed in 0..1000 {
    request = drawn.finished_days_request(seed)
    report = planner.plan(request, effort: 2)
    expect (seed, Set.of(report.bookings.keys()))
      == (seed, model.who_is_booked(legacy.baseline(request)))

    var dates = request.candidates.flat_map(each => each.available.map(period => period.date))
    for name, booking in request.bookings {
      if not booking.confirmed { continue }
      expect (seed, report.bookings.get(name)) == (seed, booking)
      dates.push(booking.date)
    }

    expect (seed, Set.of(report.loads.map(load => load.week)))
      == (seed, Set.of(dates.map(date => date.monday())))
  }
}

test "a booking that no longer works is revised or withdrawn, and one that does is never withdrawn" {
  set_time_limit(120s)
  var seen = Map<Status, Int>()
  for draw in drawn.draws([:small, :stale, :stale, :stale], 2000) {
    request = draw.request()
    report = planner.plan(request, effort: 2)
    baseline = legacy.baseline(request)
    kept = model.kept_bookings(baseline)
    expect report.statuses.keys() == request.candidates.map(each => Text(each.name))

    for candidate in request.candidates {
      now = report.bookings.get(candidate.name)
      expected: Status = match request.bookings.get(candidate.name) {
        none => if now is none { :unbooked } else { :new }
        some(was) if was.confirmed => :confirmed
        some(was) if now == was and model.could_work(baseline, candidate) => :unchanged
        some(_) => if now is none and not kept.has(candidate.name) { :withdrawn } else { :revised }
      }

      expect (draw, report.statuses[candidate.name]) == (draw, expected)
      seen.increment(expected)
    }

    left_out = report.statuses.keys().filter(name => not report.bookings.has(name))
    expect (draw, report.unbooked.map(each => each.candidate)) == (draw, left_out)
  }

  for status in Status.all { expect seen[status] > 200 }
}

test "the loads have each week and interviewer once, in order, with their count and limit" {
  set_time_limit(120s)
  for draw in drawn.draws([:stale, :finished_days], 1000) {
    request = draw.request()
    report = planner.plan(request, effort: 2)
    var dates = request.candidates.flat_map(each => each.available.map(period => period.date))
    dates.append(report.bookings.values().map(day => day.date))
    dates.sort()
    dates.dedup_by(date => date.iso_week())

    expected = dates.flat_map(date => request.interviewers.map(each => Load {
      week: samples.days_after(date, 1 - date.weekday()),
      interviewer: each.name,
      interviews: model.load(report.bookings, each.name, date),
      limit: each.weekly_limit,
    }))

    expect (draw, report.loads) == (draw, expected)
  }
}

// Columns are padded to line up, so this compares lines by their words.
fn words_by_line(text: Str) -> List<Text> {
  text.lines().map(line => line.words().map(word => Text(word)).join(" "))
}

test "the text has every day and load, and the JSON reads back as the same report" {
  set_time_limit(120s)
  for draw in drawn.draws([:stale, :finished_days], 300) {
    request = draw.request()
    report = planner.plan(request, effort: 2)
    expect json.decode_strict<Report>(report.as_json()) == report

    var expected = List<Text>()
    if not report.bookings.is_empty() { expected.append(["", "Schedules"]) }
    for each in request.candidates {
      day = report.bookings.get(each.name) else continue
      weekday = ["Thu", "Fri", "Sat", "Sun", "Mon", "Tue", "Wed"][day.date.day_number() % 7]
      expected.push("{each.name}: {weekday} {day.date} ({report.statuses[each.name].name})")
      for one in day.sessions {
        expected.push("{one.time} {one.skill} {one.panel.join(", ")}")
      }
    }

    if not report.loads.is_empty() { expected.append(["", "Interviewer loads"]) }
    for at, load in report.loads {
      if at % request.interviewers.size == 0 { expected.push("Week of {load.week}") }
      expected.push("{load.interviewer} {load.interviews} of {load.limit}")
    }

    expect words_by_line(report.as_text())[1..].first_items(expected.size) == expected
  }
}

test "a pause widens no column" {
  sessions = [
    Session { skill: "qa", time: samples.span("09:00-10:00"), panel: ["Ada"] },
    Session { skill: "ops", time: samples.span("10:15-11:15"), panel: ["Bo"] },
  ]

  expect planner.plan(samples.request([], []), effort: 2).sessions_text(sessions) == """
    09:00-10:00  qa   Ada
    10:00-10:15  break
    10:15-11:15  ops  Bo

    """
}

test "each kind of failure is put in words" {
  request = samples.request(
    [
      samples.interviewer("Ada", "coding", 5, ["Mon 09:00-10:00"]),
      samples.interviewer("Bo", "coding", 0, ["Mon"]),
      samples.interviewer("Cy", "coding", 5, ["Tue"]),
      samples.interviewer("Di", "design security values", 5, ["Mon"]),
      samples.interviewer("Ed", "design security values", 5, ["Mon"]),
    ],
    [
      samples.candidate("Jo", "coding", ["11"]),
      samples.candidate("Kim", "coding", ["11"]),
      samples.candidate("Lee", "design", ["11 09:00-09:59"]),
      samples.candidate("Max", "design security values", ["11"]),
    ],
  )

  var report = planner.plan(request, effort: 2)
  report.unbooked[0].certainty = :day_in_doubt
  report.unbooked[2].certainty = :blame_in_doubt
  expect report.unbooked_text() == """
    Kim: short of interviewers for coding
      coding, not free when the candidate is: Cy
      coding, at the weekly limit: Bo
      coding, with other candidates: Ada
      The search stopped early, so a higher --effort may find a day.
    Lee: never available for long enough
    Max: too few people are qualified for design, security and values together
      design, free, but not enough to make up the whole day: Di, Ed
      security, free, but not enough to make up the whole day: Di, Ed
      values, free, but not enough to make up the whole day: Di, Ed
      The search stopped early, so a higher --effort may name fewer skills.

    """
}
