// Runs the command on requests with confirmed days, which stay whatever the calendars say.
import json
import system { FakeDisk, FakeEnv, FakeLog, FakeStdout }
import ../main { report_for, run_on }
import ../pauses { Breaks }
import ../requests
import ../samples { candidate, january, set_calendar }

const week: [u8] = embed "../../examples/week.json"

with Env = FakeEnv.new(),
  Fs, Disk = FakeDisk.new(),
  Log = FakeLog.new(),
  Stdout, Console = FakeStdout.new()

// Jo has a confirmed day on Monday 2027-01-11, when no candidate is available.
const finished_day: [u8] = embed "../../examples/finished_day.json"

const finished_day_report = """
  Booked 2 of 2 candidates. The old scheduler books 2.

  Schedules
    Jo: Mon 2027-01-11 (confirmed)
      09:00-09:45  security  Cy
      09:45-10:15  values    Bo, Di
    Kim: Thu 2027-01-14 (new)
      09:00-09:45  security  Cy

  Interviewer loads
    Week of 2027-01-11
      Bo  1 of 5
      Cy  2 of 2
      Di  1 of 4

  """

const clashes_title = "\nConfirmed, but not free in the calendar\n"

test "a confirmed booking stays when a calendar changes, and is pointed out" {
  expect run_on(week.replace("2027-01-14..2027-01-15", "2027-01-11 10:00-11:00")) == 0
  expect Stdout.out.contains("Jo: Mon 2027-01-11 (confirmed)")
  expect Stdout.out.contains("not free in the calendar\n  Di, for values with Jo\n")
}

test "free interviewers aren't pointed out for a finished day" {
  expect run_on(finished_day) == 0
  expect Stdout.out == finished_day_report
}

test "one busy minute in a finished day is pointed out" {
  var request = requests.read(finished_day)
  set_calendar(edit request, "Bo", busy: ["2027-01-11 10:14-11:00"])
  expect report_for(request) == finished_day_report + clashes_title + "  Bo, for values with Jo\n"
}

test "busy times that only touch an interview, and hours that join up in it, are no clash" {
  var request = requests.read(finished_day)
  set_calendar(edit request, "Bo", busy: ["Mon 09:00-09:45", "2027-01-11 10:15-11:00"])
  set_calendar(edit request, "Cy", hours: ["Mon-Fri 09:00-09:30", "Mon-Fri 09:30-17:00"])
  set_calendar(edit request, "Di", busy: ["2027-01-12..2027-01-15"])
  expect report_for(request) == finished_day_report
}

test "a confirmed day that was moved is judged by the hours of its new date" {
  var request = requests.read(finished_day)
  request.candidates[0] = candidate("Jo", "security values", ["11 09:00-12:00"])
  request.bookings["Jo"].date = january(16)
  set_calendar(edit request, "Bo", hours: ["Mon-Fri 09:00-17:00", "Sat 09:00-12:00"])
  set_calendar(edit request, "Di", hours: ["Mon-Fri 09:00-17:00", "2027-01-16 09:00-10:00"])
  expect report_for(request)
    == finished_day_report.replace("Mon 2027-01-11", "Sat 2027-01-16")
      + clashes_title
      + "  Cy, for security with Jo\n  Di, for values with Jo\n"
}

test "a finished day counts toward its week's limits" {
  var request = requests.read(finished_day)
  request.interviewers[1].weekly_limit = 1
  expect report_for(request) == """
    Booked 1 of 2 candidates. The old scheduler books 1.

    Schedules
      Jo: Mon 2027-01-11 (confirmed)
        09:00-09:45  security  Cy
        09:45-10:15  values    Bo, Di

    Interviewer loads
      Week of 2027-01-11
        Bo  1 of 5
        Cy  1 of 1
        Di  1 of 4

    Not booked
      Kim: short of interviewers for security
        security, at the weekly limit: Cy

    """
}

test "someone who has left keeps their finished day, and gets no more once their hours end" {
  var request = requests.read(finished_day)
  set_calendar(edit request, "Cy", hours: ["2027-01-11..2027-01-13 09:00-17:00"])
  report = report_for(request)
  expect report.contains("Jo: Mon 2027-01-11 (confirmed)")
  expect report.ends_with("security, not free when the candidate is: Cy\n")
}

test "a day in an earlier week has that week's limits and calendars" {
  var request = requests.read(finished_day)
  request.bookings["Jo"].date = january(8)
  request.interviewers[1].weekly_limit = 1
  set_calendar(edit request, "Di", busy: ["2027-01-04..2027-01-08"])
  expect report_for(request) == """
    Booked 2 of 2 candidates. The old scheduler books 2.

    Schedules
      Jo: Fri 2027-01-08 (confirmed)
        09:00-09:45  security  Cy
        09:45-10:15  values    Bo, Di
      Kim: Thu 2027-01-14 (new)
        09:00-09:45  security  Cy

    Interviewer loads
      Week of 2027-01-04
        Bo  1 of 5
        Cy  1 of 1
        Di  1 of 4
      Week of 2027-01-11
        Bo  0 of 5
        Cy  1 of 1
        Di  0 of 4

    Confirmed, but not free in the calendar
      Di, for values with Jo

    """
}

test "the JSON report has only the real clashes, even if no candidate is available at all" {
  var request = requests.read(finished_day)
  _ = request.candidates.pop()
  set_calendar(edit request, "Cy", busy: ["Mon 09:30-09:40"])
  expected = """
    \{
      "summary": \{"candidates": 1, "booked": 1, "booked_by_old_scheduler": 1},
      "bookings": \{"Jo": \{"confirmed": true, "date": "2027-01-11", "sessions": [
        \{"skill": "security", "time": "09:00-09:45", "panel": ["Cy"]},
        \{"skill": "values", "time": "09:45-10:15", "panel": ["Bo", "Di"]}
      ]}},
      "statuses": \{"Jo": "confirmed"},
      "loads": [
        \{"week": "2027-01-11", "interviewer": "Bo", "interviews": 1, "limit": 5},
        \{"week": "2027-01-11", "interviewer": "Cy", "interviews": 1, "limit": 2},
        \{"week": "2027-01-11", "interviewer": "Di", "interviews": 1, "limit": 4}
      ],
      "unbooked": [],
      "calendar_clashes": [\{"candidate": "Jo", "skill": "security", "interviewer": "Cy"}]
    }
    """

  expect report_for(request, ["--json"]) == json.pretty(expected) + "\n"
}

test "with breaks or lunch, a confirmed day may have any pause, which is named by lunch's hours" {
  (has_lunch, values, line) = each(
    (true, "09:46-10:16", "09:45-09:46  break"),
    (true, "12:44-13:14", "09:45-12:44  break"),
    (true, "12:45-13:15", "09:45-12:45  lunch"),
    (false, "12:45-13:15", "09:45-12:45  break"),
  )

  var request = requests.read(finished_day)
  if has_lunch {
    request.lunch = samples.lunch()
  } else {
    request.breaks = Breaks { after_minutes: 120, minutes: 15 }
  }

  request.bookings["Jo"].sessions[1].time = samples.span(values)
  expect report_for(request) == finished_day_report.replace("09:45-10:15", "{line}\n    {values}")
}
