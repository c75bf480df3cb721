// These tests run the real main, and the real Python unless they set its answer.
import glue
import json
import system { FakeDisk, FakeEnv, FakeLog, FakeStdout }
import ./bookings { Booking, Bookings }
import ./legacy { FreePeriods, OldScheduler }
import ./pauses { Breaks }
import ./requests { CalendarDates, Request }
import ./samples { candidate, confirmed_on, day_on, interviewer, january, set_calendar, team_for }

const week: [u8] = embed "../examples/week.json"
const week_report: [u8] = embed "../examples/week.txt"

with Env = FakeEnv.new(),
  Fs, Disk = FakeDisk.new(),
  Log = FakeLog.new(),
  Stdout, Console = FakeStdout.new()

fn run_on(request: [u8], options: List<Text> = []) -> u8 {
  Fs.files["request.json"] = copy request
  Env.arguments = options + ["request.json"]
  main()
}

fn report_for(request: Request, options: List<Text> = []) -> Text {
  expect run_on(json.encode(request), options) == 0
  Stdout.out.utf8_lossy()
}

fn refusal_of(request: Request) -> Text {
  expect run_on(json.encode(request)) == 2 and Stdout.out.is_empty()
  Log.lines.join("\n")
}

fn only_complained(words: Str) -> Bool {
  Stdout.out.is_empty() and Log.lines.any(line => line.contains(words))
}

test "the example's report" {
  expect run_on(week) == 0
  expect Stdout.out == week_report
}

test "the report as JSON" {
  expect run_on(week, ["--json"]) == 0
  report = json.parse(Stdout.out)
  expect report.at("summary").at("booked_by_old_scheduler").int() == 2
  expect report.at("bookings").at("Jo").at("sessions").item(1).at("time").text() == "09:45-10:15"
  expect report.at("statuses").at("Jo").text() == "confirmed"
  expect report.at("loads").item(2).at("interviews").int() == 1
  expect report.at("unbooked").item(0).at("scarce_skills").item(0).at("skill").text() == "security"
}

test "an empty request has an empty schedule" {
  expect run_on(`{"interviews": {}, "interviewers": [], "candidates": []}`) == 0
  expect Stdout.out == "Booked 0 of 0 candidates. The old scheduler books 0.\n"
}

test "a confirmed booking stays when a calendar changes, and is pointed out" {
  expect run_on(week.replace("2027-01-14..2027-01-15", "2027-01-11 10:00-11:00")) == 0
  expect Stdout.out.contains("Jo: Mon 2027-01-11 (confirmed)")
  expect Stdout.out.contains("not free in the calendar\n  Di, for values with Jo\n")
}

// Jo has a confirmed day on Monday 2027-01-11, when no candidate is available.
const finished_day: [u8] = embed "../examples/finished_day.json"

const finished_day_report = """
  Booked 2 of 2 candidates. The old scheduler books 2.

  Schedules
    Jo: Mon 2027-01-11 (confirmed)
      09:00-09:45  security  Cy
      09:45-10:15  values    Bo, Di
    Kim: Thu 2027-01-14 (new)
      09:00-09:45  security  Cy

  Interviewer loads
    Week of 2027-01-11
      Bo  1 of 5
      Cy  2 of 2
      Di  1 of 4

  """

const clashes_title = "\nConfirmed, but not free in the calendar\n"

test "free interviewers aren't pointed out for a finished day" {
  expect run_on(finished_day) == 0
  expect Stdout.out == finished_day_report
}

test "one busy minute in a finished day is pointed out" {
  var request = requests.read(finished_day)
  set_calendar(edit request, "Bo", busy: ["2027-01-11 10:14-11:00"])
  expect report_for(request) == finished_day_report + clashes_title + "  Bo, for values with Jo\n"
}

test "busy times that only touch an interview, and hours that join up in it, are no clash" {
  var request = requests.read(finished_day)
  set_calendar(edit request, "Bo", busy: ["Mon 09:00-09:45", "2027-01-11 10:15-11:00"])
  set_calendar(edit request, "Cy", hours: ["Mon-Fri 09:00-09:30", "Mon-Fri 09:30-17:00"])
  set_calendar(edit request, "Di", busy: ["2027-01-12..2027-01-15"])
  expect report_for(request) == finished_day_report
}

test "a confirmed day that was moved is judged by the hours of its new date" {
  var request = requests.read(finished_day)
  request.candidates[0] = candidate("Jo", "security values", ["11 09:00-12:00"])
  request.bookings["Jo"].date = january(16)
  set_calendar(edit request, "Bo", hours: ["Mon-Fri 09:00-17:00", "Sat 09:00-12:00"])
  set_calendar(edit request, "Di", hours: ["Mon-Fri 09:00-17:00", "2027-01-16 09:00-10:00"])
  expect report_for(request)
    == finished_day_report.replace("Mon 2027-01-11", "Sat 2027-01-16")
      + clashes_title
      + "  Cy, for security with Jo\n  Di, for values with Jo\n"
}

test "a finished day counts toward its week's limits" {
  var request = requests.read(finished_day)
  request.interviewers[1].weekly_limit = 1
  expect report_for(request) == """
    Booked 1 of 2 candidates. The old scheduler books 1.

    Schedules
      Jo: Mon 2027-01-11 (confirmed)
        09:00-09:45  security  Cy
        09:45-10:15  values    Bo, Di

    Interviewer loads
      Week of 2027-01-11
        Bo  1 of 5
        Cy  1 of 1
        Di  1 of 4

    Not booked
      Kim: short of interviewers for security
        security, at the weekly limit: Cy

    """
}

test "someone who has left keeps their finished day, and gets no more once their hours end" {
  var request = requests.read(finished_day)
  set_calendar(edit request, "Cy", hours: ["2027-01-11..2027-01-13 09:00-17:00"])
  report = report_for(request)
  expect report.contains("Jo: Mon 2027-01-11 (confirmed)")
  expect report.ends_with("security, not free when the candidate is: Cy\n")
}

test "a day in an earlier week has that week's limits and calendars" {
  var request = requests.read(finished_day)
  request.bookings["Jo"].date = january(8)
  request.interviewers[1].weekly_limit = 1
  set_calendar(edit request, "Di", busy: ["2027-01-04..2027-01-08"])
  expect report_for(request) == """
    Booked 2 of 2 candidates. The old scheduler books 2.

    Schedules
      Jo: Fri 2027-01-08 (confirmed)
        09:00-09:45  security  Cy
        09:45-10:15  values    Bo, Di
      Kim: Thu 2027-01-14 (new)
        09:00-09:45  security  Cy

    Interviewer loads
      Week of 2027-01-04
        Bo  1 of 5
        Cy  1 of 1
        Di  1 of 4
      Week of 2027-01-11
        Bo  0 of 5
        Cy  1 of 1
        Di  0 of 4

    Confirmed, but not free in the calendar
      Di, for values with Jo

    """
}

test "the JSON report has only the real clashes, even if no candidate is available at all" {
  var request = requests.read(finished_day)
  _ = request.candidates.pop()
  set_calendar(edit request, "Cy", busy: ["Mon 09:30-09:40"])
  expected = """
    \{
      "summary": \{"candidates": 1, "booked": 1, "booked_by_old_scheduler": 1},
      "bookings": \{"Jo": \{"confirmed": true, "date": "2027-01-11", "sessions": [
        \{"skill": "security", "time": "09:00-09:45", "panel": ["Cy"]},
        \{"skill": "values", "time": "09:45-10:15", "panel": ["Bo", "Di"]}
      ]}},
      "statuses": \{"Jo": "confirmed"},
      "loads": [
        \{"week": "2027-01-11", "interviewer": "Bo", "interviews": 1, "limit": 5},
        \{"week": "2027-01-11", "interviewer": "Cy", "interviews": 1, "limit": 2},
        \{"week": "2027-01-11", "interviewer": "Di", "interviews": 1, "limit": 4}
      ],
      "unbooked": [],
      "calendar_clashes": [\{"candidate": "Jo", "skill": "security", "interviewer": "Cy"}]
    }
    """

  expect report_for(request, ["--json"]) == json.pretty(expected) + "\n"
}

test "someone whose time is taken by confirmed interviews is said to be in them" {
  var request = samples.request(
    [
      interviewer("Ada", "coding", weekly_limit: 1),
      interviewer("Bo", "coding"),
      interviewer("Cy", "coding", weekly_limit: 0),
      interviewer("Di", "coding"),
    ],
    [
      candidate("Jo", "coding", []),
      candidate("Kim", "coding", []),
      candidate("Lee", "coding", []),
      candidate("Max", "coding", ["11 09:00-11:00"]),
    ],
  )

  set_calendar(edit request, "Bo", busy: ["2027-01-11 09:30-10:30"])
  set_calendar(edit request, "Di", busy: ["2027-01-11 10:00-11:00"])
  request.bookings["Jo"] = confirmed_on(11, ["coding 09:30-10:30 Ada"])
  request.bookings["Kim"] = confirmed_on(11, ["coding 09:30-10:30 Bo"])
  request.bookings["Lee"] = confirmed_on(11, ["coding 09:00-10:00 Di"])
  expect report_for(request) == """
    Booked 3 of 4 candidates. The old scheduler books 3.

    Schedules
      Jo: Mon 2027-01-11 (confirmed)
        09:30-10:30  coding  Ada
      Kim: Mon 2027-01-11 (confirmed)
        09:30-10:30  coding  Bo
      Lee: Mon 2027-01-11 (confirmed)
        09:00-10:00  coding  Di

    Interviewer loads
      Week of 2027-01-11
        Ada  1 of 1
        Bo   1 of 5
        Cy   0 of 0
        Di   1 of 5

    Not booked
      Max: short of interviewers for coding
        coding, not free when the candidate is: Bo
        coding, in confirmed interviews: Ada, Di
        coding, at the weekly limit: Cy

    Confirmed, but not free in the calendar
      Bo, for coding with Kim

    """
}

test "a candidate who has the time, but no allowed start, is told apart from one who hasn't" {
  request = team_for([
    candidate("Jo", "coding", ["11 09:05-10:05"]),
    candidate("Kim", "coding", ["11 09:05-10:04"]),
    candidate("Lee", "coding", ["11 09:05-09:35", "11 09:35-10:14"]),
    candidate("Max", "coding", ["11 09:05-10:15"]),
  ])

  expect report_for(request) == """
    Booked 1 of 4 candidates. The old scheduler books 1.

    Schedules
      Max: Mon 2027-01-11 (new)
        09:15-10:15  coding  Ada

    Interviewer loads
      Week of 2027-01-11
        Ada  1 of 5

    Not booked
      Jo: available for long enough, but not from a multiple of start_every_minutes
      Kim: never available for long enough
      Lee: available for long enough, but not from a multiple of start_every_minutes

    """
}

test "the JSON has names for that reason, and for confirmed interviews" {
  var request = team_for([
    candidate("Jo", "coding", []),
    candidate("Kim", "coding", ["11 09:00-10:00"]),
    candidate("Lee", "coding", ["11 13:05-14:05"]),
  ])

  request.bookings["Jo"] = confirmed_on(11, ["coding 09:00-10:00 Ada"])
  expected = """
    \{
      "summary": \{"candidates": 3, "booked": 1, "booked_by_old_scheduler": 1},
      "bookings": \{"Jo": \{"confirmed": true, "date": "2027-01-11", "sessions": [
        \{"skill": "coding", "time": "09:00-10:00", "panel": ["Ada"]}
      ]}},
      "statuses": \{"Jo": "confirmed", "Kim": "unbooked", "Lee": "unbooked"},
      "loads": [\{"week": "2027-01-11", "interviewer": "Ada", "interviews": 1, "limit": 5}],
      "unbooked": [
        \{"candidate": "Kim", "reason": "no_panel_free", "scarce_skills": [
          \{"skill": "coding", "interviewers": \{"Ada": "confirmed_interviews"}}
        ], "is_certain": true},
        \{"candidate": "Lee", "reason": "no_allowed_start", "scarce_skills": [], "is_certain": true}
      ],
      "calendar_clashes": []
    }
    """

  expect report_for(request, ["--json"]) == json.pretty(expected) + "\n"
}

test "an unconfirmed booking with someone who has left is revised" {
  expect run_on(week.replace(`["Ada"]`, `["Zed"]`)) == 0
  expect Stdout.out.contains("Kim: Mon 2027-01-11 (revised)")
}

test "an unconfirmed booking that can't be mended is withdrawn" {
  expect run_on(week.replace("2027-01-14..2027-01-15", "2027-01-11 12:00-17:00")) == 0
  expect Stdout.out.contains("Kim: short of interviewers for values\n")
  expect Stdout.out.contains("no longer works, and is withdrawn")
}

test "confirmed bookings that break a rule are refused" {
  expect run_on(week.replace(`"weekly_limit": 1`, `"weekly_limit": 0`)) == 2
  expect only_complained("in the confirmed bookings, Cy is over their weekly limit")
}

const in_confirmed = "interview-days: in the confirmed bookings, "

test "a confirmed day is refused for someone who has left" {
  var request = requests.read(week)
  request.interviewers.retain(each => each.name != "Cy")
  expect refusal_of(request)
    == in_confirmed + "Jo's security has Cy, who isn't among the interviewers"
}

test "or for someone who isn't qualified" {
  var request = requests.read(week)
  request.interviewers[3].skills = ["security"]
  expect refusal_of(request) == in_confirmed + "Jo's values has Di, who isn't qualified for it"
}

test "a panel's size is blamed before its members" {
  var request = requests.read(week)
  request.bookings["Jo"].sessions[1].panel = ["Ada"]
  expect refusal_of(request) == in_confirmed + "Jo's values has a panel of 1, not 2"
}

test "the earliest session's length is blamed first, wherever that session is listed" {
  var request = requests.read(week)
  request.interviews["security"].minutes = 60
  request.interviewers.retain(each => each.name != "Cy")
  request.bookings["Jo"].sessions[1].panel = ["Bo"]
  request.bookings["Jo"].sessions.reverse()
  expect refusal_of(request) == in_confirmed + "Jo's security lasts 45 minutes, not 60"
}

test "a session that the candidate doesn't need is passed over" {
  var request = requests.read(week)
  request.interviewers.retain(each => each.name != "Cy")
  request.candidates[0].needs = ["values"]
  expect refusal_of(request)
    == in_confirmed
      + "Jo needs each interview once, in full, back to back and with a qualified panel"
}

test "a confirmed day may not pause, if the request has neither breaks nor lunch" {
  var request = requests.read(week)
  request.interviews["values"].stage = each(1, 2)
  request.bookings["Jo"].sessions[1].time = samples.span("09:46-10:16")
  expect refusal_of(request)
    .starts_with(in_confirmed + "Jo needs each interview once, in full, back to back")
}

test "nor may its sessions overlap, whatever pauses the request has" {
  var request = requests.read(week)
  if each(false, true) { request.breaks = Breaks { after_minutes: 120, minutes: 15 } }
  if each(false, true) { request.lunch = samples.lunch() }
  request.bookings["Jo"].sessions[1].time = samples.span(each("09:44-10:14", "09:00-09:30"))
  expect refusal_of(request) == in_confirmed + "Jo's security and values overlap"
}

test "two that overlap are named in order of start, and as listed in a tie" {
  (values, names) =
    each(("09:30-10:00", "security and values"), ("09:00-09:30", "values and security"))
  var request = requests.read(week)
  request.lunch = samples.lunch()
  request.bookings["Jo"].sessions[1].time = samples.span(values)
  request.bookings["Jo"].sessions.reverse()
  expect refusal_of(request) == in_confirmed + "Jo's {names} overlap"
}

test "of three that overlap, the first two are named, and one that isn't needed is passed over" {
  var request = requests.read(week)
  request.candidates[0].needs = ["values", "coding", "security"]
  request.bookings["Jo"].sessions = day_on(11, [
    "design 08:30-09:30 Ada",
    "security 09:00-09:45 Cy",
    "coding 09:10-10:10 Ada",
    "values 09:20-09:50 Bo Di",
  ]).sessions
  expect refusal_of(request) == in_confirmed + "Jo's security and coding overlap"
}

test "where a day may pause, a refusal doesn't ask for it to be back to back" {
  var request = requests.read(week)
  if each(false, true) {
    request.breaks = Breaks { after_minutes: 120, minutes: 15 }
  } else {
    request.lunch = samples.lunch()
  }

  edit sessions = request.bookings["Jo"].sessions
  if each(false, true) { sessions.push(copy sessions[0]) } else { _ = sessions.pop() }
  expect refusal_of(request)
    == in_confirmed + "Jo needs each interview once, in full and with a qualified panel"
}

test "with either, it may pause for any time, which is lunch if enough of it is in lunch's hours" {
  (has_lunch, values, line) = each(
    (true, "09:46-10:16", "09:45-09:46  break"),
    (true, "12:44-13:14", "09:45-12:44  break"),
    (true, "12:45-13:15", "09:45-12:45  lunch"),
    (false, "12:45-13:15", "09:45-12:45  break"),
  )

  var request = requests.read(finished_day)
  if has_lunch {
    request.lunch = samples.lunch()
  } else {
    request.breaks = Breaks { after_minutes: 120, minutes: 15 }
  }

  request.bookings["Jo"].sessions[1].time = samples.span(values)
  expect report_for(request) == finished_day_report.replace("09:45-10:15", "{line}\n    {values}")
}

test "a mistake inside an interview says which one" {
  expect run_on(week.replace(`"minutes": 45`, `"minutes": 0`)) == 2
  expect only_complained(`"interviews.security.minutes, line 5": must be 1 to 1440`)
}

test "a wrong answer from Python isn't printed" {
  OldScheduler.book.answer_next(Map())
  expect run_on(week) == 1
  expect only_complained("the old scheduler broke a rule: Jo has had a confirmed booking changed")
}

test "nor is a day that Python starts at an odd minute" {
  late = week.replace("13:00-14:00", "13:05-14:05").replace("14:00-14:30", "14:05-14:35")
  OldScheduler.book.answer_next(requests.read(late).bookings)
  expect run_on(week) == 1
  expect only_complained(
    "Kim has a new day that doesn't start on a multiple of start_every_minutes"
  )
}

test "nor is a day in a busy time that Python overlooked" {
  without_leave = requests.read(week.replace(`"2027-01-14..2027-01-15"`, ""))
  OldScheduler.free_periods.answer_next(legacy.baseline(without_leave).free)
  expect run_on(week) == 1
  expect only_complained("the old scheduler's free periods for Di don't match the calendar")
}

type Raising {}

Raising is OldScheduler {
  fn free_periods(self, _interviewers: [requests.Interviewer], _dates: CalendarDates) -> FreePeriods
      fails glue.LibraryError {
    fail glue.LibraryError { message: "KeyError" }
  }

  fn book(self, _request: requests.Request, _free: FreePeriods) -> Bookings
      fails glue.LibraryError {
    fail glue.LibraryError { message: "KeyError" }
  }
}

test "an exception in Python is reported" with OldScheduler = Raising {} {
  expect run_on(week) == 1
  expect only_complained("the old scheduler failed")
}

test "a damaged request is scheduled or refused, and never blamed on a bug" (
  position: u16,
  byte: u8,
) {
  var damaged = copy week
  damaged[Int(position) % damaged.size] = byte
  expect run_on(damaged) is 0 | 2
}

// Shaped days

test "stages, breaks and lunch work together" {
  var request = team_for([
    candidate("Jo", "manager coding design security values", ["11 09:00-17:00"]),
    candidate("Kim", "coding design", ["11 11:00-17:00"]),
  ])

  request.breaks = Breaks { after_minutes: 120, minutes: 15 }
  request.lunch = samples.lunch()
  expect report_for(request) == """
    Booked 2 of 2 candidates. The old scheduler books 2.

    Schedules
      Jo: Mon 2027-01-11 (new)
        09:00-10:00  coding    Ada
        10:00-11:00  design    Bo
        11:00-11:15  break
        11:15-12:15  security  Cy
        12:15-13:00  lunch
        13:00-13:45  values    Di
        13:45-14:30  manager   Eve
      Kim: Mon 2027-01-11 (new)
        11:00-12:00  coding  Ada
        12:00-13:00  design  Bo

    Interviewer loads
      Week of 2027-01-11
        Ada  2 of 5
        Bo   2 of 5
        Cy   1 of 5
        Di   1 of 5
        Eve  1 of 5

    """
}

test "the search finds an order within a stage, and a break may put an interview off the grid" {
  var request = team_for([candidate("Jo", "coding design manager", ["11 09:00-13:00"])])
  request.breaks = Breaks { after_minutes: 120, minutes: 10 }
  set_calendar(edit request, "Ada", hours: ["Mon 10:00-11:00"])
  set_calendar(edit request, "Eve", hours: ["Mon 11:10-11:55"])
  expect report_for(request) == """
    Booked 1 of 1 candidate. The old scheduler books 0.

    Schedules
      Jo: Mon 2027-01-11 (new)
        09:00-10:00  design   Bo
        10:00-11:00  coding   Ada
        11:00-11:10  break
        11:10-11:55  manager  Eve

    Interviewer loads
      Week of 2027-01-11
        Ada  1 of 5
        Bo   1 of 5
        Eve  1 of 5

    """
}

test "lunch rules out some starts, and its candidate has to be available for it" {
  var request = team_for([
    candidate("Jo", "coding design", ["11 11:30-17:00"]),
    candidate("Kim", "coding design", ["12 12:00-17:00"]),
    candidate("Lee", "coding design", ["13 11:45-14:30"]),
    candidate("Max", "coding design", ["14 11:30-14:00"]),
    candidate("Noor", "coding design", ["15 11:30-12:30", "15 13:15-14:15"]),
  ])

  request.lunch = samples.lunch()
  expect report_for(request) == """
    Booked 3 of 5 candidates. The old scheduler books 3.

    Schedules
      Jo: Mon 2027-01-11 (new)
        11:30-12:30  coding  Ada
        12:30-13:15  lunch
        13:15-14:15  design  Bo
      Kim: Tue 2027-01-12 (new)
        12:15-13:15  coding  Ada
        13:15-14:15  design  Bo
      Lee: Wed 2027-01-13 (new)
        11:45-12:45  coding  Ada
        12:45-13:30  lunch
        13:30-14:30  design  Bo

    Interviewer loads
      Week of 2027-01-11
        Ada  3 of 5
        Bo   3 of 5

    Not booked
      Max: available for the interviews, but not with their breaks
      Noor: never available for long enough

    """
}

test "an unconfirmed booking without its break is booked again or withdrawn" {
  var request = team_for([
    candidate("Jo", "coding manager", ["11 09:00-12:00"]),
    candidate("Kim", "coding manager", ["12 09:00-12:00"]),
    candidate("Lee", "coding manager", ["13 09:00-10:45"]),
  ])

  request.breaks = Breaks { after_minutes: 90, minutes: 15 }
  unbroken = ["coding 09:00-10:00 Ada", "manager 10:00-10:45 Eve"]
  request.bookings["Jo"] = day_on(11, ["coding 09:05-10:05 Ada", "manager 10:20-11:05 Eve"])
  request.bookings["Kim"] = day_on(12, unbroken)
  request.bookings["Lee"] = day_on(13, unbroken)
  expect report_for(request) == """
    Booked 2 of 3 candidates. The old scheduler books 2.

    Schedules
      Jo: Mon 2027-01-11 (unchanged)
        09:05-10:05  coding   Ada
        10:05-10:20  break
        10:20-11:05  manager  Eve
      Kim: Tue 2027-01-12 (revised)
        09:00-10:00  coding   Ada
        10:00-10:15  break
        10:15-11:00  manager  Eve

    Interviewer loads
      Week of 2027-01-11
        Ada  2 of 5
        Eve  2 of 5

    Not booked
      Lee: available for the interviews, but not with their breaks
        Their unconfirmed booking no longer works, and is withdrawn.

    """
}

test "a confirmed booking is exempt, and its pause takes no interviewer's time" {
  var request = team_for([
    candidate("Jo", "coding manager", []),
    candidate("Kim", "coding manager", []),
    candidate("Lee", "coding", ["11 12:00-13:00"]),
  ])

  request.breaks = Breaks { after_minutes: 90, minutes: 15 }
  request.lunch = samples.lunch()
  request.bookings["Jo"] = day_on(11, ["manager 09:00-09:45 Eve", "coding 09:45-10:45 Ada"])
  request.bookings["Kim"] = day_on(11, ["coding 10:50-11:50 Ada", "manager 13:00-13:45 Eve"])
  for _, edit booking in request.bookings { booking.confirmed = true }
  expect report_for(request) == """
    Booked 3 of 3 candidates. The old scheduler books 3.

    Schedules
      Jo: Mon 2027-01-11 (confirmed)
        09:00-09:45  manager  Eve
        09:45-10:45  coding   Ada
      Kim: Mon 2027-01-11 (confirmed)
        10:50-11:50  coding   Ada
        11:50-13:00  lunch
        13:00-13:45  manager  Eve
      Lee: Mon 2027-01-11 (new)
        12:00-13:00  coding  Ada

    Interviewer loads
      Week of 2027-01-11
        Ada  3 of 5
        Eve  2 of 5

    """
}

test "a day is moved with its break, and a long interview gets none before or after the day" {
  var request = team_for([
    candidate("Jo", "coding design", ["11 09:00-11:00"]),
    candidate("Kim", "coding", ["11 09:00-10:00"]),
  ])

  request.interviews["design"].minutes = 45
  request.breaks = Breaks { after_minutes: 45, minutes: 15 }
  expect report_for(request) == """
    Booked 2 of 2 candidates. The old scheduler books 1.

    Schedules
      Jo: Mon 2027-01-11 (new)
        09:00-09:45  design  Bo
        09:45-10:00  break
        10:00-11:00  coding  Ada
      Kim: Mon 2027-01-11 (new)
        09:00-10:00  coding  Ada

    Interviewer loads
      Week of 2027-01-11
        Ada  2 of 5
        Bo   1 of 5

    """
}

test "in the JSON, a pause is a mere gap, and having no room for one has a name" {
  var request = team_for([
    candidate("Jo", "coding design", ["11 09:00-11:15"]),
    candidate("Kim", "coding design", ["11 13:00-15:00"]),
  ])

  request.breaks = Breaks { after_minutes: 90, minutes: 15 }
  expected = """
    \{
      "summary": \{"candidates": 2, "booked": 1, "booked_by_old_scheduler": 1},
      "bookings": \{"Jo": \{"confirmed": false, "date": "2027-01-11", "sessions": [
        \{"skill": "coding", "time": "09:00-10:00", "panel": ["Ada"]},
        \{"skill": "design", "time": "10:15-11:15", "panel": ["Bo"]}
      ]}},
      "statuses": \{"Jo": "new", "Kim": "unbooked"},
      "loads": [
        \{"week": "2027-01-11", "interviewer": "Ada", "interviews": 1, "limit": 5},
        \{"week": "2027-01-11", "interviewer": "Bo", "interviews": 1, "limit": 5}
      ],
      "unbooked": [
        \{"candidate": "Kim", "reason": "no_room_for_breaks", "scarce_skills": [],
          "is_certain": true}
      ],
      "calendar_clashes": []
    }
    """

  expect report_for(request, ["--json"]) == json.pretty(expected) + "\n"
}

test "a lunch that doesn't fit inside its hours is refused" {
  lunch = `"lunch": {"minutes": 45, "within": "12:00-12:30"}, "interviews": `
  expect run_on(week.replace(`"interviews": `, lunch)) == 2
  expect only_complained(`"lunch": minutes must fit inside within`)
}

test "a day that Python leaves without its break isn't printed" {
  var request = requests.read(week)
  request.breaks = Breaks { after_minutes: 60, minutes: 15 }
  OldScheduler.book.answer_next(request.bookings)
  expect run_on(json.encode(request)) == 1
  expect only_complained("Kim doesn't have just the breaks and lunch that their day should")
}

// Stand-ins

test "a stand-in keeps the date, the times and everyone else" {
  var request = samples.request(
    [
      interviewer("Ada", "coding", busy: ["2027-01-12"]),
      interviewer("Bo", "design"),
      interviewer("Cy", "coding"),
      interviewer("Di", "design"),
    ],
    [candidate("Kim", "coding design", ["11 09:00-17:00", "12 09:00-17:00"])],
  )

  request.bookings["Kim"] = day_on(12, ["coding 14:00-15:00 Ada", "design 15:00-16:00 Di"])
  expect report_for(request) == """
    Booked 1 of 1 candidate. The old scheduler books 1.

    Schedules
      Kim: Tue 2027-01-12 (revised)
        14:00-15:00  coding  Cy
        15:00-16:00  design  Di

    Interviewer loads
      Week of 2027-01-11
        Ada  0 of 5
        Bo   0 of 5
        Cy   1 of 5
        Di   1 of 5

    """
}

test "the stand-in has the most room, is the first listed in a tie, and takes the same place" {
  var request = samples.request(
    [
      interviewer("Ada", "values", busy: ["2027-01-12 14:15-15:00"]),
      interviewer("Bo", "values"),
      interviewer("Cy", "values", weekly_limit: 4),
      interviewer("Di", "values", weekly_limit: 4),
      interviewer("Ed", "values", weekly_limit: 4),
      interviewer("Flo", "values", weekly_limit: 3),
    ],
    [candidate("Jo", "values", ["11 09:00-12:00"]), candidate("Kim", "values", ["12 09:00-17:00"])],
  )

  request.interviews["values"] = requests.Interview { minutes: 30, panel_size: 2 }
  request.bookings["Jo"] = confirmed_on(11, ["values 09:00-09:30 Cy Flo"])
  request.bookings["Kim"] = day_on(12, ["values 14:00-14:30 Ada Bo"])
  expected = """
    \{
      "summary": \{"candidates": 2, "booked": 2, "booked_by_old_scheduler": 2},
      "bookings": \{
        "Jo": \{"confirmed": true, "date": "2027-01-11", "sessions": [
          \{"skill": "values", "time": "09:00-09:30", "panel": ["Cy", "Flo"]}
        ]},
        "Kim": \{"confirmed": false, "date": "2027-01-12", "sessions": [
          \{"skill": "values", "time": "14:00-14:30", "panel": ["Di", "Bo"]}
        ]}
      },
      "statuses": \{"Jo": "confirmed", "Kim": "revised"},
      "loads": [
        \{"week": "2027-01-11", "interviewer": "Ada", "interviews": 0, "limit": 5},
        \{"week": "2027-01-11", "interviewer": "Bo", "interviews": 1, "limit": 5},
        \{"week": "2027-01-11", "interviewer": "Cy", "interviews": 1, "limit": 4},
        \{"week": "2027-01-11", "interviewer": "Di", "interviews": 1, "limit": 4},
        \{"week": "2027-01-11", "interviewer": "Ed", "interviews": 0, "limit": 4},
        \{"week": "2027-01-11", "interviewer": "Flo", "interviews": 1, "limit": 3}
      ],
      "unbooked": [],
      "calendar_clashes": []
    }
    """

  expect report_for(request, ["--json"]) == json.pretty(expected) + "\n"
}

test "a shaped day at an odd start gets stand-ins for someone unlisted and someone unqualified" {
  var request = samples.request(
    [
      interviewer("Bo", "coding"),
      interviewer("Cy", ""),
      interviewer("Di", "design"),
      interviewer("Ed", "security"),
      interviewer("Flo", "manager"),
      interviewer("Gus", "coding"),
    ],
    [candidate("Lee", "coding design security manager", ["11 09:00-17:00", "13 09:00-17:00"])],
  )

  request.interviews["manager"] = requests.Interview { minutes: 45, stage: 2 }
  request.breaks = Breaks { after_minutes: 90, minutes: 15 }
  request.lunch = samples.lunch()
  request.bookings["Lee"] = day_on(13, [
    "design 10:10-11:10 Ada",
    "coding 11:25-12:25 Gus",
    "security 13:10-14:10 Cy",
    "manager 14:25-15:10 Flo",
  ])
  expect report_for(request) == """
    Booked 1 of 1 candidate. The old scheduler books 1.

    Schedules
      Lee: Wed 2027-01-13 (revised)
        10:10-11:10  design    Di
        11:10-11:25  break
        11:25-12:25  coding    Gus
        12:25-13:10  lunch
        13:10-14:10  security  Ed
        14:10-14:25  break
        14:25-15:10  manager   Flo

    Interviewer loads
      Week of 2027-01-11
        Bo   0 of 5
        Cy   0 of 5
        Di   1 of 5
        Ed   1 of 5
        Flo  1 of 5
        Gus  1 of 5

    """
}

test "a day is booked again if nobody is both free and has room" {
  var request = samples.request(
    [
      interviewer("Ada", "coding", busy: ["2027-01-12"]),
      interviewer("Bo", "coding", busy: ["2027-01-11", "2027-01-12 14:45-16:00"]),
      interviewer("Cy", "coding", weekly_limit: 1),
    ],
    [
      candidate("Jo", "coding", ["13 09:00-10:00"]),
      candidate("Kim", "coding", ["11 09:00-10:00", "12 14:00-15:00"]),
    ],
  )

  request.bookings["Jo"] = day_on(13, ["coding 09:00-10:00 Cy"])
  request.bookings["Kim"] = day_on(12, ["coding 14:00-15:00 Ada"])
  expect report_for(request) == """
    Booked 2 of 2 candidates. The old scheduler books 2.

    Schedules
      Jo: Wed 2027-01-13 (unchanged)
        09:00-10:00  coding  Cy
      Kim: Mon 2027-01-11 (revised)
        09:00-10:00  coding  Ada

    Interviewer loads
      Week of 2027-01-11
        Ada  1 of 5
        Bo   0 of 5
        Cy   1 of 1

    """
}

test "a new day gives way to a stand-in" {
  var request = samples.request(
    [interviewer("Ada", "coding", busy: ["2027-01-12"]), interviewer("Bo", "coding")],
    [candidate("Jo", "coding", ["12 09:00-11:00"]), candidate("Kim", "coding", ["12 09:00-12:00"])],
  )

  request.start_every_minutes = 60
  request.bookings["Kim"] = day_on(12, ["coding 09:00-10:00 Ada"])
  expect report_for(request) == """
    Booked 2 of 2 candidates. The old scheduler books 2.

    Schedules
      Jo: Tue 2027-01-12 (new)
        10:00-11:00  coding  Bo
      Kim: Tue 2027-01-12 (revised)
        09:00-10:00  coding  Bo

    Interviewer loads
      Week of 2027-01-11
        Ada  0 of 5
        Bo   2 of 5

    """
}

test "the earlier arrival gets the only stand-in" {
  var request = samples.request(
    [
      interviewer("Ada", "coding", weekly_limit: 0),
      interviewer("Bo", "coding", busy: ["2027-01-12"]),
      interviewer("Cy", "coding", busy: ["2027-01-11"]),
    ],
    [
      candidate("Kim", "coding", ["11 09:00-10:00", "12 14:00-15:00"]),
      candidate("Lee", "coding", ["11 11:00-12:00", "12 14:30-15:30"]),
    ],
  )

  request.bookings["Lee"] = day_on(12, ["coding 14:30-15:30 Bo"])
  request.bookings["Kim"] = day_on(12, ["coding 14:00-15:00 Ada"])
  expect report_for(request) == """
    Booked 2 of 2 candidates. The old scheduler books 2.

    Schedules
      Kim: Tue 2027-01-12 (revised)
        14:00-15:00  coding  Cy
      Lee: Mon 2027-01-11 (revised)
        11:00-12:00  coding  Bo

    Interviewer loads
      Week of 2027-01-11
        Ada  0 of 0
        Bo   1 of 5
        Cy   1 of 5

    """
}

test "a confirmed day gets no stand-in, nor does one that its candidate can't come to" {
  var request = samples.request(
    [
      interviewer("Ada", "coding", busy: ["2027-01-12"]),
      interviewer("Bo", "coding", busy: ["2027-01-11"]),
    ],
    [candidate("Jo", "coding", ["12 09:00-12:00"]), candidate("Kim", "coding", ["11 09:00-10:00"])],
  )

  request.bookings["Jo"] = confirmed_on(12, ["coding 09:00-10:00 Ada"])
  request.bookings["Kim"] = day_on(12, ["coding 14:00-15:00 Ada"])
  expect report_for(request) == """
    Booked 2 of 2 candidates. The old scheduler books 2.

    Schedules
      Jo: Tue 2027-01-12 (confirmed)
        09:00-10:00  coding  Ada
      Kim: Mon 2027-01-11 (revised)
        09:00-10:00  coding  Ada

    Interviewer loads
      Week of 2027-01-11
        Ada  2 of 5
        Bo   0 of 5

    Confirmed, but not free in the calendar
      Ada, for coding with Jo

    """
}

// Easy days

test "thirty idle interviewers for each other interview don't hide a day" {
  var team: List<requests.Interviewer> = [
    interviewer("Ada", "design coding", weekly_limit: each(4, 6)),
    interviewer("Bo", "design"),
  ]
  for skill in ["security", "manager", "values"] {
    for number in 1..=30 {
      team.push(interviewer("{skill}{number}", skill, max(8 - number, 5)))
    }
  }

  for number in 1..=30 {
    team.push(interviewer("coding{number}", "coding", busy: ["2027-01-11"]))
  }

  kim = candidate("Kim", "design security manager values coding", ["11 09:00-14:00"])
  var request = samples.request(team, [kim])
  for stage, skill in kim.needs { request.interviews[skill].stage = stage }
  request.interviews["values"].panel_size = 2
  expect report_for(request).starts_with("""
    Booked 1 of 1 candidate. The old scheduler books 0.

    Schedules
      Kim: Mon 2027-01-11 (new)
        09:00-10:00  design    Bo
        10:00-11:00  security  security1
        11:00-12:00  manager   manager1
        12:00-13:00  values    values1, values2
        13:00-14:00  coding    Ada

    """)
}

// Giving way in the final schedule

test "a day gets its times back when the day that had its stand-in has been moved" {
  var request = samples.request(
    [
      interviewer("Bo", "coding"),
      interviewer("Cy", "design"),
      interviewer("Di", "security", 5, ["Mon 10:00-11:00"]),
    ],
    [
      candidate("Jo", "coding", ["11 09:00-11:00"]),
      candidate("Lee", "coding design", ["11 10:00-12:00", "12 09:00-11:00"]),
      candidate("Kim", "coding", ["11 09:00-10:00", "13 09:00-10:00"]),
      candidate("Max", "design security", ["11 10:00-12:00"]),
    ],
  )

  request.interviews["coding"].stage = 0
  request.bookings["Lee"] = day_on(11, ["coding 10:00-11:00 Ada", "design 11:00-12:00 Cy"])
  request.bookings["Kim"] = day_on(11, ["coding 09:00-10:00 Ada"])
  expect report_for(request) == """
    Booked 4 of 4 candidates. The old scheduler books 3.

    Schedules
      Jo: Mon 2027-01-11 (new)
        10:00-11:00  coding  Bo
      Lee: Tue 2027-01-12 (revised)
        09:00-10:00  coding  Bo
        10:00-11:00  design  Cy
      Kim: Mon 2027-01-11 (revised)
        09:00-10:00  coding  Bo
      Max: Mon 2027-01-11 (new)
        10:00-11:00  security  Di
        11:00-12:00  design    Cy

    Interviewer loads
      Week of 2027-01-11
        Bo  3 of 5
        Cy  2 of 5
        Di  1 of 5

    """
}

// Kim has a day at 14:00 with Ada, who has left. Jo can only come for design then.
fn ada_left(team: List<requests.Interviewer>, session: Str) -> Request {
  offered = day_on(11, [session])
  skill = offered.sessions[0].skill
  var request = samples.request(team, [
    candidate("Kim", skill, ["11 09:00-17:00"]),
    candidate("Jo", "design", ["11 14:00-15:00"]),
  ])

  request.interviews[skill].panel_size = offered.sessions[0].panel.size
  request.bookings["Kim"] = offered
  request
}

test "someone who can stay isn't taken off a day so that it can have the best stand-in" {
  team = [
    interviewer("Cy", "values design"),
    interviewer("Bo", "values design"),
    interviewer("Di", "values"),
  ]
  expect report_for(ada_left(team, "values 14:00-15:00 Ada Bo")) == """
    Booked 2 of 2 candidates. The old scheduler books 2.

    Schedules
      Kim: Mon 2027-01-11 (revised)
        14:00-15:00  values  Di, Bo
      Jo: Mon 2027-01-11 (new)
        14:00-15:00  design  Cy

    Interviewer loads
      Week of 2027-01-11
        Cy  1 of 5
        Bo  1 of 5
        Di  1 of 5

    """
}

test "if a new day needs the best stand-in, the first listed of the next best stands in" {
  team = [
    interviewer("Bo", "coding design", weekly_limit: 9),
    interviewer("Cy", "coding"),
    interviewer("Di", "coding"),
    interviewer("Ed", "coding"),
  ]

  expect report_for(ada_left(team, "coding 14:00-15:00 Ada")) == """
    Booked 2 of 2 candidates. The old scheduler books 2.

    Schedules
      Kim: Mon 2027-01-11 (revised)
        14:00-15:00  coding  Cy
      Jo: Mon 2027-01-11 (new)
        14:00-15:00  design  Bo

    Interviewer loads
      Week of 2027-01-11
        Bo  1 of 9
        Cy  1 of 5
        Di  0 of 5
        Ed  0 of 5

    """
}

test "and new days don't count against their room" {
  team = [
    interviewer("Bo", "coding design", weekly_limit: 9),
    interviewer("Cy", "coding values", weekly_limit: 3),
    interviewer("Di", "coding", weekly_limit: 2),
  ]

  var request = ada_left(team, "coding 14:00-15:00 Ada")
  request.candidates.push(candidate("Lee", "values", ["12 09:00-10:00"]))
  request.candidates.push(candidate("Max", "values", ["12 10:00-11:00"]))
  expect report_for(request) == """
    Booked 4 of 4 candidates. The old scheduler books 4.

    Schedules
      Kim: Mon 2027-01-11 (revised)
        14:00-15:00  coding  Cy
      Jo: Mon 2027-01-11 (new)
        14:00-15:00  design  Bo
      Lee: Tue 2027-01-12 (new)
        09:00-10:00  values  Cy
      Max: Tue 2027-01-12 (new)
        10:00-11:00  values  Cy

    Interviewer loads
      Week of 2027-01-11
        Bo  1 of 9
        Cy  3 of 3
        Di  0 of 2

    """
}

// Blame

// Flo is free for intros all day, and nobody else needs one.
fn noor_lacks_coding() -> Request {
  var request = samples.request(
    [
      interviewer("Ada", "coding", 2, ["Mon 09:00-13:00"]),
      interviewer("Bo", "values", 3, ["Mon 09:00-10:30"]),
      interviewer("Cy", "values coding", 3, ["Mon 11:00-13:00"]),
      interviewer("Di", "values", 1, ["Mon 09:00-13:00"]),
      interviewer("Ed", "coding values", 3, ["Mon 11:00-13:00"]),
      interviewer("Flo", "intro", 9, ["Mon"]),
      interviewer("Gus", "values", 1, ["Mon 09:00-10:00", "Mon 11:00-13:00"]),
    ],
    [
      candidate("Jo", "values coding", ["11 10:30-13:30"]),
      candidate("Kim", "values", ["11 10:00-12:30"]),
      candidate("Lee", "coding values", ["11 09:00-11:00"]),
      candidate("Max", "coding", ["11 10:00-13:00"]),
      candidate("Noor", "intro coding", ["11 10:30-12:30"]),
    ],
  )

  request.start_every_minutes = 30
  request.interviews["intro"].minutes = 30
  request.interviews["values"].panel_size = 2
  request.bookings = Map.of_pairs([
    ("Jo", day_on(11, ["coding 11:00-12:00 Ada", "values 12:00-13:00 Gus Ed"])),
    ("Kim", day_on(11, ["values 11:00-12:00 Cy Ed"])),
    ("Lee", day_on(11, ["values 09:00-10:00 Bo Di", "coding 10:00-11:00 Ada"])),
    ("Max", day_on(11, ["coding 12:00-13:00 Cy"])),
  ])

  request
}

test "a skill that isn't short isn't blamed" {
  options: List<Text> = each([], ["--effort", "100"])
  expect report_for(noor_lacks_coding(), options) == """
    Booked 4 of 5 candidates. The old scheduler books 4.

    Schedules
      Jo: Mon 2027-01-11 (unchanged)
        11:00-12:00  coding  Ada
        12:00-13:00  values  Gus, Ed
      Kim: Mon 2027-01-11 (unchanged)
        11:00-12:00  values  Cy, Ed
      Lee: Mon 2027-01-11 (unchanged)
        09:00-10:00  values  Bo, Di
        10:00-11:00  coding  Ada
      Max: Mon 2027-01-11 (unchanged)
        12:00-13:00  coding  Cy

    Interviewer loads
      Week of 2027-01-11
        Ada  2 of 2
        Bo   1 of 3
        Cy   2 of 3
        Di   1 of 1
        Ed   2 of 3
        Flo  0 of 9
        Gus  1 of 1

    Not booked
      Noor: short of interviewers for coding
        coding, at the weekly limit: Ada
        coding, with other candidates: Cy, Ed

    """
}
