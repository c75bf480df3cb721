// Runs the command on requests with stages, breaks or lunch.
import json
import system { FakeDisk, FakeEnv, FakeLog, FakeStdout }
import ../main { report_for }
import ../pauses { Breaks }
import ../samples { candidate, day_on, set_calendar, team_for }

with Env = FakeEnv.new(),
  Fs, Disk = FakeDisk.new(),
  Log = FakeLog.new(),
  Stdout, Console = FakeStdout.new()

test "stages, breaks and lunch work together" {
  var request = team_for([
    candidate("Jo", "manager coding design security values", ["11 09:00-17:00"]),
    candidate("Kim", "coding design", ["11 11:00-17:00"]),
  ])

  request.breaks = Breaks { after_minutes: 120, minutes: 15 }
  request.lunch = samples.lunch()
  expect report_for(request) == """
    Booked 2 of 2 candidates. The old scheduler books 2.

    Schedules
      Jo: Mon 2027-01-11 (new)
        09:00-10:00  coding    Ada
        10:00-11:00  design    Bo
        11:00-11:15  break
        11:15-12:15  security  Cy
        12:15-13:00  lunch
        13:00-13:45  values    Di
        13:45-14:30  manager   Eve
      Kim: Mon 2027-01-11 (new)
        11:00-12:00  coding  Ada
        12:00-13:00  design  Bo

    Interviewer loads
      Week of 2027-01-11
        Ada  2 of 5
        Bo   2 of 5
        Cy   1 of 5
        Di   1 of 5
        Eve  1 of 5

    """
}

test "the search finds an order within a stage, and a break may put an interview off the grid" {
  var request = team_for([candidate("Jo", "coding design manager", ["11 09:00-13:00"])])
  request.breaks = Breaks { after_minutes: 120, minutes: 10 }
  set_calendar(edit request, "Ada", hours: ["Mon 10:00-11:00"])
  set_calendar(edit request, "Eve", hours: ["Mon 11:10-11:55"])
  expect report_for(request) == """
    Booked 1 of 1 candidate. The old scheduler books 0.

    Schedules
      Jo: Mon 2027-01-11 (new)
        09:00-10:00  design   Bo
        10:00-11:00  coding   Ada
        11:00-11:10  break
        11:10-11:55  manager  Eve

    Interviewer loads
      Week of 2027-01-11
        Ada  1 of 5
        Bo   1 of 5
        Eve  1 of 5

    """
}

test "lunch rules out some starts, and its candidate has to be available for it" {
  var request = team_for([
    candidate("Jo", "coding design", ["11 11:30-17:00"]),
    candidate("Kim", "coding design", ["12 12:00-17:00"]),
    candidate("Lee", "coding design", ["13 11:45-14:30"]),
    candidate("Max", "coding design", ["14 11:30-14:00"]),
    candidate("Noor", "coding design", ["15 11:30-12:30", "15 13:15-14:15"]),
  ])

  request.lunch = samples.lunch()
  expect report_for(request) == """
    Booked 3 of 5 candidates. The old scheduler books 3.

    Schedules
      Jo: Mon 2027-01-11 (new)
        11:30-12:30  coding  Ada
        12:30-13:15  lunch
        13:15-14:15  design  Bo
      Kim: Tue 2027-01-12 (new)
        12:15-13:15  coding  Ada
        13:15-14:15  design  Bo
      Lee: Wed 2027-01-13 (new)
        11:45-12:45  coding  Ada
        12:45-13:30  lunch
        13:30-14:30  design  Bo

    Interviewer loads
      Week of 2027-01-11
        Ada  3 of 5
        Bo   3 of 5

    Not booked
      Max: available for the interviews, but not with their breaks
      Noor: never available for long enough

    """
}

test "an unconfirmed booking without its break is booked again or withdrawn" {
  var request = team_for([
    candidate("Jo", "coding manager", ["11 09:00-12:00"]),
    candidate("Kim", "coding manager", ["12 09:00-12:00"]),
    candidate("Lee", "coding manager", ["13 09:00-10:45"]),
  ])

  request.breaks = Breaks { after_minutes: 90, minutes: 15 }
  unbroken = ["coding 09:00-10:00 Ada", "manager 10:00-10:45 Eve"]
  request.bookings["Jo"] = day_on(11, ["coding 09:05-10:05 Ada", "manager 10:20-11:05 Eve"])
  request.bookings["Kim"] = day_on(12, unbroken)
  request.bookings["Lee"] = day_on(13, unbroken)
  expect report_for(request) == """
    Booked 2 of 3 candidates. The old scheduler books 2.

    Schedules
      Jo: Mon 2027-01-11 (unchanged)
        09:05-10:05  coding   Ada
        10:05-10:20  break
        10:20-11:05  manager  Eve
      Kim: Tue 2027-01-12 (revised)
        09:00-10:00  coding   Ada
        10:00-10:15  break
        10:15-11:00  manager  Eve

    Interviewer loads
      Week of 2027-01-11
        Ada  2 of 5
        Eve  2 of 5

    Not booked
      Lee: available for the interviews, but not with their breaks
        Their unconfirmed booking no longer works, and is withdrawn.

    """
}

test "a confirmed booking is exempt, and its pause takes no interviewer's time" {
  var request = team_for([
    candidate("Jo", "coding manager", []),
    candidate("Kim", "coding manager", []),
    candidate("Lee", "coding", ["11 12:00-13:00"]),
  ])

  request.breaks = Breaks { after_minutes: 90, minutes: 15 }
  request.lunch = samples.lunch()
  request.bookings["Jo"] = day_on(11, ["manager 09:00-09:45 Eve", "coding 09:45-10:45 Ada"])
  request.bookings["Kim"] = day_on(11, ["coding 10:50-11:50 Ada", "manager 13:00-13:45 Eve"])
  for _, edit booking in request.bookings { booking.confirmed = true }
  expect report_for(request) == """
    Booked 3 of 3 candidates. The old scheduler books 3.

    Schedules
      Jo: Mon 2027-01-11 (confirmed)
        09:00-09:45  manager  Eve
        09:45-10:45  coding   Ada
      Kim: Mon 2027-01-11 (confirmed)
        10:50-11:50  coding   Ada
        11:50-13:00  lunch
        13:00-13:45  manager  Eve
      Lee: Mon 2027-01-11 (new)
        12:00-13:00  coding  Ada

    Interviewer loads
      Week of 2027-01-11
        Ada  3 of 5
        Eve  2 of 5

    """
}

test "a day is moved with its break, and a long interview gets none before or after the day" {
  var request = team_for([
    candidate("Jo", "coding design", ["11 09:00-11:00"]),
    candidate("Kim", "coding", ["11 09:00-10:00"]),
  ])

  request.interviews["design"].minutes = 45
  request.breaks = Breaks { after_minutes: 45, minutes: 15 }
  expect report_for(request) == """
    Booked 2 of 2 candidates. The old scheduler books 1.

    Schedules
      Jo: Mon 2027-01-11 (new)
        09:00-09:45  design  Bo
        09:45-10:00  break
        10:00-11:00  coding  Ada
      Kim: Mon 2027-01-11 (new)
        09:00-10:00  coding  Ada

    Interviewer loads
      Week of 2027-01-11
        Ada  2 of 5
        Bo   1 of 5

    """
}

test "in the JSON, a pause is a mere gap, and having no room for one has a name" {
  var request = team_for([
    candidate("Jo", "coding design", ["11 09:00-11:15"]),
    candidate("Kim", "coding design", ["11 13:00-15:00"]),
  ])

  request.breaks = Breaks { after_minutes: 90, minutes: 15 }
  expected = """
    \{
      "summary": \{"candidates": 2, "booked": 1, "booked_by_old_scheduler": 1},
      "bookings": \{"Jo": \{"confirmed": false, "date": "2027-01-11", "sessions": [
        \{"skill": "coding", "time": "09:00-10:00", "panel": ["Ada"]},
        \{"skill": "design", "time": "10:15-11:15", "panel": ["Bo"]}
      ]}},
      "statuses": \{"Jo": "new", "Kim": "unbooked"},
      "loads": [
        \{"week": "2027-01-11", "interviewer": "Ada", "interviews": 1, "limit": 5},
        \{"week": "2027-01-11", "interviewer": "Bo", "interviews": 1, "limit": 5}
      ],
      "unbooked": [
        \{"candidate": "Kim", "reason": "no_room_for_breaks", "scarce_skills": [],
          "is_certain": true}
      ],
      "calendar_clashes": []
    }
    """

  expect report_for(request, ["--json"]) == json.pretty(expected) + "\n"
}
