// Runs the command on requests that leave someone out, and checks the reason that it gives.
import json
import system { FakeDisk, FakeEnv, FakeLog, FakeStdout }
import ../main { report_for }
import ../requests { Request }
import ../samples { candidate, confirmed_on, day_on, interviewer, set_calendar, team_for }

with Env = FakeEnv.new(),
  Fs, Disk = FakeDisk.new(),
  Log = FakeLog.new(),
  Stdout, Console = FakeStdout.new()

test "someone whose time is taken by confirmed interviews is said to be in them" {
  var request = samples.request(
    [
      interviewer("Ada", "coding", weekly_limit: 1),
      interviewer("Bo", "coding"),
      interviewer("Cy", "coding", weekly_limit: 0),
      interviewer("Di", "coding"),
    ],
    [
      candidate("Jo", "coding", []),
      candidate("Kim", "coding", []),
      candidate("Lee", "coding", []),
      candidate("Max", "coding", ["11 09:00-11:00"]),
    ],
  )

  set_calendar(edit request, "Bo", busy: ["2027-01-11 09:30-10:30"])
  set_calendar(edit request, "Di", busy: ["2027-01-11 10:00-11:00"])
  request.bookings["Jo"] = confirmed_on(11, ["coding 09:30-10:30 Ada"])
  request.bookings["Kim"] = confirmed_on(11, ["coding 09:30-10:30 Bo"])
  request.bookings["Lee"] = confirmed_on(11, ["coding 09:00-10:00 Di"])
  expect report_for(request) == """
    Booked 3 of 4 candidates. The old scheduler books 3.

    Schedules
      Jo: Mon 2027-01-11 (confirmed)
        09:30-10:30  coding  Ada
      Kim: Mon 2027-01-11 (confirmed)
        09:30-10:30  coding  Bo
      Lee: Mon 2027-01-11 (confirmed)
        09:00-10:00  coding  Di

    Interviewer loads
      Week of 2027-01-11
        Ada  1 of 1
        Bo   1 of 5
        Cy   0 of 0
        Di   1 of 5

    Not booked
      Max: short of interviewers for coding
        coding, not free when the candidate is: Bo
        coding, in confirmed interviews: Ada, Di
        coding, at the weekly limit: Cy

    Confirmed, but not free in the calendar
      Bo, for coding with Kim

    """
}

test "a candidate who has the time, but no allowed start, is told apart from one who hasn't" {
  request = team_for([
    candidate("Jo", "coding", ["11 09:05-10:05"]),
    candidate("Kim", "coding", ["11 09:05-10:04"]),
    candidate("Lee", "coding", ["11 09:05-09:35", "11 09:35-10:14"]),
    candidate("Max", "coding", ["11 09:05-10:15"]),
  ])

  expect report_for(request) == """
    Booked 1 of 4 candidates. The old scheduler books 1.

    Schedules
      Max: Mon 2027-01-11 (new)
        09:15-10:15  coding  Ada

    Interviewer loads
      Week of 2027-01-11
        Ada  1 of 5

    Not booked
      Jo: available for long enough, but not from a multiple of start_every_minutes
      Kim: never available for long enough
      Lee: available for long enough, but not from a multiple of start_every_minutes

    """
}

test "the JSON has names for having no allowed start, and for being in confirmed interviews" {
  var request = team_for([
    candidate("Jo", "coding", []),
    candidate("Kim", "coding", ["11 09:00-10:00"]),
    candidate("Lee", "coding", ["11 13:05-14:05"]),
  ])

  request.bookings["Jo"] = confirmed_on(11, ["coding 09:00-10:00 Ada"])
  expected = """
    \{
      "summary": \{"candidates": 3, "booked": 1, "booked_by_old_scheduler": 1},
      "bookings": \{"Jo": \{"confirmed": true, "date": "2027-01-11", "sessions": [
        \{"skill": "coding", "time": "09:00-10:00", "panel": ["Ada"]}
      ]}},
      "statuses": \{"Jo": "confirmed", "Kim": "unbooked", "Lee": "unbooked"},
      "loads": [\{"week": "2027-01-11", "interviewer": "Ada", "interviews": 1, "limit": 5}],
      "unbooked": [
        \{"candidate": "Kim", "reason": "no_panel_free", "scarce_skills": [
          \{"skill": "coding", "interviewers": \{"Ada": "confirmed_interviews"}}
        ], "is_certain": true},
        \{"candidate": "Lee", "reason": "no_allowed_start", "scarce_skills": [], "is_certain": true}
      ],
      "calendar_clashes": []
    }
    """

  expect report_for(request, ["--json"]) == json.pretty(expected) + "\n"
}

// Flo is free for intros all day, and nobody else needs one.
fn noor_lacks_coding() -> Request {
  var request = samples.request(
    [
      interviewer("Ada", "coding", 2, ["Mon 09:00-13:00"]),
      interviewer("Bo", "values", 3, ["Mon 09:00-10:30"]),
      interviewer("Cy", "values coding", 3, ["Mon 11:00-13:00"]),
      interviewer("Di", "values", 1, ["Mon 09:00-13:00"]),
      interviewer("Ed", "coding values", 3, ["Mon 11:00-13:00"]),
      interviewer("Flo", "intro", 9, ["Mon"]),
      interviewer("Gus", "values", 1, ["Mon 09:00-10:00", "Mon 11:00-13:00"]),
    ],
    [
      candidate("Jo", "values coding", ["11 10:30-13:30"]),
      candidate("Kim", "values", ["11 10:00-12:30"]),
      candidate("Lee", "coding values", ["11 09:00-11:00"]),
      candidate("Max", "coding", ["11 10:00-13:00"]),
      candidate("Noor", "intro coding", ["11 10:30-12:30"]),
    ],
  )

  request.start_every_minutes = 30
  request.interviews["intro"].minutes = 30
  request.interviews["values"].panel_size = 2
  request.bookings = Map.of_pairs([
    ("Jo", day_on(11, ["coding 11:00-12:00 Ada", "values 12:00-13:00 Gus Ed"])),
    ("Kim", day_on(11, ["values 11:00-12:00 Cy Ed"])),
    ("Lee", day_on(11, ["values 09:00-10:00 Bo Di", "coding 10:00-11:00 Ada"])),
    ("Max", day_on(11, ["coding 12:00-13:00 Cy"])),
  ])

  request
}

test "a skill that isn't short isn't blamed" {
  options: List<Text> = each([], ["--effort", "100"])
  expect report_for(noor_lacks_coding(), options) == """
    Booked 4 of 5 candidates. The old scheduler books 4.

    Schedules
      Jo: Mon 2027-01-11 (unchanged)
        11:00-12:00  coding  Ada
        12:00-13:00  values  Gus, Ed
      Kim: Mon 2027-01-11 (unchanged)
        11:00-12:00  values  Cy, Ed
      Lee: Mon 2027-01-11 (unchanged)
        09:00-10:00  values  Bo, Di
        10:00-11:00  coding  Ada
      Max: Mon 2027-01-11 (unchanged)
        12:00-13:00  coding  Cy

    Interviewer loads
      Week of 2027-01-11
        Ada  2 of 2
        Bo   1 of 3
        Cy   2 of 3
        Di   1 of 1
        Ed   2 of 3
        Flo  0 of 9
        Gus  1 of 1

    Not booked
      Noor: short of interviewers for coding
        coding, at the weekly limit: Ada
        coding, with other candidates: Cy, Ed

    """
}

test "two skills are named together if their interviewers are never in on the same day" {
  request = samples.request(
    [
      interviewer("Ada", "coding", hours: ["Mon 09:00-17:00"]),
      interviewer("Bo", "design", hours: ["Tue 09:00-17:00"]),
    ],
    [candidate("Kim", "coding design", ["11 09:00-17:00", "12 09:00-17:00"])],
  )

  expect report_for(request) == """
    Booked 0 of 1 candidate. The old scheduler books 0.

    Interviewer loads
      Week of 2027-01-11
        Ada  0 of 5
        Bo   0 of 5

    Not booked
      Kim: short of interviewers for coding and design together
        coding, free, but not enough to make up the whole day: Ada
        design, free, but not enough to make up the whole day: Bo

    """
}

test "too few are qualified if one person would lead two interviews, or nobody has the skill" {
  request = samples.request(
    [interviewer("Ada", "coding design")],
    [
      candidate("Kim", "coding design", ["11 09:00-17:00"]),
      candidate("Lee", "coding security", ["11 09:00-17:00"]),
    ],
  )

  expect report_for(request) == """
    Booked 0 of 2 candidates. The old scheduler books 0.

    Interviewer loads
      Week of 2027-01-11
        Ada  0 of 5

    Not booked
      Kim: too few people are qualified for coding and design together
        coding, free, but not enough to make up the whole day: Ada
        design, free, but not enough to make up the whole day: Ada
      Lee: too few people are qualified for security

    """
}
