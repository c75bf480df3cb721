// Runs the command on requests whose offered days have lost an interviewer.
import json
import system { FakeDisk, FakeEnv, FakeLog, FakeStdout }
import ../main { report_for, run_on }
import ../pauses { Breaks }
import ../requests { Request }
import ../samples { candidate, confirmed_on, day_on, interviewer }

const week: [u8] = embed "../../examples/week.json"

with Env = FakeEnv.new(),
  Fs, Disk = FakeDisk.new(),
  Log = FakeLog.new(),
  Stdout, Console = FakeStdout.new()

test "an unconfirmed booking with someone who has left is revised" {
  expect run_on(week.replace(`["Ada"]`, `["Zed"]`)) == 0
  expect Stdout.out.contains("Kim: Mon 2027-01-11 (revised)")
}

test "an unconfirmed booking that can't be mended is withdrawn" {
  expect run_on(week.replace("2027-01-14..2027-01-15", "2027-01-11 12:00-17:00")) == 0
  expect Stdout.out.contains("Kim: short of interviewers for values\n")
  expect Stdout.out.contains("no longer works, and is withdrawn")
}

test "a stand-in keeps the date, the times and everyone else" {
  var request = samples.request(
    [
      interviewer("Ada", "coding", busy: ["2027-01-12"]),
      interviewer("Bo", "design"),
      interviewer("Cy", "coding"),
      interviewer("Di", "design"),
    ],
    [candidate("Kim", "coding design", ["11 09:00-17:00", "12 09:00-17:00"])],
  )

  request.bookings["Kim"] = day_on(12, ["coding 14:00-15:00 Ada", "design 15:00-16:00 Di"])
  expect report_for(request) == """
    Booked 1 of 1 candidate. The old scheduler books 1.

    Schedules
      Kim: Tue 2027-01-12 (revised)
        14:00-15:00  coding  Cy
        15:00-16:00  design  Di

    Interviewer loads
      Week of 2027-01-11
        Ada  0 of 5
        Bo   0 of 5
        Cy   1 of 5
        Di   1 of 5

    """
}

test "the stand-in has the most room, is the first listed in a tie, and takes the same place" {
  var request = samples.request(
    [
      interviewer("Ada", "values", busy: ["2027-01-12 14:15-15:00"]),
      interviewer("Bo", "values"),
      interviewer("Cy", "values", weekly_limit: 4),
      interviewer("Di", "values", weekly_limit: 4),
      interviewer("Ed", "values", weekly_limit: 4),
      interviewer("Flo", "values", weekly_limit: 3),
    ],
    [candidate("Jo", "values", ["11 09:00-12:00"]), candidate("Kim", "values", ["12 09:00-17:00"])],
  )

  request.interviews["values"] = requests.Interview { minutes: 30, panel_size: 2 }
  request.bookings["Jo"] = confirmed_on(11, ["values 09:00-09:30 Cy Flo"])
  request.bookings["Kim"] = day_on(12, ["values 14:00-14:30 Ada Bo"])
  expected = """
    \{
      "summary": \{"candidates": 2, "booked": 2, "booked_by_old_scheduler": 2},
      "bookings": \{
        "Jo": \{"confirmed": true, "date": "2027-01-11", "sessions": [
          \{"skill": "values", "time": "09:00-09:30", "panel": ["Cy", "Flo"]}
        ]},
        "Kim": \{"confirmed": false, "date": "2027-01-12", "sessions": [
          \{"skill": "values", "time": "14:00-14:30", "panel": ["Di", "Bo"]}
        ]}
      },
      "statuses": \{"Jo": "confirmed", "Kim": "revised"},
      "loads": [
        \{"week": "2027-01-11", "interviewer": "Ada", "interviews": 0, "limit": 5},
        \{"week": "2027-01-11", "interviewer": "Bo", "interviews": 1, "limit": 5},
        \{"week": "2027-01-11", "interviewer": "Cy", "interviews": 1, "limit": 4},
        \{"week": "2027-01-11", "interviewer": "Di", "interviews": 1, "limit": 4},
        \{"week": "2027-01-11", "interviewer": "Ed", "interviews": 0, "limit": 4},
        \{"week": "2027-01-11", "interviewer": "Flo", "interviews": 1, "limit": 3}
      ],
      "unbooked": [],
      "calendar_clashes": []
    }
    """

  expect report_for(request, ["--json"]) == json.pretty(expected) + "\n"
}

test "a shaped day at an odd start gets stand-ins for someone unlisted and someone unqualified" {
  var request = samples.request(
    [
      interviewer("Bo", "coding"),
      interviewer("Cy", ""),
      interviewer("Di", "design"),
      interviewer("Ed", "security"),
      interviewer("Flo", "manager"),
      interviewer("Gus", "coding"),
    ],
    [candidate("Lee", "coding design security manager", ["11 09:00-17:00", "13 09:00-17:00"])],
  )

  request.interviews["manager"] = requests.Interview { minutes: 45, stage: 2 }
  request.breaks = Breaks { after_minutes: 90, minutes: 15 }
  request.lunch = samples.lunch()
  request.bookings["Lee"] = day_on(13, [
    "design 10:10-11:10 Ada",
    "coding 11:25-12:25 Gus",
    "security 13:10-14:10 Cy",
    "manager 14:25-15:10 Flo",
  ])
  expect report_for(request) == """
    Booked 1 of 1 candidate. The old scheduler books 1.

    Schedules
      Lee: Wed 2027-01-13 (revised)
        10:10-11:10  design    Di
        11:10-11:25  break
        11:25-12:25  coding    Gus
        12:25-13:10  lunch
        13:10-14:10  security  Ed
        14:10-14:25  break
        14:25-15:10  manager   Flo

    Interviewer loads
      Week of 2027-01-11
        Bo   0 of 5
        Cy   0 of 5
        Di   1 of 5
        Ed   1 of 5
        Flo  1 of 5
        Gus  1 of 5

    """
}

test "a day is booked again if nobody is both free and has room" {
  var request = samples.request(
    [
      interviewer("Ada", "coding", busy: ["2027-01-12"]),
      interviewer("Bo", "coding", busy: ["2027-01-11", "2027-01-12 14:45-16:00"]),
      interviewer("Cy", "coding", weekly_limit: 1),
    ],
    [
      candidate("Jo", "coding", ["13 09:00-10:00"]),
      candidate("Kim", "coding", ["11 09:00-10:00", "12 14:00-15:00"]),
    ],
  )

  request.bookings["Jo"] = day_on(13, ["coding 09:00-10:00 Cy"])
  request.bookings["Kim"] = day_on(12, ["coding 14:00-15:00 Ada"])
  expect report_for(request) == """
    Booked 2 of 2 candidates. The old scheduler books 2.

    Schedules
      Jo: Wed 2027-01-13 (unchanged)
        09:00-10:00  coding  Cy
      Kim: Mon 2027-01-11 (revised)
        09:00-10:00  coding  Ada

    Interviewer loads
      Week of 2027-01-11
        Ada  1 of 5
        Bo   0 of 5
        Cy   1 of 1

    """
}

test "a new day gives way to a stand-in" {
  var request = samples.request(
    [interviewer("Ada", "coding", busy: ["2027-01-12"]), interviewer("Bo", "coding")],
    [candidate("Jo", "coding", ["12 09:00-11:00"]), candidate("Kim", "coding", ["12 09:00-12:00"])],
  )

  request.start_every_minutes = 60
  request.bookings["Kim"] = day_on(12, ["coding 09:00-10:00 Ada"])
  expect report_for(request) == """
    Booked 2 of 2 candidates. The old scheduler books 2.

    Schedules
      Jo: Tue 2027-01-12 (new)
        10:00-11:00  coding  Bo
      Kim: Tue 2027-01-12 (revised)
        09:00-10:00  coding  Bo

    Interviewer loads
      Week of 2027-01-11
        Ada  0 of 5
        Bo   2 of 5

    """
}

test "the earlier arrival gets the only stand-in" {
  var request = samples.request(
    [
      interviewer("Ada", "coding", weekly_limit: 0),
      interviewer("Bo", "coding", busy: ["2027-01-12"]),
      interviewer("Cy", "coding", busy: ["2027-01-11"]),
    ],
    [
      candidate("Kim", "coding", ["11 09:00-10:00", "12 14:00-15:00"]),
      candidate("Lee", "coding", ["11 11:00-12:00", "12 14:30-15:30"]),
    ],
  )

  request.bookings["Lee"] = day_on(12, ["coding 14:30-15:30 Bo"])
  request.bookings["Kim"] = day_on(12, ["coding 14:00-15:00 Ada"])
  expect report_for(request) == """
    Booked 2 of 2 candidates. The old scheduler books 2.

    Schedules
      Kim: Tue 2027-01-12 (revised)
        14:00-15:00  coding  Cy
      Lee: Mon 2027-01-11 (revised)
        11:00-12:00  coding  Bo

    Interviewer loads
      Week of 2027-01-11
        Ada  0 of 0
        Bo   1 of 5
        Cy   1 of 5

    """
}

test "a confirmed day gets no stand-in, nor does one that its candidate can't come to" {
  var request = samples.request(
    [
      interviewer("Ada", "coding", busy: ["2027-01-12"]),
      interviewer("Bo", "coding", busy: ["2027-01-11"]),
    ],
    [candidate("Jo", "coding", ["12 09:00-12:00"]), candidate("Kim", "coding", ["11 09:00-10:00"])],
  )

  request.bookings["Jo"] = confirmed_on(12, ["coding 09:00-10:00 Ada"])
  request.bookings["Kim"] = day_on(12, ["coding 14:00-15:00 Ada"])
  expect report_for(request) == """
    Booked 2 of 2 candidates. The old scheduler books 2.

    Schedules
      Jo: Tue 2027-01-12 (confirmed)
        09:00-10:00  coding  Ada
      Kim: Mon 2027-01-11 (revised)
        09:00-10:00  coding  Ada

    Interviewer loads
      Week of 2027-01-11
        Ada  2 of 5
        Bo   0 of 5

    Confirmed, but not free in the calendar
      Ada, for coding with Jo

    """
}

test "a day gets its times back when the day that had its stand-in has been moved" {
  var request = samples.request(
    [
      interviewer("Bo", "coding"),
      interviewer("Cy", "design"),
      interviewer("Di", "security", 5, ["Mon 10:00-11:00"]),
    ],
    [
      candidate("Jo", "coding", ["11 09:00-11:00"]),
      candidate("Lee", "coding design", ["11 10:00-12:00", "12 09:00-11:00"]),
      candidate("Kim", "coding", ["11 09:00-10:00", "13 09:00-10:00"]),
      candidate("Max", "design security", ["11 10:00-12:00"]),
    ],
  )

  request.interviews["coding"].stage = 0
  request.bookings["Lee"] = day_on(11, ["coding 10:00-11:00 Ada", "design 11:00-12:00 Cy"])
  request.bookings["Kim"] = day_on(11, ["coding 09:00-10:00 Ada"])
  expect report_for(request) == """
    Booked 4 of 4 candidates. The old scheduler books 3.

    Schedules
      Jo: Mon 2027-01-11 (new)
        10:00-11:00  coding  Bo
      Lee: Tue 2027-01-12 (revised)
        09:00-10:00  coding  Bo
        10:00-11:00  design  Cy
      Kim: Mon 2027-01-11 (revised)
        09:00-10:00  coding  Bo
      Max: Mon 2027-01-11 (new)
        10:00-11:00  security  Di
        11:00-12:00  design    Cy

    Interviewer loads
      Week of 2027-01-11
        Bo  3 of 5
        Cy  2 of 5
        Di  1 of 5

    """
}

// Kim has a day at 14:00 with Ada, who has left. Jo can only come for design then.
fn ada_left(team: List<requests.Interviewer>, session: Str) -> Request {
  offered = day_on(11, [session])
  skill = offered.sessions[0].skill
  var request = samples.request(team, [
    candidate("Kim", skill, ["11 09:00-17:00"]),
    candidate("Jo", "design", ["11 14:00-15:00"]),
  ])

  request.interviews[skill].panel_size = offered.sessions[0].panel.size
  request.bookings["Kim"] = offered
  request
}

test "someone who can stay isn't taken off a day so that it can have the best stand-in" {
  team = [
    interviewer("Cy", "values design"),
    interviewer("Bo", "values design"),
    interviewer("Di", "values"),
  ]
  expect report_for(ada_left(team, "values 14:00-15:00 Ada Bo")) == """
    Booked 2 of 2 candidates. The old scheduler books 2.

    Schedules
      Kim: Mon 2027-01-11 (revised)
        14:00-15:00  values  Di, Bo
      Jo: Mon 2027-01-11 (new)
        14:00-15:00  design  Cy

    Interviewer loads
      Week of 2027-01-11
        Cy  1 of 5
        Bo  1 of 5
        Di  1 of 5

    """
}

test "if a new day needs the best stand-in, the first listed of the next best stands in" {
  team = [
    interviewer("Bo", "coding design", weekly_limit: 9),
    interviewer("Cy", "coding"),
    interviewer("Di", "coding"),
    interviewer("Ed", "coding"),
  ]

  expect report_for(ada_left(team, "coding 14:00-15:00 Ada")) == """
    Booked 2 of 2 candidates. The old scheduler books 2.

    Schedules
      Kim: Mon 2027-01-11 (revised)
        14:00-15:00  coding  Cy
      Jo: Mon 2027-01-11 (new)
        14:00-15:00  design  Bo

    Interviewer loads
      Week of 2027-01-11
        Bo  1 of 9
        Cy  1 of 5
        Di  0 of 5
        Ed  0 of 5

    """
}

test "new days don't count against the room of the next best stand-ins" {
  team = [
    interviewer("Bo", "coding design", weekly_limit: 9),
    interviewer("Cy", "coding values", weekly_limit: 3),
    interviewer("Di", "coding", weekly_limit: 2),
  ]

  var request = ada_left(team, "coding 14:00-15:00 Ada")
  request.candidates.push(candidate("Lee", "values", ["12 09:00-10:00"]))
  request.candidates.push(candidate("Max", "values", ["12 10:00-11:00"]))
  expect report_for(request) == """
    Booked 4 of 4 candidates. The old scheduler books 4.

    Schedules
      Kim: Mon 2027-01-11 (revised)
        14:00-15:00  coding  Cy
      Jo: Mon 2027-01-11 (new)
        14:00-15:00  design  Bo
      Lee: Tue 2027-01-12 (new)
        09:00-10:00  values  Cy
      Max: Tue 2027-01-12 (new)
        10:00-11:00  values  Cy

    Interviewer loads
      Week of 2027-01-11
        Bo  1 of 9
        Cy  3 of 3
        Di  0 of 2

    """
}

test "an offered day is withdrawn if the old scheduler gives its only stand-in to someone else" {
  var request = samples.request(
    [interviewer("Bo", "coding")],
    [candidate("Jo", "coding", ["11 09:00-10:00"]), candidate("Kim", "coding", ["11 09:00-10:00"])],
  )

  request.bookings["Kim"] = day_on(11, ["coding 09:00-10:00 Ada"])
  expect report_for(request) == """
    Booked 1 of 2 candidates. The old scheduler books 1.

    Schedules
      Jo: Mon 2027-01-11 (new)
        09:00-10:00  coding  Bo

    Interviewer loads
      Week of 2027-01-11
        Bo  1 of 5

    Not booked
      Kim: short of interviewers for coding
        coding, with other candidates: Bo
        Their unconfirmed booking no longer works, and is withdrawn.

    """
}
