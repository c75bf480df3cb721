// Runs the command on requests in which it has to find new days.
import system { FakeDisk, FakeEnv, FakeLog, FakeStdout }
import ../main { report_for }
import ../requests
import ../samples { candidate, day_on, interviewer, team_for }

with Env = FakeEnv.new(),
  Fs, Disk = FakeDisk.new(),
  Log = FakeLog.new(),
  Stdout, Console = FakeStdout.new()

test "thirty idle interviewers for each other interview don't hide a day" {
  var team: List<requests.Interviewer> = [
    interviewer("Ada", "design coding", weekly_limit: each(4, 6)),
    interviewer("Bo", "design"),
  ]
  for skill in ["security", "manager", "values"] {
    for number in 1..=30 {
      team.push(interviewer("{skill}{number}", skill, max(8 - number, 5)))
    }
  }

  for number in 1..=30 {
    team.push(interviewer("coding{number}", "coding", busy: ["2027-01-11"]))
  }

  kim = candidate("Kim", "design security manager values coding", ["11 09:00-14:00"])
  var request = samples.request(team, [kim])
  for stage, skill in kim.needs { request.interviews[skill].stage = stage }
  request.interviews["values"].panel_size = 2
  expect report_for(request).starts_with("""
    Booked 1 of 1 candidate. The old scheduler books 0.

    Schedules
      Kim: Mon 2027-01-11 (new)
        09:00-10:00  design    Bo
        10:00-11:00  security  security1
        11:00-12:00  manager   manager1
        12:00-13:00  values    values1, values2
        13:00-14:00  coding    Ada

    """)
}

test "a week runs from Monday to Sunday, even through the turn of a year" {
  var request = samples.request(
    [interviewer("Ada", "coding", 1, ["Mon-Sun 09:00-17:00"])],
    [
      candidate("Jo", "coding", ["03 09:00-10:00", "04 09:00-10:00"]),
      candidate("Kim", "coding", []),
    ],
  )

  request.candidates[1].available = [samples.period("2026-12-31 09:00-10:00")]
  expect report_for(request) == """
    Booked 2 of 2 candidates. The old scheduler books 1.

    Schedules
      Jo: Mon 2027-01-04 (new)
        09:00-10:00  coding  Ada
      Kim: Thu 2026-12-31 (new)
        09:00-10:00  coding  Ada

    Interviewer loads
      Week of 2026-12-28
        Ada  1 of 1
      Week of 2027-01-04
        Ada  1 of 1

    """
}

test "an unconfirmed booking with a misspelled skill is booked again, and not refused" {
  var request = team_for([candidate("Kim", "coding", ["11 09:00-17:00"])])
  request.bookings["Kim"] = day_on(11, ["codng 14:00-15:00 Ada"])
  expect report_for(request) == """
    Booked 1 of 1 candidate. The old scheduler books 1.

    Schedules
      Kim: Mon 2027-01-11 (revised)
        09:00-10:00  coding  Ada

    Interviewer loads
      Week of 2027-01-11
        Ada  1 of 5

    """
}

test "a candidate may be booked with an interviewer of the same name" {
  report = report_for(team_for([candidate("Ada", "coding", ["11 09:00-10:00"])]))
  expect report.contains("  Ada: Mon 2027-01-11 (new)\n    09:00-10:00  coding  Ada\n")
}
