// These tests run the real main, and the real Python unless they set its answer.
import glue
import json
import system { FakeDisk, FakeEnv, FakeLog, FakeStdout }
import ./bookings { Bookings }
import ./legacy { FreePeriods, OldScheduler }
import ./times { Date }

const week: [u8] = embed "../examples/week.json"
const week_report: [u8] = embed "../examples/week.txt"

with Env = FakeEnv.new(),
  Fs, Disk = FakeDisk.new(),
  Log = FakeLog.new(),
  Stdout, Console = FakeStdout.new()

fn run_on(request: [u8], options: List<Text> = []) -> u8 {
  Fs.files["request.json"] = copy request
  Env.arguments = options + ["request.json"]
  main()
}

fn only_complained(words: Str) -> Bool {
  Stdout.out.is_empty() and Log.lines.any(line => line.contains(words))
}

test "the example's report" {
  expect run_on(week) == 0
  expect Stdout.out == week_report
}

test "the report as JSON" {
  expect run_on(week, ["--json"]) == 0
  report = json.parse(Stdout.out)
  expect report.at("summary").at("booked_by_old_scheduler").int() == 2
  expect report.at("bookings").at("Jo").at("sessions").item(1).at("time").text() == "09:45-10:15"
  expect report.at("statuses").at("Jo").text() == "confirmed"
  expect report.at("loads").item(2).at("interviews").int() == 1
  expect report.at("unbooked").item(0).at("scarce_skills").item(0).at("skill").text() == "security"
}

test "an empty request has an empty schedule" {
  expect run_on(`{"interviews": {}, "interviewers": [], "candidates": []}`) == 0
  expect Stdout.out == "Booked 0 of 0 candidates. The old scheduler books 0.\n"
}

test "a confirmed booking stays when a calendar changes, and is pointed out" {
  expect run_on(week.replace("2027-01-14..2027-01-15", "2027-01-11 10:00-11:00")) == 0
  expect Stdout.out.contains("Jo: Mon 2027-01-11 (confirmed)")
  expect Stdout.out.contains("not free in the calendar\n  Di, for values with Jo\n")
}

test "an unconfirmed booking with someone who has left is revised" {
  expect run_on(week.replace(`["Ada"]`, `["Zed"]`)) == 0
  expect Stdout.out.contains("Kim: Mon 2027-01-11 (revised)")
}

test "an unconfirmed booking that can't be mended is withdrawn" {
  expect run_on(week.replace("2027-01-14..2027-01-15", "2027-01-11 12:00-17:00")) == 0
  expect Stdout.out.contains("Kim: short of interviewers for values\n")
  expect Stdout.out.contains("no longer works, and is withdrawn")
}

test "confirmed bookings that break a rule are refused" {
  expect run_on(week.replace(`"weekly_limit": 1`, `"weekly_limit": 0`)) == 2
  expect only_complained("in the confirmed bookings, Cy is over their weekly limit")
}

test "a wrong answer from Python isn't printed" {
  OldScheduler.book.answer_next(Map())
  expect run_on(week) == 1
  expect only_complained("the old scheduler broke a rule: Jo has had a confirmed booking changed")
}

type Raising {}

Raising is OldScheduler {
  fn free_periods(self, _interviewers: [requests.Interviewer], _dates: [Date]) -> FreePeriods
      fails glue.LibraryError {
    fail glue.LibraryError { message: "KeyError" }
  }

  fn book(self, _request: requests.Request, _free: FreePeriods) -> Bookings
      fails glue.LibraryError {
    fail glue.LibraryError { message: "KeyError" }
  }
}

test "an exception in Python is reported" with OldScheduler = Raising {} {
  expect run_on(week) == 1
  expect only_complained("the old scheduler failed")
}

test "a damaged request is scheduled or refused, and never blamed on a bug" (
  position: u16,
  byte: u8,
) {
  var damaged = copy week
  damaged[Int(position) % damaged.size] = byte
  expect run_on(damaged) is 0 | 2
}
