// These tests run the real main, and the real Python unless they set its answer. Those in
// end_to_end/ use the same helpers, for one subject each.
import glue
import json
import system { FakeDisk, FakeEnv, FakeLog, FakeStdout }
import ./bookings { Bookings }
import ./legacy { FreePeriods, OldScheduler }
import ./pauses { Breaks }
import ./requests { CalendarDates, Request }

const week: [u8] = embed "../examples/week.json"
const week_report: [u8] = embed "../examples/week.txt"
const monday: [u8] = embed "../examples/monday.json"
const readme: [u8] = embed "../README.md"

with Env = FakeEnv.new(),
  Fs, Disk = FakeDisk.new(),
  Log = FakeLog.new(),
  Stdout, Console = FakeStdout.new()

pub fn run_on(request: [u8], options: List<Text> = []) -> u8 {
  Fs.files["request.json"] = copy request
  Env.arguments = options + ["request.json"]
  main()
}

pub fn report_for(request: Request, options: List<Text> = []) -> Text {
  expect run_on(json.encode(request), options) == 0
  Stdout.out.utf8_lossy()
}

pub fn refusal_of(request: Request) -> Text {
  expect run_on(json.encode(request)) == 2 and Stdout.out.is_empty()
  Log.lines.join("\n")
}

pub fn only_complained(words: Str) -> Bool {
  Stdout.out.is_empty() and Log.lines.any(line => line.contains(words))
}

test "the example's report" {
  expect run_on(week) == 0
  expect Stdout.out == week_report
}

test "README.md shows its first request, and that request's report, as they are" {
  expect run_on(monday) == 0
  expect readme.contains(concat(["```json\n", monday, "```"]))
  expect readme.contains(concat(["```text\n", Stdout.out, "```"]))
}

test "the report as JSON" {
  expect run_on(week, ["--json"]) == 0
  report = json.parse(Stdout.out)
  expect report.at("summary").at("booked_by_old_scheduler").int() == 2
  expect report.at("bookings").at("Jo").at("sessions").item(1).at("time").text() == "09:45-10:15"
  expect report.at("statuses").at("Jo").text() == "confirmed"
  expect report.at("loads").item(2).at("interviews").int() == 1
  expect report.at("unbooked").item(0).at("scarce_skills").item(0).at("skill").text() == "security"
}

test "an empty request has an empty schedule" {
  expect run_on(`{"interviews": {}, "interviewers": [], "candidates": []}`) == 0
  expect Stdout.out == "Booked 0 of 0 candidates. The old scheduler books 0.\n"
}

test "a wrong answer from Python isn't printed" {
  OldScheduler.book.answer_next(Map())
  expect run_on(week) == 1
  expect only_complained("the old scheduler broke a rule: Jo has had a confirmed booking changed")
}

test "a day that Python starts at an odd minute isn't printed" {
  late = week.replace("13:00-14:00", "13:05-14:05").replace("14:00-14:30", "14:05-14:35")
  OldScheduler.book.answer_next(requests.read(late).bookings)
  expect run_on(week) == 1
  expect only_complained(
    "Kim has a new day that doesn't start on a multiple of start_every_minutes"
  )
}

test "nothing is printed if Python overlooks a busy time" {
  without_leave = requests.read(week.replace(`"2027-01-14..2027-01-15"`, ""))
  OldScheduler.free_periods.answer_next(legacy.baseline(without_leave).free)
  expect run_on(week) == 1
  expect only_complained("the old scheduler's free periods for Di don't match the calendar")
}

type Raising {}

Raising is OldScheduler {
  fn free_periods(self, _interviewers: [requests.Interviewer], _dates: CalendarDates) -> FreePeriods
      fails glue.LibraryError {
    fail glue.LibraryError { message: "KeyError" }
  }

  fn book(self, _request: requests.Request, _free: FreePeriods) -> Bookings
      fails glue.LibraryError {
    fail glue.LibraryError { message: "KeyError" }
  }
}

test "an exception in Python is reported" with OldScheduler = Raising {} {
  expect run_on(week) == 1
  expect only_complained("the old scheduler failed")
}

test "a damaged request is scheduled or refused, and never blamed on a bug" (
  position: u16,
  byte: u8,
) {
  var damaged = copy week
  damaged[Int(position) % damaged.size] = byte
  expect run_on(damaged) is 0 | 2
}

test "a day that Python leaves without its break isn't printed" {
  var request = requests.read(week)
  request.breaks = Breaks { after_minutes: 60, minutes: 15 }
  OldScheduler.book.answer_next(request.bookings)
  expect run_on(json.encode(request)) == 1
  expect only_complained("Kim doesn't have just the breaks and lunch that their day should")
}
