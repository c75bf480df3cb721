// Builds small requests for tests. Every interview takes an hour.
import time
import ./boards { Board, VisitId }
import ./bookings { Booking, Session }
import ./pauses { Lunch }
import ./planner
import ./requests { Candidate, Interview, Interviewer, Request }
import ./times { Entry, Period, Span }

fn words(text: Str) -> List<Text> { text.words().map(word => Text(word)) }

pub fn entries(lines: [Str]) -> List<Entry> {
  lines.map(line => Entry.read(line) else panic("that's an entry"))
}

pub fn interviewer(name: Str, skills: Str, weekly_limit: Int, hours: [Str]) -> Interviewer {
  Interviewer { name, skills: words(skills), weekly_limit, hours: entries(hours) }
}

// Each period begins with a day of January 2027, in which the 11th is a Monday.
pub fn candidate(name: Str, needs: Str, periods: [Str]) -> Candidate {
  available = periods.map(line => Period.read("2027-01-{line}") else panic("that's a period"))
  Candidate { name, needs: words(needs), available }
}

pub fn request(interviewers: List<Interviewer>, candidates: List<Candidate>) -> Request {
  skills = interviewers.flat_map(each => each.skills) + candidates.flat_map(each => each.needs)
  Request {
    interviews: Map.of(skills, skill => (skill, Interview { minutes: 60 })),
    interviewers,
    candidates,
  }
}

// Returns a board with the old scheduler's bookings, and the visit of the last candidate to arrive.
pub fn board_and_latecomer(asked: Request, steps: Int = 1_000_000) -> (Board, VisitId) {
  board = Board.new(planner.first_come_schedule(asked), steps)
  latecomer = VisitId.at(board.visits, board.visits.size - 1)
  expect not board.is_booked(latecomer)
  (board, latecomer)
}

// The period begins with a day of January 2027.
pub fn coding_with(name: Text, period: Str) -> Booking {
  when = Period.read("2027-01-{period}") else panic("that's a period")
  session = Session { skill: "coding", time: when.time, panel: [name] }
  Booking { confirmed: false, date: when.date, sessions: [session] }
}

pub fn span(text: Str) -> Span { Span.read(text) else panic("that's a span") }

pub fn lunch() -> Lunch { Lunch { minutes: 45, within: span("12:00-13:30") } }

// Makes an unconfirmed day in January 2027, from sessions such as "values 09:00-09:30 Bo Di".
pub fn day_on(day: Int, lines: [Str]) -> Booking {
  sessions = lines.map(line => {
    parts = words(line)
    Session { skill: parts[0], time: span(parts[1]), panel: copy parts[2..] }
  })

  Booking {
    confirmed: false,
    date: time.Date.of(2027, 1, day) else panic("that's a date"),
    sessions,
  }
}
