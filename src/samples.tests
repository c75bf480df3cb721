// Builds small requests for tests. Unless a function says otherwise, an interview takes an hour.
import time
import ./boards { Board, VisitId }
import ./bookings { Booking, Session }
import ./pauses { Lunch }
import ./planner
import ./requests { Candidate, Interview, Interviewer, Request }
import ./times { Date, Entry, Period, Span }

fn words(text: Str) -> List<Text> { text.words().map(word => Text(word)) }

pub fn entries(lines: [Str]) -> List<Entry> {
  lines.map(line => Entry.read(line) else panic("that's an entry"))
}

pub fn interviewer(
  name: Str,
  skills: Str,
  weekly_limit: Int = 5,
  hours: [Str] = ["Mon-Fri 09:00-17:00"],
  busy: [Str] = [],
) -> Interviewer {
  Interviewer {
    name,
    skills: words(skills),
    weekly_limit,
    hours: entries(hours),
    busy: entries(busy),
  }
}

// Each period begins with a day of January 2027, in which the 11th is a Monday.
pub fn candidate(name: Str, needs: Str, periods: [Str]) -> Candidate {
  available = periods.map(line => period("2027-01-{line}"))
  Candidate { name, needs: words(needs), available }
}

pub fn request(interviewers: List<Interviewer>, candidates: List<Candidate>) -> Request {
  skills = interviewers.flat_map(each => each.skills) + candidates.flat_map(each => each.needs)
  Request {
    interviews: Map.of(skills, skill => (skill, Interview { minutes: 60 })),
    interviewers,
    candidates,
  }
}

// Has one interviewer for each skill that these candidates need. The values and manager interviews
// take 45 minutes, and the manager comes last.
pub fn team_for(candidates: List<Candidate>) -> Request {
  team = [
    interviewer("Ada", "coding"),
    interviewer("Bo", "design"),
    interviewer("Cy", "security"),
    interviewer("Di", "values"),
    interviewer("Eve", "manager"),
  ]

  needed = team.filter(member => candidates.any(each => each.needs.has(member.skills[0])))
  var asked = request(needed, candidates)
  for skill, edit interview in asked.interviews {
    if skill is "values" | "manager" { interview.minutes = 45 }
    if skill == "manager" { interview.stage = 2 }
  }

  asked
}

pub fn set_calendar(
  edit asked: Request,
  name: Str,
  hours: [Str] = ["Mon-Fri 09:00-17:00"],
  busy: [Str] = [],
) {
  edit member =
    asked.interviewers.first_where(each => each.name == name) else panic("they're listed")
  member.hours = entries(hours)
  member.busy = entries(busy)
}

// Returns a board with the old scheduler's bookings, and the visit of the last candidate to arrive.
pub fn board_and_latecomer(asked: Request, steps: Int = 1_000_000) -> (Board, VisitId) {
  board = Board.new(planner.first_come_schedule(asked), steps)
  latecomer = VisitId.at(board.visits, board.visits.size - 1)
  expect not board.is_booked(latecomer)
  (board, latecomer)
}

pub fn january(day: Int) -> Date { time.Date.of(2027, 1, day) else panic("that's a date") }

pub fn days_after(date: Date, days: Int) -> Date {
  date.plus_days(days) else panic("that's a date")
}

pub fn period(text: Str) -> Period { Period.read(text) else panic("that's a period") }

pub fn span(text: Str) -> Span { Span.read(text) else panic("that's a span") }

pub fn lunch() -> Lunch { Lunch { minutes: 45, within: span("12:00-13:30") } }

// Makes an unconfirmed day in January 2027, from sessions such as "values 09:00-09:30 Bo Di".
pub fn day_on(day: Int, lines: [Str]) -> Booking {
  sessions = lines.map(line => {
    parts = words(line)
    Session { skill: parts[0], time: span(parts[1]), panel: copy parts[2..] }
  })

  Booking { confirmed: false, date: january(day), sessions }
}

pub fn confirmed_on(day: Int, lines: [Str]) -> Booking {
  Booking { ..day_on(day, lines), confirmed: true }
}
