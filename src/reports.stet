// What the command prints, as text or as JSON. Both are made from one Report.
import json { Json }
import time
import unicode
import ./blame { Certainty }
import ./bookings { Booking, Bookings, Session }
import ./guarantees
import ./legacy { Baseline, FreePeriods }
import ./pauses { Lunch }
import ./requests { Request }
import ./schedules { Schedule }
import ./shortages { Obstacle, ScarceSkill, Shortage }
import ./times { Span }

pub type Report {
  summary: Summary,
  pub readonly bookings: Bookings,  // These can go straight into the next request.
  statuses: Map<Text, Status>,
  loads: List<Load>,
  pub readonly unbooked: List<Shortage>,
  calendar_clashes: List<CalendarClash>,
  lunch: Lunch? = none,  // This is only for naming the pauses in the text.
}

Report is Json { skip lunch }

data Summary { candidates: Int, booked: Int, booked_by_old_scheduler: Int }
data Load { week: time.Date, interviewer: Text, interviews: Int, limit: Int }

// A confirmed interview that isn't in one of its interviewer's free periods.
data CalendarClash { candidate: Text, skill: Text, interviewer: Text }

// What became of a candidate's booking, compared with the request.
type Status = confirmed | unchanged | revised | new | withdrawn | unbooked

fn status(was: read Booking?, now: read Booking?) -> Status {
  match (was, now) {
    (none, none) => :unbooked
    (none, some(_)) => :new
    (some(_), none) => :withdrawn
    (some(before), some(after)) if before != after => :revised
    (some(_), some(after)) => if after.confirmed { :confirmed } else { :unchanged }
  }
}

// Says that the summary, the statuses and the loads are true of the report's own bookings.
pub spec fn Report.describes_its_bookings(self, baseline: Baseline) -> Bool {
  @summary.candidates == baseline.request.candidates.size
    and @summary.booked == @bookings.size
    and @summary.booked_by_old_scheduler == baseline.first_come.size
    and statuses_are_true(@statuses, baseline.request, @bookings)
    and loads_are_true(@loads, baseline.request, @bookings.values())
    and every day in @bookings.values() {
      lists_everyone(@loads, baseline.request, day.date.monday())
    }
}

spec fn statuses_are_true(statuses: Map<Text, Status>, request: Request, booked: Bookings) -> Bool {
  every each in request.candidates {
    statuses.get(each.name) is some(given) and given.is_true_of(each.name, request.bookings, booked)
  }
}

spec fn Status.is_true_of(self, name: Text, was: Bookings, now: Bookings) -> Bool {
  match self {
    :confirmed => was.get(name) is some(day) and day.confirmed and now.get(name) == day
    :unchanged => was.get(name) is some(day) and not day.confirmed and now.get(name) == day
    :revised => was.has(name) and now.has(name) and now.get(name) != was.get(name)
    :new => not was.has(name) and now.has(name)
    :withdrawn => was.has(name) and not now.has(name)
    :unbooked => not was.has(name) and not now.has(name)
  }
}

spec fn loads_are_true(rows: [Load], request: Request, days: [Booking]) -> Bool {
  every row in rows {
    row.interviews == guarantees.interviews_in_week(days, row.interviewer, row.week)
      and any each in request.interviewers {
        each.name == row.interviewer and each.weekly_limit == row.limit
      }
  }
}

spec fn lists_everyone(rows: [Load], request: Request, week: time.Date) -> Bool {
  every each in request.interviewers {
    any row in rows { row.week == week and row.interviewer == each.name }
  }
}

// Everyone who isn't free for an interview is pointed out, and nobody else. This goes by the
// request's own calendars.
pub spec fn Report.has_just_the_real_clashes(self, request: Request) -> Bool {
  are_the_real_clashes(@calendar_clashes, request, @bookings)
}

spec fn are_the_real_clashes(clashes: [CalendarClash], request: Request, booked: Bookings) -> Bool {
  every clash: CalendarClash {
    clashes.has(clash)
      == (booked.get(clash.candidate) is some(day) and any session in day.sessions {
        clash.is_about(session)
          and guarantees.cannot_attend(request, clash.interviewer, day.date, session.time)
      })
  }
}

spec fn CalendarClash.is_about(self, session: Session) -> Bool {
  session.skill == @skill and session.panel.has(@interviewer)
}

pub fn Report.new(schedule: Schedule, take unbooked: List<Shortage>) -> Report {
  proved require guarantees.free_periods_are_right(
    schedule.baseline.request, schedule.baseline.free,
  )
  claim identical(result.bookings, schedule.bookings)
  claim result.describes_its_bookings(schedule.baseline)
  claim result.has_just_the_real_clashes(schedule.baseline.request)

  proof guarantees.periods_show_who_can_attend(schedule.baseline, schedule.bookings)
  request = schedule.baseline.request
  Report {
    summary: Summary {
      candidates: request.candidates.size,
      booked: schedule.bookings.size,
      booked_by_old_scheduler: schedule.baseline.first_come.size,
    },
    bookings: schedule.bookings,
    statuses: Map.of(request.candidates, each => {
      (Text(each.name), status(request.bookings.get(each.name), schedule.bookings.get(each.name)))
    }),
    loads: loads(request, schedule.bookings.values()),
    unbooked,
    calendar_clashes: calendar_clashes(schedule.bookings, schedule.baseline.free),
    lunch: request.lunch,
  }
}

// Lists every interviewer, for each week in which a candidate is available or booked.
fn loads(request: Request, days: [Booking]) -> List<Load> {
  claim loads_are_true(result, request, days)
  claim every day in days { lists_everyone(result, request, day.date.monday()) }

  mondays = Set.of(request.dates().map(date => date.monday()) + days.map(day => day.date.monday()))
  weeks = mondays.keys().sorted()
  prove every day in days { weeks.has(day.date.monday()) }

  var rows = List<Load>()
  for at, week in weeks {
    invariant loads_are_true(rows, request, days)
    invariant every done in weeks[..at] { lists_everyone(rows, request, done) }

    rows.append(loads_in_week(request, days, week))
  }

  rows
}

fn loads_in_week(request: Request, days: [Booking], week: time.Date) -> List<Load> {
  claim loads_are_true(result, request, days) and lists_everyone(result, request, week)

  request.interviewers.map(each => Load {
    week,
    interviewer: each.name,
    interviews: schedules.load(days, each.name, week),
    limit: each.weekly_limit,
  })
}

fn calendar_clashes(booked: Bookings, free: FreePeriods) -> List<CalendarClash> {
  claim every clash: CalendarClash {
    result.has(clash)
      == (booked.get(clash.candidate) is some(day)
        and any session in day.sessions { clash.shows_in(free, day.date, session) })
  }

  var clashes = List<CalendarClash>()
  for candidate, booking in booked {
    invariant every clash: CalendarClash {
      clashes.has(clash)
        == (not _rest.has(clash.candidate)
          and booked.get(clash.candidate) is some(day)
          and any session in day.sessions { clash.shows_in(free, day.date, session) })
    }

    clashes.append(clashes_in_day(candidate, booking, free))
  }

  clashes
}

fn clashes_in_day(candidate: Text, day: Booking, free: FreePeriods) -> List<CalendarClash> {
  claim every clash: CalendarClash {
    result.has(clash)
      == (clash.candidate == candidate
        and any session in day.sessions { clash.shows_in(free, day.date, session) })
  }

  var clashes = List<CalendarClash>()
  for session in day.sessions {
    for interviewer in session.panel {
      if not schedules.is_covered(free[interviewer], day.date, session.time) {
        clashes.push(CalendarClash { candidate, skill: session.skill, interviewer })
      }
    }
  }

  clashes
}

spec fn CalendarClash.shows_in(
  self,
  free: FreePeriods,
  date: times.Date,
  session: Session,
) -> Bool {
  @is_about(session) and not guarantees.has_period_for(free, @interviewer, date, session.time)
}

pub fn Report.as_json(self) -> Text { json.pretty(json.encode(self)) + "\n" }

pub fn Report.as_text(self) -> Text {
  "Booked {@summary.booked.with_commas()} of {@summary.candidates.with_noun("candidate")}. "
    + "The old scheduler books {@summary.booked_by_old_scheduler.with_commas()}.\n"
    + section("Schedules", @days_text())
    + section("Interviewer loads", @loads_text())
    + section("Not booked", @unbooked_text())
    + section("Confirmed, but not free in the calendar", @clashes_text())
}

fn section(title: Str, body: Str) -> Text {
  if body.is_empty() { "" } else { "\n{title}\n{indented(body)}" }
}

fn indented(text: Str) -> Text { text.lines().map(line => "  {line}\n").join("") }

fn Report.days_text(self) -> Text {
  var text = ""
  for name, status in @statuses {
    booking = @bookings.get(name) else continue
    text.add(
      "{name}: {times.weekday_name(booking.date.weekday())} {booking.date} ({status.name})\n"
    )
    text.add(indented(@sessions_text(booking.sessions)))
  }

  text
}

// The pauses are left out of the table, so that they widen no column.
fn Report.sessions_text(self, sessions: [Session]) -> Text {
  var rows = List<List<Text>>()
  for each in sessions {
    rows.push(["{each.time}", each.skill, each.panel.join(", ")])
  }

  var text = ""
  for at, line in unicode.format_table(rows, []).lines() {
    if at > 0 and sessions[at - 1].time.end < sessions[at].time.start {
      pause = Span { start: sessions[at - 1].time.end, end: sessions[at].time.start }
      is_lunch = @lunch is some(lunch) and pause.shared_minutes(lunch.within) >= lunch.minutes
      text.add("{pause}  {if is_lunch { "lunch" } else { "break" }}\n")
    }

    text.add("{line}\n")
  }

  text
}

fn Report.loads_text(self) -> Text {
  var text = ""
  for week in @loads.chunks_by(load => load.week) {
    var rows = List<List<Text>>()
    for load in week {
      rows.push([load.interviewer, "{load.interviews} of {load.limit}"])
    }

    text.add("Week of {week[0].week}\n{indented(unicode.format_table(rows, []))}")
  }

  text
}

fn Report.unbooked_text(self) -> Text {
  var text = ""
  for shortage in @unbooked {
    text.add("{shortage.candidate}: {headline(shortage)}\n")
    for scarce in shortage.scarce_skills { text.add(indented(obstacles_text(scarce))) }
    if @statuses[shortage.candidate] is :withdrawn {
      text.add("  Their unconfirmed booking no longer works, and is withdrawn.\n")
    }

    if hope_from_effort(shortage.certainty) is some(hope) {
      text.add("  The search stopped early, so a higher --effort may {hope}.\n")
    }
  }

  text
}

table hope_from_effort(certainty: Certainty) -> Str? {
  :certain        => none
  :blame_in_doubt => "name fewer skills"
  :day_in_doubt   => "find a day"
}

fn headline(shortage: Shortage) -> Text {
  skills = skills_text(shortage.scarce_skills.map(each => each.skill))
  match shortage.reason {
    :availability_too_short => "never available for long enough"
    :no_allowed_start => "available for long enough, but not from a multiple of start_every_minutes"
    :no_room_for_breaks => "available for the interviews, but not with their breaks"
    :too_few_qualified => "too few people are qualified for {skills}"
    :no_panel_free => "short of interviewers for {skills}"
  }
}

fn skills_text(skills: [Text]) -> Text {
  if skills.size < 2 { return skills.join("") }
  "{skills[..skills.size - 1].join(", ")} and {skills[skills.size - 1]} together"
}

fn obstacles_text(scarce: ScarceSkill) -> Text {
  var text = ""
  for obstacle in Obstacle.all {
    names = scarce.interviewers.keys().filter(name => scarce.interviewers[name] == obstacle)
    if not names.is_empty() {
      text.add("{scarce.skill}, {obstacle.description}: {names.join(", ")}\n")
    }
  }

  text
}

fn Report.clashes_text(self) -> Text {
  @calendar_clashes
    .map(each => "{each.interviewer}, for {each.skill} with {each.candidate}\n")
    .join("")
}
