// Neither Python nor the search is trusted to keep the rules. Bookings only become a Schedule, and
// so can only be reported, by passing the check here.
import time
import ./bookings { Booking, Bookings, Session }
import ./faults { Fault }
import ./guarantees
import ./legacy { Baseline, FreePeriods }
import ./requests { Candidate, Interviewer, Request }
import ./times { Date, Period, Span }

pub type Schedule { pub readonly baseline: Baseline, pub readonly bookings: Bookings }
  claim guarantees.keeps_every_rule(@baseline, @bookings)

pub type Violation = incomplete_day(IncompleteDay) | breach(Breach)

// A day that doesn't have each interview once, in full and in turn. Its fault is given if it has
// one that can be named.
pub data IncompleteDay { candidate: Text, may_pause: Bool, fault: Fault? }

// The other rules are only checked once every day is complete.
pub data Breach { rule: Rule, person: Text }

pub table Rule    | complaint: Str {
  no_repeat       | "meets the same interviewer twice"
  no_clash        | "has an interviewer who is with another candidate at that time"
  free_time       | "is booked at a time when someone isn't free"
  confirmed_stays | "has had a confirmed booking changed"
  weekly_limit    | "is over their weekly limit"
  still_booked    | "has lost the booking that the old scheduler gave them"
  allowed_start   | "has a new day that doesn't start on a multiple of start_every_minutes"
  stage_order     | "has an interview before one of a lower stage"
  right_pauses    | "doesn't have just the breaks and lunch that their day should"
}

pub fn Violation.message(self) -> Text {
  match self {
    :incomplete_day(day) => day.message()
    :breach(breach) => "{breach.person} {breach.rule.complaint}"
  }
}

fn IncompleteDay.message(self) -> Text {
  if @fault is some(fault) { return "{@candidate}'s {fault.complaint()}" }
  manner = if @may_pause { "in full" } else { "in full, back to back" }
  "{@candidate} needs each interview once, {manner} and with a qualified panel"
}

pub fn Schedule.checked(take baseline: Baseline, take booked: Bookings) -> Schedule {
  claim succeeds == old guarantees.keeps_every_rule(baseline, booked)
  claim if succeeds {
    identical(result.baseline, old baseline) and identical(result.bookings, old booked)
  }

  claim if fails Violation(violation) {
    guarantees.gives_first_fault(baseline.request, booked, violation)
  }

  check_days(baseline.request, booked)
  proof guarantees.complete_days_have_no_fault(baseline.request, booked)
  check_other_rules(baseline, booked) catch breach { fail Violation.breach(breach) }
  Schedule { baseline, bookings: booked }
}

fn check_other_rules(baseline: Baseline, booked: Bookings) {
  proved require guarantees.days_are_complete(baseline.request, booked)
  claim succeeds == guarantees.keeps_every_rule(baseline, booked)

  check_repeats(booked)
  check_clashes(booked)
  check_free_time(baseline, booked)
  check_confirmed(baseline.request, booked)
  check_weekly_limits(baseline.request, booked)
  check_still_booked(baseline, booked)
  check_starts(baseline.request, booked)
  check_stages(baseline.request, booked)
  check_pauses(baseline.request, booked)
}

fn check_days(request: Request, booked: Bookings) {
  claim succeeds == guarantees.days_are_complete(request, booked)
  claim if fails Violation(violation) { guarantees.gives_first_fault(request, booked, violation) }

  may_pause = not request.pauses().are_off()
  for name, booking in booked {
    is_complete = request.candidates.any(candidate => {
      candidate.name == name and meets_needs(request, candidate, booking.sessions, may_pause)
    })

    if not is_complete {
      fault = faults.first_in_day(request, name, booking.sessions)
      fail Violation.incomplete_day(IncompleteDay { candidate: name, may_pause, fault })
    }
  }
}

fn meets_needs(
  request: Request,
  candidate: Candidate,
  sessions: [Session],
  may_pause: Bool,
) -> Bool {
  proved require may_pause == guarantees.allows_pauses(request)
  claim result == guarantees.is_day_for(request, candidate, sessions)

  for at in 1..sessions.size {
    gap = sessions[at].time.start - sessions[at - 1].time.end
    if gap < 0 or (gap > 0 and not may_pause) { return false }
  }

  sessions.size == candidate.needs.size
    and candidate.needs.all(skill => sessions.any(session => session.skill == skill))
    and sessions.all(session => is_staffed(request, session))
}

fn is_staffed(request: Request, session: Session) -> Bool {
  claim result == guarantees.is_full_interview(request, session)

  request.interviews.has(session.skill) and faults.first_flaw(request, session) is none
}

fn check_repeats(booked: Bookings) {
  claim succeeds == guarantees.nobody_is_met_twice(booked)

  for name, booking in booked {
    if has_repeat(booking.sessions) { fail Breach { rule: :no_repeat, person: name } }
  }
}

fn has_repeat(sessions: [Session]) -> Bool {
  claim result == not guarantees.has_no_repeat(sessions)

  for at, session in sessions {
    for seat, member in session.panel {
      if session.panel[..seat].has(member) { return true }
      if sessions[..at].any(earlier => earlier.panel.has(member)) { return true }
    }
  }

  false
}

fn check_clashes(booked: Bookings) {
  claim succeeds == guarantees.nobody_is_double_booked(booked)

  for name, booking in booked {
    if booked.any((other_name, other) => clashes(booking, other) and other_name != name) {
      fail Breach { rule: :no_clash, person: name }
    }
  }
}

fn clashes(first: Booking, second: Booking) -> Bool {
  claim result == not guarantees.are_apart(first, second)

  first.date == second.date and first.sessions.any(a => {
    second.sessions.any(b => a.time.overlaps(b.time) and a.panel.any(name => b.panel.has(name)))
  })
}

fn check_free_time(baseline: Baseline, booked: Bookings) {
  claim succeeds == guarantees.everyone_is_free(baseline, booked)

  for candidate in baseline.request.candidates {
    booking = booked.get(candidate.name) else continue
    if not booking.confirmed and not suits_everyone(baseline.free, candidate, booking) {
      fail Breach { rule: :free_time, person: candidate.name }
    }
  }
}

fn suits_everyone(free: FreePeriods, candidate: Candidate, booking: Booking) -> Bool {
  claim result == guarantees.is_in_free_time(free, candidate, booking)

  is_available = candidate.available.any(period => {
    period.date == booking.date
      and booking.sessions.all(session => period.time.covers(session.time))
  })

  is_available and booking.sessions.all(session => {
    session.panel.all(member => {
      free.get(member) is some(periods) and is_covered(periods, booking.date, session.time)
    })
  })
}

pub fn is_covered(periods: [Period], date: Date, span: Span) -> Bool {
  claim result == guarantees.is_inside(periods, date, span)

  periods.any(period => period.date == date and period.time.covers(span))
}

fn check_confirmed(request: Request, booked: Bookings) {
  claim succeeds == guarantees.confirmed_never_move(request, booked)

  check_confirmed_are_in(request.bookings, booked)
  check_confirmed_are_in(booked, request.bookings)
}

fn check_confirmed_are_in(these: Bookings, those: Bookings) {
  for name, booking in these {
    if booking.confirmed and those.get(name) != booking {
      fail Breach { rule: :confirmed_stays, person: name }
    }
  }
}

fn check_weekly_limits(request: Request, booked: Bookings) {
  claim succeeds == guarantees.weekly_limits_hold(request, booked)

  days = booked.values()
  for interviewer in request.interviewers {
    if not is_within_limit(interviewer, days) {
      fail Breach { rule: :weekly_limit, person: interviewer.name }
    }
  }
}

fn is_within_limit(interviewer: Interviewer, days: [Booking]) -> Bool {
  claim result == guarantees.is_never_over_limit(interviewer, days)

  mondays = Set.of(days.map(day => day.date.monday()))
  mondays.all(monday => load(days, interviewer.name, monday) <= interviewer.weekly_limit)
}

// Returns how many interviews someone has in the week that begins on this Monday.
pub fn load(days: [Booking], name: Str, monday: time.Date) -> Int {
  claim result == guarantees.interviews_in_week(days, name, monday)

  var total = 0
  for day in days {
    if day.date.monday() == monday { total += day.sessions.count(each => each.panel.has(name)) }
  }

  total
}

fn check_still_booked(baseline: Baseline, booked: Bookings) {
  claim succeeds == guarantees.nobody_loses_out(baseline, booked)

  for name, _ in baseline.first_come {
    if not booked.has(name) { fail Breach { rule: :still_booked, person: name } }
  }
}

fn check_starts(request: Request, booked: Bookings) {
  claim succeeds == guarantees.new_days_start_on_the_grid(request, booked)

  for name, booking in booked {
    if request.bookings.get(name) is some(requested) and keeps_times(requested, booking) {
      continue
    }

    is_allowed = booking.sessions.first() is some(first)
      and first.time.start % request.start_every_minutes == 0
    if not is_allowed { fail Breach { rule: :allowed_start, person: name } }
  }
}

fn keeps_times(requested: Booking, booking: Booking) -> Bool {
  claim result == guarantees.have_same_times(requested, booking)

  if requested.date != booking.date or requested.sessions.size != booking.sessions.size {
    return false
  }

  for at, session in requested.sessions {
    now = booking.sessions[at]
    if now.skill != session.skill or now.time != session.time { return false }
  }

  true
}

fn check_stages(request: Request, booked: Bookings) {
  claim succeeds == guarantees.stages_are_in_order(request, booked)

  for name, booking in booked {
    if not booking.confirmed and not is_in_stage_order(request, booking.sessions) {
      fail Breach { rule: :stage_order, person: name }
    }
  }
}

fn is_in_stage_order(request: Request, sessions: [Session]) -> Bool {
  claim result == guarantees.has_lower_stages_first(request, sessions)

  sessions.map(session => request.interview(session.skill).stage).is_sorted()
}

fn check_pauses(request: Request, booked: Bookings) {
  claim succeeds == guarantees.pauses_are_right(request, booked)

  rules = request.pauses()
  for name, booking in booked {
    if not booking.confirmed and not rules.are_right_for(booking.sessions.map(each => each.time)) {
      fail Breach { rule: :right_pauses, person: name }
    }
  }
}
