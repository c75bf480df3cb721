// The rules of NOTES.md, stated for the prover. None of this runs: schedules.stet has the check
// that does, and is proved to agree with it.
import time
import ./bookings { Booking, Bookings, Session }
import ./legacy { Baseline, FreePeriods }
import ./requests { CalendarDates, Candidate, Interviewer, Request }
import ./times { Date, Entry, Period, Span }

pub spec fn keeps_every_rule(baseline: Baseline, booked: Bookings) -> Bool {
  days_are_complete(baseline.request, booked)
    and nobody_is_met_twice(booked)
    and nobody_is_double_booked(booked)
    and everyone_is_free(baseline, booked)
    and confirmed_never_move(baseline.request, booked)
    and weekly_limits_hold(baseline.request, booked)
    and nobody_loses_out(baseline, booked)
    and new_days_start_on_the_grid(baseline.request, booked)
}

pub spec fn days_are_complete(request: Request, booked: Bookings) -> Bool {
  every name, booking in booked {
    any candidate in request.candidates {
      candidate.name == name and is_day_for(request, candidate, booking.sessions)
    }
  }
}

pub spec fn is_day_for(request: Request, candidate: Candidate, sessions: [Session]) -> Bool {
  sessions.size == candidate.needs.size
    and (every skill in candidate.needs {
      any session in sessions { session.skill == skill }
    })
    and (every at in 1..sessions.size { sessions[at - 1].time.end == sessions[at].time.start })
    and every session in sessions { is_full_interview(request, session) }
}

pub spec fn is_full_interview(request: Request, session: Session) -> Bool {
  request.interviews.get(session.skill) is some(interview)
    and session.time.end - session.time.start == interview.minutes
    and session.panel.size == interview.panel_size
    and every member in session.panel {
      any each in request.interviewers { each.name == member and each.skills.has(session.skill) }
    }
}

pub spec fn nobody_is_met_twice(booked: Bookings) -> Bool {
  every _, booking in booked { has_no_repeat(booking.sessions) }
}

pub spec fn has_no_repeat(sessions: [Session]) -> Bool {
  every at, session in sessions {
    every seat, member in session.panel {
      not session.panel[..seat].has(member)
        and every earlier in sessions[..at] { not earlier.panel.has(member) }
    }
  }
}

pub spec fn nobody_is_double_booked(booked: Bookings) -> Bool {
  every name, booking in booked {
    every other_name, other in booked { name == other_name or are_apart(booking, other) }
  }
}

pub spec fn are_apart(first: Booking, second: Booking) -> Bool {
  every a in first.sessions {
    every b in second.sessions {
      if first.date == second.date and (any member in a.panel { b.panel.has(member) }) {
        a.time.end <= b.time.start or b.time.end <= a.time.start
      }
    }
  }
}

pub spec fn everyone_is_free(baseline: Baseline, booked: Bookings) -> Bool {
  every candidate in baseline.request.candidates {
    if booked.get(candidate.name) is some(booking) and not booking.confirmed {
      is_in_free_time(baseline.free, candidate, booking)
    }
  }
}

pub spec fn is_in_free_time(free: FreePeriods, candidate: Candidate, booking: Booking) -> Bool {
  every session in booking.sessions {
    is_inside(candidate.available, booking.date, session.time) and every member in session.panel {
      free.get(member) is some(periods) and is_inside(periods, booking.date, session.time)
    }
  }
}

pub spec fn is_inside(periods: [Period], date: Date, span: Span) -> Bool {
  any period in periods {
    period.date == date and period.time.start <= span.start and span.end <= period.time.end
  }
}

// Nor does a booking become confirmed unless a recruiter says so.
pub spec fn confirmed_never_move(request: Request, booked: Bookings) -> Bool {
  (every name, booking in request.bookings {
    if booking.confirmed { booked.get(name) == booking }
  })
    and every name, booking in booked {
      if booking.confirmed { request.bookings.get(name) == booking }
    }
}

pub spec fn weekly_limits_hold(request: Request, booked: Bookings) -> Bool {
  every interviewer in request.interviewers { is_never_over_limit(interviewer, booked.values()) }
}

pub spec fn is_never_over_limit(interviewer: Interviewer, days: [Booking]) -> Bool {
  every day in days {
    interviews_in_week(days, interviewer.name, day.date.monday()) <= interviewer.weekly_limit
  }
}

pub spec fn interviews_in_week(days: [Booking], name: Str, monday: time.Date) -> Int {
  days.sum(day => if day.date.monday() == monday {
    day.sessions.count(each => each.panel.has(name))
  } else {
    0
  })
}

pub spec fn nobody_loses_out(baseline: Baseline, booked: Bookings) -> Bool {
  every name, _ in baseline.first_come { booked.has(name) }
}

// A day isn't new if it has the times that the request gave it, even with other interviewers.
pub spec fn new_days_start_on_the_grid(request: Request, booked: Bookings) -> Bool {
  every name, booking in booked {
    (request.bookings.get(name) is some(requested) and have_same_times(requested, booking))
      or (booking.sessions.first() is some(first)
        and first.time.start % request.start_every_minutes == 0)
  }
}

pub spec fn have_same_times(first: Booking, second: Booking) -> Bool {
  first.date == second.date
    and first.sessions.size == second.sessions.size
    and every at, session in first.sessions {
      session.skill == second.sessions[at].skill and session.time == second.sessions[at].time
    }
}

pub spec fn free_periods_are_right(request: Request, free: FreePeriods) -> Bool {
  every interviewer in request.interviewers {
    free.get(interviewer.name) is some(periods) and every date: Date {
      if calendar_matters(request, interviewer.name, date) {
        match_calendar(periods, interviewer, date)
      }
    }
  }
}

pub spec fn are_dates_that_matter(request: Request, asked: CalendarDates) -> Bool {
  every interviewer in request.interviewers {
    asked.get(interviewer.name) is some(dates) and every date: Date {
      dates.has(date) == calendar_matters(request, interviewer.name, date)
    }
  }
}

// Says whether an interviewer could be booked on this date, or has a confirmed interview on it.
pub spec fn calendar_matters(request: Request, name: Text, date: Date) -> Bool {
  is_anyone_available(request, date) or has_confirmed_interview(request, name, date)
}

pub spec fn has_confirmed_interview(request: Request, name: Text, date: Date) -> Bool {
  any _, day in request.bookings { day.confirmed and day.date == date and takes_part(name, day) }
}

pub spec fn takes_part(name: Text, day: Booking) -> Bool {
  any session in day.sessions { session.panel.has(name) }
}

pub spec fn is_anyone_available(request: Request, date: Date) -> Bool {
  any candidate in request.candidates {
    any period in candidate.available { period.date == date }
  }
}

// On this date, the periods have just the minutes when the interviewer is free. None ends while
// they still are, or an interview across the join would seem not to fit.
pub spec fn match_calendar(periods: [Period], interviewer: Interviewer, date: Date) -> Bool {
  (every minute: Int {
    periods_cover(periods, date, minute) == is_free_at(interviewer, date, minute)
  })
    and every period in periods {
      if period.date == date { not is_free_at(interviewer, date, period.time.end) }
    }
}

pub spec fn is_free_at(interviewer: Interviewer, date: Date, minute: Int) -> Bool {
  entries_cover(interviewer.hours, date, minute)
    and not entries_cover(interviewer.busy, date, minute)
}

pub spec fn entries_cover(entries: [Entry], date: Date, minute: Int) -> Bool {
  any entry in entries {
    entry.time.has(minute) and match entry.days {
      :weekly(weekdays) => weekdays.has(date.weekday())
      :dated(first, last) => first <= date <= last
    }
  }
}

pub spec fn periods_cover(periods: [Period], date: Date, minute: Int) -> Bool {
  any period in periods { period.date == date and period.time.has(minute) }
}

// The harm, from an interviewer's side: at any one minute, they're expected in one room at most.
pub proof fn nobody_is_expected_in_two_rooms(
  baseline: Baseline,
  booked: Bookings,
  interviewer: Text,
  minute: Int,
) {
  require keeps_every_rule(baseline, booked)
  claim every name, day in booked {
    every other_name, other_day in booked {
      every at, session in day.sessions {
        every other_at, other in other_day.sessions {
          if day.date == other_day.date
              and is_expected(session, interviewer, minute)
              and is_expected(other, interviewer, minute) {
            name == other_name and at == other_at
          }
        }
      }
    }
  }
}

spec fn is_expected(session: Session, interviewer: Text, minute: Int) -> Bool {
  session.panel.has(interviewer) and session.time.start <= minute < session.time.end
}

// Nor, unless a recruiter confirmed it, is any minute of an interview outside their working hours
// or inside a busy time. This takes nothing from Python.
pub spec fn calendars_are_respected(request: Request, booked: Bookings) -> Bool {
  every _, booking in booked {
    every session in booking.sessions {
      every interviewer in request.interviewers {
        if session.panel.has(interviewer.name) and not booking.confirmed {
          is_free_for(interviewer, booking.date, session.time)
        }
      }
    }
  }
}

pub spec fn is_free_for(interviewer: Interviewer, date: Date, span: Span) -> Bool {
  every minute in span.start..span.end { is_free_at(interviewer, date, minute) }
}

pub proof fn checked_bookings_respect_calendars(baseline: Baseline, booked: Bookings) {
  require days_are_complete(baseline.request, booked), everyone_is_free(baseline, booked)
  require free_periods_are_right(baseline.request, baseline.free)
  claim calendars_are_respected(baseline.request, booked)

  prove every _, booking in booked {
    if not booking.confirmed {
      any candidate in baseline.request.candidates {
        is_in_free_time(baseline.free, candidate, booking)
      }
    }
  }
}

pub spec fn cannot_attend(request: Request, name: Text, date: Date, span: Span) -> Bool {
  any each in request.interviewers { each.name == name and not is_free_for(each, date, span) }
}

pub spec fn has_period_for(free: FreePeriods, name: Text, date: Date, span: Span) -> Bool {
  free.get(name) is some(periods) and is_inside(periods, date, span)
}

pub proof fn periods_show_who_can_attend(baseline: Baseline, booked: Bookings) {
  require days_are_complete(baseline.request, booked), everyone_is_free(baseline, booked)
  require confirmed_never_move(baseline.request, booked)
  require free_periods_are_right(baseline.request, baseline.free)
  claim every _, day in booked {
    every session in day.sessions {
      every name in session.panel {
        has_period_for(baseline.free, name, day.date, session.time)
          != cannot_attend(baseline.request, name, day.date, session.time)
      }
    }
  }

  prove every _, day in booked {
    every session in day.sessions {
      every name in session.panel {
        calendar_matters(baseline.request, name, day.date)
          and any each in baseline.request.interviewers { each.name == name }
      }
    }
  }

  prove every name: Text, date: Date, span: Span {
    if calendar_matters(baseline.request, name, date)
        and (any each in baseline.request.interviewers { each.name == name }) {
      has_period_for(baseline.free, name, date, span)
        != cannot_attend(baseline.request, name, date, span)
    }
  } by {
    period_shows_it(baseline.request, baseline.free, name, date, span)
  }
}

proof fn period_shows_it(request: Request, free: FreePeriods, name: Text, date: Date, span: Span) {
  require free_periods_are_right(request, free)
  claim if calendar_matters(request, name, date)
      and (any each in request.interviewers { each.name == name }) {
    has_period_for(free, name, date, span) != cannot_attend(request, name, date, span)
  }

  periods = free.get(name) else return
  prove every each in request.interviewers {
    if match_calendar(periods, each, date) {
      is_inside(periods, date, span) == is_free_for(each, date, span)
    }
  } by {
    free_span_is_in_one_period(periods, each, date, span)
  }
}

proof fn free_span_is_in_one_period(
  periods: [Period],
  interviewer: Interviewer,
  date: Date,
  span: Span,
) {
  claim if match_calendar(periods, interviewer, date) {
    is_inside(periods, date, span) == is_free_for(interviewer, date, span)
  }

  if match_calendar(periods, interviewer, date) and is_free_for(interviewer, date, span) {
    prove periods_cover(periods, date, span.start)
  }
}

// And from a candidate's: whoever the old scheduler would see never gets an empty day or room.
pub proof fn nobody_is_booked_in_name_only(baseline: Baseline, booked: Bookings) {
  require keeps_every_rule(baseline, booked)
  claim every name, _ in baseline.first_come {
    booked.get(name) is some(day)
      and day.sessions.size > 0
      and every session in day.sessions { session.panel.size > 0 }
  }
}
