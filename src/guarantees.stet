// The rules of NOTES.md, stated for the prover. None of this runs: schedules.stet and
// calendars.stet have the checks that do, and are proved to agree with it.
part calendar_guarantees, fault_guarantees, pause_guarantees

import time
import ./bookings { Booking, Bookings, Session }
import ./faults { Fault, Flaw }
import ./legacy { Baseline, FreePeriods }
import ./pauses { Breaks, Lunch }
import ./requests { CalendarDates, Candidate, Interviewer, Request }
import ./schedules { Violation }
import ./times { Date, Entry, Period, Span }

pub spec fn keeps_every_rule(baseline: Baseline, booked: Bookings) -> Bool {
  days_are_complete(baseline.request, booked)
    and nobody_is_met_twice(booked)
    and nobody_is_double_booked(booked)
    and everyone_is_free(baseline, booked)
    and confirmed_never_move(baseline.request, booked)
    and weekly_limits_hold(baseline.request, booked)
    and nobody_loses_out(baseline, booked)
    and new_days_start_on_the_grid(baseline.request, booked)
    and stages_are_in_order(baseline.request, booked)
    and pauses_are_right(baseline.request, booked)
}

pub spec fn days_are_complete(request: Request, booked: Bookings) -> Bool {
  every name, booking in booked {
    any candidate in request.candidates {
      candidate.name == name and is_day_for(request, candidate, booking.sessions)
    }
  }
}

pub spec fn is_day_for(request: Request, candidate: Candidate, sessions: [Session]) -> Bool {
  sessions.size == candidate.needs.size
    and (every skill in candidate.needs {
      any session in sessions { session.skill == skill }
    })
    and (every at in 1..sessions.size {
      if request.breaks is none and request.lunch is none {
        sessions[at - 1].time.end == sessions[at].time.start
      } else {
        sessions[at - 1].time.end <= sessions[at].time.start
      }
    })
    and every session in sessions { is_full_interview(request, session) }
}

pub spec fn is_full_interview(request: Request, session: Session) -> Bool {
  request.interviews.get(session.skill) is some(interview)
    and session.time.end - session.time.start == interview.minutes
    and session.panel.size == interview.panel_size
    and every member in session.panel { is_qualified(request, member, session.skill) }
}

spec fn is_qualified(request: Request, name: Text, skill: Text) -> Bool {
  any each in request.interviewers { each.name == name and each.skills.has(skill) }
}

pub spec fn nobody_is_met_twice(booked: Bookings) -> Bool {
  every _, booking in booked { has_no_repeat(booking.sessions) }
}

pub spec fn has_no_repeat(sessions: [Session]) -> Bool {
  every at, session in sessions {
    every seat, member in session.panel {
      not session.panel[..seat].has(member)
        and every earlier in sessions[..at] { not earlier.panel.has(member) }
    }
  }
}

pub spec fn nobody_is_double_booked(booked: Bookings) -> Bool {
  every name, booking in booked {
    every other_name, other in booked { name == other_name or are_apart(booking, other) }
  }
}

pub spec fn are_apart(first: Booking, second: Booking) -> Bool {
  every a in first.sessions {
    every b in second.sessions {
      if first.date == second.date and (any member in a.panel { b.panel.has(member) }) {
        a.time.end <= b.time.start or b.time.end <= a.time.start
      }
    }
  }
}

pub spec fn everyone_is_free(baseline: Baseline, booked: Bookings) -> Bool {
  every candidate in baseline.request.candidates {
    if booked.get(candidate.name) is some(booking) and not booking.confirmed {
      is_in_free_time(baseline.free, candidate, booking)
    }
  }
}

pub spec fn is_in_free_time(free: FreePeriods, candidate: Candidate, booking: Booking) -> Bool {
  is_available_throughout(candidate, booking) and every session in booking.sessions {
    every member in session.panel {
      free.get(member) is some(periods) and is_inside(periods, booking.date, session.time)
    }
  }
}

// One period has all of the sessions, and so has the pauses between them too.
spec fn is_available_throughout(candidate: Candidate, booking: Booking) -> Bool {
  any period in candidate.available {
    period.date == booking.date and every session in booking.sessions {
      period.time.start <= session.time.start and session.time.end <= period.time.end
    }
  }
}

pub spec fn is_inside(periods: [Period], date: Date, span: Span) -> Bool {
  any period in periods {
    period.date == date and period.time.start <= span.start and span.end <= period.time.end
  }
}

// Nor does a booking become confirmed unless a recruiter says so.
pub spec fn confirmed_never_move(request: Request, booked: Bookings) -> Bool {
  (every name, booking in request.bookings {
    if booking.confirmed { booked.get(name) == booking }
  })
    and every name, booking in booked {
      if booking.confirmed { request.bookings.get(name) == booking }
    }
}

pub spec fn weekly_limits_hold(request: Request, booked: Bookings) -> Bool {
  every interviewer in request.interviewers { is_never_over_limit(interviewer, booked.values()) }
}

pub spec fn is_never_over_limit(interviewer: Interviewer, days: [Booking]) -> Bool {
  every day in days {
    interviews_in_week(days, interviewer.name, day.date.monday()) <= interviewer.weekly_limit
  }
}

pub spec fn interviews_in_week(days: [Booking], name: Str, monday: time.Date) -> Int {
  days.sum(day => if day.date.monday() == monday {
    day.sessions.count(each => each.panel.has(name))
  } else {
    0
  })
}

pub spec fn nobody_loses_out(baseline: Baseline, booked: Bookings) -> Bool {
  every name, _ in baseline.first_come { booked.has(name) }
}

// A day isn't new if it has the times that the request gave it, even with other interviewers.
pub spec fn new_days_start_on_the_grid(request: Request, booked: Bookings) -> Bool {
  every name, booking in booked {
    (request.bookings.get(name) is some(requested) and have_same_times(requested, booking))
      or (booking.sessions.first() is some(first)
        and first.time.start % request.start_every_minutes == 0)
  }
}

pub spec fn have_same_times(first: Booking, second: Booking) -> Bool {
  first.date == second.date
    and first.sessions.size == second.sessions.size
    and every at, session in first.sessions {
      session.skill == second.sessions[at].skill and session.time == second.sessions[at].time
    }
}

pub spec fn stages_are_in_order(request: Request, booked: Bookings) -> Bool {
  every _, day in booked {
    day.confirmed or has_lower_stages_first(request, day.sessions)
  }
}

pub spec fn has_lower_stages_first(request: Request, sessions: [Session]) -> Bool {
  every at, session in sessions {
    every earlier in sessions[..at] {
      if request.interviews.get(earlier.skill) is some(first)
          and request.interviews.get(session.skill) is some(second) {
        first.stage <= second.stage
      }
    }
  }
}

// The harm, from an interviewer's side: at any one minute, they're expected in one room at most.
pub proof fn nobody_is_expected_in_two_rooms(
  baseline: Baseline,
  booked: Bookings,
  interviewer: Text,
  minute: Int,
) {
  require keeps_every_rule(baseline, booked)
  claim every name, day in booked {
    every other_name, other_day in booked {
      every at, session in day.sessions {
        every other_at, other in other_day.sessions {
          if day.date == other_day.date
              and is_expected(session, interviewer, minute)
              and is_expected(other, interviewer, minute) {
            name == other_name and at == other_at
          }
        }
      }
    }
  }
}

spec fn is_expected(session: Session, interviewer: Text, minute: Int) -> Bool {
  session.panel.has(interviewer) and session.time.start <= minute < session.time.end
}

// And from a candidate's: whoever the old scheduler would see never gets an empty day or room.
pub proof fn nobody_is_booked_in_name_only(baseline: Baseline, booked: Bookings) {
  require keeps_every_rule(baseline, booked)
  claim every name, _ in baseline.first_come {
    booked.get(name) is some(day)
      and day.sessions.size > 0
      and every session in day.sessions { session.panel.size > 0 }
  }
}
