// When an interviewer is free, by the request's own calendars, and how Python's free periods have
// to agree with that.
part of guarantees

// Calendars

// Unless a recruiter confirmed it, no minute of an interview is outside an interviewer's working
// hours or inside a busy time.
pub spec fn calendars_are_respected(request: Request, booked: Bookings) -> Bool {
  every _, booking in booked {
    every session in booking.sessions {
      every interviewer in request.interviewers {
        if session.panel.has(interviewer.name) and not booking.confirmed {
          is_free_for(interviewer, booking.date, session.time)
        }
      }
    }
  }
}

pub spec fn cannot_attend(request: Request, name: Text, date: Date, span: Span) -> Bool {
  any each in request.interviewers { each.name == name and not is_free_for(each, date, span) }
}

pub spec fn is_free_for(interviewer: Interviewer, date: Date, span: Span) -> Bool {
  every minute in span.start..span.end { is_free_at(interviewer, date, minute) }
}

pub spec fn is_free_at(interviewer: Interviewer, date: Date, minute: Int) -> Bool {
  entries_cover(interviewer.hours, date, minute)
    and not entries_cover(interviewer.busy, date, minute)
}

pub spec fn entries_cover(entries: [Entry], date: Date, minute: Int) -> Bool {
  any entry in entries {
    entry.time.has(minute) and match entry.days {
      :weekly(weekdays) => weekdays.has(date.weekday())
      :dated(first, last) => first <= date <= last
    }
  }
}

// What Python is asked

pub spec fn are_dates_that_matter(request: Request, asked: CalendarDates) -> Bool {
  every interviewer in request.interviewers {
    asked.get(interviewer.name) is some(dates) and every date: Date {
      dates.has(date) == calendar_matters(request, interviewer.name, date)
    }
  }
}

// Says whether an interviewer could be booked on this date, or has a confirmed interview on it.
pub spec fn calendar_matters(request: Request, name: Text, date: Date) -> Bool {
  is_anyone_available(request, date) or has_confirmed_interview(request, name, date)
}

pub spec fn has_confirmed_interview(request: Request, name: Text, date: Date) -> Bool {
  any _, day in request.bookings { day.confirmed and day.date == date and takes_part(name, day) }
}

pub spec fn takes_part(name: Text, day: Booking) -> Bool {
  any session in day.sessions { session.panel.has(name) }
}

pub spec fn is_anyone_available(request: Request, date: Date) -> Bool {
  any candidate in request.candidates {
    any period in candidate.available { period.date == date }
  }
}

// What it has to answer

pub spec fn free_periods_are_right(request: Request, free: FreePeriods) -> Bool {
  every interviewer in request.interviewers {
    free.get(interviewer.name) is some(periods) and every date: Date {
      if calendar_matters(request, interviewer.name, date) {
        match_calendar(periods, interviewer, date)
      }
    }
  }
}

// On this date, the periods have just the minutes when the interviewer is free. None ends while
// they still are, or an interview across the join would seem not to fit.
pub spec fn match_calendar(periods: [Period], interviewer: Interviewer, date: Date) -> Bool {
  (every minute: Int {
    periods_cover(periods, date, minute) == is_free_at(interviewer, date, minute)
  })
    and every period in periods {
      if period.date == date { not is_free_at(interviewer, date, period.time.end) }
    }
}

pub spec fn periods_cover(periods: [Period], date: Date, minute: Int) -> Bool {
  any period in periods { period.date == date and period.time.has(minute) }
}

pub spec fn have_same_minutes(these: [Period], those: [Period]) -> Bool {
  every date: Date, minute: Int {
    periods_cover(these, date, minute) == periods_cover(those, date, minute)
  }
}

pub spec fn has_period_for(free: FreePeriods, name: Text, date: Date, span: Span) -> Bool {
  free.get(name) is some(periods) and is_inside(periods, date, span)
}

// Why right free periods can stand in for the calendars

pub proof fn checked_bookings_respect_calendars(baseline: Baseline, booked: Bookings) {
  require days_are_complete(baseline.request, booked), everyone_is_free(baseline, booked)
  require free_periods_are_right(baseline.request, baseline.free)
  claim calendars_are_respected(baseline.request, booked)
}

pub proof fn periods_show_who_can_attend(baseline: Baseline, booked: Bookings) {
  require days_are_complete(baseline.request, booked), everyone_is_free(baseline, booked)
  require confirmed_never_move(baseline.request, booked)
  require free_periods_are_right(baseline.request, baseline.free)
  claim every _, day in booked {
    every session in day.sessions {
      every name in session.panel {
        has_period_for(baseline.free, name, day.date, session.time)
          != cannot_attend(baseline.request, name, day.date, session.time)
      }
    }
  }

  prove every _, day in booked {
    every session in day.sessions {
      every name in session.panel {
        calendar_matters(baseline.request, name, day.date)
          and any each in baseline.request.interviewers { each.name == name }
      }
    }
  }

  // The period that has a free span's first minute can't end inside it, and so has all of it.
  prove every name: Text, date: Date, span: Span {
    if calendar_matters(baseline.request, name, date)
        and (any each in baseline.request.interviewers { each.name == name }) {
      has_period_for(baseline.free, name, date, span)
        != cannot_attend(baseline.request, name, date, span)
    }
  }
}
