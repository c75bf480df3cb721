// Calls the old Python scheduler, legacy/old_scheduler.py. legacy.py answers the port.
import glue
import ./bookings { Bookings }
import ./guarantees
import ./requests { CalendarDates, Interviewer, Request }
import ./times { Period }

// The keys are interviewers' names. It says nothing of a date that wasn't asked about for them.
pub type FreePeriods = Map<Text, List<Period>>

pub port OldScheduler {
  free_periods(interviewers: [Interviewer], dates: CalendarDates) readonly -> FreePeriods
    fails glue.LibraryError

  book(request: Request, free: FreePeriods) readonly -> Bookings fails glue.LibraryError
}

// A request, with what the old scheduler makes of it. Every schedule is judged against this.
pub data Baseline { request: Request, free: FreePeriods, first_come: Bookings }

pub fn baseline(take request: Request) -> Baseline {
  claim if succeeds {
    identical(result.request, old request)
      and (any OldScheduler.free_periods(_, _) returned free { identical(result.free, free) })
      and (any OldScheduler.book(_, _) returned booked { identical(result.first_come, booked) })
  }

  // Python is asked about every interviewer, on just the dates that matter for them.
  claim before OldScheduler.free_periods(interviewers, dates) {
    interviewers == (old request).interviewers
      and guarantees.are_dates_that_matter(old request, dates)
  }

  // It books from the whole request and all of those free periods. Given less, it would book fewer
  // candidates, and fewer would be sure of a day.
  claim if succeeds {
    every OldScheduler.book(asked, free) returned _ {
      identical(asked, old request) and identical(free, result.free)
    }
  }

  free = OldScheduler.free_periods(request.interviewers, request.calendar_dates())
  first_come = OldScheduler.book(request, free)
  Baseline { request, free, first_come }
}
