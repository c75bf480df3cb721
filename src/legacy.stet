// Calls the old Python scheduler, legacy/old_scheduler.py. legacy.py answers the port.
import glue
import ./bookings { Bookings }
import ./requests { CalendarDates, Interviewer, Request }
import ./times { Period }

// The keys are interviewers' names. It says nothing of a date that wasn't asked about for them.
pub type FreePeriods = Map<Text, List<Period>>

pub port OldScheduler {
  free_periods(interviewers: [Interviewer], dates: CalendarDates) readonly -> FreePeriods
    fails glue.LibraryError

  book(request: Request, free: FreePeriods) readonly -> Bookings fails glue.LibraryError
}

// A request, with what the old scheduler makes of it. Every schedule is judged against this.
pub data Baseline { request: Request, free: FreePeriods, first_come: Bookings }

pub fn baseline(take request: Request) -> Baseline {
  claim if succeeds {
    identical(result.request, old request)
      and (any OldScheduler.free_periods(_, _) returned free { identical(result.free, free) })
      and (any OldScheduler.book(_, _) returned booked { identical(result.first_come, booked) })
  }

  free = OldScheduler.free_periods(request.interviewers, request.calendar_dates())
  first_come = OldScheduler.book(request, free)
  Baseline { request, free, first_come }
}
