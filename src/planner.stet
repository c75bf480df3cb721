// Takes a request through each stage, and checks what every stage hands on.
import ./legacy { Baseline }
import ./reports { Report }
import ./requests { Request }
import ./schedules { Schedule, Violation }

pub type PlanError =
  | confirmed_break_rule(Violation)
  | old_scheduler_failed(message: Text)
  | old_scheduler_broke_rule(Violation)

pub fn plan(request: Request) -> Report { Report.new(first_come_schedule(request)) }

pub fn first_come_schedule(request: Request) -> Schedule {
  baseline = legacy.baseline(request) catch e { fail PlanError.old_scheduler_failed("{e}") }
  check_confirmed_alone(baseline)
  Schedule.checked(baseline, baseline.first_come) catch violation {
    fail PlanError.old_scheduler_broke_rule(violation)
  }
}

// If the confirmed bookings break a rule by themselves, the request is at fault and no scheduler
// is.
fn check_confirmed_alone(baseline: Baseline) {
  var confirmed = copy baseline.request.bookings
  confirmed.retain((_, booking) => booking.confirmed)
  _ = Schedule.checked(Baseline { ..baseline, first_come: Map() }, confirmed) catch violation {
    fail PlanError.confirmed_break_rule(violation)
  }
}
