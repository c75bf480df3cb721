// Takes a request through each stage, and checks what every stage hands on.
import ./boards { Board, VisitId }
import ./bookings { Bookings }
import ./calendars
import ./easy_days
import ./giving_way
import ./guarantees
import ./legacy { Baseline }
import ./reports { Report }
import ./requests { Request }
import ./schedules { Schedule, Violation }
import ./search { Verdict }
import ./shortages
import ./stand_ins { StandIns }

pub type PlanError =
  | confirmed_break_rule(Violation)
  | old_scheduler_failed(message: Text)
  | wrong_free_periods(interviewer: Text)
  | old_scheduler_broke_rule(Violation)
  | search_broke_rule(Violation)

// How many million steps each search may take.
pub type Effort = Int where 1 <= it <= 1_000_000

const steps_per_effort = 1_000_000

pub fn plan(request: Request, effort: Effort) -> Report {
  // The report keeps the rules for this very request, and for what Python said about it.
  claim if succeeds {
    any legacy.baseline(_) returned baseline {
      identical(baseline.request, request)
        and guarantees.keeps_every_rule(baseline, result.bookings)
        and result.describes_its_bookings(baseline)
    }
  }

  claim if succeeds { guarantees.calendars_are_respected(request, result.bookings) }
  claim if succeeds { result.has_just_the_real_clashes(request) }
  claim if fails :confirmed_break_rule(violation) {
    guarantees.gives_first_fault(request, request.confirmed(), violation)
  }

  first_come = first_come_schedule(request)
  steps = effort * steps_per_effort
  var board = Board.new(first_come, steps)
  left_out = arrange(edit board, request.bookings, steps)
  schedule = Schedule.checked(first_come.baseline, all_bookings(request, board)) catch violation {
    fail PlanError.search_broke_rule(violation)
  }

  proof guarantees.checked_bookings_respect_calendars(schedule.baseline, schedule.bookings)
  unbooked = left_out.map((visit, verdict) => shortages.explain(edit board, visit, verdict, steps))
  Report.new(schedule, unbooked)
}

// Turns the old scheduler's days into the final ones. Returns those who are still left out, in
// order of arrival.
fn arrange(edit board: Board, requested: Bookings, steps: Int) -> Map<VisitId, Verdict> {
  chosen = stand_ins.choose(board, requested)
  giving_way.place(edit board, chosen, steps)
  var left_out = book_the_rest(edit board, chosen, steps)

  // People may have been told of the request's bookings, so each goes back if it still can, or else
  // with stand-ins. Any change may make room for another, or for someone who was left out.
  var steps_left = SideTable<VisitId, Int>.filled(board.visits, steps)
  while put_back(edit board, requested)
    or stand_ins.restore(edit board, requested, chosen, edit steps_left)
    or book_easy_days(edit board, chosen, left_out) {}

  left_out.retain((visit, _) => not board.is_booked(visit))
  left_out
}

// Anyone who has stand-ins, but couldn't be given their times, comes first.
fn waiting(board: Board, chosen: StandIns) -> List<VisitId> {
  board.visit_ids()
    .filter(visit => not board.is_booked(visit))
    .sorted_by(visit => not chosen.days.has(visit))
}

// Returns those who are still left out, in order of arrival.
fn book_the_rest(edit board: Board, chosen: StandIns, steps: Int) -> Map<VisitId, Verdict> {
  var left_out = List<(VisitId, Verdict)>()
  for visit in waiting(board, chosen) {
    verdict = giving_way.book(edit board, chosen, visit, steps)
    if verdict is not :booked { left_out.push((visit, verdict)) }
  }

  Map.of_pairs(left_out.sorted_by(((visit, _)) => Int(visit)))
}

// Says whether anyone was booked. No rearranging can help someone whose day was impossible.
fn book_easy_days(edit board: Board, chosen: StandIns, left_out: Map<VisitId, Verdict>) -> Bool {
  var has_changed = false
  for visit in waiting(board, chosen) {
    if left_out[visit] is :undecided and easy_days.book(edit board, visit) { has_changed = true }
    board.commit()
  }

  has_changed
}

// Says whether any booking went back.
fn put_back(edit board: Board, requested: Bookings) -> Bool {
  var has_changed = false
  for visit in board.visit_ids() {
    original = requested.get(board.visits[visit].name) else continue
    if board.booking(visit) != original and board.put(visit, original) { has_changed = true }
  }

  has_changed
}

fn all_bookings(request: Request, board: Board) -> Bookings {
  var booked = request.confirmed()
  for visit: VisitId, each in board.visits {
    if board.booking(visit) is some(booking) { booked[each.name] = booking }
  }

  booked
}

pub fn first_come_schedule(request: Request) -> Schedule {
  baseline = legacy.baseline(request) catch e { fail PlanError.old_scheduler_failed("{e}") }
  calendars.check(request, baseline.free) catch wrong {
    fail PlanError.wrong_free_periods(wrong.interviewer)
  }

  check_confirmed_alone(baseline)
  Schedule.checked(baseline, baseline.first_come) catch violation {
    fail PlanError.old_scheduler_broke_rule(violation)
  }
}

// If the confirmed bookings break a rule by themselves, the request is at fault and no scheduler
// is.
fn check_confirmed_alone(baseline: Baseline) {
  confirmed = baseline.request.confirmed()
  _ = Schedule.checked(Baseline { ..baseline, first_come: Map() }, confirmed) catch violation {
    fail PlanError.confirmed_break_rule(violation)
  }
}
