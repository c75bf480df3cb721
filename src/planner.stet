// Takes a request through each stage, and checks what every stage hands on.
import ./boards { Board, VisitId }
import ./bookings { Bookings }
import ./calendars
import ./easy_days
import ./giving_way
import ./guarantees
import ./legacy { Baseline }
import ./offers { Offers }
import ./reports { Report }
import ./requests { Request }
import ./schedules { Schedule, Violation }
import ./search { Verdict }
import ./shortages
import ./stand_ins { FirstChoices }

pub type PlanError =
  | confirmed_break_rule(Violation)
  | old_scheduler_failed(message: Text)
  | wrong_free_periods(interviewer: Text)
  | old_scheduler_broke_rule(Violation)
  | search_broke_rule(Violation)

// How many million steps each search may take.
pub type Effort = Int where 1 <= it <= 1_000_000

const steps_per_effort = 1_000_000

pub fn plan(request: Request, effort: Effort) -> Report {
  // The report keeps the rules for this very request, and for what Python said about it.
  claim if succeeds {
    any legacy.baseline(_) returned baseline {
      identical(baseline.request, request)
        and guarantees.keeps_every_rule(baseline, result.bookings)
        and result.describes_its_bookings(baseline)
    }
  }

  claim if succeeds { guarantees.calendars_are_respected(request, result.bookings) }
  claim if succeeds { result.has_just_the_real_clashes(request) }
  claim if fails :confirmed_break_rule(violation) {
    guarantees.gives_first_fault(request, request.confirmed(), violation)
  }

  first_come = first_come_schedule(request)
  steps = effort * steps_per_effort
  var board = Board.new(first_come, steps)
  left_out = arrange(edit board, request.bookings, steps)
  schedule = Schedule.checked(first_come.baseline, all_bookings(request, board)) catch violation {
    fail PlanError.search_broke_rule(violation)
  }

  proof guarantees.checked_bookings_respect_calendars(schedule.baseline, schedule.bookings)
  unbooked = left_out.map((visit, verdict) => shortages.explain(edit board, visit, verdict, steps))
  Report.new(schedule, unbooked)
}

// Turns the old scheduler's days into the final ones. Returns those who are still left out, in
// order of arrival.
fn arrange(edit board: Board, requested: Bookings, steps: Int) -> Map<VisitId, Verdict> {
  // Stand-ins are chosen before anything moves, so that new days have no say in who is best.
  offers = Offers(board, requested)
  first_choices = stand_ins.choose_first(board, offers)

  // Those days get their times next, since they outrank anyone whom the old scheduler left out.
  giving_way.make_way_for(edit board, offers, first_choices, steps)

  // Then the search fits in whoever it can, which may move any unconfirmed day.
  var left_out = book_the_rest(edit board, offers, first_choices, steps)

  // Its moves may have freed people, so the final days are tidied. An offer just as it was made
  // comes before one with stand-ins, and both come before one more candidate. Any change may make
  // way for another, so after each, this starts again from the first.
  var steps_left = SideTable<VisitId, Int>.filled(board.visits, steps)
  while offers.reinstate_those_that_fit(edit board)
    or stand_ins.improve_seatings(edit board, offers, first_choices, edit steps_left)
    or book_easy_days(edit board, first_choices, left_out) {}

  left_out.retain((visit, _) => not board.is_booked(visit))
  left_out
}

// Anyone who has stand-ins, but couldn't be given their times, comes first.
fn waiting(board: Board, first_choices: FirstChoices) -> List<VisitId> {
  board.visit_ids()
    .filter(visit => not board.is_booked(visit))
    .sorted_by(visit => not first_choices.has(visit))
}

// Returns those who are still left out, in order of arrival.
fn book_the_rest(
  edit board: Board,
  offers: Offers,
  first_choices: FirstChoices,
  steps: Int,
) -> Map<VisitId, Verdict> {
  var left_out = List<(VisitId, Verdict)>()
  for visit in waiting(board, first_choices) {
    verdict = giving_way.book_one_more(edit board, offers, first_choices, visit, steps)
    if verdict is not :booked { left_out.push((visit, verdict)) }
  }

  Map.of_pairs(left_out.sorted_by(((visit, _)) => Int(visit)))
}

// Says whether anyone was booked. No rearranging can help someone whose day was impossible.
fn book_easy_days(
  edit board: Board,
  first_choices: FirstChoices,
  left_out: Map<VisitId, Verdict>,
) -> Bool {
  var has_changed = false
  for visit in waiting(board, first_choices) {
    if left_out[visit] is :undecided and easy_days.book(edit board, visit) { has_changed = true }
    board.commit()
  }

  has_changed
}

fn all_bookings(request: Request, board: Board) -> Bookings {
  var booked = request.confirmed()
  for visit: VisitId, each in board.visits {
    if board.booking(visit) is some(booking) { booked[each.name] = booking }
  }

  booked
}

pub fn first_come_schedule(request: Request) -> Schedule {
  baseline = legacy.baseline(request) catch e { fail PlanError.old_scheduler_failed("{e}") }
  calendars.check(request, baseline.free) catch wrong {
    fail PlanError.wrong_free_periods(wrong.interviewer)
  }

  check_confirmed_alone(baseline)
  Schedule.checked(baseline, baseline.first_come) catch violation {
    fail PlanError.old_scheduler_broke_rule(violation)
  }
}

// If the confirmed bookings break a rule by themselves, the request is at fault and no scheduler
// is.
fn check_confirmed_alone(baseline: Baseline) {
  confirmed = baseline.request.confirmed()
  _ = Schedule.checked(Baseline { ..baseline, first_come: Map() }, confirmed) catch violation {
    fail PlanError.confirmed_break_rule(violation)
  }
}
