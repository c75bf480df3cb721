import ./pauses { Breaks }
import ./samples { day_on }

const week: [u8] = embed "../examples/week.json"

// Checks the example's bookings, after a change to them.
fn violation_after(change: fn(edit Bookings)) -> Violation? {
  baseline = legacy.baseline(requests.read(week))
  var booked = copy baseline.first_come
  change(edit booked)
  _ = Schedule.checked(baseline, booked) catch violation { return violation }
  none
}

fn violation_by(name: Str, booking: Booking) -> Violation? {
  violation_after((edit booked) => booked[name] = booking)
}

// Returns none only if no rule is broken.
fn rule_in(violation: Violation?) -> Rule? {
  found = try violation
  :breach(breach) = found else panic("every day is complete")
  breach.rule
}

fn broken_by(name: Str, booking: Booking) -> Rule? { rule_in(violation_by(name, booking)) }

fn is_called_incomplete(name: Str, booking: Booking) -> Bool {
  violation_by(name, booking) is some(:incomplete_day(day)) and not day.may_pause
}

test "an unconfirmed booking may move, and one interview may start as another ends" {
  expect broken_by("Kim", day_on(11, ["values 13:00-13:30 Di Bo", "coding 13:30-14:30 Ada"]))
    is none
  expect broken_by("Lee", day_on(12, ["design 09:00-10:00 Ada", "coding 10:00-11:00 Bo"])) is none
  expect not clashes(day_on(11, ["coding 09:00-10:00 Bo"]), day_on(11, ["coding 10:00-11:00 Bo"]))
}

test "a day that isn't whole is refused" {
  coding = "coding 13:00-14:00 Ada"
  second = each(
    "values 14:15-14:45 Bo Di",
    "values 14:00-14:15 Bo Di",
    "values 14:00-14:30 Bo",
    "values 14:00-14:30 Bo Cy",
    "values 14:00-14:30 Bo Zed",
    "coding 14:00-15:00 Bo",
    "secrecy 14:00-14:30 Bo Di",
  )

  expect is_called_incomplete("Kim", day_on(11, [coding, second]))
  expect is_called_incomplete("Kim", day_on(11, [coding]))
  expect is_called_incomplete("Zed", day_on(11, [coding]))
}

test "meeting someone twice is refused" {
  expect broken_by("Kim", day_on(11, ["coding 13:00-14:00 Bo", "values 14:00-14:30 Bo Di"]))
    == :no_repeat
  expect broken_by("Kim", day_on(11, ["coding 13:00-14:00 Ada", "values 14:00-14:30 Di Di"]))
    == :no_repeat
}

test "a time that someone can't make is refused" {
  expect broken_by("Max", day_on(11, ["security 13:00-13:45 Di", "design 13:45-14:45 Ada"]))
    == :no_clash
  expect broken_by("Lee", day_on(12, ["coding 09:00-10:00 Bo", "design 10:00-11:00 Ada"]))
    == :free_time
  expect broken_by("Lee", day_on(12, ["coding 11:00-12:00 Bo", "design 12:00-13:00 Ada"]))
    == :free_time
}

test "going over a weekly limit is refused" {
  noor = day_on(14, ["coding 09:00-10:00 Bo", "security 10:00-10:45 Cy"])
  expect violation_after((edit booked) => booked["Noor"] = noor)
    == :breach(Breach { rule: :weekly_limit, person: "Cy" })
}

test "a confirmed booking can't be moved, dropped or made up" {
  moved = day_on(11, ["security 10:00-10:45 Cy", "values 10:45-11:15 Bo Di"])
  expect broken_by("Jo", Booking { ..moved, confirmed: each(false, true) }) == :confirmed_stays
  expect rule_in(violation_after((edit booked) => { _ = booked.swap_remove("Jo") }))
    == :confirmed_stays
  expect rule_in(violation_after((edit booked) => booked["Kim"].confirmed = true))
    == :confirmed_stays
}

test "dropping someone whom the old scheduler booked is refused" {
  expect violation_after((edit booked) => { _ = booked.swap_remove("Kim") })
    == :breach(Breach { rule: :still_booked, person: "Kim" })
}

test "a new or moved day has to start on a multiple of start_every_minutes" {
  expect broken_by("Kim", day_on(11, ["coding 13:15-14:15 Ada", "values 14:15-14:45 Bo Di"]))
    is none
  late = day_on(11, ["coding 13:05-14:05 Ada", "values 14:05-14:35 Bo Di"])
  expect broken_by("Kim", late) == :allowed_start

  var request = requests.read(week)
  _ = request.bookings.swap_remove("Kim")
  expect check_with(request, "Kim", late) fails :breach(Breach { rule: :allowed_start, .. })
  request.start_every_minutes = 5
  expect check_with(request, "Kim", late) succeeds
}

test "a day from the request may keep an odd start, but only with all of its times" {
  var request = requests.read(week)
  request.interviewers.push(samples.interviewer("Ed", "coding", 1, ["Mon"]))
  request.candidates[1] = samples.candidate("Kim", "coding values", ["11", "12"])
  requested = ["coding 13:05-14:05 Ada", "values 14:05-14:35 Bo Di"]
  request.bookings["Kim"] = day_on(11, requested)

  expect check_with(request, "Kim", day_on(11, requested)) succeeds
  expect check_with(request, "Kim", day_on(11, ["coding 13:05-14:05 Ed", requested[1]])) succeeds

  reordered = day_on(11, ["values 13:05-13:35 Bo Di", "coding 13:35-14:35 Ada"])
  for moved in [day_on(12, requested), reordered] {
    expect check_with(request, "Kim", moved) fails :breach(Breach { rule: :allowed_start, .. })
  }
}

test "stages have to be in order, even in a day from the request, unless it's confirmed" {
  var request = requests.read(week)
  request.interviews["values"].stage = 0  // Jo's confirmed day ends with this.
  expect check_with(request, "Kim", request.bookings["Kim"]) fails :breach(Breach {
    rule: :stage_order,
    person: "Kim",
  })

  reordered = day_on(11, ["values 13:00-13:30 Bo Di", "coding 13:30-14:30 Ada"])
  expect check_with(request, "Kim", reordered) succeeds
}

test "an unconfirmed day needs just its own pauses, and its candidate has to be there for them" {
  var request = requests.read(week)
  request.breaks = Breaks { after_minutes: 60, minutes: 15 }  // Jo's confirmed day has none.
  rested = day_on(11, ["coding 13:00-14:00 Ada", "values 14:15-14:45 Bo Di"])
  expect check_with(request, "Kim", rested) succeeds
  expect check_with(request, "Kim", request.bookings["Kim"]) fails :breach(Breach {
    rule: :right_pauses,
    ..,
  })

  never_due = Request { ..request, breaks: Breaks { after_minutes: 90, minutes: 15 } }
  expect check_with(never_due, "Kim", rested) fails :breach(Breach { rule: :right_pauses, .. })

  request.candidates[1] =
    samples.candidate("Kim", "coding values", ["11 13:00-14:05", "11 14:06-16:00"])
  expect check_with(request, "Kim", rested) fails :breach(Breach { rule: :free_time, .. })
}

// Checks the old scheduler's bookings, with this one in place of the candidate's own.
fn check_with(request: Request, name: Str, booking: Booking) {
  baseline = legacy.baseline(request)
  var booked = copy baseline.first_come
  booked[name] = booking
  _ = Schedule.checked(baseline, booked)
}
