import random
import ./bookings { Booking }
import ./drawn
import ./model
import ./samples { candidate, day_on, interviewer }

// What a test's requests brought out. If there's too little, they're too easy to test much.
data Tally { gained: Int = 0, left_out: Int = 0, odd_with_stand_ins: Int = 0 }

fn expect_the_models_candidates(draws: [drawn.Draw]) -> Tally {
  var tally = Tally {}
  for draw in draws {
    request = draw.request()
    baseline = legacy.baseline(request)
    report = plan(request, effort: 2)
    expect (draw, Set.of(report.bookings.keys())) == (draw, model.who_is_booked(baseline))

    tally.gained += report.bookings.size - baseline.first_come.size
    tally.left_out += report.unbooked.size
    tally.odd_with_stand_ins += report.bookings.count((name, day) => {
      day.sessions[0].time.start % request.start_every_minutes != 0
        and request.bookings.get(name) != day
    })
  }

  tally
}

test "the planner books just the candidates that trying everything does" {
  set_time_limit(120s)
  expect expect_the_models_candidates(drawn.draws([:small], 3000)).gained > 400
}

test "with stale bookings and odd starts, the planner books those that trying everything does" {
  set_time_limit(120s)
  tally = expect_the_models_candidates(drawn.draws([:stale], 2000))
  expect tally.odd_with_stand_ins > 0  // The check of starts has to let these through.
}

test "where days are shaped, the planner books just those that trying everything does" {
  set_time_limit(120s)
  expect expect_the_models_candidates(drawn.draws([:shaped], 3000)).gained > 300
}

test "with absent interviewers, the planner books just those that trying everything does" {
  set_time_limit(120s)
  _ = expect_the_models_candidates(drawn.draws([:absences], 2000))
}

test "a long day is found if any start and order allows one" {
  set_time_limit(120s)
  tally = expect_the_models_candidates(drawn.draws([:long_day], 3000))
  expect tally.gained > 500 and tally.left_out > 500
}

test "however soon each search stops, nobody is left out who has a day in the old order" {
  set_time_limit(120s)
  var gained = 0, left_out = 0
  for turn, draw in drawn.draws([:stale, :shaped, :absences], 3000) {
    request = draw.request()
    steps = [1, 200, 2000][turn / 9 % 3]
    first_come = first_come_schedule(request)
    var board = Board.new(first_come, steps)
    _ = arrange(edit board, request.bookings, steps)
    booked = Schedule.checked(first_come.baseline, all_bookings(request, board)).bookings
    for each in request.candidates {
      if booked.has(each.name) { continue }
      expect (draw, model.has_day_in_old_order(first_come.baseline, booked.values(), each))
        == (draw, false)
      left_out += 1
    }

    gained += booked.size - first_come.bookings.size
  }

  expect gained > 200 and left_out > 1000
}

// Ada can see one candidate a week. Kim is quickest to book by moving Jo to the week that Lee
// needs.
test "a day that was moved from an odd start can go back to it, to make room" {
  var request = samples.request(
    [interviewer("Ada", "coding", 1, ["Fri"]), interviewer("Bo", "design", 1, ["Fri 08:00-09:00"])],
    [
      candidate("Jo", "coding", ["01 09:05-10:05", "08 09:00-10:00"]),
      candidate("Max", "coding", ["15 09:00-10:00", "22 09:00-10:00"]),
      candidate("Noor", "coding", ["22 09:00-10:00", "29 09:00-10:00"]),
      candidate("Kim", "coding", ["01 09:00-10:00", "15 09:00-10:00"]),
      candidate("Lee", "coding design", ["08 08:00-10:00"]),
    ],
  )

  request.bookings["Jo"] = day_on(1, ["coding 09:05-10:05 Ada"])

  booked = plan(request, effort: 2).bookings
  expect booked.size == 5
  expect booked["Jo"] == request.bookings["Jo"]
}

test "a day at an odd start gets a stand-in, when its interviewer is off" {
  var request = samples.request(
    [interviewer("Ada", "coding", 5, ["Tue"]), interviewer("Bo", "coding", 5, ["Mon"])],
    [candidate("Kim", "coding", ["11 09:10-10:10"])],
  )

  request.bookings["Kim"] = day_on(11, ["coding 09:10-10:10 Ada"])
  expect plan(request, effort: 2).bookings.get("Kim") == day_on(11, ["coding 09:10-10:10 Bo"])
}

test "a day at an odd start stays as it is, when its interviewer's other candidate can move" {
  var request = samples.request(
    [interviewer("Ada", "coding", 1, ["Mon"]), interviewer("Bo", "coding", 1, ["Mon 14:00-15:00"])],
    [candidate("Jo", "coding", ["11"]), candidate("Kim", "coding", ["11 09:10-10:10"])],
  )

  request.bookings["Jo"] = day_on(11, ["coding 14:00-15:00 Ada"])
  request.bookings["Kim"] = day_on(11, ["coding 09:10-10:10 Ada"])
  expect plan(request, effort: 2).bookings.get("Kim") == request.bookings["Kim"]
}

// Ada's limit has been lowered, so the old scheduler keeps Jo's day and not Kim's.
test "a booking that the old scheduler dropped is unchanged, if it fits once another has moved" {
  var request = samples.request(
    [interviewer("Ada", "coding", 1, ["Mon"]), interviewer("Bo", "coding", 1, ["Tue"])],
    [candidate("Jo", "coding", ["11", "12"]), candidate("Kim", "coding", ["11"])],
  )

  request.bookings["Jo"] = day_on(11, ["coding 09:00-10:00 Ada"])
  request.bookings["Kim"] = day_on(11, ["coding 14:00-15:00 Ada"])
  expect plan(request, effort: 2).bookings["Kim"] == request.bookings["Kim"]
}

test "a booking isn't revised just to list its panel in another order" {
  var request = samples.request(
    [interviewer("Ada", "coding", 5, ["Mon"]), interviewer("Bo", "coding", 5, ["Mon"])],
    [candidate("Jo", "coding", ["11"]), candidate("Kim", "coding", ["11 09:00-10:00"])],
  )

  request.interviews["coding"].panel_size = 2
  var day = day_on(11, ["coding 09:00-10:00 Ada"])
  day.sessions[0].panel.insert(each(0, 1), "Bo")
  request.bookings = Map.of_pairs([("Jo", day), ("Kim", day)])
  expect plan(request, effort: 2).bookings["Kim"] == day
}

// Returns how many of the request's bookings were revised or withdrawn.
fn expect_no_needless_change(request: Request) -> Int {
  booked = plan(request, effort: 2).bookings
  changed = request.bookings.keys().filter(name => booked.get(name) != request.bookings[name])
  for name in changed {
    var put_back = copy booked
    put_back[name] = request.bookings[name]
    expect Schedule.checked(legacy.baseline(request), put_back) fails Violation(_)
  }

  changed.size
}

test "a revised booking can't simply be put back" {
  set_time_limit(120s)
  var revised = 0
  for seed in 0..3000 {
    var request = drawn.small_request(seed)
    request.bookings = legacy.baseline(request).first_come
    revised += expect_no_needless_change(request)
  }

  expect revised > 100
}

test "a booking that's revised or withdrawn after a mishap can't simply be put back" {
  set_time_limit(120s)
  var changed = 0
  for seed in 0..2000 {
    changed += expect_no_needless_change(drawn.stale_request(seed))
  }

  expect changed > 1000
}

test "a shaped booking that's revised or withdrawn after a mishap can't simply be put back" {
  set_time_limit(120s)
  var changed = 0
  for seed in 0..1000 {
    changed += expect_no_needless_change(drawn.stale_request(seed, is_shaped: true))
  }

  expect changed > 500
}

test "a run on its own bookings changes nothing, whichever have been confirmed" (
  seed: u32,
  is_shaped: Bool,
) {
  var request = drawn.small_request(seed, is_shaped), rng = random.new(seed)
  request.bookings = plan(request, effort: 2).bookings
  for _, edit booking in request.bookings {
    booking.confirmed = booking.confirmed or rng.chance(0.5)
  }

  expect plan(request, effort: 2).bookings == request.bookings
}

// Lee needs Bo's Monday morning, so Jo's day moves to Tuesday, which leaves Bo free for Kim.
test "a stand-in who is only freed by the search is used too" {
  var request = samples.request(
    [interviewer("Ada", "coding", 5, ["Wed"]), interviewer("Bo", "coding", 5, ["Mon-Tue"])],
    [
      candidate("Jo", "coding", ["11 09:30-10:30", "12"]),
      candidate("Kim", "coding", ["11 10:00-11:00", "13"]),
      candidate("Lee", "coding", ["11 09:00-10:00"]),
    ],
  )

  request.bookings["Jo"] = day_on(11, ["coding 09:30-10:30 Bo"])
  request.bookings["Kim"] = day_on(11, ["coding 10:00-11:00 Ada"])
  booked = plan(request, effort: 2).bookings
  expect booked.size == 3
  expect booked["Kim"] == day_on(11, ["coding 10:00-11:00 Bo"])
}

test "a second choice of stand-in takes the same place in the panel" {
  var request = samples.request(
    [
      interviewer("Ada", "coding", 5, ["Mon"]),
      interviewer("Bo", "coding design", 5, ["Mon"]),
      interviewer("Cy", "coding", 2, ["Mon"]),
    ],
    [candidate("Kim", "coding", ["11"]), candidate("Jo", "design", ["11 14:00-15:00"])],
  )

  request.interviews["coding"].panel_size = 2
  request.bookings["Kim"] = day_on(11, ["coding 14:00-15:00 Zed Ada"])
  expect plan(request, effort: 2).bookings["Kim"].sessions[0].panel == ["Cy", "Ada"]
}

test "nobody loses their times, or anyone who could stay, while stand-ins are left free" {
  set_time_limit(120s)
  var with_stand_ins = 0
  for seed in 0..3000 {
    request = drawn.absences_request(seed)
    baseline = legacy.baseline(request)
    booked = plan(request, effort: 2).bookings
    working = model.kept_bookings(baseline)
    for each in request.candidates {
      if working.has(each.name) { continue }
      others = booked.filter_map((name, day) => if name == each.name { none } else { day })
      possible = model.with_stand_ins(baseline, others, each) else continue
      day = booked.get(each.name) else panic("seed {seed} withdraws a day that has stand-ins")
      expect (seed, day.date, model.timetable(day))
        == (seed, possible.date, model.timetable(possible))

      for at, session in request.bookings[each.name].sessions {
        for seat, holder in session.panel {
          if possible.sessions[at].panel[seat] != holder { continue }
          expect (seed, day.sessions[at].panel[seat]) == (seed, holder)
        }
      }

      with_stand_ins += 1
    }
  }

  expect with_stand_ins > 1000
}

fn has_anyone_back(original: Booking, day: Booking, who_is_not_in: Booking) -> Bool {
  for at, session in original.sessions {
    for seat, holder in session.panel {
      if day.sessions[at].panel[seat] == holder
          and who_is_not_in.sessions[at].panel[seat] != holder {
        return true
      }
    }
  }

  false
}

test "the first stand-ins stay if they fit, unless a holder is back or a day that counts has changed" {
  set_time_limit(120s)
  var changed = 0
  for seed in 0..2000 {
    request = drawn.absences_request(seed)
    baseline = legacy.baseline(request)
    booked = plan(request, effort: 2).bookings
    given = model.days_with_stand_ins(baseline)
    foreseen = model.kept_bookings(baseline).values() + given.values()
    for name, day in given {
      if booked.get(name) == day { continue }
      if booked.get(name) is some(now)
          and model.has_offered_times(request, name, now)
          and (has_anyone_back(request.bookings[name], now, who_is_not_in: day)
            or model.days_that_count(baseline, booked, name).any(each => not foreseen.has(each))) {
        continue
      }

      var put_back = copy booked
      put_back[name] = day
      expect Schedule.checked(baseline, put_back) fails Violation(_)
      changed += 1
    }
  }

  expect changed > 50
}

// Says whether any booking fails only for want of interviewers, by hiring new panels for it.
fn needs_stand_ins(baseline: Baseline) -> Bool {
  working = model.kept_bookings(baseline)
  baseline.request.candidates.any(each => {
    var helped = copy baseline
    helped.request.interviewers.clear()
    for skill, interview in baseline.request.interviews {
      for seat in 0..interview.panel_size {
        helped.request.interviewers.push(interviewer("{skill}{seat}", skill, 1, []))
        helped.free["{skill}{seat}"] = each.available
      }
    }

    not working.has(each.name) and model.with_stand_ins(helped, [], each) is not none
  })
}

test "if no booking needs a stand-in, the days are those that the search alone gives" {
  set_time_limit(120s)
  var with_changes = 0
  for draw in drawn.draws([:shaped_stale, :stale, :stale], 2000) {
    request = draw.request()
    first_come = first_come_schedule(request)
    if needs_stand_ins(first_come.baseline) { continue }

    var board = Board.new(first_come, steps: 2_000_000)
    offers = Offers(board, request.bookings)
    for visit in board.visit_ids() {
      if not board.is_booked(visit) { _ = search.book(edit board, visit, steps: 2_000_000) }
      board.commit()
    }

    while offers.reinstate_those_that_fit(edit board) {}
    booked = plan(request, effort: 2).bookings
    expect (draw, booked) == (draw, all_bookings(request, board))
    with_changes += Int(request.bookings.any((name, day) => booked.get(name) != day))
  }

  expect with_changes > 500
}
