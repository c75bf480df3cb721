import ./bookings { Bookings }
import ./drawn
import ./legacy
import ./model
import ./planner
import ./requests { Request }
import ./samples { candidate, day_on, interviewer }

fn booked_for(request: Request) -> Bookings { planner.plan(request, effort: 2).bookings }

test "a new day gives way, and so does another new day for it" {
  var request = samples.request(
    [interviewer("Bo", "coding", 5, ["Mon"])],
    [
      candidate("Jo", "coding", ["11 09:00-11:00"]),
      candidate("Lee", "coding", ["11 10:00-12:00"]),
      candidate("Kim", "coding", ["11 09:00-17:00"]),
    ],
  )

  request.bookings["Kim"] = day_on(11, ["coding 09:00-10:00 Zed"])
  booked = booked_for(request)
  expect booked["Kim"] == day_on(11, ["coding 09:00-10:00 Bo"])
  expect booked["Jo"] == day_on(11, ["coding 10:00-11:00 Bo"])
  expect booked["Lee"] == day_on(11, ["coding 11:00-12:00 Bo"])
}

test "a booking that still works doesn't give way to a stand-in" {
  var request = samples.request(
    [interviewer("Bo", "coding", 5, ["Mon"])],
    [
      candidate("Jo", "coding", ["11 09:00-11:00"]),
      candidate("Lee", "coding", ["11 10:00-17:00"]),
      candidate("Kim", "coding", ["11 09:00-17:00"]),
    ],
  )

  request.bookings["Lee"] = day_on(11, ["coding 10:00-11:00 Bo"])
  request.bookings["Kim"] = day_on(11, ["coding 09:00-10:00 Zed"])
  booked = booked_for(request)
  expect booked["Lee"] == request.bookings["Lee"]
  expect booked["Kim"] == day_on(11, ["coding 11:00-12:00 Bo"])
}

test "whoever the old scheduler books stays booked, even if that withdraws a day with a stand-in" {
  var request = samples.request(
    [interviewer("Bo", "coding", 5, ["Mon"])],
    [candidate("Kim", "coding", ["11 09:10-10:10"]), candidate("Jo", "coding", ["11 09:00-10:00"])],
  )

  request.bookings["Kim"] = day_on(11, ["coding 09:10-10:10 Zed"])
  expect booked_for(request).keys() == ["Jo"]
}

test "if a new day can't do without the best stand-in, another keeps the times" {
  var request = samples.request(
    [interviewer("Bo", "coding design", 5, ["Mon"]), interviewer("Cy", "coding", 2, ["Mon"])],
    [candidate("Kim", "coding", ["11"]), candidate("Jo", "design", ["11 14:00-15:00"])],
  )

  request.bookings["Kim"] = day_on(11, ["coding 14:00-15:00 Zed"])
  expect booked_for(request)["Kim"] == day_on(11, ["coding 14:00-15:00 Cy"])
}

test "a day with a stand-in isn't dropped for someone who came earlier" {
  var request = samples.request(
    [interviewer("Bo", "coding", 1, ["Mon"]), interviewer("Cy", "design", 1, ["Mon 09:00-10:00"])],
    [
      candidate("Jo", "coding design", ["11 09:00-11:00"]),
      candidate("Kim", "coding", ["11 14:10-15:10"]),
    ],
  )

  request.bookings["Kim"] = day_on(11, ["coding 14:10-15:10 Zed"])
  expect booked_for(request).keys() == ["Kim"]
}

// The old scheduler can't book Lee, whose design has to come first. Lee's coding may be at 10:00 or
// at 14:00. Bo stands in for Kim at one of those, and has Jo at the other.
fn with_latecomer(kim_from: Int, jo_from: Int, jo_until: Int) -> Request {
  var request = samples.request(
    [
      interviewer("Bo", "coding", 5, ["Mon"]),
      interviewer("Cy", "design", 5, ["Mon 09:00-10:00", "Mon 13:00-14:00"]),
    ],
    [
      candidate("Kim", "coding", ["11 {kim_from}:00-{kim_from + 2}:00"]),
      candidate("Jo", "coding", ["11 {jo_from}:00-{jo_until}:00"]),
      candidate("Lee", "coding design", ["11 09:00-11:00", "11 13:00-15:00"]),
    ],
  )

  request.bookings["Kim"] = day_on(11, ["coding {kim_from}:00-{kim_from + 1}:00 Zed"])
  request
}

test "a new day is moved to fit one more candidate in, before a day with a stand-in is" {
  (kim_from, jo_from) = each((10, 14), (14, 10))
  booked = booked_for(with_latecomer(kim_from, jo_from, jo_until: jo_from + 2))
  expect booked.size == 3
  expect booked["Kim"] == day_on(11, ["coding {kim_from}:00-{kim_from + 1}:00 Bo"])
}

test "a day with a stand-in is moved to fit one more candidate in, if nothing else will do" {
  booked = booked_for(with_latecomer(kim_from: 10, jo_from: 14, jo_until: 15))
  expect booked.size == 3
  expect booked["Kim"] == day_on(11, ["coding 11:00-12:00 Bo"])
}

test "days with stand-ins keep their times whenever trying everything can, and nobody else is moved" {
  set_time_limit(120s)
  var kept = 0, lost = 0
  for seed in 0..2000 {
    request = drawn.absences_request(seed)
    first_come = planner.first_come_schedule(request)
    var board = Board.new(first_come, steps: 2_000_000)
    offers = Offers(board, request.bookings)
    make_way_for(edit board, offers, stand_ins.choose_first(board, offers), steps: 2_000_000)

    given = model.days_with_stand_ins(first_come.baseline)
    keeping = model.who_keeps_their_times(first_come.baseline, given)
    working = model.kept_bookings(first_come.baseline)
    for visit: VisitId, each in board.visits {
      day = board.booking(visit)
      if working.has(each.name) { expect (seed, day) == (seed, working.get(each.name)) }
      if first_come.bookings.has(each.name) { expect (seed, day is none) == (seed, false) }
      if keeping.has(each.name) {
        expect (seed, day.map(now => (now.date, model.timetable(now))))
          == (seed, (given[each.name].date, model.timetable(given[each.name])))
      }
    }

    kept += keeping.size
    lost += given.size - keeping.size
  }

  expect kept > 800 and lost > 20
}

fn contested_draws() -> List<drawn.Draw> {
  drawn.draws([:absences], 1000) + drawn.draws([:contested], 4000)
}

test "no day loses its times if rearranging the final new and rebooked days would free stand-ins" {
  set_time_limit(120s)
  var lost = 0
  for draw in contested_draws() {
    request = draw.request()
    baseline = legacy.baseline(request)
    booked = booked_for(request)
    working = model.kept_bookings(baseline)
    for each in request.candidates {
      has_times =
        booked.get(each.name) is some(day) and model.has_offered_times(request, each.name, day)
      if has_times or working.has(each.name) { continue }
      expect (draw, model.ways_to_keep_times(baseline, booked, each)) == (draw, [])
      lost += Int(model.could_have_stand_ins(baseline, each))
    }
  }

  expect lost > 1000
}

test "a day has as many of its people, and then the best stand-ins, as any rearranging allows" {
  set_time_limit(120s)
  var second_choices = 0
  for draw in contested_draws() {
    request = draw.request()
    baseline = legacy.baseline(request)
    booked = booked_for(request)
    working = model.kept_bookings(baseline)
    given = model.days_with_stand_ins(baseline)
    for each in request.candidates {
      day = booked.get(each.name) else continue
      if working.has(each.name) or not model.has_offered_times(request, each.name, day) { continue }
      counted = model.days_that_count(baseline, booked, each.name)
      requested = request.bookings[each.name]
      better = model.ways_to_keep_times(baseline, booked, each).filter(way => {
        model.rank(baseline, counted, requested, way)
          < model.rank(baseline, counted, requested, day)
      })

      expect (draw, better) == (draw, [])
      second_choices += Int(given.has(each.name) and given[each.name] != day)
    }
  }

  expect second_choices > 150
}
