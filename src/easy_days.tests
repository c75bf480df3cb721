// A day that's easy to see has to be found, however many other choices there are.
import random
import ./drawn
import ./legacy
import ./model
import ./planner
import ./requests { Request }
import ./samples { candidate, interviewer }

// Kim has a day on the 11th. Most of her interviews have a crowd of idle interviewers. For the
// others the crowd is away, which leaves just enough people, who have other skills and more room.
fn crowd_for_kim(edit rng: random.Rng) -> Request {
  skills = List.filled_by(rng.between(4, 7), at => "s{at}")
  var request = samples.request([], [candidate("Kim", skills.join(" "), ["11 09:00-17:00"])])
  short = rng.sample(skills, rng.between(1, 2))
  for skill in skills {
    seats = rng.between(1, 3)
    request.interviews[skill].panel_size = seats
    for number in 0..rng.between(10, 40) {
      hours = if short.has(skill) { "Tue" } else { "Mon-Tue" }
      request.interviewers.push(interviewer("{skill} {number}", skill, rng.between(1, 5), [hours]))
    }

    if not short.has(skill) { continue }
    for number in 0..seats {
      known = [skill] + rng.sample(skills.filter(each => each != skill), 2)
      request.interviewers.insert(0, interviewer("{skill} star {number}", known.join(" "), 9, [
        "Mon",
      ]))
    }
  }

  request
}

test "idle interviewers don't cost a day, even if it takes another order or a move" {
  set_time_limit(120s)
  var gained = 0
  for seed in 0..200 {
    var rng = random.new(seed)
    var request = crowd_for_kim(edit rng)
    if seed % 2 == 1 {
      // This is listed last, and has to be first. Jo has its interviewer, until Bo takes over.
      request.interviews["early"] = requests.Interview { minutes: 60 }
      request.interviews["intro"] = requests.Interview { minutes: 60 }
      request.interviewers.push(interviewer("Ada", "early intro", 1, ["Mon 09:00-10:00"]))
      request.interviewers.push(interviewer("Bo", "intro", 1, ["Mon"]))
      request.candidates[0].needs.push("early")
      if seed % 4 == 3 {
        request.candidates.insert(0, candidate("Jo", "intro", ["11 09:00-10:00"]))
      }
    }

    booked = planner.plan(request, effort: 2).bookings
    expect (seed, booked.size) == (seed, request.candidates.size)
    gained += booked.size - legacy.baseline(request).first_come.size
  }

  expect gained > 120
}

test "nobody is left out who has a day in the old scheduler's order, at the lowest effort" {
  set_time_limit(120s)
  var left_out = 0
  for seed in 0..40 {
    var rng = random.new(seed)
    var request = crowd_for_kim(edit rng)
    if rng.chance(0.5) { drawn.draw_shape(edit request, edit rng) }

    for _, edit interview in request.interviews { interview.minutes = rng.between(20, 60) }
    for edit each in request.interviewers { each.weekly_limit = min(each.skills.size, 2) }

    // Kim has many starts and orders to try on a date when only some of the crowds are in.
    kim = copy request.candidates[0]
    request.start_every_minutes = [1, 5, 15][rng.below(3)]
    request.candidates[0].available.insert(0, candidate("Kim", "s0", ["06"]).available[0])
    for edit each in request.interviewers {
      if each.hours == samples.entries(["Mon-Tue"]) { each.hours = samples.entries(["Mon-Wed"]) }
    }

    for name in ["Lee", "Max"] { request.candidates.push(requests.Candidate { ..kim, name }) }
    report = planner.plan(request, effort: 1)
    baseline = legacy.baseline(request)
    for each in request.candidates {
      if report.bookings.has(each.name) { continue }
      expect (seed, model.has_day_in_old_order(baseline, report.bookings.values(), each))
        == (seed, false)
      left_out += 1
    }
  }

  expect left_out > 10
}
