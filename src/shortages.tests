import json
import random
import ./bookings { Booking }
import ./drawn
import ./legacy { Baseline }
import ./model
import ./pauses { Breaks }
import ./planner
import ./requests { Candidate, Interviewer, Request }
import ./samples { candidate, interviewer, request }
import ./schedules { Schedule }
import ./times { Period, Span }

// Explains why the last candidate can't be booked.
fn explained(
  interviewers: List<Interviewer>,
  candidates: List<Candidate>,
  steps: Int = 1_000_000,
) -> Shortage {
  var (board, latecomer) = samples.board_and_latecomer(request(interviewers, candidates))
  before = copy board.slots
  verdict = search.book(edit board, latecomer, steps)
  shortage = explain(edit board, latecomer, verdict, steps)
  expect board.slots == before
  shortage
}

fn Shortage.summary(self) -> Text {
  skills = @scarce_skills.map(each => {
    " {each.skill}({each.interviewers.map((name, obstacle) => "{name} {obstacle.name}").join(", ")})"
  })

  "{@reason.name}{if @certainty is :certain { "" } else { "?" }}{skills.join("")}"
}

test "no skill is blamed when the candidate hasn't the time" {
  (period, reason) =
    each(("11 09:00-09:59", "availability_too_short"), ("11 09:05-10:05", "no_allowed_start"))
  kim = candidate("Kim", "coding", [period])
  expect explained([interviewer("Ada", "coding", 5, ["Mon"])], [kim]).summary() == reason
}

test "periods aren't joined across midnight, since no start would let a day run through it" {
  kim = candidate("Kim", "coding", ["11 23:30-24:00", "12 00:00-00:30"])
  asked = requests.read(json.encode(request([interviewer("Ada", "coding", 5, ["Mon-Tue"])], [kim])))
  expect planner.plan(asked, effort: 2).unbooked[0].summary() == "availability_too_short"
}

test "too few are qualified if nobody has the skill" {
  shortage = explained(
    [interviewer("Ada", "coding", 5, ["Mon"])],
    [candidate("Kim", "design coding", ["11"])],
  )
  expect shortage.summary() == "too_few_qualified design()"
}

test "too few are qualified if one person would have to lead two interviews" {
  shortage = explained(
    [interviewer("Ada", "design security", 5, ["Mon"]), interviewer("Bo", "coding", 5, ["Mon"])],
    [candidate("Kim", "design coding security", ["11"])],
  )

  expect shortage.summary() == "too_few_qualified design(Ada rest_of_day) security(Ada rest_of_day)"
}

test "the scarce skill is the one that ran out, and not the one that fewest have" {
  shortage = explained(
    [
      interviewer("Ada", "coding", 5, ["Mon 09:00-10:00"]),
      interviewer("Bo", "coding", 0, ["Mon"]),
      interviewer("Cy", "coding", 5, ["Tue"]),
      interviewer("Di", "design", 5, ["Mon"]),
    ],
    [candidate("Kim", "coding", ["11"]), candidate("Lee", "design coding", ["11"])],
  )

  expect shortage.summary()
    == "no_panel_free coding(Ada other_candidates, Bo weekly_limit, Cy not_free)"
}

test "two skills are named when each is free, but never on the same day" {
  shortage = explained(
    [
      interviewer("Ada", "design", 5, ["Mon"]),
      interviewer("Bo", "security", 5, ["Tue"]),
      interviewer("Cy", "coding", 5, ["Mon-Tue"]),
    ],
    [candidate("Kim", "coding design security", ["11", "12"])],
  )

  expect shortage.summary() == "no_panel_free design(Ada rest_of_day) security(Bo rest_of_day)"
}

test "a search that stopped early isn't certain" {
  shortage = explained(
    [interviewer("Ada", "design", 5, ["Mon"])],
    [
      candidate("Kim", "design", ["11 09:00-11:00"]),
      candidate("Lee", "design", ["11 09:00-10:00"]),
    ],
    steps: each(1, 12),
  )

  expect shortage.summary() == "no_panel_free? design(Ada other_candidates)"
  expect shortage.certainty == :day_in_doubt
}

test "a failure isn't certain if no day fits, but the skills to blame weren't shown" {
  team = [interviewer("Ada", "design", 5, ["Mon"]), interviewer("Bo", "intro", 5, ["Mon"])]
  candidates = [
    candidate("Kim", "design", ["11 09:30-10:30"]),
    candidate("Lee", "intro design", ["11 09:00-11:00"]),
  ]

  var (board, lee) = samples.board_and_latecomer(request(team, candidates))
  verdict = search.book(edit board, lee, steps: 1_000_000)
  hurried = explain(edit board, lee, verdict, steps: 1)
  expect hurried.scarce_skills.size == 2 and hurried.certainty == :blame_in_doubt
  expect explain(edit board, lee, verdict, steps: 1_000_000).summary()
    == "no_panel_free design(Ada other_candidates)"
}

// Asks the model whether a candidate could join those who are booked, if someone were hired just to
// give them each of their interviews apart from these.
fn could_join(booked: Baseline, name: Str, not_hired: [Text]) -> Bool {
  var helped = copy booked
  helped.request.candidates.retain(each => each.name == name or booked.first_come.has(each.name))
  edit latecomer =
    helped.request.candidates.first_where(each => each.name == name) else panic("no such candidate")
  for edit skill in latecomer.needs {
    if not_hired.has(skill) { continue }
    hired = requests.Interview { ..helped.request.interviews[skill], panel_size: 1 }
    if edit helped.request.bookings.get(name) is some(requested) {
      for edit session in requested.sessions {
        if session.skill == skill { session.skill = "hired_{skill}" }
      }
    }

    skill = "hired_{skill}"
    helped.request.interviews[skill] = hired
    helped.request.interviewers.push(interviewer(skill, skill, 1, []))
    helped.free[skill] = latecomer.available
  }

  model.who_is_booked(helped).has(name)
}

test "the skills that are named block the day, and no fewer of them would" {
  set_time_limit(120s)
  draws = drawn.draws([:small], 500)
    + drawn.draws([:stale], 500, from: 500)
    + drawn.draws([:shaped], 500, from: 1000)
  for draw in draws {
    asked = draw.request()
    report = planner.plan(asked, effort: 2)
    booked = Baseline { ..legacy.baseline(asked), first_come: report.bookings }
    for shortage in report.unbooked {
      named = shortage.scarce_skills.map(each => each.skill)
      expect (draw, could_join(booked, shortage.candidate, named)) == (draw, false)
      for skill in named {
        expect could_join(booked, shortage.candidate, named.filter(each => each != skill))
      }
    }
  }
}

test "however soon each search stops, a failure that's certain names just skills that are to blame" {
  set_time_limit(120s)
  var certain = 0, in_doubt = 0
  for turn, draw in drawn.draws([:small, :shaped], 1500) {
    asked = draw.request()
    baseline = legacy.baseline(asked)
    booked = Baseline { ..baseline, first_come: planner.plan(asked, effort: 2).bookings }
    steps = [10, 100, 1000][turn % 3]
    var board = Board.new(Schedule.checked(baseline, booked.first_come), steps)
    for visit in board.visit_ids() {
      if board.is_booked(visit) { continue }
      verdict = search.book(edit board, visit, if turn % 5 == 0 { steps } else { 2_000_000 })
      shortage = explain(edit board, visit, verdict, steps)
      named = shortage.scarce_skills.map(each => each.skill)
      if shortage.certainty is not :certain {
        in_doubt += 1
        continue
      }

      expect (draw, could_join(booked, shortage.candidate, named)) == (draw, false)
      for skill in named {
        others = named.filter(each => each != skill)
        expect (draw, could_join(booked, shortage.candidate, others)) == (draw, true)
      }

      certain += 1
    }
  }

  expect certain > 1000 and in_doubt > 50
}

test "a confirmed interview is a different obstacle from an unconfirmed one" {
  var asked = request(
    [interviewer("Ada", "coding", 5, ["Mon 09:00-10:00"])],
    [candidate("Kim", "coding", ["11"]), candidate("Lee", "coding", ["11"])],
  )

  asked.bookings = legacy.baseline(asked).first_come
  expect planner.plan(asked, effort: 2).unbooked[0].summary()
    == "no_panel_free coding(Ada other_candidates)"
  asked.bookings["Kim"].confirmed = true
  expect planner.plan(asked, effort: 2).unbooked[0].summary()
    == "no_panel_free coding(Ada confirmed_interviews)"
}

test "time in a period that's too short for the whole day doesn't count" {
  shortage = explained(
    [interviewer("Ada", "coding", 5, ["Tue"]), interviewer("Bo", "design", 5, ["Mon-Tue"])],
    [candidate("Kim", "coding design", ["11", "12 09:00-10:00"])],
  )

  expect shortage.summary() == "no_panel_free coding(Ada not_free)"
}

fn day_minutes(asked: Request, person: Candidate) -> Int {
  person.needs.sum(skill => Int(asked.interviews[skill].minutes))
}

// Lists every time for one interview, to the minute, in the periods that could hold the whole day.
fn times_for(asked: Request, person: Candidate, skill: Str) -> List<Period> {
  minutes = asked.interviews[skill].minutes
  var all = List<Period>()
  for period in person.available {
    if period.time.end - period.time.start < day_minutes(asked, person) { continue }
    for start in period.time.start..=period.time.end - minutes {
      all.push(Period { ..period, time: Span { start, end: start + minutes } })
    }
  }

  all
}

fn is_interviewing(days: [Booking], name: Str, at: Period) -> Bool {
  days.any(
    day => day.date == at.date and day.sessions.any(each => {
      each.panel.has(name) and max(each.time.start, at.time.start) < min(each.time.end, at.time.end)
    })
  )
}

// Crosses out the times that each obstacle rules out in turn, and blames the one that takes the
// last.
fn expected_obstacle(booked: Baseline, staff: Interviewer, take choices: List<Period>) -> Obstacle {
  days = booked.first_come.values()
  confirmed = days.filter(day => day.confirmed)
  choices.retain(at => booked.free[staff.name].any(free => {
    free.date == at.date and free.time.start <= at.time.start and at.time.end <= free.time.end
  }))

  if choices.is_empty() { return :not_free }

  choices.retain(at => not is_interviewing(confirmed, staff.name, at))
  if choices.is_empty() { return :confirmed_interviews }

  choices.retain(at => model.load(booked.first_come, staff.name, at.date) < staff.weekly_limit)
  if choices.is_empty() { return :weekly_limit }

  if choices.all(at => is_interviewing(days, staff.name, at)) {
    :other_candidates
  } else {
    :rest_of_day
  }
}

// Lists each minute at which a whole day could begin, however the periods are cut up.
fn possible_starts(asked: Request, person: Candidate) -> List<Int> {
  var starts = List<Int>()
  for date in Set.of(person.available.map(period => period.date)) {
    var run = 0
    for minute in reverse 0..times.minutes_per_day {
      is_available = person.available.any(
        each => each.date == date and each.time.start <= minute < each.time.end
      )
      run = if is_available { run + 1 } else { 0 }
      if run >= day_minutes(asked, person) { starts.push(minute) }
    }
  }

  starts
}

test "with interviewers always free, scraps of availability get a booking or the right reason" {
  var seen = Map<Reason, Int>()
  for seed in 0..1000 {
    var rng = random.new(seed)
    var asked = request(
      [interviewer("Ada", "coding", 1, ["Mon-Tue"]), interviewer("Bo", "design", 1, ["Mon-Tue"])],
      [candidate("Kim", "coding design", ["11", "12", "11", "11"])],
    )

    asked.start_every_minutes = rng.between(1, 30)
    for _, edit interview in asked.interviews { interview.minutes = rng.between(3, 10) }
    for edit period in asked.candidates[0].available {
      start = rng.between(540, 560)
      period.time = Span { start, end: start + rng.between(1, 12) }
    }

    starts = possible_starts(asked, asked.candidates[0])
    expected: List<Reason> = if starts.is_empty() {
      [:availability_too_short]
    } else if starts.all(start => start % asked.start_every_minutes != 0) {
      [:no_allowed_start]
    } else {
      []
    }

    report = planner.plan(requests.read(json.encode(asked)), effort: 2)
    expect (seed, report.unbooked.map(each => each.reason)) == (seed, expected)
    for reason in expected { seen.increment(reason) }
  }

  expect seen[:availability_too_short] > 100 and seen[:no_allowed_start] > 100
}

fn expected_reason(booked: Baseline, person: Candidate, named: [Text]) -> Reason {
  asked = booked.request
  if possible_starts(asked, person).is_empty() { return :availability_too_short }
  if not could_join(booked, person.name, not_hired: []) {
    unbroken = Baseline {
      ..booked,
      request: Request { ..asked, breaks: none, lunch: none },
      first_come: Map(),
    }

    return if could_join(unbroken, person.name, not_hired: []) {
      :no_room_for_breaks
    } else {
      :no_allowed_start
    }
  }

  qualified = asked.interviewers.count(each => each.skills.any(skill => named.has(skill)))
  seats = named.sum(skill => Int(asked.interviews[skill].panel_size))
  if qualified < seats { :too_few_qualified } else { :no_panel_free }
}

// Counts the reasons and the obstacles that it sees.
fn expect_right_failures(
  draw: drawn.Draw,
  edit reasons: Map<Reason, Int>,
  edit obstacles: Map<Obstacle, Int>,
) {
  asked = draw.request()
  report = planner.plan(asked, effort: 50)  // The default leaves one of these in doubt.
  booked = Baseline { ..legacy.baseline(asked), first_come: report.bookings }
  for shortage in report.unbooked {
    person = asked.candidates.first_where(each => each.name == shortage.candidate)
      else panic("no such candidate")
    named = shortage.scarce_skills.map(each => each.skill)
    expect (draw, shortage.reason, shortage.certainty)
      == (draw, expected_reason(booked, person, named), :certain)
    reasons.increment(shortage.reason)

    for scarce in shortage.scarce_skills {
      choices = times_for(asked, person, scarce.skill)
      qualified = asked.interviewers.filter(each => each.skills.has(scarce.skill))
      expected =
        Map.of(qualified, each => (Text(each.name), expected_obstacle(booked, each, choices)))
      expect (draw, scarce.interviewers) == (draw, expected)
      for _, each in expected { obstacles.increment(each) }
    }
  }
}

test "each failure has the right reason, and the right obstacle for everyone with a scarce skill" {
  set_time_limit(120s)
  var reasons = Map<Reason, Int>(), obstacles = Map<Obstacle, Int>()
  draws = drawn.draws([:small, :stale], 2000) + drawn.draws([:mostly_confirmed], 1000, from: 2000)
  for draw in draws { expect_right_failures(draw, edit reasons, edit obstacles) }

  for each in Reason.all { expect each is :no_room_for_breaks or reasons[each] > 50 }
  for each in Obstacle.all { expect obstacles[each] > 50 }
}

test "each failure of a shaped day has the right reason and the right obstacles" {
  set_time_limit(120s)
  var reasons = Map<Reason, Int>(), obstacles = Map<Obstacle, Int>()
  draws = drawn.draws([:shaped], 1500) + drawn.draws([:long_day], 1000, from: 1500)
  for draw in draws { expect_right_failures(draw, edit reasons, edit obstacles) }

  for each in Reason.all { expect reasons[each] > 50 }
  for each in Obstacle.all { expect obstacles[each] > 0 }
}

test "a booking at an odd start, that only lacks its break, has the break to blame" {
  var asked = request(
    [interviewer("Ada", "coding", 5, ["Mon"]), interviewer("Bo", "design", 5, ["Mon"])],
    [candidate("Kim", "coding design", ["11 09:05-11:05"])],
  )

  asked.bookings = planner.plan(Request { ..asked, start_every_minutes: 5 }, effort: 2).bookings
  asked.breaks = Breaks { after_minutes: 60, minutes: 10 }
  expect planner.plan(asked, effort: 2).unbooked[0].summary() == "no_room_for_breaks"
  asked.interviews["coding"].stage = 2
  expect planner.plan(asked, effort: 2).unbooked[0].summary() == "no_allowed_start"
}
