import ./planner
import ./requests { Request }
import ./samples { candidate, interviewer, request }

expect List.filled_by(10, at => luby(at + 1)) == [1, 1, 2, 1, 1, 2, 4, 1, 1, 2]

// Books the last candidate, whom the old scheduler couldn't, and describes everyone's day.
fn days_after_search(asked: Request) -> List<Text> {
  var (board, latecomer) = samples.board_and_latecomer(asked)
  expect book(edit board, latecomer, 1_000_000) == :booked

  var days = List<Text>()
  for visit: VisitId, each in board.visits {
    booking = board.booking(visit) else continue
    sessions =
      booking.sessions.map(one => "{one.time.start / 60} {one.skill} {one.panel.join(" ")}")
    days.push("{each.name} on {booking.date.day}: {sessions.join(", ")}")
  }

  days
}

test "interviews are held in another order" {
  asked = request(
    [interviewer("Ada", "coding", 5, ["Mon 10:00-11:00"]), interviewer("Bo", "design", 5, ["Mon"])],
    [candidate("Kim", "coding design", ["11 09:00-11:00"])],
  )

  expect days_after_search(asked) == ["Kim on 11: 9 design Bo, 10 coding Ada"]
}

test "interviews only change order within a stage" {
  var asked = request(
    [
      interviewer("Ada", "coding", 5, ["Mon 10:00-11:00"]),
      interviewer("Bo", "design", 5, ["Mon"]),
      interviewer("Eve", "manager", 5, ["Mon"]),
    ],
    [candidate("Kim", each("manager coding design", "coding manager design"), ["11 09:00-12:00"])],
  )

  asked.interviews["manager"].stage = 2
  expect days_after_search(asked) == ["Kim on 11: 9 design Bo, 10 coding Ada, 11 manager Eve"]
}

test "the only designer isn't used up on the same candidate's coding" {
  asked = request(
    [interviewer("Ada", "coding design", 5, ["Mon"]), interviewer("Bo", "coding", 5, ["Mon"])],
    [candidate("Kim", "coding design", ["11 09:00-11:00"])],
  )

  expect days_after_search(asked) == ["Kim on 11: 9 design Ada, 10 coding Bo"]
}

test "a stand-in frees a scarce interviewer, and the earlier candidate keeps their time" {
  asked = request(
    [interviewer("Ada", "coding design", 1, ["Mon-Fri"]), interviewer("Bo", "coding", 5, ["Mon"])],
    [
      candidate("Kim", "coding", ["11 09:00-17:00"]),
      candidate("Lee", "design", ["12 09:00-10:00"]),
    ],
  )

  expect days_after_search(asked) == ["Kim on 11: 9 coding Bo", "Lee on 12: 9 design Ada"]
}

test "an earlier candidate moves to another week" {
  asked = request(
    [interviewer("Ada", "design", 1, ["Mon-Sun"])],
    [
      candidate("Kim", "design", ["17 09:00-10:00", "18 09:00-10:00"]),
      candidate("Lee", "design", ["11 09:00-10:00"]),
    ],
  )

  expect days_after_search(asked) == ["Kim on 18: 9 design Ada", "Lee on 11: 9 design Ada"]
}

// Each designer's one interview of the week has gone to coding, which Bo could take over. Kim needs
// a designer, and also each of these other skills, whose interviewers are idle.
fn one_stand_in_short(designers: Int, other_skills: [Text], periods: [Str]) -> Request {
  hours: List<Str> = ["Mon-Fri 09:00-17:00"]
  request(
    List.filled_by(designers, at => interviewer("d{at}", "design coding", 1, hours))
      + other_skills.map(skill => interviewer("{skill} expert", skill, 1, hours))
      + [interviewer("Bo", "coding", 1, hours)],
    List.filled_by(designers, at => candidate("c{at}", "coding", ["11"]))
      + [candidate("Kim", "{other_skills.join(" ")} design", periods)],
  )
}

test "a candidate who can be booked on Monday alone can be when they're free all week" {
  week: List<Str> = ["11", "12", "13", "14", "15"]
  asked = one_stand_in_short(40, ["a", "b", "c", "d"], week[..each(1, 5)])
  expect planner.plan(asked, effort: 2).unbooked.map(each => each.candidate) == []
}

test "a day that takes one stand-in is found, however many ways there are to look for it" {
  set_time_limit(120s)
  for seed in 0..60 {
    var rng = random.new(seed)
    other_skills = List.filled_by(rng.between(1, 6), at => "s{at}")
    days = rng.sample(["11", "12", "13", "14", "15"], rng.between(1, 5))
    var asked = one_stand_in_short(rng.between(1, 80), other_skills, days)
    asked.start_every_minutes = [5, 15, 30][rng.below(3)]
    expect (seed, planner.plan(asked, effort: 2).unbooked.size) == (seed, 0)
  }
}

// Each candidate can go an hour later, and the last to arrive needs the very first hour.
fn queue_of(count: Int, weekly_limit: Int) -> Request {
  queue = List.filled_by(count, hour => {
    candidate("c{hour}", "design", ["11 {hour.zero_pad(2)}:00-{(hour + 2).zero_pad(2)}:00"])
  })

  request(
    [interviewer("Ada", "design", weekly_limit, ["Mon"])],
    queue + [candidate("Lee", "design", ["11 00:00-01:00"])],
  )
}

test "twenty bookings move to make room for one" {
  expect days_after_search(queue_of(20, weekly_limit: 21))
    == List.filled_by(20, hour => "c{hour} on 11: {hour + 1} design Ada")
      + ["Lee on 11: 0 design Ada"]
}

test "a search that runs out of steps doesn't call the day impossible, and changes nothing" {
  var (board, latecomer) = samples.board_and_latecomer(queue_of(20, weekly_limit: 21))
  before = copy board.slots
  expect book(edit board, latecomer, each(1, 10, 100, 1000)) == :undecided
  expect board.slots == before
}

test "a search that runs out of choices calls the day impossible" {
  var (board, latecomer) = samples.board_and_latecomer(queue_of(2, weekly_limit: 2))
  expect book(edit board, latecomer, 1_000_000) == :impossible
}

test "a day is impossible if interviewers have room, but their times don't line up" {
  asked = request(
    [
      interviewer("Ada", "coding", 5, ["Mon 09:00-10:00"]),
      interviewer("Bo", "design", 5, ["Mon 10:15-12:00"]),
    ],
    [candidate("Kim", "coding design", ["11"])],
  )

  var (board, latecomer) = samples.board_and_latecomer(asked)
  expect book(edit board, latecomer, 1_000_000) == :impossible
}
