import ./legacy { Baseline }
import ./model
import ./planner
import ./requests { Candidate, Interviewer }
import ./samples { candidate, interviewer, request }

// Explains why the last candidate can't be booked.
fn explained(
  interviewers: List<Interviewer>,
  candidates: List<Candidate>,
  steps: Int = 1_000_000,
) -> Shortage {
  var (board, latecomer) = samples.board_and_latecomer(request(interviewers, candidates))
  before = copy board.slots
  verdict = search.book(edit board, latecomer, steps)
  shortage = explain(edit board, latecomer, verdict, steps)
  expect board.slots == before
  shortage
}

fn Shortage.summary(self) -> Text {
  skills = @scarce_skills.map(each => {
    " {each.skill}({each.interviewers.map((name, obstacle) => "{name} {obstacle.name}").join(", ")})"
  })

  "{@reason.name}{if @is_certain { "" } else { "?" }}{skills.join("")}"
}

test "no skill is blamed when the candidate hasn't the time" {
  kim = candidate("Kim", "coding", [each("11 09:00-09:59", "11 09:05-10:05")])
  expect explained([interviewer("Ada", "coding", 5, ["Mon"])], [kim]).summary()
    == "availability_too_short"
}

test "nobody has the skill" {
  shortage = explained(
    [interviewer("Ada", "coding", 5, ["Mon"])],
    [candidate("Kim", "design coding", ["11"])],
  )
  expect shortage.summary() == "too_few_qualified design()"
}

test "one person would have to lead two interviews" {
  shortage = explained(
    [interviewer("Ada", "design security", 5, ["Mon"]), interviewer("Bo", "coding", 5, ["Mon"])],
    [candidate("Kim", "design coding security", ["11"])],
  )

  expect shortage.summary() == "too_few_qualified design(Ada rest_of_day) security(Ada rest_of_day)"
}

test "the scarce skill is the one that ran out, and not the one that fewest have" {
  shortage = explained(
    [
      interviewer("Ada", "coding", 5, ["Mon 09:00-10:00"]),
      interviewer("Bo", "coding", 0, ["Mon"]),
      interviewer("Cy", "coding", 5, ["Tue"]),
      interviewer("Di", "design", 5, ["Mon"]),
    ],
    [candidate("Kim", "coding", ["11"]), candidate("Lee", "design coding", ["11"])],
  )

  expect shortage.summary()
    == "no_panel_free coding(Ada other_candidates, Bo weekly_limit, Cy not_free)"
}

test "two skills are named when each is free, but never on the same day" {
  shortage = explained(
    [
      interviewer("Ada", "design", 5, ["Mon"]),
      interviewer("Bo", "security", 5, ["Tue"]),
      interviewer("Cy", "coding", 5, ["Mon-Tue"]),
    ],
    [candidate("Kim", "coding design security", ["11", "12"])],
  )

  expect shortage.summary() == "no_panel_free design(Ada rest_of_day) security(Bo rest_of_day)"
}

test "a search that stopped early isn't certain" {
  shortage = explained(
    [interviewer("Ada", "design", 5, ["Mon"])],
    [
      candidate("Kim", "design", ["11 09:00-11:00"]),
      candidate("Lee", "design", ["11 09:00-10:00"]),
    ],
    steps: each(1, 12),
  )

  expect shortage.summary() == "no_panel_free? design(Ada other_candidates)"
}

// Asks the model whether a candidate could join those who are booked, if someone were hired just to
// give them each of their interviews apart from these.
fn could_join(booked: Baseline, name: Str, not_hired: [Text]) -> Bool {
  var helped = copy booked
  helped.request.candidates.retain(each => each.name == name or booked.first_come.has(each.name))
  edit latecomer =
    helped.request.candidates.first_where(each => each.name == name) else panic("no such candidate")
  for edit skill in latecomer.needs {
    if not_hired.has(skill) { continue }
    minutes = helped.request.interviews[skill].minutes
    skill = "hired_{skill}"
    helped.request.interviews[skill] = requests.Interview { minutes }
    helped.request.interviewers.push(interviewer(skill, skill, 1, []))
    helped.free[skill] = latecomer.available
  }

  model.who_is_booked(helped).has(name)
}

test "the skills that are named block the day, and no fewer of them would" {
  set_time_limit(120s)
  for seed in 0..500 {
    asked = model.small_request(seed)
    report = planner.plan(asked, effort: 2)
    booked = Baseline { ..legacy.baseline(asked), first_come: report.bookings }
    for shortage in report.unbooked {
      named = shortage.scarce_skills.map(each => each.skill)
      expect not could_join(booked, shortage.candidate, named)
      for skill in named {
        expect could_join(booked, shortage.candidate, named.filter(each => each != skill))
      }
    }
  }
}
