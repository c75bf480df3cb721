import ./bookings { Bookings }
import ./drawn
import ./legacy
import ./model
import ./planner
import ./requests { Interviewer, Request }
import ./samples { candidate, day_on, interviewer }

fn chosen_for(request: Request) -> Bookings {
  board = Board.new(planner.first_come_schedule(request), steps: 1_000_000)
  days = choose_first(board, Offers(board, request.bookings))
  Map.of_pairs(days.map((visit, day) => (board.visits[visit].name, day)))
}

// Kim has a booking for coding at 14:00 and design at 15:00. Returns who has those after stand-ins.
fn team_after(coder: Str, designer: Str, interviewers: List<Interviewer>) -> List<Text>? {
  var request = samples.request(interviewers, [candidate("Kim", "design coding", ["11"])])
  request.bookings["Kim"] =
    day_on(11, ["coding 14:00-15:00 {coder}", "design 15:00-16:00 {designer}"])
  chosen_for(request).get("Kim").map(day => day.sessions.flat_map(each => each.panel))
}

fn ada_and_bo() -> List<Interviewer> {
  [interviewer("Ada", "coding design", 9, ["Mon"]), interviewer("Bo", "coding", 1, ["Mon"])]
}

test "someone who stays on the day doesn't stand in as well" {
  expect team_after("Zed", "Ada", ada_and_bo()) == ["Bo", "Ada"]
}

test "someone who can stay doesn't change seats to let someone else stand in" {
  expect team_after("Ada", "Zed", ada_and_bo()) is none
}

test "the only stand-in for a later seat isn't used up on an earlier one" {
  expect team_after("Yan", "Zed", ada_and_bo()) == ["Bo", "Ada"]
}

test "someone who can't take their own seat may stand in for another" {
  team = [
    interviewer("Ada", "coding design", 5, ["Mon 15:00-16:00"]),
    interviewer("Bo", "coding design", 5, ["Mon 14:00-15:00"]),
  ]

  expect team_after("Ada", "Bo", team) == ["Bo", "Ada"]
}

test "a booking that has another fault too gets no stand-ins" {
  (coders, designer) = each(("Zed", "Zed"), ("Ada", "Ada"), ("Bo Zed", "Ada"), ("", "Ada"))
  expect team_after(coders, designer, ada_and_bo()) is none
}

test "the stand-ins are those that the model chooses" {
  set_time_limit(120s)
  var given = 0
  absences = List.filled(3, drawn.Kind.absences)
  for draw in drawn.draws([:shaped_stale] + absences + [:stale] + absences, 3000) {
    request = draw.request()
    expected = model.days_with_stand_ins(legacy.baseline(request))
    expect (draw, chosen_for(request)) == (draw, expected)
    given += expected.size
  }

  expect given > 1000
}
