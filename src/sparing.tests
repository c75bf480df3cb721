import ./planner
import ./requests { Request }
import ./samples { candidate, day_on, interviewer }

fn kims_people(request: Request) -> List<Text> {
  day = planner.plan(request, effort: 2).bookings["Kim"]
  expect day.sessions.map(each => each.time)
    == request.bookings["Kim"].sessions.map(each => each.time)
  day.sessions.flat_map(each => each.panel)
}

// Only Ada could stand in for design. Lee has her at that time, and Jo may need her for coding's.
fn ada_is_wanted(jo_is_free: Str) -> Request {
  var request = samples.request(
    [
      interviewer("Ada", "coding design intro", 9, ["Mon"]),
      interviewer("Bo", "coding", 1, ["Mon"]),
    ],
    [
      candidate("Jo", "intro", [jo_is_free]),
      candidate("Lee", "intro", ["11 15:00-17:00"]),
      candidate("Kim", "design coding", ["11 09:00-17:00"]),
    ],
  )

  request.bookings["Kim"] = day_on(11, ["coding 14:00-15:00 Ada", "design 15:00-16:00 Zed"])
  request
}

test "a holder who can't be spared for their own seat may be freed to stand in for another" {
  expect kims_people(ada_is_wanted("11 14:00-15:00")) == ["Bo", "Ada"]
}

test "a holder who can be spared for their own seat doesn't change seats" {
  day = planner.plan(ada_is_wanted("11 13:00-15:00"), effort: 2).bookings["Kim"]
  expect day.sessions[0].time == samples.span("09:00-10:00")
}

// Jo needs Bo, or else Cy, who is the only stand-in for design.
test "crowds of stand-ins for other seats don't hide that a holder has to go" {
  crowds = ["a", "b", "c"].flat_map(skill => {
    List.filled_by(30, at => interviewer("{skill}{at}", skill, 5, ["Mon"]))
  })

  team = [
    interviewer("Bo", "coding intro", 1, ["Mon"]),
    interviewer("Cy", "design intro", 1, ["Mon"]),
    interviewer("Di", "coding", 1, ["Mon"]),
  ]

  var request = samples.request(crowds + team, [
    candidate("Kim", "a b c coding design", ["11"]),
    candidate("Jo", "intro", ["11"]),
  ])

  request.bookings["Kim"] = day_on(11, [
    "a 09:00-10:00 Vic",
    "b 10:00-11:00 Wyn",
    "c 11:00-12:00 Yan",
    "coding 12:00-13:00 Bo",
    "design 13:00-14:00 Zed",
  ])
  expect kims_people(request) == ["a0", "b0", "c0", "Di", "Cy"]
}

test "the best stand-in is found behind thirty whom new days can't spare" {
  needed = List.filled_by(30, at => interviewer("i{at}", "coding s{at}", 9, ["Mon"]))
  team = [interviewer("Cy", "coding values", 3, ["Mon"]), interviewer("Di", "coding", 2, ["Mon"])]
  var request = samples.request(
    needed + team,
    List.filled_by(30, at => candidate("c{at}", "s{at}", ["11 14:00-15:00"]))
      + [candidate("Jo", "values", ["11 14:00-16:00"]), candidate("Kim", "coding", ["11"])],
  )

  request.bookings["Kim"] = day_on(11, ["coding 14:00-15:00 Zed"])
  expect kims_people(request) == ["Cy"]
}
