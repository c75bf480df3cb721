import ./pauses { Breaks }
import ./requests { Interviewer }
import ./samples { candidate, interviewer, request }

// Eight candidates need the first skill, and then a ninth needs design.
fn is_ninth_ruled_out(first_skill: Str, interviewers: List<Interviewer>) -> Bool {
  crowd = List.filled_by(8, number => candidate("c{number}", first_skill, ["11"]))
  asked = request(interviewers, crowd + [candidate("Lee", "design", ["11"])])
  (board, latecomer) = samples.board_and_latecomer(asked)
  is_used_up(board, latecomer)
}

test "weekly limits use a skill up" {
  ada = interviewer("Ada", "design", 5, ["Mon"])
  expect is_ninth_ruled_out("design", [ada, interviewer("Bo", "design", 3, ["Mon"])])
}

test "the hours in a day use a skill up" {
  expect is_ninth_ruled_out("design", [interviewer("Ada", "design", 99, ["Mon 09:00-17:45"])])
}

test "a skill isn't used up while a colleague could take over other work" {
  ada = interviewer("Ada", "coding design", 8, ["Mon"])
  expect not is_ninth_ruled_out("coding", [
    ada,
    interviewer("Bo", "coding", 1, ["Mon 20:00-21:00"]),
  ])
  expect is_ninth_ruled_out("coding", [ada, interviewer("Bo", "coding", 1, ["Tue"])])
}

test "two interviews can't both count on the last place" {
  asked = request(
    [
      interviewer("Ada", "coding design", 1, ["Mon"]),
      interviewer("Bo", "coding design", 1, ["Mon"]),
    ],
    [candidate("Kim", "coding", ["11"]), candidate("Lee", "coding design", ["11"])],
  )

  (board, latecomer) = samples.board_and_latecomer(asked)
  expect is_used_up(board, latecomer)
}

test "a day can't make way by moving to a period that has no room for its break" {
  var asked = request(
    [interviewer("Ada", "design", 1, ["Mon"]), interviewer("Bo", "coding", 1, ["Mon"])],
    [
      candidate("Kim", "coding design", ["11", "18 09:00-11:00"]),
      candidate("Lee", "design", ["11"]),
    ],
  )

  asked.breaks = Breaks { after_minutes: 60, minutes: 15 }
  (board, latecomer) = samples.board_and_latecomer(asked)
  expect is_used_up(board, latecomer)
}
