import ./planner

const week: [u8] = embed "../examples/week.json"

fn example_board() -> Board {
  Board.new(planner.first_come_schedule(requests.read(week)), steps: 1_000_000)
}

fn Board.visit_of(self, name: Str) -> VisitId {
  VisitId.at(@visits, @visits.find_where(each => each.name == name) else panic("no such visit"))
}

fn Board.monday_price(self, interviewer: Str, candidate: Str, span: Str) -> Int? {
  when = When { day: DayId.at(@days, 0), time: Span.read(span) else panic("that's a span") }
  @price(@staff_ids[interviewer], @visit_of(candidate), when)
}

test "a confirmed booking isn't on the board, but takes up time and room" {
  board = example_board()
  expect board.visits.map(each => each.name) == ["Kim", "Lee", "Max", "Noor"]
  expect board.monday_price("Di", "Max", "10:00-10:45") is none
  expect board.monday_price("Di", "Max", "10:15-11:00") == 0
  expect board.monday_price("Cy", "Max", "13:00-13:45") is none
}

test "a duty in the way has a price, unless it's pinned" {
  var board = example_board()
  expect board.monday_price("Ada", "Max", "13:30-14:30") == 1
  expect board.monday_price("Ada", "Max", "14:00-15:00") == 0
  expect board.monday_price("Ada", "Kim", "14:00-15:00") == 1

  coding = board.visits[board.visit_of("Kim")].slots[0]
  board.unseat(coding, board.staff_ids["Ada"])
  board.seat(coding, board.staff_ids["Ada"])
  expect board.monday_price("Ada", "Max", "13:30-14:30") is none

  board.commit()
  expect board.monday_price("Ada", "Max", "13:30-14:30") == 1
}

test "clearing a day can be undone" {
  var board = example_board()
  kim = board.visit_of("Kim")
  mark = board.mark()
  board.clear(kim)
  expect board.booking(kim) is none and board.monday_price("Ada", "Max", "13:00-14:00") == 0

  board.undo_to(mark)
  expect board.booking(kim) == requests.read(week).bookings["Kim"]
  expect board.monday_price("Ada", "Max", "13:00-14:00") == 1
}

test "a held day is pinned until that's undone or committed" {
  var board = example_board()
  kim = board.visit_of("Kim")
  mark = board.mark()
  if each(false, true) {
    board.hold(Held { whole_days: [kim] })
    expect board.monday_price("Ada", "Max", "13:00-14:00") is none
  } else {
    board.hold(Held { whole_days: [], just_times: [kim] })
    expect board.monday_price("Ada", "Max", "13:00-14:00") == 1
  }

  expect board.visits[kim].is_pinned
  if each(false, true) { board.undo_to(mark) } else { board.commit() }
  expect not board.visits[kim].is_pinned and board.monday_price("Ada", "Max", "13:00-14:00") == 1
}
