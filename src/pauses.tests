import random
import ./drawn
import ./model
import ./samples

fn is_right(day: Str) -> Bool {
  usual = Pauses { breaks: Breaks { after_minutes: 120, minutes: 15 }, lunch: samples.lunch() }
  usual.are_right_for(day.words().map(word => samples.span(word)))
}

test "a break comes just before the interview that would go past after_minutes" {
  expect is_right("08:00-09:00 09:00-10:00 10:15-11:15")
  expect is_right("08:00-09:00 09:15-10:16")
  expect not is_right("08:00-09:00 09:00-10:01")
  expect not is_right("08:00-09:00 09:15-10:15")
  expect not is_right("08:00-09:00 09:00-10:00 10:16-11:16")
}

test "an interview that's longer than that isn't split" {
  expect is_right("08:00-11:00")
  expect is_right("07:00-07:30 07:45-10:45 11:00-11:01")
}

test "a day has lunch just if it would cover all of lunch's hours, with its breaks alone" {
  expect is_right("12:00-12:45 13:30-14:15") and not is_right("12:00-12:45 12:45-13:30")
  expect is_right("12:01-12:45 12:45-13:30") and not is_right("12:01-12:45 13:30-14:15")
  expect is_right("12:00-12:45 12:45-13:29") and not is_right("12:00-12:45 13:30-14:14")
  expect is_right("10:15-12:15 13:00-14:00") and not is_right("10:15-12:15 12:30-13:30")
}

test "lunch follows the first interview that ends in its hours, and starts the count again" {
  expect is_right("11:00-12:00 12:45-13:15 13:15-14:45")
  expect not is_right("11:00-12:00 12:00-12:30 13:15-14:45")
}

test "a day whose lunch would end too late can't be used, with lunch or without" {
  expect not is_right(each("11:46-12:46 13:31-14:31", "11:46-12:46 12:46-13:46", "12:00-13:30"))
}

test "of all the ways to pause in a day, just the model's is right" {
  var lunches = 0
  for seed in 0..3000 {
    var rng = random.new(seed), request = samples.request([], [])
    drawn.draw_pauses(edit request, edit rng)
    lengths = List.filled_by(rng.between(1, 5), _ => 5 * rng.between(1, 12))
    start = 5 * rng.between(100, 125)
    expected = model.times_from(request, start, lengths)
    gaps = [0, request.breaks?.minutes else 1, request.lunch?.minutes else -1]

    var days: List<List<Span>> = [[Span { start, end: start + lengths[0] }]]
    for minutes in lengths[1..] {
      days = days.flat_map(day => gaps.map(gap => {
        next_start = day[day.size - 1].end + gap
        day + [Span { start: next_start, end: next_start + minutes }]
      }))
    }

    days.retain(day => request.pauses().are_right_for(day))
    expect (seed, days.first(), days.last()) == (seed, expected, expected)
    lunches += days.count(day => request.pauses().pace_of(day)?.lunch == :taken)
  }

  expect lunches > 200
}
