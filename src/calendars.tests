const week: [u8] = embed "../examples/week.json"
const finished_day: [u8] = embed "../examples/finished_day.json"

// Checks the example's free periods, with these for Ada's Tuesday. She works from 09:00 to 17:00,
// and is busy from 10:00 to 12:00.
fn check_tuesday(spans: Str) {
  request = requests.read(week)
  var free = legacy.baseline(request).free
  free["Ada"].retain(period => period.date.day != 12)
  for span in spans.words() {
    free["Ada"].push(Period.read("2027-01-12 {span}") else panic("that's a period"))
  }

  check(request, free)
}

test "the right periods pass, in any order" {
  expect check_tuesday(each("09:00-10:00 12:00-17:00", "12:00-17:00 09:00-10:00")) succeeds
}

test "periods that are a minute out, missing, made up or cut in two are refused" {
  spans = each(
    "08:59-10:00 12:00-17:00",
    "09:01-10:00 12:00-17:00",
    "09:00-10:01 12:00-17:00",
    "09:00-10:00 12:00-16:59",
    "09:00-17:00",
    "09:00-10:00",
    "",
    "09:00-10:00 10:30-11:00 12:00-17:00",
    "09:00-10:00 12:00-14:00 14:00-17:00",
  )

  expect check_tuesday(spans) fails WrongFreePeriods { interviewer: "Ada" }
}

test "free periods that leave out an interviewer, or the date of a finished day, are refused" {
  request = requests.read(finished_day)
  var free = legacy.baseline(request).free
  expect check(request, free) succeeds

  free["Di"].retain(period => period.date.day != 11)
  expect check(request, free) fails WrongFreePeriods { interviewer: "Di" }

  _ = free.swap_remove("Cy")
  expect check(request, free) fails WrongFreePeriods { interviewer: "Cy" }
}
