import ./model

test "it books just the candidates that trying everything does" {
  set_time_limit(120s)
  var gained = 0
  for seed in 0..3000 {
    request = model.small_request(seed)
    baseline = legacy.baseline(request)
    booked = plan(request, effort: 2).bookings
    expect (seed, Set.of(booked.keys())) == (seed, model.who_is_booked(baseline))
    gained += booked.size - baseline.first_come.size
  }

  expect gained > 400  // Otherwise these requests would be too easy to test the search.
}
