// Which breaks and lunch an unconfirmed day has to have. The spans are its interviews' times.
part of guarantees

pub spec fn pauses_are_right(request: Request, booked: Bookings) -> Bool {
  every _, day in booked {
    day.confirmed
      or has_just_its_pauses(request.breaks, request.lunch, day.sessions.map(each => each.time))
  }
}

pub spec fn has_just_its_pauses(breaks: Breaks?, lunch: Lunch?, spans: [Span]) -> Bool {
  if spans.size == 0 { return false }
  if lunch is some(meal)
      and spans[0].start <= meal.within.start
      and end_with_breaks_alone(breaks, spans, spans.size - 1) >= meal.within.end {
    any at in 1..spans.size {
      has_lunch_before(meal, spans, at)
        and has_just_its_breaks(breaks, spans, spans.size, except: at)
    }
  } else {
    has_just_its_breaks(breaks, spans, spans.size, except: 0)
  }
}

// Lunch directly follows the first interview that ends once its hours have opened.
pub spec fn has_lunch_before(lunch: Lunch, spans: [Span], at: Int) -> Bool {
  1 <= at < spans.size
    and spans[at - 1].end >= lunch.within.start
    and (every earlier in 0..at - 1 { spans[earlier].end < lunch.within.start })
    and spans[at].start == spans[at - 1].end + lunch.minutes
    and spans[at].start <= lunch.within.end
}

// Before each of the first `count` interviews but one, there's a break if it's due, or else no gap.
pub spec fn has_just_its_breaks(breaks: Breaks?, spans: [Span], count: Int, except: Int) -> Bool {
  every at in 1..spans.size {
    if at < count and at != except {
      spans[at].start - spans[at - 1].end
        == break_due(breaks, since_last_pause(spans, at - 1), spans[at])
    }
  }
}

// Returns the minutes of break that an interview needs, after so many minutes of others.
spec fn break_due(breaks: Breaks?, unbroken: Int, next: Span) -> Int {
  if breaks is some(rule) and unbroken + next.end - next.start > rule.after_minutes {
    rule.minutes
  } else {
    0
  }
}

// These three are as of the end of the interview at `at`.
pub spec fn since_last_pause(spans: [Span], at: Int) -> Int {
  span = spans.get(at) else return 0
  follows_on = at > 0 and spans[at - 1].end == span.start
  span.end - span.start + if follows_on { since_last_pause(spans, at - 1) } else { 0 }
}

pub spec fn unbroken_with_breaks_alone(breaks: Breaks?, spans: [Span], at: Int) -> Int {
  span = spans.get(at) else return 0
  before = unbroken_with_breaks_alone(breaks, spans, at - 1)
  span.end - span.start + if break_due(breaks, before, span) == 0 { before } else { 0 }
}

pub spec fn end_with_breaks_alone(breaks: Breaks?, spans: [Span], at: Int) -> Int {
  span = spans.get(at) else return 0
  if at == 0 { return span.end }
  pause = break_due(breaks, unbroken_with_breaks_alone(breaks, spans, at - 1), span)
  end_with_breaks_alone(breaks, spans, at - 1) + pause + span.end - span.start
}

// The harm, from a candidate's side: no run of interviews goes on for more than `after_minutes`.
pub proof fn nobody_goes_too_long_without_a_pause(
  breaks: Breaks,
  lunch: Lunch?,
  spans: [Span],
  first: Int,
  last: Int,
) {
  require has_just_its_pauses(breaks, lunch, spans), 0 <= first < last < spans.size
  require every at in first..last { spans[at].end == spans[at + 1].start }
  claim spans[last].end - spans[first].start <= breaks.after_minutes

  a_run_is_counted(spans, first, last)
}

proof fn a_run_is_counted(spans: [Span], first: Int, last: Int) {
  require 0 <= first <= last < spans.size
  require every at in first..last { spans[at].end == spans[at + 1].start }
  claim spans[last].end - spans[first].start <= since_last_pause(spans, last)

  if last > 0 { a_run_is_counted(spans, min(first, last - 1), last - 1) }
}

// And whoever is there for all of lunch's hours has time to eat in them.
pub proof fn nobody_misses_lunch(breaks: Breaks?, lunch: Lunch, spans: [Span]) {
  require has_just_its_pauses(breaks, lunch, spans)
  require spans[0].start <= lunch.within.start, lunch.within.end <= spans[spans.size - 1].end
  claim any at in 1..spans.size {
    lunch.within.start <= spans[at - 1].end
      and spans[at - 1].end + lunch.minutes <= spans[at].start <= lunch.within.end
  }

  if has_just_its_breaks(breaks, spans, spans.size, except: 0) {
    breaks_alone_fix_the_times(breaks, spans, spans.size - 1)
  }
}

proof fn breaks_alone_fix_the_times(breaks: Breaks?, spans: [Span], at: Int) {
  require has_just_its_breaks(breaks, spans, spans.size, except: 0), 0 <= at < spans.size
  claim end_with_breaks_alone(breaks, spans, at) == spans[at].end
  claim unbroken_with_breaks_alone(breaks, spans, at) == since_last_pause(spans, at)

  if at > 0 { breaks_alone_fix_the_times(breaks, spans, at - 1) }
}
