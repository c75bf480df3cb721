// A slow and obvious scheduler, which tries every combination of days.
import time
import ./bookings { Booking, Bookings, Session }
import ./legacy { Baseline }
import ./requests { Candidate, Interviewer, Request }
import ./times { Period, Span }

// Returns who should be booked: those that the old scheduler books or who keep their times with
// stand-ins, and then in order of arrival each who can join them, taking any with stand-ins first.
pub fn who_is_booked(baseline: Baseline) -> Set<Text> {
  confirmed = baseline.request.bookings.values().filter(booking => booking.confirmed)
  var booked = Set.of(baseline.first_come.keys()), choices = List<List<Booking>>()
  given = days_with_stand_ins(baseline)
  booked.extend(who_keeps_their_times(baseline, given))
  for candidate in baseline.request.candidates {
    if booked.has(candidate.name) and baseline.first_come.get(candidate.name)?.confirmed != true {
      choices.push(allowed_days(baseline, candidate))
    }
  }

  for candidate in baseline.request.candidates.sorted_by(each => not given.has(each.name)) {
    if booked.has(candidate.name) { continue }
    more = choices + [allowed_days(baseline, candidate)]
    if can_combine(baseline.request, confirmed, more) {
      booked.add(candidate.name)
      choices = more
    }
  }

  booked
}

// Of those who are given stand-ins, returns each in turn who can have their times while the
// bookings that still work stay as they are, and everyone else that the old scheduler books has
// some day.
pub fn who_keeps_their_times(baseline: Baseline, given: Bookings) -> List<Text> {
  kept = kept_bookings(baseline)
  var keeping = List<Text>()
  for name, _ in given {
    keeping.push(name)
    choices = baseline.request.candidates.filter_map(each => {
      if keeping.has(each.name) { return days_at_requested_times(baseline, each) }
      if kept.has(each.name) or not baseline.first_come.has(each.name) { return none }
      allowed_days(baseline, each)
    })

    if not can_combine(baseline.request, kept.values(), choices) { _ = keeping.pop() }
  }

  keeping
}

fn can_combine(request: Request, chosen: [Booking], choices: [List<Booking>]) -> Bool {
  left =
    choices.map(days => days.filter(day => fits(request, chosen, day))).sorted_by(days => days.size)
  fewest = left.first() else return true
  fewest.any(day => can_combine(request, chosen + [day], left[1..]))
}

fn fits(request: Request, chosen: [Booking], day: Booking) -> Bool {
  request.interviewers.all(interviewer => {
    mine = day.sessions.first_where(each => each.panel.has(interviewer.name)) else return true
    var load = 1
    for other in chosen {
      theirs = other.sessions.first_where(each => each.panel.has(interviewer.name)) else continue
      is_same_time = max(mine.time.start, theirs.time.start) < min(mine.time.end, theirs.time.end)
      if other.date == day.date and is_same_time { return false }
      if other.date.iso_week() == day.date.iso_week() { load += 1 }
    }

    load <= interviewer.weekly_limit
  })
}

// The rules allow any new day, and the times of the request's booking, whenever they start.
fn allowed_days(baseline: Baseline, candidate: Candidate) -> List<Booking> {
  days = new_days(baseline, candidate)
  days + days_at_requested_times(baseline, candidate).filter(day => not days.has(day))
}

fn new_days(baseline: Baseline, candidate: Candidate) -> List<Booking> {
  var days = List<Booking>()
  for period in candidate.available {
    for start in period.time.start..period.time.end {
      if start % baseline.request.start_every_minutes != 0 { continue }
      days.append(days_from(baseline, candidate, period, start))
    }
  }

  days
}

// Lists every order and every choice of panels for a day with this start, inside a period.
fn days_from(
  baseline: Baseline,
  candidate: Candidate,
  period: Period,
  start: Int,
) -> List<Booking> {
  var days = List<Booking>()
  for order in orders(baseline.request, candidate.needs) {
    lengths = order.map(skill => Int(baseline.request.interviews[skill].minutes))
    spans = times_from(baseline.request, start, lengths) else continue
    if spans.any(span => span.end > period.time.end) { continue }
    var begun: List<Booking> = [Booking { confirmed: false, date: period.date, sessions: [] }]
    for at, skill in order {
      begun = begun.flat_map(day => with_session(baseline, day, skill, spans[at]))
    }

    days.append(begun)
  }

  days
}

// Lists the orders in which lower stages come first.
pub fn orders(request: Request, needs: [Text]) -> List<List<Text>> {
  if needs.is_empty() { return [[]] }
  var all = List<List<Text>>()
  for skill in needs {
    if needs.any(other => request.interviews[other].stage < request.interviews[skill].stage) {
      continue
    }

    all.append(orders(request, needs.filter(each => each != skill)).map(rest => [skill] + rest))
  }

  all
}

// Lists each way to staff one more interview in a day.
fn with_session(baseline: Baseline, day: Booking, skill: Text, span: Span) -> List<Booking> {
  able = baseline.request.interviewers.filter(each => {
    each.skills.has(skill)
      and not day.sessions.any(session => session.panel.has(each.name))
      and baseline.free[each.name].any(
        free => free.date == day.date
          and free.time.start <= span.start
          and span.end <= free.time.end
      )
  })

  subsets(able.map(each => Text(each.name)), baseline.request.interviews[skill].panel_size)
    .map(panel => Booking {
      ..day,
      sessions: day.sessions + [Session { skill, time: span, panel }],
    })
}

// Returns the times that a start gives to interviews of these lengths, unless it can't be used.
pub fn times_from(request: Request, start: Int, lengths: [Int]) -> List<Span>? {
  with_breaks = try laid_out(request, start, lengths, lunch_after: none)
  lunch = request.lunch else return with_breaks
  if start > lunch.within.start or with_breaks.all(each => each.end < lunch.within.end) {
    return with_breaks
  }

  first = with_breaks.count(each => each.end < lunch.within.start)
  if with_breaks[first].end + lunch.minutes > lunch.within.end { return none }
  laid_out(request, start, lengths, lunch_after: first)
}

fn laid_out(request: Request, start: Int, lengths: [Int], lunch_after: Int?) -> List<Span>? {
  var spans = List<Span>(), now = start, rested_before = 0
  for at, minutes in lengths {
    if request.lunch is some(lunch) and lunch_after == at - 1 {
      now += lunch.minutes
      rested_before = at
    } else if request.breaks is some(breaks)
        and at > 0
        and lengths[rested_before..at + 1].sum() > breaks.after_minutes {
      now += breaks.minutes
      rested_before = at
    }

    if now + minutes > times.minutes_per_day { return none }
    spans.push(Span { start: now, end: now + minutes })
    now += minutes
  }

  spans
}

fn subsets(names: [Text], size: Int) -> List<List<Text>> {
  if size == 0 { return [[]] }
  first = names.first() else return []
  subsets(names[1..], size - 1).map(rest => [first] + rest) + subsets(names[1..], size)
}

// Returns the request's bookings that still work: the confirmed ones, and then in order of arrival
// each that's a possible day and fits beside those before it.
pub fn kept_bookings(baseline: Baseline) -> Bookings {
  var kept = copy baseline.request.bookings
  kept.retain((_, day) => day.confirmed)
  for candidate in baseline.request.candidates {
    requested = baseline.request.bookings.get(candidate.name) else continue
    if could_work(baseline, candidate) and fits(baseline.request, kept.values(), requested) {
      kept[candidate.name] = requested
    }
  }

  kept
}

// Says whether the request's booking for a candidate is a possible day, limits and others aside.
pub fn could_work(baseline: Baseline, candidate: Candidate) -> Bool {
  requested = baseline.request.bookings.get(candidate.name) else return false
  days_at_requested_times(baseline, candidate).any(day => panels(day) == panels(requested))
}

// Lists each way to staff the times that the request has for a candidate, whenever they start.
fn days_at_requested_times(baseline: Baseline, candidate: Candidate) -> List<Booking> {
  requested = baseline.request.bookings.get(candidate.name) else return []
  start = requested.sessions.first()?.time.start else return []
  candidate.available
    .filter(period => period.date == requested.date and period.time.start <= start)
    .flat_map(period => days_from(baseline, candidate, period, start))
    .filter(day => timetable(day) == timetable(requested))
}

pub fn timetable(day: Booking) -> List<(Text, Span)> {
  day.sessions.map(each => (each.skill, each.time))
}

fn panels(day: Booking) -> List<List<Text>> { day.sessions.map(each => each.panel.sorted()) }

// Returns each day that should get stand-ins, with them, in order of arrival.
pub fn days_with_stand_ins(baseline: Baseline) -> Bookings {
  kept = kept_bookings(baseline)
  var given: Bookings = Map()
  for candidate in baseline.request.candidates {
    if kept.has(candidate.name) { continue }
    if with_stand_ins(baseline, kept.values() + given.values(), candidate) is some(day) {
      given[candidate.name] = day
    }
  }

  given
}

// Returns a candidate's booking with the best stand-ins that these other days leave, if that's
// enough to make it work.
pub fn with_stand_ins(baseline: Baseline, others: [Booking], candidate: Candidate) -> Booking? {
  if not could_have_stand_ins(baseline, candidate) { return none }
  requested = baseline.request.bookings[candidate.name]
  var ways: List<Booking> = [requested]
  for at, session in requested.sessions {
    var able = able_to_take(baseline, others, requested.date, session)
    week = others.filter(day => day.date.iso_week() == requested.date.iso_week())
    able.sort_by(each => week.count(day => names(day).has(each.name)) - each.weekly_limit)
    for seat, holder in session.panel {
      if able.any(each => each.name == holder) { continue }
      ways = ways.flat_map(way => able.map(each => with_name(way, at, seat, each.name)))
    }
  }

  ways.first_where(way => not names_anyone_twice(way))
}

// Says whether a candidate's booking would work with the right people in its seats, limits and
// other days aside.
pub fn could_have_stand_ins(baseline: Baseline, candidate: Candidate) -> Bool {
  requested = baseline.request.bookings.get(candidate.name) else return false
  possible = days_at_requested_times(baseline, candidate).first() else return false
  panels(possible).map(each => each.size) == panels(requested).map(each => each.size)
    and not names_anyone_twice(requested)
}

pub fn has_offered_times(request: Request, name: Str, day: Booking) -> Bool {
  request.bookings.get(name) is some(offered)
    and (offered.date, timetable(offered)) == (day.date, timetable(day))
}

// Lists each way to seat a candidate's booking for which the new and rebooked days can make way,
// with everyone still booked. Nobody changes seats who could take their own.
pub fn ways_to_keep_times(
  baseline: Baseline,
  booked: Bookings,
  candidate: Candidate,
) -> List<Booking> {
  if not could_have_stand_ins(baseline, candidate) { return [] }
  var fixed = List<Booking>(), movable = List<List<Booking>>()
  for other in baseline.request.candidates {
    day = booked.get(other.name) else continue
    if other.name == candidate.name { continue }
    if has_offered_times(baseline.request, other.name, day) {
      fixed.push(day)
    } else {
      movable.push(allowed_days(baseline, other))
    }
  }

  requested = baseline.request.bookings[candidate.name]
  able = requested.sessions.map(session => {
    able_to_take(baseline, fixed, requested.date, session).map(each => Text(each.name))
  })

  var ways: List<Booking> = [requested], staying = List<Text>()
  for at, session in requested.sessions {
    staying.append(session.panel.filter(holder => able[at].has(holder)))
  }

  for at, session in requested.sessions {
    for seat, holder in session.panel {
      choices = able[at].filter(name => name == holder or not staying.has(name))
      ways = ways.flat_map(way => choices.map(name => with_name(way, at, seat, name)))
    }
  }

  ways.filter(way => {
    not names_anyone_twice(way) and can_combine(baseline.request, fixed + [way], movable)
  })
}

// Lists the days that count against a stand-in's time and room: the confirmed ones, those that
// still worked, and the earlier ones with stand-ins. Each is as it ends up, unless it has lost its
// times.
pub fn days_that_count(baseline: Baseline, booked: Bookings, name: Text) -> List<Booking> {
  var days = kept_bookings(baseline)
  given = days_with_stand_ins(baseline)
  var is_earlier = true
  for each in baseline.request.candidates {
    is_earlier = is_earlier and each.name != name
    if not days.has(each.name) and not (is_earlier and could_have_stand_ins(baseline, each)) {
      continue
    }

    if given.get(each.name) is some(day) { days[each.name] = day }
    if booked.get(each.name) is some(day) and has_offered_times(baseline.request, each.name, day) {
      days[each.name] = day
    }
  }

  days.values()
}

// The best way to seat a booking has the lowest rank. It replaces the fewest people, and then each
// seat in turn prefers its holder, someone whom the days that count leave free, the most room and
// the first listed.
pub fn rank(
  baseline: Baseline,
  counted: [Booking],
  requested: Booking,
  way: Booking,
) -> (Int, List<List<Int>>) {
  week = counted.filter(day => day.date.iso_week() == way.date.iso_week())
  var seats = List<List<Int>>()
  for at, session in way.sessions {
    able = able_to_take(baseline, counted, way.date, session)
    for seat, name in session.panel {
      listed =
        baseline.request.interviewers.find_where(each => each.name == name) else panic("listed")
      room =
        baseline.request.interviewers[listed].weekly_limit - week.count(day => names(day).has(name))
      is_free = able.any(each => each.name == name)
      is_holder = requested.sessions[at].panel[seat] == name
      seats.push(if is_holder { [] } else { [Int(not is_free), -room, listed] })
    }
  }

  (seats.count(seat => not seat.is_empty()), seats)
}

// Lists who is qualified for an interview, and has the time and the room beside these other days.
fn able_to_take(
  baseline: Baseline,
  others: [Booking],
  date: times.Date,
  session: Session,
) -> List<Interviewer> {
  baseline.request.interviewers.filter(each => {
    alone = Booking {
      confirmed: false,
      date,
      sessions: [Session { ..session, panel: [each.name] }],
    }

    each.skills.has(session.skill)
      and baseline.free[each.name].any(free => free.date == date and free.time.covers(session.time))
      and fits(baseline.request, others, alone)
  })
}

fn with_name(take day: Booking, at: Int, seat: Int, name: Str) -> Booking {
  day.sessions[at].panel[seat] = name
  day
}

fn names(day: Booking) -> List<Text> { day.sessions.flat_map(each => each.panel) }

fn names_anyone_twice(day: Booking) -> Bool { Set.of(names(day)).size < names(day).size }

// Returns what the old scheduler should book. After those that it keeps, each candidate gets the
// earliest start at which the first idle interviewers can see them by stage, and then as listed.
pub fn first_come(baseline: Baseline) -> Bookings {
  var booked = kept_bookings(baseline)
  for candidate in baseline.request.candidates {
    if booked.has(candidate.name) { continue }
    days = new_days(baseline, candidate)
    if days.first_where(day => is_first_choice(baseline, booked.values(), candidate, day))
        is some(day) {
      booked[candidate.name] = day
    }
  }

  booked
}

fn is_first_choice(
  baseline: Baseline,
  chosen: [Booking],
  candidate: Candidate,
  day: Booking,
) -> Bool {
  needs = candidate.needs.sorted_by(skill => baseline.request.interviews[skill].stage)
  var so_far = Booking { ..day, sessions: [] }
  for at, session in day.sessions {
    choices = with_session(baseline, so_far, needs[at], session.time)
    so_far.sessions.push(session)
    if choices.first_where(each => fits(baseline.request, chosen, each)) != so_far { return false }
  }

  true
}

// Says whether a candidate's interviews can be staffed by stage, and then as listed, at an allowed
// start and beside these other days.
pub fn has_day_in_old_order(baseline: Baseline, others: [Booking], candidate: Candidate) -> Bool {
  request = baseline.request
  needs = candidate.needs.sorted_by(skill => request.interviews[skill].stage)
  lengths = needs.map(skill => Int(request.interviews[skill].minutes))
  for period in candidate.available {
    for start in period.time.start..period.time.end {
      spans = times_from(request, start, lengths) else continue
      sessions =
        List.filled_by(needs.size, at => Session { skill: needs[at], time: spans[at], panel: [] })

      is_allowed = start % request.start_every_minutes == 0
        or (request.bookings.get(candidate.name) is some(requested)
          and requested.date == period.date
          and timetable(requested) == timetable(Booking { ..requested, sessions }))
      if is_allowed
          and spans.all(span => span.end <= period.time.end)
          and can_staff(baseline, others, period.date, sessions) {
        return true
      }
    }
  }

  false
}

// By Hall's theorem, that's when every group of the interviews has as many people as seats.
fn can_staff(baseline: Baseline, others: [Booking], date: times.Date, sessions: [Session]) -> Bool {
  var groups: List<(Set<Text>, Int)> = [(Set(), 0)]
  for session in sessions {
    able = Set.of(able_to_take(baseline, others, date, session).map(each => Text(each.name)))
    size = baseline.request.interviews[session.skill].panel_size
    groups.append(groups.map(((people, seats)) => (people.union(able), seats + size)))
    if groups.any(((people, seats)) => people.size < seats) { return false }
  }

  true
}

// Counts someone's interviews in the week of a date.
pub fn load(booked: Bookings, name: Str, date: time.Date) -> Int {
  days = booked.values().filter(day => day.date.iso_week() == date.iso_week())
  days.flat_map(day => day.sessions).flat_map(each => each.panel).count(member => member == name)
}
