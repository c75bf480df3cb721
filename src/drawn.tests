// Draws small requests for the tests. A seed always gives the same one.
import random
import ./bookings { Booking, Session }
import ./legacy
import ./pauses { Breaks, Lunch }
import ./planner
import ./requests { Interview, Interviewer, Request }
import ./samples
import ./times { Date, Entry, Span }

// The functions below say what each kind is like.
pub type Kind =
  | small
  | long_day
  | stale
  | shaped_stale
  | shaped
  | absences
  | contested
  | mostly_confirmed
  | finished_days

pub data Draw { kind: Kind, seed: Int }

pub fn Draw.request(self) -> Request {
  match @kind {
    :small => small_request(@seed)
    :long_day => long_day_request(@seed)
    :stale => stale_request(@seed)
    :shaped_stale => stale_request(@seed, is_shaped: true)
    :shaped => shaped_request(@seed)
    :absences => absences_request(@seed)
    :contested => contested_request(@seed)
    :mostly_confirmed => mostly_confirmed_request(@seed)
    :finished_days => finished_days_request(@seed)
  }
}

// Lists draws that take these kinds in turn, with seeds that count up from `from`.
pub fn draws(kinds: [Kind], count: Int, from: Int = 0) -> List<Draw> {
  List.filled_by(count, turn => {
    kind = kinds[turn % kinds.size]
    is_in_step = cycle_of(kind) is some(cycle) and kinds.size % cycle == 0
    Draw { kind, seed: from + if is_in_step { turn / kinds.size } else { turn } }
  })
}

// These kinds have a few varieties, which they go round as the seed counts up. If their turns came
// in step with that, they would always have the same one, so they then count rounds instead.
table cycle_of(kind: Kind) -> Int? {
  :shaped   => 2
  :absences => 3
  else      => none
}

expect draws([:small, :shaped], 4).map(draw => draw.seed) == [0, 0, 2, 1]

// Makes a crowded request, over a Monday, the Sunday of its week and the next Monday. Some of its
// candidates have bookings already.
pub fn small_request(seed: Int, is_shaped: Bool = false) -> Request {
  var rng = random.new(seed), request = samples.request([], [])
  skills: List<Text> = ["a", "b", "c"]
  request.start_every_minutes = [20, 30, 60][rng.below(3)]
  for skill in skills {
    minutes = (if is_shaped { [20, 30, 45] } else { [30, 45, 60] })[rng.below(3)]
    request.interviews[skill] = Interview { minutes, panel_size: 1 + Int(rng.chance(0.15)) }
  }

  for number in 0..rng.between(3, 5) {
    known = rng.sample(skills, rng.between(1, 3)).join(" ")
    hours = ["Mon {morning(edit rng)}", "Sun {morning(edit rng)}"]
    request.interviewers.push(samples.interviewer("i{number}", known, rng.below(5), [
      hours[0],
      hours[1],
    ]))
  }

  for number in 0..rng.between(3, 6) {
    needs = rng.sample(skills, rng.between(1, 3)).join(" ")
    periods = List.filled_by(2, _ => "{[11, 11, 11, 17, 18][rng.below(5)]} {morning(edit rng)}")
    request.candidates.push(samples.candidate("c{number}", needs, [periods[0], periods[1]]))
    request.candidates[number].available = times.merged(request.candidates[number].available)
  }

  if is_shaped { draw_shape(edit request, edit rng) }
  request.bookings = legacy.baseline(request).first_come
  request.bookings.retain((_, _) => rng.chance(0.4))
  for _, edit booking in request.bookings { booking.confirmed = rng.chance(0.4) }
  rng.shuffle(edit request.candidates)
  request
}

// Makes a request for one long, shaped day. Each interview has its own interviewer, who may have a
// meeting.
pub fn long_day_request(seed: Int) -> Request {
  var rng = random.new(seed)
  skills = List.filled_by(rng.between(3, 5), at => "s{at}")
  var request = samples.request(
    skills.map(skill => samples.interviewer(skill, skill, 1, ["Mon"])),
    [samples.candidate("Kim", skills.join(" "), ["11"])],
  )

  request.start_every_minutes = [7, 15, 30][rng.below(3)]
  for _, edit interview in request.interviews { interview.minutes = 5 * rng.between(2, 10) }
  draw_shape(edit request, edit rng)

  start = 5 * rng.between(90, 120)
  minutes = request.interviews.values().sum(each => Int(each.minutes)) + 5 * rng.below(16)
  request.candidates[0].available[0].time = Span { start, end: start + minutes }
  for edit interviewer in request.interviewers {
    if rng.chance(0.5) { continue }
    from = start + rng.below(minutes)
    meeting = Span { start: from, end: from + rng.between(1, 90) }
    interviewer.busy = samples.entries(["Mon {meeting}"])
  }

  request
}

// Draws the settings that shape a day.
pub fn draw_shape(edit request: Request, edit rng: random.Rng) {
  has_stages = rng.chance(0.6)
  for _, edit interview in request.interviews {
    interview.stage = if has_stages { rng.below(3) } else { 1 }
  }

  draw_pauses(edit request, edit rng)
}

// Lunch is in the middle of the morning, since that's when the small requests have their days.
pub fn draw_pauses(edit request: Request, edit rng: random.Rng) {
  if rng.chance(0.7) {
    request.breaks = Breaks {
      after_minutes: 5 * rng.between(4, 18),
      minutes: 5 * rng.between(1, 3),
    }
  }

  if rng.chance(0.7) {
    minutes = 5 * rng.between(4, 6)
    start = 5 * rng.between(112, 122)
    within = Span { start, end: start + minutes + 5 * rng.below(7) }
    request.lunch = Lunch { minutes, within }
  }
}

fn morning(edit rng: random.Rng) -> Text {
  start = ["09:00", "09:00", "09:10", "09:30", "10:00"][rng.below(5)]
  "{start}-{["10:30", "11:00", "11:30"][rng.below(3)]}"
}

// Bookings that have gone stale

// Most of these stop a booking from working, but any may leave it as good as it was.
type Mishap =
  | shifted
  | other_date
  | other_interviewer
  | unknown_interviewer
  | extra_interviewer
  | other_skill
  | session_missing
  | session_short
  | break_added
  | day_of_another
  | meeting_added
  | limit_lowered
  | availability_lost

// Draws a request whose unconfirmed bookings have been edited by hand, or overtaken by events.
pub fn stale_request(seed: Int, is_shaped: Bool = false) -> Request {
  var asked = small_request(seed, is_shaped), rng = random.stream(seed, 1)
  asked.bookings = planner.plan(asked, effort: 2).bookings
  for name in asked.bookings.keys() {
    if asked.bookings[name].confirmed or rng.chance(0.2) { continue }
    mishap = if rng.chance(0.3) { Mishap.shifted } else { Mishap.all[rng.below(Mishap.all.size)] }
    apply(edit asked, name, mishap, edit rng)
  }

  rng.shuffle(edit asked.candidates)

  // A change to this setting leaves most of the bookings at odd starts.
  if rng.chance(0.3) { asked.start_every_minutes = [50, 120][rng.below(2)] }
  if is_shaped and rng.chance(0.4) { draw_shape(edit asked, edit rng) }
  asked
}

// Draws a request with settings that shape its days. Every other one has had mishaps.
pub fn shaped_request(seed: Int) -> Request {
  if seed % 2 == 0 {
    small_request(seed, is_shaped: true)
  } else {
    stale_request(seed, is_shaped: true)
  }
}

// Draws a request in which interviewers have dropped out of the days that they were offered for.
// It has more interviewers than the others, so that there are stand-ins to choose from.
pub fn absences_request(seed: Int) -> Request {
  var asked = small_request(seed, is_shaped: seed % 3 == 0), rng = random.stream(seed, 3)
  for number in 0..rng.between(1, 2) {
    twin = asked.interviewers[rng.below(asked.interviewers.size)]
    skills = rng.sample(asked.interviews.keys(), rng.between(1, 3))
    asked.interviewers.push(Interviewer { ..twin, name: "spare{number}", skills })
  }

  asked.bookings = planner.plan(asked, effort: 2).bookings
  asked.bookings.retain((_, day) => day.confirmed or rng.chance(0.7))
  absences: List<Mishap> = [
    :unknown_interviewer,
    :other_interviewer,
    :meeting_added,
    :limit_lowered,
  ]
  for name in asked.bookings.keys() {
    if asked.bookings[name].confirmed or rng.chance(0.3) { continue }
    apply(edit asked, name, absences[rng.below(absences.size)], edit rng)
    if rng.chance(0.3) { asked.bookings[name].sessions[0].panel[0] = "Yan" }
  }

  rng.shuffle(edit asked.candidates)
  if rng.chance(0.3) { asked.start_every_minutes = [50, 120][rng.below(2)] }
  asked
}

// Draws a busy morning, on which new days want the people who could stand in on offered ones.
pub fn contested_request(seed: Int) -> Request {
  var asked = samples.request([], []), rng = random.stream(seed, 4)
  skills: List<Text> = ["a", "b", "c"]
  asked.start_every_minutes = 60
  for skill in skills {
    asked.interviews[skill] = Interview { minutes: 60, panel_size: 1 + Int(rng.chance(0.25)) }
  }

  for number in 0..rng.between(4, 6) {
    known = rng.sample(skills, rng.between(1, 2)).join(" ")
    hours = ["Mon-Tue", "Mon-Tue", "Mon 10:00-12:00"][rng.below(3)]
    asked.interviewers.push(samples.interviewer("i{number}", known, rng.between(1, 5), [hours]))
  }

  for number in 0..rng.between(4, 7) {
    needs = rng.sample(skills, rng.between(1, 2))
    hour = rng.between(9, 11)
    var person = samples.candidate("c{number}", needs.join(" "), ["11", "12"])
    person.available[0].time = hours_from(hour, needs.size + rng.below(2))
    person.available[1].time = hours_from(9, needs.size)
    if rng.chance(0.5) { _ = person.available.pop() }
    if rng.chance(0.5) {
      sessions = List.filled_by(needs.size, at => {
        offered_session(asked, needs[at], hours_from(hour + at, 1), edit rng)
      })

      asked.bookings[person.name] = Booking {
        confirmed: false,
        date: person.available[0].date,
        sessions,
      }
    }

    asked.candidates.push(person)
  }

  asked
}

fn hours_from(hour: Int, count: Int) -> Span { Span { start: 60 * hour, end: 60 * (hour + count) } }

// Each seat has someone qualified, or else someone who has left.
fn offered_session(asked: Request, skill: Text, time: Span, edit rng: random.Rng) -> Session {
  names = asked.interviewers.filter(each => each.skills.has(skill)).map(each => Text(each.name))
  panel =
    rng.sample(names + ["{skill} former", "{skill} other"], asked.interviews[skill].panel_size)
  Session { skill, time, panel }
}

fn apply(edit asked: Request, name: Str, mishap: Mishap, edit rng: random.Rng) {
  var day = copy asked.bookings[name]
  edit last = day.sessions[day.sessions.size - 1]
  someone = asked.interviewers[rng.below(asked.interviewers.size)].name
  leader =
    asked.interviewers.find_where(each => each.name == last.panel[0]) else panic("they're listed")
  match mishap {
    :shifted => {
      minutes = [-5, 5, 10, 15][rng.below(4)]
      for edit session in day.sessions { shift(edit session, minutes) }
    }
    :other_date => day.date = day.date.with_day([11, 12, 17, 18, 25][rng.below(5)])
    :other_interviewer => last.panel[0] = someone
    :unknown_interviewer => last.panel[0] = "Zed"
    :extra_interviewer => last.panel.push(someone)
    :other_skill => last.skill = ["a", "b", "unknown"][rng.below(3)]
    :session_missing => _ = day.sessions.pop()
    :session_short => last.time = Span { ..last.time, end: last.time.end - 1 }
    :break_added => shift(edit last, 1)
    :day_of_another => {
      day = Booking { ..asked.bookings.values()[rng.below(asked.bookings.size)], confirmed: false }
    }
    :meeting_added => asked.interviewers[leader].busy.push(Entry {
      days: :dated(day.date, day.date),
      time: Span { ..last.time, start: last.time.end - 1 },
    })
    :limit_lowered => {
      // A limit below their confirmed interviews would have the request refused.
      sessions = asked.confirmed().values().flat_map(each => each.sessions)
      asked.interviewers[leader].weekly_limit =
        sessions.count(each => each.panel.has(last.panel[0])) + rng.below(2)
    }
    :availability_lost => for edit each in asked.candidates {
      if each.name == name { each.available.retain(period => period.date != day.date) }
    }
  }

  asked.bookings[name] = day
}

fn shift(edit session: Session, minutes: Int) {
  session.time = Span { start: session.time.start + minutes, end: session.time.end + minutes }
}

// Confirmed days

// Confirms most of a small request's days, and puts some of their interviews in the calendars too.
pub fn mostly_confirmed_request(seed: Int) -> Request {
  var asked = small_request(seed), rng = random.stream(seed, 2)
  asked.bookings = planner.plan(asked, effort: 2).bookings
  for _, edit day in asked.bookings {
    day.confirmed = rng.chance(0.8)
    for edit staff in asked.interviewers {
      session = day.sessions.first_where(each => each.panel.has(staff.name)) else continue
      if rng.chance(0.3) {
        staff.busy.push(Entry { days: :dated(day.date, day.date), time: session.time })
      }
    }
  }

  asked
}

// Confirms most of a small request's days. Some move to a week of their own, earlier or later, and
// then availability is taken out and calendars change, with no regard for who is booked.
pub fn finished_days_request(seed: Int) -> Request {
  var request = small_request(seed), rng = random.new(seed), weeks_away = 1
  request.bookings = planner.plan(request, effort: 2).bookings
  for _, edit booking in request.bookings {
    booking.confirmed = rng.chance(0.7)
    if rng.chance(0.5) { continue }
    weeks_away += rng.between(1, 30)
    days = 7 * weeks_away * [-1, 1][rng.below(2)] + rng.below(7)
    booking.date = samples.days_after(booking.date.monday(), days)
  }

  for edit candidate in request.candidates { candidate.available.retain(_ => rng.chance(0.5)) }

  days = request.bookings.values()
  for edit interviewer in request.interviewers {
    if rng.chance(0.5) {
      interviewer.hours = [Entry.read("Mon-Sun") else panic("that's an entry")]
    }

    for day in days {
      for session in day.sessions {
        if rng.chance(0.5) {
          interviewer.hours.push(entry_near(edit rng, day.date, session.time))
        }

        if rng.chance(0.2) {
          interviewer.busy.push(entry_near(edit rng, day.date, session.time))
        }
      }
    }
  }

  request
}

// Its times often just touch the span, or overlap it by a minute, and its days may just miss.
fn entry_near(edit rng: random.Rng, date: Date, span: Span) -> Entry {
  edges = [
    0,
    span.start - 1,
    span.start,
    span.start + 1,
    span.end - 1,
    span.end,
    times.minutes_per_day,
  ]
  ends = rng.sample(edges, 2).sorted()
  first = samples.days_after(date, rng.between(-1, 1))
  last = samples.days_after(first, rng.below(2))
  Entry {
    days: if rng.chance(0.5) { :dated(first, last) } else { :weekly([last.weekday()]) },
    time: Span { start: ends[0], end: ends[1] },
  }
}
