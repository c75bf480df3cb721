// Draws small requests whose unconfirmed bookings have been edited by hand, or overtaken by events.
import random
import ./bookings { Booking, Session }
import ./model
import ./planner
import ./requests { Interview, Interviewer, Request }
import ./samples
import ./times { Entry, Span }

// Most of these stop a booking from working, but any may leave it as good as it was.
type Mishap =
  | shifted
  | other_date
  | other_interviewer
  | unknown_interviewer
  | extra_interviewer
  | other_skill
  | session_missing
  | session_short
  | break_added
  | day_of_another
  | meeting_added
  | limit_lowered
  | availability_lost

pub fn request(seed: Int, is_shaped: Bool = false) -> Request {
  var asked = model.small_request(seed, is_shaped), rng = random.stream(seed, 1)
  asked.bookings = planner.plan(asked, effort: 2).bookings
  for name in asked.bookings.keys() {
    if asked.bookings[name].confirmed or rng.chance(0.2) { continue }
    mishap = if rng.chance(0.3) { Mishap.shifted } else { Mishap.all[rng.below(Mishap.all.size)] }
    apply(edit asked, name, mishap, edit rng)
  }

  rng.shuffle(edit asked.candidates)

  // A change to this setting leaves most of the bookings at odd starts.
  if rng.chance(0.3) { asked.start_every_minutes = [50, 120][rng.below(2)] }
  if is_shaped and rng.chance(0.4) { model.draw_shape(edit asked, edit rng) }
  asked
}

// Draws a request with settings that shape its days. Every other one has had mishaps.
pub fn shaped_request(seed: Int) -> Request {
  if seed % 2 == 0 {
    model.small_request(seed, is_shaped: true)
  } else {
    request(seed, is_shaped: true)
  }
}

// Draws a request in which interviewers have dropped out of the days that they were offered for.
// It has more interviewers than the others, so that there are stand-ins to choose from.
pub fn request_with_absences(seed: Int) -> Request {
  var asked = model.small_request(seed, is_shaped: seed % 3 == 0), rng = random.stream(seed, 3)
  for number in 0..rng.between(1, 2) {
    twin = asked.interviewers[rng.below(asked.interviewers.size)]
    skills = rng.sample(asked.interviews.keys(), rng.between(1, 3))
    asked.interviewers.push(Interviewer { ..twin, name: "spare{number}", skills })
  }

  asked.bookings = planner.plan(asked, effort: 2).bookings
  asked.bookings.retain((_, day) => day.confirmed or rng.chance(0.7))
  absences: List<Mishap> = [
    :unknown_interviewer,
    :other_interviewer,
    :meeting_added,
    :limit_lowered,
  ]
  for name in asked.bookings.keys() {
    if asked.bookings[name].confirmed or rng.chance(0.3) { continue }
    apply(edit asked, name, absences[rng.below(absences.size)], edit rng)
    if rng.chance(0.3) { asked.bookings[name].sessions[0].panel[0] = "Yan" }
  }

  rng.shuffle(edit asked.candidates)
  if rng.chance(0.3) { asked.start_every_minutes = [50, 120][rng.below(2)] }
  asked
}

// Draws a busy morning, on which new days want the people who could stand in on offered ones.
pub fn contested_request(seed: Int) -> Request {
  var asked = samples.request([], []), rng = random.stream(seed, 4)
  skills: List<Text> = ["a", "b", "c"]
  asked.start_every_minutes = 60
  for skill in skills {
    asked.interviews[skill] = Interview { minutes: 60, panel_size: 1 + Int(rng.chance(0.25)) }
  }

  for number in 0..rng.between(4, 6) {
    known = rng.sample(skills, rng.between(1, 2)).join(" ")
    hours = ["Mon-Tue", "Mon-Tue", "Mon 10:00-12:00"][rng.below(3)]
    asked.interviewers.push(samples.interviewer("i{number}", known, rng.between(1, 5), [hours]))
  }

  for number in 0..rng.between(4, 7) {
    needs = rng.sample(skills, rng.between(1, 2))
    hour = rng.between(9, 11)
    var person = samples.candidate("c{number}", needs.join(" "), ["11", "12"])
    person.available[0].time = hours_from(hour, needs.size + rng.below(2))
    person.available[1].time = hours_from(9, needs.size)
    if rng.chance(0.5) { _ = person.available.pop() }
    if rng.chance(0.5) {
      sessions = List.filled_by(needs.size, at => {
        offered_session(asked, needs[at], hours_from(hour + at, 1), edit rng)
      })

      asked.bookings[person.name] = Booking {
        confirmed: false,
        date: person.available[0].date,
        sessions,
      }
    }

    asked.candidates.push(person)
  }

  asked
}

fn hours_from(hour: Int, count: Int) -> Span { Span { start: 60 * hour, end: 60 * (hour + count) } }

// Each seat has someone qualified, or else someone who has left.
fn offered_session(asked: Request, skill: Text, time: Span, edit rng: random.Rng) -> Session {
  names = asked.interviewers.filter(each => each.skills.has(skill)).map(each => Text(each.name))
  panel =
    rng.sample(names + ["{skill} former", "{skill} other"], asked.interviews[skill].panel_size)
  Session { skill, time, panel }
}

fn apply(edit asked: Request, name: Str, mishap: Mishap, edit rng: random.Rng) {
  var day = copy asked.bookings[name]
  edit last = day.sessions[day.sessions.size - 1]
  someone = asked.interviewers[rng.below(asked.interviewers.size)].name
  leader =
    asked.interviewers.find_where(each => each.name == last.panel[0]) else panic("they're listed")
  match mishap {
    :shifted => {
      minutes = [-5, 5, 10, 15][rng.below(4)]
      for edit session in day.sessions { shift(edit session, minutes) }
    }
    :other_date => day.date = day.date.with_day([11, 12, 17, 18, 25][rng.below(5)])
    :other_interviewer => last.panel[0] = someone
    :unknown_interviewer => last.panel[0] = "Zed"
    :extra_interviewer => last.panel.push(someone)
    :other_skill => last.skill = ["a", "b", "unknown"][rng.below(3)]
    :session_missing => _ = day.sessions.pop()
    :session_short => last.time = Span { ..last.time, end: last.time.end - 1 }
    :break_added => shift(edit last, 1)
    :day_of_another => {
      day = Booking { ..asked.bookings.values()[rng.below(asked.bookings.size)], confirmed: false }
    }
    :meeting_added => asked.interviewers[leader].busy.push(Entry {
      days: :dated(day.date, day.date),
      time: Span { ..last.time, start: last.time.end - 1 },
    })
    :limit_lowered => {
      // A limit below their confirmed interviews would have the request refused.
      sessions = asked.confirmed().values().flat_map(each => each.sessions)
      asked.interviewers[leader].weekly_limit =
        sessions.count(each => each.panel.has(last.panel[0])) + rng.below(2)
    }
    :availability_lost => for edit each in asked.candidates {
      if each.name == name { each.available.retain(period => period.date != day.date) }
    }
  }

  asked.bookings[name] = day
}

fn shift(edit session: Session, minutes: Int) {
  session.time = Span { start: session.time.start + minutes, end: session.time.end + minutes }
}
