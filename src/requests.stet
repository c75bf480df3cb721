// What a recruiter asks for, and how that's read from JSON.
import json { Json }
import unicode
import ./bookings { Booking, Bookings }
import ./guarantees
import ./pauses { Breaks, Lunch, Pauses }
import ./times { Date, Entry, Length, Period }

pub type Name = Text where is_name(it), "must not be blank or have control characters"
pub type PanelSize = Int where it >= 1
pub type Stage = Int where 0 <= it <= 99
pub type WeeklyLimit = Int where it >= 0
pub type Skills = List<Text> where it.size > 0, "must not be empty"

fn is_name(text: Str) -> Bool {
  not text.is_blank() and not text.chars.any(char => Int(char) is 0..=31 | 127..=159)
}

pub data Interview { minutes: Length, panel_size: PanelSize = 1, stage: Stage = 1 }
Interview is Json

pub data Interviewer {
  name: Name,
  skills: List<Text>,
  weekly_limit: WeeklyLimit,
  hours: List<Entry>,
  busy: List<Entry> = [],
}

pub data Candidate { name: Name, needs: Skills, available: List<Period> }

pub data Request {
  interviews: Map<Text, Interview>,  // Each is named for the skill that it takes to lead it.
  interviewers: List<Interviewer>,
  candidates: List<Candidate>,  // These are in order of arrival.
  bookings: Bookings = Map(),
  start_every_minutes: Length = 15,
  breaks: Breaks? = none,
  lunch: Lunch? = none,
}

pub Request is Json { null_is_none = false }

pub type Mistake =
  | malformed(detail: Text)
  | bad_skill_name
  | repeated(kind: Text, name: Text)
  | unknown_skill(person: Text, skill: Text)
  | unknown_candidate(name: Text)
  | lunch_too_short

pub fn Mistake.message(self) -> Text {
  match self {
    :malformed(detail) => detail
    :bad_skill_name => "an interview's name is blank or has control characters"
    :repeated(kind, name) => "{name} is listed twice among {kind}"
    :unknown_skill(person, skill) => "{person} lists {skill}, which isn't among the interviews"
    :unknown_candidate(name) => "there's a booking for {name}, who isn't among the candidates"
    :lunch_too_short => "lunch.minutes must be more than breaks.minutes"
  }
}

pub fn read(source: [u8]) -> Request {
  claim if succeeds {
    any json.decode_strict<Request>(text, _, _) returned written {
      text == source and result.says_the_same_as(written)
    }
  }

  claim if succeeds { result.has_distinct_names() }

  var request = json.decode_strict<Request>(source) catch e {
    fail Mistake.malformed(describe(e, source))
  }

  request.check_names()
  if request.breaks is some(breaks)
      and request.lunch is some(lunch)
      and lunch.minutes <= breaks.minutes {
    fail Mistake.lunch_too_short
  }

  for edit candidate in request.candidates {
    candidate.available = times.merged(candidate.available)
  }

  for _, edit booking in request.bookings {
    booking.sessions.sort_by(session => session.time.start)
  }

  request
}

// The library's message has * for a Map's key. Its `public_message` has the key, but cut short and
// with its escapes as they were written, so this finds the key itself.
fn describe(error: json.Error, source: [u8]) -> Text {
  (field, _) = error.logged_path().cut_text(".*")
  key = match field {
    "interviews" => first_bad_key<Interview>(source, field)
    "bookings" => first_bad_key<Booking>(source, field)
    else => none
  }

  message = "{error}"
  (before, some(after)) = message.cut('*') else return message
  if key is some(name) { "{before}{name}{after}" } else { message }
}

// Finds the first key in a field of the request that's repeated, or whose value isn't a T.
fn first_bad_key<T: Json + Owned>(source: [u8], field: Str) -> Text? {
  options = json.Options { allow_duplicates: true, keep_deeper_raw: true }
  doc = json.parse_with(source, options) catch _ { return none }
  map = try doc.root().as_object()?.first_where(each => each.name == field)
  var seen = Set<Text>()
  for entry in try map.value.as_object() {
    if not seen.add(entry.name) { return entry.name }
    _ = entry.value.decode_strict<T>() catch _ { return entry.name }
  }

  none
}

// Reading only joins up a candidate's periods, and puts a booking's sessions in order.
spec fn Request.says_the_same_as(self, written: Request) -> Bool {
  identical(self, Request { ..written, candidates: @candidates, bookings: @bookings })
    and are_same_candidates(@candidates, written.candidates)
    and are_same_bookings(@bookings, written.bookings)
}

spec fn are_same_candidates(these: [Candidate], those: [Candidate]) -> Bool {
  these.size == those.size and every at, each in these {
    each.name == those[at].name
      and each.needs == those[at].needs
      and guarantees.have_same_minutes(each.available, those[at].available)
  }
}

spec fn are_same_bookings(these: Bookings, those: Bookings) -> Bool {
  (every name, _ in those { these.has(name) }) and every name, day in these {
    those.get(name) is some(other)
      and day.confirmed == other.confirmed
      and day.date == other.date
      and is_permutation(day.sessions, other.sessions)
  }
}

// The rules tell people and interviews apart by name. Under two names, one interviewer could be in
// two rooms at once without breaking any.
spec fn Request.has_distinct_names(self) -> Bool {
  are_distinct(@interviews.keys())
    and are_distinct(@interviewers.map(each => each.name))
    and are_distinct(@candidates.map(each => each.name))
    and (every each in @interviewers { are_distinct(each.skills) })
    and every each in @candidates { are_distinct(each.needs) }
}

spec fn are_distinct(names: [Text]) -> Bool {
  every at, name in names {
    every earlier in names[..at] { unicode.name_key(earlier) != unicode.name_key(name) }
  }
}

fn Request.check_names(self) {
  claim if succeeds { @has_distinct_names() }

  if not @interviews.all((skill, _) => is_name(skill)) { fail Mistake.bad_skill_name }
  check_distinct("the interviews", @interviews.keys())
  check_distinct("the interviewers", @interviewers.map(each => each.name))
  check_distinct("the candidates", @candidates.map(each => each.name))
  for interviewer in @interviewers { @check_skills(interviewer.name, interviewer.skills) }
  prove every each in @interviewers { are_distinct(each.skills) }
  for candidate in @candidates { @check_skills(candidate.name, candidate.needs) }
  prove every each in @candidates { are_distinct(each.needs) }

  for name, _ in @bookings {
    if not @candidates.any(each => each.name == name) { fail Mistake.unknown_candidate(name) }
  }
}

fn Request.check_skills(self, person: Str, skills: [Text]) {
  claim if succeeds { are_distinct(skills) }

  check_distinct("the interviews of {person}", skills)
  for skill in skills {
    if not @interviews.has(skill) { fail Mistake.unknown_skill(person, skill) }
  }
}

// "Ada" and "ada " are probably one person, who could be double-booked if they counted as two.
fn check_distinct(kind: Str, names: [Text]) {
  claim succeeds == are_distinct(names)

  var seen = Set<Text>()
  for name in names {
    if not seen.add(unicode.name_key(name)) { fail Mistake.repeated(kind, name) }
  }
}

pub fn Request.interview(self, skill: Str) -> Interview {
  @interviews.get(skill) else panic("a request's skills are checked as it's read")
}

pub fn Request.pauses(self) -> Pauses { Pauses { breaks: @breaks, lunch: @lunch } }

// Returns the dates on which any candidate is available, in order.
pub fn Request.dates(self) -> List<Date> {
  claim every date: Date {
    result.has(date) == guarantees.is_anyone_available(self, date)
  }

  var dates = @candidates.flat_map(each => each.available.map(period => period.date)).sorted()
  dates.dedup()
  dates
}

// The keys are interviewers' names.
pub type CalendarDates = Map<Text, List<Date>>

// Returns the dates on which each interviewer's calendar matters: those on which they could be
// booked, and those of their confirmed interviews, when nobody need be available.
pub fn Request.calendar_dates(self) -> CalendarDates {
  claim guarantees.are_dates_that_matter(self, result)

  bookable = @dates()
  confirmed = @confirmed().values()
  prove every name: Text, date: Date {
    (any day in confirmed { day.date == date and guarantees.takes_part(name, day) })
      == guarantees.has_confirmed_interview(self, name, date)
  }

  Map.of(@interviewers, each => (Text(each.name), with_own_dates(bookable, confirmed, each.name)))
}

fn with_own_dates(dates: [Date], days: [Booking], name: Text) -> List<Date> {
  claim every date: Date {
    result.has(date)
      == (dates.has(date)
        or any day in days { day.date == date and guarantees.takes_part(name, day) })
  }

  theirs = days.filter(day => day.sessions.any(session => session.panel.has(name)))
  dates + theirs.map(day => day.date)
}

pub fn Request.confirmed(self) -> Bookings {
  var confirmed = copy @bookings
  confirmed.retain((_, booking) => booking.confirmed)
  confirmed
}
