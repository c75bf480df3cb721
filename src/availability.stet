// Judges when a candidate could have their day, interviewers aside.
import ./boards { Board, Timetable, VisitId, When }
import ./bookings { Booking }
import ./packing { Packing, Part }
import ./pauses { Pauses }
import ./times { Length }

// Whether a day fits. It's in doubt if the steps ran out before its pauses were shown to.
pub type Fit = fits | in_doubt | ruled_out(Misfit)
pub type Misfit = too_short | no_allowed_start | no_time_for_pauses

pub type Availability {
  pub readonly fit: Fit,
  pub readonly long_periods: List<When> = [],  // These are as long as the interviews together.
  pub readonly windows: List<When> = [],       // Of those, these may be long enough with pauses.

  // The times of the candidate's booking in the request, if they make a day that suits them. Its
  // interviewers may or may not still be able to come.
  pub readonly offered_times: Timetable? = none,

  minutes: Int = 0,  // This leaves out any pauses.
  start_every: Length = 1,
}

pub fn Availability.empty() -> Availability { Availability { fit: :ruled_out(:too_short) } }

// Takes about `steps` steps at most, to see where the pauses fit.
pub fn Availability.new(
  board: Board,
  visit: VisitId,
  periods: [When],
  offered: read Booking?,
  steps: Int,
) -> Availability {
  parts = board.visits[visit].slots.map(slot => {
    Part { stage: board.skill_of(slot).stage, minutes: board.skill_of(slot).minutes }
  })

  minutes = parts.sum(each => Int(each.minutes))
  long_periods = periods.filter(period => period.time.minutes() >= minutes)
  var judged = Availability {
    fit: :fits,
    long_periods,
    windows: long_periods,
    minutes,
    start_every: board.start_every,
  }

  judged.offered_times = judged.times_of(offered, board, visit, board.pauses)
  could_start = long_periods.any(period => judged.allowed_starts(period).first() is not none)
    or judged.offered_times is not none
    or judged.times_of(offered, board, visit, Pauses { breaks: none, lunch: none }) is not none

  if long_periods.is_empty() {
    judged.fit = :ruled_out(:too_short)
  } else if not could_start {
    judged.fit = :ruled_out(:no_allowed_start)
  } else if not board.pauses.are_off() {
    judged.allow_for_pauses(Packing(board.pauses, parts, steps))
  }

  judged
}

// Returns a booking's times, if they make a day with these pauses that suits the candidate.
fn Availability.times_of(
  self,
  booking: read Booking?,
  board: Board,
  visit: VisitId,
  rules: Pauses,
) -> Timetable? {
  timetable = try board.timetable(visit, try booking, rules)
  if @suits(timetable) { timetable } else { none }
}

// Keeps just the windows that may be long enough for the pauses too.
fn Availability.allow_for_pauses(edit self, take packing: Packing) {
  answers = @long_periods.map(period => @fits_in(period, edit packing))
  @windows.clear()
  for at, answer in answers {
    if answer != false { @windows.push(@long_periods[at]) }
  }

  if @windows.is_empty() {
    @fit = :ruled_out(:no_time_for_pauses)
  } else if not answers.has(true) {
    @fit = :in_doubt
  }
}

// Says whether a day and its pauses fit in a period, or none if the steps have run out.
fn Availability.fits_in(self, period: When, edit packing: Packing) -> Bool? {
  if @odd_times() is some(timetable) and is_inside(timetable, period) { return true }
  for start in @allowed_starts(period) {
    if try packing.fits(start, close: period.time.end) { return true }
  }

  false
}

pub fn Availability.suits(self, timetable: Timetable) -> Bool {
  @windows.any(window => is_inside(timetable, window))
}

fn is_inside(timetable: Timetable, period: When) -> Bool {
  timetable.all(((_, when)) => when.day == period.day and period.time.covers(when.time))
}

// Returns the offered times, if no new day could start then.
pub fn Availability.odd_times(self) -> read Timetable? {
  timetable = try @offered_times
  (_, first) = timetable.min_by(((_, when)) => when.time.start) else panic("a day has an interview")
  if first.time.start % @start_every != 0 { timetable } else { none }
}

// Lists the minutes at which a new day may start in a period. Its pauses aren't counted here.
pub fn Availability.allowed_starts(self, period: When) -> Starts {
  first = period.time.start.round_up(@start_every)
  Starts { upcoming: first, latest: period.time.end - @minutes, step: @start_every }
}

pub type Starts { upcoming: Int, latest: Int, step: Length }

pub Starts is Iterator {
  fn next(edit self) -> Int? {
    if @upcoming > @latest { none } else { replace(edit @upcoming, @upcoming + @step) }
  }
}
