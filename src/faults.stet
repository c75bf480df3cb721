// Says what's wrong with a day, so that a recruiter knows what to mend.
import ./bookings { Session }
import ./guarantees
import ./requests { Request }

pub type Fault =
  | flawed_session(skill: Text, flaw: Flaw)
  | overlap(earlier_skill: Text, later_skill: Text)

// What's wrong with one session by itself.
pub type Flaw =
  | wrong_length(actual: Int, needed: Int)
  | wrong_panel_size(actual: Int, needed: Int)
  | unknown_member(name: Text)
  | unqualified_member(name: Text)

pub fn Fault.complaint(self) -> Text {
  match self {
    :flawed_session(skill, flaw) => "{skill} {flaw.complaint()}"
    :overlap(earlier, later) => "{earlier} and {later} overlap"
  }
}

fn Flaw.complaint(self) -> Text {
  match self {
    :wrong_length(actual, needed) => "lasts {actual} minutes, not {needed}"
    :wrong_panel_size(actual, needed) => "has a panel of {actual}, not {needed}"
    :unknown_member(name) => "has {name}, who isn't among the interviewers"
    :unqualified_member(name) => "has {name}, who isn't qualified for it"
  }
}

// Passes over any session that the candidate doesn't need.
pub fn first_in_day(request: Request, name: Text, sessions: [Session]) -> Fault? {
  claim guarantees.is_fault_to_name(request, name, sessions, result)

  for session in sessions {
    if is_needed(request, name, session) and first_flaw(request, session) is some(flaw) {
      return :flawed_session(session.skill, flaw)
    }
  }

  has_each_once = request.candidates.all(each => {
    each.name != name or each.needs.all(skill => sessions.count(one => one.skill == skill) == 1)
  })

  if has_each_once { first_overlap(request, name, sessions) } else { none }
}

fn is_needed(request: Request, name: Text, session: Session) -> Bool {
  request.candidates.any(each => each.name == name and each.needs.has(session.skill))
}

fn first_overlap(request: Request, name: Text, sessions: [Session]) -> Fault? {
  claim (result is not none) == guarantees.has_overlap(request, name, sessions)
  claim if result is some(fault) { guarantees.is_first_overlap(request, name, sessions, fault) }

  for at, later in sessions {
    for earlier in sessions[..at] {
      if earlier.time.overlaps(later.time)
          and is_needed(request, name, earlier)
          and is_needed(request, name, later) {
        return :overlap(earlier.skill, later.skill)
      }
    }
  }

  none
}

pub fn first_flaw(request: Request, session: Session) -> Flaw? {
  claim (result is none) == guarantees.is_full_interview(request, session)
  claim if result is some(flaw) { guarantees.is_first_flaw(request, session, flaw) }

  interview = request.interview(session.skill)
  minutes = session.time.minutes()
  if minutes != interview.minutes { return :wrong_length(minutes, interview.minutes) }
  if session.panel.size != interview.panel_size {
    return :wrong_panel_size(session.panel.size, interview.panel_size)
  }

  member = try session.panel.first_where(name => {
    not request.interviewers.any(each => each.name == name and each.skills.has(session.skill))
  })

  is_listed = request.interviewers.any(each => each.name == member)
  if is_listed { :unqualified_member(member) } else { :unknown_member(member) }
}
