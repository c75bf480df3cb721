// Which fault has to be given for a day that's refused.
part of guarantees

// The fault is really in that person's day, and nothing is wrong before it. If none is given, the
// day has none that could be. A day is only asked to be back to back if it has to be.
pub spec fn gives_first_fault(request: Request, booked: Bookings, violation: Violation) -> Bool {
  match violation {
    :incomplete_day(day) => day.may_pause == allows_pauses(request)
      and is_fault_of(request, booked, day.candidate, day.fault)
    :breach(breach) => is_fault_of(request, booked, breach.person, none)
  }
}

pub spec fn allows_pauses(request: Request) -> Bool {
  request.breaks is not none or request.lunch is not none
}

spec fn is_fault_of(request: Request, booked: Bookings, person: Text, fault: Fault?) -> Bool {
  day = booked.get(person) else return fault is none
  is_fault_to_name(request, person, day.sessions, fault)
}

// An overlap is named if no session has a fault of its own, and the day has each interview once.
pub spec fn is_fault_to_name(
  request: Request,
  name: Text,
  sessions: [Session],
  fault: Fault?,
) -> Bool {
  if not have_no_fault(request, name, sessions) {
    fault is some(given) and is_first_fault(request, name, sessions, given)
  } else if has_each_need_once(request, name, sessions) and has_overlap(request, name, sessions) {
    fault is some(given) and is_first_overlap(request, name, sessions, given)
  } else {
    fault is none
  }
}

pub spec fn has_each_need_once(request: Request, name: Text, sessions: [Session]) -> Bool {
  every each in request.candidates {
    if each.name == name {
      every skill in each.needs { sessions.count(session => session.skill == skill) == 1 }
    }
  }
}

pub spec fn has_overlap(request: Request, name: Text, sessions: [Session]) -> Bool {
  any at, later in sessions {
    any earlier in sessions[..at] { are_needed_at_once(request, name, earlier, later) }
  }
}

pub spec fn is_first_overlap(
  request: Request,
  name: Text,
  sessions: [Session],
  fault: Fault,
) -> Bool {
  any at, later in sessions {
    not has_overlap(request, name, sessions[..at]) and any earlier in sessions[..at] {
      fault == :overlap(earlier.skill, later.skill)
        and are_needed_at_once(request, name, earlier, later)
    }
  }
}

spec fn are_needed_at_once(request: Request, name: Text, one: Session, other: Session) -> Bool {
  needs(request, name, one.skill)
    and needs(request, name, other.skill)
    and max(one.time.start, other.time.start) < min(one.time.end, other.time.end)
}

pub spec fn is_first_fault(
  request: Request,
  name: Text,
  sessions: [Session],
  fault: Fault,
) -> Bool {
  :flawed_session(skill, flaw) = fault else return false
  any at, session in sessions {
    session.skill == skill
      and needs(request, name, session.skill)
      and is_first_flaw(request, session, flaw)
      and have_no_fault(request, name, sessions[..at])
  }
}

pub spec fn have_no_fault(request: Request, name: Text, sessions: [Session]) -> Bool {
  every session in sessions {
    if needs(request, name, session.skill) { is_full_interview(request, session) }
  }
}

spec fn needs(request: Request, name: Text, skill: Text) -> Bool {
  any each in request.candidates { each.name == name and each.needs.has(skill) }
}

// A session's length comes first, then its panel's size, and then its members as they're listed.
pub spec fn is_first_flaw(request: Request, session: Session, flaw: Flaw) -> Bool {
  interview = request.interviews.get(session.skill) else return false
  minutes = session.time.end - session.time.start
  if minutes != interview.minutes { return flaw == :wrong_length(minutes, interview.minutes) }
  if session.panel.size != interview.panel_size {
    return flaw == :wrong_panel_size(session.panel.size, interview.panel_size)
  }

  any seat, member in session.panel {
    (every earlier in session.panel[..seat] { is_qualified(request, earlier, session.skill) })
      and not is_qualified(request, member, session.skill)
      and if any each in request.interviewers { each.name == member } {
        flaw == :unqualified_member(member)
      } else {
        flaw == :unknown_member(member)
      }
  }
}

// So a day that breaks some other rule is refused in that rule's words.
pub proof fn complete_days_have_no_fault(request: Request, booked: Bookings) {
  require days_are_complete(request, booked)
  claim every name, day in booked { is_fault_to_name(request, name, day.sessions, none) } by {
    sessions_in_turn_are_apart(day.sessions)
  }
}

proof fn sessions_in_turn_are_apart(sessions: [Session]) {
  require every at in 1..sessions.size { sessions[at - 1].time.end <= sessions[at].time.start }
  claim every at, later in sessions {
    every earlier in sessions[..at] { earlier.time.end <= later.time.start }
  }

  if sessions.size > 1 { sessions_in_turn_are_apart(sessions[..sessions.size - 1]) }
}
