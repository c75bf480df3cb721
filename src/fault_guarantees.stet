// Which fault has to be given for a day that's refused.
part of guarantees

// The fault is really in that person's day, and nothing is wrong before it. If none is given, the
// sessions that they need have none.
pub spec fn gives_first_fault(request: Request, booked: Bookings, violation: Violation) -> Bool {
  match (booked.get(violation.person), violation.fault) {
    (some(day), some(fault)) => is_first_fault(request, violation.person, day.sessions, fault)
    (some(day), none) => have_no_fault(request, violation.person, day.sessions)
    (none, fault) => fault is none
  }
}

pub spec fn is_first_fault(
  request: Request,
  name: Text,
  sessions: [Session],
  fault: Fault,
) -> Bool {
  any at, session in sessions {
    session.skill == fault.skill
      and needs(request, name, session.skill)
      and is_first_flaw(request, session, fault.flaw)
      and have_no_fault(request, name, sessions[..at])
  }
}

pub spec fn have_no_fault(request: Request, name: Text, sessions: [Session]) -> Bool {
  every session in sessions {
    if needs(request, name, session.skill) { is_full_interview(request, session) }
  }
}

spec fn needs(request: Request, name: Text, skill: Text) -> Bool {
  any each in request.candidates { each.name == name and each.needs.has(skill) }
}

// A session's length comes first, then its panel's size, and then its members as they're listed.
pub spec fn is_first_flaw(request: Request, session: Session, flaw: Flaw) -> Bool {
  interview = request.interviews.get(session.skill) else return false
  minutes = session.time.end - session.time.start
  if minutes != interview.minutes { return flaw == :wrong_length(minutes, interview.minutes) }
  if session.panel.size != interview.panel_size {
    return flaw == :wrong_panel_size(session.panel.size, interview.panel_size)
  }

  any seat, member in session.panel {
    (every earlier in session.panel[..seat] { is_qualified(request, earlier, session.skill) })
      and not is_qualified(request, member, session.skill)
      and if any each in request.interviewers { each.name == member } {
        flaw == :unqualified_member(member)
      } else {
        flaw == :unknown_member(member)
      }
  }
}
