// Builds a board from the old scheduler's schedule.
part of boards

// Takes about `steps` steps at most for each candidate, to see where their pauses fit.
pub fn Board.new(schedule: Schedule, steps: Int) -> Board {
  request = schedule.baseline.request
  var board = Board { start_every: request.start_every_minutes, pauses: request.pauses() }
  board.add_days_and_staff(schedule)
  board.add_skills(request)

  for candidate in request.candidates {
    booking = schedule.bookings.get(candidate.name)
    if booking is some(fixed) and fixed.confirmed {
      board.set_aside(fixed)
    } else {
      visit = board.add_visit(request, candidate, steps)
      if booking is some(movable) and not board.put(visit, movable) {
        panic("checked bookings fit together")
      }
    }
  }

  board
}

fn Board.add_days_and_staff(edit self, schedule: Schedule) {
  weeks = schedule.baseline.request.dates().group_by(date => date.monday()).values()
  for week, dates in weeks {
    for date in dates {
      @days.push(Day { date, week })
      @day_ids[date] = DayId.at(@days, @days.size - 1)
    }
  }

  for interviewer in schedule.baseline.request.interviewers {
    var free = SideTable<DayId, List<Span>>.filled(@days, [])
    for period in schedule.baseline.free[interviewer.name] {
      // The board leaves out a confirmed interview's date if no candidate is available then.
      if @day_ids.get(period.date) is some(day) { free[day].push(period.time) }
    }

    empty_weeks = List.filled(weeks.size, Week { limit: interviewer.weekly_limit })
    @staff.push(Staff { name: interviewer.name, free_in_calendar: free, free, weeks: empty_weeks })
    @staff_ids[interviewer.name] = StaffId.at(@staff, @staff.size - 1)
  }
}

fn Board.add_skills(edit self, request: Request) {
  for name, interview in request.interviews {
    var qualified = List<StaffId>()
    for each in request.interviewers {
      if each.skills.has(name) { qualified.push(@staff_ids[each.name]) }
    }

    @skills.push(Skill { name, minutes: interview.minutes, stage: interview.stage, qualified })
  }
}

fn Board.set_aside(edit self, confirmed: Booking) {
  week = @days.first_where(day => day.date.monday() == confirmed.date.monday())?.week
  for session in confirmed.sessions {
    for name in session.panel {
      edit staff = @staff[@staff_ids[name]]
      if week is some(at) { staff.weeks[at].limit -= 1 }
      if @day_ids.get(confirmed.date) is some(day) {
        staff.free[day] = staff.free[day].flat_map(span => span.without(session.time))
      }
    }
  }
}

fn Board.add_visit(edit self, request: Request, candidate: Candidate, steps: Int) -> VisitId {
  @visits.push(Visit { name: candidate.name, availability: Frozen.of(Availability.empty()) })
  visit = VisitId.at(@visits, @visits.size - 1)
  for name in candidate.needs {
    skill =
      @skills.find_where(each => each.name == name) else panic("a request's skills are checked")
    @slots.push(Slot {
      visit,
      skill: SkillId.at(@skills, skill),
      seats: request.interview(name).panel_size,
    })

    @visits[visit].slots.push(SlotId.at(@slots, @slots.size - 1))
  }

  periods = candidate.available.map(each => When { day: @day_ids[each.date], time: each.time })
  offered = request.bookings.get(candidate.name)
  @visits[visit].availability = Frozen.of(Availability.new(self, visit, periods, offered, steps))
  visit
}
