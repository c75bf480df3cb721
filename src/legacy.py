"""The Python side of legacy.stet. It only translates between Stet's types and the old module's."""

import old_scheduler as old
from stet import Booking, Days, Period, Session, Span


def free_periods(interviewers, dates):
    free = {}
    for each in interviewers:
        hours, busy = _old_entries(each.hours), _old_entries(each.busy)
        periods = old.free_periods(hours, busy, dates[each.name])
        free[each.name] = [Period(date, Span(start, end)) for date, start, end in periods]
    return free


def book(request, free):
    interviews = {
        skill: old.Interview(skill, each.minutes, each.panel_size, each.stage)
        for skill, each in request.interviews.items()
    }
    candidates = [
        old.Candidate(
            each.name, [interviews[skill] for skill in each.needs], _old_periods(each.available)
        )
        for each in request.candidates
    ]
    interviewers = [
        old.Interviewer(each.name, each.skills, each.weekly_limit, _old_periods(free[each.name]))
        for each in request.interviewers
    ]
    existing = {name: _old_booking(booking) for name, booking in request.bookings.items()}
    breaks, lunch = _old_breaks(request.breaks), _old_lunch(request.lunch)

    booked = old.book(candidates, interviewers, existing, request.start_every_minutes, breaks, lunch)
    return {name: _new_booking(booking) for name, booking in booked.items()}


def _old_entries(entries):
    return [
        old.Weekly(days.weekdays, time.start, time.end)
        if isinstance(days, Days.weekly)
        else old.Dated(days.first, days.last, time.start, time.end)
        for days, time in entries
    ]


def _old_periods(periods):
    return [old.Period(each.date, each.time.start, each.time.end) for each in periods]


def _old_breaks(breaks):
    return breaks and old.Breaks(breaks.after_minutes, breaks.minutes)


def _old_lunch(lunch):
    return lunch and old.Lunch(lunch.minutes, lunch.within.start, lunch.within.end)


def _old_booking(booking):
    sessions = [
        old.Session(each.skill, each.time.start, each.time.end, each.panel)
        for each in booking.sessions
    ]
    return old.Booking(booking.date, sessions, booking.confirmed)


def _new_booking(booking):
    sessions = [
        Session(each.skill, Span(each.start, each.end), each.panel) for each in booking.sessions
    ]
    return Booking(booking.confirmed, booking.date, sessions)
