"""The old interview scheduler: first come, first served.

It works out when interviewers are free, and then books candidates in the order they arrived. It
holds a candidate's interviews by stage, and as listed within a stage, with any breaks and lunch
between them. It gives each to the first interviewers who can take it, and never goes back on a
choice.

Dates are `datetime.date`s. Times are minutes since midnight, and a period leaves out its end.
"""

from collections import Counter, defaultdict, namedtuple

Period = namedtuple("Period", "date start end")
Interview = namedtuple("Interview", "skill minutes panel_size stage", defaults=[1])
Interviewer = namedtuple("Interviewer", "name skills weekly_limit free")
Candidate = namedtuple("Candidate", "name interviews available")
Session = namedtuple("Session", "skill start end panel")
Booking = namedtuple("Booking", "date sessions confirmed")
Breaks = namedtuple("Breaks", "after_minutes minutes")
Lunch = namedtuple("Lunch", "minutes opens closes")


class Weekly(namedtuple("Weekly", "weekdays start end")):
    """A calendar entry that repeats on some days of every week. Monday is 1."""

    def falls_on(self, date):
        return date.isoweekday() in self.weekdays


class Dated(namedtuple("Dated", "first last start end")):
    """A calendar entry on each day from `first` to `last`."""

    def falls_on(self, date):
        return self.first <= date <= self.last


def free_periods(hours, busy, dates):
    """Returns the working hours on these dates that no busy entry covers, in order of time."""
    periods = []
    for date in sorted(set(dates)):
        meetings = _merged(busy, date)
        for start, end in _merged(hours, date):
            for meeting_start, meeting_end in meetings:
                if meeting_start >= end:
                    break
                if meeting_start > start:
                    periods.append(Period(date, start, meeting_start))
                start = max(start, meeting_end)
            if start < end:
                periods.append(Period(date, start, end))
    return periods


def _merged(entries, date):
    """Returns the times that the entries cover on a date, with those that touch joined up."""
    spans = []
    for start, end in sorted((entry.start, entry.end) for entry in entries if entry.falls_on(date)):
        if spans and start <= spans[-1][1]:
            spans[-1][1] = max(spans[-1][1], end)
        else:
            spans.append([start, end])
    return spans


def book(candidates, interviewers, existing, start_every, breaks=None, lunch=None):
    """Returns a Booking, by name, for each candidate who could be given one.

    Of the `existing` bookings, the confirmed ones stay, and so do the others that still work.
    A new day starts at a multiple of `start_every` minutes.
    """
    diary = _Diary(interviewers)
    for name, booking in existing.items():
        if booking.confirmed:
            diary.add(name, booking)

    for candidate in candidates:
        booking = existing.get(candidate.name)
        if booking and not booking.confirmed:
            if _still_works(diary, candidate, booking, breaks, lunch):
                diary.add(candidate.name, booking)

    for candidate in candidates:
        if candidate.name not in diary.bookings:
            booking = _first_fit(diary, candidate, start_every, breaks, lunch)
            if booking:
                diary.add(candidate.name, booking)
    return diary.bookings


class _Diary:
    """The bookings so far, and what they leave of each interviewer's time."""

    def __init__(self, interviewers):
        self.bookings = {}
        self.qualified = defaultdict(list)
        self._limits = {}
        self._free = defaultdict(list)
        self._taken = defaultdict(list)
        self._loads = Counter()
        for interviewer in interviewers:
            self._limits[interviewer.name] = interviewer.weekly_limit
            for skill in set(interviewer.skills):
                self.qualified[skill].append(interviewer.name)
            for period in interviewer.free:
                self._free[interviewer.name, period.date].append(period)

    def can_take(self, name, date, start, end):
        return (
            self._loads[name, _week(date)] < self._limits[name]
            and _covers(self._free[name, date], date, start, end)
            and all(end <= other.start or other.end <= start for other in self._taken[name, date])
        )

    def add(self, candidate_name, booking):
        self.bookings[candidate_name] = booking
        for session in booking.sessions:
            for name in session.panel:
                self._taken[name, booking.date].append(session)
                self._loads[name, _week(booking.date)] += 1


def _week(date):
    return date.toordinal() - date.weekday()


def _covers(periods, date, start, end):
    return any(each.date == date and each.start <= start and end <= each.end for each in periods)


def _by_stage(interviews):
    return sorted(interviews, key=lambda interview: interview.stage)


def _times(interviews, start, breaks, lunch):
    """Returns each interview's start and end, or None if the day's lunch would end too late."""
    times = _times_with_breaks(interviews, start, breaks)
    if not lunch or start > lunch.opens or times[-1][1] < lunch.closes:
        return times
    before = 1 + sum(end < lunch.opens for _, end in times)
    back = times[before - 1][1] + lunch.minutes
    if back > lunch.closes:
        return None
    return times[:before] + _times_with_breaks(interviews[before:], back, breaks)


def _times_with_breaks(interviews, start, breaks):
    times, unbroken = [], 0
    for interview in interviews:
        if times and breaks and unbroken + interview.minutes > breaks.after_minutes:
            start, unbroken = start + breaks.minutes, 0
        times.append((start, start + interview.minutes))
        start += interview.minutes
        unbroken += interview.minutes
    return times


def _still_works(diary, candidate, booking, breaks, lunch):
    date, sessions = booking.date, booking.sessions
    stages = {interview.skill: interview.stage for interview in candidate.interviews}
    held = [
        Interview(each.skill, each.end - each.start, len(each.panel), stages.get(each.skill))
        for each in sessions
    ]
    times = [(session.start, session.end) for session in sessions]
    names = [name for session in sessions for name in session.panel]
    return (
        sorted(held) == sorted(candidate.interviews)
        and held == _by_stage(held)
        and len(set(names)) == len(names)
        and times == _times(held, sessions[0].start, breaks, lunch)
        and _covers(candidate.available, date, sessions[0].start, sessions[-1].end)
        and all(
            name in diary.qualified[session.skill]
            and diary.can_take(name, date, session.start, session.end)
            for session in sessions
            for name in session.panel
        )
    )


def _first_fit(diary, candidate, start_every, breaks, lunch):
    interviews = _by_stage(candidate.interviews)
    length = sum(interview.minutes for interview in interviews)
    for date, opens, closes in sorted(candidate.available):
        first_start = opens + -opens % start_every
        for start in range(first_start, closes - length + 1, start_every):
            times = _times(interviews, start, breaks, lunch)
            if not times or times[-1][1] > closes:
                continue
            sessions = _staff_in_order(diary, interviews, date, times)
            if sessions:
                return Booking(date, sessions, confirmed=False)
    return None


def _staff_in_order(diary, interviews, date, times):
    sessions, met = [], set()
    for interview, (start, end) in zip(interviews, times):
        panel = []
        for name in diary.qualified[interview.skill]:
            if name not in met and diary.can_take(name, date, start, end):
                panel.append(name)
                if len(panel) == interview.panel_size:
                    break
        else:
            return None
        sessions.append(Session(interview.skill, start, end, panel))
        met.update(panel)
    return sessions
