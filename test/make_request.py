"""Makes large requests for scale.py, which are the same on every run."""

import random
from collections import Counter
from datetime import date, timedelta

# Each skill has its minutes, its panel's size and the share of interviewers who have it.
SKILLS = {
    "coding": (60, 1, 0.6),
    "values": (30, 2, 0.6),
    "design": (60, 1, 0.25),
    "manager": (45, 1, 0.2),
    "security": (45, 1, 0.06),
    "research": (60, 1, 0.05),
}
ROLES = [
    ["coding", "design", "values", "manager"],
    ["coding", "design", "values"],
    ["coding", "values", "manager"],
    ["coding", "security", "values", "manager"],
    ["coding", "design", "research", "values", "manager"],
]


def crowded(candidate_count, interviewer_count, weeks):
    """Has calendars full of meetings, and more demand for some skills than there's room for."""
    rng, days = random.Random(1), _workdays(weeks)
    interviewers = _interviewers(rng, interviewer_count)
    for interviewer in interviewers:
        interviewer["weekly_limit"] = rng.randint(4, 8)
        for day in days:
            for start in rng.sample(range(540, 1020, 30), 4):
                interviewer["busy"].append(_period(day, start, start + rng.choice([30, 60])))

    candidates = [
        {
            "name": f"c{number}",
            "needs": rng.choice(ROLES),
            "available": [_window(rng, day) for day in rng.sample(days, rng.randint(1, 3))],
        }
        for number in range(candidate_count)
    ]
    return _request(interviewers, candidates)


def planted(candidate_count, interviewer_count, weeks):
    """Is built around a hidden schedule that books everyone, with limits that only just allow it."""
    rng, days = random.Random(2), _workdays(weeks)
    interviewers = _interviewers(rng, interviewer_count)
    taken = {(each["name"], day): [] for each in interviewers for day in days}
    loads, candidates = Counter(), []

    def is_idle(name, day, start, end):
        return all(end <= first or last <= start for first, last in taken[name, day])

    def hide_day(needs, day, start):
        seats = {}
        for skill in rng.sample(needs, len(needs)):
            minutes, panel_size, _ = SKILLS[skill]
            names = [each["name"] for each in interviewers if skill in each["skills"]]
            idle = [name for name in names if is_idle(name, day, start, start + minutes)]
            panel = sorted(set(idle) - set(seats), key=lambda name: (loads[name, _week(day)], name))
            if len(panel) < panel_size:
                return None
            seats.update({name: (start, start + minutes) for name in panel[:panel_size]})
            start += minutes
        for name, span in seats.items():
            taken[name, day].append(span)
            loads[name, _week(day)] += 1
        return start

    while len(candidates) < candidate_count:
        needs, day = rng.choice(ROLES), days[len(candidates) % len(days)]
        start = rng.randrange(540, 766, 15)
        if end := hide_day(needs, day, start):
            available = [_period(day, start - 30, end + 30), _window(rng, rng.choice(days))]
            candidates.append({"name": f"c{len(candidates)}", "needs": needs, "available": available})

    for interviewer in interviewers:
        name = interviewer["name"]
        interviewer["weekly_limit"] = max(loads[name, _week(day)] for day in days)
        for day in days:
            for start in rng.sample(range(540, 1020, 30), 4):
                if is_idle(name, day, start, start + 60):
                    interviewer["busy"].append(_period(day, start, start + 60))
    return _request(interviewers, candidates)


def shaped(request):
    """Adds breaks and lunch to a request, and has its days end with the manager."""
    interviews = {
        skill: {**interview, "stage": 2 if skill == "manager" else 1}
        for skill, interview in request["interviews"].items()
    }
    breaks, lunch = {"after_minutes": 120, "minutes": 15}, {"minutes": 45, "within": "12:00-13:30"}
    return {**request, "interviews": interviews, "breaks": breaks, "lunch": lunch}


def _interviewers(rng, count):
    interviewers = [
        {"name": f"i{number}", "skills": [], "hours": ["Mon-Fri 09:00-17:00"], "busy": []}
        for number in range(count)
    ]
    for skill, (_, _, share) in SKILLS.items():
        for interviewer in rng.sample(interviewers, max(1, round(count * share))):
            interviewer["skills"].append(skill)
    return interviewers


def _request(interviewers, candidates):
    interviews = {
        skill: {"minutes": minutes, "panel_size": panel_size}
        for skill, (minutes, panel_size, _) in SKILLS.items()
    }
    return {"interviews": interviews, "interviewers": interviewers, "candidates": candidates}


def _workdays(weeks):
    return [date(2027, 1, 11) + timedelta(7 * week + day) for week in range(weeks) for day in range(5)]


def _week(day):
    return day.isocalendar()[:2]


def _window(rng, day):
    start = rng.choice([540, 600, 660, 720])
    return _period(day, start, start + 300)


def _period(day, start, end):
    return f"{day} {start // 60:02}:{start % 60:02}-{end // 60:02}:{end % 60:02}"
