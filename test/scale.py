#!/usr/bin/env python3
"""Runs the built program, $PROGRAM, on requests as large as a big company's, and on odd shapes."""

import json
import os
import subprocess
import sys
import unittest
from collections import Counter, namedtuple
from datetime import date, timedelta

sys.dont_write_bytecode = True

import make_request


def run(request, *options):
    command = [os.environ["PROGRAM"], *options]
    return subprocess.check_output(command, input=json.dumps(request), text=True)


def plan(request, *options):
    return json.loads(run(request, "--json", *options))


def one_candidate(interviews, staff):
    """Makes a request for all of these interviews, from each interviewer's skills and hours."""
    return {
        "interviews": interviews,
        "interviewers": [
            {"name": f"i{number}", "skills": skills, "weekly_limit": 2**63 - 1, "hours": [hours]}
            for number, (skills, hours) in enumerate(staff)
        ],
        "candidates": [{"name": "Kim", "needs": list(interviews), "available": ["2027-01-11"]}],
    }


def times_of(day):
    return day["date"], [(each["skill"], each["time"]) for each in day["sessions"]]


Seat = namedtuple("Seat", "name date start end")


def seats_in(day):
    return [
        Seat(name, day["date"], *each["time"].split("-"))
        for each in day["sessions"]
        for name in each["panel"]
    ]


def are_at_once(one, other):
    return one[:2] == other[:2] and one.start < other.end and other.start < one.end


class LargeRequests(unittest.TestCase):
    def test_a_hidden_schedule_for_400_is_matched(self):
        summary = plan(make_request.planted(400, 80, weeks=2))["summary"]
        self.assertEqual(summary, {"candidates": 400, "booked": 400, "booked_by_old_scheduler": 310})

    def test_a_hidden_schedule_for_400_who_are_free_all_fortnight_is_matched(self):
        request = make_request.planted(400, 80, weeks=2)
        dates = {period[:10] for each in request["candidates"] for period in each["available"]}
        for candidate in request["candidates"]:
            candidate["available"] += [f"{day} 09:00-17:00" for day in sorted(dates)]

        # The limits only just allow everyone, and one candidate takes more than the default effort.
        self.assertEqual([each["is_certain"] for each in plan(request)["unbooked"]], [False])
        self.assertEqual(plan(request, "--effort", "4")["unbooked"], [])

    def test_a_hidden_schedule_for_2000_is_matched(self):
        summary = plan(make_request.planted(2000, 400, weeks=4))["summary"]
        self.assertEqual(summary["booked_by_old_scheduler"], 1801)
        self.assertEqual(summary["booked"], 2000)

    def test_no_day_is_left_in_doubt_in_a_crowded_fortnight(self):
        request = make_request.crowded(200, 80, weeks=2)
        report = plan(request)
        self.assertEqual((len(report["bookings"]), len(report["unbooked"])), (191, 9))
        for shortage in report["unbooked"]:
            self.assertTrue(shortage["scarce_skills"], shortage)

        text = run(request)
        self.assertEqual(sum(each["is_certain"] for each in report["unbooked"]), 6)
        self.assertEqual(text.count("may name fewer skills"), 3)
        self.assertNotIn("may find a day", text)

    def test_a_report_feeds_the_next_request_and_its_loads_add_up(self):
        request = make_request.crowded(200, 80, weeks=2)
        earlier = plan({**request, "candidates": request["candidates"][:120]})["bookings"]
        confirmed = {name: {**earlier[name], "confirmed": True} for name in list(earlier)[::2]}
        report = plan({**request, "bookings": earlier | confirmed})
        booked = report["bookings"]
        self.assertGreater(booked.keys(), earlier.keys())
        self.assertEqual({name: day for name, day in booked.items() if day["confirmed"]}, confirmed)

        counts = Counter()
        for booking in booked.values():
            day = date.fromisoformat(booking["date"])
            week = str(day - timedelta(day.weekday()))
            counts.update((week, name) for each in booking["sessions"] for name in each["panel"])
        for load in report["loads"]:
            self.assertEqual(load["interviews"], counts.pop((load["week"], load["interviewer"]), 0))
            self.assertLessEqual(load["interviews"], load["limit"])
        self.assertFalse(counts)

    def test_a_finished_fortnight_has_only_its_real_clashes(self):
        request = make_request.planted(400, 80, weeks=2)
        finished = {name: {**day, "confirmed": True} for name, day in plan(request)["bookings"].items()}
        for candidate in request["candidates"]:
            candidate["available"] = []
        day = finished["c0"]
        session = day["sessions"][0]
        [absent] = [each for each in request["interviewers"] if each["name"] == session["panel"][0]]
        absent["busy"].append(f"{day['date']} {session['time']}")

        report = plan({**request, "bookings": finished})
        self.assertEqual(report["bookings"], finished)
        self.assertEqual(
            report["calendar_clashes"],
            [{"candidate": "c0", "skill": session["skill"], "interviewer": absent["name"]}],
        )

    def test_an_unbroken_fortnight_is_given_its_shape_and_then_stays_put(self):
        request = make_request.crowded(200, 80, weeks=2)
        request = make_request.shaped({**request, "bookings": plan(request)["bookings"]})
        report = plan(request)
        for day in report["bookings"].values():
            self.assertNotIn("manager", [each["skill"] for each in day["sessions"][:-1]])

        # Every period is five hours, which is too short for five interviews, a break and lunch. Only
        # in one that opens at noon can such a day start late enough to need no lunch.
        no_room = [
            each["name"]
            for each in request["candidates"]
            if len(each["needs"]) == 5 and not any("12:00-" in period for period in each["available"])
        ]
        reasons = {each["candidate"]: each["reason"] for each in report["unbooked"]}
        self.assertEqual(reasons, dict.fromkeys(no_room, "no_room_for_breaks"))
        again = plan({**request, "bookings": report["bookings"]})
        self.assertEqual(again["bookings"], report["bookings"])

    def test_offered_days_keep_their_times_in_a_crowd_when_every_interviewer_is_replaced(self):
        request = make_request.crowded(400, 80, weeks=2)
        offered = plan({**request, "candidates": request["candidates"][:100]})["bookings"]
        for interviewer in request["interviewers"]:
            interviewer.update(name=f"new {interviewer['name']}", weekly_limit=100, busy=[])
        request["interviewers"] += [
            {**each, "name": f"other {each['name']}"} for each in request["interviewers"]
        ]

        report = plan({**request, "bookings": offered})
        for name, day in offered.items():
            self.assertEqual(report["statuses"][name], "revised")
            self.assertEqual(times_of(report["bookings"][name]), times_of(day))

    def test_2000_days_change_just_the_names_that_they_have_to(self):
        request = make_request.planted(2000, 400, weeks=4)
        offered = plan(request)["bookings"]
        for interviewer in request["interviewers"]:
            interviewer["weekly_limit"] *= 2
        left = {each["name"] for each in request["interviewers"][::40]}
        for interviewer in request["interviewers"][::40]:
            interviewer["name"] = f"new {interviewer['name']}"

        booked = plan({**request, "bookings": offered})["bookings"]
        stand_ins = []
        for name, day in offered.items():
            self.assertEqual(times_of(booked[name]), times_of(day))
            for before, after in zip(seats_in(day), seats_in(booked[name]), strict=True):
                # Someone who is still here only loses a seat by standing in on an earlier day.
                is_taken = any(are_at_once(before, each) for each in stand_ins)
                self.assertEqual(before != after, before.name in left or is_taken)
                if before != after:
                    stand_ins.append(after)

    def test_1000_days_get_the_next_best_stand_in_when_new_days_need_the_best(self):
        def person(name, skills, limit):
            return {"name": name, "skills": skills, "weekly_limit": limit, "hours": ["Mon-Sun"]}

        candidates, offered = [], {}
        for number in range(1000):
            day, hour = str(date(2027, 1, 11) + timedelta(number // 10)), 10 + number % 10
            time = f"{hour}:00-{hour + 1}:00"
            session = {"skill": "coding", "time": time, "panel": ["Ada"]}
            offered[f"offered {number}"] = {"confirmed": False, "date": day, "sessions": [session]}
            candidates += [
                {"name": f"offered {number}", "needs": ["coding"], "available": [day]},
                {"name": f"new {number}", "needs": ["design"], "available": [f"{day} {time}"]},
            ]

        coders = [person(f"i{number}", ["coding"], 10) for number in range(10)]
        request = {
            "interviews": {"coding": {"minutes": 60}, "design": {"minutes": 60}},
            "interviewers": [person("Bo", ["coding", "design"], 1000), *coders],
            "candidates": candidates,
            "bookings": offered,
        }

        # Each takes a turn, since the earlier days count against their room.
        booked = plan(request)["bookings"]
        for number, (name, day) in enumerate(offered.items()):
            self.assertEqual(times_of(booked[name]), times_of(day))
            self.assertEqual(booked[name]["sessions"][0]["panel"], [f"i{number % 10}"])


class OddShapes(unittest.TestCase):
    def test_twelve_interviews_that_only_fit_backward(self):
        interviews = {f"s{number}": {"minutes": 60} for number in range(12)}
        staff = [([f"s{at}"], f"Mon {21 - at}:00-{22 - at}:00") for at in range(12)]
        sessions = plan(one_candidate(interviews, staff))["bookings"]["Kim"]["sessions"]
        self.assertEqual([each["skill"] for each in sessions], list(reversed(interviews)))

    def test_twelve_interviews_that_only_fit_backward_with_breaks_and_lunch(self):
        interviews = {f"s{number}": {"minutes": 60} for number in range(12)}
        hours = [23, 22, 20, 19, 17, 16, 13, 12, 10, 9, 7, 6]
        staff = [([f"s{at}"], f"Mon {hour:02}:00-{hour + 1:02}:00") for at, hour in enumerate(hours)]
        request = one_candidate(interviews, staff)
        request["breaks"] = {"after_minutes": 120, "minutes": 60}
        request["lunch"] = {"minutes": 120, "within": "13:30-16:00"}
        sessions = plan(request)["bookings"]["Kim"]["sessions"]
        self.assertEqual([each["skill"] for each in sessions], list(reversed(interviews)))

    def test_pauses_that_would_run_past_midnight(self):
        interviews = {f"s{number}": {"minutes": 1} for number in range(900)}
        request = one_candidate(interviews, [([skill], "Mon") for skill in interviews])
        for minutes in [1, 1440]:
            request["breaks"] = {"after_minutes": 1, "minutes": minutes}
            self.assertEqual(plan(request)["unbooked"][0]["reason"], "no_room_for_breaks")

    def test_the_largest_panel_size(self):
        interviews = {skill: {"minutes": 60, "panel_size": 2**63 - 1} for skill in "ab"}
        [shortage] = plan(one_candidate(interviews, [(["a", "b"], "Mon")]))["unbooked"]
        self.assertEqual(shortage["reason"], "too_few_qualified")

    def test_the_deepest_search_fits_on_the_stack(self):
        interviews = {f"s{number}": {"minutes": 60, "panel_size": 98} for number in range(10)}
        staff = [([skill], "Mon 23:00-24:00" if skill == "s0" else "Mon") for skill in interviews]
        summary = plan(one_candidate(interviews, staff * 98))["summary"]
        self.assertEqual(summary, {"candidates": 1, "booked": 1, "booked_by_old_scheduler": 0})

    def test_an_easy_day_with_more_seats_than_that_is_booked_at_the_lowest_effort(self):
        interviews = {f"s{number}": {"minutes": 60, "panel_size": 110} for number in range(10)}
        staff = [(["s0", "s9"], "Mon")] * 110 + [([f"s{at}"], "Mon") for at in range(9)] * 110
        summary = plan(one_candidate(interviews, staff), "--effort", "1")["summary"]
        self.assertEqual(summary, {"candidates": 1, "booked": 1, "booked_by_old_scheduler": 0})

    def test_half_of_980_seats_get_stand_ins(self):
        interviews = {f"s{number}": {"minutes": 60, "panel_size": 98} for number in range(10)}
        request = one_candidate(interviews, [([skill], "Mon") for skill in interviews] * 98)
        day = plan(request)["bookings"]["Kim"]
        offered = json.loads(json.dumps(day))
        for session in offered["sessions"]:
            session["panel"][::2] = [f"former {name}" for name in session["panel"][::2]]
        self.assertEqual(plan({**request, "bookings": {"Kim": offered}})["bookings"]["Kim"], day)


unittest.main()
