#!/usr/bin/env python3
"""Tests the old scheduler by itself, as the plain Python module that it is."""

import sys
import unittest
from datetime import date
from pathlib import Path

sys.dont_write_bytecode = True
sys.path.insert(0, str(Path(__file__).resolve().parent.parent / "legacy"))

from old_scheduler import (
    Booking, Breaks, Candidate, Dated, Interview, Interviewer, Lunch, Period, Session, Weekly, book,
    free_periods,
)

MONDAY, SUNDAY, NEXT_MONDAY = date(2027, 1, 11), date(2027, 1, 17), date(2027, 1, 18)
CODING, DESIGN = Interview("coding", 60, 1), Interview("design", 60, 1)
MORNING = [Period(MONDAY, 540, 720)]


def coding_with_ada(start, confirmed=False):
    return Booking(MONDAY, [Session("coding", start, start + 60, ["Ada"])], confirmed)


class FreePeriods(unittest.TestCase):
    def test_meetings_are_cut_out_of_working_hours(self):
        hours = [Weekly([1], 720, 1020), Weekly([1], 540, 720)]
        busy = [Weekly([1], 600, 660), Dated(MONDAY, MONDAY, 630, 690), Weekly([1], 990, 1100)]
        self.assertEqual(
            free_periods(hours, busy, [SUNDAY, MONDAY, MONDAY]),
            [Period(MONDAY, 540, 600), Period(MONDAY, 690, 990)],
        )


class FirstComeBooking(unittest.TestCase):
    ada = Interviewer("Ada", ["coding", "design"], 5, MORNING)
    kim, lee = Candidate("Kim", [CODING], MORNING), Candidate("Lee", [CODING], MORNING)

    def test_the_first_to_arrive_gets_the_earliest_time(self):
        self.assertEqual(
            book([self.kim, self.lee], [self.ada], {}, 15),
            {"Kim": coding_with_ada(540), "Lee": coding_with_ada(600)},
        )

    def test_a_choice_of_interviewer_is_never_undone(self):
        bo = Interviewer("Bo", ["coding"], 5, MORNING)
        kim = Candidate("Kim", [CODING, DESIGN], MORNING)
        self.assertEqual(book([kim], [self.ada, bo], {}, 15), {})
        self.assertIn("Kim", book([kim], [bo, self.ada], {}, 15))

    def test_the_weekly_limit_starts_again_on_monday(self):
        periods = [Period(day, 540, 600) for day in (MONDAY, SUNDAY, NEXT_MONDAY)]
        candidates = [Candidate(name, [CODING], [period]) for name, period in zip("abc", periods)]
        ada = Interviewer("Ada", ["coding"], 1, periods)
        self.assertEqual(list(book(candidates, [ada], {}, 15)), ["a", "c"])

    def test_an_existing_booking_that_works_is_kept(self):
        self.assertEqual(
            book([self.kim, self.lee], [self.ada], {"Lee": coding_with_ada(550)}, 15),
            {"Kim": coding_with_ada(615), "Lee": coding_with_ada(550)},
        )

    def test_only_a_confirmed_booking_stays_outside_free_periods(self):
        for confirmed, start in [(True, 900), (False, 540)]:
            booked = book([self.kim], [self.ada], {"Kim": coding_with_ada(900, confirmed)}, 15)
            self.assertEqual(booked, {"Kim": coding_with_ada(start, confirmed)})


class ShapedDays(unittest.TestCase):
    def day(self, interviews, start, **settings):
        free = [Period(MONDAY, start, 1440)]
        staff = [Interviewer(each.skill, [each.skill], 1, free) for each in interviews]
        booking = book([Candidate("Kim", interviews, free)], staff, {}, 15, **settings)["Kim"]
        return [(session.skill, session.start) for session in booking.sessions]

    def test_interviews_go_by_stage_and_then_as_listed(self):
        self.assertEqual(
            self.day([Interview("manager", 45, 1, stage=2), DESIGN, CODING], 540),
            [("design", 540), ("coding", 600), ("manager", 660)],
        )

    def test_lunch_takes_the_place_of_a_break(self):
        settings = {"breaks": Breaks(90, 15), "lunch": Lunch(45, 720, 810)}
        for start, second in [(540, 615), (675, 780)]:
            self.assertEqual(
                self.day([CODING, DESIGN], start, **settings), [("coding", start), ("design", second)]
            )

    def test_a_start_is_passed_over_if_its_lunch_would_end_too_late(self):
        self.assertEqual(
            self.day([CODING, DESIGN], 720, lunch=Lunch(45, 720, 810)),
            [("coding", 735), ("design", 795)],
        )


unittest.main()
