#!/usr/bin/env python3
"""Damages fleets for real, repairs them with $PROGRAM, and compares the results with the truth.

It covers what the exhaustive model in src/ is too small for: wide fields, both byte orders and
bytes. One large fleet has unrelated layouts, and many small ones have layouts that nearly agree.
Each is then run again with measured values, and all of those runs again with safe values.
An argument sets the number of records in the large one.
"""
import sys
from collections import Counter

from fleet_checks import (
    DOES_NOT_FIT, EDIT_LOST, NO_SUCH_SOURCE, OVERWRITTEN, WRITTEN, check_measured, check_repair,
    check_safe, check_same_lists,
)
from fleet_draws import draw_layout, draw_similar_layout
from fleet_model import OVERHANG
from fleet_runs import Fleet, Run

# The kinds of result that the fleets have to show, so that no check passes for want of a case.
STATUSES = ["untouched", "recoverable", "lost"]
MISSED = [f"missed and {status}" for status in STATUSES]
REASONS = [OVERWRITTEN, EDIT_LOST, DOES_NOT_FIT, NO_SUCH_SOURCE]
LISTED = ["undeclared", "unchanged", "unmatched with a value", "unmatched with none", "ready"]
NOT_WRITTEN = ["not asked for", "conflict", "needs --apply-missed"]
SAFE = ["safe value written", "safe value withheld", "no safe value"]
RESULTS = STATUSES + MISSED + REASONS + LISTED + WRITTEN + NOT_WRITTEN + SAFE
AGREED = [f"agreed and {status}" for status in STATUSES]


def check_fleet(fleet, seen):
    plain, applied = Run(fleet, apply_missed=False), Run(fleet, apply_missed=True)
    check_repair(plain, seen)
    check_repair(applied, seen)
    check_same_lists(applied, plain, ["remeasure.csv", "unmatched.csv"])

    given = fleet.write_sheets(plain.rows_by_field("remeasure.csv"))
    runs = [plain, applied]
    for before in plain, applied:
        run = Run(fleet, before.apply_missed, has_sheets=True)
        check_measured(run, before, given, seen)
        runs.append(run)

    safe = fleet.write_safe_layout("real", fleet.real)
    fleet.write_safe_layout("wrong", fleet.wrong)
    for before in runs:
        run = Run(fleet, before.apply_missed, before.has_sheets, has_safe_values=True)
        check_safe(run, before, safe, seen)


def check_fleets(fleets, expected):
    seen = Counter()
    for fleet in fleets:
        check_fleet(fleet, seen)
    print(dict(seen))
    assert set(expected) <= set(seen) <= set(RESULTS + AGREED), f"the kinds of result: {seen}"


def similar_fleet(number):
    real = draw_layout(40)
    return Fleet(f"similar-{number}", 40, real, draw_similar_layout(real, 40), 100)


count = int(sys.argv[1]) if sys.argv[1:] else 5000
check_fleets([Fleet("large", 256, draw_layout(256), draw_layout(256 + OVERHANG), count)], RESULTS)
check_fleets(map(similar_fleet, range(40)), RESULTS + AGREED)
