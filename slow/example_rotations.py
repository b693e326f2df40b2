#!/usr/bin/env python3
"""Checks that with later cuts, the example meets its goals for 30 decades, on seeds 1 to 5.

A run may take three times as long as with neither setting, so they're timed one at a time. It takes
a minute or two. Usage: PROGRAM=tmp/harvest slow/example_rotations.py
"""
import pathlib
import sys
import tempfile
import time

sys.path.insert(0, str(pathlib.Path(__file__).parent.parent / "test"))
from forests import example, outcome

# The goal, and the timber that has to be left.
CASES = [(30_000, 0), (26_000, 330_000)]


def timed_plan(seed, **settings):
    with tempfile.TemporaryDirectory() as temporary:
        folder = example(f"{temporary}/forest", decades=30, timber_tolerance_percent=5, **settings)
        start = time.monotonic()
        return outcome(folder, seed=seed), time.monotonic() - start


for goal, left in CASES:
    for seed in range(1, 6):
        _, plain = timed_plan(seed, timber_goal=goal)
        plan, taken = timed_plan(seed, timber_goal=goal, max_cuts_per_stand=4, min_timber_left=left)
        case = f"{goal=}, {seed=}"
        assert plan.decades_met == 30 and plan.timber_left >= left, f"{case}: {plan}"
        assert taken <= 3 * plain, f"{case}: {taken:.1f} s, against {plain:.1f} s"
