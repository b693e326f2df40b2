#!/usr/bin/env python3
"""Checks which roads the example's plans build, at several goals and on seeds 1 to 10.

It takes a few minutes of processor time. Usage: PROGRAM=tmp/harvest slow/example_roads.py
"""
import pathlib
import sys
import tempfile

sys.path.insert(0, str(pathlib.Path(__file__).parent.parent / "test"))
from forests import built_roads, change_row, example, on_seeds, outcome

# The goal, Cedar Flat's build_cost, and the sets of roads that a plan may build.
CASES = [
    (22_000, 85_000, [[]]),
    (25_000, 85_000, [[]]),
    (27_000, 85_000, [[]]),
    (30_000, 85_000, [[], ["Upper Ridge"], ["Cedar Flat"]]),
    (30_000, 5_000_000, [[], ["Upper Ridge"]]),
]


def check(goal, cedar_flat, allowed, seed):
    with tempfile.TemporaryDirectory() as temporary:
        folder = example(f"{temporary}/forest", timber_goal=goal)
        change_row(folder, "roads.csv", "Cedar Flat", build_cost=cedar_flat)
        met, built = outcome(folder, seed=seed).decades_met, built_roads(folder, seed=seed)
    assert met == 10 and built in allowed, f"{goal=}, {cedar_flat=}, {seed=}: {met=}, {built=}"


for case in CASES:
    on_seeds(range(1, 11), lambda seed: check(*case, seed))
