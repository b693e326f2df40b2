#!/usr/bin/env python3
"""Checks the plans for the example: as it is, with a lower goal, and with later cuts."""
from forests import EXAMPLE, built_roads, example, outcome, report

# A plan that ignores roads spends about 400,000 on them.
plan = outcome(EXAMPLE)
assert plan.decades_met == 10 and plan.bill < 280_000, plan

[line] = [line for line in report(EXAMPLE).splitlines() if line.startswith("A8 ")]
assert line.endswith(" new road Lookout would cross protected stand A7"), line

# A lower goal needs no new road. slow/example_roads.py tries more goals and seeds.
lower = example("lower", timber_goal=25_000)
assert outcome(lower).decades_met == 10
assert built_roads(lower) == []

# Later cuts meet a goal for 30 decades, and leave the timber. slow/example_rotations.py tries more.
rotations = example(
    "rotations",
    decades=30,
    timber_goal=26_000,
    timber_tolerance_percent=5,
    max_cuts_per_stand=4,
    min_timber_left=330_000,
)
plan = outcome(rotations)
assert plan.decades_met == 30 and plan.timber_left >= 330_000, plan
