#!/usr/bin/env python3
"""Checks what the leanest decade gets where old forest or the timber left is tight."""
from forests import example, fir_forest, on_five_seeds


def old_growth(folder, areas, required, goal):
    stands, roads = [(area, 300, "Main") for area in areas], [("Main", "", 0, 0)]
    return fir_forest(
        folder, stands, roads, decades=20, min_old_forest_area=required, timber_goal=goal
    )


MIXED = [5 + i % 21 for i in range(100)]

# Each forest, and the least that any of its decades may get.
CASES = [
    (old_growth("mixed", MIXED, 1_314, None), 6_300),
    (old_growth("mixed_with_goal", MIXED, 1_314, 30_000), 6_300),
    (old_growth("even", [10] * 1_000, 9_200, None), 45_000),
    (example("much_left", min_timber_left=500_000, timber_goal=None), 4_700),
    (example("much_left_with_goal", min_timber_left=500_000), 4_700),
    (example("less_left", min_timber_left=480_000, timber_goal=None), 6_700),
    (example("less_left_with_goal", min_timber_left=480_000), 6_700),
]

for folder, least in CASES:
    leanest = [plan.leanest for plan in on_five_seeds(folder)]
    assert min(leanest) >= least, f"{folder}: {leanest}, where {least} is wanted"
