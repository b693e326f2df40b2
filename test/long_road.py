#!/usr/bin/env python3
"""Checks that a road that's listed in 500 sections is planned well, and nearly as fast as 100 short
roads are.

Usage: long_road.py [SEED ...], for other seeds than 1.
"""
import sys

from forests import fir_forest, timed_outcome

STANDS = [(10 + i % 13, 20 + i * 37 % 230, f"R{i // 10}") for i in range(5_000)]
BORDERS = [(i, i - 1) for i in range(1, 5_000)]


def forest(sections):
    roads = [(f"R{k}", f"R{k - 1}" if k % sections else "", 0, 500) for k in range(500)]
    folder = f"roads_of_{sections}"
    return fir_forest(folder, STANDS, roads, BORDERS, timber_goal=None, min_old_forest_area=0)


short_roads, long_road = forest(5), forest(500)
for seed in sys.argv[1:] or [1]:
    _, usual = timed_outcome(short_roads, seed=seed)
    plan, taken = timed_outcome(long_road, seed=seed)
    assert taken <= 5 * usual, f"{seed=}: {taken:.1f} s, against {usual:.1f} s"

    # Within 5% of the best that five seeds gave when each move weighed every section.
    assert plan.leanest >= 6_826_574 * 0.95 and plan.bill <= 1_648_000 * 1.05, f"{seed=}: {plan}"
