#!/usr/bin/env python3
"""Checks that however the roads join each other, a plan takes at most five times as long as if they
all joined the highway."""
import random

from forests import fir_forest, timed_outcome

ROADS = 1_000
rng = random.Random(1)
STANDS = [(rng.randint(5, 25), rng.randint(20, 250), f"R{i % ROADS}") for i in range(2 * ROADS)]

# For each layout, the road that road k joins.
LAYOUTS = {
    "chain": lambda k: k - 1,
    "comb": lambda k: k - 1 if k % 2 else k - 2,
    "fan_at_the_end": lambda k: min(k - 1, ROADS // 2),
    "side_valleys": lambda k: k - 1 if k % 50 else k - 25,
    "wandering": lambda k: rng.randint(k - 4, k - 1),
}


def seconds_for(name, joins, costs):
    roads = []
    for k, cost in enumerate(costs):
        joined = joins(k)
        roads.append((f"R{k}", f"R{joined}" if joined >= 0 else "", *cost))
    folder = fir_forest(name, STANDS, roads, timber_goal=None, min_old_forest_area=0)
    return timed_outcome(folder, seed=1, rounds=1_500)[1]


for proposed in [0, 0.3]:
    costs = [(5_000 * (rng.random() < proposed), rng.randint(0, 900)) for _ in range(ROADS)]
    usual = seconds_for(f"highway_{proposed}", lambda k: -1, costs)
    for name, joins in LAYOUTS.items():
        taken = seconds_for(f"{name}_{proposed}", joins, costs)
        assert taken <= 5 * usual, f"{name}, {proposed=}: {taken:.1f} s, against {usual:.1f} s"
