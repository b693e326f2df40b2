#!/usr/bin/env python3
"""Checks that a dear bridge that's never built doesn't raise the bill for the other roads."""
from forests import fir_forest, on_five_seeds

STANDS = [(10 + i % 13, 70 + i * 37 % 180, f"R{i // 20}") for i in range(400)]
ROADS = [(f"R{k}", "", 0, 1_000) for k in range(20)]

# The stand behind the bridge is the only old forest. One road a decade costs 10,000.
for build_cost in [10_000_000, 1_000_000_000]:
    for required in [10, 0]:
        folder = fir_forest(
            f"bridge_{build_cost}_old_{required}",
            STANDS + [(10, 500, "Bridge")],
            ROADS + [("Bridge", "", build_cost, 1_000)],
            timber_goal=120_000,
            old_forest_age=400,
            min_old_forest_area=required,
        )
        for plan in on_five_seeds(folder):
            assert plan.decades_met == 10 and plan.bill <= 11_000, f"{folder}: {plan}"
