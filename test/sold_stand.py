#!/usr/bin/env python3
"""Checks the plans for the example with D3 sold."""
from forests import change_row, example, outcome, table

folder = example("sold")
change_row(folder, "stands.csv", "D3", sold="yes")

# It's cut once, in the first decade, on every seed and however short the search.
for seed in range(1, 6):
    for rounds in [1, 200]:
        harvests = table(folder, "harvests", seed=seed, rounds=rounds)
        cuts = [",".join(row.values()) for row in harvests if row["stand"] == "D3"]
        assert cuts == ["1,River,D3,15.30,130,11934"], f"{seed=}, {rounds=}: {cuts}"

# The rest of the plan still meets the goal in all ten decades.
assert outcome(folder).decades_met == 10
