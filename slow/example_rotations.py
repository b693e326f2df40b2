#!/usr/bin/env python3
"""Checks that with later cuts, the example meets its goals for 30 decades, on seeds 1 to 5.

A run may take three times as long as with neither setting, so they're timed one at a time. It takes
a minute or two. Usage: PROGRAM=tmp/harvest slow/example_rotations.py
"""
import csv
import json
import os
import pathlib
import shutil
import subprocess
import tempfile
import time

EXAMPLE = pathlib.Path(__file__).parent.parent / "example"

# The goal, and the timber that has to be left.
CASES = [(30_000, 0), (26_000, 330_000)]


def timed_decades(seed, **settings):
    with tempfile.TemporaryDirectory() as temporary:
        folder = shutil.copytree(EXAMPLE, pathlib.Path(temporary) / "forest")
        council = json.loads((folder / "council.json").read_text())
        council.update(decades=30, timber_tolerance_percent=5, **settings)
        (folder / "council.json").write_text(json.dumps(council))

        start = time.monotonic()
        command = [os.environ["PROGRAM"], folder, "--seed", str(seed), "--csv", "decades"]
        rows = list(csv.DictReader(subprocess.check_output(command, text=True).splitlines()))
        return rows, time.monotonic() - start


for goal, left in CASES:
    for seed in range(1, 6):
        _, plain = timed_decades(seed, timber_goal=goal)
        rows, taken = timed_decades(
            seed, timber_goal=goal, max_cuts_per_stand=4, min_timber_left=left
        )
        case = f"{goal=}, {seed=}"
        assert [row["goal"] for row in rows] == ["met"] * 30, case
        assert int(rows[-1]["timber_left"]) >= left, case
        assert taken <= 3 * plain, f"{case}: {taken:.1f} s, against {plain:.1f} s"
