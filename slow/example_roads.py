#!/usr/bin/env python3
"""Checks which roads the example's plans build, at several goals and on seeds 1 to 10.

It takes a few minutes of processor time. Usage: PROGRAM=tmp/harvest slow/example_roads.py
"""
import concurrent.futures
import csv
import os
import pathlib
import shutil
import subprocess
import tempfile

EXAMPLE = pathlib.Path(__file__).parent.parent / "example"

# The goal, Cedar Flat's build_cost, and the sets of roads that a plan may build.
CASES = [
    (22_000, 85_000, [[]]),
    (25_000, 85_000, [[]]),
    (27_000, 85_000, [[]]),
    (30_000, 85_000, [[], ["Upper Ridge"], ["Cedar Flat"]]),
    (30_000, 5_000_000, [[], ["Upper Ridge"]]),
]


def replace_in(path, old, new):
    text = path.read_text()
    assert text.count(old) == 1, path
    path.write_text(text.replace(old, new))


def printed(folder, seed, table):
    command = [os.environ["PROGRAM"], folder, "--seed", str(seed), "--csv", table]
    return list(csv.DictReader(subprocess.check_output(command, text=True).splitlines()))


def check(goal, cedar_flat, allowed, seed):
    with tempfile.TemporaryDirectory() as temporary:
        folder = shutil.copytree(EXAMPLE, pathlib.Path(temporary) / "forest")
        replace_in(folder / "council.json", "30000", str(goal))
        replace_in(folder / "roads.csv", "85000", str(cedar_flat))
        met = [row["goal"] for row in printed(folder, seed, "decades")].count("met")
        built = [row["road"] for row in printed(folder, seed, "roads") if row["work"] == "build"]
    assert met == 10 and built in allowed, f"{goal=}, {cedar_flat=}, {seed=}: {met=}, {built=}"


with concurrent.futures.ThreadPoolExecutor(os.cpu_count()) as pool:
    for result in [pool.submit(check, *case, seed) for case in CASES for seed in range(1, 11)]:
        result.result()
