#!/usr/bin/env python3
"""Checks that a plan that couldn't be written in full isn't taken for a finished one."""
import pathlib
import subprocess

from forests import EXAMPLE, command

FULL = pathlib.Path("/dev/full")

if FULL.is_char_device():
    with FULL.open("w") as full:
        run = subprocess.run(command(EXAMPLE, rounds=1), stdout=full, stderr=subprocess.PIPE)
    assert run.returncode == 3, run
    assert run.stderr.startswith(b"harvest: the output is incomplete"), run
