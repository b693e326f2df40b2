#!/usr/bin/env python3
"""Checks that the same seed gives the same plan, and another gives another."""
from forests import EXAMPLE, report

plan = report(EXAMPLE)
assert report(EXAMPLE) == plan, "the same seed gave another plan"
assert report(EXAMPLE, seed=2) != plan, "the seed made no difference"
