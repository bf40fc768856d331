#!/usr/bin/env python3
"""Maps outlines of 100,000 corners with the built program, with and without two corners swapped."""
import json
import math
import os
import subprocess

CORNERS = 100_000


def warnings(outline, seconds):
    plan = {"name": "Test", "boundary": outline, "camps": [], "taps": [{"name": "T", "at": [0, 0]}]}
    with open("plan.json", "w") as file:
        json.dump(plan, file)
    command = [os.environ["PROGRAM"], "map", "plan.json", "-o", "/dev/null"]
    report = subprocess.check_output(command, encoding="utf-8", timeout=seconds)
    return [line for line in report.splitlines() if "crosses itself" in line]


angles = [math.tau * i / CORNERS for i in range(CORNERS)]
circle = [(1000 * math.cos(angle), 1000 * math.sin(angle)) for angle in angles]
assert warnings(circle, 1) == []

circle[20_000], circle[70_000] = circle[70_000], circle[20_000]
assert len(warnings(circle, 1)) == 1

# The sweep meets all of this saw's edges at once, and they lean over each other.
saw = [(i / 50 + i % 2 * 500, i % 2) for i in range(CORNERS - 3)] + [(2000, -9), (0, -9), (0, -1)]
assert warnings(saw, 10) == []

saw[-2:] = [(0, -1), (9, -9)]
assert warnings(saw, 10) == [
    "The boundary crosses itself where edge 99998-99999 meets edge 100000-1: check its corners."
]
