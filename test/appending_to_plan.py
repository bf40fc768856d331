#!/usr/bin/env python3
"""Appends each of a run's streams to its plan, however the run ends. The plan must never change."""
import itertools
import json
import os
import pathlib
import subprocess

PLAN = {
    "name": "Fair",
    "boundary": [[0, 0], [300, 0], [0, 300]],
    "camps": [],
    "taps": [{"name": "Gate", "at": [9, 9]}],
}

# A plan, its options, and the exit code if standard output is elsewhere, and if it's the plan.
RUNS = [
    (json.dumps(PLAN), "-o map.png", 0, 2),
    (json.dumps(PLAN), "-o map.png --size 9", 1, 1),
    (json.dumps(PLAN)[:-1], "-o map.png", 1, 1),
    (json.dumps(PLAN), "-o plan.json", 2, 2),
    (json.dumps(PLAN), "-o /dev/stdout", 2, 2),
    (json.dumps(PLAN), "-o no/map.png", 3, 2),
]

plan, image = pathlib.Path("plan.json"), pathlib.Path("map.png")
plan.touch()
os.link(plan, "hard")
os.symlink(plan, "soft")

names = ["plan.json", "hard", "soft"]
streams = [["stdout"], ["stderr"], ["stdout", "stderr"]]
cases = itertools.product(["map", "suggest"], names, streams, RUNS, [None, b"an earlier image"])
for command, name, appended, run, old_image in cases:
    contents, options, usual_code, refused_code = run
    case = f"{command} {name} {options}, with {' and '.join(appended)} appended to the plan"
    plan.write_text(contents)
    image.unlink(missing_ok=True)
    if old_image:
        image.write_bytes(old_image)
    with plan.open("a") as file:
        targets = {s: file if s in appended else subprocess.PIPE for s in ["stdout", "stderr"]}
        result = subprocess.run([os.environ["PROGRAM"], command, name, *options.split()], **targets)

    assert plan.read_text() == contents, f"the plan changed: {case}"
    assert result.returncode == (refused_code if "stdout" in appended else usual_code), case
    if result.returncode != 0:
        assert (image.read_bytes() if image.exists() else None) == old_image, case

    # A run that's only wrong in where its report goes says so.
    if appended == ["stdout"] and usual_code == 0:
        message = f"tapmap: {name} is standard output, where the report goes\n"
        assert result.stderr.decode() == message, case

    # If either stream is free, it has the report or the reason.
    assert len(appended) == 2 or result.stdout or result.stderr, case
