#!/usr/bin/env python3
"""Compares the built program with a plain jump flood, and decodes its PNG with zlib.

The other tests run vector code a lane at a time. This one runs the real instructions.
"""
import collections
import hashlib
import json
import math
import os
import random
import struct
import subprocess
import zlib

GROUND_INKS = 16  # The others are for lines and marks.
TAP_INK = 21
inks_seen = set()


def squared(a, b):
    return (a[0] - b[0]) ** 2 + (a[1] - b[1]) ** 2


def plain_flood(width, height, taps):
    """Returns each pixel's tap. Both are (y, x), so the smaller tap wins a tie."""
    grid = {tap: tap for tap in taps}
    for step in [2**k for k in range(14, -1, -1) if 2**k < max(width, height)] + [2, 1]:
        before, grid = grid, {}
        for y in range(height):
            for x in range(width):
                around = [(y + dy, x + dx) for dy in (-step, 0, step) for dx in (-step, 0, step)]
                seen = [before[pixel] for pixel in around if pixel in before]
                if seen:
                    grid[y, x] = min(seen, key=lambda tap: (squared(tap, (y, x)), tap))
    return grid


def check_png(path):
    """Returns the picture's rows, its width and its palette."""
    data = open(path, "rb").read()
    assert data[:8] == b"\x89PNG\r\n\x1a\n"
    chunks, at = collections.defaultdict(bytes), 8
    while at < len(data):
        end = at + 8 + int.from_bytes(data[at : at + 4], "big")
        assert zlib.crc32(data[at + 4 : end]) == int.from_bytes(data[end : end + 4], "big")
        chunks[data[at + 4 : at + 8]] += data[at + 8 : end]
        at = end + 4
    width, height = struct.unpack(">II", chunks[b"IHDR"][:8])
    rows = zlib.decompress(chunks[b"IDAT"])
    assert len(rows) == (width + 1) * height
    assert max(rows) < len(chunks[b"PLTE"]) // 3
    return rows, width, chunks[b"PLTE"]


def check_colors(path, width, height, grid, limit):
    """Near ground has to be blue and far ground orange or red, whether it's hatched or not."""
    rows, picture_width, palette = check_png(path)
    left, top = (picture_width - width) // 2, 24 * max((max(width, height) + 500) // 1000, 1)
    for (y, x), tap in grid.items():
        ink = rows[(top + y) * (picture_width + 1) + 1 + left + x]
        if ink < GROUND_INKS:
            red, _, blue = palette[3 * ink : 3 * ink + 3]
            assert (red > blue) == (squared((y, x), tap) > limit * limit), (x, y, ink)
            inks_seen.add(ink)


def map_rectangle(width, height, taps, limit):
    """Maps and checks it all at a meter a pixel, with a camper on each. Returns the report's lines."""
    outline = [[0, 0], [width, 0], [width, -height], [0, -height]]
    plan = {
        "name": "Test",
        "boundary": outline,
        "camps": [{"name": "All", "campers": width * height, "outline": outline}],
        "taps": [{"name": "T", "at": [x + 0.5, -y - 0.5]} for y, x in taps],
    }
    with open("plan.json", "w") as file:
        json.dump(plan, file)
    options = ["--size", str(max(width, height)), "--limit", str(limit), "-o", "map.png"]
    options += ["--check", str(width * height)]
    return subprocess.check_output(
        [os.environ["PROGRAM"], "map", "plan.json", *options], encoding="utf-8"
    ).splitlines()


def ring(side, count):
    """Spaces taps around a circle, whose thin catchments the flood misses."""
    angles = [math.tau * i / count for i in range(count)]
    return [
        (int(side * (0.5 - 0.45 * math.sin(a))), int(side * (0.5 + 0.45 * math.cos(a))))
        for a in angles
    ]


def compare(width, height, taps, limit):
    """Returns the number of misses."""
    lines = map_rectangle(width, height, taps, limit)
    grid = plain_flood(width, height, taps)
    check_colors("map.png", width, height, grid, limit)

    distances = collections.defaultdict(list)
    for pixel, tap in grid.items():
        distances[tap].append(math.sqrt(squared(pixel, tap)))
    for i, tap in enumerate(taps):
        served = f"{len(distances[tap]):,}"
        far = f"{sum(distance > limit for distance in distances[tap]):,}"
        farthest = f"{math.ceil(max(distances[tap]) * 100) / 100:.2f}"
        expected = [str(i + 1), "T", served, served, served, farthest, far, far]
        assert lines[4 + i].split() == expected, (lines[4 + i], expected)

    excesses = [
        math.sqrt(squared(pixel, tap)) - math.sqrt(min(squared(pixel, other) for other in taps))
        for pixel, tap in grid.items()
    ]
    misses, worst = sum(excess > 0 for excess in excesses), math.ceil(max(excesses) * 100) / 100
    outcome = f": {misses:,} missed the nearest tap, by at most {worst:.2f} m."
    assert lines[-1].endswith(outcome if misses else ": none missed its nearest tap."), outcome
    return misses


rng = random.Random(1)
assert compare(32, 16, [(9, 20), (0, 26), (1, 12), (2, 20)], 10) == 6
# A spacing above 1 puts the taps on a lattice, where many pixels are tied. 150 taps are enough to
# share the flood of runs among cores, and 400 on a small grid get the flood of pixels.
cases = [(131, 97, 1, 60), (67, 140, 4, 90), (16384, 2, 2, 5), (190, 170, 1, 150), (50, 40, 1, 400)]
for width, height, spacing, count in cases:
    places = [(y, x) for y in range(0, height, spacing) for x in range(0, width, spacing)]
    compare(width, height, rng.sample(places, count), 10)

# These misses are in the first and last of the check's batches, and then only in a middle one.
assert compare(100, 100, ring(100, 25), 30) == 12
assert compare(128, 128, ring(128, 34), 30) == 2

# These span its rounds. The grid is too large for `plain_flood`, so they were counted once, in C.
last_line = map_rectangle(2000, 2000, ring(2000, 628), 100)[-1]
assert last_line.endswith(": 84 missed the nearest tap, by at most 0.14 m."), last_line

# The maps above showed every band, both plain and hatched.
assert len(inks_seen) == GROUND_INKS, inks_seen

# The last two taps are on the edges, with a dot above and below each. Four digits don't fit in the
# margin, so both numbers have to go on the inner side.
blockers = [(y, x) for y in (790, 810) for x in (0, 1599)]
map_rectangle(1600, 1600, blockers + [(0, x) for x in range(1000)] + [(800, 0), (800, 1599)], 100)
rows, width, _ = check_png("map.png")
row = rows[(24 + 800) * (width + 1) + 1 :][:width]
for inward in (row, row[::-1]):
    assert TAP_INK not in inward[:20] and TAP_INK in inward[30:53]

# These pictures are those of a version that flooded and drew a pixel at a time. A change that's meant
# to alter the sample's picture or report has to renew the hashes.
for size, expected in [(2000, "67ea74f3b0fb8f84"), (4000, "efb6e987a99a0350")]:
    options = ["--size", str(size), "-o", "map.png"]
    report = subprocess.check_output([os.environ["PROGRAM"], "sample", *options])
    assert hashlib.sha256(check_png("map.png")[0] + report).hexdigest()[:16] == expected, size
