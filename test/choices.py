#!/usr/bin/env python3
"""Compares the built program's new taps with those of a search of every spot.

These sites are several blocks wide and high, which is too slow for the plain version in Stet.
"""
import functools
import json
import os
import random
import subprocess
from fractions import Fraction


def pixels_of(left, top, right, bottom):
    return {(x, y) for x in range(left, right) for y in range(top, bottom)}


def positions(pixel, mm):
    """Lists where a tap for this pixel may stand, best first, in millimeters east and south."""
    x, y = (n * mm + mm // 2 for n in pixel)
    east, south = ((n + 499) // 1000 * 1000 for n in (x, y))
    around = [(east + a, south + b) for b in (-1000, 0, 1000) for a in (-1000, 0, 1000)]
    return sorted(around, key=lambda at: (at[0] - x) ** 2 + (at[1] - y) ** 2) + [(x, y)]


def meters(mm):
    return f"{mm / 1000:.3f}".removesuffix(".000")


def plain_choices(site, camps, taps, limit, mm):
    """Yields each new tap's position, its gain, and whether no spot gained.

    The site, the taps and the limit are in pixels, which are `mm` wide.
    """
    width, height = (max(side) + 1 for side in zip(*site))
    square = pixels_of(-limit, -limit, limit + 1, limit + 1)
    disc = [(dx, dy) for dx, dy in square if dx * dx + dy * dy <= limit * limit]
    spots = {(x, y) for x, y in site if x % (limit // 10) == 0 and y % (limit // 10) == 0}

    def around(x, y):
        return frozenset((x + dx, y + dy) for dx, dy in disc)

    @functools.cache
    def gain(pixels):
        campers = sum(Fraction(n * len(pixels & area), len(area)) for n, area in camps)
        return int(campers + Fraction(1, 2)), len(pixels)

    def pixel_at(x, y):
        """The grid's east and south edges belong to its last pixels."""
        return x // mm - (x == width * mm), y // mm - (y == height * mm)

    def helps(pixel):
        return pixel in site and around(*pixel) & dry

    def remoteness(pixel):
        x, y = pixel
        return min((x - a) ** 2 + (y - b) ** 2 for a, b in taps), -y, -x

    dry = site.difference(*(around(*tap) for tap in taps))
    reached = {spot: around(*spot) & dry for spot in spots}
    while dry:
        gains = {spot: gain(pixels) for spot, pixels in reached.items() if pixels}
        most = max(gains.values(), default=None)
        chosen = max([spot for spot in gains if gains[spot] == most] or dry, key=remoteness)
        at = next(at for at in positions(chosen, mm) if helps(pixel_at(*at)))
        pixel = pixel_at(*at)
        gained = around(*pixel) & dry
        yield at, gain(gained), not gains
        taps, dry = taps + [pixel], dry - gained
        reached.update({spot: reached[spot] - gained for spot in gains if reached[spot] & gained})


def compare(width, height, limit, areas, mm, rng):
    """The site is a field with lanes off its east side. Returns how many taps weren't at spots."""
    field = rng.randrange(width // 2, width - 5)
    lanes = sorted(rng.sample(range(1, height - 2, 2), 4))
    site, boundary = pixels_of(0, 0, field, height), [(0, 0), (field, 0)]
    for y in lanes:
        site |= pixels_of(field, y, width, y + 1)
        boundary += [(field, y), (width, y), (width, y + 1), (field, y + 1)]
    boundary += [(field, height), (0, height)]

    def point(x, y):
        return [x * mm / 1000, -y * mm / 1000]

    taps = [(rng.randrange(width), rng.randrange(height)) for _ in range(rng.randint(1, 6))]
    plan = {
        "name": "Test",
        "boundary": [point(x, y) for x, y in boundary],
        "camps": [],
        "taps": [{"name": "T", "at": point(x + 0.5, y + 0.5)} for x, y in taps],
    }
    camps = []
    for _ in range(areas):
        left, top = rng.randrange(field), rng.randrange(height)
        right, bottom = left + rng.randint(1, 60), top + rng.randint(1, 60)
        campers = rng.choice([1, 7, 3000])
        outline = [point(left, top), point(right, top), point(right, bottom), point(left, bottom)]
        plan["camps"].append({"name": "C", "campers": campers, "outline": outline})
        camps.append((campers, pixels_of(left, top, right, bottom) & site))

    with open("plan.json", "w") as file:
        json.dump(plan, file)
    options = ["--size", str(max(width, height)), "--limit", meters(limit * mm), "-o", "map.png"]
    command = [os.environ["PROGRAM"], "suggest", "plan.json", *options]
    table = subprocess.check_output(command, encoding="utf-8").split("\n\n")[0]

    choices = list(plain_choices(site, camps, taps, limit, mm))
    expected = []
    for i, ((x, y), (campers, pixels), _) in enumerate(choices, 1):
        area = (pixels * mm * mm + 500_000) // 1_000_000
        line = f"{len(taps) + i} New {i} {meters(x)} {meters(-y)} {campers:,} {area:,}"
        expected.append(line.split())
    assert [line.split() for line in table.splitlines()[1:]] == expected, (plan, limit)
    return sum(is_off_spot for _, _, is_off_spot in choices)


rng = random.Random(1)
cases = [(100, 70, 10, 0), (90, 100, 13, 3), (170, 140, 20, 0), (200, 90, 23, 4), (260, 110, 30, 2)]
assert sum(compare(*case, 1000, rng) for case in cases) > 0

# On pixels that are under a meter, rounding moves a tap to another pixel, and often off a lane.
cases = [(100, 70, 10, 0, 100), (70, 80, 10, 3, 300), (130, 50, 20, 2, 250)]
assert sum(compare(*case, rng) for case in cases) > 0
