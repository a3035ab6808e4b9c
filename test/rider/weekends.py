"""Draws the notices and walks of each weekend. A notice is paired with its shorthand."""

import itertools
import random

import shorthand
from shorthand import OPPOSITE, Notice

from .town import HOURS, LINES, STATIONS


def random_notice(rng):
    name = rng.choice(["Red", "Red", *LINES])
    heading = rng.choice([LINES[name].heading, OPPOSITE[LINES[name].heading]])
    change = rng.choice(["SKIP", "SKIP", "ONLY", "VIA", "VIA"])
    start, end = sorted(rng.sample(HOURS, 2))
    while True:
        first, last = rng.choices(LINES[name].stations, k=2)
        host = rng.choice(list(LINES)) if change == "VIA" else None
        notice = Notice(name, heading, first, last, start, end, change, host)
        try:
            return notice, shorthand.write(notice, LINES)
        except shorthand.BadNotice:
            pass


def random_walks(rng):
    pairs = rng.sample(list(itertools.combinations(STATIONS, 2)), rng.choice([0, 0, 3, 8]))
    return tuple((*rng.sample(pair, 2), rng.choice([2, 2, 4, 7, 9, 14])) for pair in pairs)


def all_weekend(codes):
    window = f"{HOURS[0]:%Y%m%dT%H%M}-{HOURS[-1]:%Y%m%dT%H%M}"
    codes = [code.replace("*", window) for code in codes]
    return [(shorthand.read(code, LINES), code) for code in codes]


def crossing_notices(rng):
    """Returns diversions that take Red trains through X, which chance alone seldom overlaps."""
    codes = ["Red/N B-E * VIA/Blue", "Red/N F-H * VIA/Pink", "Red/S H-F * VIA/Pink"]
    codes += ["Red/S E-B * VIA/Blue", "Blue/W X * SKIP", "Pink/N X * SKIP"]
    return all_weekend(rng.sample(codes, 3))


def split_notices(rng):
    """Returns diversions that meet end to end, and skips where they meet."""
    codes = ["Red/N A-C * VIA/Green", "Red/N C-E * VIA/Green", "Red/N E-G * VIA/Green"]
    codes += ["Green/S G-E * VIA/Red", "Green/S E-C * VIA/Red", "Green/N C-E * SKIP"]
    codes += ["Green/S E * SKIP", "Red/S E * SKIP"]
    return all_weekend(rng.sample(codes, 5))


def roundabout_notices():
    """Leaves only a roundabout journey from E to F, where there's nearly always some other way."""
    codes = ["Red/S H-F * VIA/Pink", "Red/S E-B * VIA/Blue", "Red/N A-H * SKIP"]
    codes += [f"Pink/{heading} {stop} * SKIP" for heading in "NS" for stop in "FVH"]
    return all_weekend(codes)


def weekends():
    """Yields the notices and the walks of each."""
    for seed in range(300):
        rng = random.Random(seed)
        notices = [random_notice(rng) for _ in range(rng.randint(1, 12))]
        yield notices + (crossing_notices(rng) if seed >= 200 else []), random_walks(rng)
    for seed in range(300, 350):
        rng = random.Random(seed)
        notices = [random_notice(rng) for _ in range(rng.randint(1, 6))]
        yield notices + split_notices(rng), random_walks(rng)
    yield roundabout_notices(), ()
