#!/usr/bin/env python3
"""Times all the posters for 500 stations, 25 crossing lines, 500 walks and a weekend's 300 notices."""

import itertools
import random
import sys
from datetime import datetime, timedelta
from pathlib import Path

sys.path.insert(0, str(Path(__file__).resolve().parent.parent / "python"))
import city_files
import shorthand
from shorthand import Line, Notice

LINE_LENGTH = int(sys.argv[1]) if sys.argv[1:] else 40
STATIONS = [f"S{number}" for number in range(500)]
rng = random.Random(1)


def random_line(own):
    """Returns a line that has these stations, and crosses other lines at the rest."""
    stations = own + rng.sample([s for s in STATIONS if s not in own], LINE_LENGTH - len(own))
    return Line("N", rng.sample(stations, len(stations)))


LINES = {f"L{line}": random_line(STATIONS[line::25]) for line in range(25)}


def random_notice():
    change = rng.choice(["SKIP", "SKIP", "SKIP", "ONLY", "VIA"])
    start = datetime(2027, 1, 8, 20) + timedelta(hours=rng.randrange(56))
    end = min(start + timedelta(hours=rng.randint(1, 36)), datetime(2027, 1, 11, 5))
    while True:
        line, heading = rng.choice(list(LINES)), rng.choice("NS")
        at = rng.randrange(LINE_LENGTH - 10)
        ends = {
            "SKIP": [at, at + rng.randrange(3)],
            "ONLY": [1 + at // 3, LINE_LENGTH - 1 - rng.randrange(LINE_LENGTH // 4)],
            "VIA": [at, at + rng.randint(1, 10)],
        }[change]
        first, last = (LINES[line].stations[end] for end in sorted(ends, reverse=heading == "S"))
        host = rng.choice(list(LINES)) if change == "VIA" else None
        try:
            return shorthand.write(Notice(line, heading, first, last, start, end, change, host), LINES)
        except shorthand.BadNotice:
            pass


pairs = rng.sample(list(itertools.combinations(STATIONS, 2)), 500)
walks = [(a, b, rng.randint(1, 20)) for a, b in pairs]
notices = [random_notice() for _ in range(300)]
city_files.write({station: f"Station {station}" for station in STATIONS}, LINES, walks, notices)

run = city_files.run("posters")
print(run.summary())

assert run.exit_code == 1 and run.stderr.startswith("Clash from "), run.stderr
assert run.stdout.count("\nService at ") == len(STATIONS)
assert "\n    Or for " in run.stdout and " min to " in run.stdout
assert run.seconds <= 10
