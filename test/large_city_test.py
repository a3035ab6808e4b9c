#!/usr/bin/env python3
"""Runs each command on a city that's larger than any real one, on a very bad weekend."""

import random
import sys
from datetime import datetime, timedelta
from pathlib import Path

sys.path.insert(0, str(Path(__file__).resolve().parent.parent / "python"))
import city_files
import shorthand
from shorthand import Line, Notice

LINE_COUNT, LINE_LENGTH, NOTICE_COUNT = map(int, sys.argv[1:] or [30, 60, 1000])

# The lines come in pairs, which meet at every fifth station.
LINES = {
    f"L{line}": Line("N", [f"S{line if at % 5 else line // 2 * 2}x{at}" for at in range(LINE_LENGTH)])
    for line in range(LINE_COUNT)
}
STATIONS = sorted({station for line in LINES.values() for station in line.stations})


def random_notice(rng):
    line, heading = rng.randrange(LINE_COUNT), rng.choice("NS")
    change, host = rng.choice([("SKIP", None)] * 3 + [("ONLY", None), ("VIA", f"L{line ^ 1}")])
    at = rng.randrange(LINE_LENGTH - 5)
    ends = {
        "SKIP": [at, at + rng.randrange(4)],
        "ONLY": [1 + at // 4, LINE_LENGTH - 1 - rng.randrange(LINE_LENGTH // 4)],
        "VIA": [at // 5 * 5, at // 5 * 5 + 5],
    }[change]
    first, last = (LINES[f"L{line}"].stations[end] for end in sorted(ends, reverse=heading == "S"))
    start = datetime(2027, 1, 8, 22) + timedelta(minutes=rng.randrange(48 * 60))
    end = start + timedelta(minutes=rng.randrange(60, 24 * 60))
    return shorthand.write(Notice(f"L{line}", heading, first, last, start, end, change, host), LINES)


rng = random.Random(1)
notices = [random_notice(rng) for _ in range(NOTICE_COUNT)]
city_files.write({station: f"Station {station}" for station in STATIONS}, LINES, [], notices)

compare, check, posters = map(city_files.run, ["compare", "check", "posters"])
print(compare.summary(), check.summary(), posters.summary(), sep="\n")

assert compare.exit_code == 0
assert compare.stdout == f"The readers agree on {NOTICE_COUNT:,} of {NOTICE_COUNT:,} notices.\n"
assert check.exit_code == 1 and check.stdout.startswith("Clash from ")
assert posters.exit_code == 1 and posters.stderr == check.stdout
assert posters.stdout.count("\nService at ") == len(STATIONS)
