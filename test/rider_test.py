#!/usr/bin/env python3
"""Reads the built program's posters as a rider would, and tries every journey on model trains.

The walks and notices are random, and the notices come from the Python writer. In rider/, weekends.py
draws them, the two model_ files say what should be printed, and checks.py compares that with what is.
"""

import sys
from pathlib import Path

sys.path.insert(0, str(Path(__file__).resolve().parent.parent / "python"))
import city_files
from rider import cases
from rider.checks import check_weekend
from rider.town import LINES, STATIONS
from rider.weekends import weekends

for weekend, walks in weekends():
    notices, codes = zip(*weekend)
    city_files.write({station: station for station in STATIONS}, LINES, walks, codes)
    try:
        check_weekend(city_files.run("posters"), notices, walks)
    except AssertionError as error:
        walk_records = [f"walk {a} {b} {minutes}" for a, b, minutes in walks]
        error.add_note("\n".join(["The walks and notices were:", *walk_records, *codes]))
        raise

print(dict(cases.seen))
cases.check_all_seen()
