#!/usr/bin/env python3
"""Tests the Python module on its own."""

import sys
import unittest
from dataclasses import replace
from datetime import datetime
from pathlib import Path

sys.path.insert(0, str(Path(__file__).resolve().parent.parent / "python"))
from shorthand import BadNotice, Line, Notice, read, stops, write

LINES = {
    "Red": Line("N", list("ABCDE")),
    "Blue": Line("E", list("BXYD")),
    "Green": Line("N", list("ACE")),
}
WINDOW = "20270109T0600-20270110T2200"
SKIP = Notice("Red", "N", "B", "C", datetime(2027, 1, 9, 6), datetime(2027, 1, 10, 22), "SKIP")


class ShorthandTest(unittest.TestCase):
    def test_writes_and_reads_each_change(self):
        for notice, code in [
            (SKIP, f"Red/N B-C {WINDOW} SKIP"),
            (replace(SKIP, last="B"), f"Red/N B {WINDOW} SKIP"),
            (replace(SKIP, change="ONLY"), f"Red/N B-C {WINDOW} ONLY"),
            (replace(SKIP, last="D", change="VIA", host="Blue"), f"Red/N B-D {WINDOW} VIA/Blue"),
        ]:
            self.assertEqual(write(notice, LINES), code)
            self.assertEqual(read(code, LINES), notice)

    def test_stops(self):
        for route_and_stretch, change, expected in [
            ("Red/N B-C", "SKIP", "ADE"),
            ("Red/S E", "SKIP", "DCBA"),
            ("Red/S D-B", "ONLY", "DCB"),
            ("Red/N B-D", "VIA/Blue", "ABXYDE"),
            ("Red/S D-B", "VIA/Blue", "EDYXBA"),
            ("Red/N A-C", "VIA/Green", "ACDE"),
        ]:
            notice = read(f"{route_and_stretch} {WINDOW} {change}", LINES)
            self.assertEqual(stops(notice, LINES), list(expected))

    def test_reader_refuses(self):
        for code in [
            "",
            f"Red/N B-C {WINDOW}",
            f"Red/N B-C {WINDOW} CLOSE",
            f"Pink/N B-C {WINDOW} SKIP",
            f"Red/E B-C {WINDOW} SKIP",
            f"Red/N C-B {WINDOW} SKIP",
            f"Red/N B-X {WINDOW} SKIP",
            f"Red/N B {WINDOW} ONLY",
            f"Red/N A-E {WINDOW} ONLY",
            f"Red/N B-C {WINDOW} VIA/Red",
            f"Red/N B-C {WINDOW} VIA/Blue",
            f"Red/N A-E {WINDOW} VIA/Green",
            "Red/N B 20270229T0600-20270301T0600 SKIP",
            "Red/N B 20270109T0600-20270109T2400 SKIP",
            "Red/N B 20270109T0600-20270109T0600 SKIP",
        ]:
            with self.subTest(code), self.assertRaises(BadNotice):
                read(code, LINES)

    def test_writer_refuses_what_would_not_read_back(self):
        for notice in [
            replace(SKIP, start=datetime(2027, 1, 9, 6, 0, 30)),
            replace(SKIP, host="Blue"),
            replace(SKIP, change="VIA"),
            replace(SKIP, heading="S"),
        ]:
            with self.subTest(notice), self.assertRaises(BadNotice):
                write(notice, LINES)


unittest.main()
