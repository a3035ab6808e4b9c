"""Counts the cases that the weekends exercise, so that a change to the draws can't lose one."""

from collections import Counter

EXPECTED = {
    # Stops.
    "unconfirmed",
    "diverted here",
    "diversion inside a skip",
    "passed at a split",
    "calls twice",
    # Doubling back.
    *(f"{count} trains" for count in [1, 2, 3]),
    # Ways.
    *(f"way of {count} steps" for count in [1, 2, 3, 4, 5]),
    "quicker",
    "quicker than an earlier call",
    # Dead ends.
    "unconfirmed return",
    "impossible",
    "roundabout",
    # Long lists.
    "range",
    "range over a gap",
    "long list with a gap",
}

seen = Counter()


def check_all_seen():
    found = {case for case, count in seen.items() if count > 0}
    assert EXPECTED <= found, f"no weekend exercises {sorted(EXPECTED - found)}"
    assert found <= EXPECTED, f"add {sorted(found - EXPECTED)} to EXPECTED"
