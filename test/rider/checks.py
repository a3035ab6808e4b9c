"""Reads what the program printed for one weekend, and checks it against the model."""

import itertools
import re
from datetime import datetime

from .cases import seen
from .model_advice import DOUBLING_REMINDER, WAY_REMINDER, City, expected_advice
from .model_trains import contradict, onward
from .town import HOURS, STATIONS, USUAL

PERIOD = r"(\w+ \d+ \w+ \d+ \d\d:\d\d) until (\w+ \d+ \w+ \d+ \d\d:\d\d)"


def read_time(text):
    return datetime.strptime(text, "%a %d %b %Y %H:%M")


def read_posters(text):
    """Returns the sentences for each station, route and hour that the posters give a period."""
    sentences, entries = {}, []
    for row in text.replace("\n      ", " ").splitlines():
        if row.startswith("Service at "):
            station = row.removeprefix("Service at ")
        elif row in USUAL:
            route = row
        elif period := re.fullmatch(f"  {PERIOD}", row):
            entry = []
            entries.append((station, route, period[1], period[2], entry))
            for hour in HOURS:
                if read_time(period[1]) <= hour < read_time(period[2]):
                    assert sentences.setdefault((station, route, hour), entry) is entry, "overlap"
        elif row.startswith("    "):
            entry.append(row.strip())
    for a, b in itertools.pairwise(entries):
        assert (*a[:2], a[3], a[4]) != (*b[:3], b[4]), f"{a} isn't joined to the next period"
    return sentences


def check_entry(sentences, station, route, city, period):
    """Checks what a poster says of one route at one hour. Returns the reminders that it calls for."""
    usual, stops = USUAL[route], city.trains[route]
    if stops is None:
        unconfirmed = ["Service is NOT CONFIRMED. Ask staff before you travel."]
        assert sentences == unconfirmed or (sentences is None and station not in usual)
        seen["unconfirmed"] += 1
        return set()
    if sentences is None:
        assert (station in stops) == (station in usual)
        assert onward(stops, station) == onward(usual, station)
        return set()

    reached = onward(stops, station)
    if station not in stops:
        assert sentences[0] == "Trains do NOT stop here."
    elif reached:
        assert sentences[0] == f"Trains stop here. Then: {', '.join(reached)}."
    else:
        assert sentences[0] == "Trains stop here. This is the last stop."
    seen["diverted here"] += station not in usual

    # A rider may board at any call. If one doesn't lead to all of those stops, they must be warned.
    advice = sentences[1:]
    rides = [stops[at + 1 :] for at, stop in enumerate(stops) if stop == station]
    if any(ride != reached for ride in rides):
        sure = min(rides, key=len)
        rest = f"goes on ONLY to {', '.join(sure)}" if sure else "makes NO more stops"
        warning = "Check before you board, as each train stops here more than once."
        assert advice[:1] == [f"{warning} The last time, it {rest}."], f"no warning at {station}"
        advice = advice[1:]

    expected, reminders = expected_advice(station, route, city, period)
    assert advice == expected, f"{station}, {route}: {advice} isn't {expected}"
    return reminders


def check_other_times(text, reminders):
    """Checks each poster's routes, what it says outside its periods, and its reminder."""
    posters = text.replace("\n    ", " ").split("\nService at ")[1:]
    assert [poster[0] for poster in posters] == STATIONS
    for poster in posters:
        station = poster[0]
        sections = re.findall(r"^(\w+ \w+bound)\n((?:  .*\n)+)", poster, re.MULTILINE)
        own_routes = [route for route in USUAL if station in USUAL[route]]
        assert [route for route, _ in sections if route in own_routes] == own_routes
        for route, section in sections:
            *periods, last_row = section.splitlines()
            if route not in own_routes:
                assert periods and last_row == "  At other times: trains do not stop here."
                continue
            usual = "stop here and go on" if onward(USUAL[route], station) else "end here"
            when = "At other times" if periods else "No changes"
            assert last_row == f"  {when}: trains {usual} as usual."
        due = [words for words in [WAY_REMINDER, DOUBLING_REMINDER] if words in reminders[station]]
        assert re.findall(r".*inish your journey.*", poster) == due[:1]


def check_clashes(report, notices):
    """Returns whether there are any."""
    expected = [
        (max(a.start, b.start), min(a.end, b.end), contradict(a, b), i, j)
        for (i, a), (j, b) in itertools.combinations(enumerate(notices, 1), 2)
        if contradict(a, b) and max(a.start, b.start) < min(a.end, b.end)
    ]
    found = re.findall(rf"Clash from {PERIOD}: (.*)\n  line (\d+): .*\n  line (\d+): ", report)
    assert [(read_time(a), read_time(b), why, int(i), int(j)) for a, b, why, i, j in found] == expected
    return bool(expected)


def check_weekend(run, notices, walks):
    assert run.exit_code == (1 if check_clashes(run.stderr, notices) else 0), run.stderr

    posters = read_posters(run.stdout)
    reminders = {station: set() for station in STATIONS}
    cities = {hour: City([n for n in notices if n.start <= hour < n.end], walks) for hour in HOURS}
    for hour, city in cities.items():
        seen["calls twice"] += any(stops and len(set(stops)) < len(stops) for stops in city.trains.values())
        for station, route in itertools.product(STATIONS, USUAL):
            entry = posters.get((station, route, hour))
            period = [cities[h] for h in HOURS if entry and posters.get((station, route, h)) is entry]
            reminders[station] |= check_entry(entry, station, route, city, period)
    check_other_times(run.stdout, reminders)
