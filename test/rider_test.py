#!/usr/bin/env python3
"""Reads the built program's posters as a rider would, and tries every journey on model trains.

The walks and notices are random, and the notices come from the Python writer. The model follows
README.md's rules, and knows each single notice only through the Python reader.
"""

import functools
import heapq
import itertools
import math
import random
import re
import sys
from collections import Counter
from datetime import datetime, timedelta
from pathlib import Path

sys.path.insert(0, str(Path(__file__).resolve().parent.parent / "python"))
import city_files
import shorthand
from shorthand import OPPOSITE, Line, Notice

# Each station's code and name are one letter. Blue runs the other way round from Red, and Pink
# crosses Blue at X, so a train that takes two diversions can call there twice.
LINES = {
    "Red": Line("N", list("ABCDEFGH")),
    "Blue": Line("E", list("WEYXB")),
    "Green": Line("N", list("ACZEG")),
    "Pink": Line("S", list("HXVF")),
}
STATIONS = sorted({station for line in LINES.values() for station in line.stations})
WORDS = {"N": "northbound", "S": "southbound", "E": "eastbound", "W": "westbound"}
HOURS = [datetime(2027, 1, 9, 21) + timedelta(hours=hour) for hour in range(7)]
PERIOD = r"(\w+ \d+ \w+ \d+ \d\d:\d\d) until (\w+ \d+ \w+ \d+ \d\d:\d\d)"
WAY_REMINDER = "Finish your journey before the period ends."
DOUBLING_REMINDER = "If you double back, finish your journey before the period ends."


def title(line, heading):
    return f"{line} {WORDS[heading]}"


USUAL, REVERSE = {}, {}
for name, line in LINES.items():
    there, back = title(name, line.heading), title(name, OPPOSITE[line.heading])
    USUAL |= {there: line.stations, back: line.stations[::-1]}
    REVERSE |= {there: back, back: there}

seen = Counter()  # What the random weekends have exercised.


def random_notice(rng):
    name = rng.choice(["Red", "Red", *LINES])
    heading = rng.choice([LINES[name].heading, OPPOSITE[LINES[name].heading]])
    change = rng.choice(["SKIP", "SKIP", "ONLY", "VIA", "VIA"])
    start, end = sorted(rng.sample(HOURS, 2))
    while True:
        first, last = rng.choices(LINES[name].stations, k=2)
        host = rng.choice(list(LINES)) if change == "VIA" else None
        notice = Notice(name, heading, first, last, start, end, change, host)
        try:
            return notice, shorthand.write(notice, LINES)
        except shorthand.BadNotice:
            pass


def random_walks(rng):
    pairs = rng.sample(list(itertools.combinations(STATIONS, 2)), rng.choice([0, 0, 3, 8]))
    return tuple((*rng.sample(pair, 2), rng.choice([2, 2, 4, 7, 9, 14])) for pair in pairs)


def all_weekend(codes):
    window = f"{HOURS[0]:%Y%m%dT%H%M}-{HOURS[-1]:%Y%m%dT%H%M}"
    codes = [code.replace("*", window) for code in codes]
    return [(shorthand.read(code, LINES), code) for code in codes]


def crossing_notices(rng):
    """Returns diversions that take Red trains through X, which chance alone seldom overlaps."""
    codes = ["Red/N B-E * VIA/Blue", "Red/N F-H * VIA/Pink", "Red/S H-F * VIA/Pink"]
    codes += ["Red/S E-B * VIA/Blue", "Blue/W X * SKIP", "Pink/N X * SKIP"]
    return all_weekend(rng.sample(codes, 3))


def split_notices(rng):
    """Returns diversions that meet end to end, and skips where they meet."""
    codes = ["Red/N A-C * VIA/Green", "Red/N C-E * VIA/Green", "Red/N E-G * VIA/Green"]
    codes += ["Green/S G-E * VIA/Red", "Green/S E-C * VIA/Red", "Green/N C-E * SKIP"]
    codes += ["Green/S E * SKIP", "Red/S E * SKIP"]
    return all_weekend(rng.sample(codes, 5))


def roundabout_notices():
    """Leaves only a roundabout journey from E to F, where there's nearly always some other way."""
    codes = ["Red/S H-F * VIA/Pink", "Red/S E-B * VIA/Blue", "Red/N A-H * SKIP"]
    codes += [f"Pink/{heading} {stop} * SKIP" for heading in "NS" for stop in "FVH"]
    return all_weekend(codes)


def weekends():
    """Yields the notices and the walks of each."""
    for seed in range(300):
        rng = random.Random(seed)
        notices = [random_notice(rng) for _ in range(rng.randint(1, 12))]
        yield notices + (crossing_notices(rng) if seed >= 200 else []), random_walks(rng)
    for seed in range(300, 350):
        rng = random.Random(seed)
        notices = [random_notice(rng) for _ in range(rng.randint(1, 6))]
        yield notices + split_notices(rng), random_walks(rng)
    yield roundabout_notices(), ()


# The model.


def route_of(notice):
    return title(notice.line, notice.heading)


def between(stations, first, last):
    return stations[stations.index(first) : stations.index(last) + 1]


def track(notice):
    return set(itertools.pairwise(between(USUAL[route_of(notice)], notice.first, notice.last)))


def detour(notice):
    return [stop for stop in shorthand.stops(notice, LINES) if stop not in USUAL[route_of(notice)]]


def contradict(a, b):
    """Returns the reason, if they do."""
    if route_of(a) != route_of(b):
        return None
    if a.change == b.change == "ONLY":
        return not track(a) & track(b) and "the two shortenings leave no track to run on"
    if a.change == b.change == "VIA":
        differ = (track(a), a.host) != (track(b), b.host)
        return track(a) & track(b) and differ and "trains can't take both diversions"
    if a.change != "ONLY":
        return b.change == "ONLY" and contradict(b, a)
    usual = USUAL[route_of(a)]
    lost_ends = {a.first, a.last} - {usual[0], usual[-1]} - set(shorthand.stops(b, LINES))
    return lost_ends and "the shortened line starts or ends where its trains don't stop"


def is_skipped_by_host(station, diversion, in_force):
    for skip in in_force:
        if skip.change == "SKIP" and skip.line == diversion.host:
            same_way = between(USUAL[route_of(skip)], diversion.first, diversion.last)
            if same_way and station not in shorthand.stops(skip, LINES):
                return True
    return False


def is_run(via, own):
    return all(track(via) <= track(n) for n in own if n.change == "ONLY")


def borrowed_stops(via, own, in_force):
    if not is_run(via, own):
        return []
    if any(n.change == "SKIP" and not {via.first, via.last} & set(shorthand.stops(n, LINES)) for n in own):
        seen["diversion inside a skip"] += 1
        return []
    return [s for s in detour(via) if not is_skipped_by_host(s, via, in_force)]


def is_passed_at_split(station, own, in_force):
    vias = [n for n in own if n.change == "VIA" and is_run(n, own)]
    for inward, outward in itertools.product(vias, vias):
        if inward.last == station == outward.first and inward.host == outward.host:
            if is_skipped_by_host(station, inward, in_force) and is_same_way(inward, outward):
                seen["passed at a split"] += 1
                return True
    return False


def is_same_way(a, b):
    host = LINES[a.host].stations
    return bool(between(host, a.first, a.last)) == bool(between(host, b.first, b.last))


def model_stops(route, in_force):
    """Returns None if the route's notices contradict each other."""
    own = [notice for notice in in_force if route_of(notice) == route]
    if any(contradict(a, b) for a, b in itertools.combinations(own, 2)):
        return None

    stops = []
    for station in USUAL[route]:
        is_kept = all(station in shorthand.stops(notice, LINES) for notice in own)
        if is_kept and not is_passed_at_split(station, own, in_force):
            stops.append(station)
        for via in [n for n in own if n.change == "VIA" and n.first == station][:1]:
            stops += borrowed_stops(via, own, in_force)
    return stops


def onward(stops, station):
    return stops[stops.index(station) + 1 :] if station in stops else []


def later_stations(station, route, in_force):
    """Returns the line's stations after this one, or after where trains left the line to stop here."""
    usual = USUAL[route]
    if station in usual:
        return onward(usual, station)
    own = [notice for notice in in_force if route_of(notice) == route]
    junctions = [n.first for n in own if n.change == "VIA" and station in borrowed_stops(n, own, in_force)]
    return onward(usual, min(junctions, key=usual.index))


class City:
    """The notices and every route's stops at one moment, and the walks."""

    def __init__(self, in_force, walks):
        self.in_force, self.walks = in_force, walks
        self.trains = {route: model_stops(route, in_force) for route in USUAL}

    def steps_from(self, station):
        """Yields each step's minutes, its rank in a tie, its train or its walk's minutes, and its end."""
        for rank, route in enumerate(USUAL):
            if station in (stops := self.trains[route] or []):
                last_call = max(at for at, stop in enumerate(stops) if stop == station)
                for count, stop in enumerate(stops[last_call + 1 :], 1):
                    yield 5 + 2 * count, (0, rank, count), route, stop
        for rank, (a, b, minutes) in enumerate(self.walks):
            if station in (a, b):
                yield minutes, (1, rank, 0), minutes, b if station == a else a

    def minutes(self, start, legs):
        """Times a journey by train, which is slower than any way if it needs an earlier call."""
        total = 0
        for leg in legs:
            times = [minutes for minutes, _, *step in self.steps_from(start) if tuple(step) == leg]
            total, start = total + min(times, default=math.inf), leg[1]
        return total

    @functools.cache
    def best_ways(self, start):
        """Returns the minutes and the steps of the best way to each station that has one."""
        queue, done, best = [(0, 0, 0, [], [], start)], set(), {}
        while queue:
            minutes, trains, walks, ranks, steps, station = heapq.heappop(queue)
            if trains <= 3 and walks <= 2 and (station, trains, walks) not in done:
                done.add((station, trains, walks))
                best.setdefault(station, (minutes, steps))
                for more, rank, means, end in self.steps_from(station):
                    counts = (trains, walks + 1) if rank[0] else (trains + 1, walks)
                    heapq.heappush(queue, (minutes + more, *counts, [*ranks, rank], [*steps, (means, end)], end))
        return best


def in_words(steps):
    *earlier, (last, _) = steps
    words = [f"ride {by} to {end}" if by in USUAL else f"walk {by} min to {end}" for by, end in earlier]
    ending = f"take {last}" if last in USUAL else f"walk {last} min"
    return ", ".join([*words, f"then {ending}" if earlier else ending])


# The rider.


def read_time(text):
    return datetime.strptime(text, "%a %d %b %Y %H:%M")


def read_posters(text):
    """Returns the sentences for each station, route and hour that the posters give a period."""
    sentences, entries = {}, []
    for row in text.replace("\n      ", " ").splitlines():
        if row.startswith("Service at "):
            station = row.removeprefix("Service at ")
        elif row in USUAL:
            route = row
        elif period := re.fullmatch(f"  {PERIOD}", row):
            entry = []
            entries.append((station, route, period[1], period[2], entry))
            for hour in HOURS:
                if read_time(period[1]) <= hour < read_time(period[2]):
                    assert sentences.setdefault((station, route, hour), entry) is entry, "overlap"
        elif row.startswith("    "):
            entry.append(row.strip())
    for a, b in itertools.pairwise(entries):
        assert (*a[:2], a[3], a[4]) != (*b[:3], b[4]), f"{a} isn't joined to the next period"
    return sentences


def journeys(train, start, end, count, trains):
    """Yields each way to get there on `count` trains, with the nearest changes first."""
    for stop in onward(trains[train], start):
        if count > 1:
            for rest in journeys(REVERSE[train], stop, end, count - 1, trains):
                yield [(train, stop), *rest]
        elif stop == end:
            yield [(train, end)]


def best_journey(start, end, route, trains):
    for count, train in itertools.product([1, 2, 3], [route, REVERSE[route]]):
        for journey in journeys(train, start, end, count, trains):
            return journey
    return None


def reachable(start, ahead, back):
    """Returns where a rider can get to on any number of trains."""
    found = [start]
    for station in found:
        found += set(onward(ahead, station) + onward(back, station)) - set(found)
    return found


def diversions_cross(route, trains):
    """Whether trains meet a station at two different points of the line, in either direction."""
    ahead, back = trains[route], trains[REVERSE[route]]
    if any(len(set(stops)) < len(stops) for stops in [ahead, back]):
        return True
    return [stop for stop in ahead if stop in back] != [stop for stop in back[::-1] if stop in ahead]


def directions(start, end, route, city):
    """Returns the words for a journey, and the reminder that they call for, if any."""
    trains = city.trains
    best = None if trains[REVERSE[route]] is None else best_journey(start, end, route, trains)
    if best is not None:
        seen[f"{len(best)} trains"] += 1
        return in_words(best), DOUBLING_REMINDER

    if end in city.best_ways(start):
        _, steps = city.best_ways(start)[end]
        seen[f"way of {len(steps)} steps"] += 1
        return in_words(steps), WAY_REMINDER

    if trains[REVERSE[route]] is None:
        seen["unconfirmed return"] += 1
        return f"ask staff, as {REVERSE[route]} is not confirmed", None

    if end not in reachable(start, trains[route], trains[REVERSE[route]]):
        seen["impossible"] += 1
        return "doubling back will NOT work", None

    # Only a crossing allows a journey that posters don't spell out.
    assert diversions_cross(route, trains), f"{start} to {end} needs directions"
    seen["roundabout"] += 1
    return "ask staff, as there is only a roundabout way", None


def quicker_way(start, end, route, city):
    """Returns the words for the best way, if it beats doubling back that works."""
    if city.trains[REVERSE[route]] is None or end not in city.best_ways(start):
        return None
    legs = best_journey(start, end, route, city.trains)
    minutes, steps = city.best_ways(start)[end]
    if legs is None or city.minutes(start, legs) <= minutes:
        return None
    seen["quicker than an earlier call" if city.minutes(start, legs) == math.inf else "quicker"] += 1
    return in_words(steps)


def gets_there(words, start, end, city):
    """Whether a rider who follows the words can make each step, and finish at `end`."""
    steps = re.findall(r"(?:(?:ride|take) (\w+ \w+)|walk (\d+) min)(?: to (\w))?", words)
    for train, minutes, leave in steps:
        if (train or int(minutes), leave or end) not in [step[2:] for step in city.steps_from(start)]:
            return False
        start = leave or end
    return start == end


def by_destination(opening, words_for, station, usual, period):
    """`period` has the city at each of the period's hours."""
    groups, sentences = {}, []
    for destination in sorted(words_for, key=usual.index):
        if words_for[destination]:
            groups.setdefault(words_for[destination], []).append(destination)
    for words, group in groups.items():
        names = ", ".join(group)
        if len(group) >= 4:
            gaps = set(between(usual, group[0], group[-1])) - set(group)
            if all(gap in words_for and gets_there(words, station, gap, city) for gap in gaps for city in period):
                names = f"all stations from {group[0]} to {group[-1]}"
                seen["range over a gap" if gaps else "range"] += 1
            else:
                seen["long list with a gap"] += 1
        sentences.append(f"{opening} {names}: {words}.")
    return sentences


def check_entry(sentences, station, route, city, period):
    """Returns the reminders that the entry's advice calls for."""
    usual, stops = USUAL[route], city.trains[route]
    if stops is None:
        unconfirmed = ["Service is NOT CONFIRMED. Ask staff before you travel."]
        assert sentences == unconfirmed or (sentences is None and station not in usual)
        seen["unconfirmed"] += 1
        return set()
    if sentences is None:
        assert (station in stops) == (station in usual)
        assert onward(stops, station) == onward(usual, station)
        return set()

    reached = onward(stops, station)
    if station not in stops:
        assert sentences[0] == "Trains do NOT stop here."
    elif reached:
        assert sentences[0] == f"Trains stop here. Then: {', '.join(reached)}."
    else:
        assert sentences[0] == "Trains stop here. This is the last stop."
    seen["diverted here"] += station not in usual

    # A rider may board at any call. If one doesn't lead to all of those stops, they must be warned.
    advice = sentences[1:]
    rides = [stops[at + 1 :] for at, stop in enumerate(stops) if stop == station]
    if any(ride != reached for ride in rides):
        sure = min(rides, key=len)
        rest = f"goes on ONLY to {', '.join(sure)}" if sure else "makes NO more stops"
        warning = "Check before you board, as each train stops here more than once."
        assert advice[:1] == [f"{warning} The last time, it {rest}."], f"no warning at {station}"
        advice = advice[1:]

    reminders, expected, first, quicker = set(), [], {}, {}
    earlier_stops = [s for s in usual if s in stops and station in onward(usual, s)]
    if station not in stops and earlier_stops:
        start = earlier_stops[-1]
        words, reminder = directions(start, station, route, city)
        reminders.add(reminder)
        expected.append(f"To get here from {start}: {words}.")
        if words := quicker_way(start, station, route, city):
            expected.append(f"Or from {start}: {words}.")
    for destination in later_stations(station, route, city.in_force):
        if destination not in reached:
            first[destination], reminder = directions(station, destination, route, city)
            reminders.add(reminder)
            quicker[destination] = quicker_way(station, destination, route, city)
    expected += by_destination("For", first, station, usual, period)
    expected += by_destination("Or for", quicker, station, usual, period)
    assert advice == expected, f"{station}, {route}: {advice} isn't {expected}"
    if any(sentence.startswith("Or ") for sentence in advice):
        reminders.add(WAY_REMINDER)
    return reminders


def check_other_times(text, reminders):
    """Checks each poster's routes, what it says outside its periods, and its reminder."""
    posters = text.replace("\n    ", " ").split("\nService at ")[1:]
    assert [poster[0] for poster in posters] == STATIONS
    for poster in posters:
        station = poster[0]
        sections = re.findall(r"^(\w+ \w+bound)\n((?:  .*\n)+)", poster, re.MULTILINE)
        own_routes = [route for route in USUAL if station in USUAL[route]]
        assert [route for route, _ in sections if route in own_routes] == own_routes
        for route, section in sections:
            *periods, last_row = section.splitlines()
            if route not in own_routes:
                assert periods and last_row == "  At other times: trains do not stop here."
                continue
            usual = "stop here and go on" if onward(USUAL[route], station) else "end here"
            when = "At other times" if periods else "No changes"
            assert last_row == f"  {when}: trains {usual} as usual."
        due = [words for words in [WAY_REMINDER, DOUBLING_REMINDER] if words in reminders[station]]
        assert re.findall(r".*inish your journey.*", poster) == due[:1]


def check_clashes(report, notices):
    expected = [
        (max(a.start, b.start), min(a.end, b.end), contradict(a, b), i, j)
        for (i, a), (j, b) in itertools.combinations(enumerate(notices, 1), 2)
        if contradict(a, b) and max(a.start, b.start) < min(a.end, b.end)
    ]
    found = re.findall(rf"Clash from {PERIOD}: (.*)\n  line (\d+): .*\n  line (\d+): ", report)
    assert [(read_time(a), read_time(b), why, int(i), int(j)) for a, b, why, i, j in found] == expected
    return bool(expected)


def check_weekend(notices, walks):
    run = city_files.run("posters")
    assert run.exit_code == (1 if check_clashes(run.stderr, notices) else 0), run.stderr

    posters = read_posters(run.stdout)
    reminders = {station: set() for station in STATIONS}
    cities = {hour: City([n for n in notices if n.start <= hour < n.end], walks) for hour in HOURS}
    for hour, city in cities.items():
        seen["calls twice"] += any(stops and len(set(stops)) < len(stops) for stops in city.trains.values())
        for station, route in itertools.product(STATIONS, USUAL):
            entry = posters.get((station, route, hour))
            period = [cities[h] for h in HOURS if entry and posters.get((station, route, h)) is entry]
            reminders[station] |= check_entry(entry, station, route, city, period)
    check_other_times(run.stdout, reminders)


def main():
    for weekend, walks in weekends():
        notices, codes = zip(*weekend)
        city_files.write({station: station for station in STATIONS}, LINES, walks, codes)
        try:
            check_weekend(notices, walks)
        except AssertionError as error:
            walk_records = [f"walk {a} {b} {minutes}" for a, b, minutes in walks]
            error.add_note("\n".join(["The walks and notices were:", *walk_records, *codes]))
            raise

    print(dict(seen))
    assert len(+seen) == 21, "the weekends no longer exercise every kind of case"


main()
