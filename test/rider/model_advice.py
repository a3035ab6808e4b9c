"""A model of what riders should be told, from README.md and NOTES.md. It tries every journey.

Keep it independent of the program, with its own numbers and words.
"""

import functools
import heapq
import itertools
import math
import re

from .cases import seen
from .model_trains import between, later_stations, model_stops, onward
from .town import REVERSE, USUAL

WAY_REMINDER = "Finish your journey before the period ends."
DOUBLING_REMINDER = "If you double back, finish your journey before the period ends."


class City:
    """The notices and every route's stops at one moment, and the walks."""

    def __init__(self, in_force, walks):
        self.in_force, self.walks = in_force, walks
        self.trains = {route: model_stops(route, in_force) for route in USUAL}

    def steps_from(self, station):
        """Yields each step's minutes, its rank in a tie, its train or its walk's minutes, and its end."""
        for rank, route in enumerate(USUAL):
            if station in (stops := self.trains[route] or []):
                last_call = max(at for at, stop in enumerate(stops) if stop == station)
                for count, stop in enumerate(stops[last_call + 1 :], 1):
                    yield 5 + 2 * count, (0, rank, count), route, stop
        for rank, (a, b, minutes) in enumerate(self.walks):
            if station in (a, b):
                yield minutes, (1, rank, 0), minutes, b if station == a else a

    def minutes(self, start, legs):
        """Times a journey by train, which is slower than any way if it needs an earlier call."""
        total = 0
        for leg in legs:
            times = [minutes for minutes, _, *step in self.steps_from(start) if tuple(step) == leg]
            total, start = total + min(times, default=math.inf), leg[1]
        return total

    @functools.cache
    def best_ways(self, start):
        """Returns the minutes and the steps of the best way to each station that has one."""
        queue, done, best = [(0, 0, 0, [], [], start)], set(), {}
        while queue:
            minutes, trains, walks, ranks, steps, station = heapq.heappop(queue)
            if trains <= 3 and walks <= 2 and (station, trains, walks) not in done:
                done.add((station, trains, walks))
                best.setdefault(station, (minutes, steps))
                for more, rank, means, end in self.steps_from(station):
                    counts = (trains, walks + 1) if rank[0] else (trains + 1, walks)
                    heapq.heappush(queue, (minutes + more, *counts, [*ranks, rank], [*steps, (means, end)], end))
        return best


def in_words(steps):
    *earlier, (last, _) = steps
    words = [f"ride {by} to {end}" if by in USUAL else f"walk {by} min to {end}" for by, end in earlier]
    ending = f"take {last}" if last in USUAL else f"walk {last} min"
    return ", ".join([*words, f"then {ending}" if earlier else ending])


def journeys(train, start, end, count, trains):
    """Yields each journey that gets there on `count` trains, with the nearest changes first."""
    for stop in onward(trains[train], start):
        if count > 1:
            for rest in journeys(REVERSE[train], stop, end, count - 1, trains):
                yield [(train, stop), *rest]
        elif stop == end:
            yield [(train, end)]


def best_journey(start, end, route, trains):
    for count, train in itertools.product([1, 2, 3], [route, REVERSE[route]]):
        for journey in journeys(train, start, end, count, trains):
            return journey
    return None


def reachable(start, ahead, back):
    """Returns where a rider can get to on any number of trains."""
    found = [start]
    for station in found:
        found += set(onward(ahead, station) + onward(back, station)) - set(found)
    return found


def diversions_cross(route, trains):
    """Whether trains meet a station at two different points of the line, in either direction."""
    ahead, back = trains[route], trains[REVERSE[route]]
    if any(len(set(stops)) < len(stops) for stops in [ahead, back]):
        return True
    return [stop for stop in ahead if stop in back] != [stop for stop in back[::-1] if stop in ahead]


def directions(start, end, route, city):
    """Returns the words for a journey, and the reminder that they call for, if any."""
    trains = city.trains
    best = None if trains[REVERSE[route]] is None else best_journey(start, end, route, trains)
    if best is not None:
        seen[f"{len(best)} trains"] += 1
        return in_words(best), DOUBLING_REMINDER

    if end in city.best_ways(start):
        _, steps = city.best_ways(start)[end]
        seen[f"way of {len(steps)} steps"] += 1
        return in_words(steps), WAY_REMINDER

    if trains[REVERSE[route]] is None:
        seen["unconfirmed return"] += 1
        return f"ask staff, as {REVERSE[route]} is not confirmed", None

    if end not in reachable(start, trains[route], trains[REVERSE[route]]):
        seen["impossible"] += 1
        return "doubling back will NOT work", None

    # Only a crossing allows a journey that posters don't spell out.
    assert diversions_cross(route, trains), f"{start} to {end} needs directions"
    seen["roundabout"] += 1
    return "ask staff, as there is only a roundabout way", None


def quicker_way(start, end, route, city):
    """Returns the words for the best way, if it beats doubling back that works."""
    if city.trains[REVERSE[route]] is None or end not in city.best_ways(start):
        return None
    legs = best_journey(start, end, route, city.trains)
    minutes, steps = city.best_ways(start)[end]
    if legs is None or city.minutes(start, legs) <= minutes:
        return None
    seen["quicker than an earlier call" if city.minutes(start, legs) == math.inf else "quicker"] += 1
    return in_words(steps)


def gets_there(words, start, end, city):
    """Whether a rider who follows the words can make each step, and finish at `end`."""
    steps = re.findall(r"(?:(?:ride|take) (\w+ \w+)|walk (\d+) min)(?: to (\w))?", words)
    for train, minutes, leave in steps:
        if (train or int(minutes), leave or end) not in [step[2:] for step in city.steps_from(start)]:
            return False
        start = leave or end
    return start == end


def by_destination(opening, words_for, station, usual, period):
    """`period` has the city at each of the period's hours."""
    groups, sentences = {}, []
    for destination in sorted(words_for, key=usual.index):
        if words_for[destination]:
            groups.setdefault(words_for[destination], []).append(destination)
    for words, group in groups.items():
        names = ", ".join(group)
        if len(group) >= 4:
            gaps = set(between(usual, group[0], group[-1])) - set(group)
            if all(gap in words_for and gets_there(words, station, gap, city) for gap in gaps for city in period):
                names = f"all stations from {group[0]} to {group[-1]}"
                seen["range over a gap" if gaps else "range"] += 1
            else:
                seen["long list with a gap"] += 1
        sentences.append(f"{opening} {names}: {words}.")
    return sentences


def expected_advice(station, route, city, period):
    """Returns an entry's sentences of advice, and the reminders that they call for."""
    usual, stops = USUAL[route], city.trains[route]
    reached = onward(stops, station)
    reminders, expected, first, quicker = set(), [], {}, {}
    earlier_stops = [s for s in usual if s in stops and station in onward(usual, s)]
    if station not in stops and earlier_stops:
        start = earlier_stops[-1]
        words, reminder = directions(start, station, route, city)
        reminders.add(reminder)
        expected.append(f"To get here from {start}: {words}.")
        if words := quicker_way(start, station, route, city):
            expected.append(f"Or from {start}: {words}.")
    for destination in later_stations(station, route, city.in_force):
        if destination not in reached:
            first[destination], reminder = directions(station, destination, route, city)
            reminders.add(reminder)
            quicker[destination] = quicker_way(station, destination, route, city)
    expected += by_destination("For", first, station, usual, period)
    expected += by_destination("Or for", quicker, station, usual, period)
    if any(sentence.startswith("Or ") for sentence in expected):
        reminders.add(WAY_REMINDER)
    return expected, reminders
