"""A model of where trains stop, from "How notices combine" in README.md.

It knows each single notice only through the Python reader. Keep it independent of the program.
"""

import itertools

import shorthand

from .cases import seen
from .town import LINES, USUAL, title


def route_of(notice):
    return title(notice.line, notice.heading)


def between(stations, first, last):
    return stations[stations.index(first) : stations.index(last) + 1]


def track(notice):
    return set(itertools.pairwise(between(USUAL[route_of(notice)], notice.first, notice.last)))


def detour(notice):
    return [stop for stop in shorthand.stops(notice, LINES) if stop not in USUAL[route_of(notice)]]


def contradict(a, b):
    """Returns the reason, if they do."""
    if route_of(a) != route_of(b):
        return None
    if a.change == b.change == "ONLY":
        return not track(a) & track(b) and "the two shortenings leave no track to run on"
    if a.change == b.change == "VIA":
        differ = (track(a), a.host) != (track(b), b.host)
        return track(a) & track(b) and differ and "trains can't take both diversions"
    if a.change != "ONLY":
        return b.change == "ONLY" and contradict(b, a)
    usual = USUAL[route_of(a)]
    lost_ends = {a.first, a.last} - {usual[0], usual[-1]} - set(shorthand.stops(b, LINES))
    return lost_ends and "the shortened line starts or ends where its trains don't stop"


def is_skipped_by_host(station, diversion, in_force):
    for skip in in_force:
        if skip.change == "SKIP" and skip.line == diversion.host:
            same_way = between(USUAL[route_of(skip)], diversion.first, diversion.last)
            if same_way and station not in shorthand.stops(skip, LINES):
                return True
    return False


def is_run(via, own):
    return all(track(via) <= track(n) for n in own if n.change == "ONLY")


def borrowed_stops(via, own, in_force):
    if not is_run(via, own):
        return []
    if any(n.change == "SKIP" and not {via.first, via.last} & set(shorthand.stops(n, LINES)) for n in own):
        seen["diversion inside a skip"] += 1
        return []
    return [s for s in detour(via) if not is_skipped_by_host(s, via, in_force)]


def is_passed_at_split(station, own, in_force):
    vias = [n for n in own if n.change == "VIA" and is_run(n, own)]
    for inward, outward in itertools.product(vias, vias):
        if inward.last == station == outward.first and inward.host == outward.host:
            if is_skipped_by_host(station, inward, in_force) and is_same_way(inward, outward):
                seen["passed at a split"] += 1
                return True
    return False


def is_same_way(a, b):
    host = LINES[a.host].stations
    return bool(between(host, a.first, a.last)) == bool(between(host, b.first, b.last))


def model_stops(route, in_force):
    """Returns None if the route's notices contradict each other."""
    own = [notice for notice in in_force if route_of(notice) == route]
    if any(contradict(a, b) for a, b in itertools.combinations(own, 2)):
        return None

    stops = []
    for station in USUAL[route]:
        is_kept = all(station in shorthand.stops(notice, LINES) for notice in own)
        if is_kept and not is_passed_at_split(station, own, in_force):
            stops.append(station)
        for via in [n for n in own if n.change == "VIA" and n.first == station][:1]:
            stops += borrowed_stops(via, own, in_force)
    return stops


def onward(stops, station):
    return stops[stops.index(station) + 1 :] if station in stops else []


def later_stations(station, route, in_force):
    """Returns the line's stations after this one, or after where trains left the line to stop here."""
    usual = USUAL[route]
    if station in usual:
        return onward(usual, station)
    own = [notice for notice in in_force if route_of(notice) == route]
    junctions = [n.first for n in own if n.change == "VIA" and station in borrowed_stops(n, own, in_force)]
    return onward(usual, min(junctions, key=usual.index))
