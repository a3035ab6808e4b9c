"""Writes and reads the transit authority's shorthand, one notice at a time.

A notice is a route, a stretch, a window and a change:

    Red/N MKT-UNI 20270109T0600-20270110T2200 SKIP

This module knows nothing of how notices combine. The command replaces its reader, and is checked
against it, so keep the two independent.
"""

import re
from dataclasses import dataclass
from datetime import datetime

OPPOSITE = {"N": "S", "S": "N", "E": "W", "W": "E"}

_NAME = "[A-Za-z0-9]+"
_TIME = "[0-9]{8}T[0-9]{4}"
_SPACE = "[ \t\r\n\f]"
_NOTICE = re.compile(
    f"{_SPACE}*(?P<line>{_NAME})/(?P<heading>[NSEW])"
    f"{_SPACE}+(?P<first>{_NAME})(?:-(?P<last>{_NAME}))?"
    f"{_SPACE}+(?P<start>{_TIME})-(?P<end>{_TIME})"
    f"{_SPACE}+(?:(?P<change>SKIP|ONLY)|VIA/(?P<host>{_NAME})){_SPACE}*"
)


class BadNotice(ValueError):
    """The notice isn't valid shorthand, or doesn't fit the network."""


@dataclass(frozen=True)
class Line:
    """A line's station codes, in the order in which trains with this heading reach them."""

    heading: str
    stations: list[str]


@dataclass(frozen=True)
class Notice:
    line: str
    heading: str
    first: str
    last: str
    start: datetime
    end: datetime  # The first minute that the notice doesn't cover.
    change: str  # SKIP, ONLY or VIA.
    host: str | None = None  # The line whose track a VIA borrows.


def write(notice: Notice, lines: dict[str, Line]) -> str:
    """Returns the notice's shorthand. Raises BadNotice unless that reads back as the same notice."""
    stretch = notice.first if notice.first == notice.last else f"{notice.first}-{notice.last}"
    window = f"{_write_time(notice.start)}-{_write_time(notice.end)}"
    change = notice.change if notice.host is None else f"{notice.change}/{notice.host}"
    code = f"{notice.line}/{notice.heading} {stretch} {window} {change}"
    if read(code, lines) != notice:
        raise BadNotice("the shorthand can't express this notice")
    return code


def read(code: str, lines: dict[str, Line]) -> Notice:
    """Returns the notice that the shorthand stands for, or raises BadNotice."""
    fields = _NOTICE.fullmatch(code)
    if not fields:
        raise BadNotice("expected a route, a stretch, a window and a change")

    notice = Notice(
        line=fields["line"],
        heading=fields["heading"],
        first=fields["first"],
        last=fields["last"] or fields["first"],
        start=_read_time(fields["start"]),
        end=_read_time(fields["end"]),
        change=fields["change"] or "VIA",
        host=fields["host"],
    )
    if notice.end <= notice.start:
        raise BadNotice("the window must end after it starts")

    stops(notice, lines)  # This raises if the notice doesn't fit the network.
    return notice


def stops(notice: Notice, lines: dict[str, Line]) -> list[str]:
    """Returns where the notice's trains stop, in order, if it's the only notice in force."""
    route = _route(notice.line, notice.heading, lines)
    first, last = _position(notice.first, route), _position(notice.last, route)
    if last < first:
        raise BadNotice("the stretch runs against the direction of travel")

    if notice.change == "SKIP":
        return route[:first] + route[last + 1 :]
    if first == last:
        raise BadNotice("this change needs a stretch of two stations or more")
    if notice.change == "VIA":
        return route[: first + 1] + _detour(notice, route, lines) + route[last:]
    if last - first + 1 == len(route):
        raise BadNotice("the stretch is the whole line, so nothing is shortened")
    return route[first : last + 1]


def _detour(notice, route, lines):
    if notice.host == notice.line:
        raise BadNotice("a line can't be diverted along itself")

    host = _line(notice.host, lines).stations
    leaves, rejoins = _position(notice.first, host), _position(notice.last, host)
    between = host[leaves + 1 : rejoins] if leaves < rejoins else host[rejoins + 1 : leaves][::-1]
    if set(between) & set(route):
        raise BadNotice("the diversion meets its own line on the way")
    return between


def _route(name, heading, lines):
    line = _line(name, lines)
    if heading == line.heading:
        return list(line.stations)
    if heading == OPPOSITE[line.heading]:
        return line.stations[::-1]
    raise BadNotice(f"{name} has no direction {heading}")


def _line(name, lines):
    if name not in lines:
        raise BadNotice(f"there's no line {name}")
    return lines[name]


def _position(station, stations):
    if station not in stations:
        raise BadNotice(f"{station} isn't on the line")
    return stations.index(station)


def _write_time(time):
    # On some systems, strftime doesn't pad a year to four digits.
    return f"{time.year:04}{time:%m%dT%H%M}"


def _read_time(text):
    try:
        return datetime(*map(int, [text[:4], text[4:6], text[6:8], text[9:11], text[11:]]))
    except ValueError:
        raise BadNotice(f"{text} isn't a date and time") from None
