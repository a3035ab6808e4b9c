"""The Python side of old_reader.stet."""

from datetime import UTC

import shorthand
from stet import OldLine, Reading


def read_each(codes: list[str], lines: list[OldLine]) -> list[Reading | None]:
    network = {line.name: shorthand.Line(line.heading, list(line.stations)) for line in lines}
    return [_read(code, network) for code in codes]


def _read(code, network):
    try:
        notice = shorthand.read(code, network)
    except shorthand.BadNotice:
        return None

    return Reading(
        line=notice.line,
        heading=notice.heading,
        start=notice.start.replace(tzinfo=UTC),
        end=notice.end.replace(tzinfo=UTC),
        stops=shorthand.stops(notice, network),
    )
