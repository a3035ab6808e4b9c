"""The lines and hours that every weekend uses. A route is known by its title, as "Red northbound"."""

from datetime import datetime, timedelta

from shorthand import OPPOSITE, Line

# Each station's code and name are one letter. Blue runs the other way round from Red, and Pink
# crosses Blue at X, so a train that takes two diversions can call there twice.
LINES = {
    "Red": Line("N", list("ABCDEFGH")),
    "Blue": Line("E", list("WEYXB")),
    "Green": Line("N", list("ACZEG")),
    "Pink": Line("S", list("HXVF")),
}
STATIONS = sorted({station for line in LINES.values() for station in line.stations})
WORDS = {"N": "northbound", "S": "southbound", "E": "eastbound", "W": "westbound"}
HOURS = [datetime(2027, 1, 9, 21) + timedelta(hours=hour) for hour in range(7)]


def title(line, heading):
    return f"{line} {WORDS[heading]}"


# Each route's usual stops, and the route that runs the other way.
USUAL, REVERSE = {}, {}
for name, line in LINES.items():
    there, back = title(name, line.heading), title(name, OPPOSITE[line.heading])
    USUAL |= {there: line.stations, back: line.stations[::-1]}
    REVERSE |= {there: back, back: there}
