# Weekend Service Change Reader

Reads a transit authority's disruption notices, combines the skipped stops, shortened lines and
diversions that overlap, and prints a poster for each station. A poster says which trains stop there,
where they go next, and when riding past and doubling back will work.

It replaces the reader in python/shorthand.py, which writes and reads one notice at a time.

## Running it

Build it with `stet build`, which needs Python 3.11 or later and a C compiler. Keep the folder
main.foreign beside the program, since that holds the Python code.

    tmp/main posters examples/network.txt examples/notices.txt
    tmp/main posters examples/network.txt examples/notices.txt --station OLD
    tmp/main check examples/network.txt examples/notices.txt
    tmp/main compare examples/network.txt examples/notices.txt

- `posters` prints every station's poster, or just one, such as [Old Town's](examples/old-town.txt).
- `check` prints each pair of contradictory notices, with the period in which they clash.
- `compare` gives each notice on its own to this program and to the Python reader, and prints any
  that they read differently. If both refuse a notice, they agree on it.

The exit code is 1 for a clash or a disagreement, 2 for bad input, and 3 if output was lost. After a
clash, `posters` reports it on standard error and still prints the posters, which show that direction
as not confirmed while the clash lasts. If any notice can't be read, it prints no posters.

## The files

Both have a record on each line. Blank lines and lines that start with `#` are ignored.

**The network** names its stations, and then lists each line's stations in one direction: N, S, E or
W. Trains also run the opposite way. Codes and line names are ASCII letters and digits, and case
matters.

    station HBR Harbor
    station OLD Old Town
    station MKT Market
    line Red N HBR OLD MKT

**A notice** has a line and direction, a stretch, a window and a change.

    Red/N MKT-UNI 20270109T1200-20270110T0600 VIA/Blue

The stretch is written in the direction of travel, and includes both ends. The window includes its
start but not its end. A change to both directions takes two notices.

| Change | What the trains do |
|-|-|
| `SKIP` | Pass every station of the stretch, which may be just one, as in `OLD`. |
| `ONLY` | Run on the stretch and nowhere else. It must be shorter than the line. |
| `VIA/Blue` | Leave their line at the stretch's start, make Blue's stops, and rejoin at its end. Both ends must be on both lines. If Blue meets their line in between, write two diversions. |

To write a notice from Python, run this in the folder python/:

```python
from datetime import datetime
from shorthand import Line, Notice, write

lines = {"Red": Line("N", ["HBR", "OLD", "MKT"])}
start, end = datetime(2027, 1, 9, 6), datetime(2027, 1, 9, 18)
print(write(Notice("Red", "N", "OLD", "OLD", start, end, "SKIP"), lines))
```

## How notices combine

A train stops at one of its own stations unless a notice for its line and direction takes the stop
away. A diversion isn't run if it's beyond the end of a shortened line. Between the junctions,
diverted trains pass any station that the borrowed line is skipping in the direction that they use.

Two notices for the same line and direction contradict each other if:

- both shorten it, and they have no track in common
- both divert it from the same track, unless they're the same diversion
- one gives it a new first or last station, and the other skips or bypasses that station

## What's proved, and what's only tested

Proved, for all inputs:

- **Stops.** A train stops at one of its own stations just when none of its notices skips it, cuts
  it off or bypasses it. It stops anywhere else only if it's diverted there.
- **Directions.** A notice for one direction never changes the other direction's stops, or makes
  them unconfirmed.
- **Advice.** Given a period's stops, every train in the advice stops where the rider boards it, and
  later where they leave it. Each later station of the line is either a stop or has advice. Doubling
  back is only said not to work if no ride ahead and back, back and ahead, or back, ahead and back
  would do it.
- **Clashes.** Every contradictory pair is found, with exactly the time that both are in force.
- **Periods.** No notice that's picked for a line starts or ends inside one of its periods, and none
  of its time is left out. Joining periods on a poster never stretches a report over other times.

Only tested:

- Reading the files, and agreeing with the Python reader. That's tried on every stretch and change
  of a small network, and on damaged notices. Nothing is proved about the Python code.
- Which pairs count as contradictory, the order of the stops, which stops a diversion makes, picking
  the notices that bear on a line and a period, gathering the reports into a poster, and its words.
  test/rider_test.py reads the printed posters of 200 random weekends, and tries every journey on an
  independent model.
- Size. Posters for 1,620 stations on 30 lines, with 1,000 notices, take about 3 seconds.
