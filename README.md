# Weekend Service Change Reader

This program turns a transit authority's disruption notices into a poster for each station. When
several notices affect the same train, it combines their skipped stops, shortened lines and
diversions into the service that riders will really find. A poster says which trains stop there,
where they go next, and how to reach the stations that they miss: by riding past and doubling back,
by other lines or on foot. The program also reports notices that contradict each other.

It replaces the reader in python/shorthand.py, which writes and reads one notice at a time.

## An example

[examples/network.txt](examples/network.txt) describes a small city, whose Red line runs north from
Harbor by way of Old Town, Market, Museum, Library, University and Zoo to Airport. These are its
notices, in examples/notices.txt:

```
# Three notices affect northbound Red trains on Saturday afternoon.
Red/N MKT-UNI 20270109T1200-20270110T0600 VIA/Blue
Red/N OLD 20270109T0600-20270109T1800 SKIP
Red/N HBR-ZOO 20270109T1200-20270109T1800 ONLY

Blue/N FDY 20270109T1800-20270110T0600 SKIP
```

The first diverts northbound Red trains along the Blue line, from Market to University. The second
has them skip Old Town, and the third has them end at Zoo. The last has northbound Blue trains skip
Foundry, so the diverted Red trains pass it too.

From the top of the project, build the program and print Harbor's poster:

```
stet build
tmp/main posters examples/network.txt examples/notices.txt --station HBR
```

The second command prints this:

```
========================================================================
Service at Harbor
========================================================================

Red northbound
  Sat 9 Jan 2027 06:00 until Sat 9 Jan 2027 12:00
    Trains stop here. Then: Market, Museum, Library, University, Zoo,
      Airport.
    For Old Town: ride Red northbound to Market, then take Red
      southbound.
  Sat 9 Jan 2027 12:00 until Sat 9 Jan 2027 18:00
    Trains stop here. Then: Market, Canal Street, Foundry, University,
      Zoo.
    For Old Town: ride Red northbound to Market, then take Red
      southbound.
    For Museum, Library: ride Red northbound to University, then take
      Red southbound.
    For Airport: doubling back will NOT work.
    Or for Museum: ride Red northbound to Canal Street, then take
      Green eastbound.
    Or for Library: ride Red northbound to University, then walk 4
      min.
  Sat 9 Jan 2027 18:00 until Sun 10 Jan 2027 06:00
    Trains stop here. Then: Old Town, Market, Canal Street,
      University, Zoo, Airport.
    For Museum, Library: ride Red northbound to University, then take
      Red southbound.
    Or for Museum: ride Red northbound to Canal Street, then take
      Green eastbound.
    Or for Library: ride Red northbound to University, then walk 4
      min.
  At other times: trains stop here and go on as usual.

Red southbound
  No changes: trains end here as usual.

Finish your journey before the period ends.
```

## Running it

Building needs Stet, Python 3.11 or later and a C compiler. Keep the folder main.foreign beside the
program, since that holds the Python code. Each of the three commands takes a network file and then a
notices file.

- `posters` prints every station's poster. With `--station CODE`, it prints just that station's.
- `check` prints each pair of contradictory notices, with the period in which they clash.
- `compare` gives each notice on its own to this program and to the Python reader, and prints any
  that they read differently. If both refuse a notice, they agree on it, but it says how many they
  both refused, and exits with 2, or with 1 if there's also a disagreement.

The exit code is 1 for a clash or a disagreement, 2 for bad input, and 3 if output was lost. After a
clash, `posters` reports it on standard error and still prints the posters, which show that direction
as not confirmed while the clash lasts. If any notice can't be read, it prints no posters.

## The files

Both have a record on each line. Blank lines and lines that start with `#` are ignored. An empty
notices file means that there are no changes.

**The network** names its stations, and then lists each line's stations in one direction: N, S, E or
W. Trains also run the opposite way. Codes and line names are ASCII letters and digits, and case
matters. A station's name is the rest of its line, so a `#` or a comma in it is printed.

    station HBR Harbor
    station OLD Old Town
    station MKT Market
    line Red N HBR OLD MKT
    walk OLD MKT 9

A `walk` says that riders can walk between two stations named above it, either way, in that many
minutes, from 1 to 60.

Posters show stations by name. Two stations share a name if the names match once case, spaces,
punctuation and invisible characters are ignored, as "West Gate" and "Westgate" do. Each is then
shown with its code, as in "Westgate (G2)". Likenesses beyond that aren't caught, such as Turkish
dotless i or letters of different alphabets.

If a name with its code would then match another station's written name, as with two stations named
"Airport" and a third named "Airport (T1)", every command refuses the network. It reports the line of
the first such other station.

**A notice** has a line and direction, a stretch, a window and a change.

    Red/N MKT-UNI 20270109T1200-20270110T0600 VIA/Blue

The stretch is written in the direction of travel, and includes both ends. The window includes its
start but not its end. A change to both directions takes two notices.

| Change | What the trains do |
|-|-|
| `SKIP` | Pass every station of the stretch, which may be just one, as in `OLD`. |
| `ONLY` | Run on the stretch and nowhere else. It must be shorter than the line. |
| `VIA/Blue` | Leave their line at the stretch's start, make Blue's stops, and rejoin at its end. Both ends must be on both lines. If Blue meets their line in between, write two diversions. |

A line that runs in two parts can't be written. Two shortenings would clash, and a skip of the middle
shows trains running through it.

To write a notice from Python, run this in the folder python/:

```python
from datetime import datetime
from shorthand import Line, Notice, write

lines = {"Red": Line("N", ["HBR", "OLD", "MKT"])}
start, end = datetime(2027, 1, 9, 6), datetime(2027, 1, 9, 18)
print(write(Notice("Red", "N", "OLD", "OLD", start, end, "SKIP"), lines))
```

## How notices combine

A train stops at one of its own stations unless a notice for its line and direction takes the stop
away, or a split diversion does, as below. So if two notices shorten a line, trains run on the part
that both allow. A diversion isn't run if it's beyond the end of a shortened line. Between the
junctions, diverted trains pass any station that the borrowed line is skipping in the direction that
they use.

Where one diversion ends and the next starts, both are run, and both borrow the same direction of the
same line, trains stay on the borrowed track. So they pass that station too if the borrowed direction
is skipping it. At any other junction, the borrowed line's skips make no difference.

A skip that includes both ends of a diversion, for the same line and direction, takes away the
diversion's stops too. That's no clash. A skip that includes only one end leaves them, even if
another skip includes the other.

**Shortening or diverting a borrowed line doesn't shut its stations to the trains that borrow it.**
If such a station is really shut, write a `SKIP` for it on the borrowed line too, or posters will
show those trains stopping there.

Two notices for the same line and direction contradict each other if:

- both shorten it, and they have no track in common
- both divert it from the same track, unless they're the same diversion
- one gives it a new first or last station, and the other skips or bypasses that station

## Advice and doubling back

A poster has advice for each later station of the line that isn't one of the train's next stops. A
station that trains pass also says how to get there from the line's last stop before it, if there is
one.

Doubling back keeps to one line, on up to three trains that reverse at each change. It uses as few
changes as it can, each at the nearest station that will do.

Advice has two limits:

- While a direction's own notices clash, its riders are just told to ask staff, even if there's a way.
- Where a train calls at a station more than once, its next stops and doubling back count from its
  first call, so a rider who boards at a later call may not get there. That station's poster warns of
  it. Ways work from every call.

## Other ways

A way has at most three trains and two walks, in any order. Its trains may be of any line and
direction that's confirmed, as they really run at that moment, diversions included. Where they call
at a station more than once, boarding there counts only for the stops after their last call.

A way takes its walks' minutes, plus 5 for each train, plus 2 for each stop after boarding, including
the one where the rider leaves. The best is the quickest. Ties go to fewer trains, then fewer walks,
then the first step that differs: a train before a walk, the line or walk listed first, the line's
listed direction, the shorter ride.

If doubling back works, the poster says how, and adds the best way if that's strictly quicker, timed
alike. Doubling back that needs an earlier call than the last is slower than any way.

    For Market, University, Zoo: ride Red southbound to Harbor, then
      take Red northbound.
    Or for Market: walk 9 min.

Otherwise it gives the best way. Only if there's none is the advice a dead end. Riders are then told
to ask staff if the other direction's notices clash, or if only a roundabout journey on the line
would do, and otherwise that doubling back will NOT work.

A period ends whenever any line's notice changes what the poster says.
[Old Town's poster](examples/old-town.txt) shows ways, a dead end and a long list.

## Long lists

A "For" or "Or for" sentence with four or more destinations gives just its first and its last.

    For all stations from Market to Airport: ride Red southbound to
      Harbor, then take Red northbound.

Riders take that to mean each of the line's own stations in between, and not those on a diversion. So
a list with a gap is only shortened if it gives a way that also reaches every station in the gap, for
the whole period, and each of those has its own "For" sentence. Their own sentences may well be
quicker. Any other list with a gap stays in full, as here, where no train stops at Elm:

    For Castle, Dale, Ferry, Grove: ride Gold westbound to Abbey, then
      take Gold eastbound.
    For Elm: doubling back will NOT work.

## How long it takes

Posters for 500 stations, 25 crossing lines of 40 stations, 500 walks and a weekend's 300 notices on
the hour take about 1.5 seconds on four cores, and 3 on one. Time grows with the number of different
moments at which connected lines' notices start or end, so with times to the minute it's about 9
seconds on four. Posters for 1,620 stations on 30 lines that only meet in pairs, with 1,000 notices,
take about 3 seconds on four.

## What's proved, and what's only tested

In short, the stops, the clashes and the advice on a poster are proved. Reading the files' text and
wording the posters are only tested. A few rules are checked each time that the program runs.

### Proved for all inputs

**No poster is put into words unless it's true to the notices that were read,** for every route and
at every moment. The proofs start once a line of the file has been parsed, and stop before a poster
or a clash is put into words. They cover runs that finish, and don't rule out a crash. What they say
of advice has the two limits under "Advice and doubling back".

- **Stops.** The stops and their order are those of "How notices combine", whatever order the notices
  come in. A notice never changes the stops of its line's other direction, or makes them unconfirmed.
- **Boarding.** A poster never has a rider board or leave a train at a stop that a notice has taken
  away, on a diversion that isn't run or is inside a skip, or in a direction whose notices clash.
- **Clashes.** A pair is found just when it's one of the three kinds above, with its reason and
  exactly the time when both are in force. Unless input or output fails, `check` and `posters` print
  every pair and choose exit code 1, or choose 0 if there's none. Notices that don't clash leave
  some track to run on, with stops at the new ends of the part that all shortenings allow, and no
  diversion is cut in two or displaced by another.
- **Advice.** Each later station is one of the train's next stops or has advice, which may be a dead
  end. A station that trains pass has advice from the line's last stop before it, if there is one.
- **Doubling back.** If both directions are confirmed and doubling back works, the advice gives the
  journey with the fewest and nearest changes. It's only said not to work if no number of the line's
  trains would do. Riders are only told to ask staff for the reasons given above.
- **Ways.** If there's a way, the advice is never a dead end, and no way is quicker than the quickest
  shown. One is added to doubling back just when it's strictly quicker. This rests on the check on
  ways below, and a way that passes that check works for its whole period.
- **Long lists.** The choice to shorten a list is always yes for four or more stations in a row, and
  no for three or fewer. Any station that it adds has advice of its own, and the list's way gets
  there for the whole period.
- **Periods.** A route's periods are in order and don't overlap, and what's said of one is true for
  all of it. At any other time, the trains stop here and go on as usual, or usually don't come here
  and still don't. No route that stops at the station is left off.
- **Reading.** Once the notices file has been split into records, none is dropped, and no notice is
  changed after it's read. Each is for one of the network's routes, and a diversion has just the
  borrowed line's stations between its junctions.
- **The Python reader.** A notice on its own gives the same stops as that reader's rules, which were
  copied by hand into a claim. `compare` chooses exit code 0 only if both readers give a reading of
  every record, and the two are equal.

### Checked as the program runs

- Each way is checked to keep to the limits, work step by step and take the time that was found. The
  program crashes if it doesn't.
- The network is refused if two stations' names match once their codes are added.
- The program checks that a window ends after it starts, that a route has no station twice, that a
  notice's stretch fits its route, and that a diversion borrows another line and keeps clear of its
  own. It also checks that the Python reader gives one answer for each notice.

### Only tested

- **The files' text.** Tests cover splitting the files into records, and turning those into stations,
  lines, walks and notices.
- **Names.** Tests cover which names match, which get a code, and that no other network is refused
  for its names.
- **Ways.** Tests cover which of two equally quick ways is shown, and that the check on a way never
  fails. They compare the search with a list of every way, on small random networks.
- **Doubling back.** Tests cover that three trains are enough, unless two diversions cross.
- **Long lists.** Tests cover that the choice is given each sentence's own destinations, way and
  period, and that those come in line order, so that "all stations" leaves none out. They also cover
  that a list with a gap is shortened whenever it may be.
- **Words and printing.** Tests cover all the words of posters and clashes, including the warning
  where a train calls more than once, the order of sentences and the closing reminder. They also
  cover that periods which look alike are joined, that each poster is printed, that nothing is
  printed twice, and that the program exits with the code that was chosen.
- **The Python reader.** Nothing is proved about the Python code. The two readers are compared on
  every stretch and change of a small network, and on damaged notices. Tests also cover what goes
  into a reading, `compare`'s counts and other exit codes, and that it does choose 0 when all is
  well.

test/rider_test.py reads the printed posters of 350 random weekends, and checks each piece of advice
against the best journey and the best way on an independent model.

## Working on it

`stet test` runs the tests. A change has to pass `stet prove --thorough`, and then
`stet test --thorough --scripts`. [NOTES.md](NOTES.md) has the rules that must always hold, and the
finer ones that this page leaves out.

| Where | What's there |
|-|-|
| src/main.stet | The commands, and the claim that ties the proofs together |
| src/network.stet, station_names.stet, reader.stet | Reading the network and the notices |
| src/service.stet, clash.stet | Combining the notices that are in force at one moment |
| src/doubling_back.stet, search.stet | Finding how to double back, and the best ways |
| src/poster.stet, layout.stet | Making a poster, and putting it into words |
| src/rules.stet, way_rules.stet | This page's rules, restated for the proofs |
| src/riders.stet | Proofs of what must never happen to a rider |
| src/whole_program/ | Tests that run the whole program, with a file for each subject |
| test/ | Scripts that test the built program and the Python module |

Keep the restated rules, the models in the tests and python/shorthand.py apart from the code that
they check, with their own numbers, so that one slip can't change both.
