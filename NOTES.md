# Notes

## Open questions about the spec

1. **What do the authority's files look like?** SPEC.md gives no syntax, so the shorthand and the
   network file in README.md are our own.
2. **Do diverted trains stop where the line that they borrow is skipping?** We assume not. The
   platform may be shut, and it's safer to promise too few stops than too many. The borrowed line's
   shortenings and diversions apply only to its own trains.
3. **Do two shortenings with different ends contradict each other?** We assume not: trains run on
   the part that both allow.
4. **Can riders change direction at every station?** We assume so, wherever both directions stop.
5. **How long does a journey take?** There's no timetable, so advice holds for the service at one
   moment, and each poster tells riders to finish doubling back before its period ends.
6. **Which clock?** Times are the local clock's, with no zone. An hour that repeats when the clocks
   go back can't be told from its twin.
7. **Should posters spell out every journey?** They give directions for up to three trains, where
   each change is to the opposite direction. If two diversions cross, the only way may take four
   trains or more, or a change between two trains of the same direction. Posters then say to ask
   staff, as there is only a roundabout way.
8. **Do two notices still clash if a third makes their quarrel moot?** We assume so. If a line is
   shortened to A-D and D is skipped, the whole direction is unconfirmed, even while a third notice
   shortens it to A-B. The alternative is to confirm the stops from A to B.
9. **Is a station's code enough to tell it from another of the same name?** We assume so, though
   riders may not know the codes. The alternative is to refuse a network that repeats a name.

## Rules that must always hold

1. A poster never tells me to board or leave a train where it doesn't stop.
2. A change in one direction leaves the other direction's trains alone.
3. Contradictory notices are reported together, with the period in which they clash.
4. If doubling back on up to three trains will get me there, the poster says how. It never says that
   doubling back won't work if the line's trains can get me there.
5. What a poster says of a period is true for all of it, and no change is left off.
6. A notice on its own means just what it meant to the old Python reader.

## Other rules

- A file's lines may end with LF, CR LF, CR or any other Unicode line ending, even a form feed.
- A line is one row of stations, with no branches or loops. Give a branch a line of its own.
- Advice keeps to one line. Other lines that stop at the station have their own part of the poster.
- Advice uses as few changes of train as it can, each at the nearest station that will do. Where
  two diversions cross, that can be no change at all, just the other direction's train.
- A station that trains pass says how to get there from the line's last stop before it, if there is
  one. Stops on a diversion don't count, since their own posters say how.
- A station on a diversion has advice for the line's stations after the point where the trains that
  stop there left their line.
- Where two diversions bring a train to one station more than once, that station's poster warns of
  it, and says where the train goes after its last call. Advice is for its first call.
- If one direction's notices clash, the other's stops are still shown, but in place of doubling back
  its riders are told to ask staff.
- Three notices that all contradict each other are reported as three pairs.
- Posters show stations by name. If two in the network share a name, whatever its case or spacing,
  each is shown with its code, as in "Western (W2)".
