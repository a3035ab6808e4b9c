# Notes

## Open questions about the spec

1. **Should a network be refused when two names still match after both get codes?** Two stations
   named "Airport" with the codes T1 and t1 would be shown as "Airport (T1)" and "Airport (t1)".
   Neither matches a written name, but they match each other, against rule 9. So we refuse that
   network too, at the earlier station's line. A match with a written name is reported first.

## Rules that must always hold

1. A poster never tells me to board or leave a train where it doesn't stop, diverted or not.
2. A change in one direction leaves the other direction's trains alone.
3. Contradictory notices are reported together, with the period in which they clash.
4. If doubling back on up to three trains will get me there, the poster says how. It never says that
   doubling back won't work if the line's trains can get me there.
5. What a poster says of a period is true for all of it, and no change is left off.
6. A notice on its own means just what it meant to the old Python reader.
7. Every way on a poster works, step by step, for the whole of its period, and never relies on a
   train that's unconfirmed.
8. If there's a way of at most three trains and two walks, my advice is never a dead end, and no way
   is quicker than the quickest shown. The exception is an unconfirmed direction, whose riders are
   only told to ask staff.
9. No two stations are shown under the same name.
10. `compare` exits with 0 only if both readers read every notice, and read it alike.

## Other rules

Files and notices:

- A file's lines may end with LF, CR LF, CR or any other Unicode line ending, even a form feed.
- In comparing names, punctuation is what Unicode calls so, and the \`, ´ and ʼ that people type as
  apostrophes. Other symbols, such as + and $, tell names apart, and so do accents.
- A line is one row of stations, with no branches or loops. Give a branch a line of its own.
- A walk joins two different stations that are named above it, either way, whatever the notices say.
  It takes 1 to 60 whole minutes, written in digits alone. A pair can't be given twice, in either
  order.
- Times are the local clock's, with no zone. An hour that repeats when the clocks go back can't be
  told from its twin.
- Shortening or diverting a borrowed line doesn't shut its stations to diverted trains. That takes a
  skip.
- Two shortenings with different ends don't contradict each other: trains run on the part that both
  allow.
- Two notices still clash if a third makes their quarrel moot.
- Three notices that all contradict each other are reported as three pairs.

Advice:

- There's no timetable, so advice holds for the service at one moment. Riders can change trains at
  any station where both stop.
- Doubling back keeps to one line, on up to three trains that reverse at each change. It uses as few
  changes as it can, each at the nearest station that will do. Where two diversions cross, that can
  be no change at all, just the other direction's train.
- Doubling back that needs a train's earlier call has no warning of its own. The crossing's poster has
  one where the rider boards.
- A way has at most three trains and two walks, in any order. Its trains are of any confirmed
  direction of any line, diversions included. Boarding where they call more than once counts only
  for the stops after their last call.
- A way takes its walks' minutes, 5 for each train, and 2 for each stop after boarding, including the
  one where the rider leaves. The best is the quickest. Ties go to fewer trains, then fewer walks,
  then the first step that differs: a train before a walk, the line or walk listed first, the line's
  listed direction, the shorter ride.
- If doubling back works, the best way is added only if it's strictly quicker, timed alike. Doubling
  back that needs an earlier call than the last is slower than any way.
- If doubling back doesn't work, the best way is given in its place. With no way, riders are told to
  ask staff if the other direction's notices clash, or if only a roundabout journey on the line would
  do. Otherwise they're told that doubling back will NOT work.
- A station that trains pass says how to get there from the line's last stop before it, if there is
  one. Stops on a diversion don't count, since their own posters say how.
- A station on a diversion has advice for the line's stations after the point where the trains that
  stop there left their line.
- Where two diversions bring a train to one station more than once, that station's poster warns of
  it, and says where the train goes after its last call. Stops after its first call get no advice.

Posters:

- "Or from" comes straight after "To get here from", and "Or for" after all of a period's "For"
  sentences. Destinations with the same words share a sentence, in line order, and sentences of each
  kind go in order of their first destination.
- A "For" or "Or for" sentence with four or more destinations says "all stations from" its first "to"
  its last. That means the line's own stations, and not those on a diversion.
- If that would take in a station that isn't one of its destinations, the sentence is only shortened
  if it gives a way that gets riders there too, for the whole period, and that station has its own
  "For" sentence. Otherwise it names every destination. It never says "except", which hurried riders
  could miss.
- A period ends when any line's notice changes what it says. Neighbors are joined if they read the
  same with their destinations in full.
- A poster that gives a way ends with "Finish your journey before the period ends." One that only
  doubles back has the reminder for doubling back.
