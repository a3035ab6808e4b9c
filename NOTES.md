# Notes

## Rules that must always hold

1. A poster never tells me to board or leave a train where it doesn't stop, diverted or not. Every
   way on it works step by step, and never relies on a train that's unconfirmed.
2. A change in one direction leaves the other direction's trains alone.
3. Contradictory notices are reported together, with the period in which they clash.
4. If doubling back on up to three trains will get me there, the poster says how. It never says that
   doubling back won't work if the line's trains can get me there.
5. What a poster says of a period, ways included, is true for all of it, and no change is left off.
6. A notice on its own means just what it meant to the old Python reader.
7. If there's a way of at most three trains and two walks, my advice is never a dead end, and no way
   is quicker than the quickest shown. The exception is an unconfirmed direction, whose riders are
   only told to ask staff.
8. No two stations are shown under the same name.
9. `compare` exits with 0 only if both readers read every notice, and read it alike.

## Other rules

These are the rules that neither SPEC.md nor README.md gives.

Files:

- A file's lines may end with LF, CR LF, CR or any other Unicode line ending, even a form feed.
- A line is one row of stations, with no branches or loops. Give a branch a line of its own.
- A walk joins two different stations, and its minutes are written in digits alone. A pair can't be
  given twice, in either order. No notice closes a walk.
- Times are the local clock's, with no zone. An hour that repeats when the clocks go back can't be
  told from its twin.

Names:

- In comparing names, punctuation is what Unicode calls so, and the \`, ´ and ʼ that people type as
  apostrophes. Other symbols, such as + and $, tell names apart, and so do accents.
- If two names still match after both get codes, as "Airport (T1)" and "Airport (t1)" do, the network
  is refused at the earlier station's line. A match with a written name is reported first.

Notices:

- Clashes are judged a pair at a time. Two notices still clash if a third makes their quarrel moot,
  and three that all contradict each other are reported as three pairs.

Advice:

- There's no timetable, so advice holds for the service at one moment. Riders can change trains at
  any station where both stop.
- Where two diversions cross, doubling back can be no change at all, just the other direction's
  train.
- "To get here from" never starts at a stop on a diversion, since that stop's own poster says how.
- A station on a diversion has advice for the line's stations after the point where the trains that
  stop there left their line.
- The warning where a train calls more than once says where it goes after its last call. Stops after
  its first call get no advice, and doubling back that needs an earlier call has no warning of its
  own.

Posters:

- "Or from" comes straight after "To get here from", and "Or for" after all of a period's "For"
  sentences. Destinations with the same words share a sentence, in line order, and sentences of each
  kind go in order of their first destination.
- A list of destinations never says "except", which hurried riders could miss.
- Neighboring periods are joined if they read the same with their destinations in full.
- A poster that gives a way ends with "Finish your journey before the period ends." One that only
  doubles back has the reminder for doubling back.
