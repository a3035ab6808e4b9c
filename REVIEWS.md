# Reviews

## 9 January 2027, of 46ef9cd

One small bug, in telling stations' names apart. I found none in the stops, clashes, ways or ranges.

### What I tried

- About 9,900 random networks of up to 6 lines and 22 stations, each with its own walks and notices,
  against the model in test/rider_test.py, whose own lines are fixed. Every poster and clash matched.
- Files that are empty, doubled, piped, linked, in UTF-16 or start with a byte order mark. Years 1
  and 9999, dates that don't exist, a one-minute window, and a full disk. `compare` agreed on each
  odd notice.
- Names that differ in case, spacing, accents or punctuation, and names in other scripts.
- The 500-station city. A weekend takes the times that README.md gives. Four weeks' 1,200 notices
  take 16 seconds and 0.9 GB, and three months' 4,000 take 51 seconds and 3 GB.
- The gaps that README.md and NOTES.md name. Those that could hurt a rider are below.

### Bug

**1. Two stations' names can look the same, and get no codes.** It takes a character that can't be
seen, such as the zero-width space here, which can come with a name that's pasted from a web page.

    printf 'station A Abbey\nstation W1 Western\nstation W2 Western\342\200\213\n' > network
    printf 'station Z Zoo\nline Red N A W1 W2 Z\n' >> network
    echo 'Red/N W1 20270109T0600-20270109T1800 SKIP' > notices
    tmp/main posters network notices --station A

The poster should say "Western (W1)" and "Western (W2)", or the name should be refused. NOTES.md
promises codes for a shared name "whatever its case or spacing", and without them a rider for W1
reads that the train stops there. With no warning, the program prints:

    Trains stop here. Then: Western, Zoo.
    For Western: ride Red northbound to Western, then take Red
      southbound.

A soft hyphen (U+00AD), U+2060 or U+FEFF in a name does the same. `IŞIK` and `Işık`, which differ
only in Turkish case, get no codes either.

### For the owner to decide

Notices here are all for the same window, on examples/network.txt unless another is given.

1. **Trains can be shown on track that a shortening may have shut.** With `Red/N MKT-UNI VIA/Blue`
   and Blue cut back to Docks–Canal Street both ways, Foundry's poster says that Red trains stop
   there, and `posters` reports no clash. You settled this, but nothing warns an author who forgets
   the skip. Red also stays confirmed while the notices for the borrowed direction clash.
2. **A skip doesn't cover a diversion inside its stretch.** With `Red/N HBR-AIR SKIP`, which takes
   away every stop on the line, and `Red/N MKT-UNI VIA/Blue`, Canal Street's poster says of Red
   northbound "Trains stop here. Then: Foundry." If a whole-line skip is how a suspension is written,
   riders will wait for a train that doesn't come. Should the pair clash?
3. **An unconfirmed direction gets no advice, even if there's a sure way.** With `Red/N HBR-UNI ONLY`
   and `Red/N UNI SKIP`, Library's poster only says to ask staff, though University is a 4-minute
   walk. The ticket for ways kept those words, but rule 8 in NOTES.md doesn't give the exception.
4. **Where a train calls twice, stops between its calls get no advice.** On the lines of
   test/rider_test.py, with `walk X E 3`, `Red/N B-E VIA/Blue` and `Red/N F-H VIA/Pink`, X's poster
   warns that the train may go on only to H. It doesn't tell a rider for E about the walk.
5. **A station can be in two "For" sentences, with the slower first.** On a line from A to J, with
   `walk B C 4`, `walk B E 9` and B skipped both ways, B's poster says "For all stations from D to J:
   walk 4 min to C, then take Gold eastbound", and then "For E: walk 9 min". Both work, but a rider
   who stops at the first takes 13 minutes.
6. **Some long lists stay in full, though the ticket says to shorten them all.** With no walks, B
   skipped eastbound and E both ways, that poster says "For C, D, F, G, H, I, J". I agree that a
   range would mislead there. It's question 1 in NOTES.md.
7. **A comma in a name reads as two stops.** If "Park" is skipped and "Park, North" isn't, a poster
   says "Then: Park, North, Zoo." Also, `St John's` and `St John’s` count as different names.
8. **An empty notices file gives posters that say "No changes",** with exit code 0. So a failed
   export looks just like a quiet weekend.

## 9 January 2027, a second look, of 90db383

One more small bug, again in stations' names. The code is as it was for the review above, so that
review's bug and its eight points still stand.

### What I tried

- Larger networks than before: about 350 random ones, with lines of up to 26 stations, parts that
  don't connect, and more than one batch of posters. All matched the model in test/rider_test.py.
- The same weekend written in other ways, on about 800 such networks: notices shuffled and doubled,
  windows cut in two, and skips written a station at a time. No poster changed. Nor did any on one
  core, or with `--station`, which I tried on a fifth of them.
- The Python side. `write` refused time zones, seconds and fields that don't fit. `compare` agreed on
  200,000 damaged notices, and on a million good ones. It also ran through a link, with no
  environment, and with a misleading `PYTHONPATH`. Without main.foreign, the program says so.
- 2,000 dates against Python's calendar, and the wrapping of long names with wide characters.
- Swapped files, posters given back as notices, control characters, Latin-1, closed outputs and an
  output that's cut short.
- Other sizes. A line of 400 stations takes 1 second, and a year of nightly work on a line of 60
  takes 2. A year's 15,600 notices on the hour, for 500 stations, take 45 seconds and 1.9 GB. A
  weekend's 485 notices at five-minute times, for 3,061 stations on 150 lines, take 82 seconds.
  2,000 notices in force at once on one route take 2 seconds, but I stopped 20,000 after 100.

### Bug

**1. Adding a code can give a station another station's name.** It takes a name that already ends
with a code in brackets, so it should be rare.

    printf 'station A Abbey\nstation T1 Airport\nstation M1 Airport (T1)\n' > network
    printf 'station T2 Airport\nline Red N A T1 M1 T2\n' >> network
    echo 'Red/N T1 20270109T0600-20270109T1800 SKIP' > notices
    tmp/main posters network notices --station A

T1 and M1 should be shown differently, or the network should be refused. As it is, a rider for T1
reads that the train stops there, against rule 1 in NOTES.md. With exit code 0, the program prints:

    Trains stop here. Then: Airport (T1), Airport (T2).
    For Airport (T1): ride Red northbound to Airport (T1), then take
      Red southbound.

Without `--station`, two posters are headed "Service at Airport (T1)". One says that northbound
trains do NOT stop, and the other says "No changes".

### For the owner to decide

Notices are for one window, on examples/network.txt unless another is given.

1. **A diversion that has to be split escapes the borrowed line's skip at the split.** Take
   `line Red N A B C D E` and `line Blue N A X C Y E`. `Red/N A-E VIA/Blue` is refused with "split it
   there", so the author writes `A-C` and `C-E`. With `Blue/N X-Y SKIP`, Blue passes X, C and Y. Red,
   on the same track, passes X and Y but is shown stopping at C, and Blue's riders are told "Or for
   C: take Red northbound". That follows README.md, since C is now a junction. But if Blue's platform
   is shut, it's wrong unless the author also writes `Red/N C SKIP`, and nothing says to.
2. **A line that's shut in the middle can't be written.** `Red/N HBR-MKT ONLY` with
   `Red/N UNI-AIR ONLY` is a clash, so the whole direction is NOT CONFIRMED. If the author writes
   `Red/N MUS-LIB SKIP` instead, Market's poster says "Then: University, Zoo, Airport", over track
   that's shut. Is a notice needed for a line that runs in two parts?
3. **A comment after a station's name goes on the posters.** `station Z Zoo # ask Dave` gives
   "Zoo # ask Dave", with no warning. After a notice, the same comment is refused.
4. **`West Gate` and `Westgate` get no codes,** though NOTES.md promises them for a shared name
   "whatever its case or spacing". Only the kind and number of spaces between words is ignored.
5. **`compare` passes a file that has no good notice.** Given the network file twice, it says "The
   readers agree on 21 of 21 notices", with exit code 0. README.md says that refusals count as
   agreement, but the answer doesn't say how many there were.
6. **`--station OLD --station MKT` prints only Market's poster,** with exit code 0 and no warning.
