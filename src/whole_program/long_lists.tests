// Posters whose sentences have four or more destinations.
import server/scenarios { CommandResult }
import /src/samples { lettered_stations }
import ./helpers { city_without_walks, poster_at, sentences_at }

with scenarios

const gold = """
  station A Abbey
  station B Bridge
  station C Castle
  station D Dale
  station E Elm
  station F Ferry
  station G Grove
  station H Hill
  station I Island
  station J Junction
  line Gold E A B C D E F G H I J

  """

test "a long list gives its first and last, and a short one beside it stays" {
  notices = "Red/N OLD 20270109T0600-20270109T1800 SKIP"
  poster = """
    ========================================================================
    Service at Old Town
    ========================================================================

    Red northbound
      Sat 9 Jan 2027 06:00 until Sat 9 Jan 2027 18:00
        Trains do NOT stop here.
        To get here from Harbor: ride Red northbound to Market, then take
          Red southbound.
        For all stations from Market to Airport: ride Red southbound to
          Harbor, then take Red northbound.
        Or for Market: walk 9 min.
      At other times: trains stop here and go on as usual.

    Red southbound
      No changes: trains stop here and go on as usual.

    Finish your journey before the period ends.


    """

  expect poster_at("OLD", "{city_without_walks()}walk OLD MKT 9", notices)
    == CommandResult { stdout: poster }
}

test "three destinations are listed, and four are a range" {
  notices = """
    Gold/E C-E 20270109T0600-20270109T1200 SKIP
    Gold/E C-F 20270109T1200-20270109T1800 SKIP
    """
  poster = """
    ========================================================================
    Service at Bridge
    ========================================================================

    Gold eastbound
      Sat 9 Jan 2027 06:00 until Sat 9 Jan 2027 12:00
        Trains stop here. Then: Ferry, Grove, Hill, Island, Junction.
        For Castle, Dale, Elm: ride Gold eastbound to Ferry, then take
          Gold westbound.
      Sat 9 Jan 2027 12:00 until Sat 9 Jan 2027 18:00
        Trains stop here. Then: Grove, Hill, Island, Junction.
        For all stations from Castle to Ferry: ride Gold eastbound to
          Grove, then take Gold westbound.
      At other times: trains stop here and go on as usual.

    Gold westbound
      No changes: trains stop here and go on as usual.

    If you double back, finish your journey before the period ends.


    """

  expect poster_at("B", gold, notices) == CommandResult { stdout: poster }
}

test "a range can say that doubling back won't work" {
  notices = "Gold/E A-E 20270109T0600-20270109T1800 ONLY"
  poster = """
    ========================================================================
    Service at Abbey
    ========================================================================

    Gold eastbound
      Sat 9 Jan 2027 06:00 until Sat 9 Jan 2027 18:00
        Trains stop here. Then: Bridge, Castle, Dale, Elm.
        For all stations from Ferry to Junction: doubling back will NOT
          work.
      At other times: trains stop here and go on as usual.

    Gold westbound
      No changes: trains end here as usual.


    """

  expect poster_at("A", gold, notices) == CommandResult { stdout: poster }
}

test "a range runs in the direction of travel, and can follow \"Or for\"" {
  notices = "Gold/W G 20270109T0600-20270109T1800 SKIP"
  poster = """
    ========================================================================
    Service at Grove
    ========================================================================

    Gold eastbound
      No changes: trains stop here and go on as usual.

    Gold westbound
      Sat 9 Jan 2027 06:00 until Sat 9 Jan 2027 18:00
        Trains do NOT stop here.
        To get here from Hill: ride Gold westbound to Ferry, then take
          Gold eastbound.
        Or from Hill: ride Gold westbound to Ferry, then walk 3 min.
        For all stations from Ferry to Abbey: ride Gold eastbound to Hill,
          then take Gold westbound.
        Or for Ferry: walk 3 min.
        Or for all stations from Elm to Abbey: walk 3 min to Ferry, then
          take Gold westbound.
      At other times: trains stop here and go on as usual.

    Finish your journey before the period ends.


    """

  expect poster_at("G", "{gold}walk G F 3", notices) == CommandResult { stdout: poster }
}

test "a range keeps the codes of stations that share a name, and wraps as usual" {
  network = """
    station A Abbey
    station B Bridge
    station W1 Western
    station C Castle
    station D Dale
    station T Northern Airport Terminals
    station W2 Western
    line Gold E A B W1 C D T
    line Gray N C W2
    """
  notices = "Gold/E B 20270109T0600-20270109T1800 SKIP"
  poster = """
    ========================================================================
    Service at Bridge
    ========================================================================

    Gold eastbound
      Sat 9 Jan 2027 06:00 until Sat 9 Jan 2027 18:00
        Trains do NOT stop here.
        To get here from Abbey: ride Gold eastbound to Western (W1), then
          take Gold westbound.
        For all stations from Western (W1) to Northern Airport Terminals:
          ride Gold westbound to Abbey, then take Gold eastbound.
      At other times: trains stop here and go on as usual.

    Gold westbound
      No changes: trains stop here and go on as usual.

    If you double back, finish your journey before the period ends.


    """

  expect poster_at("B", network, notices) == CommandResult { stdout: poster }
}

test "a station on a diversion has a range of the line's own stations" {
  notices = "Gold/E B-H 20270109T0600-20270109T1800 VIA/Gray"
  poster = """
    ========================================================================
    Service at Quay
    ========================================================================

    Gold eastbound
      Sat 9 Jan 2027 06:00 until Sat 9 Jan 2027 18:00
        Trains stop here. Then: Hill, Island, Junction.
        For all stations from Castle to Grove: ride Gold eastbound to
          Hill, then take Gold westbound.
      At other times: trains do not stop here.

    Gray eastbound
      No changes: trains stop here and go on as usual.

    Gray westbound
      No changes: trains stop here and go on as usual.

    If you double back, finish your journey before the period ends.


    """

  expect poster_at("Q", "{gold}station Q Quay\nline Gray E B Q H", notices)
    == CommandResult { stdout: poster }
}

test "a range can say to ask staff" {
  notices = """
    Gold/E C-F 20270109T0600-20270109T1800 SKIP
    Gold/W J-G 20270109T0600-20270109T1800 ONLY
    Gold/W D-A 20270109T0600-20270109T1800 ONLY
    """
  poster = """
    ========================================================================
    Service at Bridge
    ========================================================================

    Gold eastbound
      Sat 9 Jan 2027 06:00 until Sat 9 Jan 2027 18:00
        Trains stop here. Then: Grove, Hill, Island, Junction.
        For all stations from Castle to Ferry: ask staff, as Gold
          westbound is not confirmed.
      At other times: trains stop here and go on as usual.

    Gold westbound
      Sat 9 Jan 2027 06:00 until Sat 9 Jan 2027 18:00
        Service is NOT CONFIRMED. Ask staff before you travel.
      At other times: trains stop here and go on as usual.


    """

  run = poster_at("B", gold, notices)
  expect run.exit_code == 1 and run.stdout == poster
  expect run.stderr.starts_with("Clash")
}

test "a range never has riders leave a train where it doesn't stop" {
  page = sentences_at("B", gold, ["Gold/E B * SKIP", "Gold/E E * SKIP", "Gold/W E * SKIP"])
  expect page.contains(
    "For Castle, Dale, Ferry, Grove, Hill, Island, Junction: ride Gold westbound to Abbey, then take Gold eastbound.\n    For Elm: doubling back will NOT work.\n"
  )
}

test "a range never gives a dead end for a station that riders can get to" {
  skips = ["Gold/E C-D * SKIP", "Gold/E F-G * SKIP"]
  expect sentences_at("B", gold, skips + ["Gold/W G-C * SKIP"])
    .contains("For Castle, Dale, Ferry, Grove: doubling back will NOT work.\n")
  expect sentences_at("B", gold, skips + ["Gold/W J-G * ONLY", "Gold/W D-A * ONLY"])
    .contains("For Castle, Dale, Ferry, Grove: ask staff, as Gold westbound is not confirmed.\n")
  expect sentences_at("B", "{gold}walk B E 9", ["Gold/E C-G * SKIP", "Gold/W G-C * SKIP"]).contains(
    "For Castle, Dale, Ferry, Grove: doubling back will NOT work.\n    For Elm: walk 9 min.\n"
  )
}

test "a range never sends riders round to a station where their train stops" {
  notices = ["Gold/E C-D * SKIP", "Gold/E F-G * SKIP", "Gold/W G-C * SKIP"]
  expect sentences_at("B", "{gold}line Gray E B C D E F G", notices).contains(
    "Then: Elm, Hill, Island, Junction.\n    For Castle, Dale, Ferry, Grove: take Gray eastbound.\n"
  )
}

// Gray is the quickest way from Bridge to each of its stations but Elm.
const gold_and_gray = "{gold}line Gray E B C D E F G\nwalk B E 9"

test "a range takes in a station with its own advice, if the way goes there too" {
  expect sentences_at("B", gold_and_gray, ["Gold/E A-B * ONLY", "Gold/W B-A * ONLY"]).contains(
    "For all stations from Castle to Grove: take Gray eastbound.\n    For Elm: walk 9 min.\n"
  )
  expect sentences_at("B", gold_and_gray, ["Gold/E B * SKIP"]).contains(
    "Or for all stations from Castle to Grove: take Gray eastbound.\n    Or for Elm: walk 9 min.\n"
  )
}

test "a range leaves out a station that the way misses for any part of the period" {
  hours =
    each("T0600-20270109T1800", "T0600-20270109T0601", "T1200-20270109T1201", "T1759-20270109T1900")
  page = sentences_at("B", gold_and_gray, ["Gold/E B * SKIP", "Gray/E E 20270109{hours} SKIP"])
  expect page.contains("Gold eastbound\n  Sat 9 Jan 2027 06:00 until Sat 9 Jan 2027 18:00\n")
  expect page.contains("Or for Castle, Dale, Ferry, Grove: take Gray eastbound.\n")
}

test "a range isn't affected by a skip just outside its period" {
  hours = each("T0500-20270109T0600", "T1800-20270109T1900")
  expect sentences_at("B", gold_and_gray, ["Gold/E B * SKIP", "Gray/E E 20270109{hours} SKIP"])
    .contains("Or for all stations from Castle to Grove: take Gray eastbound.\n")
}

test "periods stay apart if only their lists in full would differ" {
  // Gray takes 17 minutes to Dale. Doubling back takes 18, and then 16 once it passes Q.
  stations = lettered_stations("QXYZ")
  page = sentences_at("B", "{gold}{stations}line Pink E A Q C\nline Gray E B X Y Z C E D F G", [
    "Gold/E A-C * VIA/Pink",
    "Pink/E Q 20270109T1200-20270109T1800 SKIP",
  ])
  expect page.count("Or for all stations from Castle to Grove: take Gray eastbound.\n") == 2
  expect page.contains("Gold eastbound\n  Sat 9 Jan 2027 06:00 until Sat 9 Jan 2027 12:00\n")
}

test "a list is a range in one period, and in full in another where its way has a gap" {
  network = """
    station A Abbey
    station B Bank
    station C Castle
    station D Dale
    station E Elm
    station F Ferry
    station G Grove
    line Gold E A B C D E F G
    line Gray E B C D E F G
    walk B E 9
    """
  notices = """
    Gold/E A-B 20270109T0600-20270109T1800 ONLY
    Gold/W B-A 20270109T0600-20270109T1800 ONLY
    Gray/E E 20270110T0600-20270110T1800 SKIP
    Gold/E A-B 20270110T0600-20270110T1800 ONLY
    Gold/W B-A 20270110T0600-20270110T1800 ONLY
    """
  poster = """
    ========================================================================
    Service at Bank
    ========================================================================

    Gold eastbound
      Sat 9 Jan 2027 06:00 until Sat 9 Jan 2027 18:00
        Trains stop here. This is the last stop.
        For all stations from Castle to Grove: take Gray eastbound.
        For Elm: walk 9 min.
      Sun 10 Jan 2027 06:00 until Sun 10 Jan 2027 18:00
        Trains stop here. This is the last stop.
        For Castle, Dale, Ferry, Grove: take Gray eastbound.
        For Elm: walk 9 min.
      At other times: trains stop here and go on as usual.

    Gold westbound
      No changes: trains stop here and go on as usual.

    Gray eastbound
      Sun 10 Jan 2027 06:00 until Sun 10 Jan 2027 18:00
        Trains stop here. Then: Castle, Dale, Ferry, Grove.
        For Elm: ride Gray eastbound to Ferry, then take Gray westbound.
        Or for Elm: walk 9 min.
      At other times: trains stop here and go on as usual.

    Gray westbound
      No changes: trains end here as usual.

    Finish your journey before the period ends.


    """

  expect poster_at("B", network, notices) == CommandResult { stdout: poster }
}
