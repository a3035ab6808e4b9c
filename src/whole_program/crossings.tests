// Posters where two diversions cross, so that a line's trains meet one station at two points.
import server/scenarios { CommandResult }
import /src/samples { lettered_stations }
import ./helpers { poster_at, sentences_at }

with scenarios

test "where two diversions cross, a rider is told to take the other direction" {
  network = "{lettered_stations("ABCDX")}line Red N A B C D\nline Blue N A X C\nline Pink N C X D"
  expect sentences_at("X", network, ["Red/N A-C * VIA/Blue", "Red/S D-C * VIA/Pink"])
    .contains("Trains stop here. Then: C, D.\n    For B: take Red southbound.\n")
}

// Blue and Pink cross at X, so diverted Red trains can come to it from either end of their line.
fn crossing_lines() -> Text {
  "{lettered_stations("ABCDEX")}line Red N A B C D E\nline Blue N A X B\nline Pink N D X E"
}

// With these, Blue's and Pink's own trains stop only at X, so they give riders no other way.
const closures: List<Str> = [
  "Blue/N A * SKIP", "Blue/N B * SKIP", "Blue/S A * SKIP", "Blue/S B * SKIP",
  "Pink/N D * SKIP", "Pink/N E * SKIP", "Pink/S D * SKIP", "Pink/S E * SKIP",
]

test "a journey that takes four trains isn't called impossible" {
  // A rider can go north to C, south to A, north to X and south to D.
  notices = ["Red/N A-B * VIA/Blue", "Red/N A-C * ONLY", "Red/S E-D * VIA/Pink", "Red/S B * SKIP"]
  page = sentences_at("B", crossing_lines(), closures + notices)
  expect page.contains("For D: ask staff, as there is only a roundabout way.\n")
  expect page.contains("For E: doubling back will NOT work.\n")
}

test "a journey on two trains of one direction isn't called impossible" {
  // A rider can go south to X, and catch a southbound train there that has yet to reach D and C.
  notices = ["Red/N A-D * SKIP", "Red/S E-D * VIA/Pink", "Red/S B-A * VIA/Blue"]
  page = sentences_at("B", crossing_lines(), closures + notices)
  expect page.contains("For C, D: ask staff, as there is only a roundabout way.\n")
  expect page.contains("For E: doubling back will NOT work.\n")
}

test "a rider is warned where a train may have already made its next stops" {
  // Trains run A X B C D X E, so only half of those at X are going to B.
  notices = closures + ["Red/N A-B * VIA/Blue", "Red/N D-E * VIA/Pink"]
  expect sentences_at("X", crossing_lines(), notices).contains(
    "Then: B, C, D, X, E.\n    Check before you board, as each train stops here more than once. The last time, it goes on ONLY to E.\n"
  )
  expect sentences_at("X", crossing_lines(), notices + ["Red/N E * SKIP"])
    .contains("The last time, it makes NO more stops.\n")
}

// These are the crossing lines again, with names for their stations.
const named_crossing = """
  station A Abbey
  station B Bank
  station C Castle
  station D Dale
  station E Elm
  station X Exchange
  line Red N A B C D E
  line Blue N A X B
  line Pink N D X E
  """

test "the warning follows the next stops, and changes with the last call" {
  notices = """
    Red/N A-B 20270109T0600-20270109T1800 VIA/Blue
    Red/N D-E 20270109T0600-20270109T1800 VIA/Pink
    Red/N E 20270109T1200-20270109T1800 SKIP
    """
  poster = """
    ========================================================================
    Service at Exchange
    ========================================================================

    Red northbound
      Sat 9 Jan 2027 06:00 until Sat 9 Jan 2027 12:00
        Trains stop here. Then: Bank, Castle, Dale, Exchange, Elm.
        Check before you board, as each train stops here more than once.
          The last time, it goes on ONLY to Elm.
      Sat 9 Jan 2027 12:00 until Sat 9 Jan 2027 18:00
        Trains stop here. Then: Bank, Castle, Dale, Exchange.
        Check before you board, as each train stops here more than once.
          The last time, it makes NO more stops.
        For Elm: take Pink northbound.
      At other times: trains do not stop here.

    Blue northbound
      No changes: trains stop here and go on as usual.

    Blue southbound
      No changes: trains stop here and go on as usual.

    Pink northbound
      No changes: trains stop here and go on as usual.

    Pink southbound
      No changes: trains stop here and go on as usual.

    Finish your journey before the period ends.


    """

  expect poster_at("X", named_crossing, notices) == CommandResult { stdout: poster }
}

test "one direction may have only a roundabout way, while the other can double back" {
  notices = """
    Blue/N A 20270109T0600-20270109T1800 SKIP
    Blue/N B 20270109T0600-20270109T1800 SKIP
    Blue/S A 20270109T0600-20270109T1800 SKIP
    Blue/S B 20270109T0600-20270109T1800 SKIP
    Pink/N D 20270109T0600-20270109T1800 SKIP
    Pink/N E 20270109T0600-20270109T1800 SKIP
    Pink/S D 20270109T0600-20270109T1800 SKIP
    Pink/S E 20270109T0600-20270109T1800 SKIP
    Red/N A-B 20270109T0600-20270109T1800 VIA/Blue
    Red/N A-C 20270109T0600-20270109T1800 ONLY
    Red/S E-D 20270109T0600-20270109T1800 VIA/Pink
    Red/S B 20270109T0600-20270109T1800 SKIP
    """
  poster = """
    ========================================================================
    Service at Bank
    ========================================================================

    Red northbound
      Sat 9 Jan 2027 06:00 until Sat 9 Jan 2027 18:00
        Trains stop here. Then: Castle.
        For Dale: ask staff, as there is only a roundabout way.
        For Elm: doubling back will NOT work.
      At other times: trains stop here and go on as usual.

    Red southbound
      Sat 9 Jan 2027 06:00 until Sat 9 Jan 2027 18:00
        Trains do NOT stop here.
        To get here from Castle: ride Red southbound to Abbey, then take
          Red northbound.
        For Abbey: ride Red northbound to Castle, then take Red
          southbound.
      At other times: trains stop here and go on as usual.

    Blue northbound
      Sat 9 Jan 2027 06:00 until Sat 9 Jan 2027 18:00
        Trains do NOT stop here.
        To get here from Exchange: take Red northbound.
      At other times: trains end here as usual.

    Blue southbound
      Sat 9 Jan 2027 06:00 until Sat 9 Jan 2027 18:00
        Trains do NOT stop here.
        For Exchange: ride Red northbound to Castle, ride Red southbound
          to Abbey, then take Red northbound.
        For Abbey: ride Red northbound to Castle, then take Red
          southbound.
      At other times: trains stop here and go on as usual.

    Finish your journey before the period ends.


    """

  expect poster_at("B", named_crossing, notices) == CommandResult { stdout: poster }
}
