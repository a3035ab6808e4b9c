// Posters for diverted trains, where a skip or a shortening is in force too.
import server/scenarios { CommandResult }
import ./helpers { example_network, poster_at }

with scenarios

// Blue meets Red at Castle, so a diversion from Abbey to Elm has to be split there.
const two_lines = """
  station A Abbey
  station B Bank
  station C Castle
  station D Dale
  station E Elm
  station X Exchange
  station Y Yard
  line Red N A B C D E
  line Blue N A X C Y E
  """

test "a suspended line's diverted trains aren't shown until the suspension ends" {
  notices = """
    Red/N HBR-AIR 20270109T0600-20270109T1200 SKIP
    Red/N MKT-UNI 20270109T0600-20270109T1800 VIA/Blue
    """
  poster = """
    ========================================================================
    Service at Canal Street
    ========================================================================

    Red northbound
      Sat 9 Jan 2027 12:00 until Sat 9 Jan 2027 18:00
        Trains stop here. Then: Foundry, University, Zoo, Airport.
        For Museum, Library: ride Red northbound to University, then take
          Red southbound.
        Or for Museum: take Green eastbound.
        Or for Library: ride Red northbound to University, then walk 4
          min.
      At other times: trains do not stop here.

    Blue northbound
      No changes: trains stop here and go on as usual.

    Blue southbound
      No changes: trains stop here and go on as usual.

    Green eastbound
      No changes: trains stop here and go on as usual.

    Green westbound
      No changes: trains stop here and go on as usual.

    Finish your journey before the period ends.


    """

  expect poster_at("CAN", example_network, notices) == CommandResult { stdout: poster }
}

test "only a skip of both its ends, in its direction, takes away a diversion's stops" {
  notices = """
    Red/N A-C 20270109T0600-20270109T1800 VIA/Blue
    Red/N A-C 20270109T0600-20270109T1000 SKIP
    Red/N A-B 20270109T1000-20270109T1400 SKIP
    Red/N C 20270109T1000-20270109T1400 SKIP
    Red/S C-A 20270109T1400-20270109T1800 SKIP
    """
  poster = """
    ========================================================================
    Service at Exchange
    ========================================================================

    Red northbound
      Sat 9 Jan 2027 10:00 until Sat 9 Jan 2027 14:00
        Trains stop here. Then: Dale, Elm.
        For Bank, Castle: ride Red northbound to Dale, then take Red
          southbound.
        Or for Bank: ride Blue northbound to Castle, then take Red
          southbound.
        Or for Castle: take Blue northbound.
      Sat 9 Jan 2027 14:00 until Sat 9 Jan 2027 18:00
        Trains stop here. Then: Castle, Dale, Elm.
        For Bank: doubling back will NOT work.
      At other times: trains do not stop here.

    Blue northbound
      No changes: trains stop here and go on as usual.

    Blue southbound
      No changes: trains stop here and go on as usual.

    Finish your journey before the period ends.


    """

  expect poster_at("X", two_lines, notices) == CommandResult { stdout: poster }
}

test "a split diversion passes the station at the split if the borrowed line does" {
  notices = """
    Red/N A-C 20270109T0600-20270109T1800 VIA/Blue
    Red/N C-E 20270109T0600-20270109T1800 VIA/Blue
    Blue/N X-Y 20270109T0600-20270109T1800 SKIP
    """
  poster = """
    ========================================================================
    Service at Abbey
    ========================================================================

    Red northbound
      Sat 9 Jan 2027 06:00 until Sat 9 Jan 2027 18:00
        Trains stop here. Then: Elm.
        For Bank, Castle, Dale: ride Red northbound to Elm, then take Red
          southbound.
      At other times: trains stop here and go on as usual.

    Red southbound
      No changes: trains end here as usual.

    Blue northbound
      Sat 9 Jan 2027 06:00 until Sat 9 Jan 2027 18:00
        Trains stop here. Then: Elm.
        For Exchange, Castle, Yard: ride Blue northbound to Elm, then take
          Blue southbound.
      At other times: trains stop here and go on as usual.

    Blue southbound
      No changes: trains end here as usual.

    If you double back, finish your journey before the period ends.


    """

  expect poster_at("A", two_lines, notices) == CommandResult { stdout: poster }
}

test "trains only pass the split while both diversions are run and their direction skips it" {
  notices = """
    Red/N A-C 20270109T0600-20270109T2200 VIA/Blue
    Red/N C-E 20270109T0600-20270109T1800 VIA/Blue
    Blue/S C 20270109T0600-20270109T1000 SKIP
    Blue/N C 20270109T1000-20270109T2200 SKIP
    Red/N A-C 20270109T1400-20270109T1800 ONLY
    """
  poster = """
    ========================================================================
    Service at Castle
    ========================================================================

    Red northbound
      Sat 9 Jan 2027 06:00 until Sat 9 Jan 2027 10:00
        Trains stop here. Then: Yard, Elm.
        For Dale: ride Red northbound to Elm, then take Red southbound.
      Sat 9 Jan 2027 10:00 until Sat 9 Jan 2027 14:00
        Trains do NOT stop here.
        To get here from Abbey: ride Red northbound to Elm, then take Red
          southbound.
        Or from Abbey: ride Red northbound to Yard, then take Blue
          southbound.
        For Dale: ride Red southbound to Abbey, ride Red northbound to
          Elm, then take Red southbound.
        For Elm: ride Red southbound to Abbey, then take Red northbound.
        Or for Dale: ride Blue southbound to Exchange, ride Red northbound
          to Elm, then take Red southbound.
        Or for Elm: ride Blue southbound to Exchange, then take Red
          northbound.
      Sat 9 Jan 2027 14:00 until Sat 9 Jan 2027 18:00
        Trains stop here. This is the last stop.
        For Dale: ride Blue southbound to Exchange, ride Blue northbound
          to Elm, then take Red southbound.
        For Elm: ride Blue southbound to Exchange, then take Blue
          northbound.
      At other times: trains stop here and go on as usual.

    Red southbound
      No changes: trains stop here and go on as usual.

    Blue northbound
      Sat 9 Jan 2027 10:00 until Sat 9 Jan 2027 14:00
        Trains do NOT stop here.
        To get here from Exchange: ride Blue northbound to Yard, then take
          Blue southbound.
        For Yard, Elm: ride Blue southbound to Exchange, then take Blue
          northbound.
      Sat 9 Jan 2027 14:00 until Sat 9 Jan 2027 18:00
        Trains do NOT stop here.
        To get here from Exchange: ride Blue northbound to Yard, then take
          Blue southbound.
        Or from Exchange: take Red northbound.
        For Yard, Elm: ride Blue southbound to Exchange, then take Blue
          northbound.
      Sat 9 Jan 2027 18:00 until Sat 9 Jan 2027 22:00
        Trains do NOT stop here.
        To get here from Exchange: ride Blue northbound to Yard, then take
          Blue southbound.
        Or from Exchange: take Red northbound.
        For Yard, Elm: ride Blue southbound to Exchange, then take Blue
          northbound.
        Or for Elm: take Red northbound.
      At other times: trains stop here and go on as usual.

    Blue southbound
      Sat 9 Jan 2027 06:00 until Sat 9 Jan 2027 10:00
        Trains do NOT stop here.
        To get here from Yard: ride Blue southbound to Exchange, then take
          Blue northbound.
        For Exchange, Abbey: ride Blue northbound to Yard, then take Blue
          southbound.
        Or for Abbey: take Red southbound.
      At other times: trains stop here and go on as usual.

    Finish your journey before the period ends.


    """

  expect poster_at("C", two_lines, notices) == CommandResult { stdout: poster }
}
