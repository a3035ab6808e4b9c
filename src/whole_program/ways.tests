// Posters that give a way by other lines or on foot.
import server/scenarios { CommandResult }
import ./helpers { city_without_walks, poster_at }

with scenarios

test "a station that's shut both ways sends riders on foot" {
  notices = """
    Red/N LIB 20270109T0600-20270109T1800 SKIP
    Red/S LIB 20270109T0600-20270109T1800 SKIP
    """
  poster = """
    ========================================================================
    Service at Library
    ========================================================================

    Red northbound
      Sat 9 Jan 2027 06:00 until Sat 9 Jan 2027 18:00
        Trains do NOT stop here.
        To get here from Museum: ride Red northbound to University, then
          walk 4 min.
        For University: walk 4 min.
        For Zoo, Airport: walk 4 min to University, then take Red
          northbound.
      At other times: trains stop here and go on as usual.

    Red southbound
      Sat 9 Jan 2027 06:00 until Sat 9 Jan 2027 18:00
        Trains do NOT stop here.
        To get here from University: walk 4 min.
        For all stations from Museum to Harbor: walk 4 min to University,
          then take Red southbound.
      At other times: trains stop here and go on as usual.

    Finish your journey before the period ends.


    """

  expect poster_at("LIB", "{city_without_walks()}walk MUS LIB 12\nwalk UNI LIB 4", notices)
    == CommandResult { stdout: poster }
}

test "a period ends when another line's notice changes what it says" {
  notices = """
    Red/N MKT-UNI 20270109T0600-20270109T1800 VIA/Blue
    Green/E MUS 20270109T1000-20270109T1200 SKIP
    Green/W MUS 20270109T1400-20270109T1600 SKIP
    """
  poster = """
    ========================================================================
    Service at Market
    ========================================================================

    Red northbound
      Sat 9 Jan 2027 06:00 until Sat 9 Jan 2027 10:00
        Trains stop here. Then: Canal Street, Foundry, University, Zoo,
          Airport.
        For Museum, Library: ride Red northbound to University, then take
          Red southbound.
        Or for Museum: ride Red northbound to Canal Street, then take
          Green eastbound.
      Sat 9 Jan 2027 10:00 until Sat 9 Jan 2027 12:00
        Trains stop here. Then: Canal Street, Foundry, University, Zoo,
          Airport.
        For Museum, Library: ride Red northbound to University, then take
          Red southbound.
      Sat 9 Jan 2027 12:00 until Sat 9 Jan 2027 18:00
        Trains stop here. Then: Canal Street, Foundry, University, Zoo,
          Airport.
        For Museum, Library: ride Red northbound to University, then take
          Red southbound.
        Or for Museum: ride Red northbound to Canal Street, then take
          Green eastbound.
      At other times: trains stop here and go on as usual.

    Red southbound
      No changes: trains stop here and go on as usual.

    Blue northbound
      No changes: trains stop here and go on as usual.

    Blue southbound
      No changes: trains stop here and go on as usual.

    Finish your journey before the period ends.


    """

  expect poster_at("MKT", city_without_walks(), notices) == CommandResult { stdout: poster }
}

test "a way takes the place of asking staff, but never uses an unconfirmed direction" {
  notices = """
    Red/N MUS 20270109T0600-20270109T1800 SKIP
    Red/S AIR-UNI 20270109T0600-20270109T1800 ONLY
    Red/S MKT-HBR 20270109T0600-20270109T1800 ONLY
    Green/E WES-CAN 20270109T1200-20270109T1800 ONLY
    Green/E MUS-PRK 20270109T1200-20270109T1800 ONLY
    """
  poster = """
    ========================================================================
    Service at Old Town
    ========================================================================

    Red northbound
      Sat 9 Jan 2027 06:00 until Sat 9 Jan 2027 12:00
        Trains stop here. Then: Market, Library, University, Zoo, Airport.
        For Museum: ride Red northbound to Market, ride Blue northbound to
          Canal Street, then take Green eastbound.
      Sat 9 Jan 2027 12:00 until Sat 9 Jan 2027 18:00
        Trains stop here. Then: Market, Library, University, Zoo, Airport.
        For Museum: ask staff, as Red southbound is not confirmed.
      At other times: trains stop here and go on as usual.

    Red southbound
      Sat 9 Jan 2027 06:00 until Sat 9 Jan 2027 18:00
        Service is NOT CONFIRMED. Ask staff before you travel.
      At other times: trains stop here and go on as usual.

    Finish your journey before the period ends.


    """

  run = poster_at("OLD", city_without_walks(), notices)
  expect run.exit_code == 1 and run.stdout == poster
  expect run.stderr.starts_with("Clash")
}

test "a way is added to doubling back only if it's strictly quicker" {
  network = """
    station A Ash
    station B Birch
    station C Cedar
    station D Dale
    line Red N A B C D
    walk A B 14
    walk B C 8
    """
  notices = "Red/N B 20270109T0600-20270109T1800 SKIP"
  poster = """
    ========================================================================
    Service at Birch
    ========================================================================

    Red northbound
      Sat 9 Jan 2027 06:00 until Sat 9 Jan 2027 18:00
        Trains do NOT stop here.
        To get here from Ash: ride Red northbound to Cedar, then take Red
          southbound.
        For Cedar, Dale: ride Red southbound to Ash, then take Red
          northbound.
        Or for Cedar: walk 8 min.
        Or for Dale: walk 8 min to Cedar, then take Red northbound.
      At other times: trains stop here and go on as usual.

    Red southbound
      No changes: trains stop here and go on as usual.

    Finish your journey before the period ends.


    """

  expect poster_at("B", network, notices) == CommandResult { stdout: poster }
}

test "a dead end stays if it would take a third walk" {
  network = """
    station A Ash
    station B Birch
    station C Cedar
    station D Dale
    station E Elm
    station F Fir
    station G Glen
    station H Heath
    station I Ivy
    line Red N A B C D E F
    line Blue E B G
    line Gold N G H
    line Pink W H I
    walk B C 10
    walk C D 10
    walk D E 10
    walk F I 3
    """
  notices = """
    Red/N A-B 20270109T0600-20270109T1800 ONLY
    Red/S B-A 20270109T0600-20270109T1800 ONLY
    """
  poster = """
    ========================================================================
    Service at Ash
    ========================================================================

    Red northbound
      Sat 9 Jan 2027 06:00 until Sat 9 Jan 2027 18:00
        Trains stop here. Then: Birch.
        For Cedar: ride Red northbound to Birch, then walk 10 min.
        For Dale: ride Red northbound to Birch, walk 10 min to Cedar, then
          walk 10 min.
        For Elm, Fir: doubling back will NOT work.
      At other times: trains stop here and go on as usual.

    Red southbound
      No changes: trains end here as usual.

    Finish your journey before the period ends.


    """

  expect poster_at("A", network, notices) == CommandResult { stdout: poster }
}

test "ties go to fewer trains, and then to the line that's listed first" {
  network = """
    station A Ash
    station B Birch
    station C Cedar
    station D Dale
    line Red N A B C D
    line Pink E A B C
    line Blue E A B C
    walk A B 7
    """
  notices = """
    Red/N B-C 20270109T0600-20270109T1800 SKIP
    Red/S C-B 20270109T0600-20270109T1800 SKIP
    Pink/E C 20270109T1200-20270109T1800 SKIP
    """
  poster = """
    ========================================================================
    Service at Ash
    ========================================================================

    Red northbound
      Sat 9 Jan 2027 06:00 until Sat 9 Jan 2027 12:00
        Trains stop here. Then: Dale.
        For Birch: walk 7 min.
        For Cedar: take Pink eastbound.
      Sat 9 Jan 2027 12:00 until Sat 9 Jan 2027 18:00
        Trains stop here. Then: Dale.
        For Birch: walk 7 min.
        For Cedar: take Blue eastbound.
      At other times: trains stop here and go on as usual.

    Red southbound
      No changes: trains end here as usual.

    Pink eastbound
      Sat 9 Jan 2027 12:00 until Sat 9 Jan 2027 18:00
        Trains stop here. Then: Birch.
        For Cedar: take Blue eastbound.
      At other times: trains stop here and go on as usual.

    Pink westbound
      No changes: trains end here as usual.

    Blue eastbound
      No changes: trains stop here and go on as usual.

    Blue westbound
      No changes: trains end here as usual.

    Finish your journey before the period ends.


    """

  expect poster_at("A", network, notices) == CommandResult { stdout: poster }
}

test "a way doesn't board where a train may have already made the stop" {
  network = """
    station A Ash
    station B Birch
    station C Cedar
    station D Dale
    station E Elm
    station Q Quay
    station X Cross
    line Red N A B C D E
    line Blue N A X B
    line Pink N D X E
    line Gold E Q X C
    """
  notices = """
    Red/N A-B 20270109T0600-20270109T1800 VIA/Blue
    Red/N D-E 20270109T0600-20270109T1800 VIA/Pink
    Gold/E C 20270109T0600-20270109T1800 SKIP
    """
  poster = """
    ========================================================================
    Service at Quay
    ========================================================================

    Gold eastbound
      Sat 9 Jan 2027 06:00 until Sat 9 Jan 2027 18:00
        Trains stop here. Then: Cross.
        For Cedar: ride Gold eastbound to Cross, ride Blue northbound to
          Birch, then take Red northbound.
      At other times: trains stop here and go on as usual.

    Gold westbound
      No changes: trains end here as usual.

    Finish your journey before the period ends.


    """

  expect poster_at("Q", network, notices) == CommandResult { stdout: poster }
}
