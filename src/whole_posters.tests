// Whole posters, as the owner wrote them out.
import server/scenarios { CommandResult, run_command, write_file }
import ./main

const city = """
  station HBR Harbor
  station OLD Old Town
  station MKT Market
  station MUS Museum
  station LIB Library
  station UNI University
  station ZOO Zoo
  station AIR Airport
  station DOC Docks
  station CAN Canal Street
  station FDY Foundry
  station STA Stadium
  station WES West Gate
  station PRK Park

  line Red N HBR OLD MKT MUS LIB UNI ZOO AIR
  line Blue N DOC MKT CAN FDY UNI STA
  line Green E WES CAN MUS PRK

  """

// Blue meets Red at Castle, so a diversion from Abbey to Elm has to be split there.
const two_lines = """
  station A Abbey
  station B Bank
  station C Castle
  station D Dale
  station E Elm
  station X Exchange
  station Y Yard
  line Red N A B C D E
  line Blue N A X C Y E
  """

fn run_on(network: Str, notices: Str, command: Str) -> CommandResult {
  write_file("network", network)
  write_file("notices", notices)
  run_command(command)
}

test "a station that's shut both ways sends riders on foot" with scenarios {
  notices = """
    Red/N LIB 20270109T0600-20270109T1800 SKIP
    Red/S LIB 20270109T0600-20270109T1800 SKIP
    """
  poster = """
    ========================================================================
    Service at Library
    ========================================================================

    Red northbound
      Sat 9 Jan 2027 06:00 until Sat 9 Jan 2027 18:00
        Trains do NOT stop here.
        To get here from Museum: ride Red northbound to University, then
          walk 4 min.
        For University: walk 4 min.
        For Zoo, Airport: walk 4 min to University, then take Red
          northbound.
      At other times: trains stop here and go on as usual.

    Red southbound
      Sat 9 Jan 2027 06:00 until Sat 9 Jan 2027 18:00
        Trains do NOT stop here.
        To get here from University: walk 4 min.
        For all stations from Museum to Harbor: walk 4 min to University,
          then take Red southbound.
      At other times: trains stop here and go on as usual.

    Finish your journey before the period ends.


    """

  scenarios.run(main.main, autostart: false, () => {
    run = run_on(
      "{city}walk MUS LIB 12\nwalk UNI LIB 4",
      notices,
      "posters network notices --station LIB",
    )
    expect run == CommandResult { stdout: poster }
  })
}

test "a period ends when another line's notice changes what it says" with scenarios {
  notices = """
    Red/N MKT-UNI 20270109T0600-20270109T1800 VIA/Blue
    Green/E MUS 20270109T1000-20270109T1200 SKIP
    Green/W MUS 20270109T1400-20270109T1600 SKIP
    """
  poster = """
    ========================================================================
    Service at Market
    ========================================================================

    Red northbound
      Sat 9 Jan 2027 06:00 until Sat 9 Jan 2027 10:00
        Trains stop here. Then: Canal Street, Foundry, University, Zoo,
          Airport.
        For Museum, Library: ride Red northbound to University, then take
          Red southbound.
        Or for Museum: ride Red northbound to Canal Street, then take
          Green eastbound.
      Sat 9 Jan 2027 10:00 until Sat 9 Jan 2027 12:00
        Trains stop here. Then: Canal Street, Foundry, University, Zoo,
          Airport.
        For Museum, Library: ride Red northbound to University, then take
          Red southbound.
      Sat 9 Jan 2027 12:00 until Sat 9 Jan 2027 18:00
        Trains stop here. Then: Canal Street, Foundry, University, Zoo,
          Airport.
        For Museum, Library: ride Red northbound to University, then take
          Red southbound.
        Or for Museum: ride Red northbound to Canal Street, then take
          Green eastbound.
      At other times: trains stop here and go on as usual.

    Red southbound
      No changes: trains stop here and go on as usual.

    Blue northbound
      No changes: trains stop here and go on as usual.

    Blue southbound
      No changes: trains stop here and go on as usual.

    Finish your journey before the period ends.


    """

  scenarios.run(main.main, autostart: false, () => {
    run = run_on(city, notices, "posters network notices --station MKT")
    expect run == CommandResult { stdout: poster }
  })
}

test "a way takes the place of asking staff, but never uses an unconfirmed direction"
    with scenarios {
  notices = """
    Red/N MUS 20270109T0600-20270109T1800 SKIP
    Red/S AIR-UNI 20270109T0600-20270109T1800 ONLY
    Red/S MKT-HBR 20270109T0600-20270109T1800 ONLY
    Green/E WES-CAN 20270109T1200-20270109T1800 ONLY
    Green/E MUS-PRK 20270109T1200-20270109T1800 ONLY
    """
  poster = """
    ========================================================================
    Service at Old Town
    ========================================================================

    Red northbound
      Sat 9 Jan 2027 06:00 until Sat 9 Jan 2027 12:00
        Trains stop here. Then: Market, Library, University, Zoo, Airport.
        For Museum: ride Red northbound to Market, ride Blue northbound to
          Canal Street, then take Green eastbound.
      Sat 9 Jan 2027 12:00 until Sat 9 Jan 2027 18:00
        Trains stop here. Then: Market, Library, University, Zoo, Airport.
        For Museum: ask staff, as Red southbound is not confirmed.
      At other times: trains stop here and go on as usual.

    Red southbound
      Sat 9 Jan 2027 06:00 until Sat 9 Jan 2027 18:00
        Service is NOT CONFIRMED. Ask staff before you travel.
      At other times: trains stop here and go on as usual.

    Finish your journey before the period ends.


    """

  scenarios.run(main.main, autostart: false, () => {
    run = run_on(city, notices, "posters network notices --station OLD")
    expect run.exit_code == 1 and run.stdout == poster
    expect run.stderr.starts_with("Clash")
  })
}

test "a way is added to doubling back only if it's strictly quicker" with scenarios {
  network = """
    station A Ash
    station B Birch
    station C Cedar
    station D Dale
    line Red N A B C D
    walk A B 14
    walk B C 8
    """
  notices = "Red/N B 20270109T0600-20270109T1800 SKIP"
  poster = """
    ========================================================================
    Service at Birch
    ========================================================================

    Red northbound
      Sat 9 Jan 2027 06:00 until Sat 9 Jan 2027 18:00
        Trains do NOT stop here.
        To get here from Ash: ride Red northbound to Cedar, then take Red
          southbound.
        For Cedar, Dale: ride Red southbound to Ash, then take Red
          northbound.
        Or for Cedar: walk 8 min.
        Or for Dale: walk 8 min to Cedar, then take Red northbound.
      At other times: trains stop here and go on as usual.

    Red southbound
      No changes: trains stop here and go on as usual.

    Finish your journey before the period ends.


    """

  scenarios.run(main.main, autostart: false, () => {
    run = run_on(network, notices, "posters network notices --station B")
    expect run == CommandResult { stdout: poster }
  })
}

test "a dead end stays if it would take a third walk" with scenarios {
  network = """
    station A Ash
    station B Birch
    station C Cedar
    station D Dale
    station E Elm
    station F Fir
    station G Glen
    station H Heath
    station I Ivy
    line Red N A B C D E F
    line Blue E B G
    line Gold N G H
    line Pink W H I
    walk B C 10
    walk C D 10
    walk D E 10
    walk F I 3
    """
  notices = """
    Red/N A-B 20270109T0600-20270109T1800 ONLY
    Red/S B-A 20270109T0600-20270109T1800 ONLY
    """
  poster = """
    ========================================================================
    Service at Ash
    ========================================================================

    Red northbound
      Sat 9 Jan 2027 06:00 until Sat 9 Jan 2027 18:00
        Trains stop here. Then: Birch.
        For Cedar: ride Red northbound to Birch, then walk 10 min.
        For Dale: ride Red northbound to Birch, walk 10 min to Cedar, then
          walk 10 min.
        For Elm, Fir: doubling back will NOT work.
      At other times: trains stop here and go on as usual.

    Red southbound
      No changes: trains end here as usual.

    Finish your journey before the period ends.


    """

  scenarios.run(main.main, autostart: false, () => {
    run = run_on(network, notices, "posters network notices --station A")
    expect run == CommandResult { stdout: poster }
  })
}

test "ties go to fewer trains, and then to the line that's listed first" with scenarios {
  network = """
    station A Ash
    station B Birch
    station C Cedar
    station D Dale
    line Red N A B C D
    line Pink E A B C
    line Blue E A B C
    walk A B 7
    """
  notices = """
    Red/N B-C 20270109T0600-20270109T1800 SKIP
    Red/S C-B 20270109T0600-20270109T1800 SKIP
    Pink/E C 20270109T1200-20270109T1800 SKIP
    """
  poster = """
    ========================================================================
    Service at Ash
    ========================================================================

    Red northbound
      Sat 9 Jan 2027 06:00 until Sat 9 Jan 2027 12:00
        Trains stop here. Then: Dale.
        For Birch: walk 7 min.
        For Cedar: take Pink eastbound.
      Sat 9 Jan 2027 12:00 until Sat 9 Jan 2027 18:00
        Trains stop here. Then: Dale.
        For Birch: walk 7 min.
        For Cedar: take Blue eastbound.
      At other times: trains stop here and go on as usual.

    Red southbound
      No changes: trains end here as usual.

    Pink eastbound
      Sat 9 Jan 2027 12:00 until Sat 9 Jan 2027 18:00
        Trains stop here. Then: Birch.
        For Cedar: take Blue eastbound.
      At other times: trains stop here and go on as usual.

    Pink westbound
      No changes: trains end here as usual.

    Blue eastbound
      No changes: trains stop here and go on as usual.

    Blue westbound
      No changes: trains end here as usual.

    Finish your journey before the period ends.


    """

  scenarios.run(main.main, autostart: false, () => {
    run = run_on(network, notices, "posters network notices --station A")
    expect run == CommandResult { stdout: poster }
  })
}

test "a way doesn't board where a train may have already made the stop" with scenarios {
  network = """
    station A Ash
    station B Birch
    station C Cedar
    station D Dale
    station E Elm
    station Q Quay
    station X Cross
    line Red N A B C D E
    line Blue N A X B
    line Pink N D X E
    line Gold E Q X C
    """
  notices = """
    Red/N A-B 20270109T0600-20270109T1800 VIA/Blue
    Red/N D-E 20270109T0600-20270109T1800 VIA/Pink
    Gold/E C 20270109T0600-20270109T1800 SKIP
    """
  poster = """
    ========================================================================
    Service at Quay
    ========================================================================

    Gold eastbound
      Sat 9 Jan 2027 06:00 until Sat 9 Jan 2027 18:00
        Trains stop here. Then: Cross.
        For Cedar: ride Gold eastbound to Cross, ride Blue northbound to
          Birch, then take Red northbound.
      At other times: trains stop here and go on as usual.

    Gold westbound
      No changes: trains end here as usual.

    Finish your journey before the period ends.


    """

  scenarios.run(main.main, autostart: false, () => {
    run = run_on(network, notices, "posters network notices --station Q")
    expect run == CommandResult { stdout: poster }
  })
}

test "a walk that's given twice is refused" with scenarios {
  network = """
    station A Ash
    station B Birch
    line Red N A B
    walk A B 60
    walk B A 5
    """
  notices = ""

  scenarios.run(main.main, autostart: false, () => {
    run = run_on(network, notices, "check network notices")
    expect run.exit_code == 2 and run.stdout == ""
    expect run.stderr.starts_with("network:5:")
  })
}

test "a suspended line's diverted trains aren't shown until the suspension ends" with scenarios {
  notices = """
    Red/N HBR-AIR 20270109T0600-20270109T1200 SKIP
    Red/N MKT-UNI 20270109T0600-20270109T1800 VIA/Blue
    """
  poster = """
    ========================================================================
    Service at Canal Street
    ========================================================================

    Red northbound
      Sat 9 Jan 2027 12:00 until Sat 9 Jan 2027 18:00
        Trains stop here. Then: Foundry, University, Zoo, Airport.
        For Museum, Library: ride Red northbound to University, then take
          Red southbound.
        Or for Museum: take Green eastbound.
        Or for Library: ride Red northbound to University, then walk 4
          min.
      At other times: trains do not stop here.

    Blue northbound
      No changes: trains stop here and go on as usual.

    Blue southbound
      No changes: trains stop here and go on as usual.

    Green eastbound
      No changes: trains stop here and go on as usual.

    Green westbound
      No changes: trains stop here and go on as usual.

    Finish your journey before the period ends.


    """

  scenarios.run(main.main, autostart: false, () => {
    run = run_on(
      "{city}walk OLD MKT 9\nwalk MUS LIB 12\nwalk LIB UNI 4\nwalk ZOO STA 6",
      notices,
      "posters network notices --station CAN",
    )
    expect run == CommandResult { stdout: poster }
  })
}

test "only a skip of both its ends, in its direction, takes away a diversion's stops"
    with scenarios {
  notices = """
    Red/N A-C 20270109T0600-20270109T1800 VIA/Blue
    Red/N A-C 20270109T0600-20270109T1000 SKIP
    Red/N A-B 20270109T1000-20270109T1400 SKIP
    Red/N C 20270109T1000-20270109T1400 SKIP
    Red/S C-A 20270109T1400-20270109T1800 SKIP
    """
  poster = """
    ========================================================================
    Service at Exchange
    ========================================================================

    Red northbound
      Sat 9 Jan 2027 10:00 until Sat 9 Jan 2027 14:00
        Trains stop here. Then: Dale, Elm.
        For Bank, Castle: ride Red northbound to Dale, then take Red
          southbound.
        Or for Bank: ride Blue northbound to Castle, then take Red
          southbound.
        Or for Castle: take Blue northbound.
      Sat 9 Jan 2027 14:00 until Sat 9 Jan 2027 18:00
        Trains stop here. Then: Castle, Dale, Elm.
        For Bank: doubling back will NOT work.
      At other times: trains do not stop here.

    Blue northbound
      No changes: trains stop here and go on as usual.

    Blue southbound
      No changes: trains stop here and go on as usual.

    Finish your journey before the period ends.


    """

  scenarios.run(main.main, autostart: false, () => {
    run = run_on(two_lines, notices, "posters network notices --station X")
    expect run == CommandResult { stdout: poster }
  })
}

test "a split diversion passes the station at the split if the borrowed line does" with scenarios {
  notices = """
    Red/N A-C 20270109T0600-20270109T1800 VIA/Blue
    Red/N C-E 20270109T0600-20270109T1800 VIA/Blue
    Blue/N X-Y 20270109T0600-20270109T1800 SKIP
    """
  poster = """
    ========================================================================
    Service at Abbey
    ========================================================================

    Red northbound
      Sat 9 Jan 2027 06:00 until Sat 9 Jan 2027 18:00
        Trains stop here. Then: Elm.
        For Bank, Castle, Dale: ride Red northbound to Elm, then take Red
          southbound.
      At other times: trains stop here and go on as usual.

    Red southbound
      No changes: trains end here as usual.

    Blue northbound
      Sat 9 Jan 2027 06:00 until Sat 9 Jan 2027 18:00
        Trains stop here. Then: Elm.
        For Exchange, Castle, Yard: ride Blue northbound to Elm, then take
          Blue southbound.
      At other times: trains stop here and go on as usual.

    Blue southbound
      No changes: trains end here as usual.

    If you double back, finish your journey before the period ends.


    """

  scenarios.run(main.main, autostart: false, () => {
    run = run_on(two_lines, notices, "posters network notices --station A")
    expect run == CommandResult { stdout: poster }
  })
}

test "trains only pass the split while both diversions are run and their direction skips it"
    with scenarios {
  notices = """
    Red/N A-C 20270109T0600-20270109T2200 VIA/Blue
    Red/N C-E 20270109T0600-20270109T1800 VIA/Blue
    Blue/S C 20270109T0600-20270109T1000 SKIP
    Blue/N C 20270109T1000-20270109T2200 SKIP
    Red/N A-C 20270109T1400-20270109T1800 ONLY
    """
  poster = """
    ========================================================================
    Service at Castle
    ========================================================================

    Red northbound
      Sat 9 Jan 2027 06:00 until Sat 9 Jan 2027 10:00
        Trains stop here. Then: Yard, Elm.
        For Dale: ride Red northbound to Elm, then take Red southbound.
      Sat 9 Jan 2027 10:00 until Sat 9 Jan 2027 14:00
        Trains do NOT stop here.
        To get here from Abbey: ride Red northbound to Elm, then take Red
          southbound.
        Or from Abbey: ride Red northbound to Yard, then take Blue
          southbound.
        For Dale: ride Red southbound to Abbey, ride Red northbound to
          Elm, then take Red southbound.
        For Elm: ride Red southbound to Abbey, then take Red northbound.
        Or for Dale: ride Blue southbound to Exchange, ride Red northbound
          to Elm, then take Red southbound.
        Or for Elm: ride Blue southbound to Exchange, then take Red
          northbound.
      Sat 9 Jan 2027 14:00 until Sat 9 Jan 2027 18:00
        Trains stop here. This is the last stop.
        For Dale: ride Blue southbound to Exchange, ride Blue northbound
          to Elm, then take Red southbound.
        For Elm: ride Blue southbound to Exchange, then take Blue
          northbound.
      At other times: trains stop here and go on as usual.

    Red southbound
      No changes: trains stop here and go on as usual.

    Blue northbound
      Sat 9 Jan 2027 10:00 until Sat 9 Jan 2027 14:00
        Trains do NOT stop here.
        To get here from Exchange: ride Blue northbound to Yard, then take
          Blue southbound.
        For Yard, Elm: ride Blue southbound to Exchange, then take Blue
          northbound.
      Sat 9 Jan 2027 14:00 until Sat 9 Jan 2027 18:00
        Trains do NOT stop here.
        To get here from Exchange: ride Blue northbound to Yard, then take
          Blue southbound.
        Or from Exchange: take Red northbound.
        For Yard, Elm: ride Blue southbound to Exchange, then take Blue
          northbound.
      Sat 9 Jan 2027 18:00 until Sat 9 Jan 2027 22:00
        Trains do NOT stop here.
        To get here from Exchange: ride Blue northbound to Yard, then take
          Blue southbound.
        Or from Exchange: take Red northbound.
        For Yard, Elm: ride Blue southbound to Exchange, then take Blue
          northbound.
        Or for Elm: take Red northbound.
      At other times: trains stop here and go on as usual.

    Blue southbound
      Sat 9 Jan 2027 06:00 until Sat 9 Jan 2027 10:00
        Trains do NOT stop here.
        To get here from Yard: ride Blue southbound to Exchange, then take
          Blue northbound.
        For Exchange, Abbey: ride Blue northbound to Yard, then take Blue
          southbound.
        Or for Abbey: take Red southbound.
      At other times: trains stop here and go on as usual.

    Finish your journey before the period ends.


    """

  scenarios.run(main.main, autostart: false, () => {
    run = run_on(two_lines, notices, "posters network notices --station C")
    expect run == CommandResult { stdout: poster }
  })
}

test "names that look alike get codes, and are otherwise printed as they were typed"
    with scenarios {
  network = """
    station A Abbey
    station W1 Western
    station W2 Western\u{200b}
    station G1 West Gate
    station G2 Westgate
    station J1 St John's
    station J2 St. John’s
    station Z Abbey (A)
    line Red N A W1 W2 G1 G2 J1 J2 Z
    """
  notices = """
    Red/N W1 20270109T0600-20270109T1800 SKIP
    """
  poster = """
    ========================================================================
    Service at Abbey
    ========================================================================

    Red northbound
      Sat 9 Jan 2027 06:00 until Sat 9 Jan 2027 18:00
        Trains stop here. Then: Western\u{200b} (W2), West Gate (G1), Westgate
          (G2), St John's (J1), St. John’s (J2), Abbey (A).
        For Western (W1): ride Red northbound to Western\u{200b} (W2), then take
          Red southbound.
      At other times: trains stop here and go on as usual.

    Red southbound
      No changes: trains end here as usual.

    If you double back, finish your journey before the period ends.


    """

  scenarios.run(main.main, autostart: false, () => {
    run = run_on(network, notices, "posters network notices --station A")
    expect run == CommandResult { stdout: poster }
  })
}
