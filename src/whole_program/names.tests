// How posters name stations, and the networks that are refused for their names.
import server/scenarios { CommandResult }
import /src/samples { weekend }
import ./helpers { poster_at, run_on }

with scenarios

test "a name is printed whole" {
  run = poster_at("A", "station A Park, North # 2\nstation Z Zoo\nline Red N A Z", "")
  expect run.exit_code == 0 and run.stdout.contains("Service at Park, North # 2\n")
}

test "a stop can't be mistaken for a skipped station of the same name" {
  network = "station A Loop\nstation W1 Western\nstation W2 Western\nline Red N A W1 W2"
  expect poster_at("A", network, "Red/N W1 {weekend} SKIP").stdout
    .contains("Then: Western (W2).\n    For Western (W1): ride Red northbound to Western (W2),")
}

test "names that look alike get codes, and are otherwise printed as they were typed" {
  network = """
    station A Abbey
    station W1 Western
    station W2 Western\u{200b}
    station G1 West Gate
    station G2 Westgate
    station J1 St John's
    station J2 St. John’s
    station Z Abbey (A)
    line Red N A W1 W2 G1 G2 J1 J2 Z
    """
  notices = """
    Red/N W1 20270109T0600-20270109T1800 SKIP
    """
  poster = """
    ========================================================================
    Service at Abbey
    ========================================================================

    Red northbound
      Sat 9 Jan 2027 06:00 until Sat 9 Jan 2027 18:00
        Trains stop here. Then: Western\u{200b} (W2), West Gate (G1), Westgate
          (G2), St John's (J1), St. John’s (J2), Abbey (A).
        For Western (W1): ride Red northbound to Western\u{200b} (W2), then take
          Red southbound.
      At other times: trains stop here and go on as usual.

    Red southbound
      No changes: trains end here as usual.

    If you double back, finish your journey before the period ends.


    """

  expect poster_at("A", network, notices) == CommandResult { stdout: poster }
}

test "every command refuses a network in which a code would give a station another's name" {
  network = """
    station A Abbey
    station T1 Airport
    station M1 Airport (T1)
    station T2 Airport
    line Red N A T1 M1 T2
    """
  command =
    each("posters network notices --station A", "check network notices", "compare network notices")
  expect run_on(network, "Red/N T1 20270109T0600-20270109T1800 SKIP\n", command) == CommandResult {
    exit_code: 2,
    stderr: "network:3: M1 could be mistaken for T1, which would be shown as Airport (T1)\n",
  }
}

test "two names that still match with their codes are refused at the earlier station's line" {
  network = """
    station A Abbey
    station T1 Airport
    station t1 Airport
    line Red N A T1 t1
    """
  expect run_on(network, "", "check network notices") == CommandResult {
    exit_code: 2,
    stderr: "network:2: T1 could be mistaken for t1, which would be shown as Airport (t1)\n",
  }
}
