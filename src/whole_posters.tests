// Whole posters, as the owner wrote them out.
import server/scenarios { CommandResult, run_command, write_file }
import ./main

fn run_on(network: Str, notices: Str, command: Str) -> CommandResult {
  write_file("network", network)
  write_file("notices", notices)
  run_command(command)
}

test "a walk that's given twice is refused" with scenarios {
  network = """
    station A Ash
    station B Birch
    line Red N A B
    walk A B 60
    walk B A 5
    """
  notices = ""

  scenarios.run(main.main, autostart: false, () => {
    run = run_on(network, notices, "check network notices")
    expect run.exit_code == 2 and run.stdout == ""
    expect run.stderr.starts_with("network:5:")
  })
}

test "names that look alike get codes, and are otherwise printed as they were typed"
    with scenarios {
  network = """
    station A Abbey
    station W1 Western
    station W2 Western\u{200b}
    station G1 West Gate
    station G2 Westgate
    station J1 St John's
    station J2 St. John’s
    station Z Abbey (A)
    line Red N A W1 W2 G1 G2 J1 J2 Z
    """
  notices = """
    Red/N W1 20270109T0600-20270109T1800 SKIP
    """
  poster = """
    ========================================================================
    Service at Abbey
    ========================================================================

    Red northbound
      Sat 9 Jan 2027 06:00 until Sat 9 Jan 2027 18:00
        Trains stop here. Then: Western\u{200b} (W2), West Gate (G1), Westgate
          (G2), St John's (J1), St. John’s (J2), Abbey (A).
        For Western (W1): ride Red northbound to Western\u{200b} (W2), then take
          Red southbound.
      At other times: trains stop here and go on as usual.

    Red southbound
      No changes: trains end here as usual.

    If you double back, finish your journey before the period ends.


    """

  scenarios.run(main.main, autostart: false, () => {
    run = run_on(network, notices, "posters network notices --station A")
    expect run == CommandResult { stdout: poster }
  })
}
