// How check and posters report notices that contradict each other.
import server/scenarios { CommandResult }
import ./helpers { city_without_walks, example_network, example_notices, poster_at, run_on }

with scenarios

const clashing_notices = """
  Red/N HBR-MUS 20270109T0600-20270109T1800 ONLY
  Red/S MUS 20270109T0600-20270109T1800 SKIP
  Red/N MUS-LIB 20270109T1200-20270110T0600 SKIP
  """

const clash_report = """
  Clash from Sat 9 Jan 2027 12:00 until Sat 9 Jan 2027 18:00: the shortened line starts or ends where its trains don't stop
    line 1: Red/N HBR-MUS 20270109T0600-20270109T1800 ONLY
    line 3: Red/N MUS-LIB 20270109T1200-20270110T0600 SKIP

  """

test "check reports contradictory notices together, with their period" {
  expect run_on(example_network, example_notices, "check network notices")
    == CommandResult { stdout: "No notices contradict each other.\n" }
  expect run_on(example_network, clashing_notices, "check network notices")
    == CommandResult { exit_code: 1, stdout: clash_report }
}

test "posters reports a clash, and promises nothing of the trains that it affects" {
  run = poster_at("LIB", example_network, clashing_notices)
  expect run.exit_code == 1 and run.stderr == clash_report
  expect run.stdout.contains(
    "Sat 9 Jan 2027 12:00 until Sat 9 Jan 2027 18:00\n    Service is NOT CONFIRMED."
  )
  expect run.stdout.contains("For Museum: walk 12 min.")

  with_no_other_way = city_without_walks().replace("line Green", "#")
  expect poster_at("LIB", with_no_other_way, clashing_notices).stdout
    .contains("For Museum: ask staff, as Red northbound is not confirmed.")
}

test "each kind of clash has its own words, and notices that only touch in time don't clash" {
  network = """
    station A Abbey
    station B Bank
    station C Castle
    station D Dale
    station E Elm
    station X Exchange
    station Y Yard
    line Red N A B C D E
    line Blue N A X C
    line Pink N B Y D
    """
  notices = """
    # Saturday
    Red/N A-C 20270109T0600-20270109T1200 VIA/Blue
    Red/N B-D 20270109T1100-20270109T1400 VIA/Pink
    Red/S E-D 20270109T0600-20270109T2300 ONLY

    Red/S C-A 20270109T2200-20270110T0600 ONLY
    Red/S C 20270110T0559-20270110T0900 SKIP
    Red/S D 20270109T2300-20270110T0100 SKIP
    Red/N D 20270109T0600-20270109T2300 SKIP
    """
  report = """
    Clash from Sat 9 Jan 2027 11:00 until Sat 9 Jan 2027 12:00: trains can't take both diversions
      line 2: Red/N A-C 20270109T0600-20270109T1200 VIA/Blue
      line 3: Red/N B-D 20270109T1100-20270109T1400 VIA/Pink
    Clash from Sat 9 Jan 2027 22:00 until Sat 9 Jan 2027 23:00: the two shortenings leave no track to run on
      line 4: Red/S E-D 20270109T0600-20270109T2300 ONLY
      line 6: Red/S C-A 20270109T2200-20270110T0600 ONLY
    Clash from Sun 10 Jan 2027 05:59 until Sun 10 Jan 2027 06:00: the shortened line starts or ends where its trains don't stop
      line 6: Red/S C-A 20270109T2200-20270110T0600 ONLY
      line 7: Red/S C 20270110T0559-20270110T0900 SKIP

    """

  expect run_on(network, notices, "check network notices")
    == CommandResult { exit_code: 1, stdout: report }
}
