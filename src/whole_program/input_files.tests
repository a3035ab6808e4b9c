// What the commands make of files that are missing, faulty, empty or oddly written.
import server/scenarios { CommandResult }
import ./helpers { example_network, example_notices, old_town_poster, poster_at, run_on }

with scenarios

test "a missing or faulty file is reported" {
  expect run_on(example_network, example_notices, "compare network lost")
    == CommandResult { exit_code: 2, stderr: "weekend: lost: no such file or folder\n" }
  expect run_on("\nline Red N A B", example_notices, "compare network notices")
    == CommandResult { exit_code: 2, stderr: "network:2: there's no station A above this line\n" }
}

test "a walk that's given twice is refused" {
  network = """
    station A Ash
    station B Birch
    line Red N A B
    walk A B 60
    walk B A 5
    """

  run = run_on(network, "", "check network notices")
  expect run.exit_code == 2 and run.stdout == ""
  expect run.stderr.starts_with("network:5:")
}

test "every unreadable notice is reported, and a clash among the others isn't" {
  notices = """
    Pink/N a b c
    Red/N HBR-MUS 20270109T0600-20270109T1800 ONLY
    Red/S MUS 20270109T0600-20270109T1800 SKIP
    Red/N MUS-LIB 20270109T1200-20270110T0600 SKIP
    Red/E a b c
    """
  expect run_on(example_network, notices, "check network notices") == CommandResult {
    exit_code: 2,
    stderr: "notices:1: there's no line Pink\nnotices:5: Red has no direction E\n",
  }
}

test "no poster is printed if a notice can't be read" {
  expect run_on(example_network, "Pink/N a b c", "posters network notices")
    == CommandResult { exit_code: 2, stderr: "notices:1: there's no line Pink\n" }
}

test "an empty notices file means no changes" {
  run = poster_at("A", "station A Abbey\nstation Z Zoo\nline Red N A Z", "")
  expect run.exit_code == 0 and run.stdout.count("No changes: ") == 2
}

test "a file whose lines end with CR alone gives the same poster" {
  expect poster_at("OLD", example_network, example_notices.replace("\n", "\r"))
    == CommandResult { stdout: old_town_poster }
}

test "no poster is printed even if some notices can be read, and blank lines count in a line number" {
  network = """
    station A Abbey
    station B Bank
    station C Castle
    station D Dale
    station E Elm
    line Red N A B C D E
    """
  notices = """
    Red/N B 20270109T0600-20270109T1800 SKIP
    Red/N D-B 20270109T0600-20270109T1800 SKIP

    Red/N C 20270109T0600-20270109T2400 SKIP
    """
  expect run_on(network, notices, "posters network notices") == CommandResult {
    exit_code: 2,
    stderr: "notices:2: D-B runs against the direction of travel\nnotices:4: 20270109T2400 isn't a time such as 20270109T0600\n",
  }
}
