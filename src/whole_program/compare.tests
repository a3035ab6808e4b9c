// The compare command. These tests call the real Python reader, unless they set its answer.
import server/scenarios { CommandResult }
import /src/old_reader { OldReader, Reading }
import /src/samples { lettered_stations, saturday }
import ./helpers { example_network, example_notices, run_on }

with scenarios

test "compare finds that the readers agree on the examples" {
  expect run_on(example_network, example_notices, "compare network notices")
    == CommandResult { stdout: "The readers agree on 4 of 4 notices.\n" }
}

test "compare exits with 1 if the readers disagree" {
  OldReader.read_each.answer_next([none, none, none, none])
  run = run_on(example_network, example_notices, "compare network notices")
  expect run.exit_code == 1 and run.stdout.starts_with("The readers disagree on line 2: ")
  expect run.stdout.ends_with("The readers agree on 0 of 4 notices.\n")
}

test "compare exits with 2 if both readers refuse a notice" {
  expect run_on(example_network, "", "compare network network") == CommandResult {
    exit_code: 2,
    stdout: "The readers agree on 21 of 21 notices.\nBoth refused 21 of them.\n",
  }

  network = "{lettered_stations("ABCDEXY")}line Red N A B C D E\nline Blue N A X C Y E\n"
  expect run_on(network, "", "compare network network") == CommandResult {
    exit_code: 2,
    stdout: "The readers agree on 9 of 9 notices.\nBoth refused 9 of them.\n",
  }

  notices = """
    # The second has no such station.
    Red/N B 20270109T0600-20270109T1800 SKIP

    Red/N Q 20270109T0600-20270109T1800 SKIP
    Red/N A-C 20270109T0600-20270109T1800 VIA/Blue
    """
  expect run_on(network, notices, "compare network notices") == CommandResult {
    exit_code: 2,
    stdout: "The readers agree on 3 of 3 notices.\nBoth refused 1 of them.\n",
  }

  expect run_on(network, "nonsense\n".repeat(1200), "compare network notices").stdout
    == "The readers agree on 1,200 of 1,200 notices.\nBoth refused 1,200 of them.\n"
}

table Outcome      | stretch: Str | old_stops: Str {
  read_alike       | "OLD-AIR"    | "HBR"
  read_differently | "OLD-AIR"    | "ZOO"
  only_old_refuses | "OLD-AIR"    | ""
  only_new_refuses | "MOON"       | "HBR"
  both_refuse      | "MOON"       | ""
}

test "compare's counts and exit code follow from what each reader makes of each notice" (
  outcomes: List<Outcome>,
) {
  OldReader.read_each.answer_next(outcomes.map(outcome => {
    if outcome.old_stops.is_empty() { return none }
    Reading {
      line: "Red",
      heading: "N",
      start: saturday(6),
      end: saturday(18),
      stops: [outcome.old_stops],
    }
  }))

  refused = outcomes.count(outcome => outcome is :both_refuse)
  agreed = refused + outcomes.count(outcome => outcome is :read_alike)
  var ending = "The readers agree on {agreed.with_commas()} of {outcomes.size.with_noun("notice", "notices")}.\n"
  if refused > 0 {
    ending.add("Both refused {refused.with_commas()} of them.\n")
  }

  codes = outcomes.map(outcome => "Red/N {outcome.stretch} 20270109T0600-20270109T1800 SKIP\n")
  run = run_on(example_network, codes.join(""), "compare network notices")
  expect run.stdout.ends_with(ending) and run.stdout.count("disagree") == outcomes.size - agreed
  expect run.exit_code == if agreed < outcomes.size { 1 } else if refused > 0 { 2 } else { 0 }
}

test "the readers agree on lines that are listed southbound or westbound" {
  network = """
    station A Abbey
    station B Bank
    station C Castle
    station D Dale
    station E Elm
    station X Exchange
    line Red S A B C D E
    line Blue W C X A
    """
  notices = """
    Red/S A-C 20270109T0600-20270109T1800 VIA/Blue
    Red/S B-E 20270109T0600-20270109T1800 ONLY
    Red/N E-A 20270109T0600-20270109T1800 SKIP
    """
  expect run_on(network, notices, "compare network notices")
    == CommandResult { stdout: "The readers agree on 3 of 3 notices.\n" }
}
