// These tests run the real main on a simulated machine.
import server/scenarios { CommandResult, run_command, write_file }
import ./old_reader { OldReader, Reading }
import ./samples { lettered_stations, saturday, weekend }

const example_network: [u8] = embed "../examples/network.txt"
const example_notices: [u8] = embed "../examples/notices.txt"

fn with_examples(scene: fn()) {
  scenarios.run(main, autostart: false, () => {
    write_file("network", example_network)
    write_file("notices", example_notices)
    scene()
  })
}

test "compare finds that the readers agree on the examples" with scenarios {
  with_examples(() => {
    expect run_command("compare network notices")
      == CommandResult { stdout: "The readers agree on 4 of 4 notices.\n" }
  })
}

test "compare exits with 1 if the readers disagree" with scenarios {
  OldReader.read_each.answer_next([none, none, none, none])
  with_examples(() => {
    run = run_command("compare network notices")
    expect run.exit_code == 1 and run.stdout.starts_with("The readers disagree on line 2: ")
    expect run.stdout.ends_with("The readers agree on 0 of 4 notices.\n")
  })
}

test "compare exits with 2 if both readers refuse a notice" with scenarios {
  with_examples(() => {
    expect run_command("compare network network") == CommandResult {
      exit_code: 2,
      stdout: "The readers agree on 21 of 21 notices.\nBoth refused 21 of them.\n",
    }

    stations = lettered_stations("ABCDEXY")
    write_file("network", "{stations}line Red N A B C D E\nline Blue N A X C Y E\n")
    expect run_command("compare network network") == CommandResult {
      exit_code: 2,
      stdout: "The readers agree on 9 of 9 notices.\nBoth refused 9 of them.\n",
    }

    write_file(
      "notices",
      """
        # The second has no such station.
        Red/N B 20270109T0600-20270109T1800 SKIP

        Red/N Q 20270109T0600-20270109T1800 SKIP
        Red/N A-C 20270109T0600-20270109T1800 VIA/Blue
        """,
    )
    expect run_command("compare network notices") == CommandResult {
      exit_code: 2,
      stdout: "The readers agree on 3 of 3 notices.\nBoth refused 1 of them.\n",
    }

    write_file("notices", "nonsense\n".repeat(1200))
    expect run_command("compare network notices").stdout
      == "The readers agree on 1,200 of 1,200 notices.\nBoth refused 1,200 of them.\n"
  })
}

table Outcome      | stretch: Str | old_stops: Str {
  read_alike       | "OLD-AIR"    | "HBR"
  read_differently | "OLD-AIR"    | "ZOO"
  only_old_refuses | "OLD-AIR"    | ""
  only_new_refuses | "MOON"       | "HBR"
  both_refuse      | "MOON"       | ""
}

test "compare's counts and exit code follow from what each reader makes of each notice" (
  outcomes: List<Outcome>,
) with scenarios {
  OldReader.read_each.answer_next(outcomes.map(outcome => {
    if outcome.old_stops.is_empty() { return none }
    Reading {
      line: "Red",
      heading: "N",
      start: saturday(6),
      end: saturday(18),
      stops: [outcome.old_stops],
    }
  }))

  refused = outcomes.count(outcome => outcome is :both_refuse)
  agreed = refused + outcomes.count(outcome => outcome is :read_alike)
  var ending = "The readers agree on {agreed.with_commas()} of {outcomes.size.with_noun("notice", "notices")}.\n"
  if refused > 0 {
    ending.add("Both refused {refused.with_commas()} of them.\n")
  }

  with_examples(() => {
    codes = outcomes.map(outcome => "Red/N {outcome.stretch} 20270109T0600-20270109T1800 SKIP\n")
    write_file("notices", codes.join(""))
    run = run_command("compare network notices")
    expect run.stdout.ends_with(ending) and run.stdout.count("disagree") == outcomes.size - agreed
    expect run.exit_code == if agreed < outcomes.size { 1 } else if refused > 0 { 2 } else { 0 }
  })
}

test "a wrong command line exits with 2" with scenarios {
  with_examples(() => {
    expect run_command(each("", "print", "check network")).exit_code == 2
  })
}

const clashing_notices = """
  Red/N HBR-MUS 20270109T0600-20270109T1800 ONLY
  Red/S MUS 20270109T0600-20270109T1800 SKIP
  Red/N MUS-LIB 20270109T1200-20270110T0600 SKIP
  """

const clash_report = """
  Clash from Sat 9 Jan 2027 12:00 until Sat 9 Jan 2027 18:00: the shortened line starts or ends where its trains don't stop
    line 1: Red/N HBR-MUS 20270109T0600-20270109T1800 ONLY
    line 3: Red/N MUS-LIB 20270109T1200-20270110T0600 SKIP

  """

test "check reports contradictory notices together, with their period" with scenarios {
  with_examples(() => {
    expect run_command("check network notices")
      == CommandResult { stdout: "No notices contradict each other.\n" }

    write_file("notices", clashing_notices)
    expect run_command("check network notices")
      == CommandResult { exit_code: 1, stdout: clash_report }
  })
}

const old_town_poster: Str = embed "../examples/old-town.txt"

test "posters prints every station's poster, or the one that's asked for" with scenarios {
  with_examples(() => {
    expect run_command("posters network notices --station OLD")
      == CommandResult { stdout: old_town_poster }
    expect run_command("posters network notices --station MOON")
      == CommandResult { exit_code: 2, stderr: "weekend: there's no station MOON\n" }

    everything = run_command("posters network notices")
    expect everything.exit_code == 0 and everything.stdout.contains(old_town_poster)
    expect everything.stdout.count("\nService at ") == 14
  })
}

test "posters reports a clash, and promises nothing of the trains that it affects" with scenarios {
  with_examples(() => {
    write_file("notices", clashing_notices)
    run = run_command("posters network notices --station LIB")
    expect run.exit_code == 1 and run.stderr == clash_report
    expect run.stdout.contains(
      "Sat 9 Jan 2027 12:00 until Sat 9 Jan 2027 18:00\n    Service is NOT CONFIRMED."
    )
    expect run.stdout.contains("For Museum: walk 12 min.")

    write_file("network", example_network.replace("walk ", "# walk ").replace("line Green", "#"))
    expect run_command("posters network notices --station LIB").stdout
      .contains("For Museum: ask staff, as Red northbound is not confirmed.")
  })
}

test "a station that's on no line still has a poster" with scenarios {
  with_examples(() => {
    write_file("network", "station NEW Newton")
    write_file("notices", "")
    expect run_command("posters network notices").stdout
      .ends_with("No line serves this station.\n\n")
  })
}
