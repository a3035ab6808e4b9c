// The command line, and which posters are printed. The other tests that run the whole program are
// in whole_program/, with a file for each subject.
import server/scenarios { CommandResult }
import ./whole_program/helpers {
  example_network, example_notices, old_town_poster, poster_at, run_on,
}

with scenarios

test "a wrong command line exits with 2" {
  expect run_on(example_network, example_notices, each("", "print", "check network")).exit_code == 2
}

test "posters prints every station's poster, or the one that's asked for" {
  expect poster_at("OLD", example_network, example_notices)
    == CommandResult { stdout: old_town_poster }
  expect poster_at("MOON", example_network, example_notices)
    == CommandResult { exit_code: 2, stderr: "weekend: there's no station MOON\n" }

  everything = run_on(example_network, example_notices, "posters network notices")
  expect everything.exit_code == 0 and everything.stdout.contains(old_town_poster)
  expect everything.stdout.count("\nService at ") == 14
}

test "a station that's on no line still has a poster" {
  expect run_on("station NEW Newton", "", "posters network notices").stdout
    .ends_with("No line serves this station.\n\n")
}

test "posters come in the order of the network's stations, even if its lines end with CR LF" {
  network = """
    station C Castle
    station A Abbey
    station N Newton
    station B Bank
    line Red E A B C
    """
  notices = "# One skip\r\nRed/E B 20270109T0600-20270109T1800 SKIP\r\n"
  posters = """
    ========================================================================
    Service at Castle
    ========================================================================

    Red eastbound
      No changes: trains end here as usual.

    Red westbound
      No changes: trains stop here and go on as usual.

    ========================================================================
    Service at Abbey
    ========================================================================

    Red eastbound
      Sat 9 Jan 2027 06:00 until Sat 9 Jan 2027 18:00
        Trains stop here. Then: Castle.
        For Bank: ride Red eastbound to Castle, then take Red westbound.
      At other times: trains stop here and go on as usual.

    Red westbound
      No changes: trains end here as usual.

    If you double back, finish your journey before the period ends.

    ========================================================================
    Service at Newton
    ========================================================================

    No line serves this station.

    ========================================================================
    Service at Bank
    ========================================================================

    Red eastbound
      Sat 9 Jan 2027 06:00 until Sat 9 Jan 2027 18:00
        Trains do NOT stop here.
        To get here from Abbey: ride Red eastbound to Castle, then take
          Red westbound.
        For Castle: ride Red westbound to Abbey, then take Red eastbound.
      At other times: trains stop here and go on as usual.

    Red westbound
      No changes: trains stop here and go on as usual.

    If you double back, finish your journey before the period ends.


    """

  expect run_on("{network}\n".replace("\n", "\r\n"), notices, "posters network notices")
    == CommandResult { stdout: posters }
}

const readme: Str = embed "../README.md"

test "the example in README.md runs as it's shown" {
  poster = poster_at("HBR", example_network, example_notices).stdout.trim_end()
  expect readme.contains("```\n{example_notices}```")
  expect readme.contains("posters examples/network.txt examples/notices.txt --station HBR\n")
  expect readme.contains("```\n{poster}\n```")
}
