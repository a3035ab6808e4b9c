// The command line, and which posters are printed. The other tests that run the whole program are
// in whole_program/, with a file for each subject.
import server/scenarios { CommandResult }
import ./whole_program/helpers {
  example_network, example_notices, old_town_poster, poster_at, run_on,
}

with scenarios

test "a wrong command line exits with 2" {
  expect run_on(example_network, example_notices, each("", "print", "check network")).exit_code == 2
}

test "posters prints every station's poster, or the one that's asked for" {
  expect poster_at("OLD", example_network, example_notices)
    == CommandResult { stdout: old_town_poster }
  expect poster_at("MOON", example_network, example_notices)
    == CommandResult { exit_code: 2, stderr: "weekend: there's no station MOON\n" }

  everything = run_on(example_network, example_notices, "posters network notices")
  expect everything.exit_code == 0 and everything.stdout.contains(old_town_poster)
  expect everything.stdout.count("\nService at ") == 14
}

test "a station that's on no line still has a poster" {
  expect run_on("station NEW Newton", "", "posters network notices").stdout
    .ends_with("No line serves this station.\n\n")
}
