// Runs the real main on a simulated machine. The other files in this folder use this to test one
// subject each, from the input files to what's printed.
import server/scenarios { CommandResult, run_command }
import /src/main

pub const example_network: Str = embed "../../examples/network.txt"
pub const example_notices: Str = embed "../../examples/notices.txt"
pub const old_town_poster: Str = embed "../../examples/old-town.txt"

// The example's stations and lines, for a test that gives its own walks or has none.
pub fn city_without_walks() -> Text {
  example_network.lines().filter(line => not line.starts_with("walk ")).join("\n") + "\n"
}

// Each call has a new machine, on which the two files are named `network` and `notices`.
pub fn run_on(network: Str, notices: Str, command: Str) -> CommandResult {
  var outcome = CommandResult {}
  scenarios.run(
    main.main,
    autostart: false,
    files: [("network", network), ("notices", notices)],
    () => { outcome = run_command(command) },
  )

  outcome
}

pub fn poster_at(station: Str, network: Str, notices: Str) -> CommandResult {
  run_on(network, notices, "posters network notices --station {station}")
}

// Returns the station's poster with each sentence on one row, so that a test can look for one.
// A * in a notice stands for Saturday from 06:00 to 18:00.
pub fn sentences_at(station: Str, network: Str, notices: [Str]) -> Text {
  codes = notices.join("\n").replace("*", "20270109T0600-20270109T1800")
  poster_at(station, network, codes).stdout.replace("\n      ", " ")
}
