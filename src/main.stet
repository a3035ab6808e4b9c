// weekend COMMAND NETWORK NOTICES
//
// Reads the files, runs a command, and chooses the exit code.
import cli
import io
import ./clash
import ./compare { Comparison }
import ./district
import ./layout
import ./network { Network, Station }
import ./notice { Notice }
import ./old_reader { OldReader }
import ./poster
import ./reader { read_notice }
import ./records { BadRecord }
import ./timeline

// Works out the service that riders will find from a file of disruption notices.
data Options { command: Command }

type Command =
  | posters(network: cli.File, notices: cli.File, Choice)  // print a poster for each station
  | check(network: cli.File, notices: cli.File)  // report contradictory notices
  | compare(network: cli.File, notices: cli.File)  // check each notice against the Python reader

data Choice {
  station: Text?,  // print only this station's poster
}

Options is cli.Cli { command as "COMMAND" }
Choice is cli.Cli { station as "--station CODE" }

// No poster is put into words unless it's true to the notices that were read, for every route, and
// gives the best ways. Its ranges are checked against the trains that those notices give.
claim before layout.text(shown, network, around) {
  read_network(_) returned network and any read_notices(_, used) returned notices {
    used == network
      and shown.is_true(network.routes, notices)
      and shown.gives_best_ways(network, notices)
      and district.all_fit(notices, network)
      and around.stations.has(shown.station)
      and around.follows(network, notices)
  }
}

const all_is_well: u8 = 0
const needs_attention: u8 = 1
const bad_input: u8 = 2
const output_lost: u8 = 3

// This is enough to keep the cores busy, without holding a whole city's posters in memory.
const posters_at_once = 32

type Failure { exit_code: u8, message: Text }

fn read_file(file: cli.File) -> Text {
  io.read_text(file.path()) catch e {
    fail Failure { exit_code: bad_input, message: "weekend: {e.unquoted()}" }
  }
}

fn refuse(file: cli.File, bad_records: [BadRecord]) -> Failure {
  lines = bad_records.map(bad => "{file}:{bad.line_number}: {bad.reason}")
  Failure { exit_code: bad_input, message: lines.join("\n") }
}

fn read_network(file: cli.File) -> Network {
  text = read_file(file)
  Network.parse(text) catch bad { fail refuse(file, [bad]) }
}

// One unreadable notice could make any answer wrong, so they're all reported and the run ends.
fn read_notices(file: cli.File, network: Network) -> List<Notice> {
  claim if succeeds {
    any records.split(_) returned sources { result.map(notice => notice.source) == sources }
  }

  claim if succeeds { district.all_fit(result, network) }

  // Nothing changes a notice once it has been read.
  claim if succeeds {
    every notice in result {
      any read_notice(_, used) returned found { used == network and found == notice }
    }
  }

  var notices = List<Notice>(), bad_records = List<BadRecord>()
  all_sources = records.split(read_file(file))
  for at, source in all_sources {
    invariant if bad_records.is_empty() {
      notices.map(notice => notice.source) == all_sources[..at]
    }

    notice = read_notice(source, network) catch bad {
      bad_records.push(bad)
      continue
    }

    notices.push(notice)
  }

  if not bad_records.is_empty() { fail refuse(file, bad_records) }
  notices
}

fn print(text: Str) {
  io.write_stdout("{text}\n") catch e {
    fail Failure { exit_code: output_lost, message: "weekend: the output is incomplete: {e}" }
  }
}

fn chosen_stations(network: Network, choice: Choice) -> List<Station> {
  code = choice.station else return network.names.keys()
  if not network.names.has(code) {
    fail Failure { exit_code: bad_input, message: "weekend: there's no station {code}" }
  }

  [code]
}

// A clash doesn't hold the posters back, since they promise nothing of the trains that it affects.
fn print_posters(network: Network, notices_file: cli.File, choice: Choice) -> u8 {
  claim if succeeds {
    any read_notices(_, _) returned notices {
      result == if clash.is_absent(notices) { 0 } else { 1 }
    }
  }

  // No clash goes unreported.
  claim if succeeds {
    any read_notices(_, _) returned notices {
      every found in clash.find_all(notices) { io.print_error(found.in_words()) called }
    }
  }

  stations = chosen_stations(network, choice)
  notices = read_notices(notices_file, network)
  clashes = clash.find_all(notices)
  for at, found in clashes {
    invariant every done in clashes[..at] { io.print_error(done.in_words()) called }

    io.print_error(found.in_words())
  }

  timelines = network.routes.map(route => timeline.of(route, notices))
  districts = district.all_around(stations, network, notices)
  for batch in stations.chunks(posters_at_once) {
    for shown in poster.of_each(batch, timelines, districts) {
      print(layout.text(shown, network, district.find(shown.station, districts)))
    }
  }

  if clashes.is_empty() { all_is_well } else { needs_attention }
}

fn check_notices(network: Network, notices_file: cli.File) -> u8 {
  claim if succeeds {
    any read_notices(_, _) returned notices {
      result == if clash.is_absent(notices) { 0 } else { 1 }
    }
  }

  // No clash goes unreported.
  claim if succeeds {
    any read_notices(_, _) returned notices {
      every found in clash.find_all(notices) { print(found.in_words()) returned _ }
    }
  }

  clashes = clash.find_all(read_notices(notices_file, network))
  for at, found in clashes {
    invariant every done in clashes[..at] { print(done.in_words()) returned _ }

    print(found.in_words())
  }

  if not clashes.is_empty() { return needs_attention }

  print("No notices contradict each other.")
  all_is_well
}

fn compare_readers(network: Network, notices_file: cli.File) -> u8 {
  // It gives the all-clear only if both readers read every notice, and read it alike.
  claim if succeeds and result == 0 {
    any records.split(_) returned sources {
      any OldReader.read_each(codes, _) returned old_readings {
        codes == sources.map(source => source.text) and every at, source in sources {
          old_readings[at] is not none and old_readings[at] == compare.read_alone(source, network)
        }
      }
    }
  }

  sources = records.split(read_file(notices_file))
  Comparison { disagreements, refused_by_both } = compare.of(sources, network)
  for disagreement in disagreements { print(disagreement.in_words()) }
  print(
    "The readers agree on {(sources.size - disagreements.size).with_commas()} of {sources.size.with_noun("notice", "notices")}."
  )
  if refused_by_both > 0 {
    print("Both refused {refused_by_both.with_commas()} of them.")
  }

  if not disagreements.is_empty() { return needs_attention }
  if refused_by_both > 0 { bad_input } else { all_is_well }
}

fn run(command: Command) -> u8 {
  match command {
    :posters(network, notices, choice) => print_posters(read_network(network), notices, choice)
    :check(network, notices) => check_notices(read_network(network), notices)
    :compare(network, notices) => compare_readers(read_network(network), notices)
  }
}

fn main() -> u8 {
  options = cli.read<Options>("weekend") catch e { return cli.report(e) }
  run(options.command) catch failure {
    io.print_error(failure.message)
    failure.exit_code
  }
}
