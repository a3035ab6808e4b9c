// Checks that this program reads each notice, taken on its own, as the old Python reader does.
import ./network { Network }
import ./old_reader { OldLine, OldReader, Reading }
import ./reader { read_notice }
import ./records { Record }
import ./service
import ./window { moment_in_words }

// A reading is none if that reader refused the notice.
pub data Disagreement { source: Record, old_reading: Reading?, new_reading: Reading? }

pub fn disagreements(sources: [Record], network: Network) -> List<Disagreement> {
  old_readings = OldReader.read_each(sources.map(source => source.text), old_lines(network))
  var found = List<Disagreement>()
  for index, source in sources {
    old_reading = old_readings[index]
    new_reading = read_alone(source, network)
    if old_reading != new_reading {
      found.push(Disagreement { source, old_reading, new_reading })
    }
  }

  found
}

pub fn Disagreement.in_words(self) -> Text {
  """
    The readers disagree on line {@source.line_number}: {@source.text}
      old: {describe(@old_reading)}
      new: {describe(@new_reading)}
    """
}

// The old reader takes one direction of each line, and works out the other itself.
fn old_lines(network: Network) -> List<OldLine> {
  network.routes.filter(route => route.heading is :north | :east).map(route => {
    OldLine { name: route.line, heading: route.heading.letter, stations: route.stations }
  })
}

pub fn read_alone(source: Record, network: Network) -> Reading? {
  notice = read_notice(source, network) catch _ { return none }
  Reading {
    line: notice.route.line,
    heading: notice.route.heading.letter,
    start: notice.window.start,
    end: notice.window.end,
    stops: service.stops(notice.route, [notice]),
  }
}

fn describe(reading: Reading?) -> Text {
  found = reading else return "refused"
  period = "{moment_in_words(found.start)} until {moment_in_words(found.end)}"
  "{found.line}/{found.heading} from {period}, stops {found.stops}"
}
