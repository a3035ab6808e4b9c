// Checks that this program reads each notice, taken on its own, as the old Python reader does.
import ./network { Network }
import ./old_reader { OldLine, OldReader, Reading }
import ./reader { read_notice }
import ./records { Record }
import ./service
import ./window { moment_in_words }

// A reading is none if that reader refused the notice.
pub data Disagreement { source: Record, old_reading: Reading?, new_reading: Reading? }

// Readers that both refuse a notice agree on it, but it's counted.
pub data Comparison { disagreements: List<Disagreement>, refused_by_both: Size }

pub fn of(sources: [Record], network: Network) -> Comparison {
  claim if result.disagreements.is_empty() and result.refused_by_both == 0 {
    any OldReader.read_each(codes, _) returned old_readings {
      codes == sources.map(source => source.text) and every at, source in sources {
        old_readings[at] is not none and old_readings[at] == read_alone(source, network)
      }
    }
  }

  old_readings = OldReader.read_each(sources.map(source => source.text), old_lines(network))
  var disagreements = List<Disagreement>(), refused_by_both = 0
  for index, source in sources {
    invariant if disagreements.is_empty() and refused_by_both == 0 {
      every at in 0..index {
        old_readings[at] is not none and old_readings[at] == read_alone(sources[at], network)
      }
    }

    old_reading = old_readings[index]
    new_reading = read_alone(source, network)
    if old_reading != new_reading {
      disagreements.push(Disagreement { source, old_reading, new_reading })
    } else if old_reading is none {
      refused_by_both += 1
    }
  }

  Comparison { disagreements, refused_by_both }
}

pub fn Disagreement.in_words(self) -> Text {
  """
    The readers disagree on line {@source.line_number}: {@source.text}
      old: {describe(@old_reading)}
      new: {describe(@new_reading)}
    """
}

// The old reader takes one direction of each line, and works out the other itself.
fn old_lines(network: Network) -> List<OldLine> {
  network.routes.filter(route => route.heading is :north | :east).map(route => {
    OldLine { name: route.line, heading: route.heading.letter, stations: route.stations }
  })
}

pub fn read_alone(source: Record, network: Network) -> Reading? {
  notice = read_notice(source, network) catch _ { return none }
  Reading {
    line: notice.route.line,
    heading: notice.route.heading.letter,
    start: notice.window.start,
    end: notice.window.end,
    stops: service.stops(notice.route, [notice]),
  }
}

fn describe(reading: Reading?) -> Text {
  found = reading else return "refused"
  period = "{moment_in_words(found.start)} until {moment_in_words(found.end)}"
  "{found.line}/{found.heading} from {period}, stops {found.stops}"
}
