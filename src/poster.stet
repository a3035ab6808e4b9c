// Gathers a station's reports into a poster, with a section for each route.
import ./network { Route, Station }
import ./report { Report }
import ./timeline { Timeline }
import ./window { Window }

pub data Entry { window: Window, report: Report }

// The entries are in order of time. At any other time, there's nothing unusual to tell.
pub data Section { route: Route, entries: List<Entry> }

pub data Poster { station: Station, sections: List<Section> }

// Covers the routes that serve the station, and any that are diverted to it.
pub fn of(station: Station, timelines: [Timeline]) -> Poster {
  var sections = List<Section>()
  for timeline in timelines {
    entries = entries_for(station, timeline)
    if timeline.route.stations.has(station) or not entries.is_empty() {
      sections.push(Section { route: timeline.route, entries })
    }
  }

  Poster { station, sections }
}

// The entry's report is the one for every moment that it covers.
spec fn is_backed(entry: Entry, station: Station, timeline: Timeline) -> Bool {
  every moment: Moment {
    if entry.window.has(moment) {
      any period in timeline.periods {
        period.window.has(moment) and report.of(station, timeline.route, period) == entry.report
      }
    }
  }
}

// Neighboring periods that look the same from this station make one entry.
fn entries_for(station: Station, timeline: Timeline) -> List<Entry> {
  claim every entry in result { is_backed(entry, station, timeline) }

  var entries = List<Entry>()
  for period in timeline.periods {
    found = report.of(station, timeline.route, period) else continue
    if edit entries.last() is some(last)
        and last.window.end == period.window.start
        and last.report == found {
      last.window = Window { start: last.window.start, end: period.window.end }
    } else {
      entries.push(Entry { window: period.window, report: found })
    }
  }

  entries
}
