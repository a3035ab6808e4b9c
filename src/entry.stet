// What a poster says of one route for one stretch of time, and what makes that right.
import ./network { Network, Route, Station }
import ./notice { Notice }
import ./other_ways
import ./report { Report, tells }
import ./rules { in_force_at }
import ./way_rules { sure_stops }
import ./window { Window, are_in_order }

pub data Entry { window: Window, report: Report }

// Joins the entry to the last one, if they touch and say the same.
pub fn add_entry(edit entries: List<Entry>, take entry: Entry) {
  if edit entries.last() is some(last)
      and last.window.end == entry.window.start
      and last.report == entry.report {
    last.window = Window { start: last.window.start, end: entry.window.end }
  } else {
    entries.push(entry)
  }
}

pub spec fn windows_of(entries: [Entry]) -> [Window] { entries.map(entry => entry.window) }

// A moment has one entry, which is right, or it has none and there's nothing to tell.
pub spec fn are_true(entries: [Entry], station: Station, route: Route, notices: [Notice]) -> Bool {
  are_in_order(windows_of(entries)) and every moment: Moment {
    scene = rules.scene(station, route, in_force_at(moment, notices))
    (every entry in entries {
      if entry.window.has(moment) { tells(entry.report, station, route, scene) }
    }) and (entries.any(entry => entry.window.has(moment)) or tells(none, station, route, scene))
  }
}

pub spec fn have_best_ways(
  entries: [Entry],
  route: Route,
  network: Network,
  notices: [Notice],
) -> Bool {
  every entry in entries {
    every moment: Moment {
      if entry.window.has(moment) {
        has_best_ways(entry.report, route, network, in_force_at(moment, notices))
      }
    }
  }
}

pub spec fn has_best_ways(
  report: Report,
  route: Route,
  network: Network,
  in_force: [Notice],
) -> Bool {
  other_ways.shows_best_ways(
    report,
    sure_stops(route, in_force),
    sure_stops(route.reversed(), in_force),
    way_rules.world(network, in_force),
  )
}
