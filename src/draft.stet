// The first stage of a poster: what each route's riders would be told if there were only its line.
import ./entry { Entry, add_entry, are_true, windows_of }
import ./network { Route, Station }
import ./notice { Notice }
import ./poster_proofs { follow_from_periods, is_backed, is_shown }
import ./report
import ./timeline { Timeline }
import ./window { are_in_order }

// The entries give the stops and doubling back, but no ways yet. So a dead end may not be final.
pub data Draft { route: Route, entries: List<Entry> }

// Each draft is true to the notices, and a route only has none if its trains never stop here.
spec fn are_complete(
  drafts: [Draft],
  station: Station,
  routes: [Route],
  notices: [Notice],
) -> Bool {
  (every draft in drafts {
    routes.has(draft.route) and are_true(draft.entries, station, draft.route, notices)
  })
    and every route in routes {
      drafts.any(draft => draft.route == route)
        or (not route.stations.has(station) and are_true([], station, route, notices))
    }
}

// Returns a draft for each route that serves the station, and for any that's diverted to it.
pub fn drafts_at(station: Station, timelines: [Timeline]) -> List<Draft> {
  claim every notices: List<Notice> {
    if every timeline in timelines {
      are_in_order(timeline.windows()) and timeline.follows(notices)
    } {
      are_complete(result, station, timelines.map(timeline => timeline.route), notices)
    }
  }

  var drafts = List<Draft>()
  for timeline in timelines {
    entries = entries_for(station, timeline)
    if timeline.route.stations.has(station) or not entries.is_empty() {
      drafts.push(Draft { route: timeline.route, entries })
    }
  }

  drafts
}

// Makes an entry of each period that has something to tell, and joins those that say the same.
fn entries_for(station: Station, timeline: Timeline) -> List<Entry> {
  claim every entry in result { is_backed(entry, station, timeline) }
  claim every period in timeline.periods { is_shown(period, result, station, timeline.route) }
  claim if are_in_order(timeline.windows()) { are_in_order(windows_of(result)) }
  claim every notices: List<Notice> {
    if are_in_order(timeline.windows()) and timeline.follows(notices) {
      are_true(result, station, timeline.route, notices)
    }
  }

  var entries = List<Entry>()
  for at, period in timeline.periods {
    invariant every done in timeline.periods[..at] {
      is_shown(done, entries, station, timeline.route)
    }

    invariant if are_in_order(timeline.windows()) {
      are_in_order(windows_of(entries)) and every entry in entries {
        every later in timeline.periods[at..] { entry.window.end <= later.window.start }
      }
    }

    found = report.of(station, timeline.route, period) else continue
    add_entry(edit entries, Entry { window: period.window, report: found })
  }

  prove every notices: List<Notice> {
    if are_in_order(timeline.windows()) and timeline.follows(notices) {
      are_true(entries, station, timeline.route, notices)
    }
  } by {
    follow_from_periods(entries, station, timeline, notices)
  }

  entries
}
