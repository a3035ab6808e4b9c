// Gathers a station's reports into a poster, with a section for each route.
import parallel
import ./district { District, Spell }
import ./draft { Draft, drafts_at }
import ./entry { Entry, add_entry, are_true, have_best_ways, windows_of }
import ./network { Network, Route, Station }
import ./notice { Notice }
import ./other_ways { Outlook }
import ./poster_proofs { are_sources, follow_from_spells, is_covered, is_made_from }
import ./search { Search }
import ./timeline { Timeline }
import ./window { are_in_order }

// The entries are in order of time. At any other time, there's nothing unusual to tell.
pub data Section { route: Route, entries: List<Entry> }

pub data Poster { station: Station, sections: List<Section> }

// The poster tells the whole truth about each route at every moment, as the notices give it. It
// leaves a route out only if its trains never stop here.
pub spec fn Poster.is_true(self, routes: [Route], notices: [Notice]) -> Bool {
  (every section in @sections {
    routes.has(section.route) and are_true(section.entries, @station, section.route, notices)
  })
    and every route in routes {
      @sections.any(section => section.route == route)
        or (not route.stations.has(@station) and are_true([], @station, route, notices))
    }
}

// At every moment, each piece of advice shows the quickest way over the whole network, if it
// should.
pub spec fn Poster.gives_best_ways(self, network: Network, notices: [Notice]) -> Bool {
  every section in @sections {
    have_best_ways(section.entries, section.route, network, notices)
  }
}

// Makes the posters side by side, on all cores.
pub fn of_each(stations: [Station], timelines: [Timeline], districts: [District]) -> List<Poster> {
  claim result.map(found => found.station) == stations
  claim every network: Network {
    every notices: List<Notice> {
      if every around in districts { are_sources(timelines, around, network, notices) } {
        every found in result {
          found.is_true(network.routes, notices) and found.gives_best_ways(network, notices)
        }
      }
    }
  }

  parallel.filled_by(
    stations.size,
    at => of(stations[at], timelines, district.find(stations[at], districts)),
  )
}

// The timelines are in the order of the network's routes, and the station is in the district.
pub fn of(station: Station, timelines: [Timeline], around: District) -> Poster {
  claim result.station == station
  claim every network: Network {
    every notices: List<Notice> {
      if around.stations.has(station) and are_sources(timelines, around, network, notices) {
        result.is_true(network.routes, notices) and result.gives_best_ways(network, notices)
      }
    }
  }

  drafts = drafts_at(station, timelines)
  searches = around.spells.map(spell => {
    if drafts.any(draft => has_advice_in(spell, draft)) {
      Search.new(spell.chart, station)
    } else {
      none
    }
  })

  sections = drafts.map(draft => with_ways(draft, timelines, around.spells, searches))
  prove every network: Network {
    every notices: List<Notice> {
      every at, section in sections {
        if around.stations.has(station) and are_sources(timelines, around, network, notices) {
          are_true(section.entries, station, section.route, notices)
            and have_best_ways(section.entries, section.route, network, notices)
        }
      }
    }
  } by {
    follow_from_spells(section.entries, drafts[at], station, timelines, around, network, notices)
  }

  Poster { station, sections }
}

fn has_advice_in(spell: Spell, draft: Draft) -> Bool {
  draft.entries.any(
    entry => entry.window.overlap(spell.window) is not none and not entry.report.advice().is_empty()
  )
}

// Any line's notice may change a way, so entries are cut where spells end, and then joined again.
fn with_ways(draft: Draft, timelines: [Timeline], spells: [Spell], searches: [Search?]) -> Section {
  proved require searches.size == spells.size and every at, found in searches {
    if found is some(search) { search.chart.transit == spells[at].chart.transit }
  }

  claim result.route == draft.route
  claim every entry in result.entries { is_made_from(entry, draft, timelines, spells) }
  claim every source in draft.entries { is_covered(source, spells, result.entries) }
  claim if are_in_order(windows_of(draft.entries))
      and are_in_order(spells.map(spell => spell.window)) {
    are_in_order(windows_of(result.entries))
  }

  ahead = route_number(draft.route, timelines)
  back = route_number(draft.route.reversed(), timelines)
  var entries = List<Entry>()
  spec is_ordered =
    are_in_order(windows_of(draft.entries)) and are_in_order(spells.map(spell => spell.window))
  for index, entry in draft.entries {
    invariant every made in entries { is_made_from(made, draft, timelines, spells) }
    invariant every done in draft.entries[..index] { is_covered(done, spells, entries) }
    invariant if is_ordered {
      are_in_order(windows_of(entries)) and every made in entries {
        every later in draft.entries[index..] { made.window.end <= later.window.start }
      }
    }

    for at, spell in spells {
      invariant every made in entries { is_made_from(made, draft, timelines, spells) }
      invariant every done in draft.entries[..index] { is_covered(done, spells, entries) }
      invariant is_covered(entry, spells[..at], entries)
      invariant if is_ordered {
        are_in_order(windows_of(entries)) and every made in entries {
          made.window.end <= entry.window.end
            and (made.window.end <= entry.window.start
              or every later in spells[at..] { made.window.end <= later.window.start })
        }
      }

      window = entry.window.overlap(spell.window) else continue
      trains = spell.chart.transit.trains
      outlook = Outlook {
        ahead: trains[ahead],
        back: trains[back],
        chart: spell.chart,
        from_here: searches[at],
      }

      add_entry(edit entries, Entry { window, report: other_ways.add(entry.report, outlook) })
    }
  }

  Section { route: draft.route, entries }
}

fn route_number(route: Route, timelines: [Timeline]) -> Size {
  timelines.find_where(timeline => timeline.route == route) else panic("every route has a timeline")
}
