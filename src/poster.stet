// Gathers a station's reports into a poster, with a section for each route.
import parallel
import ./district { District, Spell, all_fit, is_inside }
import ./entry { Entry, add_entry, are_true, has_best_ways, have_best_ways, windows_of }
import ./network { Network, Route, Station }
import ./notice { Notice }
import ./other_ways { Outlook }
import ./poster_proofs {
  are_sources, follow_from_periods, follow_from_spells, is_backed, is_covered, is_made_from,
  is_shown,
}
import ./report { Advice, Report, gives, tells }
import ./rules { in_force_at }
import ./search { Search }
import ./timeline { Period, Timeline }
import ./transit { Step }
import ./way_rules { sure_stops }
import ./window { Window, are_in_order }

// The entries are in order of time. At any other time, there's nothing unusual to tell.
pub data Section { route: Route, entries: List<Entry> }

pub data Poster { station: Station, sections: List<Section> }

// The poster tells the whole truth about each route at every moment, as the notices give it. It
// leaves a route out only if its trains never stop here.
pub spec fn Poster.is_true(self, routes: [Route], notices: [Notice]) -> Bool {
  (every section in @sections {
    routes.has(section.route) and are_true(section.entries, @station, section.route, notices)
  })
    and every route in routes {
      @sections.any(section => section.route == route)
        or (not route.stations.has(@station) and are_true([], @station, route, notices))
    }
}

// At every moment, each piece of advice shows the quickest way over the whole network, if it
// should.
pub spec fn Poster.gives_best_ways(self, network: Network, notices: [Notice]) -> Bool {
  every section in @sections {
    have_best_ways(section.entries, section.route, network, notices)
  }
}

// Makes the posters side by side, on all cores.
pub fn of_each(stations: [Station], timelines: [Timeline], districts: [District]) -> List<Poster> {
  claim result.map(found => found.station) == stations
  claim every network: Network {
    every notices: List<Notice> {
      if every around in districts { are_sources(timelines, around, network, notices) } {
        every found in result {
          found.is_true(network.routes, notices) and found.gives_best_ways(network, notices)
        }
      }
    }
  }

  parallel.filled_by(
    stations.size,
    at => of(stations[at], timelines, district.find(stations[at], districts)),
  )
}

// The timelines are in the order of the network's routes, and the station is in the district.
pub fn of(station: Station, timelines: [Timeline], around: District) -> Poster {
  claim result.station == station
  claim every network: Network {
    every notices: List<Notice> {
      if around.stations.has(station) and are_sources(timelines, around, network, notices) {
        result.is_true(network.routes, notices) and result.gives_best_ways(network, notices)
      }
    }
  }

  sections = by_own_lines(station, timelines).sections
  searches = around.spells.map(spell => {
    if sections.any(section => has_advice_in(spell, section)) {
      Search.new(spell.chart, station)
    } else {
      none
    }
  })

  finished = sections.map(section => with_ways(section, timelines, around.spells, searches))
  prove every network: Network {
    every notices: List<Notice> {
      every at, section in finished {
        if around.stations.has(station) and are_sources(timelines, around, network, notices) {
          are_true(section.entries, station, section.route, notices)
            and have_best_ways(section.entries, section.route, network, notices)
        }
      }
    }
  } by {
    follow_from_spells(section.entries, sections[at], station, timelines, around, network, notices)
  }

  Poster { station, sections: finished }
}

fn has_advice_in(spell: Spell, section: Section) -> Bool {
  section.entries.any(
    entry => entry.window.overlap(spell.window) is not none and not entry.report.advice().is_empty()
  )
}

// Any line's notice may change a way, so entries are cut where spells end, and then joined again.
fn with_ways(
  section: Section,
  timelines: [Timeline],
  spells: [Spell],
  searches: [Search?],
) -> Section {
  proved require searches.size == spells.size and every at, found in searches {
    if found is some(search) { search.chart.transit == spells[at].chart.transit }
  }

  claim result.route == section.route
  claim every entry in result.entries { is_made_from(entry, section, timelines, spells) }
  claim every source in section.entries { is_covered(source, spells, result.entries) }
  claim if are_in_order(windows_of(section.entries))
      and are_in_order(spells.map(spell => spell.window)) {
    are_in_order(windows_of(result.entries))
  }

  ahead = route_number(section.route, timelines)
  back = route_number(section.route.reversed(), timelines)
  var entries = List<Entry>()
  spec is_ordered =
    are_in_order(windows_of(section.entries)) and are_in_order(spells.map(spell => spell.window))
  for index, entry in section.entries {
    invariant every made in entries { is_made_from(made, section, timelines, spells) }
    invariant every done in section.entries[..index] { is_covered(done, spells, entries) }
    invariant if is_ordered {
      are_in_order(windows_of(entries)) and every made in entries {
        every later in section.entries[index..] { made.window.end <= later.window.start }
      }
    }

    for at, spell in spells {
      invariant every made in entries { is_made_from(made, section, timelines, spells) }
      invariant every done in section.entries[..index] { is_covered(done, spells, entries) }
      invariant is_covered(entry, spells[..at], entries)
      invariant if is_ordered {
        are_in_order(windows_of(entries)) and every made in entries {
          made.window.end <= entry.window.end
            and (made.window.end <= entry.window.start
              or every later in spells[at..] { made.window.end <= later.window.start })
        }
      }

      window = entry.window.overlap(spell.window) else continue
      trains = spell.chart.transit.trains
      outlook = Outlook {
        ahead: trains[ahead],
        back: trains[back],
        chart: spell.chart,
        from_here: searches[at],
      }

      add_entry(edit entries, Entry { window, report: other_ways.add(entry.report, outlook) })
    }
  }

  Section { route: section.route, entries }
}

fn route_number(route: Route, timelines: [Timeline]) -> Size {
  timelines.find_where(timeline => timeline.route == route) else panic("every route has a timeline")
}

// Covers the routes that serve the station, and any that are diverted to it. Advice keeps to a
// line.
fn by_own_lines(station: Station, timelines: [Timeline]) -> Poster {
  claim result.station == station
  claim every notices: List<Notice> {
    if every timeline in timelines {
      are_in_order(timeline.windows()) and timeline.follows(notices)
    } {
      result.is_true(timelines.map(timeline => timeline.route), notices)
    }
  }

  var sections = List<Section>()
  for timeline in timelines {
    entries = entries_for(station, timeline)
    if timeline.route.stations.has(station) or not entries.is_empty() {
      sections.push(Section { route: timeline.route, entries })
    }
  }

  Poster { station, sections }
}

fn entries_for(station: Station, timeline: Timeline) -> List<Entry> {
  claim every entry in result { is_backed(entry, station, timeline) }
  claim every period in timeline.periods { is_shown(period, result, station, timeline.route) }
  claim if are_in_order(timeline.windows()) { are_in_order(windows_of(result)) }
  claim every notices: List<Notice> {
    if are_in_order(timeline.windows()) and timeline.follows(notices) {
      are_true(result, station, timeline.route, notices)
    }
  }

  var entries = List<Entry>()
  for at, period in timeline.periods {
    invariant every done in timeline.periods[..at] {
      is_shown(done, entries, station, timeline.route)
    }

    invariant if are_in_order(timeline.windows()) {
      are_in_order(windows_of(entries)) and every entry in entries {
        every later in timeline.periods[at..] { entry.window.end <= later.window.start }
      }
    }

    found = report.of(station, timeline.route, period) else continue
    add_entry(edit entries, Entry { window: period.window, report: found })
  }

  prove every notices: List<Notice> {
    if are_in_order(timeline.windows()) and timeline.follows(notices) {
      are_true(entries, station, timeline.route, notices)
    }
  } by {
    follow_from_periods(entries, station, timeline, notices)
  }

  entries
}
