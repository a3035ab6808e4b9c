// Gathers a station's reports into a poster, with a section for each route.
import ./district { District, Spell }
import ./network { Route, Station }
import ./notice { Notice }
import ./other_ways { Outlook }
import ./report { Report, tells }
import ./rules { in_force_at }
import ./search { Search }
import ./timeline { Period, Timeline }
import ./window { Window }

pub data Entry { window: Window, report: Report }

// The entries are in order of time. At any other time, there's nothing unusual to tell.
pub data Section { route: Route, entries: List<Entry> }

pub data Poster { station: Station, sections: List<Section> }

// The poster tells the whole truth about each route at every moment, as the notices give it. It
// leaves a route out only if its trains never stop here.
pub spec fn Poster.is_true(self, routes: [Route], notices: [Notice]) -> Bool {
  (every section in @sections {
    routes.has(section.route) and are_true(section.entries, @station, section.route, notices)
  })
    and every route in routes {
      @sections.any(section => section.route == route)
        or (not route.stations.has(@station) and are_true([], @station, route, notices))
    }
}

// A moment has one entry, which is right, or it has none and there's nothing to tell.
spec fn are_true(entries: [Entry], station: Station, route: Route, notices: [Notice]) -> Bool {
  are_in_order(entries) and every moment: Moment {
    scene = rules.scene(station, route, in_force_at(moment, notices))
    (every entry in entries {
      if entry.window.has(moment) { tells(entry.report, station, route, scene) }
    }) and (entries.any(entry => entry.window.has(moment)) or tells(none, station, route, scene))
  }
}

spec fn are_in_order(entries: [Entry]) -> Bool {
  every j in 0..entries.size {
    every i in 0..j { entries[i].window.end <= entries[j].window.start }
  }
}

// The timelines are in the order of the network's routes, and the station is in the district.
pub fn of(station: Station, timelines: [Timeline], district: District) -> Poster {
  sections = by_own_lines(station, timelines).sections
  searches = district.spells.map(spell => {
    if sections.any(section => has_advice_in(spell, section)) {
      Search.new(spell.chart, station)
    } else {
      none
    }
  })

  Poster {
    station,
    sections: sections.map(section => with_ways(section, timelines, district.spells, searches)),
  }
}

fn has_advice_in(spell: Spell, section: Section) -> Bool {
  section.entries.any(
    entry => entry.window.overlap(spell.window) is not none and not entry.report.advice().is_empty()
  )
}

// Any line's notice may change a way, so entries are cut where spells end, and then joined again.
fn with_ways(
  section: Section,
  timelines: [Timeline],
  spells: [Spell],
  searches: [Search?],
) -> Section {
  ahead = position_of(section.route, timelines)
  back = position_of(section.route.reversed(), timelines)
  var entries = List<Entry>()
  for entry in section.entries {
    for at, spell in spells {
      window = entry.window.overlap(spell.window) else continue
      trains = spell.chart.transit.trains
      outlook = Outlook {
        ahead: trains[ahead],
        back: trains[back],
        chart: spell.chart,
        from_here: searches[at],
      }

      add_entry(edit entries, Entry { window, report: other_ways.add(entry.report, outlook) })
    }
  }

  Section { route: section.route, entries }
}

fn position_of(route: Route, timelines: [Timeline]) -> Size {
  timelines.find_where(timeline => timeline.route == route) else panic("every route has a timeline")
}

// Neighboring periods that look the same from this station make one entry.
fn add_entry(edit entries: List<Entry>, take entry: Entry) {
  if edit entries.last() is some(last)
      and last.window.end == entry.window.start
      and last.report == entry.report {
    last.window = Window { start: last.window.start, end: entry.window.end }
  } else {
    entries.push(entry)
  }
}

// Covers the routes that serve the station, and any that are diverted to it. Advice keeps to a
// line.
fn by_own_lines(station: Station, timelines: [Timeline]) -> Poster {
  claim result.station == station
  claim every notices: List<Notice> {
    if every timeline in timelines { timeline.is_in_order() and timeline.follows(notices) } {
      result.is_true(timelines.map(timeline => timeline.route), notices)
    }
  }

  var sections = List<Section>()
  for timeline in timelines {
    entries = entries_for(station, timeline)
    if timeline.route.stations.has(station) or not entries.is_empty() {
      sections.push(Section { route: timeline.route, entries })
    }
  }

  Poster { station, sections }
}

// The entry's report is the one for every moment that it covers.
spec fn is_backed(entry: Entry, station: Station, timeline: Timeline) -> Bool {
  every moment: Moment {
    if entry.window.has(moment) {
      any period in timeline.periods {
        period.window.has(moment)
          and tells(entry.report, station, timeline.route, period.scene(station, timeline.route))
      }
    }
  }
}

// Entries cover the whole period, unless it has nothing to tell.
spec fn is_shown(period: Period, entries: [Entry], station: Station, route: Route) -> Bool {
  tells(none, station, route, period.scene(station, route)) or every moment: Moment {
    if period.window.has(moment) { entries.any(entry => entry.window.has(moment)) }
  }
}

fn entries_for(station: Station, timeline: Timeline) -> List<Entry> {
  claim every entry in result { is_backed(entry, station, timeline) }
  claim every period in timeline.periods { is_shown(period, result, station, timeline.route) }
  claim if timeline.is_in_order() { are_in_order(result) }
  claim every notices: List<Notice> {
    if timeline.is_in_order() and timeline.follows(notices) {
      are_true(result, station, timeline.route, notices)
    }
  }

  var entries = List<Entry>()
  for at, period in timeline.periods {
    invariant every done in timeline.periods[..at] {
      is_shown(done, entries, station, timeline.route)
    }

    invariant if timeline.is_in_order() {
      are_in_order(entries) and every entry in entries {
        every later in timeline.periods[at..] { entry.window.end <= later.window.start }
      }
    }

    found = report.of(station, timeline.route, period) else continue
    add_entry(edit entries, Entry { window: period.window, report: found })
  }

  prove every notices: List<Notice> {
    if timeline.is_in_order() and timeline.follows(notices) {
      are_true(entries, station, timeline.route, notices)
    }
  } by {
    follow_from_periods(entries, station, timeline, notices)
  }

  entries
}

proof fn follow_from_periods(
  entries: [Entry],
  station: Station,
  timeline: Timeline,
  notices: [Notice],
) {
  // Any list in a run is this small, and the proof is much quicker with that.
  require notices.size <= 1 << 48
  require timeline.follows(notices), are_in_order(entries)
  require every entry in entries { is_backed(entry, station, timeline) }
  require every period in timeline.periods { is_shown(period, entries, station, timeline.route) }

  claim are_true(entries, station, timeline.route, notices)

  spec route = timeline.route
  prove every moment: Moment {
    if not timeline.periods.any(period => period.window.has(moment)) {
      tells(none, station, route, rules.scene(station, route, in_force_at(moment, notices)))
    }
  } by {
    rules.usual_without_notices(route.stations.size, route, in_force_at(moment, notices))
  }
}
