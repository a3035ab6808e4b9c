// Why a poster is true to the notices. Each of the two stages that make one claims a few facts
// about its own inputs. This file defines their terms, and has the lemmas that lead from those
// facts back to the notices. None of it is built.
import ./district { District, Spell, all_fit, is_inside }
import ./draft { Draft }
import ./entry { Entry, are_true, has_best_ways, have_best_ways, windows_of }
import ./network { Network, Route, Station }
import ./notice { Notice }
import ./other_ways
import ./report { Advice, Report, gives, tells }
import ./rules { in_force_at }
import ./timeline { Period, Timeline }
import ./transit { Step }
import ./way_rules { sure_stops }
import ./window { are_in_order }

// The first stage, draft.stet, makes entries from a timeline's periods.

// The entry's report is the one for every moment that it covers.
pub spec fn is_backed(entry: Entry, station: Station, timeline: Timeline) -> Bool {
  every moment: Moment {
    if entry.window.has(moment) {
      any period in timeline.periods {
        period.window.has(moment)
          and tells(entry.report, station, timeline.route, period.scene(station, timeline.route))
      }
    }
  }
}

// Entries cover the whole period, unless it has nothing to tell.
pub spec fn is_shown(period: Period, entries: [Entry], station: Station, route: Route) -> Bool {
  tells(none, station, route, period.scene(station, route)) or every moment: Moment {
    if period.window.has(moment) { entries.any(entry => entry.window.has(moment)) }
  }
}

// Entries that are true to a timeline's periods are true to the notices that it follows.
pub proof fn follow_from_periods(
  entries: [Entry],
  station: Station,
  timeline: Timeline,
  notices: [Notice],
) {
  require rules.fits_in_a_run(notices)
  require timeline.follows(notices), are_in_order(windows_of(entries))
  require every entry in entries { is_backed(entry, station, timeline) }
  require every period in timeline.periods { is_shown(period, entries, station, timeline.route) }

  claim are_true(entries, station, timeline.route, notices)

  spec route = timeline.route
  prove every moment: Moment {
    if not timeline.periods.any(period => period.window.has(moment)) {
      tells(none, station, route, rules.scene(station, route, in_force_at(moment, notices)))
    }
  } by {
    rules.usual_without_notices(route.stations.size, route, in_force_at(moment, notices))
  }
}

// The second stage, recut.stet, cuts them by a district's spells to add ways.

// The timelines and the district are those that the notices give.
pub spec fn are_sources(
  timelines: [Timeline],
  around: District,
  network: Network,
  notices: [Notice],
) -> Bool {
  timelines.map(timeline => timeline.route) == network.routes
    and (every timeline in timelines {
      are_in_order(timeline.windows()) and timeline.follows(notices)
    })
    and all_fit(notices, network)
    and around.follows(network, notices)
}

// At each of its moments, the entry is one of the draft's, with the ways of that moment's spell.
pub spec fn is_made_from(
  entry: Entry,
  draft: Draft,
  timelines: [Timeline],
  spells: [Spell],
) -> Bool {
  every moment: Moment {
    if entry.window.has(moment) {
      (any source in draft.entries {
        source.window.has(moment) and other_ways.is_as_true(entry.report, source.report)
      })
        and any spell in spells {
          spell.window.has(moment) and has_ways_of(spell, entry.report, draft.route, timelines)
        }
    }
  }
}

// The report's ways are the best that the spell's trains and walks allow.
spec fn has_ways_of(spell: Spell, report: Report, route: Route, timelines: [Timeline]) -> Bool {
  world = spell.chart.transit.world()
  ahead = timelines.find_where(timeline => timeline.route == route) else return false
  back = timelines.find_where(timeline => timeline.route == route.reversed()) else return false
  ahead < world.trains.size
    and back < world.trains.size
    and other_ways.shows_best_ways(report, world.trains[ahead], world.trains[back], world)
}

// The entries cover all the time that the source shares with the spells.
pub spec fn is_covered(source: Entry, spells: [Spell], entries: [Entry]) -> Bool {
  every spell in spells {
    every moment: Moment {
      if source.window.has(moment) and spell.window.has(moment) {
        entries.any(entry => entry.window.has(moment))
      }
    }
  }
}

// Entries that are recut from a true draft are still true, and have the whole network's best ways.
pub proof fn follow_from_spells(
  entries: [Entry],
  draft: Draft,
  station: Station,
  timelines: [Timeline],
  around: District,
  network: Network,
  notices: [Notice],
) {
  require rules.fits_in_a_run(notices)
  require around.stations.has(station), are_sources(timelines, around, network, notices)
  require network.routes.has(draft.route),
    are_true(draft.entries, station, draft.route, notices),
    are_in_order(windows_of(entries))
  require every entry in entries { is_made_from(entry, draft, timelines, around.spells) }
  require every source in draft.entries { is_covered(source, around.spells, entries) }

  claim are_true(entries, station, draft.route, notices)
  claim have_best_ways(entries, draft.route, network, notices)

  spec route = draft.route
  prove every source in draft.entries {
    every moment: Moment {
      if source.window.has(moment) {
        is_inside(route, around.stations)
          and any spell in around.spells { spell.window.has(moment) }
      }
    }
  } by {
    reports_come_from_notices(
      source.report,
      station,
      route,
      around.stations,
      network,
      in_force_at(moment, notices),
    )
  }

  prove every entry in entries {
    every moment: Moment {
      if entry.window.has(moment) {
        is_inside(route, around.stations)
          and tells(
            entry.report,
            station,
            route,
            rules.scene(station, route, in_force_at(moment, notices)),
          )
      }
    }
  }

  prove every entry in entries {
    every spell in around.spells {
      every moment: Moment {
        if entry.window.has(moment)
            and spell.window.has(moment)
            and has_ways_of(spell, entry.report, route, timelines) {
          has_best_ways(entry.report, route, network, in_force_at(moment, notices))
        }
      }
    }
  } by {
    best_in_district_is_best(
      entry.report,
      station,
      route,
      spell,
      timelines,
      around.stations,
      network,
      in_force_at(moment, notices),
    )
  }
}

// There's only a report if the route comes to the station's district, and has a notice in force.
pub proof fn reports_come_from_notices(
  report: Report,
  station: Station,
  route: Route,
  stations: Set<Station>,
  network: Network,
  in_force: [Notice],
) {
  require stations.has(station), district.is_closed(stations, network), all_fit(in_force, network)
  require tells(report, station, route, rules.scene(station, route, in_force))

  claim is_inside(route, stations) and any notice in in_force { notice.route == route }

  district.hosts_are_alongside(stations, network, in_force)
  if every notice in in_force { notice.route != route } {
    rules.usual_without_notices(route.stations.size, route, in_force)
  }
}

// No way from the station leaves its district, so the best there is the best on the whole network.
proof fn best_in_district_is_best(
  report: Report,
  station: Station,
  route: Route,
  spell: Spell,
  timelines: [Timeline],
  stations: Set<Station>,
  network: Network,
  in_force: [Notice],
) {
  spec part = spell.chart.transit.world()

  require stations.has(station), district.is_closed(stations, network), all_fit(in_force, network)
  require timelines.map(timeline => timeline.route) == network.routes, is_inside(route, stations)
  require district.is_part(part, stations, network, in_force),
    has_ways_of(spell, report, route, timelines)
  require tells(report, station, route, rules.scene(station, route, in_force))

  claim has_best_ways(report, route, network, in_force)

  spec whole = way_rules.world(network, in_force)
  prove other_ways.shows_best_ways(
    report,
    sure_stops(route, in_force),
    sure_stops(route.reversed(), in_force),
    part,
  )
  prove every advice: Advice {
    if gives(report, advice) { stations.has(advice.from) }
  }

  prove every from: Station {
    every steps: List<Step> {
      if stations.has(from) {
        way_rules.total_minutes(steps, from, part) == way_rules.total_minutes(steps, from, whole)
      }
    }
  } by {
    district.the_rest_makes_no_difference(steps, from, part, stations, network, in_force)
  }
}
