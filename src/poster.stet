// Makes a station's poster, which has a section for each route, in two stages. draft.stet works out
// what each line's own trains allow, and recut.stet adds the ways by other lines and on foot.
// poster_proofs.stet shows that the result is true to the notices.
//
// Three types each cover a window of time, because three things change at different moments:
//
// - A Period (timeline.stet) is a time in which one line's stops don't change. It gives a route's
//   next stops and doubling back, and is worked out once for all the stations.
// - A Spell (district.stet) is a time in which no connected line's stops change. It gives the ways,
//   and is worked out once for all the routes. One period may span several spells.
// - An Entry (entry.stet) is a time in which what one station is told of one route doesn't change.
//   It's made of pieces of periods and spells, and is the only one that's printed. So where
//   README.md speaks of a poster's period, it means an Entry.
import parallel
import ./district { District }
import ./draft { drafts_at }
import ./entry { Entry, are_true, have_best_ways }
import ./network { Network, Route, Station }
import ./notice { Notice }
import ./poster_proofs { are_sources, follow_from_spells }
import ./recut
import ./timeline { Timeline }

// The entries are in order of time. At any other time, there's nothing unusual to tell.
pub data Section { route: Route, entries: List<Entry> }

pub data Poster { station: Station, sections: List<Section> }

// The poster tells the whole truth about each route at every moment, as the notices give it. It
// leaves a route out only if its trains never stop here.
pub spec fn Poster.is_true(self, routes: [Route], notices: [Notice]) -> Bool {
  (every section in @sections {
    routes.has(section.route) and are_true(section.entries, @station, section.route, notices)
  })
    and every route in routes {
      @sections.any(section => section.route == route)
        or (not route.stations.has(@station) and are_true([], @station, route, notices))
    }
}

// At every moment, each piece of advice shows the quickest way over the whole network, if it
// should.
pub spec fn Poster.gives_best_ways(self, network: Network, notices: [Notice]) -> Bool {
  every section in @sections {
    have_best_ways(section.entries, section.route, network, notices)
  }
}

// Makes the posters side by side, on all cores.
pub fn of_each(stations: [Station], timelines: [Timeline], districts: [District]) -> List<Poster> {
  claim result.map(found => found.station) == stations
  claim every network: Network {
    every notices: List<Notice> {
      if every around in districts { are_sources(timelines, around, network, notices) } {
        every found in result {
          found.is_true(network.routes, notices) and found.gives_best_ways(network, notices)
        }
      }
    }
  }

  parallel.filled_by(
    stations.size,
    at => of(stations[at], timelines, district.find(stations[at], districts)),
  )
}

// The timelines are in the order of the network's routes, and the station is in the district.
pub fn of(station: Station, timelines: [Timeline], around: District) -> Poster {
  claim result.station == station
  claim every network: Network {
    every notices: List<Notice> {
      if around.stations.has(station) and are_sources(timelines, around, network, notices) {
        result.is_true(network.routes, notices) and result.gives_best_ways(network, notices)
      }
    }
  }

  drafts = drafts_at(station, timelines)
  searches = recut.searches_from(station, drafts, around.spells)
  sections = drafts.map(draft => Section {
    route: draft.route,
    entries: recut.with_ways(draft, timelines, around.spells, searches),
  })

  prove every network: Network {
    every notices: List<Notice> {
      every at, section in sections {
        if around.stations.has(station) and are_sources(timelines, around, network, notices) {
          are_true(section.entries, station, section.route, notices)
            and have_best_ways(section.entries, section.route, network, notices)
        }
      }
    }
  } by {
    follow_from_spells(section.entries, drafts[at], station, timelines, around, network, notices)
  }

  Poster { station, sections }
}
