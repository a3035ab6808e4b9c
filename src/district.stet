// Divides the network into parts that no train or walk connects, and follows all of one part's
// trains through time. A notice elsewhere can't change a way, so it needn't cause another search.
import ./chart { Chart }
import ./network { Network, Route, Station }
import ./notice { Notice }
import ./service
import ./timeline { steady_windows }
import ./transit { Transit }
import ./window { Window }

// A time in which none of the district's notices starts or ends.
pub data Spell { window: Window, chart: Chart }

// The spells are in order. Outside them, all of the district's trains run as usual.
pub data District { stations: Set<Station>, spells: List<Spell> }

// Returns the districts that these stations are in.
pub fn all_around(stations: [Station], network: Network, notices: [Notice]) -> List<District> {
  var districts = List<District>()
  for station in stations {
    if not districts.any(found => found.stations.has(station)) {
      districts.push(around(station, network, notices))
    }
  }

  districts
}

pub fn find(station: Station, districts: [District]) -> read District {
  districts.first_where(found => found.stations.has(station))
    else panic("each station has a district")
}

pub fn around(station: Station, network: Network, notices: [Notice]) -> District {
  stations = connected_to(station, network)
  relevant = notices.filter(notice => is_inside(notice.route, stations))
  spells = steady_windows(relevant).map(window => {
    in_force = relevant.filter(notice => notice.window.has(window.start))
    Spell { window, chart: Chart.new(transit_of(stations, network, in_force)) }
  })

  District { stations, spells }
}

fn is_inside(route: Route, stations: Set<Station>) -> Bool {
  route.stations.any(station => stations.has(station))
}

// A diversion connects nothing more, since its junctions are on both lines.
fn connected_to(station: Station, network: Network) -> Set<Station> {
  var found = Set.of([station])
  loop {
    if network.routes.first_where(
      route => is_inside(route, found) and not route.stations.all(stop => found.has(stop))
    ) is some(route) {
      found.extend(route.stations)
    } else if network.walks.first_where(walk => found.has(walk.a) != found.has(walk.b))
        is some(walk) {
      found.extend([walk.a, walk.b])
    } else {
      return found
    }
  }
}

fn transit_of(stations: Set<Station>, network: Network, in_force: [Notice]) -> Transit {
  Transit {
    trains: network.routes.map(route => {
      if is_inside(route, stations) and service.of(route, in_force) is :stops_at(stops) {
        stops
      } else {
        []
      }
    }),
    walks: network.walks.filter(walk => stations.has(walk.a)),
  }
}
