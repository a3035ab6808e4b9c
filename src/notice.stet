// One notice, as it's known once it has been checked against the network.
import ./network { Network, Route, Station }
import ./records { Record }
import ./window { Window }

// The track that a diversion borrows, and the stations on it between the two junctions.
pub data Detour { host: Route, stations: List<Station> }

pub type Change =
  | skip         // Trains pass every station of the stretch.
  | only         // Trains run on the stretch and nowhere else.
  | via(Detour)  // Trains leave their line at the stretch's start, and rejoin it at its end.

// The stretch is from position `first` to position `last` of the route, and includes both.
pub data Notice {
  source: Record,
  route: Route,
  first: Size,
  last: Size,
  window: Window,
  change: Change,
}
  where first <= last < route.stations.size,
    first < last or change is :skip,
    if change is :via(detour) {
      detour.host.line != route.line
        and every station in detour.stations { not route.stations.has(station) }
    }

// The notice is for one of the network's routes, and a diversion follows another that it meets.
pub spec fn Notice.fits(self, network: Network) -> Bool {
  network.routes.has(@route)
    and if @change is :via(detour) {
      network.routes.has(detour.host)
        and detour.host.stations.has(@route.stations[@first])
        and every station in detour.stations { detour.host.stations.has(station) }
    }
}

// Whether this notice takes away its trains' stop at this position on their route.
pub fn Notice.removes(self, position: Int) -> Bool {
  // A station that's skipped, cut off or bypassed loses its stop, and no other does.
  claim if @change is :skip { result == (@first <= position <= @last) }
  claim if @change is :only { result == not (@first <= position <= @last) }
  claim if @change is :via(_) { result == (@first < position < @last) }

  match @change {
    :skip => @first <= position <= @last
    :only => position < @first or position > @last
    :via(_) => @first < position < @last
  }
}

// Whether this is a notice to skip the station on this route.
pub fn Notice.skips(self, route: Route, station: Station) -> Bool {
  @change is :skip and @route == route and route.stations[@first..@last + 1].has(station)
}

// Whether this is a shortening that keeps the other notice's trains off some of its stretch.
// Here and in `skips_all_of`, the routes are compared last, since that's the slow part.
pub fn Notice.cuts_off(self, other: Notice) -> Bool {
  @change is :only and (other.first < @first or other.last > @last) and @route == other.route
}

// Whether this is a skip for the other notice's trains that includes both ends of its stretch.
pub fn Notice.skips_all_of(self, other: Notice) -> Bool {
  @change is :skip and @first <= other.first and other.last <= @last and @route == other.route
}

// Whether this is a diversion that leaves its line at this position.
pub fn Notice.diverts_at(self, position: Int) -> Bool { @change is :via(_) and @first == position }

// Whether this is a diversion that runs on this route's track.
pub fn Notice.borrows(self, host: Route) -> Bool { @change is :via(detour) and detour.host == host }

// Whether this is a diversion that takes trains through the station, on another line's track.
pub fn Notice.diverts_through(self, station: Station) -> Bool {
  @change is :via(detour) and detour.stations.has(station)
}
