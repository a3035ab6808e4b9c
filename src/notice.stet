// One notice, as it's known once it has been checked against the network.
import ./network { Route, Station }
import ./records { Record }
import ./window { Window }

// The track that a diversion borrows, and the stations on it between the two junctions.
pub data Detour { host: Route, stations: List<Station> }

pub type Change =
  | skip         // Trains pass every station of the stretch.
  | only         // Trains run on the stretch and nowhere else.
  | via(Detour)  // Trains leave their line at the stretch's start, and rejoin it at its end.

// The stretch is from position `first` to position `last` of the route, and includes both.
pub data Notice {
  source: Record,
  route: Route,
  first: Size,
  last: Size,
  window: Window,
  change: Change,
}
  where first <= last < route.stations.size,
    if change is :via(detour) {
      every station in detour.stations { not route.stations.has(station) }
    }
