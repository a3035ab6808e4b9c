// Decides when a sentence may say "all stations from … to …" in place of its destinations.
import ./network { Route, Station }

const fewest_destinations = 4

pub data Range { first: Station, last: Station }

// The destinations are some of the route's stations, in order. Returns none if they must be listed.
pub fn of(destinations: [Station], route: Route) -> Range? {
  if destinations.size < fewest_destinations { return none }

  range = Range { first: destinations[0], last: destinations[destinations.size - 1] }
  taken_in = route.stations[position(range.first, route)..position(range.last, route) + 1]

  // A list can have gaps, and riders would follow its directions to those stations too.
  if taken_in.all(station => destinations.has(station)) { range } else { none }
}

fn position(destination: Station, route: Route) -> Size {
  route.stations.find(destination) else panic("advice is for the route's own stations")
}
