// Combines the notices that are in force at one moment into the stops that a route's trains make.
import ./clash { contradiction }
import ./network { Route, Station }
import ./notice { Notice }

pub type Service =
  | stops_at(List<Station>)
  | unconfirmed  // The route's notices contradict each other, so nobody can say where it stops.

pub fn of(route: Route, in_force: [Notice]) -> Service {
  claim if result is :stops_at(found) { found == stops(route, in_force) }
  claim (result is :unconfirmed)
    == in_force.any(a => a.route == route and in_force.any(b => contradiction(a, b) is not none))

  own = in_force.filter(notice => notice.route == route)
  if own.any(a => own.any(b => contradiction(a, b) is not none)) { return :unconfirmed }
  :stops_at(stops(route, in_force))
}

// Returns the stops in order. That has no meaning if two of the route's notices contradict.
pub fn stops(route: Route, in_force: [Notice]) -> List<Station> {
  // Trains stop at one of their own stations unless one of their own notices takes the stop away.
  claim every position, station in route.stations {
    result.has(station)
      == not in_force.any(notice => notice.route == route and notice.removes(position))
  }

  // They stop anywhere else only if a notice diverts them there.
  claim every station in result {
    route.stations.has(station)
      or in_force.any(notice => notice.route == route and notice.diverts_through(station))
  }

  own = in_force.filter(notice => notice.route == route)
  var found = List<Station>()
  for position, station in route.stations {
    invariant every at, each_station in route.stations {
      found.has(each_station) == (at < position and not own.any(notice => notice.removes(at)))
    }

    if not own.any(notice => notice.removes(position)) { found.push(station) }
    if own.first_where(notice => notice.diverts_at(position)) is some(diversion) {
      found.extend(borrowed_stops(diversion, in_force))
    }
  }

  found
}

// Returns the stops that a diversion's trains make on the track that they borrow.
pub fn borrowed_stops(diversion: Notice, in_force: [Notice]) -> List<Station> {
  claim every stop in result { diversion.diverts_through(stop) }

  :via(detour) = diversion.change else return []
  if in_force.any(notice => notice.cuts_off(diversion) and notice.route == diversion.route) {
    return []
  }

  detour.stations.filter(station => not in_force.any(notice => notice.skips(detour.host, station)))
}

// Wherever it comes in the list, a notice for one direction has no effect on the other.
pub proof fn other_direction_is_left_alone(
  route: Route,
  before: [Notice],
  notice: Notice,
  after: [Notice],
  with_it: [Notice],
  without_it: [Notice],
) {
  require notice.route.line == route.line and notice.route.heading != route.heading
  require with_it == before + [notice] + after, without_it == before + after

  claim of(route, with_it) == of(route, without_it)
}
