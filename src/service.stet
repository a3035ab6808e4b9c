// Combines the notices that are in force at one moment into the stops that a route's trains make.
import ./clash { contradiction }
import ./network { Route, Station }
import ./notice { Notice }

pub type Service =
  | stops_at(List<Station>)
  | unconfirmed  // The route's notices contradict each other, so nobody can say where it stops.

pub fn of(route: Route, in_force: [Notice]) -> Service {
  own = in_force.filter(notice => notice.route == route)
  if own.any(a => own.any(b => contradiction(a, b) is not none)) { return :unconfirmed }
  :stops_at(stops(route, in_force))
}

// Returns the stops in order. That has no meaning if two of the route's notices contradict.
pub fn stops(route: Route, in_force: [Notice]) -> List<Station> {
  combine(
    route,
    in_force.filter(notice => notice.route == route),
    in_force.filter(notice => notice.route.line != route.line),
  )
}

// The line's other direction is in neither list, so it can't affect the answer.
fn combine(route: Route, own: [Notice], other_lines: [Notice]) -> List<Station> {
  var stops = List<Station>()
  for position, station in route.stations {
    if not own.any(notice => notice.removes(position)) { stops.push(station) }
    stops.extend(detour_stops(position, own, other_lines))
  }

  stops
}

// Returns the stops on borrowed track that come just after this position.
fn detour_stops(position: Int, own: [Notice], other_lines: [Notice]) -> List<Station> {
  diversion =
    own.first_where(notice => notice.first == position and notice.change is :via(_)) else return []
  :via(detour) = diversion.change else panic("only diversions were searched for")
  if own.any(notice => notice.cuts_off(diversion)) { return [] }
  detour.stations.filter(
    station => not other_lines.any(notice => notice.skips(detour.host, station))
  )
}
