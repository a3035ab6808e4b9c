// Combines the notices that are in force at one moment into the stops that a route's trains make.
import ./clash { contradiction }
import ./doubling_back { carries }
import ./network { Route, Station }
import ./notice { Notice }
import ./rules

pub type Service =
  | stops_at(List<Station>)
  | unconfirmed  // The route's notices contradict each other, so nobody can say where it stops.

pub spec fn Service.confirmed_stops(self) -> List<Station>? {
  if self is :stops_at(found) { found } else { none }
}

pub fn of(route: Route, in_force: [Notice]) -> Service {
  claim result.confirmed_stops() == rules.confirmed_stops(route, in_force)
  claim if result is :stops_at(found) { found == stops(route, in_force) }
  claim (result is :unconfirmed)
    == in_force.any(a => a.route == route and in_force.any(b => contradiction(a, b) is not none))

  own = in_force.filter(notice => notice.route == route)
  if own.any(a => own.any(b => contradiction(a, b) is not none)) { return :unconfirmed }
  :stops_at(stops(route, in_force))
}

spec fn never_turns_back(stops: [Station], route: Route) -> Bool {
  every j in 0..route.stations.size {
    every i in 0..=j { not carries(stops, route.stations[j], route.stations[i]) }
  }
}

// Returns the stops in order. That has no meaning if two of the route's notices contradict.
pub fn stops(route: Route, in_force: [Notice]) -> List<Station> {
  claim result == rules.stops(route, in_force)

  // Trains stop at one of their own stations unless one of their own notices takes the stop away,
  // or they come through it on borrowed track whose own trains skip it.
  claim every position, station in route.stations {
    result.has(station)
      == not (in_force.any(notice => notice.route == route and notice.removes(position))
        or rules.is_skipped_at_split(position, route, in_force))
  }

  // They stop anywhere else only on a diversion that's neither cut off nor inside a skip, where its
  // host isn't skipping.
  claim every station in result {
    route.stations.has(station)
      or any notice in in_force { rules.brings_trains(notice, station, route, in_force) }
  }

  // They never come back to one of their own stations, or to an earlier one.
  claim never_turns_back(result, route)

  own = in_force.filter(notice => notice.route == route)
  splits = skipped_splits(route, in_force)
  var found = List<Station>()
  for position, station in route.stations {
    invariant found == rules.stops_before(position, route, in_force)
    invariant never_turns_back(found, route)
    invariant every at, each_station in route.stations {
      found.has(each_station) == (at < position and rules.is_kept(at, route, in_force))
    }

    if not splits.has(position) and not own.any(notice => notice.removes(position)) {
      found.push(station)
    }

    if own.first_where(notice => notice.diverts_at(position)) is some(diversion) {
      found.extend(borrowed_stops(diversion, in_force))
    }
  }

  found
}

// Returns the positions at which trains go from one diversion to the next without leaving the
// borrowed track, and so pass the station because that track's own trains do.
fn skipped_splits(route: Route, in_force: [Notice]) -> List<Size> {
  claim every position in 0..route.stations.size {
    result.has(position) == rules.is_skipped_at_split(position, route, in_force)
  }

  running = in_force.filter(notice => notice.route == route and is_run(notice, in_force))
  running.filter_map(inward => {
    :via(detour) = inward.change else return none
    is_split = running.any(outward => outward.first == inward.last and outward.borrows(detour.host))
    station = route.stations[inward.last]
    if is_split and in_force.any(notice => notice.skips(detour.host, station)) {
      inward.last
    } else {
      none
    }
  })
}

fn is_run(diversion: Notice, in_force: [Notice]) -> Bool {
  claim result == (diversion.change is :via(_) and not rules.is_cut_off(diversion, in_force))

  diversion.change is :via(_) and not in_force.any(notice => notice.cuts_off(diversion))
}

// Returns the stops that a diversion's trains make on the track that they borrow.
pub fn borrowed_stops(diversion: Notice, in_force: [Notice]) -> List<Station> {
  claim result == rules.borrowed_stops(diversion, in_force)
  claim every stop in result { diversion.diverts_through(stop) }

  :via(detour) = diversion.change else return []
  if not is_run(diversion, in_force) { return [] }
  if in_force.any(notice => notice.skips_all_of(diversion)) { return [] }

  detour.stations.filter(station => not in_force.any(notice => notice.skips(detour.host, station)))
}

// If a route's stops are confirmed, then its trains can obey all of its notices at once.
pub proof fn confirmed_notices_are_obeyed(
  route: Route,
  in_force: [Notice],
  found: [Station],
  notice: Notice,
) {
  require of(route, in_force) is :stops_at(confirmed) and confirmed == found
  require in_force.has(notice), notice.route == route

  // Trains stop at a shortened line's new ends, unless another notice shortens it further.
  claim if notice.change is :only and notice.first > 0 {
    found.has(route.stations[notice.first])
      or any other in in_force { shortens(other, route) and other.first > notice.first }
  }

  claim if notice.change is :only and notice.last < route.stations.size - 1 {
    found.has(route.stations[notice.last])
      or any other in in_force { shortens(other, route) and other.last < notice.last }
  }

  // A shortening leaves some track to run on, and never ends partway along a diversion.
  claim every other in in_force {
    if shortens(other, route) {
      (if notice.change is :only { other.first < notice.last })
        and if notice.change is :via(_) {
          not (notice.first < other.first < notice.last)
            and not (notice.first < other.last < notice.last)
        }
    }
  }

  // No diversion loses its stops to another.
  claim every station: Station {
    if rules.brings_trains(notice, station, route, in_force) { found.has(station) }
  }

  if notice.change is :via(_) {
    rules.diverted_stops_are_made(notice.first, route.stations.size, route, in_force)
  }
}

spec fn shortens(notice: Notice, route: Route) -> Bool {
  notice.route == route and notice.change is :only
}

// Wherever it comes in the list, a notice for one direction has no effect on the other.
pub proof fn other_direction_is_left_alone(
  route: Route,
  before: [Notice],
  notice: Notice,
  after: [Notice],
  with_it: [Notice],
  without_it: [Notice],
) {
  require notice.route.line == route.line and notice.route.heading != route.heading
  require with_it == before + [notice] + after, without_it == before + after

  claim of(route, with_it) == of(route, without_it)

  rules.nothing_else_matters(route, with_it, without_it)
}

// These are the three answers of `stops` in python/shorthand.py, copied by hand.
pub proof fn one_notice_means_what_it_did(notice: Notice) {
  spec usual = notice.route.stations
  claim of(notice.route, [notice]) is :stops_at(found)
    and found == match notice.change {
      :skip => usual[..notice.first] + usual[notice.last + 1..]
      :only => usual[notice.first..notice.last + 1]
      :via(detour) => usual[..notice.first + 1] + detour.stations + usual[notice.last..]
    }

  rules.stops_under_one_notice(usual.size, notice)
}
