// How notices combine, as README.md gives it. This is only for claims, and is never built, so it's
// as plain as it can be. Keep it apart from the code in service.stet, which is proved against it.
import ./clash { contradiction }
import ./network { Route, Station }
import ./notice { Notice }

// The stops of a route's trains in order, or none if its notices contradict each other.
pub spec fn confirmed_stops(route: Route, in_force: [Notice]) -> List<Station>? {
  if has_clash(route, in_force) { none } else { stops(route, in_force) }
}

pub spec fn has_clash(route: Route, in_force: [Notice]) -> Bool {
  any a in in_force {
    a.route == route and any b in in_force { contradiction(a, b) is not none }
  }
}

pub spec fn stops(route: Route, in_force: [Notice]) -> List<Station> {
  stops_before(route.stations.size, route, in_force)
}

// Each of the route's stations that's kept, followed by the stops of a diversion that leaves there.
pub spec fn stops_before(end: Int, route: Route, in_force: [Notice]) -> List<Station> {
  if end <= 0 or end > route.stations.size { return [] }

  position = end - 1
  own: List<Station> = if is_kept(position, route, in_force) {
    [route.stations[position]]
  } else {
    []
  }

  stops_before(position, route, in_force) + own + diverted_stops(position, route, in_force)
}

pub spec fn is_kept(position: Int, route: Route, in_force: [Notice]) -> Bool {
  not is_skipped_at_split(position, route, in_force) and not any notice in in_force {
    notice.route == route and 0 <= position < route.stations.size and notice.removes(position)
  }
}

// One diversion ends here and the next starts, both are run, both borrow the same direction of the
// same line, and that direction skips the station.
pub spec fn is_skipped_at_split(position: Int, route: Route, in_force: [Notice]) -> Bool {
  any inward in in_force {
    inward.route == route
      and inward.last == position
      and inward.change is :via(detour)
      and not is_cut_off(inward, in_force)
      and is_skipped(route.stations[position], detour.host, in_force)
      and any outward in in_force {
        leaves_at(outward, route, position)
          and outward.change is :via(next)
          and next.host == detour.host
          and not is_cut_off(outward, in_force)
      }
  }
}

// Diversions that leave at the same station are either the same or contradictory, so one will do.
pub spec fn diverted_stops(position: Int, route: Route, in_force: [Notice]) -> List<Station> {
  diversion = in_force.first_where(notice => leaves_at(notice, route, position)) else return []
  borrowed_stops(diversion, in_force)
}

pub spec fn leaves_at(notice: Notice, route: Route, position: Int) -> Bool {
  notice.route == route and notice.change is :via(_) and notice.first == position
}

pub spec fn borrowed_stops(diversion: Notice, in_force: [Notice]) -> List<Station> {
  :via(detour) = diversion.change else return []
  if is_cut_off(diversion, in_force) or is_inside_skip(diversion, in_force) { return [] }
  detour.stations.filter(station => not is_skipped(station, detour.host, in_force))
}

// Some of the diversion is beyond the end of a shortened line.
pub spec fn is_cut_off(diversion: Notice, in_force: [Notice]) -> Bool {
  any notice in in_force {
    notice.route == diversion.route
      and notice.change is :only
      and not (notice.first <= diversion.first and diversion.last <= notice.last)
  }
}

// One skip for the same trains includes both ends of the diversion.
pub spec fn is_inside_skip(diversion: Notice, in_force: [Notice]) -> Bool {
  any notice in in_force {
    notice.route == diversion.route
      and notice.change is :skip
      and notice.first <= diversion.first <= notice.last
      and notice.first <= diversion.last <= notice.last
  }
}

pub spec fn is_skipped(station: Station, route: Route, in_force: [Notice]) -> Bool {
  any notice in in_force {
    notice.route == route
      and notice.change is :skip
      and any at in notice.first..=notice.last { notice.route.stations[at] == station }
  }
}

// A diversion that's being run takes the route's trains to the station, and they stop there.
pub spec fn brings_trains(
  diversion: Notice,
  station: Station,
  route: Route,
  in_force: [Notice],
) -> Bool {
  diversion.route == route
    and diversion.change is :via(detour)
    and detour.stations.has(station)
    and not is_cut_off(diversion, in_force)
    and not is_inside_skip(diversion, in_force)
    and not is_skipped(station, detour.host, in_force)
}

// All that bears on what one station is told about one route, at one moment. `ahead` and `back` are
// the confirmed stops of the line's two directions, and `position` is the station's place on the
// route, or none if the route's trains don't come this way.
pub spec data Scene { ahead: List<Station>?, back: List<Station>?, position: Int? }

pub spec fn scene(station: Station, route: Route, in_force: [Notice]) -> Scene {
  Scene {
    ahead: confirmed_stops(route, in_force),
    back: confirmed_stops(route.reversed(), in_force),
    position: route.stations.find(station) else junction(station, route, in_force),
  }
}

// A station on borrowed track has the position where the trains that come to it left their line.
pub spec fn junction(station: Station, route: Route, in_force: [Notice]) -> Int? {
  claim (result is none)
    == not any notice in in_force { may_bring_trains(notice, station, route, in_force) }
  claim if result is some(position) {
    (any notice in in_force {
      may_bring_trains(notice, station, route, in_force) and notice.first == position
    })
      and every notice in in_force {
        if may_bring_trains(notice, station, route, in_force) { position <= notice.first }
      }
  }

  in_force
    .filter(notice => may_bring_trains(notice, station, route, in_force))
    .map(notice => notice.first)
    .min()
}

// While the route's notices clash, no station on any of its diversions can be ruled out.
pub spec fn may_bring_trains(
  notice: Notice,
  station: Station,
  route: Route,
  in_force: [Notice],
) -> Bool {
  if not has_clash(route, in_force) { return brings_trains(notice, station, route, in_force) }
  notice.route == route and notice.change is :via(detour) and detour.stations.has(station)
}

// Every list in a run meets this, so a lemma that requires it leaves out no real input. A proof's
// lists can be any size, but `junction` calls `min`, which is ordinary code and has this limit.
// Without the `require`, a lemma that leads there is slow to prove, or can't be proved.
pub spec fn fits_in_a_run(notices: [Notice]) -> Bool { notices.size <= Size.max_items() }

pub spec fn in_force_at(moment: Moment, notices: [Notice]) -> List<Notice> {
  claim every notice: Notice {
    result.has(notice) == (notices.has(notice) and notice.window.has(moment))
  }

  notices.filter(notice => notice.window.has(moment))
}

// Whether the notice has any say in where the route's trains stop.
pub spec fn matters(notice: Notice, route: Route, in_force: [Notice]) -> Bool {
  notice.route == route
    or (notice.change is :skip and any diversion in in_force {
      diversion.route == route and diversion.change is :via(detour) and detour.host == notice.route
    })
}

// Neither list has a notice that matters and that the other lacks.
pub spec fn are_alike(route: Route, a: [Notice], b: [Notice]) -> Bool {
  (every notice in a {
    if matters(notice, route, a) { b.has(notice) }
  })
    and every notice in b {
      if matters(notice, route, b) { a.has(notice) }
    }
}

// The stops don't depend on the order of the notices, on repeats, or on notices for other trains.
pub proof fn nothing_else_matters(route: Route, a: [Notice], b: [Notice]) {
  require are_alike(route, a, b)

  claim confirmed_stops(route, a) == confirmed_stops(route, b)

  if not has_clash(route, a) { same_stops_before(route.stations.size, route, a, b) }
}

pub proof fn same_scene(station: Station, route: Route, a: [Notice], b: [Notice]) {
  require are_alike(route, a, b), are_alike(route.reversed(), a, b)

  claim scene(station, route, a) == scene(station, route, b)

  // The stops are the same in each direction, and the same diversions come to the station.
  nothing_else_matters(route, a, b)
  nothing_else_matters(route.reversed(), a, b)
  prove every notice in a {
    if may_bring_trains(notice, station, route, a) {
      b.has(notice) and may_bring_trains(notice, station, route, b)
    }
  }

  prove every notice in b {
    if may_bring_trains(notice, station, route, b) {
      a.has(notice) and may_bring_trains(notice, station, route, a)
    }
  }

  prove junction(station, route, a) == junction(station, route, b)
}

proof fn same_stops_before(end: Int, route: Route, a: [Notice], b: [Notice]) {
  require are_alike(route, a, b), not has_clash(route, a)

  claim stops_before(end, route, a) == stops_before(end, route, b)

  if end > 0 {
    same_stops_before(end - 1, route, a, b)
    same_diverted_stops(end - 1, route, a, b)
    same_splits(end - 1, route, a, b)
  }
}

proof fn same_splits(position: Int, route: Route, a: [Notice], b: [Notice]) {
  require are_alike(route, a, b)

  claim is_skipped_at_split(position, route, a) == is_skipped_at_split(position, route, b)
}

proof fn same_diverted_stops(position: Int, route: Route, a: [Notice], b: [Notice]) {
  require are_alike(route, a, b), not has_clash(route, a)

  claim diverted_stops(position, route, a) == diverted_stops(position, route, b)

  if b.first_where(notice => leaves_at(notice, route, position)) is some(diversion) {
    any_diversion_will_do(diversion, route, a)
    same_borrowed_stops(diversion, route, a, b)
  }
}

pub proof fn any_diversion_will_do(diversion: Notice, route: Route, in_force: [Notice]) {
  require in_force.has(diversion), leaves_at(diversion, route, diversion.first)
  require not has_clash(route, in_force)

  claim diverted_stops(diversion.first, route, in_force) == borrowed_stops(diversion, in_force)

  if in_force.first_where(notice => leaves_at(notice, route, diversion.first)) is some(other) {
    // They share the track after their junction, so if they differed they would contradict.
    prove other.last == diversion.last and other.change == diversion.change
  }
}

proof fn same_borrowed_stops(diversion: Notice, route: Route, a: [Notice], b: [Notice]) {
  require are_alike(route, a, b), diversion.route == route, a.has(diversion), b.has(diversion)

  claim borrowed_stops(diversion, a) == borrowed_stops(diversion, b)

  if diversion.change is :via(detour) {
    filter_same(
      detour.stations,
      station => not is_skipped(station, detour.host, a),
      station => not is_skipped(station, detour.host, b),
    )
  }
}

pub proof fn diverted_stops_are_made(position: Int, end: Int, route: Route, in_force: [Notice]) {
  require 0 <= position < end <= route.stations.size

  claim every station in diverted_stops(position, route, in_force) {
    stops_before(end, route, in_force).has(station)
  }

  if position < end - 1 { diverted_stops_are_made(position, end - 1, route, in_force) }
}

pub proof fn usual_without_notices(end: Int, route: Route, in_force: [Notice]) {
  require 0 <= end <= route.stations.size, every notice in in_force { notice.route != route }

  claim stops_before(end, route, in_force) == route.stations[..end]

  if end > 0 { usual_without_notices(end - 1, route, in_force) }
}

pub proof fn stops_under_one_notice(end: Int, notice: Notice) {
  require 0 <= end <= notice.route.stations.size

  spec usual = notice.route.stations
  spec first = min(notice.first, end)
  spec after_last = min(notice.last + 1, end)
  claim stops_before(end, notice.route, [notice]) == match notice.change {
    :skip => usual[..first] + usual[after_last..end]
    :only => usual[first..after_last]
    :via(_) if end <= notice.first => usual[..end]
    :via(detour) => usual[..first + 1] + detour.stations + usual[min(notice.last, end)..end]
  }

  if end > 0 { stops_under_one_notice(end - 1, notice) }
}
