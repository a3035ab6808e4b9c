// Divides time into periods in which a line's service doesn't change. The top of poster.stet says
// how those relate to spells and entries.
import ./network { Route, Station }
import ./notice { Notice }
import ./rules { Scene, in_force_at }
import ./service { Service }
import ./window { Window, are_in_order }

// A diversion leaves its line at the position `junction`, and may stop at these stations.
pub data Diversion { junction: Size, stations: List<Station> }

// `ahead` is the route's own service, and `back` is that of its line's other direction.
pub data Period { window: Window, ahead: Service, back: Service, diversions: List<Diversion> }

pub spec fn Period.scene(self, station: Station, route: Route) -> Scene {
  Scene {
    ahead: @ahead.confirmed_stops(),
    back: @back.confirmed_stops(),
    position: route.stations.find(station) else first_junction(@diversions, station),
  }
}

pub spec fn first_junction(diversions: [Diversion], station: Station) -> Int? {
  claim (result is none) == not any found in diversions { found.stations.has(station) }
  claim if result is some(position) {
    (any found in diversions { found.stations.has(station) and found.junction == position })
      and every found in diversions {
        if found.stations.has(station) { position <= found.junction }
      }
  }

  diversions.filter(found => found.stations.has(station)).map(found => found.junction).min()
}

// The periods are in order. Outside them, the line runs as usual in both directions.
pub data Timeline { route: Route, periods: List<Period> }

pub spec fn Timeline.windows(self) -> [Window] { @periods.map(period => period.window) }

// Each period shows the service that the notices give at every one of its moments, and no notice
// for the line is in force outside the periods.
pub spec fn Timeline.follows(self, notices: [Notice]) -> Bool {
  (every period in @periods { period.is_true(@route, notices) }) and every notice in notices {
    every moment: Moment {
      if notice.route.line == @route.line and notice.window.has(moment) {
        any period in @periods { period.window.has(moment) }
      }
    }
  }
}

pub spec fn Period.is_true(self, route: Route, notices: [Notice]) -> Bool {
  every moment: Moment {
    every station: Station {
      if @window.has(moment) {
        @scene(station, route) == rules.scene(station, route, in_force_at(moment, notices))
      }
    }
  }
}

pub fn of(route: Route, notices: [Notice]) -> Timeline {
  claim result.route == route and are_in_order(result.windows()) and result.follows(notices)

  relevant = bearing_on(route.line, notices)
  periods = steady_windows(relevant).map(window => period(route, relevant, window))
  prove every found in periods { found.is_true(route, notices) } by {
    lasts_all_period(found, route, relevant, notices)
  }

  Timeline { route, periods }
}

// What the relevant notices give at a period's start is what all of them give throughout it.
proof fn lasts_all_period(found: Period, route: Route, relevant: [Notice], notices: [Notice]) {
  require rules.fits_in_a_run(relevant), rules.fits_in_a_run(notices)
  require is_enough(relevant, route.line, notices), is_steady(found.window, relevant)
  require every station: Station {
    found.scene(station, route)
      == rules.scene(station, route, in_force_at(found.window.start, relevant))
  }

  claim found.is_true(route, notices)

  spec at_start = in_force_at(found.window.start, relevant)
  prove every moment: Moment {
    every station: Station {
      if found.window.has(moment) {
        rules.scene(station, route, at_start)
          == rules.scene(station, route, in_force_at(moment, notices))
      }
    }
  } by {
    prove rules.are_alike(route, at_start, in_force_at(moment, notices))
    prove rules.are_alike(route.reversed(), at_start, in_force_at(moment, notices))
    rules.same_scene(station, route, at_start, in_force_at(moment, notices))
  }
}

fn period(route: Route, notices: [Notice], window: Window) -> Period {
  claim result.window == window
  claim every station: Station {
    result.scene(station, route) == rules.scene(station, route, in_force_at(window.start, notices))
  }

  in_force = notices.filter(notice => notice.window.has(window.start))
  ahead = service.of(route, in_force)
  Period {
    window,
    ahead,
    back: service.of(route.reversed(), in_force),
    diversions: diversions_of(route, ahead, in_force),
  }
}

fn diversions_of(route: Route, ahead: Service, in_force: [Notice]) -> List<Diversion> {
  proved require (ahead is :unconfirmed) == rules.has_clash(route, in_force)
  claim every station: Station {
    first_junction(result, station) == rules.junction(station, route, in_force)
  }

  in_force.filter_map(notice => diversion(notice, route, ahead, in_force))
}

// While the service is unconfirmed, no station on the borrowed track can be ruled out.
fn diversion(notice: Notice, route: Route, ahead: Service, in_force: [Notice]) -> Diversion? {
  claim if result is some(found) { found.junction == notice.first }
  claim if (ahead is :unconfirmed) == rules.has_clash(route, in_force) {
    every station: Station {
      (result is some(found) and found.stations.has(station))
        == rules.may_bring_trains(notice, station, route, in_force)
    }
  }

  :via(detour) = notice.change else return none
  if notice.route != route { return none }
  if ahead is :unconfirmed {
    return Diversion { junction: notice.first, stations: detour.stations }
  }

  Diversion { junction: notice.first, stations: service.borrowed_stops(notice, in_force) }
}

// These are some of the notices, and include all that matter to either direction of the line.
spec fn is_enough(relevant: [Notice], line: Str, notices: [Notice]) -> Bool {
  (every notice in relevant { notices.has(notice) }) and every notice in notices {
    every route: Route {
      if route.line == line and rules.matters(notice, route, notices) { relevant.has(notice) }
    }
  }
}

// Returns the line's own notices, and the skips on track that it borrows.
fn bearing_on(line: Str, notices: [Notice]) -> List<Notice> {
  claim is_enough(result, line, notices)

  hosts = notices.filter_map(notice => {
    if notice.route.line == line and notice.change is :via(detour) {
      detour.host.line
    } else {
      none
    }
  })

  notices.filter(
    notice => notice.route.line == line or (notice.change is :skip and hosts.has(notice.route.line))
  )
}

// Each notice is in force for the whole of the window, or for none of it.
pub spec fn is_steady(window: Window, notices: [Notice]) -> Bool {
  every notice in notices {
    every moment: Moment {
      if window.has(moment) { notice.window.has(moment) == notice.window.has(window.start) }
    }
  }
}

// Cuts time wherever a notice starts or ends.
pub fn steady_windows(notices: [Notice]) -> List<Window> {
  claim every window in result { is_steady(window, notices) }
  claim are_in_order(result)

  // None of a notice's time is left out.
  claim every notice in notices {
    every moment: Moment {
      if notice.window.has(moment) { result.any(window => window.has(moment)) }
    }
  }

  edges =
    (notices.map(notice => notice.window.start) + notices.map(notice => notice.window.end)).sorted()
  var windows = List<Window>()

  for index in 1..edges.size {
    invariant every moment: Moment {
      if edges.size > 0 and edges[0] <= moment < edges[index - 1] {
        windows.any(window => window.has(moment))
      }
    }

    (start, end) = (edges[index - 1], edges[index])
    if start < end { windows.push(Window { start, end }) }
  }

  windows
}
