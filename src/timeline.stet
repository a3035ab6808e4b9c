// Divides time into periods in which a line's service doesn't change.
import ./network { Route, Station }
import ./notice { Notice }
import ./rules { Scene }
import ./service { Service }
import ./window { Window }

// A diversion leaves its line at the position `junction`, and may stop at these stations.
pub data Diversion { junction: Size, stations: List<Station> }

// `ahead` is the route's own service, and `back` is that of its line's other direction.
pub data Period { window: Window, ahead: Service, back: Service, diversions: List<Diversion> }

pub spec fn Period.scene(self, station: Station, route: Route) -> Scene {
  junctions = @diversions.filter(found => found.stations.has(station)).map(found => found.junction)
  Scene {
    ahead: @ahead.confirmed_stops(),
    back: @back.confirmed_stops(),
    position: route.stations.find(station) else junctions.min(),
  }
}

// The periods are in order. Outside them, the line runs as usual in both directions.
pub data Timeline { route: Route, periods: List<Period> }

pub fn of(route: Route, notices: [Notice]) -> Timeline {
  relevant = bearing_on(route.line, notices)
  Timeline {
    route,
    periods: steady_windows(relevant).map(window => period(route, relevant, window)),
  }
}

fn period(route: Route, notices: [Notice], window: Window) -> Period {
  in_force = notices.filter(notice => notice.window.has(window.start))
  ahead = service.of(route, in_force)
  Period {
    window,
    ahead,
    back: service.of(route.reversed(), in_force),
    diversions: in_force.filter_map(notice => diversion(notice, route, ahead, in_force)),
  }
}

// While the service is unconfirmed, no station on the borrowed track can be ruled out.
fn diversion(notice: Notice, route: Route, ahead: Service, in_force: [Notice]) -> Diversion? {
  :via(detour) = notice.change else return none
  if notice.route != route { return none }
  if ahead is :unconfirmed {
    return Diversion { junction: notice.first, stations: detour.stations }
  }

  Diversion { junction: notice.first, stations: service.borrowed_stops(notice, in_force) }
}

// Returns the line's own notices, and the skips on track that it borrows.
fn bearing_on(line: Str, notices: [Notice]) -> List<Notice> {
  hosts = notices.filter_map(notice => {
    if notice.route.line == line and notice.change is :via(detour) {
      detour.host.line
    } else {
      none
    }
  })

  notices.filter(
    notice => notice.route.line == line or (notice.change is :skip and hosts.has(notice.route.line))
  )
}

// Cuts time wherever a notice starts or ends.
fn steady_windows(notices: [Notice]) -> List<Window> {
  // A notice is in force for the whole of a window, or for none of it.
  claim every window in result {
    every notice in notices {
      every moment: Moment {
        if window.has(moment) { notice.window.has(moment) == notice.window.has(window.start) }
      }
    }
  }

  // None of a notice's time is left out.
  claim every notice in notices {
    every moment: Moment {
      if notice.window.has(moment) { result.any(window => window.has(moment)) }
    }
  }

  edges =
    (notices.map(notice => notice.window.start) + notices.map(notice => notice.window.end)).sorted()
  var windows = List<Window>()

  for index in 1..edges.size {
    invariant every moment: Moment {
      if edges.size > 0 and edges[0] <= moment < edges[index - 1] {
        windows.any(window => window.has(moment))
      }
    }

    (start, end) = (edges[index - 1], edges[index])
    if start < end { windows.push(Window { start, end }) }
  }

  windows
}
