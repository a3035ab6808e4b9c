// Reads the authority's shorthand, in place of the reader in python/shorthand.py.
//
//     Red/N MKT-UNI 20270109T0600-20270110T2200 SKIP
import ./network { Heading, Network, Route, Station }
import ./notice { Change, Detour, Notice }
import ./records { Record }
import ./window { Window, parse_moment }

// The host's trains go from one junction to the other, by way of just the detour's stations.
spec fn joins(detour: Detour, from: Station, to: Station) -> Bool {
  track = detour.host.stations
  any j in 0..track.size {
    any i in 0..j {
      track[i] == from and track[j] == to and detour.stations == track[i + 1..j]
    }
  }
}

pub fn read_notice(source: Record, network: Network) -> Notice {
  claim if succeeds { result.source == source and network.routes.has(result.route) }
  claim if succeeds { result.fits(network) }
  claim if succeeds and result.change is :via(detour) {
    network.routes.has(detour.host)
      and joins(detour, result.route.stations[result.first], result.route.stations[result.last])
  }

  [route_code, stretch_code, window_code, change_code] = source.text.words().list()
    else fail source.refused("expected a route, a stretch, a window and a change")

  route = read_route(source, route_code, network)
  (first_code, last_code) = stretch_code.cut('-')
  first = position_on(source, route, first_code)
  last = position_on(source, route, last_code else first_code)
  if last < first {
    fail source.refused("{stretch_code} runs against the direction of travel")
  }

  window = read_window(source, window_code)
  change: Change = match change_code.cut('/') {
    ("SKIP", none) => :skip
    ("ONLY", none) => :only
    ("VIA", some(host)) => :via(read_detour(source, route, first, last, host, network))
    else => fail source.refused("{change_code} isn't SKIP, ONLY or VIA/LINE")
  }

  if first == last and change is not :skip {
    fail source.refused("{change_code} needs a stretch of two stations or more")
  }

  if change is :only and last - first + 1 == route.stations.size {
    fail source.refused("{stretch_code} is the whole line, so nothing is shortened")
  }

  Notice { source, route, first, last, window, change }
}

fn read_route(source: Record, code: Str, network: Network) -> Route {
  (line, some(letter)) = code.cut('/') else fail source.refused("{code} isn't LINE/DIRECTION")
  routes = routes_of(source, line, network)
  routes.first_where(route => route.heading.letter == letter)
    else fail source.refused("{line} has no direction {letter}")
}

fn read_window(source: Record, code: Str) -> Window {
  (start_code, some(end_code)) = code.cut('-') else fail source.refused("{code} isn't START-END")
  start = read_moment(source, start_code)
  end = read_moment(source, end_code)
  if end <= start { fail source.refused("the window must end after it starts") }
  Window { start, end }
}

fn read_moment(source: Record, code: Str) -> Moment {
  parse_moment(code) else fail source.refused("{code} isn't a time such as 20270109T0600")
}

// The order of the two junctions decides which of the host line's directions is borrowed.
fn read_detour(
  source: Record,
  route: Route,
  first: Size,
  last: Size,
  host_line: Str,
  network: Network,
) -> Detour {
  if host_line == route.line { fail source.refused("a line can't be diverted along itself") }

  for host in routes_of(source, host_line, network) {
    leaves = position_on(source, host, route.stations[first])
    rejoins = position_on(source, host, route.stations[last])
    if leaves >= rejoins { continue }

    stations = host.stations[leaves + 1..rejoins]
    if stations.first_where(station => route.stations.has(station)) is some(station) {
      fail source.refused("the diversion meets {route.line} at {station}, so split it there")
    }

    return Detour { host, stations }
  }

  fail source.refused("a diversion must rejoin its line at another station")
}

fn routes_of(source: Record, line: Str, network: Network) -> List<Route> {
  routes = network.routes_of(line)
  if routes.is_empty() { fail source.refused("there's no line {line}") }
  routes
}

fn position_on(source: Record, route: Route, code: Str) -> Size {
  route.stations.find_where(station => station == code)
    else fail source.refused("{code} isn't on {route.line}")
}
