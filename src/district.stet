// Divides the network into parts that no train or walk connects, and follows all of one part's
// trains through time. A notice elsewhere can't change a way, so it needn't cause another search.
import ./chart { Chart }
import ./network { Network, Route, Station }
import ./notice { Notice }
import ./rules { in_force_at }
import ./service
import ./timeline { is_steady, steady_windows }
import ./transit { Step, Transit }
import ./way_rules { World, end_of, sure_stops, total_minutes }
import ./window { Window, are_in_order }

// A time in which none of the district's notices starts or ends.
pub data Spell { window: Window, chart: Chart }

// The spells are in order. Outside them, all of the district's trains run as usual.
pub data District { stations: Set<Station>, spells: List<Spell> }

// Each spell has the district's trains as the notices give them at every one of its moments, and no
// notice for those trains is in force outside the spells.
pub spec fn District.follows(self, network: Network, notices: [Notice]) -> Bool {
  is_closed(@stations, network)
    and are_in_order(@spells.map(spell => spell.window))
    and (every spell in @spells { spell.is_true(@stations, network, notices) })
    and every notice in notices {
      every moment: Moment {
        if is_inside(notice.route, @stations) and notice.window.has(moment) {
          any spell in @spells { spell.window.has(moment) }
        }
      }
    }
}

pub spec fn Spell.is_true(
  self,
  stations: Set<Station>,
  network: Network,
  notices: [Notice],
) -> Bool {
  every moment: Moment {
    if @window.has(moment) {
      is_part(@chart.transit.world(), stations, network, in_force_at(moment, notices))
    }
  }
}

// These are just the trains and walks at those stations.
pub spec fn is_part(
  part: World,
  stations: Set<Station>,
  network: Network,
  in_force: [Notice],
) -> Bool {
  part.trains.size == network.routes.size
    and (every at, route in network.routes {
      if is_inside(route, stations) {
        part.trains[at] == sure_stops(route, in_force)
      } else {
        part.trains[at].size == 0
      }
    })
    and part.walks == network.walks.filter(walk => stations.has(walk.a))
}

// No line or walk leads away from these stations.
pub spec fn is_closed(stations: Set<Station>, network: Network) -> Bool {
  (every route in network.routes {
    if is_inside(route, stations) {
      every stop in route.stations { stations.has(stop) }
    }
  }) and every walk in network.walks { stations.has(walk.a) == stations.has(walk.b) }
}

pub spec fn all_fit(notices: [Notice], network: Network) -> Bool {
  every notice in notices { notice.fits(network) }
}

// Returns the districts that these stations are in.
pub fn all_around(stations: [Station], network: Network, notices: [Notice]) -> List<District> {
  claim if all_fit(notices, network) {
    every found in result { found.follows(network, notices) }
  }

  var districts = List<District>()
  for station in stations {
    if not districts.any(found => found.stations.has(station)) {
      districts.push(around(station, network, notices))
    }
  }

  districts
}

pub fn find(station: Station, districts: [District]) -> read District {
  districts.first_where(found => found.stations.has(station))
    else panic("each station has a district")
}

pub fn around(station: Station, network: Network, notices: [Notice]) -> District {
  claim if all_fit(notices, network) { result.follows(network, notices) }

  stations = connected_to(station, network)
  relevant = notices.filter(notice => is_inside(notice.route, stations))
  spells = steady_windows(relevant).map(window => spell_of(window, stations, network, relevant))
  prove every spell in spells {
    if all_fit(notices, network) { spell.is_true(stations, network, notices) }
  } by {
    lasts_all_spell(spell, stations, network, relevant, notices)
  }

  District { stations, spells }
}

fn spell_of(window: Window, stations: Set<Station>, network: Network, notices: [Notice]) -> Spell {
  claim result.window == window
  claim is_part(result.chart.transit.world(), stations, network, in_force_at(window.start, notices))

  in_force = notices.filter(notice => notice.window.has(window.start))
  Spell { window, chart: Chart.new(transit_of(stations, network, in_force)) }
}

// What the district's notices give at a spell's start is what all of them give throughout it.
proof fn lasts_all_spell(
  spell: Spell,
  stations: Set<Station>,
  network: Network,
  relevant: [Notice],
  notices: [Notice],
) {
  require rules.fits_in_a_run(relevant), rules.fits_in_a_run(notices)
  require is_closed(stations, network), all_fit(notices, network), is_steady(spell.window, relevant)
  require every notice: Notice {
    relevant.has(notice) == (notices.has(notice) and is_inside(notice.route, stations))
  }

  require is_part(
    spell.chart.transit.world(),
    stations,
    network,
    in_force_at(spell.window.start, relevant),
  )

  claim spell.is_true(stations, network, notices)

  spec at_start = in_force_at(spell.window.start, relevant)
  prove every moment: Moment {
    every route in network.routes {
      if spell.window.has(moment) and is_inside(route, stations) {
        sure_stops(route, at_start) == sure_stops(route, in_force_at(moment, notices))
      }
    }
  } by {
    hosts_are_alongside(stations, network, notices)
    rules.nothing_else_matters(route, at_start, in_force_at(moment, notices))
  }
}

pub fn is_inside(route: Route, stations: Set<Station>) -> Bool {
  route.stations.any(station => stations.has(station))
}

// A diversion connects nothing more, since its junctions are on both lines.
fn connected_to(station: Station, network: Network) -> Set<Station> {
  claim result.has(station) and is_closed(result, network)

  var found = Set.of([station])
  loop {
    if network.routes.first_where(
      route => is_inside(route, found) and not route.stations.all(stop => found.has(stop))
    ) is some(route) {
      found.extend(route.stations)
    } else if network.walks.first_where(walk => found.has(walk.a) != found.has(walk.b))
        is some(walk) {
      found.extend([walk.a, walk.b])
    } else {
      return found
    }
  }
}

fn transit_of(stations: Set<Station>, network: Network, in_force: [Notice]) -> Transit {
  claim is_part(result.world(), stations, network, in_force)

  Transit {
    trains: network.routes.map(route => {
      if is_inside(route, stations) and service.of(route, in_force) is :stops_at(stops) {
        stops
      } else {
        []
      }
    }),
    walks: network.walks.filter(walk => stations.has(walk.a)),
  }
}

// From one of a district's stations, steps go the same with or without the rest of the network.
pub proof fn the_rest_makes_no_difference(
  steps: [Step],
  from: Station,
  part: World,
  stations: Set<Station>,
  network: Network,
  in_force: [Notice],
) {
  require stations.has(from), is_closed(stations, network), all_fit(in_force, network)
  require is_part(part, stations, network, in_force)

  spec whole = way_rules.world(network, in_force)
  claim total_minutes(steps, from, part) == total_minutes(steps, from, whole)
  claim if total_minutes(steps, from, whole) is not none { stations.has(end_of(steps, from)) }

  if steps.last() is some(last) {
    the_rest_makes_no_difference(steps[..steps.size - 1], from, part, stations, network, in_force)
    if last.by is :train(at) and network.routes.get(at) is some(route) {
      stays_on_its_side(route.stations.size, route, stations, network, in_force)
    }
  }
}

// Even diverted trains never cross the edge of a district.
proof fn stays_on_its_side(
  end: Int,
  route: Route,
  stations: Set<Station>,
  network: Network,
  in_force: [Notice],
) {
  require network.routes.has(route), is_closed(stations, network), all_fit(in_force, network)

  claim every stop in rules.stops_before(end, route, in_force) {
    stations.has(stop) == is_inside(route, stations)
  }

  hosts_are_alongside(stations, network, in_force)
  if end > 0 {
    stays_on_its_side(end - 1, route, stations, network, in_force)
  }
}

pub proof fn hosts_are_alongside(stations: Set<Station>, network: Network, notices: [Notice]) {
  require is_closed(stations, network), all_fit(notices, network)

  claim every notice in notices {
    if notice.change is :via(detour) {
      is_inside(detour.host, stations) == is_inside(notice.route, stations)
        and every station in detour.stations {
          stations.has(station) == is_inside(notice.route, stations)
        }
    }
  }
}
