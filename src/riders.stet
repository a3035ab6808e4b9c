// What must never happen to a rider, in terms of the notices alone. These hold for any report that
// `tells` and `other_ways.shows_best_way` allow, which every poster's are, so they would catch a
// mistake in those, or in rules.stet or way_rules.stet.
import ./district
import ./doubling_back { carries }
import ./network { Network, Route, Station }
import ./notice { Notice }
import ./other_ways
import ./poster_proofs
import ./ranges { Context }
import ./report { Advice, Report, gives, tells }
import ./rules
import ./transit { Step }
import ./way_rules { end_of }

// The route's notices agree, and either leave its trains' stop here or divert them to stop here.
spec fn is_open(station: Station, route: Route, in_force: [Notice]) -> Bool {
  not rules.has_clash(route, in_force)
    and ((any at, own in route.stations { own == station and rules.is_kept(at, route, in_force) })
      or any notice in in_force { rules.brings_trains(notice, station, route, in_force) })
}

spec fn can_ride(from: Station, to: Station, route: Route, in_force: [Notice]) -> Bool {
  is_open(from, route, in_force) and is_open(to, route, in_force)
}

spec fn can_follow(advice: Advice, ahead: Route, back: Route, in_force: [Notice]) -> Bool {
  :double_back(plan) = advice.answer else return true
  (from, to) = (advice.from, advice.to)
  match plan {
    :take_back => can_ride(from, to, back, in_force)
    :ride_past(turn) => can_ride(from, turn, ahead, in_force) and can_ride(turn, to, back, in_force)
    :go_back(turn) => can_ride(from, turn, back, in_force) and can_ride(turn, to, ahead, in_force)
    :go_back_and_past(first, second) => can_ride(from, first, back, in_force)
      and can_ride(first, second, ahead, in_force)
      and can_ride(second, to, back, in_force)
  }
}

pub proof fn nobody_boards_or_leaves_where_trains_pass(
  report: Report?,
  station: Station,
  route: Route,
  in_force: [Notice],
) {
  require tells(report, station, route, rules.scene(station, route, in_force))

  // With no report, the poster says that trains stop here and go on as usual.
  claim if report is none and route.stations.find(station) is some(position) {
    every stop in route.stations[position..] { is_open(stop, route, in_force) }
  }

  claim if report is some(:stops(onward, _)) {
    is_open(station, route, in_force) and every stop in onward { is_open(stop, route, in_force) }
  }

  claim every advice: Advice {
    if gives(report, advice) { can_follow(advice, route, route.reversed(), in_force) }
  }

  only_open_stops(route.stations.size, route, in_force)
  only_open_stops(route.stations.size, route.reversed(), in_force)
}

// From one end of a skip to the other, trains stop nowhere, whatever track they're on. So a skip of
// the whole line suspends it.
pub proof fn nobody_waits_inside_a_skip(skip: Notice, station: Station, in_force: [Notice]) {
  spec route = skip.route

  require in_force.has(skip), skip.change is :skip, is_open(station, route, in_force)

  claim (any at, own in route.stations { own == station and not (skip.first <= at <= skip.last) })
    or any diversion in in_force {
      diversion.route == route
        and diversion.diverts_through(station)
        and (diversion.first < skip.first or diversion.last > skip.last)
    }

  claim skip.first > 0 or skip.last < route.stations.size - 1
}

// A train that comes into a station on borrowed track, and leaves on it, can't stop there if that
// track's own trains are skipping it.
pub proof fn nobody_waits_on_borrowed_track_that_is_skipped(
  inward: Notice,
  outward: Notice,
  skip: Notice,
  in_force: [Notice],
) {
  spec route = inward.route
  spec station = route.stations[inward.last]

  require in_force.has(inward), in_force.has(outward), in_force.has(skip)
  require outward.route == route, outward.first == inward.last
  require runs_on(skip.route, inward, in_force), runs_on(skip.route, outward, in_force)
  require skip.change is :skip,
    any at in skip.first..=skip.last { skip.route.stations[at] == station }

  claim not is_open(station, route, in_force)
}

spec fn runs_on(host: Route, diversion: Notice, in_force: [Notice]) -> Bool {
  diversion.change is :via(detour)
    and detour.host == host
    and not rules.is_cut_off(diversion, in_force)
}

// The step's train is confirmed, and stops at both ends even if it's boarded at its last call. Or
// the step is one of the network's walks.
spec fn can_take(step: Step, from: Station, network: Network, in_force: [Notice]) -> Bool {
  match step.by {
    :train(at) => network.routes.get(at) is some(route)
      and can_ride(from, step.to, route, in_force)
      and every call, stop in rules.stops(route, in_force) {
        if stop == from { rules.stops(route, in_force)[call + 1..].has(step.to) }
      }
    :foot(minutes) => any walk in network.walks {
      walk.minutes == minutes and walk.joins(from, step.to)
    }
  }
}

spec fn can_take_all(steps: [Step], from: Station, network: Network, in_force: [Notice]) -> Bool {
  every at, step in steps {
    can_take(step, if at == 0 { from } else { steps[at - 1].to }, network, in_force)
  }
}

pub proof fn nobody_is_stranded_on_a_way(
  advice: Advice,
  steps: [Step],
  ahead: [Station],
  back: [Station],
  network: Network,
  in_force: [Notice],
) {
  require other_ways.shows_best_way(advice, ahead, back, way_rules.world(network, in_force))
  require (advice.answer is :way(shown) and shown == steps)
    or (advice.quicker is some(added) and added == steps)

  claim steps.last() is some(last) and last.to == advice.to
  claim can_take_all(steps, advice.from, network, in_force)

  timed_steps_can_be_taken(steps, advice.from, network, in_force)
}

// A rider who follows a range's way to a station that wasn't on its list still gets there.
pub proof fn nobody_is_stranded_by_a_range(
  station: Station,
  way: [Step],
  context: Context,
  moment: Moment,
  network: Network,
  notices: [Notice],
) {
  spec in_force = rules.in_force_at(moment, notices)
  spec from = context.station
  spec around = context.around

  require rules.fits_in_a_run(notices)
  require ranges.is_served(station, way, context), context.entry.window.has(moment)
  require district.all_fit(notices, network),
    around.stations.has(from),
    around.follows(network, notices)
  require tells(
    context.entry.report,
    from,
    context.route,
    rules.scene(from, context.route, in_force),
  )

  spec steps = ranges.ending_at(station, way)
  claim end_of(steps, from) == station and can_take_all(steps, from, network, in_force)

  poster_proofs.reports_come_from_notices(
    context.entry.report, from, context.route, around.stations, network, in_force,
  )
  if around.spells.first_where(spell => spell.window.has(moment)) is some(spell) {
    district.the_rest_makes_no_difference(
      steps,
      from,
      spell.chart.transit.world(),
      around.stations,
      network,
      in_force,
    )
  }

  timed_steps_can_be_taken(steps, from, network, in_force)
}

proof fn timed_steps_can_be_taken(
  steps: [Step],
  from: Station,
  network: Network,
  in_force: [Notice],
) {
  require way_rules.total_minutes(steps, from, way_rules.world(network, in_force)) is not none

  claim can_take_all(steps, from, network, in_force)

  if steps.last() is some(last) {
    timed_steps_can_be_taken(steps[..steps.size - 1], from, network, in_force)
    if last.by is :train(at) and network.routes.get(at) is some(route) {
      only_open_stops(route.stations.size, route, in_force)
    }

    prove can_take(last, end_of(steps[..steps.size - 1], from), network, in_force)
  }
}

proof fn only_open_stops(end: Int, route: Route, in_force: [Notice]) {
  claim if not rules.has_clash(route, in_force) {
    every stop in rules.stops_before(end, route, in_force) { is_open(stop, route, in_force) }
  }

  if end > 0 { only_open_stops(end - 1, route, in_force) }
}

// Advice is only for journeys that the route's trains miss one end of. So nobody is sent round when
// they could stay on board, and no Plan is needed that both starts and ends on those trains.
pub proof fn nobody_doubles_back_needlessly(
  report: Report?,
  advice: Advice,
  station: Station,
  route: Route,
  in_force: [Notice],
) {
  require tells(report, station, route, rules.scene(station, route, in_force)),
    gives(report, advice)

  spec stops = rules.stops(route, in_force)
  claim not (stops.has(advice.from) and stops.has(advice.to))

  if rules.scene(station, route, in_force).position is some(position) {
    later_stops_come_after(station, position, route.stations.size, route, in_force)
    if not route.stations.has(station) {
      if in_force.first_where(
        notice => rules.brings_trains(notice, station, route, in_force) and notice.first == position
      ) is some(diversion) {
        rules.any_diversion_will_do(diversion, route, in_force)
      }
    } else {
      own_stops(route.stations.size, route, in_force)
    }
  }
}

proof fn later_stops_come_after(
  station: Station,
  position: Int,
  end: Int,
  route: Route,
  in_force: [Notice],
) {
  require 0 <= position < end <= route.stations.size

  spec stops = rules.stops_before(end, route, in_force)
  claim if rules.diverted_stops(position, route, in_force).has(station)
      or (route.stations[position] == station and rules.is_kept(position, route, in_force)) {
    stops.has(station) and every at in position + 1..route.stations.size {
      if stops.has(route.stations[at]) { carries(stops, station, route.stations[at]) }
    }
  }

  own_stops(end, route, in_force)
  if position < end - 1 {
    later_stops_come_after(station, position, end - 1, route, in_force)
  }
}

proof fn own_stops(end: Int, route: Route, in_force: [Notice]) {
  require 0 <= end <= route.stations.size

  claim every at, station in route.stations {
    rules.stops_before(end, route, in_force).has(station)
      == (at < end and rules.is_kept(at, route, in_force))
  }

  if end > 0 { own_stops(end - 1, route, in_force) }
}
