// What riders at one station need to know about one route during one period.
import ./doubling_back {
  Plan, can_reach, carries, connects, find_plan, is_best, onward_from, stops_after, works,
}
import ./network { Route, Station }
import ./rules { Scene }
import ./service { Service }
import ./timeline { Period }
import ./transit { Step }

// What a rider is told first. The last three are dead ends.
pub type Answer =
  | double_back(Plan)
  | way(List<Step>)  // The best way, given where doubling back can't be.
  | roundabout       // No Plan works, but another journey on the line does, at a crossing.
  | impossible       // No journey on the line works.
  | unconfirmed      // It depends on the other direction, whose notices contradict each other.

// How to make a journey that the route's trains no longer make by themselves.
// `quicker` is the best way by any means, if doubling back works but takes longer.
pub data Advice { from: Station, to: Station, answer: Answer, quicker: List<Step>? = none }

// `missed` covers the route's later stations that can't be reached by just boarding here.
// `arrival` is for riders who are coming here, from the last stop before this station.
pub type Report =
  | stops(onward: List<Station>, missed: List<Advice>)
  | passes(arrival: Advice?, missed: List<Advice>)
  | unconfirmed

pub fn Report.advice(self) -> List<Advice> {
  match self {
    :stops(_, missed) | :passes(none, missed) => missed
    :passes(some(arrival), missed) => [arrival] + missed
    :unconfirmed => []
  }
}

pub spec fn gives(report: Report?, advice: Advice) -> Bool {
  match report {
    some(:stops(_, missed)) => missed.has(advice)
    some(:passes(arrival, missed)) => arrival == advice or missed.has(advice)
    else => false
  }
}

// Every train in a plan stops where the rider boards and leaves it, no other plan is better, and
// riders are only told that it's impossible if no journey on the line would get them there.
spec fn is_true_of_line(advice: Advice, ahead: [Station], other_direction: List<Station>?) -> Bool {
  back = other_direction else return advice.answer is :unconfirmed | :way(_)
  match advice.answer {
    :double_back(plan) => works(plan, ahead, back, advice.from, advice.to)
      and is_best(plan, ahead, back, advice.from, advice.to)
    :way(_) => every plan: Plan { not works(plan, ahead, back, advice.from, advice.to) }
    :roundabout | :impossible => (every plan: Plan {
      not works(plan, ahead, back, advice.from, advice.to)
    }) and (advice.answer is :roundabout) == connects(ahead, back, advice.from, advice.to)
    :unconfirmed => false
  }
}

// The report is true and leaves nothing out. If there's none, riders take the service to be as
// usual.
pub spec fn tells(report: Report?, station: Station, route: Route, scene: Scene) -> Bool {
  position = scene.position else return report is none
  ahead = scene.ahead else return report is some(:unconfirmed)
  match report {
    none => is_as_usual(station, route, ahead)
    some(:stops(onward, missed)) => ahead.has(station)
      and not is_as_usual(station, route, ahead)
      and onward == onward_from(ahead, station)
      and advises_departures(missed, station, position, route, ahead, scene.back)
    some(:passes(arrival, missed)) => not ahead.has(station)
      and not is_as_usual(station, route, ahead)
      and advises_arrival(arrival, station, position, route, ahead, scene.back)
      and advises_departures(missed, station, position, route, ahead, scene.back)
    some(:unconfirmed) => false
  }
}

spec fn is_as_usual(station: Station, route: Route, ahead: [Station]) -> Bool {
  ahead.has(station) == route.stations.has(station)
    and onward_from(ahead, station) == onward_from(route.stations, station)
}

// There's advice for just those later stations that a rider can't reach by boarding here.
spec fn advises_departures(
  missed: [Advice],
  station: Station,
  position: Int,
  route: Route,
  ahead: [Station],
  back: List<Station>?,
) -> Bool {
  (every at, to in route.stations {
    if at > position {
      carries(ahead, station, to) or missed.any(advice => advice.to == to)
    }
  })
    and every advice in missed {
      advice.from == station
        and is_true_of_line(advice, ahead, back)
        and not carries(ahead, station, advice.to)
        and any at, to in route.stations { at > position and advice.to == to }
    }
}

// There's advice for getting here from the last of the route's earlier stations where trains stop.
spec fn advises_arrival(
  arrival: Advice?,
  station: Station,
  position: Int,
  route: Route,
  ahead: [Station],
  back: List<Station>?,
) -> Bool {
  advice = arrival else return is_passed(0, position, route, ahead)
  advice.to == station
    and is_true_of_line(advice, ahead, back)
    and ahead.has(advice.from)
    and any at, from in route.stations {
      at < position and advice.from == from and is_passed(at + 1, position, route, ahead)
    }
}

// Trains stop at none of the route's stations from position `start` until position `end`.
spec fn is_passed(start: Int, end: Int, route: Route, ahead: [Station]) -> Bool {
  every at, station in route.stations {
    if start <= at < end { not ahead.has(station) }
  }
}

// Returns none if there's nothing to tell: trains stop here and go on as usual, or this isn't their
// station and they don't stop.
pub fn of(station: Station, route: Route, period: Period) -> Report? {
  claim tells(result, station, route, period.scene(station, route))

  position = try position_on_route(station, route, period)
  :stops_at(ahead) = period.ahead else return :unconfirmed

  is_own_station = route.stations.has(station)
  later = route.stations[position + 1..]
  onward = stops_after(ahead, station)
  missed = later.filter(to => not onward.has(to)).map(to => advise(ahead, period.back, station, to))

  if ahead.has(station) {
    if is_own_station and onward == later { return none }
    return :stops(onward, missed)
  }

  if not is_own_station { return none }
  previous_stop = route.stations[..position].last_where(earlier => ahead.has(earlier))
  :passes(previous_stop.map(from => advise(ahead, period.back, from, station)), missed)
}

// A station on a diversion has the position of the junction where trains left their own line.
fn position_on_route(station: Station, route: Route, period: Period) -> Int? {
  claim result == period.scene(station, route).position

  route.stations.find(station)
    else period.diversions
      .filter(diversion => diversion.stations.has(station))
      .map(diversion => diversion.junction)
      .min()
}

fn advise(ahead: [Station], other_direction: Service, from: Station, to: Station) -> Advice {
  claim result.from == from
    and result.to == to
    and is_true_of_line(result, ahead, other_direction.confirmed_stops())

  :stops_at(back) = other_direction else return Advice { from, to, answer: :unconfirmed }
  if find_plan(ahead, back, from, to) is some(plan) {
    return Advice { from, to, answer: :double_back(plan) }
  }

  if can_reach(ahead, back, from, to) { return Advice { from, to, answer: :roundabout } }
  Advice { from, to, answer: :impossible }
}
