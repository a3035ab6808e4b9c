// What riders at one station need to know about one route during one period.
import ./doubling_back { Plan, find_plan, stops_after }
import ./network { Route, Station }
import ./service { Service }
import ./timeline { Period }

pub type Way =
  | double_back(Plan)
  | impossible
  | unconfirmed  // It depends on the other direction, whose notices contradict each other.

// How to make a journey that the route's trains no longer make by themselves.
pub data Advice { from: Station, to: Station, way: Way }

// `missed` covers the route's later stations that can't be reached by just boarding here.
// `arrival` is for riders who are coming here, from the last stop before this station.
pub type Report =
  | stops(onward: List<Station>, missed: List<Advice>)
  | passes(arrival: Advice?, missed: List<Advice>)
  | unconfirmed

pub fn Report.advice(self) -> List<Advice> {
  match self {
    :stops(_, missed) | :passes(none, missed) => missed
    :passes(some(arrival), missed) => [arrival] + missed
    :unconfirmed => []
  }
}

// Returns none if there's nothing to tell: trains stop here and go on as usual, or this isn't their
// station and they don't stop.
pub fn of(station: Station, route: Route, period: Period) -> Report? {
  position = try position_of(station, route, period)
  :stops_at(ahead) = period.ahead else return :unconfirmed

  is_own_station = route.stations.has(station)
  later = route.stations[position + 1..]
  onward = stops_after(ahead, station)
  missed = later.filter(to => not onward.has(to)).map(to => advise(ahead, period.back, station, to))

  if ahead.has(station) {
    if is_own_station and onward == later { return none }
    return :stops(onward, missed)
  }

  if not is_own_station { return none }
  previous_stop = route.stations[..position].last_where(earlier => ahead.has(earlier))
  :passes(previous_stop.map(from => advise(ahead, period.back, from, station)), missed)
}

// A station on a diversion has the position of the junction where trains left their own line.
fn position_of(station: Station, route: Route, period: Period) -> Int? {
  route.stations.find(station)
    else period.diversions
      .filter(notice => notice.diverts_through(station))
      .map(notice => notice.first)
      .min()
}

fn advise(ahead: [Station], other_direction: Service, from: Station, to: Station) -> Advice {
  :stops_at(back) = other_direction else return Advice { from, to, way: :unconfirmed }
  plan = find_plan(ahead, back, from, to) else return Advice { from, to, way: :impossible }
  Advice { from, to, way: :double_back(plan) }
}
