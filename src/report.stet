// What riders at one station need to know about one route during one period.
import ./doubling_back { Plan, carries, find_plan, is_best, stops_after, works }
import ./network { Route, Station }
import ./service { Service }
import ./timeline { Period }

pub type Way =
  | double_back(Plan)
  | impossible
  | unconfirmed  // It depends on the other direction, whose notices contradict each other.

// How to make a journey that the route's trains no longer make by themselves.
pub data Advice { from: Station, to: Station, way: Way }

// `missed` covers the route's later stations that can't be reached by just boarding here.
// `arrival` is for riders who are coming here, from the last stop before this station.
pub type Report =
  | stops(onward: List<Station>, missed: List<Advice>)
  | passes(arrival: Advice?, missed: List<Advice>)
  | unconfirmed

pub fn Report.advice(self) -> List<Advice> {
  match self {
    :stops(_, missed) | :passes(none, missed) => missed
    :passes(some(arrival), missed) => [arrival] + missed
    :unconfirmed => []
  }
}

// Every train in a plan stops where the rider boards and leaves it, no other plan is better, and
// riders are only told that it's impossible if no plan works.
spec fn is_right(advice: Advice, ahead: [Station], other_direction: Service) -> Bool {
  :stops_at(back) = other_direction else return advice.way is :unconfirmed
  match advice.way {
    :double_back(plan) => works(plan, ahead, back, advice.from, advice.to)
      and is_best(plan, ahead, back, advice.from, advice.to)
    :impossible => every plan: Plan { not works(plan, ahead, back, advice.from, advice.to) }
    :unconfirmed => false
  }
}

spec fn is_true(report: Report, station: Station, period: Period) -> Bool {
  :stops_at(ahead) = period.ahead else return report is :unconfirmed
  match report {
    :stops(onward, missed) => ahead.has(station)
      and (every to in onward { carries(ahead, station, to) })
      and every advice in missed {
        advice.from == station and is_right(advice, ahead, period.back)
      }
    :passes(arrival, missed) => not ahead.has(station)
      and (if arrival is some(advice) {
        advice.to == station and is_right(advice, ahead, period.back)
      })
      and every advice in missed {
        advice.from == station and is_right(advice, ahead, period.back)
      }
    :unconfirmed => false
  }
}

// A rider who's going to `to` learns what to do, or can do as usual if there's no report.
spec fn covers(report: Report?, station: Station, to: Station, period: Period) -> Bool {
  match report {
    none => period.ahead is :stops_at(ahead) and carries(ahead, station, to)
    some(:stops(onward, missed)) => onward.has(to) or missed.any(advice => advice.to == to)
    some(:passes(_, missed)) => missed.any(advice => advice.to == to)
    some(:unconfirmed) => true
  }
}

// Returns none if there's nothing to tell: trains stop here and go on as usual, or this isn't their
// station and they don't stop.
pub fn of(station: Station, route: Route, period: Period) -> Report? {
  claim if result is some(report) { is_true(report, station, period) }
  claim if result is none and route.stations.has(station) {
    period.ahead is :stops_at(ahead) and ahead.has(station)
  }

  claim every to: Station {
    if carries(route.stations, station, to) { covers(result, station, to, period) }
  }

  position = try position_of(station, route, period)
  :stops_at(ahead) = period.ahead else return :unconfirmed

  is_own_station = route.stations.has(station)
  later = route.stations[position + 1..]
  onward = stops_after(ahead, station)
  missed = later.filter(to => not onward.has(to)).map(to => advise(ahead, period.back, station, to))

  if ahead.has(station) {
    if is_own_station and onward == later { return none }
    return :stops(onward, missed)
  }

  if not is_own_station { return none }
  previous_stop = route.stations[..position].last_where(earlier => ahead.has(earlier))
  :passes(previous_stop.map(from => advise(ahead, period.back, from, station)), missed)
}

// A station on a diversion has the position of the junction where trains left their own line.
fn position_of(station: Station, route: Route, period: Period) -> Int? {
  route.stations.find(station)
    else period.diversions
      .filter(diversion => diversion.stations.has(station))
      .map(diversion => diversion.junction)
      .min()
}

fn advise(ahead: [Station], other_direction: Service, from: Station, to: Station) -> Advice {
  claim result.from == from and result.to == to and is_right(result, ahead, other_direction)

  :stops_at(back) = other_direction else return Advice { from, to, way: :unconfirmed }
  plan = find_plan(ahead, back, from, to) else return Advice { from, to, way: :impossible }
  Advice { from, to, way: :double_back(plan) }
}
