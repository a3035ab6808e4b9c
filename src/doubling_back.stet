// Finds a way between two stations that uses the line's other direction for part of the journey.
//
// `ahead` lists the stops of trains that go the way the rider wants, and `back` those of trains
// that go the other way. Two diversions may cross, so a station can be in a list twice.
import ./network { Station }

// Each case holds the stations where the rider changes trains.
pub type Plan =
  | take_back                           // back all the way, where two diversions cross
  | ride_past(Station)                  // ahead, and then back
  | go_back(Station)                    // back, and then ahead
  | go_back_and_past(Station, Station)  // back, ahead, and back again

// A rider can board at `from` and leave at `to`, since the train stops at one and later the other.
pub spec fn carries(stops: [Station], from: Station, to: Station) -> Bool {
  any j in 0..stops.size {
    stops[j] == to and any i in 0..j { stops[i] == from }
  }
}

pub spec fn works(
  plan: Plan,
  ahead: [Station],
  back: [Station],
  from: Station,
  to: Station,
) -> Bool {
  match plan {
    :take_back => carries(back, from, to)
    :ride_past(turn) => carries(ahead, from, turn) and carries(back, turn, to)
    :go_back(turn) => carries(back, from, turn) and carries(ahead, turn, to)
    :go_back_and_past(first, second) =>
      carries(back, from, first) and carries(ahead, first, second) and carries(back, second, to)
  }
}

// Returns a plan with as few changes as possible, each at the first station where it can be made.
pub fn find_plan(ahead: [Station], back: [Station], from: Station, to: Station) -> Plan? {
  claim if result is some(plan) { works(plan, ahead, back, from, to) }
  claim if result is none {
    every plan: Plan { not works(plan, ahead, back, from, to) }
  }

  if stops_after(back, from).has(to) { return :take_back }
  if interchange(ahead, back, from, to) is some(turn) { return :ride_past(turn) }
  if interchange(back, ahead, from, to) is some(turn) { return :go_back(turn) }

  // If going all the way back doesn't help, then no nearer station will. Trying each would be slow.
  behind = stops_after(back, from)
  furthest = try ahead.first_where(station => behind.has(station))
  if interchange(ahead, back, furthest, to) is none { return none }

  for first in behind {
    if interchange(ahead, back, first, to) is some(second) {
      return :go_back_and_past(first, second)
    }
  }

  none
}

// Returns the first station where a rider can change from the first train to the second.
fn interchange(
  first_train: [Station],
  second_train: [Station],
  from: Station,
  to: Station,
) -> Station? {
  claim if result is some(turn) {
    carries(first_train, from, turn) and carries(second_train, turn, to)
  }

  claim if result is none {
    every turn: Station {
      not (carries(first_train, from, turn) and carries(second_train, turn, to))
    }
  }

  boarding_points = stops_before(second_train, to)
  stops_after(first_train, from).first_where(turn => boarding_points.has(turn))
}

pub fn stops_after(stops: [Station], from: Station) -> [Station] {
  claim every to: Station { result.has(to) == carries(stops, from, to) }

  position = stops.find(from) else return stops[..0]
  stops[position + 1..]
}

fn stops_before(stops: [Station], to: Station) -> [Station] {
  claim every from: Station { result.has(from) == carries(stops, from, to) }

  position = stops.find_last(to) else return stops[..0]
  stops[..position]
}
