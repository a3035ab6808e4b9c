// Finds a journey between two stations that uses the line's other direction for part of it.
//
// `ahead` lists the stops of trains in the rider's direction, and `back` those of trains in the
// other. Two diversions may cross, so a station can be in a list twice.
import ./network { Station }

// Each case holds the stations where the rider changes trains.
pub type Plan =
  | take_back                           // back all the way, where two diversions cross
  | ride_past(Station)                  // ahead, and then back
  | go_back(Station)                    // back, and then ahead
  | go_back_and_past(Station, Station)  // back, ahead, and back again

// A rider can board at `from` and leave at `to`, since the train stops at one and later the other.
pub spec fn carries(stops: [Station], from: Station, to: Station) -> Bool {
  any j in 0..stops.size {
    stops[j] == to and any i in 0..j { stops[i] == from }
  }
}

pub spec fn works(
  plan: Plan,
  ahead: [Station],
  back: [Station],
  from: Station,
  to: Station,
) -> Bool {
  match plan {
    :take_back => carries(back, from, to)
    :ride_past(turn) => carries(ahead, from, turn) and carries(back, turn, to)
    :go_back(turn) => carries(back, from, turn) and carries(ahead, turn, to)
    :go_back_and_past(first, second) =>
      carries(back, from, first) and carries(ahead, first, second) and carries(back, second, to)
  }
}

// Unlike a plain Int, this count has no limit.
spec data Trains { count: Int }

// A rider can get there, on any number of trains in either direction.
pub spec fn connects(ahead: [Station], back: [Station], from: Station, to: Station) -> Bool {
  any trains: Trains { is_within(trains.count, ahead, back, from, to) }
}

spec fn is_within(
  trains: Int,
  ahead: [Station],
  back: [Station],
  from: Station,
  to: Station,
) -> Bool {
  if trains <= 0 { return false }
  one_train(ahead, back, from, to) or any turn: Station {
    is_within(trains - 1, ahead, back, from, turn) and one_train(ahead, back, turn, to)
  }
}

spec fn one_train(ahead: [Station], back: [Station], from: Station, to: Station) -> Bool {
  carries(ahead, from, to) or carries(back, from, to)
}

// Where a train goes next, for a rider who boards it at `from`.
pub spec fn onward_from(stops: [Station], from: Station) -> [Station] {
  position = stops.find(from) else return []
  stops[position + 1..]
}

// A rider who boards at `from` gets to `a` before `b`.
spec fn is_nearer(stops: [Station], from: Station, a: Station, b: Station) -> Bool {
  onward = onward_from(stops, from)
  any i in 0..onward.size { onward[i] == a and not onward[..=i].has(b) }
}

spec fn changes(plan: Plan) -> Int {
  match plan {
    :take_back => 0
    :ride_past(_) | :go_back(_) => 1
    :go_back_and_past(_, _) => 2
  }
}

// Plan `a` has fewer changes than `b`, or takes the same trains and changes sooner.
spec fn beats(a: Plan, b: Plan, ahead: [Station], back: [Station], from: Station) -> Bool {
  match (a, b) {
    (:ride_past(turn), :ride_past(other)) => is_nearer(ahead, from, turn, other)
    (:go_back(turn), :go_back(other)) => is_nearer(back, from, turn, other)
    (:go_back_and_past(first, second), :go_back_and_past(other_first, other_second)) => is_nearer(
      back, from, first, other_first,
    ) or (first == other_first and is_nearer(ahead, first, second, other_second))
    else => changes(a) < changes(b)
  }
}

pub spec fn is_best(
  plan: Plan,
  ahead: [Station],
  back: [Station],
  from: Station,
  to: Station,
) -> Bool {
  every other: Plan {
    if works(other, ahead, back, from, to) { not beats(other, plan, ahead, back, from) }
  }
}

// Returns a plan with as few changes as possible, each at the first station where it can be made.
pub fn find_plan(ahead: [Station], back: [Station], from: Station, to: Station) -> Plan? {
  claim if result is some(plan) { works(plan, ahead, back, from, to) }
  claim if result is some(plan) { is_best(plan, ahead, back, from, to) }
  claim if result is none {
    every plan: Plan { not works(plan, ahead, back, from, to) }
  }

  if stops_after(back, from).has(to) { return :take_back }
  if interchange(ahead, back, from, to) is some(turn) { return :ride_past(turn) }
  if interchange(back, ahead, from, to) is some(turn) { return :go_back(turn) }

  // If going all the way back doesn't help, then no nearer station will. Trying each would be slow.
  behind = stops_after(back, from)
  furthest = try ahead.first_where(station => behind.has(station))
  if interchange(ahead, back, furthest, to) is none { return none }

  for first in behind {
    if interchange(ahead, back, first, to) is some(second) {
      return :go_back_and_past(first, second)
    }
  }

  none
}

// Returns the first station where a rider can change from the first train to the second.
fn interchange(
  first_train: [Station],
  second_train: [Station],
  from: Station,
  to: Station,
) -> Station? {
  claim if result is some(turn) {
    carries(first_train, from, turn) and carries(second_train, turn, to)
  }

  claim if result is some(turn) {
    every other: Station {
      if is_nearer(first_train, from, other, turn) { not carries(second_train, other, to) }
    }
  }

  claim if result is none {
    every turn: Station {
      not (carries(first_train, from, turn) and carries(second_train, turn, to))
    }
  }

  boarding_points = stops_leading_to(second_train, to)
  stops_after(first_train, from).first_where(turn => boarding_points.has(turn))
}

// Whether any journey on the line gets there, even one that no Plan describes.
pub fn can_reach(ahead: [Station], back: [Station], from: Station, to: Station) -> Bool {
  claim result == connects(ahead, back, from, to)

  if not ahead.has(to) and not back.has(to) { return false }

  // The earliest position at which the rider is known to be able to board each train.
  var on_ahead = ahead.find(from) else ahead.size
  var on_back = back.find(from) else back.size
  proof one_more_train(ahead, back, from, from)
  loop {
    invariant not ahead[..on_ahead].has(from) and not back[..on_back].has(from)
    invariant every stop in stops_beyond(ahead, on_ahead) { connects(ahead, back, from, stop) }
    invariant every stop in stops_beyond(back, on_back) { connects(ahead, back, from, stop) }

    (by_ahead, by_back) = (stops_beyond(ahead, on_ahead), stops_beyond(back, on_back))
    if by_ahead.has(to) or by_back.has(to) { return true }

    if find_reached(ahead[..on_ahead], by_ahead, by_back) is some(earlier) {
      proof one_more_train(ahead, back, from, ahead[earlier])
      on_ahead = earlier
    } else if find_reached(back[..on_back], by_ahead, by_back) is some(earlier) {
      proof one_more_train(ahead, back, from, back[earlier])
      on_back = earlier
    } else {
      spec reached = by_ahead + by_back
      prove every trains: Trains { not is_within(trains.count, ahead, back, from, to) } by {
        no_way_out(trains.count, ahead, back, from, reached)
      }

      return false
    }
  }
}

fn stops_beyond(stops: [Station], position: Size) -> [Station] {
  stops[min(position + 1, stops.size)..]
}

fn find_reached(stops: [Station], by_ahead: [Station], by_back: [Station]) -> Size? {
  stops.find_where(stop => by_ahead.has(stop) or by_back.has(stop))
}

proof fn one_more_train(ahead: [Station], back: [Station], from: Station, turn: Station) {
  require turn == from or connects(ahead, back, from, turn)

  claim every to: Station {
    if one_train(ahead, back, turn, to) { connects(ahead, back, from, to) }
  }

  prove every to: Station {
    if one_train(ahead, back, from, to) {
      is_within(Trains { count: 1 }.count, ahead, back, from, to)
    }
  }

  prove every trains: Trains {
    every to: Station {
      if is_within(trains.count, ahead, back, from, turn) and one_train(ahead, back, turn, to) {
        is_within(Trains { count: trains.count + 1 }.count, ahead, back, from, to)
      }
    }
  }
}

// This train takes a rider from `from`, or from any of the reached stations, only to one of those.
spec fn adds_nothing(stops: [Station], from: Station, reached: [Station]) -> Bool {
  every j in 0..stops.size {
    every i in 0..j {
      if stops[i] == from or reached.has(stops[i]) { reached.has(stops[j]) }
    }
  }
}

// If no single train takes a rider away from these stations, then no number of them does.
proof fn no_way_out(
  trains: Int,
  ahead: [Station],
  back: [Station],
  from: Station,
  reached: [Station],
) {
  require adds_nothing(ahead, from, reached), adds_nothing(back, from, reached)

  claim every to: Station {
    if is_within(trains, ahead, back, from, to) { reached.has(to) }
  }

  if trains > 0 { no_way_out(trains - 1, ahead, back, from, reached) }
}

pub fn stops_after(stops: [Station], from: Station) -> [Station] {
  claim result == onward_from(stops, from)
  claim every to: Station { result.has(to) == carries(stops, from, to) }

  position = stops.find(from) else return stops[..0]
  stops[position + 1..]
}

fn stops_leading_to(stops: [Station], to: Station) -> [Station] {
  claim every from: Station { result.has(from) == carries(stops, from, to) }

  position = stops.find_last(to) else return stops[..0]
  stops[..position]
}
