// What a way is and how long it takes, as README.md gives it. This is only for claims. Keep it
// apart from the code in transit.stet and search.stet, which is proved against it.
import ./doubling_back { Plan }
import ./network { Network, Route, Station, Walk }
import ./notice { Notice }
import ./rules
import ./transit { Step }

// The stops of each of the network's routes at one moment, and the walks.
pub spec data World { trains: List<List<Station>>, walks: List<Walk> }

pub spec fn world(network: Network, in_force: [Notice]) -> World {
  World { trains: network.routes.map(route => sure_stops(route, in_force)), walks: network.walks }
}

pub spec fn sure_stops(route: Route, in_force: [Notice]) -> List<Station> {
  rules.confirmed_stops(route, in_force) else []
}

// From the last call at `from` to the next call at `to`.
pub spec fn ride_minutes(stops: [Station], from: Station, to: Station) -> Int? {
  claim if result is some(minutes) {
    any j in 0..stops.size {
      any i in 0..j {
        stops[i] == from
          and not stops[i + 1..].has(from)
          and stops[j] == to
          and minutes == 5 + 2 * (j - i)
      }
    }
  }

  boarding = stops.find_last_where(stop => stop == from) else return none
  passed = stops[boarding + 1..].find(to) else return none
  5 + 2 * (passed + 1)
}

pub spec fn step_minutes(step: Step, from: Station, world: World) -> Int? {
  match step.by {
    :train(route) if route < world.trains.size => ride_minutes(world.trains[route], from, step.to)
    :foot(minutes)
      if any walk in world.walks { is_between(walk, from, step.to) and walk.minutes == minutes } =>
        minutes
    else => none
  }
}

pub spec fn is_between(walk: Walk, from: Station, to: Station) -> Bool {
  (walk.a == from and walk.b == to) or (walk.b == from and walk.a == to)
}

pub spec fn end_of(steps: [Step], from: Station) -> Station {
  if steps.size == 0 { from } else { steps[steps.size - 1].to }
}

// Returns none unless each step can be taken from where the one before it ends.
pub spec fn total_minutes(steps: [Step], from: Station, world: World) -> Int? {
  last = steps.last() else return 0
  earlier = steps[..steps.size - 1]
  so_far = total_minutes(earlier, from, world) else return none
  more = step_minutes(last, end_of(earlier, from), world) else return none
  so_far + more
}

pub spec fn train_count(steps: [Step]) -> Int { steps.count(step => step.by is :train(_)) }
pub spec fn walk_count(steps: [Step]) -> Int { steps.count(step => step.by is :foot(_)) }

pub spec fn is_within_limits(steps: [Step]) -> Bool {
  steps.size > 0 and train_count(steps) <= 3 and walk_count(steps) <= 2
}

// Returns none unless the steps are a way between the two stations.
pub spec fn way_minutes(steps: [Step], from: Station, to: Station, world: World) -> Int? {
  if is_within_limits(steps) and end_of(steps, from) == to {
    total_minutes(steps, from, world)
  } else {
    none
  }
}

// Doubling back is timed as a way on the line's two directions would be.
pub spec fn plan_minutes(
  plan: Plan,
  ahead: [Station],
  back: [Station],
  from: Station,
  to: Station,
) -> Int? {
  match plan {
    :take_back => ride_minutes(back, from, to)
    :ride_past(turn) => plus(ride_minutes(ahead, from, turn), ride_minutes(back, turn, to))
    :go_back(turn) => plus(ride_minutes(back, from, turn), ride_minutes(ahead, turn, to))
    :go_back_and_past(first, second) => plus(
      plus(ride_minutes(back, from, first), ride_minutes(ahead, first, second)),
      ride_minutes(back, second, to),
    )
  }
}

spec fn plus(a: Int?, b: Int?) -> Int? {
  if a is some(first) and b is some(second) { first + second } else { none }
}

// A time of none is slower than any other.
pub spec fn is_quicker(a: Int?, b: Int?) -> Bool {
  minutes = a else return false
  other = b else return true
  minutes < other
}

// `found` is a way that beats the limit and that no other beats, or it's none as no way beats the
// limit.
pub spec fn is_quickest(
  found: List<Step>?,
  limit: Int?,
  from: Station,
  to: Station,
  world: World,
) -> Bool {
  match found {
    some(steps) => is_quicker(way_minutes(steps, from, to, world), limit)
      and is_unbeaten(way_minutes(steps, from, to, world), from, to, world)
    none => is_unbeaten(limit, from, to, world)
  }
}

pub spec fn is_unbeaten(minutes: Int?, from: Station, to: Station, world: World) -> Bool {
  every other: List<Step> { not is_quicker(way_minutes(other, from, to, world), minutes) }
}
