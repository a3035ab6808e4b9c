// All the trains and walks that riders can use at one moment, and how long a way over them takes.
import ./network { Station, Walk, WalkMinutes }
import ./way_rules { World }

pub const max_trains = 3
pub const max_walks = 2
pub const minutes_per_train = 5
pub const minutes_per_stop = 2

// `trains` has the stops of each of the network's routes, or no stops if they can't be relied on.
pub data Transit { trains: List<List<Station>>, walks: List<Walk> }

pub spec fn Transit.world(self) -> World { World { trains: @trains, walks: @walks } }

// A train is known by the position of its route in the network.
pub type Means = train(Size) | foot(WalkMinutes)

pub data Step { by: Means, to: Station }

pub fn is_within_limits(steps: [Step]) -> Bool {
  claim result == way_rules.is_within_limits(steps)

  not steps.is_empty()
    and steps.count(step => step.by is :train(_)) <= max_trains
    and steps.count(step => step.by is :foot(_)) <= max_walks
}

// Returns none unless the steps can be followed one by one from `from`, and end at `to`.
pub fn Transit.minutes(self, steps: [Step], from: Station, to: Station) -> Int? {
  claim if result is not none {
    result == way_rules.total_minutes(steps, from, @world()) and way_rules.end_of(steps, from) == to
  }

  var total = 0
  for at, step in steps { total += try @step_minutes(step, end_of(steps[..at], from)) }

  if end_of(steps, from) == to { total } else { none }
}

fn end_of(steps: [Step], from: Station) -> read Station {
  if steps.is_empty() { from } else { steps[steps.size - 1].to }
}

fn Transit.step_minutes(self, step: Step, from: Station) -> Int? {
  claim result == way_rules.step_minutes(step, from, @world())

  match step.by {
    :train(route) => ride_minutes(try @trains.get(route), from, step.to)
    :foot(minutes) => {
      if @walks.any(walk => walk.minutes == minutes and walk.joins(from, step.to)) {
        minutes
      } else {
        none
      }
    }
  }
}

// A train at the platform may be making its last call there, so only the stops after that count.
pub fn ride_minutes(stops: [Station], from: Station, to: Station) -> Int? {
  claim result == way_rules.ride_minutes(stops, from, to)

  boarding = try stops.find_last(from)
  stops_made = 1 + try stops[boarding + 1..].find(to)
  minutes_per_train + minutes_per_stop * stops_made
}
