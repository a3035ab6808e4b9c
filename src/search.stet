// Finds the best ways from one station, over any trains and walks.
//
// It works out the quickest time to every place, for each count of trains and walks. A way is then
// traced back from its destination, by the steps that account for those times.
import ./chart { Call, Chart, Path, Place }
import ./network { Station }
import ./transit {
  Means, Step, is_within_limits, max_trains, max_walks, minutes_per_stop, minutes_per_train,
}
import ./way_rules { end_of, total_minutes, train_count, walk_count }

// A layer is a count of trains and of walks. Those with fewer trains come first, and then those
// with fewer walks, which is the order in which they win ties.
const one_walk = 1
const one_train = max_walks + 1
const layer_count = (max_trains + 1) * one_train

// No ride takes more minutes than this, since each stop takes 2 and a Size is at most 2^56.
const longest_ride = 1 << 58

// This is longer than any way could take, even with three of the longest rides and two walks.
const unreached = 1 << 60

// `times[layer][place]` is the quickest time there, with exactly that layer's trains and walks.
pub type Search {
  pub readonly chart: read Chart,
  pub readonly from: Station,
  times: List<List<Int>>,
}
  claim @times.size == layer_count
    and every layer in 0..layer_count { is_settled(@times[layer], layer, @times, @chart, @from) }

spec fn time_at(times: [Int], place: Place) -> Int { times.get(place) else unreached }

// No ride on this train improves on the times after it.
spec fn covers_rides(calls: [Call], before: [Int], after: [Int]) -> Bool {
  every j in 0..calls.size {
    every i in 0..j {
      if calls[i].can_board {
        time_at(after, calls[j].place) <= time_at(before, calls[i].place) + 5 + 2 * (j - i)
      }
    }
  }
}

spec fn covers_walk(path: Path, before: [Int], after: [Int]) -> Bool {
  time_at(after, path.a) <= time_at(before, path.b) + path.minutes
    and time_at(after, path.b) <= time_at(before, path.a) + path.minutes
}

spec fn is_no_later(after: [Int], earlier: [Int]) -> Bool {
  after.size == earlier.size and every place in 0..after.size { after[place] <= earlier[place] }
}

// No step from the layers before this one improves on its times.
spec fn is_settled(
  after: [Int],
  layer: Int,
  times: [List<Int>],
  chart: Chart,
  from: Station,
) -> Bool {
  0 <= layer <= times.size
    and (if layer == 0 and chart.places.get(from) is some(start) { time_at(after, start) <= 0 })
    and (if layer >= 3 {
      every calls in chart.trains { covers_rides(calls, times[layer - 3], after) }
    })
    and (if layer % 3 > 0 {
      every path in chart.paths { covers_walk(path, times[layer - 1], after) }
    })
}

pub fn Search.new(chart: Chart, from: Station) -> Search {
  claim result.from == from and identical(result.chart, chart)

  var times = List<List<Int>>()
  for layer in 0..layer_count {
    invariant times.size == layer
      and every done in 0..layer { is_settled(times[done], done, times, chart, from) }

    var after = List.filled(chart.places.size, unreached)
    if layer == 0 and chart.places.get(from) is some(start) { after[start] = 0 }
    if has_train(layer) {
      for at, calls in chart.trains {
        invariant every done in chart.trains[..at] {
          covers_rides(done, times[layer - one_train], after)
        }

        add_rides(calls, times[layer - one_train], edit after)
      }
    }

    if has_walk(layer) { add_walks(chart.paths, times[layer - one_walk], edit after) }
    times.push(after)
  }

  Search { chart, from, times }
}

fn has_train(layer: Size) -> Bool { layer >= one_train }
fn has_walk(layer: Size) -> Bool { layer % one_train > 0 }

fn add_rides(calls: [Call], before: [Int], edit after: [Int]) {
  claim is_no_later(after, old after) and covers_rides(calls, before, after)

  var on_board = unreached
  for at, call in calls {
    invariant every i in 0..at {
      if calls[i].can_board {
        on_board <= time_at(before, calls[i].place) + 5 + 2 * (at - 1 - i)
      }
    }

    on_board += minutes_per_stop
    after[call.place] = min(after[call.place], on_board)
    if call.can_board {
      on_board = min(on_board, before[call.place] + minutes_per_train)
    }
  }
}

fn add_walks(paths: [Path], before: [Int], edit after: [Int]) {
  claim is_no_later(after, old after) and every path in paths { covers_walk(path, before, after) }

  for path in paths {
    after[path.a] = min(after[path.a], before[path.b] + path.minutes)
    after[path.b] = min(after[path.b], before[path.a] + path.minutes)
  }
}

// Returns the best way, or none if there isn't one that takes less than `limit` minutes.
pub fn Search.best_way(self, to: Station, limit: Int? = none) -> List<Step>? {
  require to != @from
  claim way_rules.is_quickest(result, limit, @from, to, @chart.transit.world())

  prove every other: List<Step> {
    if way_rules.way_minutes(other, @from, to, @chart.transit.world()) is some(minutes) {
      minutes < unreached
        and @chart.places.get(to) is some(place)
        and any times in @times { time_at(times, place) <= minutes }
    }
  } by {
    no_way_is_missed(self, other)
  }

  place = try @chart.places.get(to)
  layer = try @times.find_min_by(times => times[place])
  minutes = @times[layer][place]
  if minutes >= unreached or (limit is some(slower) and minutes >= slower) { return none }

  steps = @trace_back(layer, place)
  if not is_within_limits(steps) or @chart.transit.minutes(steps, @from, to) != minutes {
    panic("the way that's traced can be followed, in the time that was found")
  }

  steps
}

// The search gets to the end of any steps at least as quickly as they do. The bound on their time,
// in which 60 is the longest walk, shows that it can't be mistaken for `unreached`.
proof fn no_way_is_missed(search: Search, steps: [Step]) {
  spec layer = 3 * train_count(steps) + walk_count(steps)
  claim if total_minutes(steps, search.from, search.chart.transit.world()) is some(minutes)
      and train_count(steps) <= 3
      and walk_count(steps) <= 2 {
    minutes <= longest_ride * train_count(steps) + 60 * walk_count(steps)
      and match search.chart.places.get(end_of(steps, search.from)) {
        some(place) => time_at(search.times[layer], place) <= minutes
        none => steps.size == 0
      }
  }

  if steps.size > 0 { no_way_is_missed(search, steps[..steps.size - 1]) }
}

// Of two moves from one place, the lesser wins a tie. `link` counts through the trains and then the
// walks, and `position` is that of the call where a ride ends.
data Move { link: Size, position: Size, to: Place }
Move is Ordered

// The moves that end a way, from the point where it has reached `place` in `layer`.
data Ending { layer: Size, place: Place, moves: List<Move> }
Ending is Ordered

// Works back a step at a time through all the quickest ways, keeping the best ending from each
// point.
fn Search.trace_back(self, layer: Size, place: Place) -> List<Step> {
  var endings: List<Ending> = [Ending { layer, place, moves: [] }]
  while endings[0].layer > 0 {
    var longer = List<Ending>()
    for ending in endings {
      if has_train(ending.layer) { @put_rides_before(ending, edit longer) }
      if has_walk(ending.layer) { @put_walks_before(ending, edit longer) }
    }

    longer.sort()
    longer.dedup_by(ending => (ending.layer, ending.place))
    endings = longer
  }

  endings[0].moves.map(move => Step { by: @means(move.link), to: @chart.stations[move.to] })
}

fn Search.put_rides_before(self, ending: Ending, edit longer: List<Ending>) {
  layer = ending.layer - one_train
  for (train, position) in @chart.links[ending.place].calls {
    var start = @times[ending.layer][ending.place] - minutes_per_train
    for call in reverse @chart.trains[train][..position] {
      start -= minutes_per_stop
      if start < 0 { break }
      if call.can_board and @times[layer][call.place] == start {
        move = Move { link: train, position, to: ending.place }
        longer.push(Ending { layer, place: call.place, moves: [move] + ending.moves })
      }
    }
  }
}

fn Search.put_walks_before(self, ending: Ending, edit longer: List<Ending>) {
  layer = ending.layer - one_walk
  for index in @chart.links[ending.place].paths {
    path = @chart.paths[index]
    place = if path.a == ending.place { path.b } else { path.a }
    if @times[layer][place] + path.minutes == @times[ending.layer][ending.place] {
      move = Move { link: @chart.trains.size + index, position: 0, to: ending.place }
      longer.push(Ending { layer, place, moves: [move] + ending.moves })
    }
  }
}

fn Search.means(self, link: Size) -> Means {
  train_count = @chart.trains.size
  if link < train_count { :train(link) } else { :foot(@chart.paths[link - train_count].minutes) }
}
