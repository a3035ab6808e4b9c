// Finds the best ways from one station, over any trains and walks.
//
// It works out the quickest time to every place, for each count of trains and walks. A way is then
// traced back from its destination, by the steps that account for those times.
import ./chart { Call, Chart, Path, Place }
import ./network { Station }
import ./transit {
  Means, Step, is_within_limits, max_trains, max_walks, minutes_per_stop, minutes_per_train,
}

// A layer is a count of trains and of walks. Those with fewer trains come first, and then those
// with fewer walks, which is the order in which they win ties.
const one_walk = 1
const one_train = max_walks + 1
const layer_count = (max_trains + 1) * one_train

// This is longer than any way could take.
const unreached = 1 << 60

// `times[layer][place]` is the quickest time there, with exactly that layer's trains and walks.
pub type Search {
  pub readonly chart: read Chart,
  pub readonly from: Station,
  times: List<List<Int>>,
}

pub fn Search.new(chart: Chart, from: Station) -> Search {
  var times = List<List<Int>>()
  for layer in 0..layer_count {
    var after = List.filled(chart.places.size, unreached)
    if layer == 0 and chart.places.get(from) is some(start) { after[start] = 0 }
    if has_train(layer) {
      for calls in chart.trains { add_rides(calls, times[layer - one_train], edit after) }
    }

    if has_walk(layer) { add_walks(chart.paths, times[layer - one_walk], edit after) }
    times.push(after)
  }

  Search { chart, from, times }
}

fn has_train(layer: Size) -> Bool { layer >= one_train }
fn has_walk(layer: Size) -> Bool { layer % one_train > 0 }

fn add_rides(calls: [Call], before: [Int], edit after: [Int]) {
  var on_board = unreached
  for call in calls {
    on_board += minutes_per_stop
    after[call.place] = min(after[call.place], on_board)
    if call.can_board {
      on_board = min(on_board, before[call.place] + minutes_per_train)
    }
  }
}

fn add_walks(paths: [Path], before: [Int], edit after: [Int]) {
  for path in paths {
    after[path.a] = min(after[path.a], before[path.b] + path.minutes)
    after[path.b] = min(after[path.b], before[path.a] + path.minutes)
  }
}

// Returns the best way, or none if there isn't one that takes less than `limit` minutes.
pub fn Search.best_way(self, to: Station, limit: Int? = none) -> List<Step>? {
  place = try @chart.places.get(to)
  layer = try @times.find_min_by(times => times[place])
  minutes = @times[layer][place]
  if minutes >= unreached or (limit is some(slower) and minutes >= slower) { return none }

  steps = @trace_back(layer, place)
  if not is_within_limits(steps) or @chart.transit.minutes(steps, @from, to) != minutes {
    panic("the way that's traced can be followed, in the time that was found")
  }

  steps
}

// Of two moves from one place, the lesser wins a tie. `link` counts through the trains and then the
// walks, and `position` is that of the call where a ride ends.
data Move { link: Size, position: Size, to: Place }
Move is Ordered

// The moves that end a way, from the point where it has reached `place` in `layer`.
data Ending { layer: Size, place: Place, moves: List<Move> }
Ending is Ordered

// Works back a step at a time through all the quickest ways, keeping the best ending from each
// point.
fn Search.trace_back(self, layer: Size, place: Place) -> List<Step> {
  var endings: List<Ending> = [Ending { layer, place, moves: [] }]
  while endings[0].layer > 0 {
    var longer = List<Ending>()
    for ending in endings {
      if has_train(ending.layer) { @put_rides_before(ending, edit longer) }
      if has_walk(ending.layer) { @put_walks_before(ending, edit longer) }
    }

    longer.sort()
    longer.dedup_by(ending => (ending.layer, ending.place))
    endings = longer
  }

  endings[0].moves.map(move => Step { by: @means(move.link), to: @chart.stations[move.to] })
}

fn Search.put_rides_before(self, ending: Ending, edit longer: List<Ending>) {
  layer = ending.layer - one_train
  for (train, position) in @chart.links[ending.place].calls {
    var start = @times[ending.layer][ending.place] - minutes_per_train
    for call in reverse @chart.trains[train][..position] {
      start -= minutes_per_stop
      if start < 0 { break }
      if call.can_board and @times[layer][call.place] == start {
        move = Move { link: train, position, to: ending.place }
        longer.push(Ending { layer, place: call.place, moves: [move] + ending.moves })
      }
    }
  }
}

fn Search.put_walks_before(self, ending: Ending, edit longer: List<Ending>) {
  layer = ending.layer - one_walk
  for index in @chart.links[ending.place].paths {
    path = @chart.paths[index]
    place = if path.a == ending.place { path.b } else { path.a }
    if @times[layer][place] + path.minutes == @times[ending.layer][ending.place] {
      move = Move { link: @chart.trains.size + index, position: 0, to: ending.place }
      longer.push(Ending { layer, place, moves: [move] + ending.moves })
    }
  }
}

fn Search.means(self, link: Size) -> Means {
  train_count = @chart.trains.size
  if link < train_count { :train(link) } else { :foot(@chart.paths[link - train_count].minutes) }
}
