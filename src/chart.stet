// The trains and walks of one moment, with a number for each station, so that a search is quick.
import ./network { Station, Walk, WalkMinutes }
import ./transit { Transit }

// A station's number.
pub type Place = Size

// A rider can only count on a train that's making its last call at the station.
pub data Call { place: Place, can_board: Bool }

pub data Path { a: Place, b: Place, minutes: WalkMinutes }

// What arrives at one place: each call as its train and its position there, and each path.
pub data Links { calls: List<(Size, Size)> = [], paths: List<Size> = [] }

// `trains` and `paths` are in the order of the transit's trains and walks.
pub type Chart {
  pub readonly transit: Transit,
  pub readonly places: Map<Station, Place>,
  pub readonly stations: List<Station>,  // The station at each place.
  pub readonly trains: List<List<Call>>,
  pub readonly paths: List<Path>,
  pub readonly links: List<Links>,
}
  claim @trains.size == @transit.trains.size
    and every train, calls in @trains { are_calls(calls, @transit.trains[train], @places) }

  claim @paths.size == @transit.walks.size
    and every index, path in @paths { is_path(path, @transit.walks[index], @places) }

pub spec fn are_calls(calls: [Call], stops: [Station], places: Map<Station, Place>) -> Bool {
  calls.size == stops.size and every at, call in calls {
    places.get(stops[at]) == call.place and call.can_board == not stops[at + 1..].has(stops[at])
  }
}

pub spec fn is_path(path: Path, walk: Walk, places: Map<Station, Place>) -> Bool {
  places.get(walk.a) == path.a and places.get(walk.b) == path.b and path.minutes == walk.minutes
}

pub fn Chart.new(take transit: Transit) -> Chart {
  places = number_stations(transit)
  var trains = List<List<Call>>(), paths = List<Path>()
  for stops in transit.trains { trains.push(calls_of(stops, places)) }
  for walk in transit.walks {
    paths.push(Path {
      a: place_of(walk.a, places),
      b: place_of(walk.b, places),
      minutes: walk.minutes,
    })
  }

  links = links_of(places.size, trains, paths)
  Chart { transit, stations: places.keys(), places, trains, paths, links }
}

fn number_stations(transit: Transit) -> Map<Station, Place> {
  var places = Map<Station, Place>()
  for stops in transit.trains + transit.walks.map(walk => [walk.a, walk.b]) {
    for stop in stops {
      if not places.has(stop) { places[stop] = places.size }
    }
  }

  places
}

fn place_of(station: Station, places: Map<Station, Place>) -> Place {
  places.get(station) else panic("every stop and each end of a walk has a number")
}

fn calls_of(stops: [Station], places: Map<Station, Place>) -> List<Call> {
  claim are_calls(result, stops, places)

  List.filled_by(stops.size, at => {
    Call { place: place_of(stops[at], places), can_board: not stops[at + 1..].has(stops[at]) }
  })
}

fn links_of(place_count: Size, trains: [List<Call>], paths: [Path]) -> List<Links> {
  var links = List.filled(place_count, Links {})
  for train, calls in trains {
    for position, call in calls { links[call.place].calls.push((train, position)) }
  }

  for index, path in paths {
    links[path.a].paths.push(index)
    links[path.b].paths.push(index)
  }

  links
}
