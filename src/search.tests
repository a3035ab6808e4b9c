import random
import ./samples { ride, transit_of, walk }
import ./transit { Transit }

// The rider is going from A to Z.
fn best(trains: Str, walks: Str = "", limit: Int? = none) -> List<Step>? {
  chart = Chart.new(transit_of(trains, walks))
  Search.new(chart, "A").best_way("Z", limit)
}

test "the quickest way wins, however many steps it has" {
  expect best("ABCDEFZ", "AZ16") == [walk(16, "Z")]
  expect best("ABCDEFZ AG", "AZ16 GZ8") == [ride(1, "G"), walk(8, "Z")]
}

test "a way has at most three trains and two walks" {
  expect best("AB CD EZ", "BC1 DE2")
    == [ride(0, "B"), walk(1, "C"), ride(1, "D"), walk(2, "E"), ride(2, "Z")]
  expect best("AB BC CD DZ") is none
  expect best("", "AB1 BC1 CZ1") is none
}

test "there's no way to or from a station that nothing serves" {
  expect best(each("", "AB", "BZ", "ZA")) is none
}

test "a train is only boarded at its last call" {
  expect best("AZAB") is none
  expect best("AZABZ") == [ride(0, "Z")]
}

test "a way has to be strictly quicker than a limit" {
  expect best("AZ", limit: 7) is none
  expect best("AZ", limit: 8) == [ride(0, "Z")]
}

test "ties go to fewer trains, then fewer walks, then the first step that differs" {
  expect best("AZ", "AB3 BZ4") == [walk(3, "B"), walk(4, "Z")]
  expect best("", "AB3 BZ4 ZA7") == [walk(7, "Z")]
  expect best("BZ AC", "AB3 CZ3") == [ride(1, "C"), walk(3, "Z")]
  expect best("CZ AB AC BZ") == [ride(1, "B"), ride(3, "Z")]
  expect best("", "BZ1 CA3 AB5 CZ3") == [walk(3, "C"), walk(3, "Z")]
  expect best("ABC BCZ") == [ride(0, "B"), ride(1, "Z")]
}

// A model that lists every way, by the rules under "Other ways" in README.md, with nothing clever.
// `order` breaks ties. For each step it has 0 for a train or 1 for a walk, then which train or walk
// it is, and then the number of stops before the rider's.
data Tried {
  minutes: Int = 0,
  trains: Int = 0,
  walks: Int = 0,
  order: List<Int> = [],
  steps: List<Step> = [],
}

fn every_way(transit: Transit, so_far: Tried, at: Station) -> List<Tried> {
  var ways: List<Tried> = if at == "Z" { [so_far] } else { [] }
  for route, stops in transit.trains {
    if so_far.trains == 3 { break }
    last_call = stops.find_last(at) else continue
    for passed, stop in stops[last_call + 1..] {
      next = Tried {
        ..so_far,
        minutes: so_far.minutes + 5 + 2 * (passed + 1),
        trains: so_far.trains + 1,
        order: so_far.order + [0, route, passed],
        steps: so_far.steps + [ride(route, stop)],
      }

      ways.append(every_way(transit, next, stop))
    }
  }

  for index, path in transit.walks {
    if so_far.walks == 2 or (path.a != at and path.b != at) { continue }
    end = if path.a == at { path.b } else { path.a }
    next = Tried {
      ..so_far,
      minutes: so_far.minutes + path.minutes,
      walks: so_far.walks + 1,
      order: so_far.order + [1, index, 0],
      steps: so_far.steps + [walk(path.minutes, end)],
    }

    ways.append(every_way(transit, next, end))
  }

  ways
}

fn letters(edit rng: random.Rng, count: Size) -> Text {
  var text = ""
  for _ in 0..count { text.add("{Char("ABCDEFGHZ"[rng.below(9)])}") }
  text
}

test "the best way is the best of all that there are" (seed: u32) {
  var rng = random.new(seed), trains = "", walks = ""
  for _ in 0..rng.below(10) { trains.add(" {letters(edit rng, 2 + rng.below(4))}") }
  for _ in 0..rng.below(7) { walks.add(" {letters(edit rng, 2)}{1 + rng.below(9)}") }

  expected = every_way(transit_of(trains, walks), Tried {}, "A")
    .min_by(way => (way.minutes, way.trains, way.walks, way.order[..]))
    .map(way => way.steps)
  expect best(trains, walks) == expected
}
