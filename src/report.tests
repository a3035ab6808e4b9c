import ./samples { all_weekend, town_route }
import ./timeline

fn red_north_at(station: Station, codes: Str) -> Report? {
  red = timeline.of(town_route("Red/N"), codes.split(',').map(code => all_weekend(code)))
  of(station, red.route, red.periods[0])
}

fn by(from: Str, to: Str, plan: Plan) -> Advice { Advice { from, to, answer: :double_back(plan) } }

test "before, at and after a skipped station" {
  expect red_north_at("D", "Red/N E SKIP") == :stops(["F", "G"], [by("D", "E", :ride_past("F"))])
  expect red_north_at("E", "Red/N E SKIP") == :passes(by("D", "E", :ride_past("F")), [
    by("E", "F", :go_back("D")),
    by("E", "G", :go_back("D")),
  ])
  expect red_north_at("F", "Red/N E SKIP") is none
}

test "riders aren't sent past the end of a shortened line" {
  expect red_north_at("F", "Red/N A-F ONLY")
    == :stops([], [Advice { from: "F", to: "G", answer: :impossible }])
}

test "nobody arrives at a station that comes before the first stop" {
  expect red_north_at("F", "Red/N A-F SKIP")
    == :passes(none, [Advice { from: "F", to: "G", answer: :impossible }])
}

test "a station on a diversion hears of it only if the trains stop" {
  expect red_north_at("Y", "Red/N B-E VIA/Blue")
    == :stops(["E", "F", "G"], [by("Y", "C", :ride_past("E")), by("Y", "D", :ride_past("E"))])
  expect red_north_at("Y", "Red/N B-E VIA/Blue, Blue/W Y SKIP") is none
  expect red_north_at("W", "Red/N B-E VIA/Blue") is none
}

test "a station on two diversions takes its place from the one that stops there" {
  both = "Red/N B-E VIA/Blue, Red/N E-G VIA/Pink, Red/S E SKIP"
  first_is_no_stop = each("Blue/W X SKIP", "Red/N E-G ONLY")
  expect red_north_at("X", "{both}, {first_is_no_stop}")
    == :stops(["G"], [by("X", "F", :ride_past("G"))])
}

test "nothing is promised of a direction whose notices clash" {
  expect red_north_at(each("A", "X"), "Red/N B-E VIA/Blue, Red/N A-D ONLY") == :unconfirmed
  expect red_north_at("E", "Red/N F SKIP, Red/S G-C ONLY, Red/S C SKIP")
    == :stops(["G"], [Advice { from: "E", to: "F", answer: :unconfirmed }])
}
