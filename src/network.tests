const two_stations = "station A Old  Town\nstation B Zoo\n"

test "a line gives a route in each direction" {
  network = Network.parse("{two_stations}line Red W A B")
  expect network.name("A") == "Old Town"
  expect network.routes == [
    Route { line: "Red", heading: :west, stations: ["A", "B"] },
    Route { line: "Red", heading: :east, stations: ["B", "A"] },
  ]
}

fn refusal(more_records: Str) -> Text {
  _ = Network.parse(two_stations + more_records) catch e { return "{e.line_number}: {e.reason}" }
  "accepted"
}

test refusal {
  "station A Again"                                   => "3: there's already a station A"
  "station C-1 Dock"                                  => "3: C-1 must be only ASCII letters and digits"
  "station C Do\u{1b}ck"                              => "3: the name has a character that can't be printed"
  "station C Zoo\nstation D zoo c\nstation E Zoo (B)" => "4: D could be mistaken for C, which would be shown as Zoo (C)"
  "station b Zoo"                                     => "2: B could be mistaken for b, which would be shown as Zoo (b)"
  "station C Zoo (B)"                                 => "accepted"
  "line Red/2 N A B"                                  => "3: Red/2 must be only ASCII letters and digits"
  "line Red Up A B"                                   => "3: Up isn't N, S, E or W"
  "line Red N A C"                                    => "3: there's no station C above this line"
  "line Red N A B A"                                  => "3: A is on the line twice"
  "line Red N A B\nline Red S B A"                    => "4: there's already a line Red"
}

test "a walk takes from 1 to 60 minutes" {
  minutes = each(1, 60)
  expect Network.parse("{two_stations}walk B A {minutes}").walks
    == [Walk { a: "B", b: "A", minutes }]
  expect refusal("walk A B {each("0", "61", "-4", "+4", "4.5", "four", "18446744073709551620")}")
    .ends_with(" isn't a whole number of minutes from 1 to 60")
}

test "a walk joins two different stations that are named above it, and is given once" {
  expect refusal(each("walk A C 4", "walk C A 4\nstation C Dock"))
    == "3: there's no station C above this line"
  expect refusal("walk A A 4") == "3: a walk needs two different stations"
  expect refusal("walk A B 4\nwalk A B 4") == "4: there's already a walk between A and B"
  expect refusal("walk A B 60\nwalk B A 5") == "4: there's already a walk between B and A"
  expect refusal(each("walk A B", "walk A B 4 min")).starts_with("3: expected")
}

test "a record that's too short, or of no known kind, is refused" {
  expect refusal(each("station C", "line Red N A", "depot D Yard")).starts_with("3: expected")
}

test "a mix-up of names is only reported if no later record is wrong" {
  expect refusal("station b Zoo\nwalk A A 4") == "4: a walk needs two different stations"
}
