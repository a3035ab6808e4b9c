// The stations, lines and walks as they are when nothing has changed.
import ./records { Record }
import ./station_names

// A station's code, such as MKT.
pub type Station = Text

pub table Heading | letter: Str | word: Str {
  north           | "N"         | "northbound"
  south           | "S"         | "southbound"
  east            | "E"         | "eastbound"
  west            | "W"         | "westbound"
}

pub table Heading.opposite(self) -> Heading {
  :north => :south
  :south => :north
  :east  => :west
  :west  => :east
}

pub fn Heading.from_letter(letter: Str) -> Heading? {
  Heading.all.first_where(heading => heading.letter == letter)
}

// One direction of one line, with its stations in the order in which its trains reach them.
pub data Route { line: Text, heading: Heading, stations: List<Station> }
  where every j in 0..stations.size {
    every i in 0..j { stations[i] != stations[j] }
  }

pub fn Route.reversed(self) -> Route {
  claim result.line == @line and result.heading != @heading
  claim result.stations == @stations.reversed()

  Route { line: @line, heading: @heading.opposite(), stations: @stations.reversed() }
}

pub fn Route.title(self) -> Text { "{@line} {@heading.word}" }

pub type WalkMinutes = Int where 1 <= it <= 60

// Riders can walk between two stations, either way, whatever the notices say.
pub data Walk { a: Station, b: Station, minutes: WalkMinutes }

pub fn Walk.joins(self, from: Str, to: Str) -> Bool {
  (@a == from and @b == to) or (@a == to and @b == from)
}

pub type Network {
  pub readonly names: Map<Station, Text> = Map(),  // As posters show them.
  pub readonly routes: List<Route> = [],           // Both directions of each line.
  pub readonly walks: List<Walk> = [],
}
  // A line has just two routes, each the reverse of the other. Otherwise, a notice for one of them
  // could be missed when riders are sent back on it.
  claim every route in @routes {
    @routes.has(route.reversed()) and every other in @routes {
      if other.line == route.line { other == route or other == route.reversed() }
    }
  }

  claim every route in @routes {
    every station in route.stations { @names.has(station) }
  }

// Reads a network file, and fails with the first record that's wrong in itself or given those above
// it. Names are only compared once every record has been read, so a mix-up is reported last.
pub fn Network.parse(file: Str) -> Network {
  claim if succeeds { station_names.are_distinct(result.names) }

  var network = Network {}, sources = Map<Station, Record>()
  for record in records.split(file) {
    words = record.text.words().list()
    match words {
      ["station", code, _, ..] => {
        network.add_station(record, code, words[2..].join(" "))
        sources[code] = record
      }
      ["line", line, letter, _, _, ..] => network.add_line(record, line, letter, words[3..])
      ["walk", a, b, minutes] => network.add_walk(record, a, b, minutes)
      else => fail record.refused(
        "expected `station CODE NAME`, `line NAME DIRECTION CODE CODE...` or `walk CODE CODE MINUTES`"
      )
    }
  }

  network.names = station_names.tell_apart(network.names) catch mix_up {
    source = sources.get(mix_up.station) else panic("every station comes from a record")
    fail source.refused(mix_up.in_words())
  }

  network
}

pub fn Network.name(self, station: Station) -> Str {
  @names.get(station) else panic("every station on a route has a name")
}

pub fn Network.routes_of(self, line: Str) -> List<Route> {
  @routes.filter(route => route.line == line)
}

fn Network.add_station(edit self, record: Record, code: Str, name: Str) {
  check_code(record, code)
  if @names.has(code) { fail record.refused("there's already a station {code}") }
  if name.chars.any(c => c.is_unsafe_to_print()) {
    fail record.refused("the name has a character that can't be printed")
  }

  @names[code] = name
}

fn Network.add_line(edit self, record: Record, line: Str, letter: Str, codes: [Str]) {
  check_code(record, line)
  if not @routes_of(line).is_empty() { fail record.refused("there's already a line {line}") }
  heading = Heading.from_letter(letter) else fail record.refused("{letter} isn't N, S, E or W")

  var stations = List<Station>()
  for code in codes {
    @check_station(record, code)
    if stations.has(code) { fail record.refused("{code} is on the line twice") }
    stations.push(code)
  }

  route = Route { line, heading, stations }
  @routes.extend([route, route.reversed()])
}

fn Network.add_walk(edit self, record: Record, a: Str, b: Str, digits: Str) {
  @check_station(record, a)
  @check_station(record, b)
  if a == b { fail record.refused("a walk needs two different stations") }
  if @walks.any(walk => walk.joins(a, b)) {
    fail record.refused("there's already a walk between {a} and {b}")
  }

  minutes = parse_minutes(digits)
    else fail record.refused("{digits} isn't a whole number of minutes from 1 to 60")
  @walks.push(Walk { a, b, minutes })
}

fn parse_minutes(digits: Str) -> WalkMinutes? { WalkMinutes.of(try digits.parse_digits(10)) }

fn Network.check_station(self, record: Record, code: Str) {
  if not @names.has(code) {
    fail record.refused("there's no station {code} above this line")
  }
}

// The shorthand uses punctuation between codes, so a code can't have any.
fn check_code(record: Record, code: Str) {
  if not code.bytes.all(byte => byte.is_letter() or byte.is_digit()) {
    fail record.refused("{code} must be only ASCII letters and digits")
  }
}
