// A small network and short ways to write its notices, for the other modules' tests.
import time
import ./network { Network, Route, Station, Walk, WalkMinutes }
import ./notice { Notice }
import ./reader { read_notice }
import ./records { Record }
import ./transit { Step, Transit }
import ./window { Window }

// Returns the network records for stations whose code and name are one letter.
pub fn lettered_stations(letters: Str) -> Text {
  letters.chars.map(letter => "station {letter} {letter}\n").join("")
}

// Each station is a letter. Blue runs the other way round from Red, and Green is an express.
// Pink crosses Blue at X.
pub fn town() -> Network {
  stations = lettered_stations("ABCDEFGWXYZ")
  Network.parse(
    "{stations}line Red N A B C D E F G\nline Blue E W E Y X B\nline Green N A C Z E G\nline Pink S G X E"
  )
}

pub fn town_route(code: Str) -> Route {
  town().routes.first_where(route => "{route.line}/{route.heading.letter}" == code)
    else panic("the test names one of the town's routes")
}

pub fn read_in_town(code: Str) -> Notice {
  read_notice(Record { line_number: 1, text: code }, town())
}

pub const weekend = "20270109T0600-20270110T2200"

// Reads a notice such as "Red/N B-C SKIP", which lasts all weekend.
pub fn all_weekend(code: Str) -> Notice {
  (before, some(change)) = code.cut_last(' ') else panic("the test's notice has a change")
  read_in_town("{before} {weekend} {change}")
}

// Reads a notice such as "Red/N B-C SKIP", which lasts from one hour to another on Saturday.
pub fn on_saturday(code: Str, start_hour: Int, end_hour: Int) -> Notice {
  Notice {
    ..all_weekend(code),
    window: Window { start: saturday(start_hour), end: saturday(end_hour) },
  }
}

pub fn saturday(hour: Int) -> Moment {
  time.Date { year: 2027, month: 1, day: 9 }.start_of_day() + 1h * hour
}

// Each station is a letter, so trains look like "ABC CBA", and walks like "AB4 BD12".
pub fn transit_of(trains: Str, walks: Str = "") -> Transit {
  Transit {
    trains: trains.words().map(stops => stops.chars.map(letter => "{letter}")),
    walks: walks.words().map(walk => Walk {
      a: walk[..1],
      b: walk[1..2],
      minutes: walk[2..].to_int() else panic("the test's walk has its minutes"),
    }),
  }
}

pub fn ride(route: Size, to: Station) -> Step { Step { by: :train(route), to } }
pub fn walk(minutes: WalkMinutes, to: Station) -> Step { Step { by: :foot(minutes), to } }
