// A small network and short ways to write its notices, for the other modules' tests.
import ./network { Network, Route }
import ./notice { Notice }
import ./reader { read_notice }
import ./records { Record }

// Each station is a letter. Blue runs the other way round from Red, and Green is an express.
pub fn town() -> Network {
  stations = "ABCDEFGWXYZ".chars.map(letter => "station {letter} Stop {letter}\n").join("")
  Network.parse("{stations}line Red N A B C D E F G\nline Blue E W E Y X B\nline Green N A C Z E G")
}

pub fn town_route(code: Str) -> Route {
  town().routes.first_where(route => "{route.line}/{route.heading.letter}" == code)
    else panic("the test names one of the town's routes")
}

pub fn read_in_town(code: Str) -> Notice {
  read_notice(Record { line_number: 1, text: code }, town())
}

pub const weekend = "20270109T0600-20270110T2200"

// Reads a notice such as "Red/N B-C SKIP", which lasts all weekend.
pub fn all_weekend(code: Str) -> Notice {
  (before, some(change)) = code.cut_last(' ') else panic("the test's notice has a change")
  read_in_town("{before} {weekend} {change}")
}
