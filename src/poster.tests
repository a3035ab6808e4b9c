import ./district
import ./notice { Notice }
import ./samples { on_saturday, saturday, town }
import ./timeline

fn poster_at(station: Station, notices: [Notice]) -> Poster {
  of(
    station,
    town().routes.map(route => timeline.of(route, notices)),
    district.around(station, town(), notices),
  )
}

test "a poster has the station's own routes, and those that are diverted to it" {
  sections = poster_at("X", [on_saturday("Red/S E-B VIA/Blue", 6, 8)]).sections
  expect sections.map(section => (section.route.title(), section.entries.size)) == [
    ("Red southbound", 1),
    ("Blue eastbound", 0),
    ("Blue westbound", 0),
    ("Pink southbound", 0),
    ("Pink northbound", 0),
  ]
}

test "periods are joined if they touch and look the same from the station" {
  notices = [
    on_saturday("Red/N F SKIP", 6, 8),
    on_saturday("Red/N F SKIP", 8, 10),
    on_saturday("Red/N B SKIP", 7, 9),
    on_saturday("Red/N F SKIP", 11, 13),
    on_saturday("Red/N E SKIP", 12, 13),
  ]

  expect poster_at("D", notices).sections[0].entries
      .map(entry => (entry.window.start, entry.window.end))
    == [(saturday(6), saturday(10)), (saturday(11), saturday(12)), (saturday(12), saturday(13))]
}
