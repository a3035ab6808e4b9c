import ./reader { read_notice }
import ./records
import ./samples { lettered_stations, saturday }

// A walk connects Red to Blue, Green is on an island, and nothing serves Z.
fn islands() -> Network {
  stations = lettered_stations("ABCDEFGHZ")
  Network.parse(
    "{stations}line Red N A B C\nline Blue N D E\nline Green N F G\nwalk D C 3\nwalk G H 5"
  )
}

test "a district has all that lines and walks connect" {
  expect all_around(["E", "A", "H", "Z"], islands(), [])
      .map(found => found.stations.keys().sorted().join(""))
    == ["ABCDE", "FGH", "Z"]
}

test "a spell has the district's confirmed trains, and ends where any of its notices starts or ends" {
  codes = """
    Red/N B 20270109T0600-20270109T1200 SKIP
    Blue/S D 20270109T0800-20270109T1000 SKIP
    Green/N F 20270109T0700-20270109T1300 SKIP
    Red/N A-B 20270109T1000-20270109T1200 ONLY
    """
  spells =
    around("A", islands(), records.split(codes).map(code => read_notice(code, islands()))).spells
  expect spells.map(spell => (spell.window.start, spell.window.end))
    == [(saturday(6), saturday(8)), (saturday(8), saturday(10)), (saturday(10), saturday(12))]
  expect spells.map(spell => spell.chart.transit.trains.map(stops => stops.join("")).join(","))
    == ["AC,CBA,DE,ED,,", "AC,CBA,DE,E,,", ",CBA,DE,ED,,"]
  expect spells.all(spell => spell.chart.transit.walks == islands().walks[..1])
}
