import time
import ./samples { on_saturday, town_route }

fn letters(found: Service) -> Text {
  match found {
    :stops_at(stations) => stations.join("")
    :unconfirmed => "?"
  }
}

// Gives each period's hours, and the stops of northbound and southbound Red trains.
fn red_periods(notices: [Notice]) -> List<Text> {
  of(town_route("Red/N"), notices).periods.map(found => {
    hours = "{time.time_of_day(found.window.start).hour}-{time.time_of_day(found.window.end).hour}"
    "{hours} {letters(found.ahead)} {letters(found.back)}"
  })
}

test "there are no periods without notices" { expect red_periods([]) == [] }

test "a period ends wherever a notice starts or ends" {
  notices = [
    on_saturday("Red/S F SKIP", 12, 14),
    on_saturday("Red/N C SKIP", 6, 10),
    on_saturday("Red/N A-E ONLY", 8, 12),
  ]

  expect red_periods(notices)
    == ["6-8 ABDEFG GFEDCBA", "8-10 ABDE GFEDCBA", "10-12 ABCDE GFEDCBA", "12-14 ABCDEFG GEDCBA"]
}

test "a clash leaves only its own direction unconfirmed, and only while it lasts" {
  notices = [on_saturday("Red/N E SKIP", 6, 10), on_saturday("Red/N A-E ONLY", 8, 12)]
  expect red_periods(notices) == ["6-8 ABCDFG GFEDCBA", "8-10 ? GFEDCBA", "10-12 ABCDE GFEDCBA"]
}

test "another line matters only if its track is borrowed" {
  notices = [
    on_saturday("Red/S E-B VIA/Blue", 6, 12),
    on_saturday("Blue/E X SKIP", 8, 12),
    on_saturday("Green/N C SKIP", 7, 9),
  ]

  expect red_periods(notices) == ["6-8 ABCDEFG GFEYXBA", "8-12 ABCDEFG GFEYBA"]
}
