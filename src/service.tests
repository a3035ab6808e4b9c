import ./samples { all_weekend, town_route }

// Returns the stops of northbound Red trains, which must be the same in either order of notices.
fn red_north(codes: Str) -> Text {
  notices = codes.split(',').map(code => all_weekend(code))
  found = stops(town_route("Red/N"), notices)
  if found != stops(town_route("Red/N"), notices.reversed()) { return "depends on the order" }
  found.join("")
}

test "each change on its own" {
  expect red_north("Red/N C-D SKIP") == "ABEFG"
  expect red_north("Red/N A-G SKIP") == ""
  expect red_north("Red/N B-E ONLY") == "BCDE"
  expect red_north("Red/N B-E VIA/Blue") == "ABXYEFG"
  expect red_north("Red/N A-C VIA/Green") == "ACDEFG"
}

test "changes to the same trains combine" {
  expect red_north("Red/N B-E VIA/Blue, Red/N A-F ONLY, Red/N B-C SKIP") == "AXYEF"
  expect red_north("Red/N B-C SKIP, Red/N C-D SKIP") == "AEFG"
  expect red_north("Red/N A-E ONLY, Red/N C-F ONLY") == "CDE"
  expect red_north("Red/N A-C VIA/Green, Red/N C-E VIA/Green") == "ACZEFG"
}

test "a diversion that's given twice is run once" {
  expect red_north("Red/N B-E VIA/Blue, Red/N B-E VIA/Blue") == "ABXYEFG"
}

test "a diversion beyond the end of a shortened line isn't run" {
  expect red_north("Red/N B-E VIA/Blue, Red/N A-B ONLY") == "AB"
  expect red_north("Red/N B-E VIA/Blue, Red/N E-G ONLY") == "EFG"
}

test "a skip of both ends of a diversion takes away its stops" {
  expect red_north("Red/N B-E VIA/Blue, Red/N B-E SKIP") == "AFG"
  expect red_north("Red/N B-E VIA/Blue, Red/N A-G SKIP") == ""
  expect red_north("Red/N B-E VIA/Blue, Red/N E-G VIA/Pink, Red/N A-F SKIP") == "XG"
  expect red_north("Red/N B-E VIA/Blue, Red/N A-D SKIP, Red/N C-G SKIP") == "XY"
  expect red_north("Red/N B-E VIA/Blue, Red/S G-A SKIP") == "ABXYEFG"
}

test "diverted trains pass what the borrowed track skips between the junctions" {
  expect red_north("Red/N B-E VIA/Blue, Blue/W B-X SKIP") == "ABYEFG"
  expect red_north("Red/N B-E VIA/Blue, Blue/E X SKIP") == "ABXYEFG"
  expect red_north("Red/N B-E VIA/Blue, Blue/W Y-W ONLY") == "ABXYEFG"
}

test "trains stop at a junction unless they stay on one borrowed track that skips it" {
  split = "Red/N A-C VIA/Green, Red/N C-E VIA/Green, Green/N C SKIP"
  expect red_north(split) == "AZEFG"
  expect red_north("{split}, Red/N A-C ONLY") == "AC"
  expect red_north("{split}, Red/N C-G ONLY") == "CZEFG"
  expect red_north("Red/N B-E VIA/Blue, Red/N E-G VIA/Pink, Blue/W E SKIP, Pink/N E SKIP")
    == "ABXYEXG"
}

type GreenStop = Int where 0 <= it <= 4

fn between(stations: [Station], from: Station, to: Station) -> [Station] {
  (some(start), some(end)) = (stations.find(from), stations.find(to))
    else panic("trains stop where they leave their line, and where they rejoin it")
  stations[start + 1..end]
}

// Green meets Red at A, C, E and G, so a diversion along it has to be split at C and E.
test "however a diversion is split, its trains make the stops that the borrowed line makes" (
  is_north: Bool,
  skips: List<(Bool, GreenStop, GreenStop)>,
) {
  heading = if is_north { "N" } else { "S" }
  (red, green) = (town_route("Red/{heading}"), town_route("Green/{heading}"))
  meetings = green.stations.filter(station => red.stations.has(station))
  first = each(0..3)
  last = each(first + 1..4)

  var notices = List<Notice>()
  for at in first..last {
    notices.push(all_weekend("Red/{heading} {meetings[at]}-{meetings[at + 1]} VIA/Green"))
  }

  for (is_same_way, a, b) in skips {
    route = if is_same_way { green } else { green.reversed() }
    stretch = "{route.stations[min(a, b)]}-{route.stations[max(a, b)]}"
    notices.push(all_weekend("Green/{route.heading.letter} {stretch} SKIP"))
  }

  (from, to) = (meetings[first], meetings[last])
  expect between(stops(red, notices), from, to)
    == between(green.stations, from, to).filter(station => stops(green, notices).has(station))
}

test "the other direction and other lines are left alone" {
  expect red_north(each("Red/S F-B SKIP", "Red/S E-B VIA/Blue", "Green/N C SKIP")) == "ABCDEFG"
}
