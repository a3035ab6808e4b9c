import ./samples { read_in_town, town_route, weekend }

test "a notice has its route, stretch, window and change" {
  notice = read_in_town("Red/S  F-D\t{weekend} SKIP")
  expect notice.route == town_route("Red/S")
  expect (notice.first, notice.last) == (1, 3)
  expect notice.window.in_words() == "Sat 9 Jan 2027 06:00 until Sun 10 Jan 2027 22:00"
  expect notice.change == :skip
}

test "a diversion borrows the direction that joins its junctions" {
  expect read_in_town("Red/N B-E {weekend} VIA/Blue").change
    == :via(Detour { host: town_route("Blue/W"), stations: ["X", "Y"] })
  expect read_in_town("Red/S E-B {weekend} VIA/Blue").change
    == :via(Detour { host: town_route("Blue/E"), stations: ["Y", "X"] })
}

fn refusal(code: Str) -> Text {
  _ = read_in_town(code.replace("*", weekend)) catch e { return e.reason }
  "accepted"
}

test refusal {
  "Red/N B *"                                => "expected a route, a stretch, a window and a change"
  "Red B * SKIP"                             => "Red isn't LINE/DIRECTION"
  "Gray/N B * SKIP"                          => "there's no line Gray"
  "Red/E B * SKIP"                           => "Red has no direction E"
  "Red/N B-X * SKIP"                         => "X isn't on Red"
  "Red/N C-B * SKIP"                         => "C-B runs against the direction of travel"
  "Red/N B * CLOSE"                          => "CLOSE isn't SKIP, ONLY or VIA/LINE"
  "Red/N B * ONLY"                           => "ONLY needs a stretch of two stations or more"
  "Red/N A-G * ONLY"                         => "A-G is the whole line, so nothing is shortened"
  "Red/N B * VIA/Blue"                       => "a diversion must rejoin its line at another station"
  "Red/N B-E * VIA/Red"                      => "a line can't be diverted along itself"
  "Red/N B-D * VIA/Blue"                     => "D isn't on Blue"
  "Red/N A-E * VIA/Green"                    => "the diversion meets Red at C, so split it there"
  "Red/N B 20270109T0600 SKIP"               => "20270109T0600 isn't START-END"
  "Red/N B Sat-Sun SKIP"                     => "Sat isn't a time such as 20270109T0600"
  "Red/N B 20270109T0600-20270109T0600 SKIP" => "the window must end after it starts"
}
