import ./samples { ride, transit_of, walk }

test "a way takes its walks' minutes, 5 for each train and 2 for each stop" {
  transit = transit_of("ABCD DCBA", "ED4")
  expect transit.minutes([ride(0, "B")], "A", "B") == 7
  expect transit.minutes([ride(0, "D"), walk(4, "E")], "A", "E") == 15
  expect transit.minutes([walk(4, "D"), ride(1, "B"), ride(0, "C")], "E", "C") == 20
}

test "a way has no time if a step can't be taken, or it ends somewhere else" {
  transit = transit_of("ABD", "BC4")
  expect transit.minutes([ride(0, "C")], "A", "C") is none
  expect transit.minutes([ride(0, "D")], "C", "D") is none
  expect transit.minutes([ride(0, "A")], "D", "A") is none
  expect transit.minutes([ride(1, "B")], "A", "B") is none
  expect transit.minutes([walk(4, "C")], "A", "C") is none
  expect transit.minutes([walk(3, "C")], "B", "C") is none
  expect transit.minutes([ride(0, "B")], "A", "D") is none
}

test "a rider boards at a station's last call, and leaves at the next call at another" {
  transit = transit_of("AXBCXE")
  expect transit.minutes([ride(0, "B")], "X", "B") is none
  expect transit.minutes([ride(0, "E")], "X", "E") == 7
  expect transit.minutes([ride(0, "X"), ride(0, "E")], "A", "E") == 14
}
