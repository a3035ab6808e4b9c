// Posters whose sentences have four or more destinations.
import server/scenarios { run_command, write_file }
import ./main

const gold = """
  station A Abbey
  station B Bridge
  station C Castle
  station D Dale
  station E Elm
  station F Ferry
  station G Grove
  station H Hill
  station I Island
  station J Junction
  line Gold E A B C D E F G H I J

  """

// Bridge's poster, with each sentence on one row. A notice's * stands for all of Saturday daytime.
fn poster_at_bridge(more_network: Str, notices: [Str]) -> Text {
  write_file("network", gold + more_network)
  write_file("notices", notices.join("\n").replace("*", "20270109T0600-20270109T1800"))
  run_command("posters network notices --station B").stdout.replace("\n      ", " ")
}

test "a range never has riders leave a train where it doesn't stop" with scenarios {
  scenarios.run(main.main, autostart: false, () => {
    page = poster_at_bridge("", ["Gold/E B * SKIP", "Gold/E E * SKIP", "Gold/W E * SKIP"])
    expect page.contains(
      "For Castle, Dale, Ferry, Grove, Hill, Island, Junction: ride Gold westbound to Abbey, then take Gold eastbound.\n    For Elm: doubling back will NOT work.\n"
    )
  })
}

test "a range never gives a dead end for a station that riders can get to" with scenarios {
  scenarios.run(main.main, autostart: false, () => {
    skips = ["Gold/E C-D * SKIP", "Gold/E F-G * SKIP"]
    expect poster_at_bridge("", skips + ["Gold/W G-C * SKIP"])
      .contains("For Castle, Dale, Ferry, Grove: doubling back will NOT work.\n")
    expect poster_at_bridge("", skips + ["Gold/W J-G * ONLY", "Gold/W D-A * ONLY"])
      .contains("For Castle, Dale, Ferry, Grove: ask staff, as Gold westbound is not confirmed.\n")
    expect poster_at_bridge("walk B E 9", ["Gold/E C-G * SKIP", "Gold/W G-C * SKIP"]).contains(
      "For Castle, Dale, Ferry, Grove: doubling back will NOT work.\n    For Elm: walk 9 min.\n"
    )
  })
}

test "a range never sends riders round to a station where their train stops" with scenarios {
  scenarios.run(main.main, autostart: false, () => {
    notices = ["Gold/E C-D * SKIP", "Gold/E F-G * SKIP", "Gold/W G-C * SKIP"]
    expect poster_at_bridge("line Gray E B C D E F G", notices).contains(
      "Then: Elm, Hill, Island, Junction.\n    For Castle, Dale, Ferry, Grove: take Gray eastbound.\n"
    )
  })
}
