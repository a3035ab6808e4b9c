// Posters where two diversions cross, so that a line's trains meet one station at two points.
import server/scenarios
import /src/samples { lettered_stations }
import ./helpers { sentences_at }

with scenarios

test "where two diversions cross, a rider is told to take the other direction" {
  network = "{lettered_stations("ABCDX")}line Red N A B C D\nline Blue N A X C\nline Pink N C X D"
  expect sentences_at("X", network, ["Red/N A-C * VIA/Blue", "Red/S D-C * VIA/Pink"])
    .contains("Trains stop here. Then: C, D.\n    For B: take Red southbound.\n")
}

// Blue and Pink cross at X, so diverted Red trains can come to it from either end of their line.
fn crossing_lines() -> Text {
  "{lettered_stations("ABCDEX")}line Red N A B C D E\nline Blue N A X B\nline Pink N D X E"
}

// With these, Blue's and Pink's own trains stop only at X, so they give riders no other way.
const closures: List<Str> = [
  "Blue/N A * SKIP", "Blue/N B * SKIP", "Blue/S A * SKIP", "Blue/S B * SKIP",
  "Pink/N D * SKIP", "Pink/N E * SKIP", "Pink/S D * SKIP", "Pink/S E * SKIP",
]

test "a journey that takes four trains isn't called impossible" {
  // A rider can go north to C, south to A, north to X and south to D.
  notices = ["Red/N A-B * VIA/Blue", "Red/N A-C * ONLY", "Red/S E-D * VIA/Pink", "Red/S B * SKIP"]
  page = sentences_at("B", crossing_lines(), closures + notices)
  expect page.contains("For D: ask staff, as there is only a roundabout way.\n")
  expect page.contains("For E: doubling back will NOT work.\n")
}

test "a journey on two trains of one direction isn't called impossible" {
  // A rider can go south to X, and catch a southbound train there that has yet to reach D and C.
  notices = ["Red/N A-D * SKIP", "Red/S E-D * VIA/Pink", "Red/S B-A * VIA/Blue"]
  page = sentences_at("B", crossing_lines(), closures + notices)
  expect page.contains("For C, D: ask staff, as there is only a roundabout way.\n")
  expect page.contains("For E: doubling back will NOT work.\n")
}

test "a rider is warned where a train may have already made its next stops" {
  // Trains run A X B C D X E, so only half of those at X are going to B.
  notices = closures + ["Red/N A-B * VIA/Blue", "Red/N D-E * VIA/Pink"]
  expect sentences_at("X", crossing_lines(), notices).contains(
    "Then: B, C, D, X, E.\n    Check before you board, as each train stops here more than once. The last time, it goes on ONLY to E.\n"
  )
  expect sentences_at("X", crossing_lines(), notices + ["Red/N E * SKIP"])
    .contains("The last time, it makes NO more stops.\n")
}
