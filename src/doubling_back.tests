// Each letter is a station, and the rider is going from B to D.
fn plan_for(ahead: Str, back: Str) -> Plan? {
  find_plan(ahead.chars.map(c => "{c}"), back.chars.map(c => "{c}"), "B", "D")
}

test "a rider changes at the nearest station where both trains stop" {
  expect plan_for("ABCEF", "FEDCBA") == :ride_past("E")
  expect plan_for("ABCEF", "FDCBA") == :ride_past("F")
  expect plan_for("ACDE", "EDCBA") == :go_back("A")
  expect plan_for("AE", "EDCBA") == :go_back_and_past("A", "E")
}

test "a rider can change on a diversion that both directions take" {
  expect plan_for("ABXE", "EXDBA") == :ride_past("X")
}

test "a rider doesn't change at all if the other direction goes straight there" {
  expect plan_for(each("ABEF", "AB", "ABCBE"), "FBEDCA") == :take_back
}

test "there's no plan if a train on the way wouldn't stop" {
  expect plan_for("ABC", "EDCBA") is none
  expect plan_for("ABCE", "ECBA") is none
  expect plan_for("ABCE", "DCBA") is none
  expect plan_for("CDE", "EDCBA") is none
  expect plan_for("ACDE", "EDCA") is none
  expect plan_for("", "") is none
}
