import ./samples { all_weekend, read_in_town }

fn reason_for(a: Str, b: Str) -> Reason? {
  reason = contradiction(all_weekend(a), all_weekend(b))
  if reason != contradiction(all_weekend(b), all_weekend(a)) { panic("the order mattered") }
  reason
}

test reason_for {
  "Red/N A-C ONLY", "Red/N D-G ONLY"          => :no_track_left
  "Red/N A-C ONLY", "Red/N C-G ONLY"          => :no_track_left
  "Red/N A-D ONLY", "Red/N C-G ONLY"          => none
  "Red/N A-C ONLY", "Red/S G-D ONLY"          => none
  "Red/N B-E VIA/Blue", "Red/N C-E VIA/Green" => :two_diversions
  "Red/N B-E VIA/Blue", "Red/N E-G VIA/Green" => none
  "Red/N B-E VIA/Blue", "Red/N B-E VIA/Blue"  => none
  "Red/N A-D ONLY", "Red/N D-E SKIP"          => :end_removed
  "Red/N C-G ONLY", "Red/N C SKIP"            => :end_removed
  "Red/N A-D ONLY", "Red/N A-C SKIP"          => none
  "Red/N C-G ONLY", "Red/N G SKIP"            => none
  "Red/N A-D ONLY", "Red/N B-E VIA/Blue"      => :end_removed
  "Red/N B-E ONLY", "Red/N B-E VIA/Blue"      => none
  "Red/N B-E SKIP", "Red/N B-E VIA/Blue"      => none
}

fn periods(skip_window: Str) -> List<Text> {
  find_all([all_weekend("Red/N A-D ONLY"), read_in_town("Red/N D {skip_window} SKIP")])
    .map(clash => clash.period.in_words())
}

test periods {
  "20270110T2159-20270111T0500" => ["Sun 10 Jan 2027 21:59 until Sun 10 Jan 2027 22:00"]
  "20270109T0900-20270109T1000" => ["Sat 9 Jan 2027 09:00 until Sat 9 Jan 2027 10:00"]
  "20270110T2200-20270111T0500" => []
}

test "three notices that contradict each other make three clashes" {
  notices = ["Red/N A-B ONLY", "Red/N C-D ONLY", "Red/N E-F ONLY"].map(code => all_weekend(code))
  expect find_all(notices).size == 3
}
