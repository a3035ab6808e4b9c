// These tests call the real Python reader, unless they set its answer.
import ./samples { town, weekend }

fn compare_codes(codes: [Text]) -> List<Disagreement> {
  of(codes.map(text => Record { line_number: 1, text }), town()).disagreements
}

test "the readers agree on every route, stretch and change in the town" {
  var codes = List<Text>()
  for route in ["Red/N", "Red/S", "Red/E", "Blue/E", "Blue/W", "Green/N", "Green/S"] {
    for change in ["SKIP", "ONLY", "VIA/Red", "VIA/Blue", "VIA/Green", "VIA/Pink", "VIA/Gray"] {
      for first in town().names.keys() {
        codes.push("{route} {first} {weekend} {change}")
        codes.append(town().names.keys().map(last => "{route} {first}-{last} {weekend} {change}"))
      }
    }
  }

  expect compare_codes(codes) == []
}

test "the readers agree on a notice with any one character changed, added or dropped" {
  code = each(
    "Red/N B-E 00010229T0600-20280229T2359 VIA/Blue",
    "Blue/W X 00010101T0000-99991231T2359 SKIP",
    "Red/S E-B {weekend} VIA/Blue",
  )
  var codes = List<Text>()
  for at in 0..code.size {
    for piece in [""] + " \t\r\u{b}\u{c}\u{a0}-/+039٣Ct".chars.map(c => "{c}") {
      codes.push(code[..at] + piece + code[at + 1..])
      codes.push(code[..at] + piece + code[at..])
    }
  }

  expect compare_codes(codes) == []
}

test "a disagreement shows both readings" {
  OldReader.read_each.answer_next([none])
  expect compare_codes(["Red/N B-F {weekend} SKIP"]).map(found => found.in_words()) == [
    """
      The readers disagree on line 1: Red/N B-F 20270109T0600-20270110T2200 SKIP
        old: refused
        new: Red/N from Sat 9 Jan 2027 06:00 until Sun 10 Jan 2027 22:00, stops ["A", "G"]
      """,
  ]
}
