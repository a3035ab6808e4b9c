const two_stations = "station A Old  Town\nstation B Zoo\n"

test "a line gives a route in each direction" {
  network = Network.parse("{two_stations}line Red W A B")
  expect network.name("A") == "Old Town"
  expect network.routes == [
    Route { line: "Red", heading: :west, stations: ["A", "B"] },
    Route { line: "Red", heading: :east, stations: ["B", "A"] },
  ]
}

fn refusal(more_records: Str) -> Text {
  _ = Network.parse(two_stations + more_records) catch e { return "{e.line_number}: {e.reason}" }
  "accepted"
}

test refusal {
  "station A Again"                                   => "3: there's already a station A"
  "station C-1 Dock"                                  => "3: C-1 must be only ASCII letters and digits"
  "station C Do\u{1b}ck"                              => "3: the name has a character that can't be printed"
  "station C Zoo\nstation D zoo c\nstation E Zoo (B)" => "4: D could be mistaken for C, which would be shown as Zoo (C)"
  "station b Zoo"                                     => "2: B could be mistaken for b, which would be shown as Zoo (b)"
  "station C Zoo (B)"                                 => "accepted"
  "line Red/2 N A B"                                  => "3: Red/2 must be only ASCII letters and digits"
  "line Red Up A B"                                   => "3: Up isn't N, S, E or W"
  "line Red N A C"                                    => "3: there's no station C above this line"
  "line Red N A B A"                                  => "3: A is on the line twice"
  "line Red N A B\nline Red S B A"                    => "4: there's already a line Red"
}

test "a walk takes from 1 to 60 minutes" {
  minutes = each(1, 60)
  expect Network.parse("{two_stations}walk B A {minutes}").walks
    == [Walk { a: "B", b: "A", minutes }]
  expect refusal("walk A B {each("0", "61", "-4", "+4", "4.5", "four", "18446744073709551620")}")
    .ends_with(" isn't a whole number of minutes from 1 to 60")
}

test "a walk joins two different stations that are named above it, and is given once" {
  expect refusal(each("walk A C 4", "walk C A 4\nstation C Dock"))
    == "3: there's no station C above this line"
  expect refusal("walk A A 4") == "3: a walk needs two different stations"
  expect refusal("walk A B 4\nwalk A B 4") == "4: there's already a walk between A and B"
  expect refusal("walk A B 60\nwalk B A 5") == "4: there's already a walk between B and A"
  expect refusal(each("walk A B", "walk A B 4 min")).starts_with("3: expected")
}

test "a record that's too short, or of no known kind, is refused" {
  expect refusal(each("station C", "line Red N A", "depot D Yard")).starts_with("3: expected")
}

// A rider would take spellings of one place for the same name.
table Spelling      | typed: Str              | place: Int {
  plain             | "Café Row"              | 1
  capitals          | "CAFÉ ROW"              | 1
  separate_accent   | "Cafe\u{301} Row"       | 1
  no_break_space    | "Café\u{a0}Row"         | 1
  one_word          | "Caférow"               | 1
  hyphen            | "Café-Row."             | 1
  split_accent      | "Cafe\u{ad}\u{301} Row" | 1
  shorter           | "Café"                  | 2
  other             | "Zoo"                   | 3
  straight          | "Jo's"                  | 4
  curly             | "Jo’s"                  | 4
  backtick          | "Jo`s"                  | 4
  acute             | "Jo\u{b4}s"             | 4
  modifier_letter   | "Jo\u{2bc}s"            | 4
  braille_blank     | "Jo\u{2800}s"           | 4
  no_accent         | "Cafe Row"              | 5
  digit             | "Zoo 2"                 | 6
  symbol            | "Zoo +"                 | 7
  cyrillic          | "Парк"                  | 8
  cyrillic_capitals | "«ПАРК»"                | 8
  chinese           | "公园"                  | 9
}

test "a name is shown with its code just when another station shares it" (
  spellings: List<Spelling>,
) {
  var file = ""
  for index, spelling in spellings { file.add("station S{index} {spelling.typed}\n") }

  network = Network.parse(file)
  for index, spelling in spellings {
    is_shared = spellings.count(other => other.place == spelling.place) > 1
    code = if is_shared { " (S{index})" } else { "" }
    expect network.name("S{index}") == "{spelling.typed}{code}"
  }
}

test "no space, punctuation or invisible character tells two names apart" {
  kind = each("White_Space", "Punctuation", "Default_Ignorable_Code_Point", "Format")
  ranges = unicode.property_ranges(kind) else panic("Unicode has this property")
  for range in ranges.chunks(2) {
    for point in range[0]..=range[1] {
      extra = Char.of(u32(point)) else panic("the property only has characters")
      if extra.is_unsafe_to_print() { continue }  // It can't be in a name.

      network = Network.parse("station A Western\nstation B West{extra}ern")
      expect (network.name("A"), network.name("B")) == ("Western (A)", "West{extra}ern (B)")
    }
  }
}

// Some of these names already end in a code, and `letters` is what a rider takes in.
table PierName | typed: Str     | letters: Str {
  bare         | "Pier"         | "pier"
  bracketed    | "Pier (A)"     | "piera"
  run_together | "PIERB"        | "pierb"
  twice        | "Pier (A) (B)" | "pierab"
  other        | "Zoo"          | "zoo"
}

data Pier { line_number: Int, code: Text, name: PierName }

test "a network is refused just when a code makes two names match" (names: [PierName?; 5]) {
  codes = ["B", "A", "C", "AB", "a"]
  var file = "", piers = List<Pier>()
  for index, name in names {
    if name is some(given) {
      file.add("station {codes[index]} {given.typed}")
      piers.push(Pier { line_number: index + 1, code: codes[index], name: given })
    }

    file.add("\n")
  }

  shown = piers.map(pier => {
    is_shared = piers.count(other => other.name == pier.name) > 1
    (is_shared, "{pier.name.letters}{if is_shared { pier.code.lower_ascii() } else { "" }}")
  })

  coded = shown.filter_map(((is_shared, letters)) => if is_shared { letters } else { none })
  mistaken = piers.first_where(pier => coded.has(pier.name.letters))
  _ = Network.parse(file) catch e {
    if mistaken is some(pier) {
      expect e.line_number == pier.line_number
    } else {
      at = piers.find_where(pier => pier.line_number == e.line_number)
        else panic("it's a station's")
      expect shown[at + 1..].has(shown[at])
    }

    return
  }

  expect mistaken is none and Set.of(coded).size == coded.size
}
