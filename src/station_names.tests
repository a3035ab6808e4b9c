import ./network { Network }

// A rider would take spellings of one place for the same name.
table Spelling      | typed: Str              | place: Int {
  plain             | "Café Row"              | 1
  capitals          | "CAFÉ ROW"              | 1
  separate_accent   | "Cafe\u{301} Row"       | 1
  no_break_space    | "Café\u{a0}Row"         | 1
  one_word          | "Caférow"               | 1
  hyphen            | "Café-Row."             | 1
  split_accent      | "Cafe\u{ad}\u{301} Row" | 1
  shorter           | "Café"                  | 2
  other             | "Zoo"                   | 3
  straight          | "Jo's"                  | 4
  curly             | "Jo’s"                  | 4
  backtick          | "Jo`s"                  | 4
  acute             | "Jo\u{b4}s"             | 4
  modifier_letter   | "Jo\u{2bc}s"            | 4
  braille_blank     | "Jo\u{2800}s"           | 4
  no_accent         | "Cafe Row"              | 5
  digit             | "Zoo 2"                 | 6
  symbol            | "Zoo +"                 | 7
  cyrillic          | "Парк"                  | 8
  cyrillic_capitals | "«ПАРК»"                | 8
  chinese           | "公园"                  | 9
}

test "a name is shown with its code just when another station shares it" (
  spellings: List<Spelling>,
) {
  var file = ""
  for index, spelling in spellings { file.add("station S{index} {spelling.typed}\n") }

  network = Network.parse(file)
  for index, spelling in spellings {
    is_shared = spellings.count(other => other.place == spelling.place) > 1
    code = if is_shared { " (S{index})" } else { "" }
    expect network.name("S{index}") == "{spelling.typed}{code}"
  }
}

test "no space, punctuation or invisible character tells two names apart" {
  kind = each("White_Space", "Punctuation", "Default_Ignorable_Code_Point", "Format")
  ranges = unicode.property_ranges(kind) else panic("Unicode has this property")
  for range in ranges.chunks(2) {
    for point in range[0]..=range[1] {
      extra = Char.of(u32(point)) else panic("the property only has characters")
      if extra.is_unsafe_to_print() { continue }  // It can't be in a name.

      network = Network.parse("station A Western\nstation B West{extra}ern")
      expect (network.name("A"), network.name("B")) == ("Western (A)", "West{extra}ern (B)")
    }
  }
}

// Some of these names already end in a code, and `letters` is what a rider takes in.
table PierName | typed: Str     | letters: Str {
  bare         | "Pier"         | "pier"
  bracketed    | "Pier (A)"     | "piera"
  run_together | "PIERB"        | "pierb"
  twice        | "Pier (A) (B)" | "pierab"
  other        | "Zoo"          | "zoo"
}

data Pier { line_number: Int, code: Text, name: PierName }

test "a network is refused just when a code makes two names match" (names: [PierName?; 5]) {
  codes = ["B", "A", "C", "AB", "a"]
  var file = "", piers = List<Pier>()
  for index, name in names {
    if name is some(given) {
      file.add("station {codes[index]} {given.typed}")
      piers.push(Pier { line_number: index + 1, code: codes[index], name: given })
    }

    file.add("\n")
  }

  shown = piers.map(pier => {
    is_shared = piers.count(other => other.name == pier.name) > 1
    (is_shared, "{pier.name.letters}{if is_shared { pier.code.lower_ascii() } else { "" }}")
  })

  coded = shown.filter_map(((is_shared, letters)) => if is_shared { letters } else { none })
  mistaken = piers.first_where(pier => coded.has(pier.name.letters))
  _ = Network.parse(file) catch e {
    if mistaken is some(pier) {
      expect e.line_number == pier.line_number
    } else {
      at = piers.find_where(pier => pier.line_number == e.line_number)
        else panic("it's a station's")
      expect shown[at + 1..].has(shown[at])
    }

    return
  }

  expect mistaken is none and Set.of(coded).size == coded.size
}
