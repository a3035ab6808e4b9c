// Decides the name that posters show for each station. Trains may stop at just one of two stations
// that share a name, so each of those is shown with its code.
import unicode
import ./network { Station }

pub type Names = Map<Station, Text>

// Even with codes, a rider could take `station` for `other`, which would be shown as `shown_as`.
pub data MixUp { station: Station, other: Station, shown_as: Text }

// No two stations are shown under the same name.
pub spec fn are_distinct(names: Names) -> Bool {
  every a, name in names {
    every b, other in names { a == b or comparison_key(name) != comparison_key(other) }
  }
}

// Takes the names as they're written in the network file, and returns them as posters show them.
// Fails with a MixUp if codes can't tell the stations apart.
pub fn tell_apart(written: Names) -> Names {
  claim if succeeds { are_distinct(result) }
  claim if succeeds {
    every station, _ in written { result.has(station) }
  }

  shown = with_codes(written)
  check_against_written(shown, written)
  check_distinct(shown)
  shown
}

// Adds its station's code to each name that's shared.
fn with_codes(written: Names) -> Names {
  var counts = Map<Text, Int>(), shown = copy written
  for _, name in written { counts.increment(comparison_key(name)) }
  for station, edit name in shown {
    if counts.get(comparison_key(name)) != 1 { name.add(" ({station})") }
  }

  shown
}

// A name with its code mustn't match another station's written name, as "Airport (T1)" might. That
// other station is the one that's refused.
fn check_against_written(shown: Names, written: Names) {
  var coded = Map<Text, Station>()
  for station, name in shown {
    if written.get(station) != name { coded[comparison_key(name)] = station }
  }

  for station, name in written {
    if coded.get(comparison_key(name)) is some(other) { fail mix_up(station, other, shown) }
  }
}

// Two names that both get codes can still match, as they do if the codes are T1 and t1. The earlier
// station is the one that's refused.
fn check_distinct(shown: Names) {
  claim if succeeds { are_distinct(shown) }

  var seen = Map<Text, Station>()
  for station, name in shown {
    invariant every done, its_name in shown {
      _rest.has(done) or seen.get(comparison_key(its_name)) == done
    }

    key = comparison_key(name)
    if seen.get(key) is some(earlier) { fail mix_up(earlier, station, shown) }
    seen[key] = station
  }
}

fn mix_up(station: Station, other: Station, shown: Names) -> MixUp {
  MixUp { station, other, shown_as: shown.get(other) else panic("every station has a name") }
}

pub fn MixUp.in_words(self) -> Text {
  "{@station} could be mistaken for {@other}, which would be shown as {@shown_as}"
}

// Two names match if their keys are equal. A key leaves out the differences in typing that a rider
// wouldn't notice: case, spaces, punctuation and invisible characters.
fn comparison_key(name: Str) -> Text {
  var kept = ""
  for c in unicode.nfc(name).chars {
    if not (c.is_space() or is_punctuation(c) or is_invisible(c)) { kept.push_char(c) }
  }

  unicode.name_key(kept)
}

// People also type these three as apostrophes, though Unicode doesn't call them punctuation.
fn is_punctuation(c: Char) -> Bool {
  unicode.category(c).label.starts_with("P") or c is '`' | '\u{b4}' | '\u{2bc}'
}

// U+2800 is the blank Braille pattern.
fn is_invisible(c: Char) -> Bool {
  unicode.is_default_ignorable(c) or unicode.category(c) is :format or c == '\u{2800}'
}
