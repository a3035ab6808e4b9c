// What the network file and the notices file have in common: a record on each line, and comments.

pub data Record { line_number: Int, text: Text }
pub data BadRecord { line_number: Int, reason: Text }

// Returns the lines that are neither blank nor comments, trimmed.
pub fn split(file: Str) -> List<Record> {
  var records = List<Record>()
  for index, line in with_line_feeds(file).lines() {
    text = line.trim()
    if not text.is_empty() and not text.starts_with("#") {
      records.push(Record { line_number: index + 1, text })
    }
  }

  records
}

// CR LF has to come before CR, or it would end two lines.
const other_endings: [Str; 7] = ["\r\n", "\r", "\u{b}", "\u{c}", "\u{85}", "\u{2028}", "\u{2029}"]

// If a line's ending were missed, a comment would hide the records after it.
fn with_line_feeds(file: Str) -> Text {
  var text: Text = file
  for ending in other_endings { text = text.replace(ending, "\n") }
  text
}

pub fn Record.refused(self, reason: Str) -> BadRecord {
  BadRecord { line_number: @line_number, reason }
}

expect split("# note\n\n a b \r\n  # note\nc")
  == [Record { line_number: 3, text: "a b" }, Record { line_number: 5, text: "c" }]
