// What the network file and the notices file have in common: a record on each line, and comments.

pub data Record { line_number: Int, text: Text }
pub data BadRecord { line_number: Int, reason: Text }

// Returns the lines that are neither blank nor comments, trimmed.
pub fn split(file: Str) -> List<Record> {
  var records = List<Record>()
  for index, line in file.lines() {
    text = line.trim()
    if not text.is_empty() and not text.starts_with("#") {
      records.push(Record { line_number: index + 1, text })
    }
  }

  records
}

pub fn Record.refused(self, reason: Str) -> BadRecord {
  BadRecord { line_number: @line_number, reason }
}

expect split("# note\n\n a b \r\n  # note\nc")
  == [Record { line_number: 3, text: "a b" }, Record { line_number: 5, text: "c" }]
