// Each of these may be shown as the end of a line, so whoever wrote the file may have meant one.
table Ending          | characters: Str {
  line_feed           | "\n"
  return_and_feed     | "\r\n"
  carriage_return     | "\r"
  vertical_tab        | "\u{b}"
  form_feed           | "\u{c}"
  next_line           | "\u{85}"
  line_separator      | "\u{2028}"
  paragraph_separator | "\u{2029}"
}

type Line = record | comment | blank

test "every record is found on its own line, however the lines end" (lines: List<(Line, Ending)>) {
  var file: Text = each("", "\u{feff}"), expected = List<Record>()
  for index, (line, ending) in lines {
    file.add(match line {
      :record => " record {index}\t"
      :comment => "# comment {index}"
      :blank => " "
    })

    file.add(ending.characters)
    if line is :record {
      expected.push(Record { line_number: index + 1, text: "record {index}" })
    }
  }

  expect split(file) == expected
}
