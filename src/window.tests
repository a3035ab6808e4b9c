fn reread(text: Str) -> Text? { parse_moment(text).map(moment => moment_in_words(moment)) }

test reread {
  "20270109T0600" => "Sat 9 Jan 2027 06:00"
  "20280229T2359" => "Tue 29 Feb 2028 23:59"
  "00010101T0000" => "Mon 1 Jan 1 00:00"
  "99991231T2359" => "Fri 31 Dec 9999 23:59"
  "00000101T0000" => none
  "20270229T0600" => none
  "20270109T2400" => none
  "20270109T0660" => none
  "20270109 0600" => none
  "2027010éT060"  => none
  ""              => none
}
