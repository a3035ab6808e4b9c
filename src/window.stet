// Periods of time. A Moment here holds the local clock's reading as if it were UTC, since the
// shorthand has no time zone.
import time

// The start is inside the window, and the end isn't.
pub data Window { start: Moment, end: Moment } where start < end

pub fn Window.has(self, moment: Moment) -> Bool { @start <= moment < @end }

// Returns the time that's in both windows, or none if there isn't any.
pub fn Window.overlap(self, other: Window) -> Window? {
  claim every moment: Moment {
    (result is some(both) and both.has(moment)) == (@has(moment) and other.has(moment))
  }

  start = max(@start, other.start)
  end = min(@end, other.end)
  if start < end { Window { start, end } } else { none }
}

// Each window ends before, or just as, any later one starts. So no two overlap.
pub spec fn are_in_order(windows: [Window]) -> Bool {
  every j in 0..windows.size {
    every i in 0..j { windows[i].end <= windows[j].start }
  }
}

pub fn Window.in_words(self) -> Text { "{moment_in_words(@start)} until {moment_in_words(@end)}" }

// Reads a time such as 20270109T0600.
pub fn parse_moment(text: Str) -> Moment? {
  digits = text.bytes
  if digits.size != 13 or digits[8] != 'T' { return none }

  year = try digits[..4].parse_digits(10)
  if year == 0 { return none }  // The old reader's calendar has no year 0.

  date =
    try time.Date.of(year, try digits[4..6].parse_digits(10), try digits[6..8].parse_digits(10))
  clock =
    try time.TimeOfDay.of(try digits[9..11].parse_digits(10), try digits[11..].parse_digits(10), 0)
  date.at(clock)
}

const weekdays: [Str; 7] = ["Mon", "Tue", "Wed", "Thu", "Fri", "Sat", "Sun"]

pub fn moment_in_words(moment: Moment) -> Text {
  date = time.date(moment)
  clock = time.time_of_day(moment)
  weekday = weekdays[date.weekday() - 1]
  month = time.month_names[date.month - 1].first_bytes(3)
  "{weekday} {date.day} {month} {date.year} {clock.hour.zero_pad(2)}:{clock.minute.zero_pad(2)}"
}
