// Dates and timestamps are both held as seconds since 1970. A date stands for its midnight.
import time

pub const day = 86_400

// A column's values are `step` seconds apart.
pub table Precision | step: Step {
  date              | day
  timestamp         | 1
}

pub type Step = Int where it == 1 or it == day

// The years 1 to 9999, which databases agree on.
pub const first_second = -62_135_596_800
pub const last_second = 253_402_300_799

// Reads a date such as 2024-02-29.
pub fn midnight_of(word: Str) -> Int? {
  date = try time.Date.parse(word)
  if date.year >= 1 { date.day_number() * day } else { none }
}

pub fn Precision.text(self, seconds: Int) -> Text {
  date = time.Date.from_day_number(seconds.floor_div(day))
  if self is :date { return "{date}" }
  of_day = seconds.floor_mod(day)
  parts = [of_day / 3600, of_day / 60 % 60, of_day % 60]
  "{date} {parts.map(part => part.zero_pad(2)).join(":")}"
}

pub table Unit | seconds: Int {
  day          | 86_400
  hour         | 3600
  minute       | 60
  second       | 1
}

// Uses the largest unit that's exact.
pub fn duration_text(seconds: Int) -> Text {
  unit = Unit.all.first_where(unit => seconds % unit.seconds == 0) else panic("a second divides it")
  (seconds / unit.seconds).with_noun(unit.name, "{unit.name}s")
}

test midnight_of {
  "1970-01-02" => day
  "0001-01-01" => first_second
  "0000-12-31" => none
  "2023-02-29" => none
}

expect Precision.date.text(first_second) == "0001-01-01"
expect Precision.timestamp.text(last_second) == "9999-12-31 23:59:59"
expect Precision.timestamp.text(-day + 3723) == "1969-12-31 01:02:03"
