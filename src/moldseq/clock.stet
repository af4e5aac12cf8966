// The command's times: minutes since 1970 on the plant's wall clock, with no time zone.
import moldseq { Time }
import time

const minutes_per_day = 24 * 60

// Reads "2027-01-06 08:30". A T may stand for the space, and ":00" seconds may follow.
pub fn parse(text: Str) -> Time? {
  (day, rest) = text.cut(if text.has('T') { 'T' } else { ' ' })
  of_day = try time.TimeOfDay.parse(try rest)
  if of_day.second != 0 or of_day.ms != 0 { return none }
  (try time.Date.parse(day)).day_number() * minutes_per_day + of_day.hour * 60 + of_day.minute
}

// A date alone means the end of that day.
pub fn parse_due(text: Str) -> Time? {
  date = time.Date.parse(text) else return parse(text)
  (date.day_number() + 1) * minutes_per_day
}

// Returns none for a time outside the years 0 to 9999.
pub fn format(minutes: Int) -> Text? {
  date = time.Date.from_day_number(try time.DayNumber.of(minutes.floor_div(minutes_per_day)))
  of_day = minutes.floor_mod(minutes_per_day)
  "{date} {(of_day / 60).zero_pad(2)}:{(of_day % 60).zero_pad(2)}"
}

expect parse("1970-01-02 01:05") == 1505
expect parse("1970-01-02T01:05:00") == 1505
expect parse("1970-01-02 01:05:30") is none
expect parse("1970-01-02") is none
expect parse("2027-02-29 08:00") is none
expect parse_due("2027-01-31") == parse("2027-02-01 00:00")
expect format(-1) == "1969-12-31 23:59"

test "a time reads back as it's printed" (minutes: Time) {
  if format(minutes) is some(text) { expect parse(text) == minutes }
}
