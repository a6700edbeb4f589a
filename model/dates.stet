// Dates and timestamps, as a record writes them.
//
// A date is a whole text such as 2026-12-01, on a real day in the years 0000 to 9999. A timestamp
// is one such as 2026-12-01T22:15:00Z, with a real date and time, in the years 0001 to 9999.

import time { Date }
import ./pattern { Pattern }
import ./record { Value }

// A day is a count of days since 1970.
pub const first_day = -719_528   // 0000-01-01
pub const day_count = 3_652_425  // Through 9999-12-31.

// Returns none if the value isn't a date.
pub fn day_of(value: Value) -> Int? {
  :text(text) = value else return none
  (try Date.parse(text)).day_number()
}

pub fn date_text(day: Int) -> Text { Date.from_day_number(day).text() }

pub fn holds_date(value: Value) -> Bool { day_of(value) is not none }

pub fn holds_timestamp(value: Value) -> Bool { value is :text(text) and is_timestamp(text) }

const timestamp_length = 20

fn is_timestamp(text: Str) -> Bool {
  bytes = text.bytes
  if bytes.size != timestamp_length { return false }
  if [bytes[10], bytes[13], bytes[16], bytes[19]] != ['T', ':', ':', 'Z'] { return false }
  date = Date.parse(bytes[..10]) else return false
  date.year >= 1
    and is_below(bytes[11..13], 24)
    and is_below(bytes[14..16], 60)
    and is_below(bytes[17..19], 60)
}

fn is_below(digits: [u8], end: u64) -> Bool { digits.to_u64() is some(number) and number < end }

// Matches just the timestamps, so that one can be spelled to suit other patterns and limits too.
pub const timestamp_pattern = Pattern.parse(
  "({year}-{usual_day}|{leap_year}-02-29)T{time_of_day}Z"
) catch _ {
  panic("the pattern is valid")
}

// Matches just the real dates, which unlike timestamps can be in the year 0000.
pub const date_pattern = Pattern.parse(
  "\\d\\d\\d\\d-{usual_day}|({leap_year}|0000)-02-29"
) catch _ {
  panic("the pattern is valid")
}

const year = `(000[1-9]|00[1-9]\d|0[1-9]\d\d|[1-9]\d\d\d)`
const multiple_of_four = `(0[48]|[2468][048]|[13579][26])`
const leap_year = "(\\d\\d{multiple_of_four}|{multiple_of_four}00)"

const usual_day =
  `((0[1-9]|1[0-2])-(0[1-9]|1\d|2[0-8])|(0[13-9]|1[0-2])-(29|30)|(0[13578]|1[02])-31)`

const time_of_day = `([01]\d|2[0-3]):[0-5]\d:[0-5]\d`
