// Writes the parts of sample records. This isn't a .tests file, so that test/'s scripts can use it.

import time { Date }

// Returns a JSON list, given the JSON for each item.
pub fn list_of(count: Size, item: fn(Int) -> Text) -> Text {
  "[{List.filled_by(count, i => item(i)).join(",")}]"
}

// `day` counts from 1970.
pub fn date_on(day: Int) -> Text { Date.from_day_number(day).text() }

// `second` counts from 1970.
pub fn timestamp_at(second: Int) -> Text {
  time.format(Moment.from_seconds(second)).replace(".000", "")
}
