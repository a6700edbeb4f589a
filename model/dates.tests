test "a timestamp can be at any real time in the years 0001 to 9999" {
  text = each(
    "0001-01-01T00:00:00Z",
    "9999-12-31T23:59:59Z",
    "2024-02-29T08:00:00Z",
    "2000-02-29T19:09:50Z",
  )

  expect is_timestamp(text) and timestamp_pattern.matches(text)
}

test "no other text is a timestamp" {
  text = each(
    "",
    "2026-11-30",
    "0000-12-31T23:59:59Z",
    "2026-02-30T09:14:07Z",
    "1900-02-29T09:14:07Z",
    "2026-11-30T24:00:00Z",
    "2026-11-30T09:60:07Z",
    "2016-12-31T23:59:60Z",
    "2026-11-30 09:14:07",
    "2026-11-30 09:14:07Z",
    "2026-11-30t09:14:07Z",
    "2026-11-30T09:14:07z",
    "2026-11-30X09:14:07Z",
    "2026-11-30T09:14:07A",
    "2026-11-30T09:14:07+01:00",
    "2026-11-30T09:14:07.5Z",
    "2026-11-30T09:14:07Z\n",
    "2026-11-30T09.14:07Z",
    "2026-11-30T09:14.07Z",
    "2026/11/30T09:14:07Z",
    "+026-11-30T09:14:07Z",
    "2026-11-30T 9:14:07Z",
    "2026-11-30T+9:14:07Z",
    "2026-11-3é09:14:07Z",
  )

  expect not is_timestamp(text) and not timestamp_pattern.matches(text)
}

// Counts the numbers below `end` that are written as timestamps, and expects the pattern to agree.
fn count_timestamps(end: Int, written: fn(Int) -> Text) -> Int {
  texts = List.filled_by(end, n => written(n))
  for text in texts { expect timestamp_pattern.matches(text) == is_timestamp(text) }
  texts.count(text => is_timestamp(text))
}

test "the pattern knows every year, and which are leap years" {
  expect count_timestamps(10_000, n => "{n.zero_pad(4)}-02-28T00:00:00Z") == 9_999
  expect count_timestamps(10_000, n => "{n.zero_pad(4)}-02-29T00:00:00Z") == 2_424
}

fn two_parts(n: Int, separator: Str) -> Text {
  "{(n / 100).zero_pad(2)}{separator}{(n % 100).zero_pad(2)}"
}

test "the pattern knows every day of a year" {
  expect count_timestamps(10_000, n => "2026-{two_parts(n, "-")}T00:00:00Z") == 365
  expect count_timestamps(10_000, n => "2024-{two_parts(n, "-")}T00:00:00Z") == 366
}

test "the pattern knows every time of day" {
  expect count_timestamps(10_000, n => "2026-11-30T{two_parts(n, ":")}:00Z") == 24 * 60
  expect count_timestamps(10_000, n => "2026-11-30T23:{two_parts(n, ":")}Z") == 60 * 60
}
