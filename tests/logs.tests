// Timestamps that are in order, by themselves or among other texts.

import json
import ./helpers { given_up, substitute_for, texts_of, unchanged }
import ./plain { is_plain_timestamp }
import ./samples { timestamp_at }

const in_order: List<(Str, Str)> = [("", `{"ascending":"*"}`)]

// Returns timestamps from 2026-12-01T00:00:00Z on.
fn log_of(count: Size, seconds_apart: Int = 60) -> List<Text> {
  List.filled_by(count, i => timestamp_at(1_796_083_200 + seconds_apart * i))
}

fn with_swaps(take log: List<Text>) -> List<Text> {
  for i in 1..log.size by 10 { log.swap(i - 1, i) }
  log
}

test "a log of 3,000 timestamps goes down only where it did" {
  var log = log_of(3_000)
  expect log[0] == "2026-12-01T00:00:00Z"
  log.swap(99, 100)
  record = json.encode(log)
  made = substitute_for(record, in_order, 1, are_near: each(false, true))
  times = texts_of(made)
  expect times.size == 3_000 and times.all(text => is_plain_timestamp(:text(text)))
  expect not made.is_budget_spent and unchanged(made).is_empty()
  for i in 1..3_000 { expect (times[i] < times[i - 1]) == (i == 100) }
}

test "a log is all invented when it nearly fills its hour, or its list" {
  listed = `{"one_of":` + json.encode(log_of(1_000, 1)) + "}"
  check = each(`{"pattern":"2026-12-01T00.*"}`, listed)
  record = json.encode(with_swaps(log_of(900, 1)))
  expect given_up(record, in_order + [("/*", check[..])], 1, each(false, true)).is_empty()
}

// Every other entry of a log has its end replaced.
fn mixed_log(kept_length: Size, ending: Str) -> List<Text> {
  var log = log_of(200, 86_400)
  for i in 1..log.size by 2 { log[i] = "{log[i][..kept_length]}{ending}" }
  with_swaps(log)
}

test "a log is all invented when half of it isn't timestamps" {
  (kept_length, ending) = each((19, "+01:00"), (17, "61Z"), (10, " 09:14:07"), (10, ""), (0, "n/a"))
  check = each(`"present"`, `"date"`, `{"pattern":"\\d{4}-\\d\\d-\\d\\dT.*Z"}`)
  record = json.encode(mixed_log(kept_length, ending))
  expect given_up(record, in_order + [("/*", check)], each(0..2), each(false, true)).is_empty()
}

test "the other texts in a log aren't dealt its timestamps" {
  log = mixed_log(19, "+01:00")
  made = substitute_for(json.encode(log), in_order, each(0..3))
  for i, text in texts_of(made) {
    expect is_plain_timestamp(:text(text)) == is_plain_timestamp(:text(log[i]))
  }
}

test "a log is all invented between texts whose limits leave out every timestamp" {
  (low, high) = (List.filled_by(100, i => "#{100 + i}"), List.filled_by(100, i => "x{100 + i}"))
  checks = in_order + [("/99", `{"less_than":"0"}`), ("/200", `{"at_least":"a"}`)]
  expect given_up(json.encode(low + log_of(100) + high), checks, each(0..3)).is_empty()
}

test "a log is all invented when a pattern or a list holds one end of it to a few years" {
  (first, last, check) = each(
    ("2026-01-01T00:00:00Z", "2026-12-31T00:00:00Z", `{"pattern":"2026-.*"}`),
    ("2026-11", "2027-01", `{"pattern":"20\\d\\d-\\d\\d"}`),
    ("2026", "2027", `{"one_of":["2025", "2026", "2027", "2028"]}`),
  )

  var log = log_of(300)
  (log[0], log[299]) = (first, last)
  checks = in_order + [(each("/0", "/299"), check)]
  expect given_up(json.encode(log), checks, each(0..3)).is_empty()
}

test "a date stays on its side of a timestamp that's held to one day" {
  checks = in_order + [("/*", `"date"`), ("/1", `{"pattern":"2024-02-29.*"}`)]
  record = `["2024-02-01", "2024-02-29T08:00:00Z", "2024-03-05"]`
  expect given_up(record, checks, each(0..10)).is_empty()
}

fn expect_real_and_replaced(log: [Text], checks: [(Str, Str)], seed: Int, most_unchanged: Size) {
  made = substitute_for(json.encode(log), in_order + checks, seed)
  expect not made.is_budget_spent
  expect unchanged(made).size <= most_unchanged
  expect texts_of(made).all(text => is_plain_timestamp(:text(text)))
}

test "a month's log is replaced when it goes in and out of office hours every day" {
  log = log_of(300, 144 * 60)
  expect log[299] == "2026-12-30T21:36:00Z"
  checks = [("/*", `{"pattern":"2026-12-.*"}`), ("/*", `{"pattern":".*T(09|1[0-6]):.*"}`)]
  expect_real_and_replaced(log, checks, each(0..10), 10)
}

test "a log is replaced when its first entry mustn't match a pattern" {
  checks = [("/0", `{"none_of":[{"pattern":"[01].*"}]}`)]
  expect_real_and_replaced(log_of(300), checks, each(0..10), 3)
}

test "the entries of a tight log aren't crowded against the ends of office hours" {
  record = json.encode(log_of(300, 24 * 60))
  checks =
    in_order + [("/*", `{"pattern":"2026-12-0[1-6].*"}`), ("/*", `{"pattern":".*T(09|1[0-6]):.*"}`)]
  times = List
    .filled_by(10, seed => texts_of(substitute_for(record, checks, seed)))
    .flat_map(texts => texts.map(text => "{text[11..16]}"))

  // These are 4 of a day's 1,440 minutes, so about 8 of the 3,000 should be in them.
  expect times.count(minute => ["08:59", "09:00", "16:59", "17:00"].any(end => end == minute)) <= 30
}

test "a date leaves room for a timestamp that mustn't match a pattern" {
  (record, at, source) = each(
    (`["1990-02-01", "1990-02-28T08:00:00Z"]`, "/1", "[2-9].*"),
    (`["3026-02-28T08:00:00Z", "3026-03-05"]`, "/0", "[0-2].*"),
  )

  check = `{"none_of":[{"pattern":"` + source + `"}]}`
  expect given_up(record, in_order + [("/*", `"date"`), (at, check[..])], each(0..10)).is_empty()
}
