// Texts that have to stay in order. Dates among them are in dates.tests.

import json
import random { Rng }
import ./helpers { given_up, in_order, pick, substitute_for, texts_of, unchanged }
import ./plain { is_plain_timestamp, plain_form }
import ./samples { date_on, timestamp_at }

test "a long list of codes stays in order" {
  codes = List.filled_by(500, i => `"` + (i * 7).zero_pad(6) + `"`).join(",")
  checks = [
    ("", `{"ascending":"*"}`),
    ("/*", `{"pattern":"[0-9]{6}"}`),
    ("/499", `{"less_than":"3"}`),
  ]
  expect unchanged(substitute_for("[{codes}]", checks, each(0..3))).is_empty()
}

test "a long list of codes that goes down in places stays within its limits" (seed: Int) {
  var rng = random.new(seed)
  var codes = List.filled_by(100, i => (i * 9_973).zero_pad(6))
  for _ in 0..3 { codes.swap(rng.below(100), rng.below(100)) }
  var checks: List<(Text, Text)> = [("", `{"ascending":"*"}`), ("/*", `{"pattern":"[0-9]{6}"}`)]
  for _ in 0..3 {
    checks.push(("/{rng.below(100)}", `{"less_than":"` + "{rng.between(1, 9)}\"}"))
  }

  written = checks.map(((at, check)) => (at[..], check[..]))
  expect given_up(json.encode(codes), written, seed).is_empty()
}

test "ordered texts change around one that can't" {
  checks = [
    ("", `{"ascending":"*"}`),
    ("/2", `{"one_of":["Cy"]}`),
    ("/4", `{"pattern":"[A-Z][a-z]+"}`),
  ]
  made = substitute_for(`["Al", "Bo", "Cy", "Di", "Ed", "Ed"]`, checks, each(0..10))
  expect unchanged(made) == ["/2"]
}

// Texts that keep their forms.

fn draw_word(form: Str, edit rng: Rng) -> Text {
  var word = ""
  for mark in form.bytes {
    word.push(u8(if mark == '9' { '0' + rng.below(10) } else { mark + rng.below(26) }))
  }

  word
}

test "texts that are out of order in places are all invented, whatever their forms" (seed: Int) {
  var rng = random.new(seed)
  forms: List<Text> = match rng.below(3) {
    0 => ["999999"]
    1 => ["Aaaa", "Aaaaaa", "Aaaaaaaaa"]
    else => ["9999", "Aaaaa", "aaaa", "aaaaaaa"]
  }

  var texts = List.filled_by(200, _ => draw_word(pick(edit rng, forms), edit rng)).sorted()
  texts.dedup()
  for _ in 0..rng.between(1, 100) { texts.swap(rng.below(texts.size), rng.below(texts.size)) }
  checks = [("", `{"ascending":"*"}`), ("/*", `{"pattern":"\\w+"}`)]
  expect given_up(json.encode(texts), checks, seed, are_near: true).is_empty()
}

test "codes with forms leave room for the codes between them" {
  var codes = List.filled_by(2_000, i => (i * 7).zero_pad(6))
  for i in 0..2_000 by 10 { codes.swap(i, i + 1) }
  checks = [("", `{"ascending":"*"}`), ("/*", `{"pattern":"[0-9]{6}"}`)]
  expect given_up(json.encode(codes), checks, each(0..3), are_near: true).is_empty()
}

// Codes, of which some are mistyped.

const six_digits: List<(Str, Str)> = [("", `{"ascending":"*"}`), ("/*", `{"pattern":"INV-\\d{6}"}`)]

// Returns codes that are 10 apart, of which some have lost their last digit.
fn invoices(count: Size, is_short: fn(Int) -> Bool) -> Text {
  json.encode(List.filled_by(count, i => {
    number = 204_100 + 10 * i
    "INV-{if is_short(i) { number / 10 } else { number }}"
  }))
}

test "a short code keeps its form between two others, and all are seldom unchanged" {
  var counts = Map<Text, Int>()
  for seed in 0..300 {
    made =
      substitute_for(`["INV-204170", "INV-20418", "INV-204190"]`, six_digits, seed, are_near: true)
    expect plain_form(texts_of(made)[1]) == "AAA-99999"
    for path in unchanged(made) { counts.increment(path) }
  }

  expect counts.all((_, count) => count <= 3)
}

test "100 codes are replaced around a short one that keeps its form" {
  record = invoices(100, i => i == 50)
  runs = List.filled_by(20, seed => substitute_for(record, six_digits, seed, are_near: true))
  expect runs.all(made => not made.is_budget_spent)
  expect runs.sum(made => unchanged(made).size) <= 20
}

test "1,000 codes are replaced when a tenth are short" {
  made = substitute_for(invoices(1_000, i => i % 10 == 5), six_digits, each(0..3))
  expect not made.is_budget_spent
  expect unchanged(made).size <= 20
}

test "200 codes are replaced when a tenth have an extra letter" {
  codes = List.filled_by(200, i => "INV-{20_100 + i}{if i % 10 == 5 { "A" } else { "" }}")
  checks = [("", `{"ascending":"*"}`), ("/*", `{"pattern":"INV-\\d{5}"}`)]
  made = substitute_for(json.encode(codes), checks, each(0..3))
  expect not made.is_budget_spent
  expect unchanged(made).size <= 10
}

test "codes are replaced where only a long limit or a long branch has room for them" {
  start = "https://example.org/accounts/7/invoices/"
  codes = List.filled_by(20, i => "{start}{845_000 + 50 * i}{if i % 5 == 3 { "A" } else { "" }}")
  pattern = `{"pattern":"` + each("", "none|") + start + `\\d{6}"}`
  limit = `{"less_than":"` + start + `845415"}`
  checks = [("", `{"ascending":"*"}`), ("/*", pattern[..]), ("/*", limit[..])]
  expect given_up(json.encode(codes), checks, each(0..3)).is_empty()
}

// Logs of timestamps, by themselves or among other texts.

// Returns timestamps from 2026-12-01T00:00:00Z on.
fn log_of(count: Size, seconds_apart: Int = 60) -> List<Text> {
  List.filled_by(count, i => timestamp_at(1_796_083_200 + seconds_apart * i))
}

fn with_swaps(take log: List<Text>) -> List<Text> {
  for i in 1..log.size by 10 { log.swap(i - 1, i) }
  log
}

test "a log of 3,000 timestamps goes down only where it did" {
  var log = log_of(3_000)
  expect log[0] == "2026-12-01T00:00:00Z"
  log.swap(99, 100)
  record = json.encode(log)
  made = substitute_for(record, in_order, 1, are_near: each(false, true))
  times = texts_of(made)
  expect times.size == 3_000 and times.all(text => is_plain_timestamp(:text(text)))
  expect not made.is_budget_spent and unchanged(made).is_empty()
  for i in 1..3_000 { expect (times[i] < times[i - 1]) == (i == 100) }
}

test "a log is all invented when it nearly fills its hour, or its list" {
  listed = `{"one_of":` + json.encode(log_of(1_000, 1)) + "}"
  check = each(`{"pattern":"2026-12-01T00.*"}`, listed)
  record = json.encode(with_swaps(log_of(900, 1)))
  expect given_up(record, in_order + [("/*", check[..])], 1, each(false, true)).is_empty()
}

// Every other entry of a log has its end replaced.
fn mixed_log(kept_length: Size, ending: Str) -> List<Text> {
  var log = log_of(200, 86_400)
  for i in 1..log.size by 2 { log[i] = "{log[i][..kept_length]}{ending}" }
  with_swaps(log)
}

test "a log is all invented when half of it isn't timestamps" {
  (kept_length, ending) = each((19, "+01:00"), (17, "61Z"), (10, " 09:14:07"), (10, ""), (0, "n/a"))
  check = each(`"present"`, `"date"`, `{"pattern":"\\d{4}-\\d\\d-\\d\\dT.*Z"}`)
  record = json.encode(mixed_log(kept_length, ending))
  expect given_up(record, in_order + [("/*", check)], each(0..2), each(false, true)).is_empty()
}

test "the other texts in a log aren't dealt its timestamps" {
  log = mixed_log(19, "+01:00")
  made = substitute_for(json.encode(log), in_order, each(0..3))
  for i, text in texts_of(made) {
    expect is_plain_timestamp(:text(text)) == is_plain_timestamp(:text(log[i]))
  }
}

test "a log is all invented between texts whose limits leave out every timestamp" {
  (low, high) = (List.filled_by(100, i => "#{100 + i}"), List.filled_by(100, i => "x{100 + i}"))
  checks = in_order + [("/99", `{"less_than":"0"}`), ("/200", `{"at_least":"a"}`)]
  expect given_up(json.encode(low + log_of(100) + high), checks, each(0..3)).is_empty()
}

test "a log is all invented when a pattern or a list holds one end of it to a few years" {
  (first, last, check) = each(
    ("2026-01-01T00:00:00Z", "2026-12-31T00:00:00Z", `{"pattern":"2026-.*"}`),
    ("2026-11", "2027-01", `{"pattern":"20\\d\\d-\\d\\d"}`),
    ("2026", "2027", `{"one_of":["2025", "2026", "2027", "2028"]}`),
  )

  var log = log_of(300)
  (log[0], log[299]) = (first, last)
  checks = in_order + [(each("/0", "/299"), check)]
  expect given_up(json.encode(log), checks, each(0..3)).is_empty()
}

fn expect_real_and_replaced(log: [Text], checks: [(Str, Str)], seed: Int, most_unchanged: Size) {
  made = substitute_for(json.encode(log), in_order + checks, seed)
  expect not made.is_budget_spent
  expect unchanged(made).size <= most_unchanged
  expect texts_of(made).all(text => is_plain_timestamp(:text(text)))
}

test "a month's log is replaced when it goes in and out of office hours every day" {
  log = log_of(300, 144 * 60)
  expect log[299] == "2026-12-30T21:36:00Z"
  checks = [("/*", `{"pattern":"2026-12-.*"}`), ("/*", `{"pattern":".*T(09|1[0-6]):.*"}`)]
  expect_real_and_replaced(log, checks, each(0..10), 10)
}

test "a log is replaced when its first entry mustn't match a pattern" {
  checks = [("/0", `{"none_of":[{"pattern":"[01].*"}]}`)]
  expect_real_and_replaced(log_of(300), checks, each(0..10), 3)
}

test "the entries of a tight log aren't crowded against the ends of office hours" {
  record = json.encode(log_of(300, 24 * 60))
  checks =
    in_order + [("/*", `{"pattern":"2026-12-0[1-6].*"}`), ("/*", `{"pattern":".*T(09|1[0-6]):.*"}`)]
  times = List
    .filled_by(10, seed => texts_of(substitute_for(record, checks, seed)))
    .flat_map(texts => texts.map(text => "{text[11..16]}"))

  // These are 4 of a day's 1,440 minutes, so about 8 of the 3,000 should be in them.
  expect times.count(minute => ["08:59", "09:00", "16:59", "17:00"].any(end => end == minute)) <= 30
}

// Drawn lists, whose texts pass and fail different checks. Every text in them has thousands of
// possible values, so the search has no cause to give up on one.

// Texts in order, and checks that some of them may fail.
data Sorted { texts: List<Text>, checks: List<Text> }

fn pattern(source: Str) -> Text { `{"pattern":` + json.quote(source) + "}" }

fn draw_codes(count: Size, edit rng: Rng) -> Sorted {
  prefix = pick(edit rng, ["", "INV-", "https://example.org/accounts/7/invoices/"])
  (first, step) = (rng.between(100_000, 900_000), rng.between(1, 200))
  texts = List.filled_by(count, i => "{prefix}{first + step * i}")
  checks: List<Text> = [
    pattern(prefix + `\d{6}`),
    pattern(prefix + `\d+`),
    pattern(".*[0-4]"),
    `{"min_length":` + "{prefix.size + 6}}",
    `{"less_than":` + json.quote(texts[rng.below(count)]) + "}",
  ]

  Sorted { texts, checks }
}

fn draw_log(count: Size, edit rng: Rng) -> Sorted {
  (first, step) = (1_796_083_200 + rng.below(86_400), rng.between(1, 2_500_000 / count))
  texts = List.filled_by(count, i => timestamp_at(first + step * i))

  sources = [`2026-12-.*`, `.*T(09|1[0-6]):.*`, `.*-\d[05]T.*`, `[01].*`, `[\d:T-]+Z`]
  Sorted { texts, checks: sources.map(source => pattern(source)) }
}

fn draw_dates(count: Size, edit rng: Rng) -> Sorted {
  (first, step) = (rng.between(0, 20_000), rng.between(1, 40))
  texts = List.filled_by(count, i => date_on(first + step * i))
  sources = [`\d{4}-\d\d-\d\d`, `(19|20).*`, `.*-0[1-6]-.*`]
  Sorted { texts, checks: sources.map(source => pattern(source)) + [`"date"`] }
}

fn mistyped(text: Str, edit rng: Rng) -> Text {
  (start, last) = (text[..text.size - 1], text[text.size - 1..])
  pick(edit rng, [start, "{text}A", "{text} ", "{start}O", "{start}-{last}", "{text}{last}"])
}

test "no text in a sorted list is given up on, whichever checks its neighbors fail" (seed: Int) {
  var rng = random.new(seed)
  count = rng.between(3, 60)
  drawn = match rng.below(3) {
    0 => draw_codes(count, edit rng)
    1 => draw_log(count, edit rng)
    else => draw_dates(count, edit rng)
  }

  share = pick(edit rng, [0.0, 0.1, 0.5, 0.9])
  var texts =
    drawn.texts.map(text => if rng.chance(share) { mistyped(text, edit rng) } else { text })
  texts.sort()
  for _ in 0..rng.below(3) { texts.swap(rng.below(count), rng.below(count)) }

  var checks: List<(Text, Text)> = [("", `{"ascending":"*"}`)]
  for check in rng.sample(drawn.checks, rng.between(1, 3)) {
    checks.push((if rng.chance(0.8) { "/*" } else { "/{rng.below(count)}" }, check))
  }

  written = checks.map(((at, check)) => (at[..], check[..]))
  expect given_up(json.encode(texts), written, seed, are_near: rng.chance(0.5)).is_empty()
}
