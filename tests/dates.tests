// A real date that's checked, limited or compared becomes another real date.

import json
import random
import standin { NearMiss, Substitute }
import time { Date }
import ../model/pattern { Pattern }
import ./helpers { given_up, in_order, pick, substitute_for, text_at, texts_of, unchanged }
import ./plain { is_plain_timestamp }
import ./samples { date_on }

test "dates keep their limits and their distances" {
  stay = `{"compare":[{"minus":[{"days":"1"},{"days":"0"}]},"equal",{"number":14}]}`
  limits =
    each(`{"less_than":"1990"}`, `{"all_of":[{"at_least":"1984-02"},{"at_most":"1984-04-01"}]}`)
  made = substitute_for(`["1984-02-20", "1984-03-05"]`, [("", stay), ("/*", limits)], each(0..5))
  expect unchanged(made).is_empty()
}

test "numbers and dates that are tied together each take what suits them from one list" {
  listed = `{"one_of":[1, 2, 3, 0.5, 1.5, 2.5, "1970-02-01", "1970-03-01", "1970-04-01"]}`
  below = `{"compare":[{"plus":[{"field":"0"},{"field":"1"}]},"less_than",{"days":"2"}]}`
  checks = [("/*", listed), ("", below)]
  expect given_up(`[1, 0.5, "1970-02-01"]`, checks, each(0..5)).is_empty()
}

// Dates that are compared.

fn comparing(relation: Str) -> Text {
  `{"compare":[{"field":"0"},"` + relation + `",{"field":"1"}]}`
}

fn is_date(text: Str) -> Bool { Date.parse(text) is not none }

// Returns the substitute for each of 300 seeds. No date may be unchanged for more than 3 of them.
fn runs_of(record: Str, relation: Str, are_near: Bool = false) -> List<Substitute> {
  check = comparing(relation)
  checks = [("", check[..])]
  runs = List.filled_by(300, seed => substitute_for(record, checks, seed, are_near: are_near))

  for i, text in json.decode<List<Text>>(record) {
    if is_date(text) { expect runs.count(made => unchanged(made).has("/{i}")) <= 3 }
  }

  runs
}

test "a due date that's compared with a timestamp stays a date" {
  for made in runs_of(`["2026-12-31", "2026-12-01T08:00:00Z"]`, "at_least") {
    texts = texts_of(made)
    expect is_date(texts[0]) and is_plain_timestamp(:text(texts[1]))
  }
}

test "two dates that are compared for equality stay dates, and match as they did" {
  second = each("2026-03-01", "2026-03-02")
  for made in runs_of(json.encode(["2026-03-01", second]), "equal") {
    texts = texts_of(made)
    expect texts.all(text => is_date(text)) and (texts[0] == texts[1]) == (second == "2026-03-01")
  }
}

const with_impossible = `["2026-03-01", "2026-02-30"]`

test "a date that's compared with an impossible one stays a date" {
  for made in runs_of(with_impossible, "at_most") { expect is_date(texts_of(made)[0]) }
}

test "it does under a near rule too, where both keep their forms and the other stays impossible" {
  entries = ["/0", "/1"].map(path => NearMiss { rule: "r0", path, kept: :form("9999-99-99") })
  for made in runs_of(with_impossible, "at_most", are_near: true) {
    expect texts_of(made).map(text => is_date(text)) == [true, false]
    expect made.near_misses == entries
  }
}

test "with no budget, both are kept and listed" {
  check = comparing("at_most")
  checks = [("", check[..])]
  made = substitute_for(with_impossible, checks, 1, 0, are_near: each(false, true))
  expect unchanged(made) == ["/0", "/1"]
}

test "a date stays one when it's compared with a number, or with what's missing" {
  check =
    each(("/0", `{"at_least":5}`), ("", `{"compare":[{"field":"0"},"at_most",{"field":"9"}]}`))
  for seed in 0..300 {
    expect is_date(text_at(substitute_for(`["2026-03-01"]`, [check], seed), "0"))
  }
}

test "dates that are read but not compared are replaced like any other texts" {
  checks = [each(("/*", `"present"`), ("", `{"unique":"*"}`))]
  for seed in 0..300 {
    expect substitute_for(`["2026-03-01", "2026-03-02"]`, checks, seed).record
      == substitute_for(`["Ann", "Bo"]`, checks, seed).record
  }
}

// Dates that also have to match a pattern.

fn date_matching(source: Str) -> Text {
  `{"all_of":["date",{"pattern":` + json.quote(source) + "}]}"
}

// Returns what one date becomes, for each of 300 seeds.
fn substitutes_of(date: Str, source: Str) -> List<Text> {
  (record, check) = ("[{json.quote(date)}]", date_matching(source))
  List.filled_by(300, seed => {
    texts_of(substitute_for(record, [("/0", check[..])], seed))[0]
  })
}

test "a date that has to match a pattern is seldom unchanged" {
  (date, source, most) = each(
    ("2026-12-05", `2026-12-\d\d`, 25),
    ("2026-11-30", `2026-.*`, 5),
    ("1970-01-01", `19\d\d-\d\d-\d\d`, 3),
  )

  expect substitutes_of(date, source).count(drawn => drawn == date) <= most
}

test "a date of birth is spread over the century that its pattern allows" {
  dates = substitutes_of("1970-01-01", `19\d\d-\d\d-\d\d`)
  expect Set.of(dates).size >= 250
  expect Set.of(dates.map(date => "{date[..3]}")).size == 10
}

test "the first of a month becomes the first of any month from 2000 on" {
  dates = substitutes_of("1984-02-01", ".*-01")
  expect dates.all(date => is_date(date) and date.ends_with("-01") and date >= "2000")
  expect Set.of(dates).size >= 290
}

// Patterns for a year, each with the first year that it allows, and how many it does.
const years: List<(Text, Int, Int)> = [
  ("2026", 2026, 1),
  (`19\d\d`, 1900, 100),
  (`0[0-2]0[1-5]`, 1, 15),
  (`[3-9]400`, 3400, 7),
  (`\d{3}7`, 7, 1_000),
]

const days: List<Text> = [`.*`, `12-\d\d`, `..-01`, `0[2-4]-.[09]`, `(01|07)-31`]

test "dates are spread over the days that any pattern allows, and never given up on" (seed: Int) {
  var rng = random.new(seed)
  (year, first_year, year_count) = pick(edit rng, years)
  source = "{year}-{pick(edit rng, days)}"
  (pattern, start) = (Pattern.parse(source), Date.of(first_year, 1, 1) else panic("no such year"))
  in_year = List.filled_by(365, i => date_on(start.day_number() + i))
  allowed = in_year.filter(date => pattern.matches(date))

  // The same days can be picked out from a list, or by a pattern that has to fail.
  (check, count) = match rng.below(3) {
    0 => (date_matching(source), allowed.size * year_count)
    1 => {
      listed = `{"one_of":` + json.encode(in_year) + "}"
      (`{"all_of":[` + listed + "," + date_matching(source) + "]}", allowed.size)
    }
    else => {
      others = `{"none_of":[{"pattern":"[^1].*|.[^8].*|.*[^5]"}]}`
      return expect_spread("1850-03-15", `{"all_of":["date",` + others + "]}", 3_600, seed)
    }
  }

  expect_spread(allowed[0], check, count, seed)
}

// No day should come up much more often than its share of the `count` that are allowed.
fn expect_spread(date: Str, check: Str, count: Int, seed: Int) {
  record = json.encode(List.filled(100, "{date}"))
  expect given_up(record, [("/*", check)], seed).is_empty()
  drawn = texts_of(substitute_for(record, [("/*", check)], seed))
  for _, same in drawn.group_by(each => each) { expect same.size <= 7 + 300 / count }
}

test "dates with a pattern are invented when they're tied to each other too" {
  (record, tie) = each(
    (`["1931-01-01", "1931-02-01", "1954-07-01"]`, `{"ascending":"*"}`),
    (`["1931-01-01", "1931-02-01", "1954-07-01"]`, `{"unique":"*"}`),
    (
      `["1931-02-01", "1931-03-01"]`,
      `{"compare":[{"minus":[{"days":"1"},{"days":"0"}]},"equal",{"number":28}]}`,
    ),
  )

  checks = [("/*", date_matching(`19[0-5].*-01`)), ("", tie)]
  expect given_up(record, checks.map(((at, check)) => (at, check[..])), each(0..10)).is_empty()
}

// Dates that are in order with other texts.

test "a date stays on its side of a text that can't change" {
  checks = [("", `{"ascending":"*"}`), ("/0", `"date"`), ("/1", `{"one_of":["1990-06"]}`)]
  made = substitute_for(`["1990-05-05", "1990-06"]`, checks, each(0..5))
  expect text_at(made, "0") < "1990-06" and unchanged(made).has("/1")
}

test "a text that isn't a date stays between two that are" {
  checks = [("", `{"ascending":"*"}`), ("/*", `"date"`)]
  made = substitute_for(`["2023-01-05", "2023-02-29", "2023-03-01"]`, checks, each(0..5))
  expect unchanged(made).is_empty()
}

test "dates that go down in places stay in order around several texts that aren't dates" {
  var dates = List.filled_by(30, i => "{1970 + i}-02-{if i % 6 == 3 { 30 } else { 28 }}")
  dates.swap(0, 1)
  checks = [("", `{"ascending":"*"}`), ("/*", `"date"`)]
  expect given_up(json.encode(dates), checks, each(0..10)).is_empty()
}

test "a sorted list of dates is all invented around those that are mistyped" {
  (kept_length, ending) = each((8, "32"), (9, ""))
  (gap, period) = (each(1, 20), each(2, 10))
  dates = List.filled_by(200, i => {
    date = date_on(20_454 + gap * i)
    if i % period == 1 { "{date[..kept_length]}{ending}" } else { date }
  })

  (check, is_near) = each((`"date"`, true), (`{"pattern":"20\\d\\d-\\d\\d-\\d+"}`, false))
  checks = [("", `{"ascending":"*"}`), ("/*", check)]
  expect given_up(json.encode(dates.sorted()), checks, 1, is_near).is_empty()
}

test "a date stays on its side of a timestamp that's held to one day" {
  checks = in_order + [("/*", `"date"`), ("/1", `{"pattern":"2024-02-29.*"}`)]
  record = `["2024-02-01", "2024-02-29T08:00:00Z", "2024-03-05"]`
  expect given_up(record, checks, each(0..10)).is_empty()
}

test "a date leaves room for a timestamp that mustn't match a pattern" {
  (record, at, source) = each(
    (`["1990-02-01", "1990-02-28T08:00:00Z"]`, "/1", "[2-9].*"),
    (`["3026-02-28T08:00:00Z", "3026-03-05"]`, "/0", "[0-2].*"),
  )

  check = `{"none_of":[{"pattern":"` + source + `"}]}`
  expect given_up(record, in_order + [("/*", `"date"`), (at, check[..])], each(0..10)).is_empty()
}
