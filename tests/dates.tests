// Dates that also have to match a pattern.

import json
import random
import time { Date }
import ../model/pattern { Pattern }
import ./helpers { given_up, pick, substitute_for, texts_of }
import ./samples { date_on }

fn date_matching(source: Str) -> Text {
  `{"all_of":["date",{"pattern":` + json.quote(source) + "}]}"
}

// Returns what one date becomes, for each of 300 seeds.
fn substitutes_of(date: Str, source: Str) -> List<Text> {
  (record, check) = ("[{json.quote(date)}]", date_matching(source))
  List.filled_by(300, seed => {
    texts_of(substitute_for(record, [("/0", check[..])], seed))[0]
  })
}

test "a date that has to match a pattern is seldom unchanged" {
  (date, source, most) = each(
    ("2026-12-05", `2026-12-\d\d`, 25),
    ("2026-11-30", `2026-.*`, 5),
    ("1970-01-01", `19\d\d-\d\d-\d\d`, 3),
  )

  expect substitutes_of(date, source).count(drawn => drawn == date) <= most
}

test "a date of birth is spread over the century that its pattern allows" {
  dates = substitutes_of("1970-01-01", `19\d\d-\d\d-\d\d`)
  expect Set.of(dates).size >= 250
  expect Set.of(dates.map(date => "{date[..3]}")).size == 10
}

// Patterns for a year, each with the first year that it allows, and how many it does.
const years: List<(Text, Int, Int)> = [
  ("2026", 2026, 1),
  (`19\d\d`, 1900, 100),
  (`0[0-2]0[1-5]`, 1, 15),
  (`[3-9]400`, 3400, 7),
  (`\d{3}7`, 7, 1_000),
]

const days: List<Text> = [`.*`, `12-\d\d`, `..-01`, `0[2-4]-.[09]`, `(01|07)-31`]

test "dates are spread over the days that any pattern allows, and never given up on" (seed: Int) {
  var rng = random.new(seed)
  (year, first_year, year_count) = pick(edit rng, years)
  source = "{year}-{pick(edit rng, days)}"
  (pattern, start) = (Pattern.parse(source), Date.of(first_year, 1, 1) else panic("no such year"))
  in_year = List.filled_by(365, i => date_on(start.day_number() + i))
  allowed = in_year.filter(date => pattern.matches(date))

  // The same days can be picked out from a list, or by a pattern that has to fail.
  (check, count) = match rng.below(3) {
    0 => (date_matching(source), allowed.size * year_count)
    1 => {
      listed = `{"one_of":` + json.encode(in_year) + "}"
      (`{"all_of":[` + listed + "," + date_matching(source) + "]}", allowed.size)
    }
    else => {
      others = `{"none_of":[{"pattern":"[^1].*|.[^8].*|.*[^5]"}]}`
      return expect_spread("1850-03-15", `{"all_of":["date",` + others + "]}", 3_600, seed)
    }
  }

  expect_spread(allowed[0], check, count, seed)
}

// No day should come up much more often than its share of the `count` that are allowed.
fn expect_spread(date: Str, check: Str, count: Int, seed: Int) {
  record = json.encode(List.filled(100, "{date}"))
  expect given_up(record, [("/*", check)], seed).is_empty()
  drawn = texts_of(substitute_for(record, [("/*", check)], seed))
  for _, same in drawn.group_by(each => each) { expect same.size <= 7 + 300 / count }
}

test "dates with a pattern are invented when they're tied to each other too" {
  (record, tie) = each(
    (`["1931-01-01", "1931-02-01", "1954-07-01"]`, `{"ascending":"*"}`),
    (`["1931-01-01", "1931-02-01", "1954-07-01"]`, `{"unique":"*"}`),
    (
      `["1931-02-01", "1931-03-01"]`,
      `{"compare":[{"minus":[{"days":"1"},{"days":"0"}]},"equal",{"number":28}]}`,
    ),
  )

  checks = [("/*", date_matching(`19[0-5].*-01`)), ("", tie)]
  expect given_up(record, checks.map(((at, check)) => (at, check[..])), each(0..10)).is_empty()
}
