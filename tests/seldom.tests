// A value with thousands of possibilities is unchanged in no more than about 1 run of 100. Draws
// don't depend on the original, so that holds of every original if no one value is drawn more
// often.

import json
import ./helpers { substitute_for, unchanged }
import ./samples { list_of }

// The record is a list. Of 1,000 runs, 10 is the aim, and the rest is room for chance.
fn expect_no_favorite(record: Str, checks: [(Str, Str)], are_near: Bool = false) {
  var counts = Map<(Size, Text), Int>()
  for seed in 0..1_000 {
    made = substitute_for(record, checks, seed, are_near: are_near)

    :list(items) = made.record else panic("the shape is kept")
    for position, item in items { counts.increment((position, item.json())) }
  }

  expect counts.filter((_, count) => count > 20).is_empty()
}

test "a short text among long ones isn't favored" {
  (record, check) = each(
    (`["none"]`, `{"pattern":"none|[0-9]{6}"}`),
    (`["0"]`, `{"pattern":"0|[1-9][0-9]{3}"}`),
    (`["0"]`, `{"all_of":[{"pattern":"0|[1-9][0-9]{5}"},"luhn"]}`),
    (`[""]`, `{"less_than":"!"}`),
    (`["a"]`, `{"pattern":"[a-c一-龥]"}`),
  )

  expect_no_favorite(record, [("/0", check)])
}

test "a price or a date isn't favored for being just under its limit" {
  (record, check) = each(
    ("[0.10]", `{"at_most":0.2}`),
    ("[5]", `{"at_most":10}`),
    (`["2000-01-05"]`, `{"less_than":"2000-01-10"}`),
  )

  expect_no_favorite(record, [("/0", check)])
}

test "no price or date is favored in a list that's in order" {
  (record, lowest) = each(
    (list_of(30, i => "{i}.00"), "0"),
    (list_of(5, i => "{i}"), "0"),
    (list_of(30, i => json.quote("{2020 + i}-01-01")), `"2020"`),
  )

  limit = each(`"present"`, `{"at_least":` + lowest + "}")
  expect_no_favorite(record, [("", `{"ascending":"*"}`), ("/*", limit[..])])
}

test "no price is favored when the prices share a tight total" {
  (price, total, relation) = each(
    ("10.00", "300", "at_most"),
    ("10.00", "300", "equal"),
    ("600.00", "18000", "equal"),
    ("850.00", "25500", "equal"),
    ("850.00", "25500", "at_least"),
  )

  adds_up = `{"compare":[{"sum":"*"},"` + relation + `",{"number":` + total + "}]}"
  checks = [("", adds_up[..]), ("/*", `{"all_of":[{"at_least":0},{"at_most":1000}]}`)]
  expect_no_favorite(list_of(30, _ => price), checks)
}

test "no timestamp is favored in a short span, or for being alone in its year" {
  (record, check) = each(
    (`["2024-02-29T08:00:00Z"]`, `{"pattern":"2024-02-29T08.*"}`),
    (`["2024-02-29T08:00:00Z"]`, `{"pattern":"2024-02-29T08:00:00Z|2025.*"}`),
    (
      `["2026-12-31T23:59:59Z"]`,
      `{"all_of":[{"at_least":"2026-12-31T23:59:59Z"},{"less_than":"2027-01-01T01"}]}`,
    ),
    (`["2026-12-01T22:15:00Z", "2026-12-01T08:00:00Z"]`, `{"pattern":"2026-12-01T.*:00Z"}`),
  )

  expect_no_favorite(record, [("/*", check), ("", `{"ascending":"*"}`)])
}

test "no text is favored within a form, and no price or date within a gap" {
  (record, check) = each(
    (`["é"]`, `{"at":["0","date"]}`),
    (`["123"]`, `{"at":["0",{"pattern":"[0-9]{5}"}]}`),
    (`["none"]`, `{"at":["0",{"all_of":[{"pattern":"none|[b-m]{4}"},"date"]}]}`),
    (`["Bob", "Al", "Cyril"]`, `{"ascending":"*"}`),
    ("[5000]", `{"at":["0",{"at_most":10}]}`),
    ("[-50.00]", `{"at":["0",{"at_least":0}]}`),
    (`["2019-01-01"]`, `{"at":["0",{"at_least":"2026-01-01"}]}`),
    ("[10.00, 20.00, 19.99, 30.00]", `{"ascending":"*"}`),
    (
      "[19.99, 5.25, 25.33]",
      `{"compare":[{"field":"2"},"equal",{"plus":[{"field":"0"},{"field":"1"}]}]}`,
    ),
  )

  expect_no_favorite(record, [("", check)], are_near: true)
}

test "a name, a price and a date are seldom unchanged" {
  checks = [
    ("/0", `{"min_length":2}`),
    ("/1", `{"all_of":[{"at_least":0},{"at_most":1000}]}`),
    ("/2", `"date"`),
  ]

  var counts = Map<Text, Int>()
  for seed in 0..300 {
    made = substitute_for(`["Ann Lee", 19.99, "2001-02-03"]`, checks, seed)
    for path in unchanged(made) { counts.increment(path) }
  }

  expect counts.all((_, count) => count <= 3)
}
