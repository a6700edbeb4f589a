// Time and memory grow with the record, and not with its square, even where the budget has no say.

import json
import standin
import tasks
import ./helpers { substitute_for, unchanged }
import ./samples { date_on, list_of }

// These leave room for many times what the records here need.
const limits = tasks.Limits { cpu: :total(5s), memory: 128 << 20 }

fn expect_within_limits(record: Str, checks: [(Str, Str)], budget: Size) {
  made = tasks.isolated(limits: limits, () => substitute_for(record, checks, 1, budget))
  expect budget == 0 or (not made.is_budget_spent and unchanged(made).size < 100)
}

test "each of many lines can ask whether the lines are in order" {
  expect_within_limits(list_of(4_000, i => "{i}"), [("/*", `{"ascending":"/*"}`)], 0)
}

test "each of many lines can apply any check to all the lines" {
  template = each(
    `{"ascending":"PATH"}`,
    `{"unique":"PATH"}`,
    `{"refers_to":"PATH"}`,
    `{"at":["PATH",{"at_least":0}]}`,
    `{"compare":[{"sum":"PATH"},"greater_than",{"count":"PATH"}]}`,
  )

  check = each(
    template.replace("PATH", "/lines/*"),
    template.replace("PATH", "../*"),
    `{"at":["/lines",` + template.replace("PATH", "*") + "]}",
  )

  record = `{"lines":` + list_of(20_000, i => "{i}") + "}"
  expect_within_limits(record, [("/lines/*", check[..])], 0)
}

test "each of many lines can repeat a near miss, or look past many that don't count" {
  (record, check, entries) = each(
    (list_of(20_000, i => "{(i + 1) % 20_000}"), `{"ascending":"/*"}`, 20_000),
    (list_of(20_000, i => "{-i}"), `{"any_of":[{"ascending":"/*"},"present"]}`, 0),
    (list_of(20_000, i => "{i}"), `{"at":["/*",{"at":["/0","date"]}]}`, 0),
  )

  made = tasks.isolated(
    limits: limits,
    () => substitute_for(record, [("/*", check)], 1, 0, are_near: true),
  )
  expect made.near_misses.size == entries
}

test "many prices can be on one long list, and have a total" {
  prices = list_of(2_000, i => "{i}")
  listed = `{"one_of":` + prices + "}"
  checks = [("", `{"compare":[{"sum":"*"},"at_least",{"number":5}]}`), ("/*", listed[..])]
  expect_within_limits(prices, checks, standin.default_budget)
}

type Sort = number | date | text

fn nth(sort: Sort, n: Int) -> Text {
  match sort {
    :number => "{n}"
    :date => json.quote(date_on(n))
    :text => json.quote(n.zero_pad(5))
  }
}

test "values of any sort can be on one long list, and be in order" {
  sort = each(Sort.all)
  listed = `{"one_of":` + list_of(3_000, i => nth(sort, i)) + "}"
  checks = [("", `{"ascending":"*"}`), ("/*", listed[..])]
  expect_within_limits(list_of(2_900, i => nth(sort, i)), checks, standin.default_budget)
}
