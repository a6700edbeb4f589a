// Where a near rule misses between two numbers or two dates, the gap keeps its size.

import json
import standin { GapSize, NearMiss, Substitute }
import time { Date }
import ./helpers { given_up, substitute_for, unchanged, value_at }

// Returns a number without its point, which for a price is its cents.
fn units(made: Substitute, path: Str) -> Int {
  value_at(made, path).json().replace(".", "").to_int() else panic("{path} isn't a number")
}

fn date_at(made: Substitute, path: Str) -> Date? { Date.parse(try value_at(made, path).as_text()) }

fn day(made: Substitute, path: Str) -> Int {
  (date_at(made, path) else panic("{path} isn't a date")).day_number()
}

fn entry(path: Str, size: GapSize) -> NearMiss { NearMiss { rule: "r0", path, kept: :gap(size) } }

// Runs a case with 300 seeds, and then with one seed at every budget up to 200.
fn in_every_run(record: Str, checks: [(Str, Str)], check: fn(Substitute)) {
  for seed in 0..300 { check(substitute_for(record, checks, seed, are_near: true)) }
  for budget in 0..=200 {
    check(substitute_for(record, checks, 1, budget, are_near: true))
  }
}

const adds_up: List<(Str, Str)> = [("/1", `{"compare":[{"field":""},"equal",{"sum":"/0/*"}]}`)]

test "a total stays about as far from its sum" {
  (total, size, low, high) = each(
    ("25.33", GapSize.positive(-2), 1, 9),
    ("25.34", GapSize.positive(-1), 10, 99),
    ("19.99", GapSize.negative(0), -999, -100),
  )

  in_every_run("[[19.99, 5.25], {total}]", adds_up, made => {
    expect made.near_misses == [entry("/1", size)]
    expect low <= units(made, "1") - units(made, "0/0") - units(made, "0/1") <= high
  })
}

test "the exact gap has no effect on the substitute" {
  for seed in 0..300 {
    first = substitute_for("[[19.99, 5.25], 25.33]", adds_up, seed, are_near: true)
    second = substitute_for("[[70.10, 3.15], 73.27]", adds_up, seed, are_near: true)
    expect (first.record, first.near_misses) == (second.record, second.near_misses)
  }
}

test "a number that's just over its limit can be any that's about as far over" {
  checks = [("/0", `{"at_most":10}`)]
  in_every_run("[11]", checks, made => {
    expect made.near_misses == [entry("/0", :positive(0))] and 11 <= units(made, "0") <= 19
  })

  drawn =
    List.filled_by(300, seed => units(substitute_for("[11]", checks, seed, are_near: true), "0"))
  expect Set.of(drawn).size == 9
}

test "a gap of zero stays zero, though the value then survives" {
  in_every_run("[0]", [("/0", `{"greater_than":0}`)], made => {
    expect made.near_misses == [entry("/0", :zero)] and unchanged(made) == ["/0"]
  })
}

test "two dates stay about as many days apart, however they're compared" {
  check = each(
    `{"compare":[{"field":""},"at_least",{"field":"/1"}]}`,
    `{"compare":[{"field":""},"equal",{"field":"/1"}]}`,
    `{"compare":[{"days":""},"at_least",{"days":"/1"}]}`,
  )

  in_every_run(`["2026-11-28", "2026-11-30"]`, [("/0", check)], made => {
    expect made.near_misses == [entry("/0", :negative(0))]
    expect 1 <= day(made, "1") - day(made, "0") <= 9
  })
}

test "a date stays about as far from a limit that's a date" {
  in_every_run(`["1969-12-01"]`, [("/0", `{"at_least":"1970-01-01"}`)], made => {
    expect made.near_misses == [entry("/0", :negative(1))] and -99 <= day(made, "0") <= -10
  })
}

test "a list goes down about as far as it did" {
  in_every_run("[10, 20, 30, 25, 40]", [("", `{"ascending":"*"}`)], made => {
    expect made.near_misses == [entry("/3", :positive(0))]
    expect 1 <= units(made, "2") - units(made, "3") <= 9
  })
}

test "a gap can be far larger or smaller than any constant in the rules" {
  (record, size) =
    each(("[1e300, 7]", GapSize.positive(299)), ("[1e-40, 0]", GapSize.positive(-40)))
  made = substitute_for(record, [("", `{"ascending":"*"}`)], each(0..5), are_near: true)
  expect made.near_misses == [entry("/1", size)] and not unchanged(made).has("/0")
}

test "a gap is listed even if it's between counts, or at a place that's missing" {
  made = substitute_for(
    "[1, 2]",
    [("/x", `{"compare":[{"count":"/*"},"equal",{"number":30}]}`)],
    1,
    are_near: true,
  )
  expect made.near_misses == [entry("/x", :negative(1))]
}

test "an impossible date has a form and no gap, and doesn't become a real date" {
  check = each(`{"ascending":"*"}`, `{"at":["1",{"at_least":"5000-01-01"}]}`)
  checks = [("", check), ("/0", each(`"date"`, `"present"`))]
  for seed in 0..300 {
    made = substitute_for(`["2023-03-01", "2023-02-29"]`, checks, seed, are_near: true)
    expect made.near_misses.all(miss => miss.kept == :form("9999-99-99"))
    expect not made.near_misses.is_empty() and date_at(made, "1") is none
  }
}

test "two forms show no more of a real and an impossible date than which was which" {
  check = each(`{"ascending":"*"}`, `{"compare":[{"field":"0"},"equal",{"field":"1"}]}`)
  records = [`["2023-03-01", "2023-02-29"]`, `["1987-06-05", "1911-13-45"]`]
  for seed in 0..300 {
    made = records.map(record => substitute_for(record, [("", check)], seed, are_near: true).record)
    expect made[0] == made[1]
  }
}

test "20,000 prices are replaced, and their total is still a few cents too high" {
  cents = List.filled_by(20_000, i => 1 + i * 7_919 % 9_000)
  written = (cents + [cents.sum() + 9]).map(each => "{each / 100}.{(each % 100).zero_pad(2)}")
  record = "[[{written[..20_000].join(",")}], {written[20_000]}]"
  limits = each(`"present"`, `{"all_of":[{"at_least":0.01},{"at_most":90}]}`)
  made = substitute_for(record, adds_up + [("/0/*", limits)], 1, are_near: true)
  expect unchanged(made).size < 20 and not made.is_budget_spent
  prices = json.decode<List<json.Tree>>(value_at(made, "0").json())
  sum = prices.sum(price => price.json().replace(".", "").to_int() else panic("not a price"))
  expect 1 <= units(made, "1") - sum <= 9
}

test "distinct numbers that are out of order in many places are all invented" {
  var numbers = List.filled_by(1_000, i => i)
  for i in 0..1_000 by 10 { numbers.swap(i, i + 1) }
  checks = [("", `{"ascending":"*"}`), ("", `{"unique":"*"}`)]
  expect given_up(json.encode(numbers), checks, each(0..5), are_near: true).is_empty()
}

test "they're invented even if their limits leave no room around the gap" {
  limits = `{"all_of":[{"at_least":1},{"at_most":20}]}`
  checks = [("", `{"ascending":"*"}`), ("", `{"unique":"*"}`), ("/*", limits)]
  expect given_up("[1, 2, 4, 3, 5]", checks, each(0..20), are_near: true).is_empty()
}
