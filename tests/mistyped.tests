// Sorted lists of codes or dates, of which some are mistyped.

import json
import ./helpers { given_up, substitute_for, texts_of, unchanged }
import ./plain { plain_form }
import ./samples { date_on }

const six_digits: List<(Str, Str)> = [("", `{"ascending":"*"}`), ("/*", `{"pattern":"INV-\\d{6}"}`)]

// Returns codes that are 10 apart, of which some have lost their last digit.
fn invoices(count: Size, is_short: fn(Int) -> Bool) -> Text {
  json.encode(List.filled_by(count, i => {
    number = 204_100 + 10 * i
    "INV-{if is_short(i) { number / 10 } else { number }}"
  }))
}

test "a short code keeps its form between two others, and all are seldom unchanged" {
  var counts = Map<Text, Int>()
  for seed in 0..300 {
    made =
      substitute_for(`["INV-204170", "INV-20418", "INV-204190"]`, six_digits, seed, are_near: true)
    expect plain_form(texts_of(made)[1]) == "AAA-99999"
    for path in unchanged(made) { counts.increment(path) }
  }

  expect counts.all((_, count) => count <= 3)
}

test "100 codes are replaced around a short one that keeps its form" {
  record = invoices(100, i => i == 50)
  runs = List.filled_by(20, seed => substitute_for(record, six_digits, seed, are_near: true))
  expect runs.all(made => not made.is_budget_spent)
  expect runs.sum(made => unchanged(made).size) <= 20
}

test "1,000 codes are replaced when a tenth are short" {
  made = substitute_for(invoices(1_000, i => i % 10 == 5), six_digits, each(0..3))
  expect not made.is_budget_spent
  expect unchanged(made).size <= 20
}

test "200 codes are replaced when a tenth have an extra letter" {
  codes = List.filled_by(200, i => "INV-{20_100 + i}{if i % 10 == 5 { "A" } else { "" }}")
  checks = [("", `{"ascending":"*"}`), ("/*", `{"pattern":"INV-\\d{5}"}`)]
  made = substitute_for(json.encode(codes), checks, each(0..3))
  expect not made.is_budget_spent
  expect unchanged(made).size <= 10
}

test "codes are replaced where only a long limit or a long branch has room for them" {
  start = "https://example.org/accounts/7/invoices/"
  codes = List.filled_by(20, i => "{start}{845_000 + 50 * i}{if i % 5 == 3 { "A" } else { "" }}")
  pattern = `{"pattern":"` + each("", "none|") + start + `\\d{6}"}`
  limit = `{"less_than":"` + start + `845415"}`
  checks = [("", `{"ascending":"*"}`), ("/*", pattern[..]), ("/*", limit[..])]
  expect given_up(json.encode(codes), checks, each(0..3)).is_empty()
}

test "a sorted list of dates is all invented around those that are mistyped" {
  (kept_length, ending) = each((8, "32"), (9, ""))
  (gap, period) = (each(1, 20), each(2, 10))
  dates = List.filled_by(200, i => {
    date = date_on(20_454 + gap * i)
    if i % period == 1 { "{date[..kept_length]}{ending}" } else { date }
  })

  (check, is_near) = each((`"date"`, true), (`{"pattern":"20\\d\\d-\\d\\d-\\d+"}`, false))
  checks = [("", `{"ascending":"*"}`), ("/*", check)]
  expect given_up(json.encode(dates.sorted()), checks, 1, is_near).is_empty()
}
