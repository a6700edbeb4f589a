import ../model/pattern { Pattern }
import ./helpers { given_up, substitute_for, unchanged, value_at }
import ./samples { list_of }

const line_adds_up = `{"compare":[{"times":[{"field":"0"},{"field":"1"}]},"equal",{"field":"2"}]}`

fn sum_is(path: Str, relation: Str, term: Str) -> Text {
  `{"compare":[{"sum":"` + path + `"},"` + relation + `",` + term + "]}"
}

test "numbers are invented, whether they pass or fail" {
  check = each(
    `"present"`,
    `{"at_least":18}`,
    `{"less_than":-3.5}`,
    `{"max_places":1}`,
    `{"greater_than":1e60}`,
    `{"one_of":[1, 2, 17, 0.5]}`,
    `{"compare":[{"field":""},"not_equal",{"number":3}]}`,
  )

  record = `[17, -4, 0.25, 1e70, 0.30000000000000004]`
  expect given_up(record, [("/*", check)], each(0..5)).is_empty()
}

test "a number keeps its decimal places" {
  made = substitute_for(`[12.50, 3]`, [("/*", `"present"`)], each(0..5))
  expect value_at(made, "0").json().cut('.').1?.size == 2
    and value_at(made, "1").as_int() is not none
}

test "a number with an exponent keeps its places, and is written without one" {
  for seed in 0..300 {
    made = substitute_for("[1.5e3, 1.5e-3]", [("/*", `"present"`)], seed)
    expect Pattern.parse(`\[\d+,\d+\.\d{4}\]`).matches(made.record.json())
  }
}

test "an invoice's products and total hold or fail as they did" {
  total = each("70.47", "70.48")
  record = "[[[3, 19.99, 59.97], [2, 5.25, 10.50], [1, 2.00, 0.00]], {total}]"
  adds_up = sum_is("/0/*/2", "equal", `{"field":"/1"}`)
  checks = [("/0/*", line_adds_up), ("", adds_up[..]), ("/0/*/*", `{"greater_than":0}`)]
  expect unchanged(substitute_for(record, checks, each(0..10))).is_empty()
}

test "a tax that's rounded to the cent" {
  error = `{"minus":[{"field":"/1"},{"times":[{"field":"/0"},{"number":0.175}]}]}`
  low = `{"compare":[` + error + `,"at_least",{"number":-0.005}]}`
  high = `{"compare":[` + error + `,"at_most",{"number":0.005}]}`
  made = substitute_for("[59.97, 10.49]", [("", low[..]), ("", high[..])], each(0..10))
  expect unchanged(made).is_empty()
}

test "shares that have to come to 100 are all invented" {
  adds_up = sum_is("*", "equal", `{"number":100}`)
  checks = [("", adds_up[..]), ("/*", `{"at_least":1}`)]
  expect given_up("[1, 1, 1, 2, 5, 10, 30, 50]", checks, each(0..10)).is_empty()
}

test "many lines share a tight limit" {
  fits = sum_is("*/2", "at_most", `{"number":3000}`)
  checks = [("/*", line_adds_up), ("", fits[..]), ("/*/*", `{"greater_than":0}`)]
  expect given_up(list_of(100, _ => "[1, 9.99, 9.99]"), checks, each(0..3)).is_empty()
}

test "small quantities share a tight limit" {
  fits = sum_is("*", "at_most", `{"number":300}`)
  checks = [("", fits[..]), ("/*", `{"all_of":[{"at_least":1},{"at_most":10}]}`)]
  expect given_up(list_of(100, _ => "1"), checks, each(0..3)).is_empty()
}

test "a long run of distinct numbers stays in order" {
  checks = [("", `{"ascending":"*"}`), ("", `{"unique":"*"}`), ("/*", `{"at_least":1}`)]
  expect unchanged(substitute_for(list_of(300, i => "{i + 1}"), checks, each(0..3))).is_empty()
}

test "only the numbers that the rules force are kept" {
  product = `{"compare":[{"times":[{"field":"0"},{"field":"0"}]},"equal",{"number":1522756}]}`
  above = `{"compare":[{"field":"1"},"greater_than",{"field":"0"}]}`
  checks = [("", product), ("", above), ("/0", `{"at_least":0}`)]
  made = substitute_for("[1234, 98765]", checks, each(0..5))
  expect unchanged(made) == ["/0"] and not made.is_budget_spent
}

test "each number stays within a tenth of the sum that it's part of" {
  check = `{"compare":[{"times":[{"field":""},{"number":10}]},"at_most",{"sum":"/*"}]}`
  expect given_up(list_of(30, i => "{i + 1}"), [("/*", check)], each(0..3)).is_empty()
}

test "products that have to come to a fixed total are all invented" {
  adds_up = sum_is("*/2", "equal", `{"number":100}`)
  checks = [("/*", line_adds_up), ("", adds_up[..]), ("/*/*", `{"greater_than":0}`)]
  expect given_up(list_of(10, _ => "[2, 5.00, 10.00]"), checks, each(0..3)).is_empty()
}

test "what the search can't find is kept and listed, and the rest changes around it" {
  product = `{"compare":[{"times":[{"field":"0"},{"field":"1"}]},"equal",{"number":999985999949}]}`
  below = `{"compare":[{"field":"2"},"less_than",{"field":"1"}]}`
  checks = [("", product), ("", below), ("/*", `{"greater_than":1}`)]
  expect unchanged(substitute_for("[1000003, 999983, 7]", checks, 1)) == ["/0", "/1"]
}

test "a large group spends the budget only after the small ones are solved" {
  adds_up = sum_is("/0/*", "equal", `{"number":19900}`)
  checks = [("", adds_up[..]), ("/1", `"present"`)]
  made = substitute_for(`[` + list_of(200, i => "{i}") + `, "Ann"]`, checks, 1, 1_000)
  expect made.is_budget_spent and unchanged(made) == List.filled_by(200, i => "/0/{i}")
}

test "a budget that runs out while improving a solution keeps that solution" {
  // One number in each pair has to be zero, so every attempt is rated as predictable.
  one_sided = `{"compare":[{"times":[{"field":"0"},{"field":"1"}]},"equal",{"number":0}]}`
  balanced = sum_is("*/0", "equal", `{"sum":"*/1"}`)
  checks = [("/*", one_sided), ("", balanced[..]), ("/*/*", `{"at_least":0}`)]
  ledger = list_of(60, i => if i % 2 == 0 { "[0.00, 5.00]" } else { "[5.00, 0.00]" })
  results = List.filled_by(6, i => substitute_for(ledger, checks, 1, 10_000 << i))
  expect results.any(made => made.is_budget_spent and unchanged(made).size < 60)
}
