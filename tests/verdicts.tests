import json
import standin { Check, Rule, Verdict }
import ./helpers { rules_of, tree }

// Checks each item of a JSON list, and returns + for a pass and - for a failure.
fn marks(check: Str, items: Str) -> Text {
  found = standin.verdicts(tree(items), rules_of([("/*", check)]))
  found.map(verdict => if verdict.passed { "+" } else { "-" }).join("")
}

expect marks(`"present"`, `[null, false, "", []]`) == "-+++"
expect marks(`{"kind":"number"}`, `[1, "1", null]`) == "+--"
expect marks(`{"min_length":2}`, `["é", "ab", [1, 2], {"a":1}, 100]`) == "-++--"
expect marks(`{"max_length":1}`, `["é", "ab", [1, 2], {"a":1}, 1]`) == "+--+-"
expect marks(`{"max_places":1}`, `[1, 1.50, 1.25, 1e-2, "1"]`) == "++---"
expect marks(`{"pattern":"[0-9]+"}`, `["12", "1a", 12]`) == "+--"
expect marks(`{"pattern":"[[:alpha:]]+"}`, `["abc", "a]", "[]]"]`) == "-++"  // It isn't a class.
expect marks(`{"one_of":[1, "a", null]}`, `[1.0, "1", "a", null, true, []]`) == "+-++--"
expect marks(`"date"`, `["2024-02-29", "2023-02-29", "2024-2-9", 20240229]`) == "+---"
expect marks(`"luhn"`, `["79927398713", "79927398710", "", "0 0", 0]`) == "+----"
expect marks(`{"at":["*", "present"]}`, `[[1, 2], [1, null], [], 3]`) == "+-++"
expect marks(`{"at":["a", {"max_length":9}]}`, `[{"a":""}, {}]`) == "+-"
expect marks(`{"all_of":["present", {"kind":"text"}]}`, `["a", 1]`) == "+-"
expect marks(`{"any_of":["date", "luhn"]}`, `["0", "2020-01-01", "a"]`) == "++-"
expect marks(`{"none_of":["date", "luhn"]}`, `["0", "2020-01-01", "a"]`) == "--+"
expect marks(`{"when":["present", "date"]}`, `[null, "2020-01-01", "a"]`) == "++-"

expect marks(`{"less_than":2}`, `[1.99, 2, 3, "1"]`) == "+---"
expect marks(`{"at_most":2}`, `[1.99, 2, 3, "1"]`) == "++--"
expect marks(`{"at_least":"b"}`, `["a", "b", "ba", 1]`) == "-++-"
expect marks(`{"greater_than":"b"}`, `["a", "b", "ba", 1]`) == "--+-"
expect marks(`{"ascending":"*"}`, `[[], [1, 1, null, 2], [2, 1], ["a", "b"], [1, "b"]]`) == "++-+-"
expect marks(`{"unique":"*"}`, `[[1, "1"], [1, 1.0], [null, null], [[1], [2]]]`) == "+-+-"
expect marks(`{"refers_to":"/0/*"}`, `[["a", 2, null], "a", 2.0, "b", null]`) == "-++--"

test "two fields are compared" {
  pairs = `[[1, 1.0], [1, 2], ["a", "b"], [1, "1"], [1], [[], []]]`
  expect marks(`{"compare":[{"field":"0"},"equal",{"field":"1"}]}`, pairs) == "+-----"
  expect marks(`{"compare":[{"field":"0"},"not_equal",{"field":"1"}]}`, pairs) == "-+++--"
  expect marks(`{"compare":[{"field":"0"},"less_than",{"field":"1"}]}`, pairs) == "-++---"
}

test "sums, counts, products and days are exact" {
  sum = `{"compare":[{"sum":"*"},"equal",{"number":0.3}]}`
  expect marks(sum, `[[0.1, 0.2], [0.3, null], [0.3, "0"], []]`) == "++--"
  count = `{"compare":[{"count":"*"},"equal",{"field":"0"}]}`
  expect marks(count, `[[2, "a", null], [2]]`) == "+-"
  product = `{"compare":[{"times":[{"field":"0"},{"field":"1"}]},"equal",{"number":3.3}]}`
  expect marks(product, `[[3, 1.1], [3, 1.2]]`) == "+-"
  stay = `{"compare":[{"minus":[{"days":"1"},{"days":"0"}]},"at_most",{"number":1}]}`
  expect marks(stay, `[["2023-02-28", "2023-03-01"], ["2024-02-28", "2024-03-01"], ["", ""]]`)
    == "+--"
}

test "a verdict names its rule and its path, even where a value is missing" {
  rules = rules_of([("/lines/*/sku", `"present"`), ("", `{"kind":"object"}`)])
  expect standin.verdicts(tree(`{"lines":[{"sku":"a"},{}]}`), rules) == [
    Verdict { rule: "r0", path: "/lines/0/sku", passed: true },
    Verdict { rule: "r0", path: "/lines/1/sku", passed: false },
    Verdict { rule: "r1", path: "", passed: true },
  ]
}

test "a mistake in a rule is reported, even if the record doesn't reach it" {
  check =
    each(`{"pattern":"("}`, `{"at":["a/..","date"]}`, `{"one_of":[[]]}`, `{"one_of":[1e9999]}`)
  expect standin.verdicts(tree("[]"), rules_of([("/*", check)])) fails :invalid_rule("r0", _)
}

test "a limit has to have an order, and a field has to be one value" {
  check = each(`{"at_most":true}`, `{"compare":[{"field":"*"},"equal",{"number":1}]}`)
  expect standin.verdicts(tree("[]"), rules_of([("", check)])) fails :invalid_rule("r0", _)
}

expect standin.read_rules(`[{"name":"a","ta":"/b","check":"date"}]`) fails json.Error { .. }

test "a huge number is refused only if a rule reads it" {
  record = tree(`{"a":1e999999999,"b":1}`)
  expect standin.verdicts(record, rules_of([("/a", `"present"`)])) fails :number_too_long("/a")
  expect standin.verdicts(record, rules_of([("/b", `"present"`)]))[0].passed
}

// Returns what's printed for the Problem that a rule runs into.
fn problem_with(record: Str, at: Str, check: Check) -> Text {
  _ = standin.verdicts(tree(record), [Rule { name: "r", at, check }]) catch problem {
    return "{problem}"
  }

  "no problem"
}

expect problem_with("[]", "", :pattern("("))
  == `the rule "r" is invalid: in the pattern "(", a ( has no )`

expect problem_with(`{"a": 1e1000}`, "/a", :present)
  == `the number at "/a" has over 1000 digits on one side of its point`
