// Where a near rule misses and has no gap, the texts at fault keep their forms.

import json
import random
import standin { NearMiss, Substitute }
import ./helpers { substitute_for, text_at, texts_of, tree, unchanged }
import ./plain { plain_form }

fn form_at(made: Substitute, path: Str) -> Text { plain_form(text_at(made, path)) }

fn entry(rule: Str, path: Str, form: Str) -> NearMiss { NearMiss { rule, path, kept: :form(form) } }

// Applies a near check to the whole record, and returns the paths of the entries.
fn paths(record: Str, check: Str) -> List<Text> {
  substitute_for(record, [("", check)], 1, are_near: true).near_misses.map(miss => miss.path)
}

test "near is false by default, and has to be a bool" {
  rule = `[{"name":"a","check":"date"NEAR}]`
  expect not standin.read_rules(rule.replace("NEAR", ""))[0].near
  expect standin.read_rules(rule.replace("NEAR", `,"near":true`))[0].near
  wrong = each("null", "1", "0", `"true"`, "[]", "\{}")
  expect standin.read_rules(rule.replace("NEAR", `,"near":` + wrong)) fails json.Error { .. }
}

const five_texts = `["9021", "4111111111111112", "30/02/1961", "ann.lee@example.org ", "Zoë"]`

const five_checks: List<(Str, Str)> = [
  ("/0", `{"pattern":"\\d{5}"}`),
  ("/1", `"luhn"`),
  ("/2", `"date"`),
  ("/3", `{"pattern":"\\S+@\\S+"}`),
  ("/4", `{"pattern":"[A-Za-z]+"}`),
]

fn expect_five_forms(made: Substitute) {
  forms = ["9999", "9999999999999999", "99/99/9999", "aaa.aaa@aaaaaaa.aaa ", "AaU"]
  expect made.near_misses == List.filled_by(5, i => entry("r{i}", "/{i}", forms[i]))
  for i, form in forms { expect form_at(made, "{i}") == form }
}

test "five texts that fail five rules keep their forms, and are seldom unchanged" {
  var counts = Map<Text, Int>()
  for seed in 0..300 {
    made = substitute_for(five_texts, five_checks, seed, are_near: true)
    expect_five_forms(made)
    for path in unchanged(made) { counts.increment(path) }
  }

  expect counts.all((_, count) => count <= 3)
}

test "they keep their forms at any budget" {
  for budget in 0..=200 {
    expect_five_forms(substitute_for(five_texts, five_checks, 1, budget, are_near: true))
  }
}

test "texts with the same forms get the same substitute" {
  others = `["0000", "1234567890123456", "01/13/2020", "bob.ray@company.com ", "Ab中"]`
  seed = each(0..10)
  expect substitute_for(others, five_checks, seed, are_near: true).record
    == substitute_for(five_texts, five_checks, seed, are_near: true).record
}

const british_postcode = `{"when":[{"at":["0",{"one_of":["GB"]}]},`
  + `{"at":["1",{"pattern":"[A-Z]{1,2}\\d[A-Z\\d]? \\d[A-Z]{2}"}]}]}`

test "a when shows the form of what follows, and not of its condition" {
  for seed in 0..300 {
    made = substitute_for(`["GB", "90210"]`, [("", british_postcode[..])], seed, are_near: true)
    expect made.near_misses == [entry("r0", "/1", "99999")] and form_at(made, "1") == "99999"
  }
}

test "with no miss, the substitute is the same as without near" {
  (record, check) = each(
    (`["GB", "SW1A 1AA"]`, british_postcode[..]),
    (`"123"`, `{"any_of":["date",{"pattern":"\\d+"}]}`),
    (`"123"`, `{"none_of":[{"pattern":"\\d+"}]}`),
  )

  for seed in 0..300 {
    made = substitute_for(record, [("", check)], seed, are_near: true)
    expect made.near_misses.is_empty() and made == substitute_for(record, [("", check)], seed)
  }
}

test "an identifier that matches a text has its form, and no entry" {
  rules = standin.read_rules(
    `[{"name":"id","at":"/id","check":{"pattern":"C-\\d{5}"},"near":true},`
      + `{"name":"billed","at":"/to","check":{"refers_to":"/id"}}]`
  )

  for seed in 0..300 {
    var rng = random.new(seed)
    made = standin.substitute(tree(`{"id":"c-20417","to":"c-20417"}`), rules, edit rng)
    expect made.near_misses == [entry("id", "/id", "a-99999")]
    expect text_at(made, "to") == text_at(made, "id") and form_at(made, "to") == "a-99999"
  }
}

test "ten codes that fill their form become the ten digits, and all survive" {
  digits = List.filled_by(10, i => "{i}")
  for seed in 0..300 {
    made =
      substitute_for(json.encode(digits), [("/*", `{"pattern":"[A-Z]"}`)], seed, are_near: true)
    expect texts_of(made).sorted() == digits
    expect made.survivors.size == 10
  }
}

test "a text that's the only one of its form stays, and survives" {
  text = each("--", "")
  for seed in 0..300 {
    made = substitute_for(json.encode([text]), [("/0", `"date"`)], seed, are_near: true)
    expect made.near_misses == [entry("r0", "/0", text)] and unchanged(made) == ["/0"]
  }
}

test "a long text keeps its form, and is replaced within the budget" {
  text = "word ".repeat(14_000)
  made = substitute_for(json.encode([text]), [("/0", `{"max_length":65535}`)], 1, are_near: true)
  expect form_at(made, "0") == "aaaa ".repeat(14_000)
  expect made.survivors.is_empty() and not made.is_budget_spent
}

// Every failing part counts, in order, with its repeats.
expect paths(`["a", "18"]`, `{"at":["*",{"all_of":["luhn","date"]}]}`) == ["/0", "/0", "/1"]
expect paths(`["a", "18"]`, `{"at":["*",{"any_of":["luhn","date"]}]}`) == ["/0", "/0"]
expect paths(`["a", "b"]`, `{"at":["*",{"at":["/*","date"]}]}`) == ["/0", "/1", "/0", "/1"]
expect paths(`["b", "a", "c", 1]`, `{"ascending":"*"}`) == ["/0", "/1", "/2"]

// These show nothing.
expect paths(`["a", "a"]`, `{"unique":"*"}`).is_empty()
expect paths(`"a"`, `{"none_of":["date",{"none_of":["date"]}]}`).is_empty()
expect paths(`[1.5, null]`, `{"at":["*",{"all_of":["present",{"max_places":0}]}]}`).is_empty()
expect paths(`["a"]`, `{"compare":[{"sum":"*"},"equal",{"count":"*"}]}`).is_empty()

expect paths(`["a", "b"]`, `{"at":["0",{"refers_to":"/1"}]}`) == ["/0"]
expect paths(`["a", 1]`, `{"at":["*",{"kind":"null"}]}`) == ["/0"]
expect paths(`["b", "2024-01-01"]`, `{"at":["*",{"at_most":"1"}]}`) == ["/0", "/1"]
expect paths(`["7"]`, `{"at":["0",{"at_least":1}]}`) == ["/0"]

test "a compare shows the texts that its terms name, from left to right" {
  check = `{"compare":[{"minus":[{"days":"1"},{"field":"0"}]},"equal",{"days":"1"}]}`
  expect paths(`["x", "2024-01-01"]`, check) == ["/1", "/0", "/1"]
}
