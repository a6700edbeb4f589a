// Values are invented with no regard for the originals, so none can be read from what's missing.

import json
import standin { Substitute }
import ./helpers { substitute_for, texts_of, unchanged, value_at }

fn listed(made: Substitute) -> List<Text> { made.survivors.map(each => each.path) }

test "two conditions out of four can't be read from the two that are given" {
  checks = [("/*", `{"one_of":["asthma","diabetes","epilepsy","hiv"]}`), ("", `{"unique":"*"}`)]
  var pairs = Set<List<Text>>()
  for seed in 0..300 {
    shown = texts_of(substitute_for(`["diabetes", "hiv"]`, checks, seed))
    pairs.add(shown.sorted())
    for first in ["diabetes", "asthma"] {
      made = substitute_for("[{json.quote(first)}, \"hiv\"]", checks, seed)
      expect texts_of(made) == shown
      expect listed(made).has("/0") == shown.has(first)
      expect listed(made).has("/1") == shown.has("hiv")
    }
  }

  expect pairs.size == 6
}

test "an order's one currency can't be read from the three that are used" {
  checks = [("/*", `{"one_of":["EUR","GBP","USD","CHF"]}`)]
  [pounds, euros] = ["GBP", "EUR"].map(code => json.encode(List.filled(30, "{code}"))) else return
  var counts = Map<Text, Int>()
  for seed in 0..300 {
    made = substitute_for(pounds, checks, seed)
    expect made.record == substitute_for(euros, checks, seed).record
    expect made.survivors.size == if texts_of(made).has("GBP") { 30 } else { 0 }
    for code in texts_of(made) { counts.increment(code) }
  }

  expect counts.size == 4 and counts.all((_, count) => 1_350 <= count <= 3_150)
}

test "a square root's sign can't be read from the other one" {
  checks = [("/0", `{"compare":[{"times":[{"field":""},{"field":""}]},"equal",{"number":4}]}`)]
  for seed in 0..300 {
    (plus, minus) = (substitute_for("[2]", checks, seed), substitute_for("[-2]", checks, seed))
    expect plus.record == minus.record
    is_plus = value_at(plus, "0").as_int() == 2
    expect (plus.survivors.size, minus.survivors.size) == if is_plus { (1, 0) } else { (0, 1) }
  }
}

const second_is_b: List<(Str, Str)> = [
  ("/*", `{"one_of":["A","B","C"]}`),
  ("", `{"unique":"*"}`),
  ("/1", `{"one_of":["B"]}`),
]

test "a code can't be read from the one that's left beside a code that can't change" {
  var firsts = Set<Text>()
  for seed in 0..300 {
    shown = texts_of(substitute_for(`["A", "B"]`, second_is_b, seed))
    expect texts_of(substitute_for(`["C", "B"]`, second_is_b, seed)) == shown
    expect shown[1] == "B"
    firsts.add(shown[0])
  }

  expect firsts.keys().sorted() == ["A", "C"]
}

test "a code that can't change is listed and stays distinct, at any budget" {
  set_time_limit(120s)
  record = each(`["A", "B"]`, `["C", "B"]`)
  for seed in 0..300 {
    for budget in 0..=200 {
      made = substitute_for(record, second_is_b, seed, budget)
      expect texts_of(made)[0] != "B" and texts_of(made)[1] == "B" and unchanged(made).has("/1")
    }
  }
}

test "a name, a price and a date are seldom unchanged" {
  checks = [
    ("/0", `{"min_length":2}`),
    ("/1", `{"all_of":[{"at_least":0},{"at_most":1000}]}`),
    ("/2", `"date"`),
  ]

  var counts = Map<Text, Int>()
  for seed in 0..300 {
    made = substitute_for(`["Ann Lee", 19.99, "2001-02-03"]`, checks, seed)
    for path in unchanged(made) { counts.increment(path) }
  }

  expect counts.all((_, count) => count <= 3)
}

test "a sum that no verdict rests on doesn't show whether a text was a date" {
  // Only a date has days, so only one of the records gets as far as the sum.
  sum = `{"plus":[{"days":"0"},{"field":"1"}]}`
  either = `{"any_of":["present",{"compare":[` + sum + `,"at_least",{"number":0}]}]}`
  (checks, seed) = ([("", either[..]), ("/0", `"identifier"`)], each(0..5))
  expect substitute_for(`["2001-02-03", 5]`, checks, seed).record
    == substitute_for(`["unknown", 5]`, checks, seed).record
}
