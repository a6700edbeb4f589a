// Where the rules allow only a few values, none may nearly always be drawn, and which one is drawn
// can't depend on the original.

import json
import random
import standin { Substitute }
import ./helpers { substitute_for, text_at, texts_of, unchanged, value_at }

// No value should come up more than half the time, and the rest is room for chance.
fn expect_no_giveaway(record: Str, checks: [(Str, Str)], path: Str) {
  var counts = Map<Text, Int>()
  for seed in 0..100 {
    counts.increment(value_at(substitute_for(record, checks, seed), path).json())
  }

  expect counts.all((_, count) => count < 70)
}

// Some are far likelier than others to be drawn from a pattern.
const words: List<Text> = ["", "M", "F", "M-", "Yes", "Yes!", "-", " ", "é", "Övrigt"]

test "a text that has few values isn't given away" (seed: Int, is_pattern: Bool) {
  var rng = random.new(seed)
  allowed = rng.sample(words, rng.between(2, 4))
  check = if is_pattern {
    `{"pattern":` + json.quote(allowed.join("|")) + "}"
  } else {
    `{"one_of":` + json.encode(allowed) + "}"
  }

  expect_no_giveaway(json.encode([allowed[0]]), [("/0", check[..])], "0")
}

test "a number that has few values isn't given away" (seed: Int) {
  // A short range around zero, with holes in it.
  var rng = random.new(seed)
  (low, size) = (rng.between(-3, 1), rng.between(3, 7))
  var numbers = List.filled_by(size, i => low + i)
  rng.shuffle(edit numbers)
  holes = numbers.split_off(rng.between(2, 3))
  checks: List<(Text, Text)> = [
    ("/0", `{"at_least":` + "{low}}"),
    ("/0", `{"less_than":` + "{low + size}}"),
    ("/0", `{"none_of":[{"one_of":` + json.encode(holes) + "}]}"),
  ]

  expect_no_giveaway("[{numbers[0]}]", checks.map(((at, check)) => (at[..], check[..])), "0")
}

test "a number that has two values isn't given away, however others are tied to it" {
  (record, left, right) = each(
    ("[20, 2000]", `{"times":[{"field":"0"},{"number":100}]}`, `{"field":"1"}`),
    ("[20, 2000]", `{"times":[{"field":"1"},{"number":0.01}]}`, `{"field":"0"}`),
    ("[20, 80]", `{"minus":[{"number":100},{"field":"1"}]}`, `{"field":"0"}`),
    ("[20, 80]", `{"sum":"*"}`, `{"number":100}`),
    ("[20, 50]", `{"times":[{"field":"0"},{"field":"1"}]}`, `{"number":1000}`),
    ("[20, 400]", `{"times":[{"field":"0"},{"field":"0"}]}`, `{"field":"1"}`),
  )

  (first, second) = each((left, right), (right, left))
  tie = `{"compare":[` + first + `,"equal",` + second + "]}"
  choice = each(`{"one_of":[20, 50]}`, `{"one_of":[20, 25]}`)
  expect_no_giveaway(record, [("/0", choice), ("", tie[..]), ("/1", `{"at_least":0}`)], "0")
}

test "an identifier isn't given away when others have taken most of its values" (seed: Int) {
  var rng = random.new(seed)
  quote = rng.choice(["", `"`]) else ""
  var values = List.filled_by(rng.between(3, 6), i => "{quote}{i}{quote}")
  rng.shuffle(edit values)
  var checks: List<(Text, Text)> = [("/*", `"identifier"`)]
  checks.push(("/*", `{"one_of":[` + values.join(",") + "]}"))

  // One value is left over, and some of the identifiers can't move.
  held = values[1..]
  for i in 1..held.size {
    if rng.chance(0.5) { checks.push(("/{i}", `{"one_of":[` + held[i] + "]}")) }
  }

  record = "[{held.join(",")}]"
  expect_no_giveaway(record, checks.map(((at, check)) => (at[..], check[..])), "0")
}

test "either of two possible values gets the same substitute from the same seed" (seed: Int) {
  (first, second, check) = each(
    ("true", "false", `"present"`),
    (`"F"`, `"M"`, `{"one_of":["F", "M"]}`),
    (`"F"`, `"M"`, `{"pattern":"[FM]"}`),
    (`"no"`, `"é"`, `{"pattern":"no|é"}`),
    ("1", "50", `{"one_of":[1, 50]}`),
    ("0", "1", `{"all_of":[{"at_least":0},{"at_most":1}]}`),
    (`"2024-02-29"`, `"2024-03-01"`, `{"all_of":["date",{"one_of":["2024-02-29", "2024-03-01"]}]}`),
  )

  // The text after it would show if the two took different amounts of random numbers.
  tie = each(`"present"`, `{"unique":"*"}`, `{"ascending":"*"}`)
  checks = [("/0", check), ("/1", `"present"`), ("", tie)]
  made = [first, second].map(value => substitute_for("[{value}, \"ñandú\"]", checks, seed).record)
  expect made[0] == made[1]
}

test "one of two possible values isn't given away by always changing" {
  (record, check) = each(
    (`[true]`, `"present"`),
    (`["F"]`, `{"one_of":["F","M"]}`),
    (`["F"]`, `{"pattern":"[FM]"}`),
  )

  kept = List.filled_by(100, seed => unchanged(substitute_for(record, [("/0", check)], seed)).size)
  expect 30 < kept.sum() < 70
}

test "an optional M or F isn't given away by always becoming the other" {
  checks = [("/0", `{"pattern":"[MF]?"}`)]
  made = List.filled_by(100, seed => text_at(substitute_for(`["M"]`, checks, seed), "0"))
  expect made.count(text => text == "F") < 70
}

test "an identifier isn't given away when another has one of its three values" {
  checks = [("/0", `{"pattern":"[ABC]"}`), ("/1", `{"pattern":"B"}`)]
  made = List.filled_by(100, seed => text_at(substitute_for(`["A", "B"]`, checks, seed), "0"))
  expect 30 < made.count(text => text == "C") < 70
}

// The order favors the lower of the two, but it has to do so whichever the original was.
test "one of two possible texts isn't given away by being put in order" {
  checks = [("/0", each(`{"one_of":["F","M"]}`, `{"pattern":"[FM]"}`)), ("", `{"ascending":"*"}`)]
  counts = [`["F", "Zoe"]`, `["M", "Zoe"]`].map(record => {
    List
      .filled_by(400, seed => text_at(substitute_for(record, checks, seed), "0"))
      .count(t => t == "F")
  })

  expect counts.all(count => 80 < count < 320) and (counts[0] - counts[1]).abs() < 40
}

test "one of two possible numbers isn't given away by always changing" {
  check = each(
    `{"one_of":[1, 50]}`,
    `{"all_of":[{"at_least":0},{"at_most":1}]}`,
    `{"all_of":[{"one_of":[1, 2, 3]},{"one_of":[1, 3, 5]}]}`,
    `{"all_of":[{"one_of":[1, 2, 3]},{"compare":[{"field":""},"not_equal",{"number":2}]}]}`,
  )

  kept = List.filled_by(100, seed => unchanged(substitute_for("[1]", [("/0", check)], seed)).size)
  expect 30 < kept.sum() < 70
}

test "one of two possible numbers isn't given away by what follows from it" {
  fee = `{"compare":[{"field":"1"},"equal",{"times":[{"field":"0"},{"number":100}]}]}`
  checks = [("/0", `{"one_of":[1, 2]}`), ("", fee)]
  record = each("[1, 100]", "[2, 200]")
  kept = List.filled_by(100, seed => unchanged(substitute_for(record, checks, seed)))
  expect 30 < kept.count(paths => paths == ["/0", "/1"]) < 70
}

test "one of two possible numbers isn't given away if it's written as following from another" {
  plan = `{"compare":[{"field":"0"},"equal",{"times":[{"field":"1"},{"number":0.01}]}]}`
  checks = [("/0", `{"one_of":[1, 2]}`), ("", plan)]
  kept = List.filled_by(100, seed => unchanged(substitute_for("[1, 100]", checks, seed)))
  expect 30 < kept.count(paths => paths == ["/0", "/1"]) < 70
}

// Nor can an original be read from the values that are missing.

fn listed(made: Substitute) -> List<Text> { made.survivors.map(each => each.path) }

test "two conditions out of four can't be read from the two that are given" {
  checks = [("/*", `{"one_of":["asthma","diabetes","epilepsy","hiv"]}`), ("", `{"unique":"*"}`)]
  var pairs = Set<List<Text>>()
  for seed in 0..300 {
    shown = texts_of(substitute_for(`["diabetes", "hiv"]`, checks, seed))
    pairs.add(shown.sorted())
    for first in ["diabetes", "asthma"] {
      made = substitute_for("[{json.quote(first)}, \"hiv\"]", checks, seed)
      expect texts_of(made) == shown
      expect listed(made).has("/0") == shown.has(first)
      expect listed(made).has("/1") == shown.has("hiv")
    }
  }

  expect pairs.size == 6
}

test "an order's one currency can't be read from the three that are used" {
  checks = [("/*", `{"one_of":["EUR","GBP","USD","CHF"]}`)]
  [pounds, euros] = ["GBP", "EUR"].map(code => json.encode(List.filled(30, "{code}"))) else return
  var counts = Map<Text, Int>()
  for seed in 0..300 {
    made = substitute_for(pounds, checks, seed)
    expect made.record == substitute_for(euros, checks, seed).record
    expect made.survivors.size == if texts_of(made).has("GBP") { 30 } else { 0 }
    for code in texts_of(made) { counts.increment(code) }
  }

  expect counts.size == 4 and counts.all((_, count) => 1_350 <= count <= 3_150)
}

test "a square root's sign can't be read from the other one" {
  checks = [("/0", `{"compare":[{"times":[{"field":""},{"field":""}]},"equal",{"number":4}]}`)]
  for seed in 0..300 {
    (plus, minus) = (substitute_for("[2]", checks, seed), substitute_for("[-2]", checks, seed))
    expect plus.record == minus.record
    is_plus = value_at(plus, "0").as_int() == 2
    expect (plus.survivors.size, minus.survivors.size) == if is_plus { (1, 0) } else { (0, 1) }
  }
}

const second_is_b: List<(Str, Str)> = [
  ("/*", `{"one_of":["A","B","C"]}`),
  ("", `{"unique":"*"}`),
  ("/1", `{"one_of":["B"]}`),
]

test "a code can't be read from the one that's left beside a code that can't change" {
  var firsts = Set<Text>()
  for seed in 0..300 {
    shown = texts_of(substitute_for(`["A", "B"]`, second_is_b, seed))
    expect texts_of(substitute_for(`["C", "B"]`, second_is_b, seed)) == shown
    expect shown[1] == "B"
    firsts.add(shown[0])
  }

  expect firsts.keys().sorted() == ["A", "C"]
}

test "a code that can't change is listed and stays distinct, at any budget" {
  set_time_limit(120s)
  record = each(`["A", "B"]`, `["C", "B"]`)
  for seed in 0..300 {
    for budget in 0..=200 {
      made = substitute_for(record, second_is_b, seed, budget)
      expect texts_of(made)[0] != "B" and texts_of(made)[1] == "B" and unchanged(made).has("/1")
    }
  }
}
