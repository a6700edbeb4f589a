// Where the rules allow only a few values, none may nearly always be drawn, and which one is drawn
// can't depend on the original.

import json
import random
import ./helpers { given_up, substitute_for, value_at }

// No value should come up more than half the time, and the rest is room for chance.
fn expect_no_giveaway(record: Str, checks: [(Str, Str)], path: Str) {
  var counts = Map<Text, Int>()
  for seed in 0..100 {
    counts.increment(value_at(substitute_for(record, checks, seed), path).json())
  }

  expect counts.all((_, count) => count < 70)
}

// Some are far likelier than others to be drawn from a pattern.
const words: List<Text> = ["", "M", "F", "M-", "Yes", "Yes!", "-", " ", "é", "Övrigt"]

test "a text that has few values isn't given away" (seed: Int, is_pattern: Bool) {
  var rng = random.new(seed)
  allowed = rng.sample(words, rng.between(2, 4))
  check = if is_pattern {
    `{"pattern":` + json.quote(allowed.join("|")) + "}"
  } else {
    `{"one_of":` + json.encode(allowed) + "}"
  }

  expect_no_giveaway(json.encode([allowed[0]]), [("/0", check[..])], "0")
}

test "a number that has few values isn't given away" (seed: Int) {
  // A short range around zero, with holes in it.
  var rng = random.new(seed)
  (low, size) = (rng.between(-3, 1), rng.between(3, 7))
  var numbers = List.filled_by(size, i => low + i)
  rng.shuffle(edit numbers)
  holes = numbers.split_off(rng.between(2, 3))
  checks: List<(Text, Text)> = [
    ("/0", `{"at_least":` + "{low}}"),
    ("/0", `{"less_than":` + "{low + size}}"),
    ("/0", `{"none_of":[{"one_of":` + json.encode(holes) + "}]}"),
  ]

  expect_no_giveaway("[{numbers[0]}]", checks.map(((at, check)) => (at[..], check[..])), "0")
}

test "a number that has two values isn't given away, however others are tied to it" {
  (record, left, right) = each(
    ("[20, 2000]", `{"times":[{"field":"0"},{"number":100}]}`, `{"field":"1"}`),
    ("[20, 2000]", `{"times":[{"field":"1"},{"number":0.01}]}`, `{"field":"0"}`),
    ("[20, 80]", `{"minus":[{"number":100},{"field":"1"}]}`, `{"field":"0"}`),
    ("[20, 80]", `{"sum":"*"}`, `{"number":100}`),
    ("[20, 50]", `{"times":[{"field":"0"},{"field":"1"}]}`, `{"number":1000}`),
    ("[20, 400]", `{"times":[{"field":"0"},{"field":"0"}]}`, `{"field":"1"}`),
  )

  (first, second) = each((left, right), (right, left))
  tie = `{"compare":[` + first + `,"equal",` + second + "]}"
  choice = each(`{"one_of":[20, 50]}`, `{"one_of":[20, 25]}`)
  expect_no_giveaway(record, [("/0", choice), ("", tie[..]), ("/1", `{"at_least":0}`)], "0")
}

test "an identifier isn't given away when others have taken most of its values" (seed: Int) {
  var rng = random.new(seed)
  quote = rng.choice(["", `"`]) else ""
  var values = List.filled_by(rng.between(3, 6), i => "{quote}{i}{quote}")
  rng.shuffle(edit values)
  var checks: List<(Text, Text)> = [("/*", `"identifier"`)]
  checks.push(("/*", `{"one_of":[` + values.join(",") + "]}"))

  // One value is left over, and some of the identifiers can't move.
  held = values[1..]
  for i in 1..held.size {
    if rng.chance(0.5) { checks.push(("/{i}", `{"one_of":[` + held[i] + "]}")) }
  }

  record = "[{held.join(",")}]"
  expect_no_giveaway(record, checks.map(((at, check)) => (at[..], check[..])), "0")
}

test "either of two possible values gets the same substitute from the same seed" (seed: Int) {
  (first, second, check) = each(
    ("true", "false", `"present"`),
    (`"F"`, `"M"`, `{"one_of":["F", "M"]}`),
    (`"F"`, `"M"`, `{"pattern":"[FM]"}`),
    (`"no"`, `"é"`, `{"pattern":"no|é"}`),
    ("1", "50", `{"one_of":[1, 50]}`),
    ("0", "1", `{"all_of":[{"at_least":0},{"at_most":1}]}`),
    (`"2024-02-29"`, `"2024-03-01"`, `{"all_of":["date",{"one_of":["2024-02-29", "2024-03-01"]}]}`),
  )

  // The text after it would show if the two took different amounts of random numbers.
  tie = each(`"present"`, `{"unique":"*"}`, `{"ascending":"*"}`)
  checks = [("/0", check), ("/1", `"present"`), ("", tie)]
  made = [first, second].map(value => substitute_for("[{value}, \"ñandú\"]", checks, seed).record)
  expect made[0] == made[1]
}

test "identifiers aren't given up on because others have taken their values" (seed: Int) {
  // Each has a list of its own, with its original and some of the others'.
  var rng = random.new(seed)
  quote = rng.choice(["", `"`]) else ""
  values = List.filled_by(rng.between(2, 6), i => "{quote}{i}{quote}")
  var checks: List<(Text, Text)> = [("/*", `"identifier"`)]
  for i, value in values {
    allowed = values.filter(other => other == value or rng.chance(0.5))
    checks.push(("/{i}", `{"one_of":[` + allowed.join(",") + "]}"))
  }

  record = "[{values.join(",")}]"
  expect given_up(record, checks.map(((at, check)) => (at[..], check[..])), seed).is_empty()
}

test "identifiers can use every value that there is" {
  record = json.encode(List.filled_by(1_000, i => i.zero_pad(3)))
  expect given_up(record, [("/*", `{"pattern":"[0-9]{3}"}`)], each(0..10)).is_empty()
}
