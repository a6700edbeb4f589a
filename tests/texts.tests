import json
import random
import ./helpers { given_up, substitute_for, text_at, unchanged }

test "texts change, whether they pass or fail" {
  check = each(
    `"present"`,
    `"luhn"`,
    `{"min_length":5}`,
    `{"max_length":3}`,
    `{"pattern":"[a-z]+@[a-z]+"}`,
    `{"one_of":["x", "y", "z", "ann@home"]}`,
    `{"at_least":"a"}`,
    `{"less_than":"B"}`,
  )

  made = substitute_for(`["ann@home", "79927398713", "Bo", ""]`, [("/*", check)], each(0..5))
  expect made.survivors.is_empty() and not made.is_budget_spent
}

test "a text that's too long stays too long, and doesn't become too short" {
  made = substitute_for(
    `["Wolfeschlegelstein"]`,
    [("/0", `{"all_of":[{"min_length":9},{"max_length":12}]}`)],
    each(0..5),
  )
  expect text_at(made, "0").size > 12
}

test "a card number gets a check digit that's right or wrong as before" {
  checks = [("/*", `{"pattern":"4[0-9]{15}"}`), ("/*", `"luhn"`)]
  made = substitute_for(`["4111111111111111", "4111111111111112"]`, checks, each(0..5))
  expect made.survivors.is_empty()
}

test "identifiers that no rule compares still match, and meet each other's rules" {
  checks = [("/a", `{"pattern":"C-[0-9]+"}`), ("/b", `{"max_length":5}`), ("/c", `"present"`)]
  made = substitute_for(`{"a":"C-123","b":"C-123","c":"C-124"}`, checks, each(0..5))
  expect made.survivors.is_empty()
  expect text_at(made, "a") == text_at(made, "b") and text_at(made, "a") != text_at(made, "c")
}

test "texts that several rules read still match" {
  checks = [("/*", `"present"`), ("/*", `{"max_length":9}`)]
  made = substitute_for(`{"a":"C-17","b":"C-17"}`, checks, each(0..5))
  expect made.survivors.is_empty() and text_at(made, "a") == text_at(made, "b")
}

test "identifiers stay distinct when few are left to choose from" {
  (checks, seed) = ([("/*", `{"pattern":"[a-f]"}`)], each(0..10))
  made = substitute_for(`["a", "b", "c"]`, checks, seed)
  expect Set.of(List.filled_by(3, i => text_at(made, "{i}"))).size == 3
  expect made.record == substitute_for(`["f", "e", "d"]`, checks, seed).record
}

test "one of two possible values isn't given away by always changing" {
  (record, check) = each(
    (`[true]`, `"present"`),
    (`["F"]`, `{"one_of":["F","M"]}`),
    (`["F"]`, `{"pattern":"[FM]"}`),
  )

  kept = List.filled_by(100, seed => unchanged(substitute_for(record, [("/0", check)], seed)).size)
  expect 30 < kept.sum() < 70
}

test "an optional M or F isn't given away by always becoming the other" {
  checks = [("/0", `{"pattern":"[MF]?"}`)]
  made = List.filled_by(100, seed => text_at(substitute_for(`["M"]`, checks, seed), "0"))
  expect made.count(text => text == "F") < 70
}

test "an identifier isn't given away when another has one of its three values" {
  checks = [("/0", `{"pattern":"[ABC]"}`), ("/1", `{"pattern":"B"}`)]
  made = List.filled_by(100, seed => text_at(substitute_for(`["A", "B"]`, checks, seed), "0"))
  expect 30 < made.count(text => text == "C") < 70
}

// The order favors the lower of the two, but it has to do so whichever the original was.
test "one of two possible texts isn't given away by being put in order" {
  checks = [("/0", each(`{"one_of":["F","M"]}`, `{"pattern":"[FM]"}`)), ("", `{"ascending":"*"}`)]
  counts = [`["F", "Zoe"]`, `["M", "Zoe"]`].map(record => {
    List
      .filled_by(400, seed => text_at(substitute_for(record, checks, seed), "0"))
      .count(t => t == "F")
  })

  expect counts.all(count => 80 < count < 320) and (counts[0] - counts[1]).abs() < 40
}

test "with no budget, what the rules read is kept and listed, and the rest is replaced" {
  made = substitute_for(`["Ann", "Lee"]`, [("/0", `"present"`)], 1, 0)
  expect made.is_budget_spent and unchanged(made) == ["/0"]
}

test "a long list of codes stays in order" {
  codes = List.filled_by(500, i => `"` + (i * 7).zero_pad(6) + `"`).join(",")
  checks = [
    ("", `{"ascending":"*"}`),
    ("/*", `{"pattern":"[0-9]{6}"}`),
    ("/499", `{"less_than":"3"}`),
  ]
  expect unchanged(substitute_for("[{codes}]", checks, each(0..3))).is_empty()
}

test "a long list of codes that goes down in places stays within its limits" (seed: Int) {
  var rng = random.new(seed)
  var codes = List.filled_by(100, i => (i * 9_973).zero_pad(6))
  for _ in 0..3 { codes.swap(rng.below(100), rng.below(100)) }
  var checks: List<(Text, Text)> = [("", `{"ascending":"*"}`), ("/*", `{"pattern":"[0-9]{6}"}`)]
  for _ in 0..3 {
    checks.push(("/{rng.below(100)}", `{"less_than":"` + "{rng.between(1, 9)}\"}"))
  }

  written = checks.map(((at, check)) => (at[..], check[..]))
  expect given_up(json.encode(codes), written, seed).is_empty()
}

test "ordered texts change around one that can't" {
  checks = [
    ("", `{"ascending":"*"}`),
    ("/2", `{"one_of":["Cy"]}`),
    ("/4", `{"pattern":"[A-Z][a-z]+"}`),
  ]
  made = substitute_for(`["Al", "Bo", "Cy", "Di", "Ed", "Ed"]`, checks, each(0..10))
  expect unchanged(made) == ["/2"]
}

test "a date stays on its side of a text that can't change" {
  checks = [("", `{"ascending":"*"}`), ("/0", `"date"`), ("/1", `{"one_of":["1990-06"]}`)]
  made = substitute_for(`["1990-05-05", "1990-06"]`, checks, each(0..5))
  expect text_at(made, "0") < "1990-06" and unchanged(made).has("/1")
}

test "a text that isn't a date stays between two that are" {
  checks = [("", `{"ascending":"*"}`), ("/*", `"date"`)]
  made = substitute_for(`["2023-01-05", "2023-02-29", "2023-03-01"]`, checks, each(0..5))
  expect unchanged(made).is_empty()
}

test "dates that go down in places stay in order around several texts that aren't dates" {
  var dates = List.filled_by(30, i => "{1970 + i}-02-{if i % 6 == 3 { 30 } else { 28 }}")
  dates.swap(0, 1)
  checks = [("", `{"ascending":"*"}`), ("/*", `"date"`)]
  expect given_up(json.encode(dates), checks, each(0..10)).is_empty()
}
