import ./helpers { substitute_for, text_at, unchanged }

test "texts change, whether they pass or fail" {
  check = each(
    `"present"`,
    `"luhn"`,
    `{"min_length":5}`,
    `{"max_length":3}`,
    `{"pattern":"[a-z]+@[a-z]+"}`,
    `{"one_of":["x", "y", "z", "ann@home"]}`,
    `{"at_least":"a"}`,
    `{"less_than":"B"}`,
  )

  made = substitute_for(`["ann@home", "79927398713", "Bo", ""]`, [("/*", check)], each(0..5))
  expect made.survivors.is_empty() and not made.is_budget_spent
}

test "a text that's too long stays too long, and doesn't become too short" {
  made = substitute_for(
    `["Wolfeschlegelstein"]`,
    [("/0", `{"all_of":[{"min_length":9},{"max_length":12}]}`)],
    each(0..5),
  )
  expect text_at(made, "0").size > 12
}

test "a card number gets a check digit that's right or wrong as before" {
  checks = [("/*", `{"pattern":"4[0-9]{15}"}`), ("/*", `"luhn"`)]
  made = substitute_for(`["4111111111111111", "4111111111111112"]`, checks, each(0..5))
  expect made.survivors.is_empty()
}

test "identifiers that no rule compares still match, and meet each other's rules" {
  checks = [("/a", `{"pattern":"C-[0-9]+"}`), ("/b", `{"max_length":5}`), ("/c", `"present"`)]
  made = substitute_for(`{"a":"C-123","b":"C-123","c":"C-124"}`, checks, each(0..5))
  expect made.survivors.is_empty()
  expect text_at(made, "a") == text_at(made, "b") and text_at(made, "a") != text_at(made, "c")
}

test "texts that several rules read still match" {
  checks = [("/*", `"present"`), ("/*", `{"max_length":9}`)]
  made = substitute_for(`{"a":"C-17","b":"C-17"}`, checks, each(0..5))
  expect made.survivors.is_empty() and text_at(made, "a") == text_at(made, "b")
}

test "identifiers stay distinct when few are left to choose from" {
  (checks, seed) = ([("/*", `{"pattern":"[a-f]"}`)], each(0..10))
  made = substitute_for(`["a", "b", "c"]`, checks, seed)
  expect Set.of(List.filled_by(3, i => text_at(made, "{i}"))).size == 3
  expect made.record == substitute_for(`["f", "e", "d"]`, checks, seed).record
}

test "one of two possible values isn't given away by always changing" {
  (record, check) = each(
    (`[true]`, `"present"`),
    (`["F"]`, `{"one_of":["F","M"]}`),
    (`["F"]`, `{"pattern":"[FM]"}`),
  )

  kept = List.filled_by(100, seed => unchanged(substitute_for(record, [("/0", check)], seed)).size)
  expect 30 < kept.sum() < 70
}

test "an optional M or F isn't given away by always becoming the other" {
  checks = [("/0", `{"pattern":"[MF]?"}`)]
  made = List.filled_by(100, seed => text_at(substitute_for(`["M"]`, checks, seed), "0"))
  expect made.count(text => text == "F") < 70
}

test "an identifier isn't given away when another has one of its three values" {
  checks = [("/0", `{"pattern":"[ABC]"}`), ("/1", `{"pattern":"B"}`)]
  made = List.filled_by(100, seed => text_at(substitute_for(`["A", "B"]`, checks, seed), "0"))
  expect 30 < made.count(text => text == "C") < 70
}

// The order favors the lower of the two, but it has to do so whichever the original was.
test "one of two possible texts isn't given away by being put in order" {
  checks = [("/0", each(`{"one_of":["F","M"]}`, `{"pattern":"[FM]"}`)), ("", `{"ascending":"*"}`)]
  counts = [`["F", "Zoe"]`, `["M", "Zoe"]`].map(record => {
    List
      .filled_by(400, seed => text_at(substitute_for(record, checks, seed), "0"))
      .count(t => t == "F")
  })

  expect counts.all(count => 80 < count < 320) and (counts[0] - counts[1]).abs() < 40
}

test "with no budget, what the rules read is kept and listed, and the rest is replaced" {
  made = substitute_for(`["Ann", "Lee"]`, [("/0", `"present"`)], 1, 0)
  expect made.is_budget_spent and unchanged(made) == ["/0"]
}
