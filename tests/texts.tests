import ./helpers { substitute_for, text_at }

test "texts change, whether they pass or fail" {
  check = each(
    `"present"`,
    `"luhn"`,
    `{"min_length":5}`,
    `{"max_length":3}`,
    `{"pattern":"[a-z]+@[a-z]+"}`,
    `{"one_of":["x", "y", "z", "ann@home"]}`,
    `{"at_least":"a"}`,
    `{"less_than":"B"}`,
  )

  made = substitute_for(`["ann@home", "79927398713", "Bo", ""]`, [("/*", check)], each(0..5))
  expect made.survivors.is_empty() and not made.is_budget_spent
}

test "a text that's too long stays too long, and doesn't become too short" {
  made = substitute_for(
    `["Wolfeschlegelstein"]`,
    [("/0", `{"all_of":[{"min_length":9},{"max_length":12}]}`)],
    each(0..5),
  )
  expect text_at(made, "0").size > 12
}

test "a card number gets a check digit that's right or wrong as before" {
  checks = [("/*", `{"pattern":"4[0-9]{15}"}`), ("/*", `"luhn"`)]
  made = substitute_for(`["4111111111111111", "4111111111111112"]`, checks, each(0..5))
  expect made.survivors.is_empty()
}
