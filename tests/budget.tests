// Each kind of work that grows with the record or the rules is paid for from the budget.

import json
import ./helpers { rules_of, substitute_for, unchanged, value_at }
import ./plain { plain_verdicts }
import ./samples { list_of }

fn one_of(count: Size, item: fn(Int) -> Text) -> Text { `{"one_of":` + list_of(count, item) + "}" }

// Expects the search to need more than `steps`, and no more than twice that.
fn expect_cost(record: Str, checks: [(Str, Str)], steps: Size) {
  expect substitute_for(record, checks, 1, steps).is_budget_spent
  expect not substitute_for(record, checks, 1, 2 * steps).is_budget_spent
}

test "each text that's tried is paid for" {
  // Only the original is on both lists, so each row tries half of the 100 on average.
  checks = [("/*", one_of(100, i => json.quote("{i}"))[..]), ("/*", `{"one_of":["7"]}`)]
  expect_cost(list_of(50, _ => `"7"`), checks, 2_000)
}

test "each character that's drawn is paid for" {
  expect_cost("[{json.quote("x".repeat(3_000))}]", [("/0", `{"min_length":3000}`)], 3_000)
}

test "a list of numbers is paid for by each number that's on it" {
  expect_cost(list_of(50, i => "{i}"), [("/*", one_of(200, i => "{i}")[..])], 10_000)
}

test "a copy of a list of texts is paid for once" {
  expect_cost(list_of(50, _ => `"7"`), [("/*", one_of(1_000, i => json.quote("{i}"))[..])], 1_000)
}

test "a copy of a pattern is paid for, even if little of it is used" {
  expect_cost(
    `["abc"]`,
    [("/0", `{"pattern":"[a-z]{3}|-{5000}"}`), ("/0", `{"max_length":3}`)],
    5_000,
  )
}

test "wherever the budget runs out, the rules still hold" {
  checks = [("/0", `{"ascending":"*"}`), ("/1", `{"unique":"*"}`), ("/2", `{"refers_to":"/0/*"}`)]
  record = `[["Al", "Bo"], [7, 8], "Bo"]`
  var budget = 0
  loop {
    made = substitute_for(record, checks, 1, budget)
    expect plain_verdicts(made.record, rules_of(checks)).all(verdict => verdict.passed)
    expect unchanged(made).has("/2") == (value_at(made, "2") == :text("Bo"))
    if not made.is_budget_spent { break }
    budget += 1
  }

  expect budget > 50 and unchanged(substitute_for(record, checks, 1, budget)).is_empty()
}

test "many texts that share a few spellings only look for them once" {
  // The list makes these no identifiers, but their verdicts rest on the pattern alone.
  check = `{"any_of":[{"pattern":"GB|IE|FR"},{"one_of":["GB"]}]}`
  expect_cost(list_of(1_000, _ => `"GB"`), [("/*", check)], 4_000)
}

test "with no budget, what the rules read is kept and listed, and the rest is replaced" {
  made = substitute_for(`["Ann", "Lee"]`, [("/0", `"present"`)], 1, 0)
  expect made.is_budget_spent and unchanged(made) == ["/0"]
}
