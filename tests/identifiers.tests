// Identifiers that matched still match, and distinct ones stay distinct.

import json
import random
import ./helpers { given_up, substitute_for, text_at, tree, value_at }
import ./plain { relates }

test "identifiers that no rule compares still match, and meet each other's rules" {
  checks = [("/a", `{"pattern":"C-[0-9]+"}`), ("/b", `{"max_length":5}`), ("/c", `"present"`)]
  made = substitute_for(`{"a":"C-123","b":"C-123","c":"C-124"}`, checks, each(0..5))
  expect made.survivors.is_empty()
  expect text_at(made, "a") == text_at(made, "b") and text_at(made, "a") != text_at(made, "c")
}

test "texts that several rules read still match" {
  checks = [("/*", `"present"`), ("/*", `{"max_length":9}`)]
  made = substitute_for(`{"a":"C-17","b":"C-17"}`, checks, each(0..5))
  expect made.survivors.is_empty() and text_at(made, "a") == text_at(made, "b")
}

test "numeric references keep their targets" {
  checks = [("/1/*", `{"refers_to":"/0/*"}`)]
  made = substitute_for("[[7, 8], [8.0, 9, 7]]", checks, each(0..5))
  expect made.survivors.is_empty() and value_at(made, "1/2") == value_at(made, "0/0")
}

test "1 and 1.0 match and keep how they're written, but the text 1 matches neither" {
  for seed in 0..300 {
    made = substitute_for(`[1, 1.0, "1"]`, [("/*", `"identifier"`)], seed)
    whole = value_at(made, "0").json()
    expect whole.to_int() is not none and value_at(made, "1").json() == "{whole}.0"
    written_out = json.Number.of(text_at(made, "2")).map(number => json.Tree.number(number))
    expect not relates(written_out, :equal, tree(whole))
  }
}

test "identifiers stay distinct when few are left to choose from" {
  (checks, seed) = ([("/*", `{"pattern":"[a-f]"}`)], each(0..10))
  made = substitute_for(`["a", "b", "c"]`, checks, seed)
  expect Set.of(List.filled_by(3, i => text_at(made, "{i}"))).size == 3
  expect made.record == substitute_for(`["f", "e", "d"]`, checks, seed).record
}

test "identifiers aren't given up on because others have taken their values" (seed: Int) {
  // Each has a list of its own, with its original and some of the others'.
  var rng = random.new(seed)
  quote = rng.choice(["", `"`]) else ""
  values = List.filled_by(rng.between(2, 6), i => "{quote}{i}{quote}")
  var checks: List<(Text, Text)> = [("/*", `"identifier"`)]
  for i, value in values {
    allowed = values.filter(other => other == value or rng.chance(0.5))
    checks.push(("/{i}", `{"one_of":[` + allowed.join(",") + "]}"))
  }

  record = "[{values.join(",")}]"
  expect given_up(record, checks.map(((at, check)) => (at[..], check[..])), seed).is_empty()
}

test "identifiers can use every value that there is" {
  record = json.encode(List.filled_by(1_000, i => i.zero_pad(3)))
  expect given_up(record, [("/*", `{"pattern":"[0-9]{3}"}`)], each(0..10)).is_empty()
}
