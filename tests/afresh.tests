// A value that rules read is drawn afresh. So if two records give the rules the same reasons for
// their verdicts, the same random numbers give them the same substitute. A value that was made by
// altering the original, or that kept its length or its first letter, would tell them apart.

import json
import ./helpers { substitute_for }
import ./samples { date_on, timestamp_at }

type Day = Int where -25_000 <= it <= 10_000  // From 1901 to 1997.
type Nights = Int where 1 <= it <= 30

fn expect_one_substitute(first: Str, second: Str, checks: [(Str, Str)], seed: Int) {
  made = substitute_for(first, checks, seed)
  expect made.survivors.is_empty()
  expect made.record == substitute_for(second, checks, seed).record
}

fn dates(days: [Int]) -> Text { json.encode(days.map(day => date_on(day))) }

test "a new text says nothing of the original" (first: Text, second: Text, seed: Int) {
  checks = [("/0", `"present"`)]
  expect_one_substitute("[{json.quote(first)}]", "[{json.quote(second)}]", checks, seed)
}

test "a new text says no more than its check's verdict does" {
  (check, first, second) = each(
    (`{"min_length":3}`, `["Ann"]`, `["Wolfeschlegelstein"]`),
    (`{"max_length":3}`, `["Anna"]`, `["Wolfeschlegelstein"]`),
    (`{"pattern":"[a-z]+@[a-z]+"}`, `["ann@home"]`, `["bartholomew@work"]`),
    (`{"pattern":"C-[0-9]{9}"}`, `["C-000000017"]`, `["C-998877665"]`),
    (`{"pattern":"C-[0-9]{9}"}`, `["C-17"]`, `["not an id"]`),
    (`"luhn"`, `["79927398713"]`, `["4111111111111111"]`),
    (`"luhn"`, `["79927398710"]`, `["no card"]`),
    (`"date"`, `["2023-02-29"]`, `["last Tuesday"]`),
    (`{"one_of":["GB", "IE"]}`, `["gb"]`, `["Éire"]`),
    (`{"at_least":"M"}`, `["Mabel"]`, `["zu Guttenberg"]`),
  )

  expect_one_substitute(first, second, [("/0", check)], each(0..5))
}

test "a new bool says nothing of the original, even to someone who knows the seed" {
  (checks, seed) = ([("/0", `"present"`)], each(0..5))
  expect substitute_for("[true]", checks, seed).record
    == substitute_for("[false]", checks, seed).record
}

test "new texts say no more than their order and their matches do" {
  check = each(`{"ascending":"*"}`, `{"unique":"*"}`)
  (first, second) = (`["Al", "Bo", "Bo", "Cy"]`, `["0017", "Xavier", "Xavier", "élan"]`)
  expect_one_substitute(first, second, [("", check)], each(0..5))
}

test "a new date says nothing of the original" (first: Day, second: Day, seed: Int) {
  for check in [`"date"`, `{"at_least":"1900-01-01"}`, `{"greater_than":"1900"}`] {
    expect_one_substitute(dates([first]), dates([second]), [("/0", check)], seed)
  }
}

test "a new date says nothing of where the original was below its limit" {
  checks = [("/0", `{"less_than":"2009-01-01"}`)]
  expect_one_substitute(`["1931-07-19"]`, `["1984-02-20"]`, checks, each(0..10))
}

test "new dates don't keep how far apart they were" (day: Day, nights: Nights, seed: Int) {
  checks = [("", `{"compare":[{"minus":[{"days":"1"},{"days":"0"}]},"at_least",{"number":1}]}`)]
  expect_one_substitute(dates([day, day + nights]), dates([0, 365]), checks, seed)
}

type Second = Int where -62_135_596_800 <= it <= 253_402_000_000  // From 0001 to late in 9999.
type Pause = Int where 1 <= it <= 100_000

fn timestamps(seconds: [Int]) -> Text { json.encode(seconds.map(second => timestamp_at(second))) }

test "new timestamps don't say when, or how far apart" (start: Second, pause: Pause, seed: Int) {
  check = each(`{"at":["*","present"]}`, `{"ascending":"*"}`, `{"unique":"*"}`)
  first = timestamps([start, start + 2 * pause, start + pause])
  expect_one_substitute(first, timestamps([0, 1_800_000_000, 1]), [("", check)], seed)
}

test "new numbers don't keep their shares of a total" {
  checks = [("", `{"compare":[{"sum":"0/*"},"equal",{"field":"1"}]}`)]
  (first, second) = (`[[901.01, 902.02], 1803.03]`, `[[-5.50, 71234.75], 71229.25]`)
  expect_one_substitute(first, second, checks, each(0..10))
}

test "new codes in a sorted list say no more than which were mistyped" {
  checks = [("", `{"ascending":"*"}`), ("/*", `{"pattern":"INV-\\d{6}"}`)]
  (seed, are_near) = (each(0..5), each(false, true))
  made = [(204_100, 10), (771_003, 4_321)].map(((first, step)) => {
    record = json.encode(List.filled_by(50, i => {
      number = first + step * i
      "INV-{if i % 10 == 5 { number / 10 } else { number }}"
    }))

    substitute_for(record, checks, seed, are_near: are_near)
  })

  expect made[0].record == made[1].record
}

test "a new date says no more than its pattern or its comparison does" {
  (check, first, second) = each(
    (`{"at":["0",{"all_of":["date",{"pattern":"19.*"}]}]}`, `["1970-01-01"]`, `["1931-07-19"]`),
    (
      `{"compare":[{"field":"0"},"equal",{"field":"1"}]}`,
      `["1970-01-01", "1970-01-02"]`,
      `["1984-02-20", "1931-07-19"]`,
    ),
    (
      `{"ascending":"*"}`,
      `["1970-01-01", "1970-02-30", "1970-03-01T08:00:00Z"]`,
      `["1931-07-19", "1984", "1999-12-31T23:59:59Z"]`,
    ),
  )

  expect_one_substitute(first, second, [("", check)], each(0..5))
}

test "a new number says nothing of where the original was in its range" {
  seed = each(0..20)
  checks = [("/0", `{"at_least":20000}`)]
  expect substitute_for("[51234]", checks, seed).record
    == substitute_for("[987654]", checks, seed).record
}

test "a sum that no verdict rests on doesn't show whether a text was a date" {
  // Only a date has days, so only one of the records gets as far as the sum.
  sum = `{"plus":[{"days":"0"},{"field":"1"}]}`
  either = `{"any_of":["present",{"compare":[` + sum + `,"at_least",{"number":0}]}]}`
  (checks, seed) = ([("", either[..]), ("/0", `"identifier"`)], each(0..5))
  expect substitute_for(`["2001-02-03", 5]`, checks, seed).record
    == substitute_for(`["unknown", 5]`, checks, seed).record
}
