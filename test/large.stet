// Runs large records through the package, and fails unless the default budget invents every value.

import json
import random
import standin
import ../tests/samples { list_of, timestamp_at }

const order_rules: [u8] = embed "../demo/rules.json"

fn order(line_count: Size, variant: Int) -> Text {
  lines = list_of(line_count, i => {
    `{"sku":"`
      + [["ABC", "DEF", "GHI"], ["JKL", "MNO", "PQR"]][variant][i % 3]
      + "-{(i % 1_000).zero_pad(3)}"
      + [
        `","quantity":2,"price":1.25,"amount":2.50}`,
        `","quantity":4,"price":2.00,"amount":8.00}`,
      ][variant]
  })

  `{"lines":` + lines + `,"total":` + "{line_count * [5, 16][variant] / 2}.00}"
}

const in_sequence = `[{"name":"a","check":{"all_of":[{"ascending":"*"},{"unique":"*"}]}}]`

const within_a_tenth = `[{"name":"a","at":"/*","check":{"compare":[`
  + `{"times":[{"field":""},{"number":10}]},"at_most",{"sum":"/*"}]}}]`

const near_total =
  `[{"name":"a","near":true,"check":` + `{"compare":[{"field":"/1"},"equal",{"sum":"/0/*"}]}}]`

const near_order =
  `[{"name":"a","near":true,"check":{"all_of":[{"ascending":"*"},{"unique":"*"}]}}]`

const near_length = `[{"name":"a","near":true,"check":{"max_length":65535}}]`

const near_codes = `[{"name":"a","check":{"ascending":"*"}},`
  + `{"name":"b","at":"/*","near":true,"check":{"pattern":"INV-\\d{6}"}}]`

const office_hours = `[{"name":"a","check":{"ascending":"*"}},`
  + `{"name":"b","at":"/*","check":{"pattern":"1970-01-.*"}},`
  + `{"name":"c","at":"/*","check":{"pattern":".*T(09|1[0-6]):.*"}}]`

// Every tenth code has lost its last digit.
fn code(i: Int, variant: Int) -> Text {
  number = 100_000 + 200_000 * variant + 10 * i
  json.quote("INV-{if i % 10 == 5 { number / 10 } else { number }}")
}

// Every tenth item has changed places with the next.
fn swapped(i: Int) -> Int { i + [1, -1, 0][min(i % 10, 2)] }

fn timestamp(minutes: Int, zone: Str) -> Text {
  json.quote(timestamp_at(60 * minutes).replace("Z", zone))
}

fn substitute_for(record: Str, rules: [u8]) -> standin.Substitute {
  var rng = random.new(1)
  standin.substitute(json.parse(record).tree(), standin.read_rules(rules), edit rng)
}

// A few values are unchanged by chance. But variants 0 and 1 of a record differ in every value, so
// they only get one substitute if none is kept.
fn invents_all(title: Str, record: fn(Int) -> Text, rules: [u8]) -> Bool {
  start = Clock.monotonic()
  made = substitute_for(record(0), rules)
  unchanged = made.survivors.count(survivor => survivor.found is :unchanged)
  Console.print("{title}: {unchanged} unchanged, in {Clock.monotonic() - start}")
  made.record == substitute_for(record(1), rules).record and not made.is_budget_spent
}

fn main() -> u8 {
  results = [
    invents_all("order", variant => order(20_000, variant), order_rules),
    invents_all("numbers", variant => list_of(20_000, i => "{i + variant}"), in_sequence),
    invents_all(
      "texts",
      variant => list_of(20_000, i => json.quote((i + variant).zero_pad(6))),
      in_sequence,
    ),
    invents_all("unread", variant => list_of(200_000, i => json.quote("{i + variant}")), "[]"),
    invents_all("share", variant => list_of(2_000, i => "{i + variant}"), within_a_tenth),
    invents_all(
      "near total",
      variant => "[{list_of(20_000, _ => "{variant + 1}.25")},{25_000 + 20_000 * variant}.09]",
      near_total,
    ),
    invents_all(
      "near numbers",
      variant => list_of(20_000, i => "{swapped(i) + variant}"),
      near_order,
    ),
    invents_all(
      "near texts",
      variant => list_of(20_000, i => json.quote((swapped(i) + variant).zero_pad(6))),
      near_order,
    ),
    invents_all(
      "timestamps",
      variant => list_of(100_000, i => timestamp(swapped(i) + variant, "Z")),
      in_sequence,
    ),
    invents_all(
      "near timestamps among other texts",
      variant => list_of(20_000, i => timestamp(swapped(i) + variant, ["Z", "+01:00"][i % 2])),
      near_order,
    ),
    invents_all("near codes", variant => list_of(50_000, i => code(i, variant)), near_codes),
    invents_all(
      "office hours",
      variant => list_of(20_000, i => timestamp(2 * i + variant, "Z")),
      office_hours,
    ),
    invents_all(
      "near form",
      variant => json.quote(["word ", "text "][variant].repeat(1_000_000)),
      near_length,
    ),
  ]

  if results.all(passed => passed) { 0 } else { 1 }
}
