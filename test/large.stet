// Runs large records through the package, and fails unless the default budget changes every value.

import json
import random
import standin

const order_rules: [u8] = embed "../demo/rules.json"

fn list_of(count: Size, item: fn(Int) -> Text) -> Text {
  "[{List.filled_by(count, i => item(i)).join(",")}]"
}

fn order(line_count: Size) -> Text {
  lines = list_of(line_count, i => {
    `{"sku":"`
      + ["ABC", "DEF", "GHI"][i % 3]
      + "-{(i % 1_000).zero_pad(3)}"
      + `","quantity":2,"price":1.25,"amount":2.50}`
  })

  `{"lines":` + lines + `,"total":` + "{line_count * 5 / 2}.00}"
}

const in_sequence = `[{"name":"a","check":{"all_of":[{"ascending":"*"},{"unique":"*"}]}}]`

const within_a_tenth = `[{"name":"a","at":"/*","check":{"compare":[`
  + `{"times":[{"field":""},{"number":10}]},"at_most",{"sum":"/*"}]}}]`

fn changes_all(title: Str, record: Str, rules: [u8]) -> Bool {
  var rng = random.new(1)
  start = Clock.monotonic()
  made = standin.substitute(json.parse(record).tree(), standin.read_rules(rules), edit rng)
  unchanged = made.survivors.count(survivor => survivor.found is :unchanged)
  Console.print("{title}: {unchanged} unchanged, in {Clock.monotonic() - start}")
  unchanged == 0 and not made.is_budget_spent
}

fn main() -> u8 {
  results = [
    changes_all("order", order(20_000), order_rules),
    changes_all("numbers", list_of(20_000, i => "{i}"), in_sequence),
    changes_all("texts", list_of(20_000, i => json.quote(i.zero_pad(6))), in_sequence),
    changes_all("unread", list_of(200_000, i => json.quote("{i}")), "[]"),
    changes_all("share", list_of(2_000, i => "{i}"), within_a_tenth),
  ]

  if results.all(passed => passed) { 0 } else { 1 }
}
