// Makes a rejected order fit to share, and prints what its owner should look at first.

import json
import random
import standin

const order: [u8] = embed "order.json"
const order_rules: [u8] = embed "rules.json"

fn main() {
  rules = standin.read_rules(order_rules)
  var rng = random.new(Random.bytes(8).load_le64(0))
  made = standin.substitute(json.parse(order).tree(), rules, edit rng)
  Console.print(json.pretty(made.record.json()))

  Console.print("\nLike the original, it fails:")
  for verdict in standin.verdicts(made.record, rules) {
    if not verdict.passed { Console.print("  {verdict.rule}, at {verdict.path}") }
  }

  Console.print("\nIt also shows how the near rules failed:")
  for miss in made.near_misses {
    what = match miss.kept {
      :gap(size) => "the gap is {size}"
      :form(form) => "the form is {json.quote(form)}"
    }

    Console.print("  {miss.rule}, at {miss.path}: {what}")
  }

  Console.print("\nBefore you share it, check the values that survived:")
  for survivor in made.survivors {
    why = match survivor.found {
      :unchanged => "is unchanged (read by: {survivor.read_by.join(", ")})"
      :as_value(path) => "is also the value at {path}"
      :as_name(path) => "is also the name of {path}"
    }

    Console.print("  {survivor.path} = {survivor.value.json()} {why}")
  }

  Console.print("\nAnd the names that no rule mentions: {made.unknown_names.join(", ")}")
  if made.is_budget_spent { Console.print("A larger budget might have changed more.") }
}
