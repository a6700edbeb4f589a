// The promises that compare two calls. Nothing runs this, and `stet prove` proves it.

import json
import random { Rng }
import ./standin { Rule }
import ./model/record { Record }
import ./promises/unread
import ./rules/reading { rules_read }
import ./rules/rulebook { Rulebook }

// What's written in a field that no rule reads has no effect on the substitute.
pub fn ignores_what_isnt_read(
  a: json.Tree,
  b: json.Tree,
  rules: [Rule],
  rng: Rng,
  budget: Size,
) -> ProofOnly<Bool> fails nothing {
  claim result

  var rng_a = copy rng, rng_b = copy rng
  book = Rulebook.parse(rules) catch _ { return proof_only(true) }
  made_a = standin.substitute(a, rules, edit rng_a, budget) catch _ { return proof_only(true) }
  made_b = standin.substitute(b, rules, edit rng_b, budget) catch _ { return proof_only(true) }
  (record_a, record_b) = (Record.of(a), Record.of(b))
  proof_only(
    not differ_only_where_unread(record_a, record_b, book)
      or (identical(made_a.record, made_b.record) and identical(rng_a, rng_b))
  )
}

// The two have one shape, and each value that no rule reads has the same JSON type in both.
spec fn differ_only_where_unread(a: Record, b: Record, book: Rulebook) -> Bool {
  identical(a.nodes, b.nodes)
    and a.has_size(a.nodes.size)
    and b.has_size(a.nodes.size)
    and every node in 0..a.nodes.size {
      if rules_read(a.nodes, book.rules, node) {
        identical(a.values[node], b.values[node]) and a.places[node] == b.places[node]
      } else {
        unread.have_one_type(a.values[node], b.values[node])
      }
    }
}
