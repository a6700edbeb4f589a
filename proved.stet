// The promises that compare two calls. Nothing runs this, and `stet prove` proves it.

import json
import random { Rng }
import ./standin { Rule }
import ./model/record { Record }
import ./promises/unread
import ./rules/judge
import ./rules/reading { rules_read }
import ./rules/rulebook { Rulebook }

// What's written in a field that no rule reads has no effect on the substitute.
pub fn ignores_what_isnt_read(
  a: json.Tree,
  b: json.Tree,
  rules: [Rule],
  rng: Rng,
  budget: Size,
) -> ProofOnly<Bool> fails nothing {
  claim result

  var rng_a = copy rng, rng_b = copy rng
  book = Rulebook.parse(rules) catch _ { return proof_only(true) }
  made_a = standin.substitute(a, rules, edit rng_a, budget) catch _ { return proof_only(true) }
  made_b = standin.substitute(b, rules, edit rng_b, budget) catch _ { return proof_only(true) }
  (record_a, record_b) = (Record.of(a), Record.of(b))

  // The same values are read in both, so they blank the same, and that's all that invention sees.
  spec mask_a = judge.examine(record_a, book).read_mask()
  spec mask_b = judge.examine(record_b, book).read_mask()
  prove if differ_only_where_unread(record_a, record_b, book) {
    identical(unread.blank(record_a, mask_a), unread.blank(record_b, mask_b)) and mask_a == mask_b
  } by {
    prove mask_a == mask_b
    unread.hides_what_isnt_read(record_a, record_b, mask_a)
  }

  proof_only(
    not differ_only_where_unread(record_a, record_b, book)
      or (identical(made_a.record, made_b.record) and identical(rng_a, rng_b))
  )
}

// The two have one shape, and each value that no rule reads has the same JSON type in both.
spec fn differ_only_where_unread(a: Record, b: Record, book: Rulebook) -> Bool {
  identical(a.nodes, b.nodes) and every node in 0..a.nodes.size {
    if rules_read(a.nodes, book.rules, node) {
      identical(a.values[node], b.values[node]) and a.places[node] == b.places[node]
    } else {
      unread.have_one_type(a.values[node], b.values[node])
    }
  }
}
