// Checks that identifiers match in a substitute exactly where they did in the original.

import ../model/record { Value }

// `before` and `after` have each identifier's value in the two records.
pub fn keeps_matches(before: [Value], after: [Value]) -> Bool {
  require before.size == after.size

  is_consistent(before, after) and is_consistent(after, before)
}

// Returns whether equal values in `from` are always paired with equal values in `to`.
fn is_consistent(from: [Value], to: [Value]) -> Bool {
  require from.size == to.size

  var first_seen = Map<Value, Size>()
  for i, value in from {
    if first_seen.get(value) is some(earlier) {
      if to[earlier] != to[i] { return false }
    } else {
      first_seen[value] = i
    }
  }

  true
}
