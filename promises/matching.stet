// Checks that identifiers match in a substitute exactly where they did in the original.

import ../model/record { Value }

// `before` and `after` have each identifier's value in the two records.
pub fn keeps_matches(before: [Value], after: [Value]) -> Bool {
  require before.size == after.size
  claim result == every i in 0..before.size {
    every j in 0..before.size { (before[i] == before[j]) == (after[i] == after[j]) }
  }

  is_consistent(before, after) and is_consistent(after, before)
}

// Returns whether equal values in `from` are always paired with equal values in `to`.
fn is_consistent(from: [Value], to: [Value]) -> Bool {
  require from.size == to.size
  claim result == every i in 0..from.size {
    every j in 0..from.size { from[i] != from[j] or to[i] == to[j] }
  }

  var first_seen = Map<Value, Size>()
  for i, value in from {
    invariant every seen, at in first_seen { at < i and from[at] == seen }
    invariant every j in 0..i { first_seen.get(from[j]) is some(at) and to[at] == to[j] }

    if first_seen.get(value) is some(earlier) {
      if to[earlier] != to[i] { return false }
    } else {
      first_seen[value] = i
    }
  }

  true
}
