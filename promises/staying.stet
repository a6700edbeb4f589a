// Checks that a date that has to stay a date did, and the same for a timestamp.

import ../model/record { Value }

// `before` and `after` have each node's value in the two records. Returns whether each one that
// `is_held`, and was of some sort, is still of that sort.
pub fn stays(
  is_of_sort: pure fn(Value) -> Bool,
  is_held: [Bool],
  before: [Value],
  after: [Value],
) -> Bool {
  require before.size == is_held.size, after.size == is_held.size
  claim result == every node in 0..before.size {
    if is_held[node] and is_of_sort(before[node]) { is_of_sort(after[node]) }
  }

  for node, value in before {
    if is_held[node] and is_of_sort(value) and not is_of_sort(after[node]) { return false }
  }

  true
}
