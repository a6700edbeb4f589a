// A value with thousands of possibilities is unchanged in no more than about 1 run of 100. Draws
// don't depend on the original, so that holds of every original if no one value is drawn more
// often.

import json
import ./helpers { substitute_for }

// The record is a list. Of 1,000 runs, 10 is the aim, and the rest is room for chance.
fn expect_no_favorite(record: Str, checks: [(Str, Str)]) {
  var counts = Map<(Size, Text), Int>()
  for seed in 0..1_000 {
    :list(items) = substitute_for(record, checks, seed).record else panic("the shape is kept")
    for position, item in items { counts.increment((position, item.json())) }
  }

  expect counts.filter((_, count) => count > 20).is_empty()
}

test "a short text among long ones isn't favored" {
  (record, check) = each(
    (`["none"]`, `{"pattern":"none|[0-9]{6}"}`),
    (`["0"]`, `{"pattern":"0|[1-9][0-9]{3}"}`),
    (`["0"]`, `{"all_of":[{"pattern":"0|[1-9][0-9]{5}"},"luhn"]}`),
    (`[""]`, `{"less_than":"!"}`),
    (`["a"]`, `{"pattern":"[a-c一-龥]"}`),
  )

  expect_no_favorite(record, [("/0", check)])
}
