// A timestamp that a rule reads is replaced by a real timestamp.

import standin { NearMiss, Substitute }
import ./helpers { substitute_for, texts_of, unchanged }
import ./plain { is_plain_timestamp }

// Returns the substitute's list, which has to be all timestamps.
fn timestamps_of(made: Substitute) -> List<Text> {
  texts = texts_of(made)
  for text in texts { expect is_plain_timestamp(:text(text)) }
  texts
}

const start_and_end = `["2026-12-01T22:15:00Z", "2026-12-01T08:00:00Z"]`
const ends_after_start = `{"compare":[{"field":"/1"},"at_least",{"field":"/0"}]}`
const digits = `{"pattern":"\\d{4}-\\d\\d-\\d\\dT\\d\\d:\\d\\d:\\d\\dZ"}`

test "a start and an end under a pattern of digits become real, and stay out of order" {
  for seed in 0..300 {
    made = substitute_for(start_and_end, [("/*", digits[..]), ("", ends_after_start[..])], seed)
    times = timestamps_of(made)
    expect times[1] < times[0] and unchanged(made).is_empty()
  }
}

test "a near miss between two timestamps has their forms, and no gap" {
  entries = ["/1", "/0"].map(path => {
    NearMiss { rule: "r0", path, kept: :form("9999-99-99A99:99:99A") }
  })

  for seed in 0..300 {
    made = substitute_for(start_and_end, [("", ends_after_start[..])], seed, are_near: true)
    times = timestamps_of(made)
    expect made.near_misses == entries and times[1] < times[0] and unchanged(made).is_empty()
  }
}

test "a timestamp that only has to be present stays one, and doesn't show when it was" {
  checks = [("/0", `"present"`)]
  for seed in 0..300 {
    made = substitute_for(`["2026-11-30T09:14:07Z"]`, checks, seed)
    expect timestamps_of(made)
      == timestamps_of(substitute_for(`["1999-12-31T23:59:59Z"]`, checks, seed))
  }
}

test "a timestamp that has to be on a leap day gets another time that day" {
  var unchanged_count = 0
  for seed in 0..300 {
    made = substitute_for(`["2024-02-29T08:00:00Z"]`, [("/0", `{"pattern":"2024-02-29.*"}`)], seed)
    expect timestamps_of(made)[0].starts_with("2024-02-29T")
    unchanged_count += unchanged(made).size
  }

  expect unchanged_count <= 3
}

test "a timestamp stays on its side of a limit that isn't one" {
  for seed in 0..300 {
    made = substitute_for(`["2031-05-01T00:00:00Z"]`, [("/0", `{"less_than":"2027"}`)], seed)
    expect timestamps_of(made)[0] >= "2027" and unchanged(made).is_empty()
  }
}

test "a timestamp that no rule reads is replaced like any other text" {
  (checks, seed) = ([("/0", `"present"`)], each(0..5))
  expect substitute_for(`[1, "2026-11-30T09:14:07Z"]`, checks, seed).record
    == substitute_for(`[1, "Ann Lee"]`, checks, seed).record
}

test "a timestamp stays one under a check that it fails, or that no verdict rests on" {
  check = each(
    `"date"`,
    `"luhn"`,
    `"identifier"`,
    `{"max_length":19}`,
    `{"pattern":"[^2].*"}`,
    `{"one_of":["never"]}`,
    `{"at_least":5}`,
    `{"compare":[{"days":""},"at_least",{"number":0}]}`,
    `{"any_of":[{"at":["/",{"kind":"list"}]},{"min_length":1}]}`,
  )

  made = substitute_for(`["2026-11-30T09:14:07Z"]`, [("/0", check)], each(0..5))
  expect timestamps_of(made).size == 1 and made.survivors.is_empty()
}

test "timestamps that matched still match, and distinct ones stay distinct" {
  record = `["2026-11-30T09:14:07Z", "2026-11-30T09:14:08Z", "2026-11-30T09:14:07Z"]`
  checks = [("/*", `{"pattern":"2026-11-30T09:14:0[78]Z"}`)]
  times = timestamps_of(substitute_for(record, checks, each(0..10)))
  expect times[0] == times[2] and times[0] != times[1]
}

test "a timestamp on a list only becomes another timestamp on it" {
  checks = [("/0", `{"one_of":["2026-11-30T09:14:07Z", "never", "1999-12-31T23:59:59Z"]}`)]
  drawn = List.filled_by(30, seed => {
    timestamps_of(substitute_for(`["2026-11-30T09:14:07Z"]`, checks, seed))[0]
  })

  expect Set.of(drawn).size == 2
}

test "a timestamp that can't change, or that there's no budget for, is kept and listed" {
  (check, budget) = each(
    (`{"one_of":["2026-11-30T09:14:07Z", "never"]}`, standin.default_budget),
    (`{"pattern":"2026-11-3\\dT09:14:07Z"}`, standin.default_budget),
    (`"present"`, 0),
  )

  made = substitute_for(`["2026-11-30T09:14:07Z"]`, [("/0", check)], 1, budget)
  expect timestamps_of(made) == ["2026-11-30T09:14:07Z"] and unchanged(made) == ["/0"]
}
