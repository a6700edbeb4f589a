import ../model/dates { holds_date }

// Only the first of the two values has to stay a date, if it's one.
fn stays_date(before: [Str], after: [Str]) -> Bool {
  stays(holds_date, [true, false], before.map(t => Value.text(t)), after.map(t => Value.text(t)))
}

expect stays_date(["2026-03-01", "2026-03-02"], ["1999-12-31", "x"])
expect stays_date(["2026-02-30", "x"], ["x", "y"])
expect not stays_date(["2026-03-01", "x"], ["2026-02-30", "y"])
