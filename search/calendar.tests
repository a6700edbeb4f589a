import time { Date }

fn calendar_of(patterns: [(Str, Bool)]) -> Calendar {
  var budget = Budget(1_000_000)
  Calendar(patterns.map(((source, holds)) => (Pattern.parse(source), holds)), edit budget)
}

expect calendar_of([]).count() == 3_652_425
expect calendar_of([(".*-02-29", true)]).count() == 2_425
expect calendar_of([(".*-02-30", true)]).count() == 0
expect calendar_of([("[1-9].*", false), (".*-01-01", true)]).count() == 1_000

test "a calendar has just the days that its patterns allow, in order" {
  (source, holds) = (each(".*", ".*-(29|3.)", `.*(0-0|1-1).*`, "2000-0[2-4].*"), each(true, false))
  calendar = calendar_of([("(1999|200[01])-.*", true), (source, holds)])
  pattern = Pattern.parse(source)
  var count = 0
  for day in 10_580..11_700 {
    date = Date.from_day_number(day)
    is_allowed = 1999 <= date.year <= 2001 and pattern.matches(date.text()) == holds
    expect calendar.locate(day) == (count, is_allowed)
    if is_allowed {
      expect calendar.day(count) == day
      count += 1
    }
  }

  expect calendar.count() == count
}
