// Dates that also have to match a pattern.

import json
import ./helpers { substitute_for }

fn date_matching(source: Str) -> Text {
  `{"all_of":["date",{"pattern":` + json.quote(source) + "}]}"
}

// Returns what one date becomes, for each of 300 seeds.
fn substitutes_of(date: Str, source: Str) -> List<Text> {
  (record, check) = ("[{json.quote(date)}]", date_matching(source))
  List.filled_by(300, seed => {
    json.decode<List<Text>>(substitute_for(record, [("/0", check[..])], seed).record.json())[0]
  })
}

test "a date that has to match a pattern is seldom unchanged" {
  (date, source, most) = each(
    ("2026-12-05", `2026-12-\d\d`, 25),
    ("2026-11-30", `2026-.*`, 5),
    ("1970-01-01", `19\d\d-\d\d-\d\d`, 3),
  )

  expect substitutes_of(date, source).count(drawn => drawn == date) <= most
}

test "a date of birth is spread over the century that its pattern allows" {
  dates = substitutes_of("1970-01-01", `19\d\d-\d\d-\d\d`)
  expect Set.of(dates).size >= 250
  expect Set.of(dates.map(date => "{date[..3]}")).size == 10
}
