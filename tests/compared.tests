// A real date that's compared becomes a real date.

import json
import standin { NearMiss, Substitute }
import time { Date }
import ./helpers { substitute_for, texts_of, unchanged }
import ./plain { is_plain_timestamp }

fn comparing(relation: Str) -> Text {
  `{"compare":[{"field":"0"},"` + relation + `",{"field":"1"}]}`
}

fn is_date(text: Str) -> Bool { Date.parse(text) is not none }

// Returns the substitute for each of 300 seeds. No date may be unchanged for more than 3 of them.
fn runs_of(record: Str, relation: Str, are_near: Bool = false) -> List<Substitute> {
  check = comparing(relation)
  checks = [("", check[..])]
  runs = List.filled_by(300, seed => substitute_for(record, checks, seed, are_near: are_near))

  for i, text in json.decode<List<Text>>(record) {
    if is_date(text) { expect runs.count(made => unchanged(made).has("/{i}")) <= 3 }
  }

  runs
}

test "a due date that's compared with a timestamp stays a date" {
  for made in runs_of(`["2026-12-31", "2026-12-01T08:00:00Z"]`, "at_least") {
    texts = texts_of(made)
    expect is_date(texts[0]) and is_plain_timestamp(:text(texts[1]))
  }
}

test "two dates that are compared for equality stay dates, and match as they did" {
  second = each("2026-03-01", "2026-03-02")
  for made in runs_of(json.encode(["2026-03-01", second]), "equal") {
    texts = texts_of(made)
    expect texts.all(text => is_date(text)) and (texts[0] == texts[1]) == (second == "2026-03-01")
  }
}

const with_impossible = `["2026-03-01", "2026-02-30"]`

test "a date that's compared with an impossible one stays a date" {
  for made in runs_of(with_impossible, "at_most") { expect is_date(texts_of(made)[0]) }
}

test "it does under a near rule too, where both keep their forms and the other stays impossible" {
  entries = ["/0", "/1"].map(path => NearMiss { rule: "r0", path, kept: :form("9999-99-99") })
  for made in runs_of(with_impossible, "at_most", are_near: true) {
    expect texts_of(made).map(text => is_date(text)) == [true, false]
    expect made.near_misses == entries
  }
}

test "with no budget, both are kept and listed" {
  check = comparing("at_most")
  checks = [("", check[..])]
  made = substitute_for(with_impossible, checks, 1, 0, are_near: each(false, true))
  expect unchanged(made) == ["/0", "/1"]
}
