import json
import ./language { Rule }

// `check` is applied to the whole record.
fn findings_for(record: Record, check: Str) -> Findings {
  rule = json.decode<Rule>(`{"name":"r","check":` + check + "}")
  examine(record, Rulebook.parse([rule]))
}

fn identifiers(source: Str, check: Str) -> List<Text> {
  record = Record.of(json.parse(source).tree())
  findings = findings_for(record, check)
  nodes = List.filled_by(record.values.size, node => node)
  nodes.filter(node => findings.is_identifier(node, record.values[node])).map(n => record.path(n))
}

expect identifiers(`["a", 1]`, `{"at":["*","present"]}`) == ["/0"]
expect identifiers(`["a", "b"]`, `{"at":["0","present"]}`) == ["/0"]
expect identifiers(`["a", "b"]`, `{"at":["*",{"one_of":["a"]}]}`) == ["/1"]
expect identifiers(`["2024-01-01", "b"]`, `{"at":["*","date"]}`) == ["/1"]
expect identifiers(`[1, 2]`, `{"at":["1","identifier"]}`) == ["/1"]
expect identifiers(`[1, 2]`, `{"unique":"*"}`) == ["/0", "/1"]
expect identifiers(`[1, 2, 3]`, `{"at":["0",{"refers_to":"/2"}]}`) == ["/0", "/2"]

expect identifiers(`[1, 2]`, `{"compare":[{"field":"0"},"not_equal",{"field":"1"}]}`)
  == ["/0", "/1"]

expect identifiers(`[1, 2]`, `{"ascending":"*"}`).is_empty()

fn facts(source: Str, check: Str) -> List<Fact> {
  findings_for(Record.of(json.parse(source).tree()), check).facts
}

test "a pass and a failure both rest on every part" {
  expect facts("[1, 2, 3]", `{"ascending":"*"}`)
    == [:compare(:number(1), :at_most, :number(2)), :compare(:number(2), :at_most, :number(3))]

  expect facts("[1, 3, 2, 0]", `{"ascending":"*"}`) == [
    :compare(:number(1), :at_most, :number(2)),
    :compare(:number(2), :greater_than, :number(3)),
    :compare(:number(3), :greater_than, :number(4)),
  ]
}

test "an any_of that passes, and a none_of that fails, rest on the first part that passed" {
  check = `{"at":["0",{"` + each("any_of", "none_of") + `":["date","luhn",{"min_length":1}]}]}`
  expect facts(`["18"]`, check) == [:quality(1, :luhn, true)]
}

test "a condition is left free if what follows from it holds" {
  check = `{"when":[{"at":["0","luhn"]},{"at":["1","date"]}]}`
  expect facts(`["18", "2024-01-01"]`, check) == [:quality(2, :date, true)]
  expect facts(`["18", "x"]`, check) == [:quality(1, :luhn, true), :quality(2, :date, false)]
}

test "what several places rest on is noted once, and only if one of them does" {
  check = `{"at":["1/*",{"any_of":[{"kind":"null"},{"ascending":"/0/*"}]}]}`
  expect facts("[[1, 2], [null, null]]", check).is_empty()
  expect facts("[[1, 2], [null, 7, 8]]", check) == [:compare(:number(2), :at_most, :number(3))]
}

test "dates are ordered as days, and other texts as they're spelled" {
  expect facts(`["b", "a"]`, `{"ascending":"*"}`) == [:precedes(2, 1)]
  expect facts(`["2024-01-01", "2024-01-02"]`, `{"ascending":"*"}`)
    == [:quality(1, :date, true), :quality(2, :date, true), :compare(:day(1), :at_most, :day(2))]
}
