import json
import ./language { Rule }

// `check` is applied to the whole record.
fn findings_for(record: Record, check: Str) -> Findings {
  rule = json.decode<Rule>(`{"name":"r","check":` + check + "}")
  examine(record, Rulebook.parse([rule]))
}

fn identifiers(source: Str, check: Str) -> List<Text> {
  record = Record.of(json.parse(source).tree())
  findings = findings_for(record, check)
  nodes = List.filled_by(record.values.size, node => node)
  nodes.filter(node => findings.is_identifier(node, record.values[node])).map(n => record.path(n))
}

expect identifiers(`["a", 1]`, `{"at":["*","present"]}`) == ["/0"]
expect identifiers(`["a", "b"]`, `{"at":["0","present"]}`) == ["/0"]
expect identifiers(`["a", "b"]`, `{"at":["*",{"one_of":["a"]}]}`) == ["/1"]
expect identifiers(`["2024-01-01", "b"]`, `{"at":["*","date"]}`) == ["/1"]
expect identifiers(`[1, 2]`, `{"at":["1","identifier"]}`) == ["/1"]
expect identifiers(`[1, 2]`, `{"unique":"*"}`) == ["/0", "/1"]
expect identifiers(`[1, 2, 3]`, `{"at":["0",{"refers_to":"/2"}]}`) == ["/0", "/2"]

expect identifiers(`[1, 2]`, `{"compare":[{"field":"0"},"not_equal",{"field":"1"}]}`)
  == ["/0", "/1"]

expect identifiers(`[1, 2]`, `{"ascending":"*"}`).is_empty()
