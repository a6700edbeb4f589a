import json
import standin { Rule }

pub fn tree(source: Str) -> json.Tree { json.parse(source).tree() }

// Makes a rule from each path and check, with the check in JSON. They're named r0, r1 and so on.
pub fn rules_of(checks: [(Str, Str)]) -> List<Rule> {
  var written = List<Text>()
  for index, (at, check) in checks {
    written.push(`{"name":"r` + "{index}" + `","at":` + json.quote(at) + `,"check":` + check + "}")
  }

  standin.read_rules("[{written.join(",")}]")
}
