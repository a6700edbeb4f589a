// Replaces a private record's contents with invented values that pass and fail the same rules.

pub module

import json
import ./model/record { Record }
import ./rules/judge
import ./rules/language
import ./rules/rulebook { Rulebook }

pub type Rule = language.Rule
pub type Check = language.Check
pub type Kind = language.Kind
pub type Term = language.Term
pub type Relation = language.Relation
pub type Verdict = language.Verdict
pub type Problem = language.Problem

// Reads a JSON list of rules. An unknown member is refused, since a misspelled "at" would silently
// apply a rule to the whole record.
pub fn read_rules(source: [u8]) -> List<Rule> fails json.Error {
  json.decode_strict<List<Rule>>(source)
}

// Returns a verdict for each rule at each place that it applies to, in the order of the rules and
// then of the record.
pub fn verdicts(record: json.Tree, rules: [Rule]) -> List<Verdict> fails Problem {
  judge.examine(Record.of(record), Rulebook.parse(rules)).verdicts
}
