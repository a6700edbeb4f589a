// Rules with their paths, patterns and constants parsed, and their shorthands written out. Every
// mistake in a rule is found here, whether or not a record would reach it.

import json
import ../model/pattern { Pattern }
import ../model/record { Value, value_of }
import ../model/selector { Selector }
import ./language { Check, Kind, Problem, Rule }
import ./quality { Catalog, Quality }

pub type Test =
  | present
  | kind(Kind)
  | has(Quality)
  | at(Selector, Test)
  | all_of(List<Test>)
  | negation(Test)

pub data ParsedRule { name: Text, at: Selector, test: Test }

pub data Rulebook { rules: List<ParsedRule> = [], catalog: Catalog = Catalog {} }

data Mistake { reason: Text }

pub fn Rulebook.parse(rules: [Rule]) -> Rulebook {
  var book = Rulebook {}
  for rule in rules {
    book.add(rule) catch mistake { fail Problem.invalid_rule(rule.name, mistake.reason) }
  }

  book
}

fn Rulebook.add(edit self, rule: Rule) {
  at = @parse_path(rule.at)
  parsed = @parse_check(rule.check)
  @rules.push(ParsedRule { name: rule.name, at, test: parsed })
}

fn Rulebook.parse_check(edit self, check: Check) -> Test fails Mistake {
  match check {
    :present => :present
    :kind(kind) => :kind(kind)
    :min_length(length) => :has(:min_length(length))
    :max_length(length) => :has(:max_length(length))
    :max_places(places) => :has(:max_places(places))
    :pattern(source) => :has(@add_pattern(source))
    :one_of(choices) => :has(@add_list(choices))
    :date => :has(:date)
    :luhn => :has(:luhn)
    :at(path, inner) => :at(@parse_path(path), @parse_check(inner))
    :all_of(checks) => :all_of(checks.map(each => @parse_check(each)))
    :none_of(checks) => :all_of(checks.map(each => Test.negation(@parse_check(each))))
    :any_of(checks) => :negation(@parse_check(:none_of(checks)))
    :when(condition, then) => {
      :negation(:all_of([@parse_check(condition), :negation(@parse_check(then))]))
    }
  }
}

fn Rulebook.parse_path(edit self, path: Str) -> Selector {
  Selector.parse(path) else fail Mistake { reason: "\"{path}\" isn't a path" }
}

fn Rulebook.add_pattern(edit self, source: Str) -> Quality {
  parsed = Pattern.parse(source) catch e {
    fail Mistake { reason: "in the pattern \"{source}\", {e.reason}" }
  }

  @catalog.patterns.push(parsed)
  :matches(@catalog.patterns.size - 1)
}

fn Rulebook.add_list(edit self, choices: [json.Tree]) -> Quality {
  @catalog.lists.push(Set.of(choices.map(choice => parse_constant(choice))))
  :listed(@catalog.lists.size - 1)
}

fn parse_constant(constant: json.Tree) -> Value {
  value = value_of(constant).0
  if value is :list | :object { fail Mistake { reason: "a constant is a list or an object" } }
  if value is :huge_number { fail Mistake { reason: "a number has too many digits" } }
  value
}
