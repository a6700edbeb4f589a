// Rules with their paths, patterns and constants parsed, and their shorthands written out. Every
// mistake in a rule is found here, whether or not a record would reach it.

import json
import ../model/exact { Exact }
import ../model/pattern { Pattern }
import ../model/record { Value, value_of }
import ../model/selector { Selector, SingleSelector }
import ./facts { Operator }
import ./language { Check, Kind, Problem, Relation, Rule, Term }
import ./quality { Catalog, Quality }

pub type Test =
  | present
  | kind(Kind)
  | has(Quality)
  | text_limit(Relation, Text)
  | compare(Formula, Relation, Formula)
  | ascending(Selector)
  | unique(Selector)
  | refers_to(Selector)
  | identifier
  | at(Selector, Test)
  | all_of(List<Test>)
  | any_of(List<Test>)
  | negation(Test)

pub type Formula =
  | field(SingleSelector)
  | constant(Exact)
  | sum(Selector)
  | count(Selector)
  | days(SingleSelector)
  | combine(Formula, Operator, Formula)

pub data ParsedRule { name: Text, at: Selector, test: Test, is_near: Bool }

pub data Rulebook {
  rules: List<ParsedRule> = [],
  catalog: Catalog = Catalog {},
  names: Set<Text> = Set(),  // Those that the rules' paths spell out.
}

data Mistake { reason: Text }

const too_many_digits = Mistake { reason: "a number has too many digits" }

pub fn Rulebook.parse(rules: [Rule]) -> Rulebook {
  var book = Rulebook {}
  for rule in rules {
    book.add(rule) catch mistake { fail Problem.invalid_rule(rule.name, mistake.reason) }
  }

  book
}

fn Rulebook.add(edit self, rule: Rule) {
  at = @parse_path(rule.at)
  parsed = @parse_check(rule.check)
  @rules.push(ParsedRule { name: rule.name, at, test: parsed, is_near: rule.near })
}

fn Rulebook.parse_check(edit self, check: Check) -> Test fails Mistake {
  match check {
    :present => :present
    :kind(kind) => :kind(kind)
    :min_length(length) => :has(:min_length(length))
    :max_length(length) => :has(:max_length(length))
    :max_places(places) => :has(:max_places(places))
    :pattern(source) => :has(@add_pattern(source))
    :one_of(choices) => :has(@add_list(choices))
    :date => :has(:date)
    :luhn => :has(:luhn)
    :less_than(limit) => @parse_limit(:less_than, limit)
    :at_most(limit) => @parse_limit(:at_most, limit)
    :at_least(limit) => @parse_limit(:at_least, limit)
    :greater_than(limit) => @parse_limit(:greater_than, limit)
    :compare(left, relation, right) => :compare(@parse_term(left), relation, @parse_term(right))
    :ascending(path) => from_start(@parse_path(path), below => :ascending(below))
    :unique(path) => from_start(@parse_path(path), below => :unique(below))
    :refers_to(path) => :refers_to(@parse_path(path))
    :identifier => :identifier
    :at(path, inner) => {
      (parsed, test) = (@parse_path(path), @parse_check(inner))
      from_start(parsed, below => :at(below, test))
    }
    :all_of(checks) => :all_of(checks.map(each => @parse_check(each)))
    :any_of(checks) => :any_of(checks.map(each => @parse_check(each)))
    :none_of(checks) => :negation(:any_of(checks.map(each => @parse_check(each))))
    :when(condition, then) => :any_of([:negation(@parse_check(condition)), @parse_check(then)])
  }
}

// A path that goes up is split in two, with an `at` for the way up. The judge remembers what it
// finds at the top, which may be the same for each of many lines.
fn from_start(path: Selector, test_of: fn(Selector) -> Test) -> Test {
  if not path.is_absolute and path.levels_up == 0 { return test_of(path) }
  below = Selector { is_absolute: false, levels_up: 0, steps: path.steps }
  :at(Selector { ..path, steps: [] }, test_of(below))
}

fn Rulebook.parse_limit(edit self, relation: Relation, limit: json.Tree) -> Test {
  match parse_constant(limit) {
    :number(number) => :compare(:field(@parse_single_path("")), relation, :constant(number))
    :text(text) => :text_limit(relation, text)
    else => fail Mistake { reason: "a limit isn't a number or a text" }
  }
}

fn Rulebook.parse_term(edit self, term: Term) -> Formula fails Mistake {
  match term {
    :field(path) => :field(@parse_single_path(path))
    :number(number) => :constant((exact.parse(number) else fail too_many_digits).0)
    :sum(path) => :sum(@parse_path(path))
    :count(path) => :count(@parse_path(path))
    :days(path) => :days(@parse_single_path(path))
    :plus(left, right) => :combine(@parse_term(left), :add, @parse_term(right))
    :times(left, right) => :combine(@parse_term(left), :multiply, @parse_term(right))
    :minus(left, right) => {
      negated = Formula.combine(:constant(Exact.from_int(-1)), :multiply, @parse_term(right))
      :combine(@parse_term(left), :add, negated)
    }
  }
}

fn Rulebook.parse_single_path(edit self, path: Str) -> SingleSelector {
  parsed = @parse_path(path)
  if not parsed.is_single() { fail Mistake { reason: "\"{path}\" has to name one value" } }
  parsed
}

fn Rulebook.parse_path(edit self, path: Str) -> Selector {
  parsed = Selector.parse(path) else fail Mistake { reason: "\"{path}\" isn't a path" }
  for step in parsed.steps {
    if step is :named(name) { @names.add(name) }
  }

  parsed
}

fn Rulebook.add_pattern(edit self, source: Str) -> Quality {
  parsed = Pattern.parse(source) catch e {
    fail Mistake { reason: "in the pattern \"{source}\", {e.reason}" }
  }

  @catalog.patterns.push(parsed)
  :matches(@catalog.patterns.size - 1)
}

fn Rulebook.add_list(edit self, choices: [json.Tree]) -> Quality {
  @catalog.lists.push(Set.of(choices.map(choice => parse_constant(choice))))
  :listed(@catalog.lists.size - 1)
}

fn parse_constant(constant: json.Tree) -> Value {
  value = value_of(constant).0
  if value is :list | :object { fail Mistake { reason: "a constant is a list or an object" } }
  if value is :huge_number(_) { fail too_many_digits }
  value
}
