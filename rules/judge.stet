// Applies rules to a record, and notes the facts that each verdict rests on.

import ../model/exact { Exact }
import ../model/record { Record, Value }
import ../model/selector { Place, Selector }
import ./facts { Fact, Operand, Operator, Step }
import ./language { Kind, Problem, Relation, Verdict }
import ./quality { Quality, day_of }
import ./rulebook { Formula, Rulebook, Test }

pub data Findings {
  verdicts: List<Verdict> = [],   // In the order of the rules, and then of the record.
  readers: List<List<Size>>,      // The rules that read each node.
  matched: Set<Size> = Set(),     // The nodes that a rule matches against others.
  categories: Set<Size> = Set(),  // The nodes that a rule found to be a date or a listed choice.
  facts: List<Fact> = [],
  steps: List<Step> = [],
}

// A text is taken for an identifier unless it's known to be a category. Treating "kg" or a date as
// one would show which rows share it, for no gain.
pub fn Findings.is_identifier(self, node: Size, value: Value) -> Bool {
  is_read_text = value is :text(_) and not @readers[node].is_empty()
  @matched.has(node) or (is_read_text and not @categories.has(node))
}

// What a formula comes to in this record, and how to work it out for another.
data Amount { value: Exact, operand: Operand }

type Judge {
  record: read Record,
  book: read Rulebook,
  findings: Findings,
  rule_index: Size = 0,
  // A rule on each of n lines may look at all n of them, so what it finds there is remembered.
  sums: Map<(Selector, Place), Amount?> = Map(),
  counts: Map<(Selector, Place), Size> = Map(),
  targets: Map<(Selector, Place), Set<Value>> = Map(),
}

pub fn examine(record: Record, book: Rulebook) -> Findings {
  var findings = Findings { readers: List.filled(record.nodes.size, List<Size>()) }
  for rule_index, rule in book.rules {
    var judge = Judge { record, book, findings, rule_index }
    for place in rule.at.select(record, Place { node: 0 }) {
      passed = judge.passes(rule.test, place)
      judge.findings.verdicts.push(Verdict { rule: rule.name, path: place.path(record), passed })
    }

    findings = judge.findings
  }

  findings
}

// Every part of a test is tried, even once its verdict is settled, so that which values are read
// depends only on the record's shape.
fn Judge.passes(edit self, test: Test, here: Place) -> Bool fails Problem {
  match test {
    :present => @visit(here) is some(node) and @record.values[node] is not :null
    :kind(kind) => @visit(here) is some(node) and kind_of(@record.values[node]) == kind
    :has(quality) => @visit(here) is some(node) and @has(node, quality)
    :compare(:field(left), relation, :field(right)) => {
      (first, second) = (@visit_single(left, here), @visit_single(right, here))
      first is some(a) and second is some(b) and @relates(a, relation, b)
    }
    :compare(left, relation, right) => {
      (first, second) = (@amount(left, here), @amount(right, here))
      first is some(a) and second is some(b) and @compares(a, relation, b)
    }
    :ascending(selector) => {
      nodes = @visit_all(selector, here)
      @all_pass(
        max(nodes.size - 1, 0),
        (judge, i) => judge.relates(nodes[i], :at_most, nodes[i + 1]),
      )
    }
    :unique(selector) => @is_unique(@visit_all(selector, here))
    :refers_to(selector) => @refers_to(selector, here)
    :identifier => {
      if @visit(here) is some(node) { @findings.matched.add(node) }
      true
    }
    :at(selector, inner) => {
      places = selector.select(@record, here)
      @all_pass(places.size, (judge, i) => judge.passes(inner, places[i]))
    }
    :all_of(tests) => @all_pass(tests.size, (judge, i) => judge.passes(tests[i], here))
    :negation(inner) => not @passes(inner, here)
  }
}

// A pass rests on the facts of every part, but a failure rests only on the first part that failed.
fn Judge.all_pass(
  edit self,
  count: Size,
  part_passes: fn(edit Judge, Size) -> Bool fails Problem,
) -> Bool fails Problem {
  start = @findings.facts.size
  var cause: List<Fact>? = none
  for i in 0..count {
    part_start = @findings.facts.size
    passed = part_passes(edit self, i)
    if not passed and cause is none { cause = @findings.facts.split_off(part_start) }
  }

  facts = cause else return true
  @findings.facts.truncate(start)
  @findings.facts.append(facts)
  false
}

// Returns the node at a place. Every value that a rule reads is reached through this.
fn Judge.visit(edit self, place: Place) -> Size? {
  node = try place.found()
  if @record.values[node] is :huge_number { fail Problem.number_too_long(@record.path(node)) }
  edit readers = @findings.readers[node]
  if readers.last() != @rule_index { readers.push(@rule_index) }
  node
}

fn Judge.visit_single(edit self, selector: Selector, here: Place) -> Size? {
  @visit(selector.select(@record, here)[0])
}

// Returns the nodes that are present, which leaves out what's missing or null.
fn Judge.visit_all(edit self, selector: Selector, here: Place) -> List<Size> {
  nodes = selector.select(@record, here).filter_map(place => @visit(place))
  nodes.filter(node => @record.values[node] is not :null)
}

// allow(may-not-terminate): It only calls itself for :date, which doesn't call it again.
fn Judge.has(edit self, node: Size, quality: Quality) -> Bool {
  if @record.values[node] is :list | :object {
    size = @record.nodes[node].children.size
    return match quality {
      :min_length(length) => size >= length
      :max_length(length) => size <= length
      else => false
    }
  }

  holds = @book.catalog.has_quality(@record.values[node], quality)
  if holds and quality is :date | :listed(_) { @findings.categories.add(node) }
  @findings.facts.push(:quality(node, quality, holds))

  // A date that's compared with a limit stays a date, even if no rule says that it has to be one.
  if quality is :before(_) | :after(_) and day_of(@record.values[node]) is not none {
    _ = @has(node, :date)
  }

  holds
}

fn Judge.relates(edit self, left: Size, relation: Relation, right: Size) -> Bool {
  if relation is :equal | :not_equal {
    if not (@is_comparable(left) and @is_comparable(right)) { return false }
    @findings.matched.extend([left, right])
    return (@record.values[left] == @record.values[right]) == (relation is :equal)
  }

  if @number_at(left) is some(a) and @number_at(right) is some(b) {
    return @compares(a, relation, b)
  }

  if [left, right].all(node => day_of(@record.values[node]) is not none) {
    (first, second) = (@day_at(left), @day_at(right))
    return first is some(a) and second is some(b) and @compares(a, relation, b)
  }

  (:text(first), :text(second)) = (@record.values[left], @record.values[right]) else return false
  @findings.matched.extend([left, right])
  if first < second { @findings.facts.push(:precedes(left, right)) }
  if first > second { @findings.facts.push(:precedes(right, left)) }
  relation.holds(if first < second { -1 } else if first == second { 0 } else { 1 })
}

fn Judge.compares(edit self, left: Amount, relation: Relation, right: Amount) -> Bool {
  holds = relation.holds(left.value.compare(right.value))
  true_relation = if holds { relation } else { relation.opposite() }
  @findings.facts.push(:compare(left.operand, true_relation, right.operand))
  holds
}

fn Judge.is_comparable(self, node: Size) -> Bool { @record.values[node] is not :list | :object }

fn Judge.is_unique(edit self, nodes: [Size]) -> Bool {
  @findings.matched.extend(nodes)
  distinct = Set.of(nodes.map(node => @record.values[node]))
  nodes.all(node => @is_comparable(node)) and distinct.size == nodes.size
}

fn Judge.refers_to(edit self, selector: Selector, here: Place) -> Bool {
  key = (copy selector, selector.start(@record, here))
  if not @targets.has(key) {
    nodes = @visit_all(selector, here)
    @findings.matched.extend(nodes)
    @targets[key] = Set.of(nodes.map(node => @record.values[node]))
  }

  node = @visit(here) else return false
  @findings.matched.add(node)
  @is_comparable(node) and @targets[key].has(@record.values[node])
}

// Returns none if the formula needs a number or a date where there isn't one.
fn Judge.amount(edit self, formula: Formula, here: Place) -> Amount? fails Problem {
  match formula {
    :field(selector) => @number_at(try @visit_single(selector, here))
    :constant(number) => constant(number)
    :sum(selector) => {
      key = (copy selector, selector.start(@record, here))
      if not @sums.has(key) { @sums[key] = @sum(@visit_all(selector, here)) }
      @sums[key]
    }
    :count(selector) => {
      key = (copy selector, selector.start(@record, here))
      if not @counts.has(key) { @counts[key] = @visit_all(selector, here).size }
      constant(Exact.from_int(@counts[key]))
    }
    :days(selector) => @day_at(try @visit_single(selector, here))
    :combine(left, operator, right) => {
      (first, second) = (@amount(left, here), @amount(right, here))
      @combine(try first, operator, try second)
    }
  }
}

fn constant(value: Exact) -> Amount { Amount { value, operand: :constant(value) } }

fn Judge.number_at(self, node: Size) -> Amount? {
  :number(value) = @record.values[node] else return none
  Amount { value, operand: :number(node) }
}

fn Judge.day_at(edit self, node: Size) -> Amount? {
  if not @has(node, :date) { return none }
  Amount { value: Exact.from_int(try day_of(@record.values[node])), operand: :day(node) }
}

// Adds by halves, so that a change to one of n numbers is only log n steps from the total.
fn Judge.sum(edit self, nodes: [Size]) -> Amount? {
  decreases nodes.size

  if nodes.is_empty() { return constant(Exact.from_int(0)) }
  if nodes is [node] { return @number_at(node) }
  (first, second) = (try @sum(nodes[..nodes.size / 2]), try @sum(nodes[nodes.size / 2..]))
  @combine(first, :add, second)
}

fn Judge.combine(edit self, left: Amount, operator: Operator, right: Amount) -> Amount {
  value = match operator {
    :add => left.value.add(right.value)
    :multiply => left.value.multiply(right.value)
  }

  if left.operand is :constant(_) and right.operand is :constant(_) { return constant(value) }
  @findings.steps.push(Step { left: left.operand, operator, right: right.operand })
  Amount { value, operand: :step(@findings.steps.size - 1) }
}

table kind_of(value: Value) -> Kind {
  :null                      => :null
  :flag(_)                   => :bool
  :number(_) or :huge_number => :number
  :text(_)                   => :text
  :list                      => :list
  :object                    => :object
}
