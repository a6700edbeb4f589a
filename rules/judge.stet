// Applies rules to a record.

import ../model/exact { Exact }
import ../model/record { Record, Value }
import ../model/selector { Place, Selector }
import ./language { Kind, Problem, Relation, Verdict }
import ./quality { Quality, day_of }
import ./rulebook { Formula, Operator, Rulebook, Test }

pub data Findings {
  verdicts: List<Verdict> = [],   // In the order of the rules, and then of the record.
  readers: List<List<Size>>,      // The rules that read each node.
  matched: Set<Size> = Set(),     // The nodes that a rule matches against others.
  categories: Set<Size> = Set(),  // The nodes that a rule found to be a date or a listed choice.
}

// A text is taken for an identifier unless it's known to be a category. Treating "kg" or a date as
// one would show which rows share it, for no gain.
pub fn Findings.is_identifier(self, node: Size, value: Value) -> Bool {
  is_read_text = value is :text(_) and not @readers[node].is_empty()
  @matched.has(node) or (is_read_text and not @categories.has(node))
}

type Judge {
  record: read Record,
  book: read Rulebook,
  findings: Findings,
  rule_index: Size = 0,
  // A rule on each of n lines may look at all n of them, so what it finds there is remembered.
  sums: Map<(Selector, Place), Exact?> = Map(),
  counts: Map<(Selector, Place), Size> = Map(),
  targets: Map<(Selector, Place), Set<Value>> = Map(),
}

pub fn examine(record: Record, book: Rulebook) -> Findings {
  var findings = Findings { readers: List.filled(record.nodes.size, List<Size>()) }
  for rule_index, rule in book.rules {
    var judge = Judge { record, book, findings, rule_index }
    for place in rule.at.select(record, Place { node: 0 }) {
      passed = judge.passes(rule.test, place)
      judge.findings.verdicts.push(Verdict { rule: rule.name, path: place.path(record), passed })
    }

    findings = judge.findings
  }

  findings
}

// Every part of a test is tried, even once its verdict is settled, so that which values are read
// depends only on the record's shape.
fn Judge.passes(edit self, test: Test, here: Place) -> Bool fails Problem {
  match test {
    :present => @visit(here) is some(node) and @record.values[node] is not :null
    :kind(kind) => @visit(here) is some(node) and kind_of(@record.values[node]) == kind
    :has(quality) => @visit(here) is some(node) and @has(node, quality)
    :compare(:field(left), relation, :field(right)) => {
      (first, second) = (@visit_single(left, here), @visit_single(right, here))
      first is some(a) and second is some(b) and @relates(a, relation, b)
    }
    :compare(left, relation, right) => {
      (first, second) = (@amount(left, here), @amount(right, here))
      first is some(a) and second is some(b) and relation.holds(a.compare(b))
    }
    :ascending(selector) => @is_ascending(@visit_all(selector, here))
    :unique(selector) => @is_unique(@visit_all(selector, here))
    :refers_to(selector) => @refers_to(selector, here)
    :identifier => {
      if @visit(here) is some(node) { @findings.matched.add(node) }
      true
    }
    :at(selector, inner) => {
      places = selector.select(@record, here)
      places.map(place => @passes(inner, place)).all(passed => passed)
    }
    :all_of(tests) => tests.map(each => @passes(each, here)).all(passed => passed)
    :negation(inner) => not @passes(inner, here)
  }
}

// Returns the node at a place. Every value that a rule reads is reached through this.
fn Judge.visit(edit self, place: Place) -> Size? {
  node = try place.found()
  if @record.values[node] is :huge_number { fail Problem.number_too_long(@record.path(node)) }
  edit readers = @findings.readers[node]
  if readers.last() != @rule_index { readers.push(@rule_index) }
  node
}

fn Judge.visit_single(edit self, selector: Selector, here: Place) -> Size? {
  @visit(selector.select(@record, here)[0])
}

// Returns the nodes that are present, which leaves out what's missing or null.
fn Judge.visit_all(edit self, selector: Selector, here: Place) -> List<Size> {
  nodes = selector.select(@record, here).filter_map(place => @visit(place))
  nodes.filter(node => @record.values[node] is not :null)
}

fn Judge.has(edit self, node: Size, quality: Quality) -> Bool {
  if @record.values[node] is :list | :object {
    size = @record.nodes[node].children.size
    return match quality {
      :min_length(length) => size >= length
      :max_length(length) => size <= length
      else => false
    }
  }

  holds = @book.catalog.has_quality(@record.values[node], quality)
  if holds and quality is :date | :listed(_) { @findings.categories.add(node) }
  holds
}

fn Judge.relates(edit self, left: Size, relation: Relation, right: Size) -> Bool {
  if relation is :equal | :not_equal {
    if not (@is_comparable(left) and @is_comparable(right)) { return false }
    @findings.matched.extend([left, right])
    return (@record.values[left] == @record.values[right]) == (relation is :equal)
  }

  match (@record.values[left], @record.values[right]) {
    (:number(a), :number(b)) => relation.holds(a.compare(b))
    (:text(a), :text(b)) => relation.holds(if a < b { -1 } else if a == b { 0 } else { 1 })
    else => false
  }
}

fn Judge.is_comparable(self, node: Size) -> Bool { @record.values[node] is not :list | :object }

fn Judge.is_ascending(edit self, nodes: [Size]) -> Bool {
  var is_in_order = true
  for i in 1..nodes.size {
    if not @relates(nodes[i - 1], :at_most, nodes[i]) { is_in_order = false }
  }

  is_in_order
}

fn Judge.is_unique(edit self, nodes: [Size]) -> Bool {
  @findings.matched.extend(nodes)
  distinct = Set.of(nodes.map(node => @record.values[node]))
  nodes.all(node => @is_comparable(node)) and distinct.size == nodes.size
}

fn Judge.refers_to(edit self, selector: Selector, here: Place) -> Bool {
  key = (copy selector, selector.start(@record, here))
  if not @targets.has(key) {
    nodes = @visit_all(selector, here)
    @findings.matched.extend(nodes)
    @targets[key] = Set.of(nodes.map(node => @record.values[node]))
  }

  node = @visit(here) else return false
  @findings.matched.add(node)
  @is_comparable(node) and @targets[key].has(@record.values[node])
}

// Returns none if the formula needs a number or a date where there isn't one.
fn Judge.amount(edit self, formula: Formula, here: Place) -> Exact? fails Problem {
  match formula {
    :field(selector) => @number_at(try @visit_single(selector, here))
    :constant(number) => number
    :sum(selector) => {
      key = (copy selector, selector.start(@record, here))
      if not @sums.has(key) { @sums[key] = @sum(@visit_all(selector, here)) }
      @sums[key]
    }
    :count(selector) => {
      key = (copy selector, selector.start(@record, here))
      if not @counts.has(key) { @counts[key] = @visit_all(selector, here).size }
      Exact.from_int(@counts[key])
    }
    :days(selector) => {
      node = try @visit_single(selector, here)
      Exact.from_int(try day_of(@record.values[node]))
    }
    :combine(left, operator, right) => {
      (first, second) = (@amount(left, here), @amount(right, here))
      @combine(try first, operator, try second)
    }
  }
}

fn Judge.number_at(self, node: Size) -> Exact? {
  if @record.values[node] is :number(number) { number } else { none }
}

fn Judge.sum(edit self, nodes: [Size]) -> Exact? {
  if nodes.is_empty() { return Exact.from_int(0) }
  if nodes is [node] { return @number_at(node) }
  (first, second) = (try @sum(nodes[..nodes.size / 2]), try @sum(nodes[nodes.size / 2..]))
  @combine(first, :add, second)
}

fn Judge.combine(edit self, left: Exact, operator: Operator, right: Exact) -> Exact {
  match operator {
    :add => left.add(right)
    :multiply => left.multiply(right)
  }
}

table kind_of(value: Value) -> Kind {
  :null                      => :null
  :flag(_)                   => :bool
  :number(_) or :huge_number => :number
  :text(_)                   => :text
  :list                      => :list
  :object                    => :object
}
