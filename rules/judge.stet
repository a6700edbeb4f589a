// Applies rules to a record, and notes the facts that each verdict rests on.

import ../model/dates { day_of, holds_date, holds_timestamp }
import ../model/exact { Exact }
import ../model/record { Record, Value }
import ../model/selector { Place, Selector, SingleSelector }
import ./facts { Amount, Fact, Operation, Operator, Reason, constant, day_at, gather, number_at }
import ./identifiers {
  is_present, matches, may_be_category, must_be_identifier, reaches_present, rules_match,
}
import ./language { Kind, NearMiss, Problem, Relation, Verdict }
import ./misses { Misses }
import ./quality { Quality }
import ./reading { is_at, reaches, reaches_from, reads, rules_read, term_reads }
import ./rulebook { Formula, Rulebook, Test }

pub data Findings {
  verdicts: List<Verdict> = [],   // In the order of the rules, and then of the record.
  readers: List<List<Size>>,      // The rules that read each node.
  matched: Set<Size> = Set(),     // The nodes that a rule matches against others.
  categories: Set<Size> = Set(),  // The nodes that a rule found to be a date or a listed choice.
  compared: Set<Size> = Set(),    // The fields of a compare, and what an ascending reads.
  facts: List<Fact> = [],
  operations: List<Operation> = [],
  misses: List<Misses> = [],  // By rule.
}

// A text is taken for an identifier unless it's known to be a category. Treating "kg" or a date as
// one would show which rows share it, for no gain.
pub fn Findings.is_identifier(self, node: Size, value: Value) -> Bool {
  claim result == @counts_as_identifier(node, value)

  is_read_text = value is :text(_) and not @readers[node].is_empty()
  @matched.has(node) or (is_read_text and not @categories.has(node))
}

// A timestamp that's read stays a timestamp, and a date that's compared stays a date. No verdict
// need rest on that, but a validator that parses them would refuse other texts. `record` is the one
// that was examined.
pub fn Findings.staying_facts(self, record: Record) -> List<Fact> {
  var facts = List<Fact>()
  for node, value in record.values {
    if @readers[node].is_empty() { continue }
    if holds_timestamp(value) { facts.push(:quality(node, :timestamp, true)) }
    if @compared.has(node) and holds_date(value) { facts.push(:quality(node, :date, true)) }
  }

  facts
}

// Returns whether each node is read.
pub fn Findings.read_mask(self) -> List<Bool> { @readers.map(readers => not readers.is_empty()) }

// Returns whether each node is compared.
pub fn Findings.compared_mask(self) -> List<Bool> {
  List.filled_by(@readers.size, node => @compared.has(node))
}

// `record` is the one that was examined.
pub fn Findings.near_misses(self, record: Record) -> List<NearMiss> {
  @misses.flat_map(misses => misses.entries(record))
}

pub spec fn Findings.counts_as_identifier(self, node: Size, value: Value) -> Bool {
  if @matched.has(node) { return true }
  value is :text(_) and @is_read(node) and not @categories.has(node)
}

pub spec fn Findings.is_compared_date(self, node: Size, value: Value) -> Bool {
  @compared.has(node) and day_of(value) is not none
}

spec fn has_true_categories(findings: Findings, record: Record, book: Rulebook) -> Bool {
  every node in findings.categories {
    record.values.get(node) is some(value) and may_be_category(book.catalog, value)
  }
}

pub spec fn Findings.is_read(self, node: Int) -> Bool {
  0 <= node < @readers.size and not @readers[node].is_empty()
}

data Outcome { passed: Bool, reason: Reason, misses: Reason? }

type Judge {
  record: read Record,
  book: read Rulebook,
  findings: Findings,
  rule_index: Size = 0,
  misses: Misses,
  reasons: List<Reason> = [],
  shared_reasons: List<List<Reason>> = [],
  // A rule on each of n lines may look at all n of them, so what it finds there is remembered.
  sums: Map<(Selector, Place), Amount?> = Map(),
  counts: Map<(Selector, Place), Size> = Map(),
  targets: Map<(Selector, Place), Set<Value>> = Map(),
  outcomes: Map<(Test, Place), Outcome> = Map(),
}
  // What's remembered has been read, so using it again reads nothing new.
  claim every key: (Selector, Place) {
    if @sums.has(key) or @counts.has(key) or @targets.has(key) {
      every node: Size {
        if reaches_from(@record.nodes, key.1, key.0.steps, node) { @findings.is_read(node) }
      }
    }
  }
  claim every key: (Selector, Place) {
    if @targets.has(key) {
      every node: Size {
        if reaches_from(@record.nodes, key.1, key.0.steps, node) and is_present(@record, node) {
          @findings.matched.has(node)
        }
      }
    }
  }
  claim every key: (Test, Place) {
    if @outcomes.has(key) {
      every node: Size {
        (if reads(@record.nodes, key.0, key.1, node) { @findings.is_read(node) })
          and (if matches(@record, key.0, key.1, node) { @findings.matched.has(node) })
      }
    }
  }
  claim has_true_categories(@findings, @record, @book)

// What no step of judging changes or takes back.
spec fn Judge.follows(self, earlier: Judge) -> Bool {
  identical(@record, earlier.record)
    and identical(@book, earlier.book)
    and @findings.readers.size == earlier.findings.readers.size
    and every node in earlier.findings.matched { @findings.matched.has(node) }
}

pub fn examine(record: Record, book: Rulebook) -> Findings {
  claim if succeeds { result.readers.size == record.nodes.size }
  claim if succeeds {
    every node: Size {
      result.is_read(node) == rules_read(record.nodes, book.rules, node)
    }
  }

  claim if succeeds {
    every node in 0..record.values.size {
      if must_be_identifier(record, book, node) {
        result.counts_as_identifier(node, record.values[node])
      }
    }
  }

  var findings = Findings { readers: List.filled(record.nodes.size, List<Size>()) }
  for rule_index, rule in book.rules {
    invariant findings.readers.size == record.nodes.size
    invariant has_true_categories(findings, record, book)
    invariant every node: Size {
      if rules_match(record, book.rules[..rule_index], node) { findings.matched.has(node) }
    }

    invariant every node: Size {
      findings.is_read(node) == rules_read(record.nodes, book.rules[..rule_index], node)
    }

    var judge = Judge {
      record,
      book,
      findings,
      rule_index,
      misses: Misses(rule.name, rule.is_near),
    }

    places = rule.at.select(record, Place { node: 0 })
    spec start = judge
    for done, place in places {
      invariant judge.follows(start)
      invariant every i in 0..done {
        every node: Size {
          if matches(record, rule.test, places[i], node) { judge.findings.matched.has(node) }
        }
      }

      invariant every node: Size {
        judge.findings.is_read(node)
          == (start.findings.is_read(node)
            or any i in 0..done { reads(record.nodes, rule.test, places[i], node) })
      }

      passed = judge.passes(rule.test, place)
      judge.findings.verdicts.push(Verdict { rule: rule.name, path: place.path(record), passed })
    }

    gather(judge.reasons, edit judge.shared_reasons, edit judge.findings.facts)
    judge.misses.add_facts(edit judge.findings.facts)
    judge.findings.misses.push(judge.misses)
    findings = judge.findings
  }

  findings
}

// Every part of a test is tried, even once its verdict is settled, so that which values are read
// depends only on the record's shape. A verdict rests on all of its parts, except in `passes_any`.
fn Judge.passes(edit self, test: Test, here: Place) -> Bool fails Problem {
  claim if succeeds { @follows(old self) }
  claim if succeeds {
    every node: Size {
      @findings.is_read(node)
        == ((old self).findings.is_read(node) or reads(@record.nodes, test, here, node))
    }
  }

  claim if succeeds {
    every node: Size {
      if matches(@record, test, here, node) { @findings.matched.has(node) }
    }
  }

  mark = @misses.mark()
  passed = match test {
    :present => @visit(here) is some(node) and @record.values[node] is not :null
    :kind(kind) => @visit(here) is some(node) and kind_of(@record.values[node]) == kind
    :has(quality) => @visit(here) is some(node) and @has(node, quality)
    :text_limit(relation, limit) => @visit(here) is some(node) and @is_within(node, relation, limit)
    :compare(:field(left), relation, :field(right)) => {
      (first, second) = (@visit_compared(left, here), @visit_compared(right, here))
      holds = first is some(a) and second is some(b) and @relates(a, relation, b)
      if not holds { @misses.note_pair(@record, first, second, here) }
      holds
    }
    :compare(left, relation, right) => {
      (first, second) = (@side(left, here), @side(right, here))
      if first is some(a) and second is some(b) {
        holds = @compares(a, relation, b)
        if not holds { @misses.note_gap(a, b, here) }
        holds
      } else {
        @misses.note_formula(@record, left, here)
        @misses.note_formula(@record, right, here)
        false
      }
    }
    :ascending(selector) => @is_ascending(@visit_all(selector, here))
    :unique(selector) => @is_unique(@visit_all(selector, here))
    :refers_to(selector) => @refers_to(selector, here)
    :identifier => {
      if @visit(here) is some(node) { @findings.matched.add(node) }
      true
    }
    :at(selector, inner) if selector.steps.is_empty() => {
      @passes_once(inner, selector.start(@record, here))
    }
    :at(selector, inner) => @passes_everywhere(inner, selector.select(@record, here))
    :all_of(tests) => @passes_all(tests, here)
    :any_of(tests) => @passes_any(tests, here)
    :negation(inner) => not @passes(inner, here)
  }

  // A miss only counts if every test above it failed, and none of them is a negation.
  if passed or test is :negation(_) {
    @misses.forget(mark)
  } else if test is :kind(_) | :has(_) | :refers_to(_) {
    @misses.note_value(@record, here)
  }

  passed
}

// Many places can lead up to the same one, and the test is only applied there the first time.
fn Judge.passes_once(edit self, test: Test, here: Place) -> Bool fails Problem {
  claim if succeeds { @follows(old self) }
  claim if succeeds {
    every node: Size {
      @findings.is_read(node)
        == ((old self).findings.is_read(node) or reads(@record.nodes, test, here, node))
    }
  }

  claim if succeeds {
    every node: Size {
      if matches(@record, test, here, node) { @findings.matched.has(node) }
    }
  }

  key = (copy test, copy here)
  if not @outcomes.has(key) {
    (start, mark) = (@reasons.size, @misses.mark())
    passed = @passes(test, here)
    @shared_reasons.push(@reasons.split_off(start))
    reason = Reason.shared(@shared_reasons.size - 1)
    @outcomes[key] = Outcome { passed, reason, misses: @misses.share(mark) }
  }

  outcome = @outcomes[key]
  @reasons.push(outcome.reason)
  @misses.repeat(outcome.misses)
  outcome.passed
}

fn Judge.passes_everywhere(edit self, test: Test, places: [Place]) -> Bool fails Problem {
  claim if succeeds { @follows(old self) }
  claim if succeeds {
    every node: Size {
      @findings.is_read(node)
        == ((old self).findings.is_read(node)
          or any place in places { reads(@record.nodes, test, place, node) })
    }
  }

  claim if succeeds {
    every node: Size {
      if any place in places { matches(@record, test, place, node) } { @findings.matched.has(node) }
    }
  }

  var passed = true
  for place in places {
    if not @passes(test, place) { passed = false }
  }

  passed
}

fn Judge.passes_all(edit self, tests: [Test], here: Place) -> Bool fails Problem {
  claim if succeeds { @follows(old self) }
  claim if succeeds {
    every node: Size {
      @findings.is_read(node)
        == ((old self).findings.is_read(node)
          or any test in tests { reads(@record.nodes, test, here, node) })
    }
  }

  claim if succeeds {
    every node: Size {
      if any test in tests { matches(@record, test, here, node) } { @findings.matched.has(node) }
    }
  }

  var passed = true
  for test in tests {
    if not @passes(test, here) { passed = false }
  }

  passed
}

// A pass rests only on the first part that passed, which leaves the others free.
fn Judge.passes_any(edit self, tests: [Test], here: Place) -> Bool fails Problem {
  claim if succeeds { @follows(old self) }
  claim if succeeds {
    every node: Size {
      @findings.is_read(node)
        == ((old self).findings.is_read(node)
          or any test in tests { reads(@record.nodes, test, here, node) })
    }
  }

  claim if succeeds {
    every node: Size {
      if any test in tests { matches(@record, test, here, node) } { @findings.matched.has(node) }
    }
  }

  start = @reasons.size
  var cause: List<Reason>? = none
  for test in tests {
    part_start = @reasons.size
    if @passes(test, here) and cause is none { cause = @reasons.split_off(part_start) }
  }

  reasons = take cause else return false
  @reasons.truncate(start)
  @reasons.append(reasons)
  true
}

fn Judge.is_ascending(edit self, nodes: [Size]) -> Bool {
  claim @follows(old self) and identical(@findings.readers, old @findings.readers)

  @findings.compared.extend(nodes)
  var passed = true
  for i in 1..nodes.size {
    if not @relates(nodes[i - 1], :at_most, nodes[i]) {
      passed = false
      @misses.note_pair(@record, nodes[i - 1], nodes[i], Place { node: nodes[i] })
    }
  }

  passed
}

// Returns the node at a place. Every value that a rule reads is reached through this.
fn Judge.visit(edit self, place: Place) -> Size? {
  claim if succeeds { @follows(old self) }
  claim if succeeds {
    every other: Size {
      @findings.is_read(other) == ((old self).findings.is_read(other) or is_at(place, other))
    }
  }

  claim if succeeds { result == place.found() }

  node = try place.found()
  if @record.values[node] is :huge_number(_) { fail Problem.number_too_long(@record.path(node)) }
  edit readers = @findings.readers[node]
  if readers.last() != @rule_index { readers.push(@rule_index) }
  node
}

fn Judge.visit_single(edit self, selector: SingleSelector, here: Place) -> Size? {
  claim if succeeds { @follows(old self) }
  claim if succeeds {
    every node: Size {
      @findings.is_read(node)
        == ((old self).findings.is_read(node) or reaches(@record.nodes, selector, here, node))
    }
  }

  claim if succeeds {
    every node: Size {
      (result == node) == reaches(@record.nodes, selector, here, node)
    }
  }

  @visit(selector.select(@record, here)[0])
}

// Visits a field that's one side of a compare.
fn Judge.visit_compared(edit self, selector: SingleSelector, here: Place) -> Size? {
  node = try @visit_single(selector, here)
  @findings.compared.add(node)
  node
}

// Returns the nodes that are present, which leaves out what's missing or null.
fn Judge.visit_all(edit self, selector: Selector, here: Place) -> List<Size> {
  claim if succeeds { @follows(old self) }
  claim if succeeds {
    every node: Size {
      @findings.is_read(node)
        == ((old self).findings.is_read(node) or reaches(@record.nodes, selector, here, node))
    }
  }

  claim if succeeds {
    every node: Size {
      result.has(node) == reaches_present(@record, selector, here, node)
    }
  }

  places = selector.select(@record, here)
  var nodes = List<Size>()
  for done, place in places {
    invariant every node: Size {
      @findings.is_read(node)
        == ((old self).findings.is_read(node) or any i in 0..done { is_at(places[i], node) })
    }

    invariant every node: Size {
      nodes.has(node) == (is_present(@record, node) and any i in 0..done { is_at(places[i], node) })
    }

    if @visit(place) is some(node) and @record.values[node] is not :null { nodes.push(node) }
  }

  nodes
}

fn Judge.has(edit self, node: Size, quality: Quality) -> Bool {
  claim @follows(old self) and identical(@findings.readers, old @findings.readers)

  if @record.values[node] is :list | :object {
    size = @record.nodes[node].children.size
    return match quality {
      :min_length(length) => size >= length
      :max_length(length) => size <= length
      else => false
    }
  }

  holds = @book.catalog.has_quality(@record.values[node], quality)
  if holds and quality is :date | :listed(_) { @findings.categories.add(node) }
  @reasons.push(:fact(:quality(node, quality, holds)))
  holds
}

fn Judge.is_within(edit self, node: Size, relation: Relation, limit: Str) -> Bool {
  claim @follows(old self) and identical(@findings.readers, old @findings.readers)

  holds =
    @has(node, if relation is :less_than | :at_least { :before(limit) } else { :after(limit) })

  // A verdict that rests on a date's limit also rests on its being a date, so it stays one.
  if holds_date(@record.values[node]) { _ = @has(node, :date) }
  passed = @record.values[node] is :text(_) and holds == (relation is :less_than | :greater_than)
  if not passed { @misses.note_limit(@record, node, limit) }
  passed
}

fn Judge.relates(edit self, left: Size, relation: Relation, right: Size) -> Bool {
  if relation is :equal | :not_equal {
    if not (@is_comparable(left) and @is_comparable(right)) { return false }
    @findings.matched.extend([left, right])
    return (@record.values[left] == @record.values[right]) == (relation is :equal)
  }

  if number_at(@record, left) is some(a) and number_at(@record, right) is some(b) {
    return @compares(a, relation, b)
  }

  if [left, right].all(node => holds_date(@record.values[node])) {
    (first, second) = (@day_at(left), @day_at(right))
    return first is some(a) and second is some(b) and @compares(a, relation, b)
  }

  (:text(first), :text(second)) = (@record.values[left], @record.values[right]) else return false
  @findings.matched.extend([left, right])
  if first < second { @reasons.push(:fact(:precedes(left, right))) }
  if first > second { @reasons.push(:fact(:precedes(right, left))) }
  relation.holds(if first < second { -1 } else if first == second { 0 } else { 1 })
}

fn Judge.compares(edit self, left: Amount, relation: Relation, right: Amount) -> Bool {
  holds = relation.holds(left.value.compare(right.value))
  true_relation = if holds { relation } else { relation.opposite() }
  @reasons.push(:fact(:compare(left.operand, true_relation, right.operand)))
  holds
}

fn Judge.is_comparable(self, node: Size) -> Bool { @record.values[node] is not :list | :object }

fn Judge.is_unique(edit self, nodes: [Size]) -> Bool {
  @findings.matched.extend(nodes)
  distinct = Set.of(nodes.map(node => @record.values[node]))
  nodes.all(node => @is_comparable(node)) and distinct.size == nodes.size
}

fn Judge.refers_to(edit self, selector: Selector, here: Place) -> Bool {
  key = (copy selector, selector.start(@record, here))
  if not @targets.has(key) {
    nodes = @visit_all(selector, here)
    @findings.matched.extend(nodes)
    @targets[key] = Set.of(nodes.map(node => @record.values[node]))
  }

  node = @visit(here) else return false
  @findings.matched.add(node)
  @is_comparable(node) and @targets[key].has(@record.values[node])
}

// Returns what one side of a compare comes to.
fn Judge.side(edit self, formula: Formula, here: Place) -> Amount? fails Problem {
  :field(selector) = formula else return @amount(formula, here)
  node = try @visit_compared(selector, here)
  number_at(@record, node)
}

// Returns none if the formula needs a number or a date where there isn't one.
fn Judge.amount(edit self, formula: Formula, here: Place) -> Amount? fails Problem {
  claim if succeeds { @follows(old self) }
  claim if succeeds {
    every node: Size {
      @findings.is_read(node)
        == ((old self).findings.is_read(node) or term_reads(@record.nodes, formula, here, node))
    }
  }

  match formula {
    :field(selector) => {
      node = try @visit_single(selector, here)
      number_at(@record, node)
    }
    :constant(number) => constant(number)
    :sum(selector) => {
      key = (copy selector, selector.start(@record, here))
      if not @sums.has(key) { @sums[key] = @sum(@visit_all(selector, here)) }
      @sums[key]
    }
    :count(selector) => {
      key = (copy selector, selector.start(@record, here))
      if not @counts.has(key) { @counts[key] = @visit_all(selector, here).size }
      constant(Exact.from_int(@counts[key]))
    }
    :days(selector) => @day_at(try @visit_single(selector, here))
    :combine(left, operator, right) => {
      (first, second) = (@amount(left, here), @amount(right, here))
      @combine(try first, operator, try second)
    }
  }
}

fn Judge.day_at(edit self, node: Size) -> Amount? {
  if not @has(node, :date) { return none }
  day_at(@record, node)
}

// Adds by halves, so that a change to one of n numbers is only log n steps from the total.
fn Judge.sum(edit self, nodes: [Size]) -> Amount? {
  decreases nodes.size
  claim @follows(old self) and identical(@findings.readers, old @findings.readers)

  if nodes.is_empty() { return constant(Exact.from_int(0)) }
  if nodes is [node] { return number_at(@record, node) }
  (first, second) = (try @sum(nodes[..nodes.size / 2]), try @sum(nodes[nodes.size / 2..]))
  @combine(first, :add, second)
}

fn Judge.combine(edit self, left: Amount, operator: Operator, right: Amount) -> Amount {
  value = match operator {
    :add => left.value.add(right.value)
    :multiply => left.value.multiply(right.value)
  }

  if left.operand is :constant(_) and right.operand is :constant(_) { return constant(value) }
  @findings.operations.push(Operation { left: left.operand, operator, right: right.operand })
  Amount { value, operand: :result(@findings.operations.size - 1) }
}

table kind_of(value: Value) -> Kind {
  :null                         => :null
  :flag(_)                      => :bool
  :number(_) or :huge_number(_) => :number
  :text(_)                      => :text
  :list                         => :list
  :object                       => :object
}
