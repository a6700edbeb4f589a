// Restates a record's facts as unknowns to find, in groups that can be solved one at a time. It
// holds none of the record's values.

import graph { Graph }
import ../model/record { Record, Value }
import ../rules/facts { Fact, Operand, Operation }
import ../rules/judge { Findings }
import ../rules/quality { Catalog, Quality }

pub data Need { quality: Quality, holds: Bool }

// What an unknown is drawn from. A text that has to be a date is drawn from the dates.
pub type Domain = flag | number | date | text

// A value to invent. Identifiers that match are one unknown, with several nodes.
pub data Unknown {
  nodes: List<Size> = [],
  domain: Domain,
  places: Size,  // The most decimal places that a number may be given.
  is_identifier: Bool,
  needs: List<Need> = [],
}

// Unknowns, and the facts that link them to each other or to constants.
pub data Group { unknowns: List<Size> = [], links: List<Fact> = [] }

pub data Puzzle {
  unknowns: List<Unknown> = [],
  unknown_at: Map<Size, Size> = Map(),  // By node.
  groups: List<Group> = [],
  operations: List<Operation>,
  catalog: Catalog,
  longest_constant: Size,  // In digits.
}

pub fn Puzzle.new(record: Record, findings: Findings, catalog: Catalog) -> Puzzle {
  operands = used_operands(findings)
  var puzzle = Puzzle {
    operations: findings.operations,
    catalog,
    longest_constant: longest_constant(operands, findings.facts, catalog),
  }

  puzzle.add_unknowns(record, findings)
  puzzle.add_needs(findings.staying_facts(record))
  puzzle.add_needs(findings.facts)
  puzzle.add_groups(findings.facts, operands)
  puzzle
}

// Returns what the facts compare, and all that it's worked out from. The other operations are from
// parts that no verdict rests on, and would show how far the original got in those.
fn used_operands(findings: Findings) -> List<Operand> {
  var used = Set<Operand>()
  for fact in findings.facts {
    if fact is :compare(left, _, right) | :gap(left, right, _, _) { used.extend([left, right]) }
  }

  for index, operation in reverse findings.operations {
    if used.has(:result(index)) { used.extend([operation.left, operation.right]) }
  }

  used.keys()
}

fn longest_constant(operands: [Operand], facts: [Fact], catalog: Catalog) -> Size {
  var longest = 0
  for operand in operands {
    if operand is :constant(number) { longest = max(longest, number.digit_count()) }
  }

  for fact in facts {
    if fact is :gap(_, _, :positive(power) | :negative(power), _) {
      longest = max(longest, power + 1)
    }
  }

  for value in catalog.lists.flat_map(list => list.keys()) {
    if value is :number(number) { longest = max(longest, number.digit_count()) }
  }

  longest
}

fn Puzzle.add_unknowns(edit self, record: Record, findings: Findings) {
  var by_identifier = Map<Value, Size>()
  for node, value in record.values {
    if findings.readers[node].is_empty() { continue }
    domain = domain_of(value) else continue
    is_identifier = findings.is_identifier(node, value)
    next = @unknowns.size
    index = if is_identifier { by_identifier.get_or_insert(value, next) } else { next }
    places = record.places[node]
    if index == next { @unknowns.push(Unknown { domain, places, is_identifier }) }

    @unknowns[index].nodes.push(node)
    @unknowns[index].places = min(@unknowns[index].places, places)
    @unknown_at[node] = index
  }
}

// Returns none for a value that can't change. A date counts as a text until a need says otherwise.
table domain_of(value: Value) -> Domain? {
  :flag(_)                      => :flag
  :number(_) or :huge_number(_) => :number
  :text(_)                      => :text
  :null or :list or :object     => none
}

fn Puzzle.add_needs(edit self, facts: [Fact]) {
  for fact in facts {
    :quality(node, quality, holds) = fact else continue
    edit unknown = @unknowns[@unknown_at.get(node) else continue]
    _ = unknown.needs.push_unique(Need { quality, holds })
    if holds and quality is :date { unknown.domain = :date }
    if holds and quality is :max_places(most) { unknown.places = min(unknown.places, most) }
  }
}

// The graph has a vertex for each unknown, and then one for each operation.
fn Puzzle.add_groups(edit self, facts: [Fact], operands: [Operand]) {
  var edges = List<(Int, Int)>()
  for operand in operands {
    :result(index) = operand else continue
    operation = @operations[index]
    for part in @vertices([operation.left, operation.right]) {
      edges.push((@unknowns.size + index, part))
    }
  }

  for fact in facts {
    if @linked_by(fact) is [left, right] { edges.push((left, right)) }
  }

  network =
    Graph.from_edges(@unknowns.size + @operations.size, edges) else panic("over 2^30 values")
  components = network.connected_components()
  var groups = List.filled(components.count, Group {})
  for index in 0..@unknowns.size { groups[components.labels[index]].unknowns.push(index) }
  for fact in facts {
    if @linked_by(fact).first() is some(vertex) {
      groups[components.labels[vertex]].links.push(fact)
    }
  }

  groups.retain(group => not group.unknowns.is_empty())

  // Those with the fewest unknowns go first, since they're usually the cheapest. But one hard text
  // is a small group too, and can still spend the budget of all that come after it.
  groups.sort_by_int(group => group.unknowns.size)
  @groups = groups
}

fn Puzzle.linked_by(self, fact: Fact) -> List<Size> {
  match fact {
    :quality(_, _, _) => []
    :compare(left, _, right) | :gap(left, right, _, _) => @vertices([left, right])
    :precedes(first, second) => [@unknown_at[first], @unknown_at[second]]
  }
}

fn Puzzle.vertices(self, operands: [Operand]) -> List<Size> {
  operands.filter_map(operand => match operand {
    :constant(_) => none
    :number(node) | :day(node) => @unknown_at[node]
    :result(index) => @unknowns.size + index
  })
}

pub fn Puzzle.meets(self, value: Value, needs: [Need]) -> Bool {
  needs.all(need => @catalog.has_quality(value, need.quality) == need.holds)
}

// Returns the values to choose from, if one of the needs is to be on a list.
pub fn Puzzle.choices(self, needs: [Need]) -> read Set<Value>? {
  @catalog.lists[try required_list(needs)]
}

// Returns that list's position in the catalog.
pub fn required_list(needs: [Need]) -> Size? {
  for need in needs {
    if need.holds and need.quality is :listed(index) { return index }
  }

  none
}

pub fn required_form(needs: [Need]) -> Str? {
  for need in needs {
    if need.quality is :form(form) { return form }
  }

  none
}

// Numbers and dates are found by arithmetic, and the other unknowns by drawing.
pub fn Unknown.is_numeric(self) -> Bool { @domain is :number | :date }

pub fn Group.has_ordered_texts(self) -> Bool { @links.any(link => link is :precedes(_, _)) }

pub fn Puzzle.has_texts_among_dates(self, group: Group) -> Bool {
  group.has_ordered_texts() and group.unknowns.any(index => @unknowns[index].is_numeric())
}
