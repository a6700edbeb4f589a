// Applies rules to a record.

import ../model/record { Record, Value }
import ../model/selector { Place }
import ./language { Kind, Problem, Verdict }
import ./quality { Quality }
import ./rulebook { Rulebook, Test }

// The verdicts are in the order of the rules, and then of the record.
pub data Findings { verdicts: List<Verdict> = [] }

type Judge { record: read Record, book: read Rulebook, findings: Findings }

pub fn examine(record: Record, book: Rulebook) -> Findings {
  var judge = Judge { record, book, findings: Findings {} }
  for rule in book.rules {
    for place in rule.at.select(record, Place { node: 0 }) {
      passed = judge.passes(rule.test, place)
      judge.findings.verdicts.push(Verdict { rule: rule.name, path: place.path(record), passed })
    }
  }

  judge.findings
}

fn Judge.passes(edit self, test: Test, here: Place) -> Bool fails Problem {
  match test {
    :present => @visit(here) is some(node) and @record.values[node] is not :null
    :kind(kind) => @visit(here) is some(node) and kind_of(@record.values[node]) == kind
    :has(quality) => @visit(here) is some(node) and @has(node, quality)
    :at(selector, inner) => {
      places = selector.select(@record, here)
      places.map(place => @passes(inner, place)).all(passed => passed)
    }
    :all_of(tests) => tests.map(each => @passes(each, here)).all(passed => passed)
    :negation(inner) => not @passes(inner, here)
  }
}

// Returns the node at a place. Every value that a rule reads is reached through this.
fn Judge.visit(edit self, place: Place) -> Size? {
  node = try place.found()
  if @record.values[node] is :huge_number { fail Problem.number_too_long(@record.path(node)) }
  node
}

fn Judge.has(edit self, node: Size, quality: Quality) -> Bool {
  if @record.values[node] is :list | :object {
    size = @record.nodes[node].children.size
    return match quality {
      :min_length(length) => size >= length
      :max_length(length) => size <= length
      else => false
    }
  }

  @book.catalog.has_quality(@record.values[node], quality)
}

table kind_of(value: Value) -> Kind {
  :null                      => :null
  :flag(_)                   => :bool
  :number(_) or :huge_number => :number
  :text(_)                   => :text
  :list                      => :list
  :object                    => :object
}
