// Which values the rules read. It's defined from the record's shape, and so can't depend on what
// any value is.

import ../model/record { Node }
import ../model/selector { Place, Selector, Step, leads }
import ./rulebook { Formula, ParsedRule, Test }

pub spec fn rules_read(shape: [Node], rules: [ParsedRule], node: Int) -> Bool {
  any rule in rules { reads_at(shape, rule.at, rule.test, Place { node: 0 }, node) }
}

pub spec fn reads_at(shape: [Node], path: Selector, test: Test, here: Place, node: Int) -> Bool {
  any place: Place {
    path.selects(shape, here, place) and reads(shape, test, place, node)
  }
}

// Whether `test` reads the node when it's applied `here`.
pub spec fn reads(shape: [Node], test: Test, here: Place, node: Int) -> Bool {
  match test {
    :present | :kind(_) | :has(_) | :text_limit(_, _) | :identifier => is_at(here, node)
    :compare(left, _, right) =>
      term_reads(shape, left, here, node) or term_reads(shape, right, here, node)
    :ascending(path) | :unique(path) => reaches(shape, path, here, node)
    :refers_to(path) => is_at(here, node) or reaches(shape, path, here, node)
    :at(path, inner) => any place: Place {
      path.selects(shape, here, place) and reads(shape, inner, place, node)
    }
    :all_of(parts) | :any_of(parts) => any part in parts { reads(shape, part, here, node) }
    :negation(inner) => reads(shape, inner, here, node)
  }
}

pub spec fn term_reads(shape: [Node], formula: Formula, here: Place, node: Int) -> Bool {
  match formula {
    :constant(_) => false
    :field(path) | :days(path) => reaches(shape, path, here, node)
    :sum(path) | :count(path) => reaches(shape, path, here, node)
    :combine(left, _, right) =>
      term_reads(shape, left, here, node) or term_reads(shape, right, here, node)
  }
}

pub spec fn reaches(shape: [Node], path: Selector, here: Place, node: Int) -> Bool {
  reaches_from(shape, path.origin(shape, here), path.steps, node)
}

pub spec fn reaches_from(shape: [Node], start: Place, steps: [Step], node: Int) -> Bool {
  any place: Place { leads(shape, start, steps, place) and is_at(place, node) }
}

pub spec fn is_at(place: Place, node: Int) -> Bool {
  place.missing.is_empty() and place.node == node
}
