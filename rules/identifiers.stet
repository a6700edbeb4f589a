// Which values have to be identifiers, going by the record and the rules, and not by what the judge
// noted. It leaves out a text that's a date or is on any list, if no rule matches it against
// others.

import ../model/dates { day_of }
import ../model/record { Record, Value }
import ../model/selector { Place, Selector }
import ./quality { Catalog }
import ./reading { is_at, reaches, rules_read }
import ./rulebook { ParsedRule, Rulebook, Test }

pub spec fn must_be_identifier(record: Record, book: Rulebook, node: Int) -> Bool {
  value = record.values.get(node) else return false
  is_read_text = value is :text(_) and rules_read(record.nodes, book.rules, node)
  rules_match(record, book.rules, node)
    or (is_read_text and not may_be_category(book.catalog, value))
}

pub spec fn may_be_category(catalog: Catalog, value: Value) -> Bool {
  day_of(value) is not none or any list in catalog.lists { list.has(value) }
}

pub spec fn rules_match(record: Record, rules: [ParsedRule], node: Int) -> Bool {
  any rule in rules {
    any place: Place {
      rule.at.selects(record.nodes, Place { node: 0 }, place)
        and matches(record, rule.test, place, node)
    }
  }
}

// Whether `test` matches the node against others when it's applied `here`.
pub spec fn matches(record: Record, test: Test, here: Place, node: Int) -> Bool {
  match test {
    :identifier => is_at(here, node)
    :unique(path) => reaches_present(record, path, here, node)
    :refers_to(path) => is_at(here, node) or reaches_present(record, path, here, node)
    :compare(:field(left), :equal | :not_equal, :field(right)) => any a: Size {
      any b: Size {
        reaches_scalar(record, left, here, a)
          and reaches_scalar(record, right, here, b)
          and (node == a or node == b)
      }
    }
    :at(path, inner) => any place: Place {
      path.selects(record.nodes, here, place) and matches(record, inner, place, node)
    }
    :all_of(parts) | :any_of(parts) => any part in parts { matches(record, part, here, node) }
    :negation(inner) => matches(record, inner, here, node)
    :present | :kind(_) | :has(_) | :text_limit(_, _) | :compare(_, _, _) | :ascending(_) => false
  }
}

pub spec fn is_present(record: Record, node: Int) -> Bool {
  record.values.get(node) is some(value) and value is not :null
}

pub spec fn reaches_present(record: Record, path: Selector, here: Place, node: Int) -> Bool {
  reaches(record.nodes, path, here, node) and is_present(record, node)
}

spec fn reaches_scalar(record: Record, path: Selector, here: Place, node: Int) -> Bool {
  reaches(record.nodes, path, here, node)
    and record.values.get(node) is some(value)
    and value is not :list | :object
}
