// Finds the original values that are still in a substitute, by comparing the two records.

import json
import ../model/exact
import ../model/record { Record, Value }

// Where a substitute shows a value: in its own place, as another node's value, or as a node's name.
pub type Spot = in_place | value_of(Size) | name_of(Size)

pub data Sighting { node: Size, spot: Spot }

// The two records have the same shape.
pub fn find_sightings(original: Record, substitute: Record) -> List<Sighting> {
  require original.has_size(original.values.size), substitute.has_size(original.values.size)

  claim every node in 0..original.values.size {
    if is_in_place(original, substitute, node) { result.has(Sighting { node, spot: :in_place }) }
  }

  claim every node in 0..original.values.size {
    if spelling(original.values[node]) is some(text) and shows(substitute, text) {
      any sighting in result { sighting.node == node }
    }
  }

  claim every node in 0..original.values.size {
    if reappears(original, substitute, node) {
      any sighting in result { sighting.node == node }
    }
  }

  shown = index_spellings(substitute)
  var sightings = List<Sighting>()
  for node in 0..original.values.size {
    invariant every done in 0..node {
      if reappears(original, substitute, done) {
        any sighting in sightings { sighting.node == done }
      }
    }

    if original.is_leaf(node) and original.values[node] == substitute.values[node] {
      sightings.push(Sighting { node, spot: :in_place })
    } else if spelling(original.values[node]) is some(text) and shown.get(text) is some(spot) {
      sightings.push(Sighting { node, spot })
    }
  }

  sightings
}

spec fn is_in_place(original: Record, substitute: Record, node: Size) -> Bool {
  original.nodes[node].children.size == 0 and original.values[node] == substitute.values[node]
}

pub spec fn reappears(original: Record, substitute: Record, node: Size) -> Bool {
  original.values[node] is :text(_) | :number(_) and substitute.values.has(original.values[node])
}

spec fn shows_at(record: Record, node: Size, text: Text) -> Bool {
  spelling(record.values[node]) == text
    or (record.nodes[node].is_member and text_spelling(record.nodes[node].name) == text)
}

spec fn shows(record: Record, text: Text) -> Bool {
  any node in 0..record.values.size { shows_at(record, node, text) }
}

// Returns a spot for each text, number and member name in the record.
fn index_spellings(record: Record) -> Map<Text, Spot> {
  require record.has_size(record.values.size)
  claim every text: Text {
    if shows(record, text) { result.has(text) }
  }

  var shown = Map<Text, Spot>()
  for node in 0..record.values.size {
    if record.nodes[node].is_member {
      shown[text_spelling(record.nodes[node].name)] = :name_of(node)
    }

    if spelling(record.values[node]) is some(text) { shown[text] = :value_of(node) }
  }

  shown
}

// A reader would recognize 4711 in "4711", so the two are spelled alike. A true, a false or a null
// means nothing away from its own path, and has no spelling.
fn spelling(value: Value) -> Text? {
  match value {
    :text(text) => text_spelling(text)
    :number(number) => number.written()
    :huge_number(written) => written
    :null | :flag(_) | :list | :object => none
  }
}

// The number 12.50 is spelled 12.5, so the text "12.50" has to be too, or it would hide that
// number.
fn text_spelling(text: Str) -> Text {
  (number, _) = exact.parse(json.Number.of(text) else return text) else return text
  number.written()
}
