// The paths that rules are written with, such as /lines/*/price or ../currency.

import ./record { Node, Record, Value, add_step }

pub type Step = named(Text) | every_child

// An absolute selector starts at the whole record. Any other starts `levels_up` above the place
// that's being checked.
pub data Selector { is_absolute: Bool, levels_up: Size, steps: List<Step> }

pub type SingleSelector = Selector where it.is_single()

// Somewhere that a value is or would be: a node, and then the names below it that don't exist.
pub data Place { node: Size, missing: List<Text> = [] }

// Returns none if `path` has an unknown escape, or a `..` that isn't at its start.
pub fn Selector.parse(path: Str) -> Selector? {
  var selector = Selector { is_absolute: path.starts_with("/"), levels_up: 0, steps: [] }
  if path.is_empty() { return selector }

  for part in path.trim_prefix("/").split('/') {
    if part == ".." {
      if selector.is_absolute or not selector.steps.is_empty() { return none }
      selector.levels_up += 1
    } else if part == "*" {
      selector.steps.push(:every_child)
    } else {
      selector.steps.push(:named(try unescape(part)))
    }
  }

  selector
}

// ~0 and ~1 are JSON Pointer's. ~2 and ~3 let a path name a member that's called * or `..`.
fn unescape(part: Str) -> Text? {
  if part.count("~") != ["~0", "~1", "~2", "~3"].sum(escape => part.count(escape)) { return none }
  part.replace("~1", "/").replace("~2", "*").replace("~3", ".").replace("~0", "~")
}

pub fn Selector.is_single(self) -> Bool { @steps.all(step => step is :named(_)) }

// Returns the place that the steps start from. Above the whole record is the record again.
pub fn Selector.start(self, record: Record, here: Place) -> Place {
  claim result == @origin(record.nodes, here)

  if @is_absolute { return Place { node: 0 } }

  var place = copy here
  for level in 0..@levels_up {
    invariant place == above(record.nodes, here, level)

    if place.missing.pop() is none { place.node = record.nodes[place.node].parent else 0 }
  }

  place
}

// Returns the places in document order. A name always leads to one place, even if nothing is there.
pub fn Selector.select(self, record: Record, here: Place) -> List<Place> {
  claim every place: Place { result.has(place) == @selects(record.nodes, here, place) }
  claim if @is_single() { result.size == 1 }

  var places: List<Place> = [@start(record, here)]
  for done, step in @steps {
    invariant every place: Place {
      places.has(place) == leads(record.nodes, @origin(record.nodes, here), @steps[..done], place)
    }

    places = places.flat_map(place => place.follow(record, step))
  }

  places
}

fn Place.follow(self, record: Record, step: Step) -> List<Place> {
  claim every to: Place { result.has(to) == is_step(record.nodes, self, step, to) }
  claim if step is :named(_) { result.size == 1 }

  children = record.nodes[@node].children
  match step {
    :every_child if @missing.is_empty() => children.map((_, node) => Place { node })
    :every_child => []
    :named(name) => {
      if @missing.is_empty() and children.get(name) is some(node) { return [Place { node }] }
      [Place { node: @node, missing: @missing + [name] }]
    }
  }
}

// Returns the node at this place, or none if the record has nothing there.
pub fn Place.found(self) -> Size? {
  if @missing.is_empty() { @node } else { none }
}

pub fn Place.path(self, record: Record) -> Text {
  var pointer = record.path(@node)
  for name in @missing { add_step(edit pointer, name) }
  pointer
}

// What a path means, in terms of the record's shape alone.
pub spec fn Selector.selects(self, shape: [Node], here: Place, place: Place) -> Bool {
  leads(shape, @origin(shape, here), @steps, place)
}

pub spec fn Selector.origin(self, shape: [Node], here: Place) -> Place {
  if @is_absolute { Place { node: 0 } } else { above(shape, here, @levels_up) }
}

spec fn above(shape: [Node], here: Place, levels: Int) -> Place {
  if levels <= 0 { return here }
  below = above(shape, here, levels - 1)
  if below.missing.is_empty() { return Place { node: shape.get(below.node)?.parent else 0 } }
  Place { node: below.node, missing: below.missing[..below.missing.size - 1] }
}

pub spec fn leads(shape: [Node], from: Place, steps: [Step], to: Place) -> Bool {
  last = steps.last() else return from == to
  any via: Place {
    leads(shape, from, steps[..steps.size - 1], via) and is_step(shape, via, last, to)
  }
}

spec fn is_step(shape: [Node], from: Place, step: Step, to: Place) -> Bool {
  owner = shape.get(from.node) else return false
  children = owner.children
  match step {
    :every_child => {
      from.missing.is_empty() and to.missing.is_empty() and children.values().has(to.node)
    }
    :named(name) => if from.missing.is_empty() and children.has(name) {
      to.missing.is_empty() and to.node == children[name]
    } else {
      to.node == from.node and to.missing == from.missing + [name]
    }
  }
}
