// The paths that rules are written with, such as /lines/*/price or ../currency.

import ./record { Record, Value, add_step }

pub type Step = named(Text) | every_child

// An absolute selector starts at the whole record. Any other starts `levels_up` above the place
// that's being checked.
pub data Selector { is_absolute: Bool, levels_up: Size, steps: List<Step> }

// Somewhere that a value is or would be: a node, and then the names below it that don't exist.
pub data Place { node: Size, missing: List<Text> = [] }

// Returns none if `path` has an unknown escape, or a `..` that isn't at its start.
pub fn Selector.parse(path: Str) -> Selector? {
  var selector = Selector { is_absolute: path.starts_with("/"), levels_up: 0, steps: [] }
  if path.is_empty() { return selector }

  for part in path.trim_prefix("/").split('/') {
    if part == ".." {
      if selector.is_absolute or not selector.steps.is_empty() { return none }
      selector.levels_up += 1
    } else if part == "*" {
      selector.steps.push(:every_child)
    } else {
      selector.steps.push(:named(try unescape(part)))
    }
  }

  selector
}

// ~0 and ~1 are JSON Pointer's. ~2 and ~3 let a path name a member that's called * or `..`.
fn unescape(part: Str) -> Text? {
  if part.count("~") != ["~0", "~1", "~2", "~3"].sum(escape => part.count(escape)) { return none }
  part.replace("~1", "/").replace("~2", "*").replace("~3", ".").replace("~0", "~")
}

pub fn Selector.is_single(self) -> Bool { @steps.all(step => step is :named(_)) }

// Returns the place that the steps start from. Above the whole record is the record again.
pub fn Selector.start(self, record: Record, here: Place) -> Place {
  if @is_absolute { return Place { node: 0 } }

  var place = copy here
  for _ in 0..@levels_up {
    if place.missing.pop() is none { place.node = record.nodes[place.node].parent else 0 }
  }

  place
}

// Returns the places in document order. A name always leads to one place, even if nothing is there.
pub fn Selector.select(self, record: Record, here: Place) -> List<Place> {
  var places: List<Place> = [@start(record, here)]
  for step in @steps {
    places = places.flat_map(place => place.follow(record, step))
  }

  places
}

fn Place.follow(self, record: Record, step: Step) -> List<Place> {
  children = record.nodes[@node].children
  match step {
    :every_child if @missing.is_empty() => children.map((_, node) => Place { node })
    :every_child => []
    :named(name) => {
      if @missing.is_empty() and children.get(name) is some(node) { return [Place { node }] }
      [Place { node: @node, missing: @missing + [name] }]
    }
  }
}

// Returns the node at this place, or none if the record has nothing there.
pub fn Place.found(self) -> Size? {
  if @missing.is_empty() { @node } else { none }
}

pub fn Place.path(self, record: Record) -> Text {
  var pointer = record.path(@node)
  for name in @missing { add_step(edit pointer, name) }
  pointer
}
