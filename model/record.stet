// A JSON record, taken apart into its shape and a flat list of its values. Every value has a node
// number, in document order, and the whole record is node 0.

import json
import ./exact { Exact }

// One value. What a list or an object holds has nodes of its own.
pub type Value =
  | null
  | flag(Bool)
  | number(Exact)
  | huge_number(Text)  // A number beyond `exact.max_digits`, as it's written.
  | text(Text)
  | list
  | object

// A list's items are named by their positions. Only a member's name is written in the JSON.
pub data Node { parent: Size?, name: Text, is_member: Bool, children: Map<Text, Size> = Map() }

// `places` has the decimal places that each number is written with, and 0 for any other value.
pub data Record { nodes: List<Node>, values: List<Value>, places: List<Size> }

pub fn Record.has_size(self, size: Size) -> Bool {
  @nodes.size == size and @values.size == size and @places.size == size
}

pub fn Record.of(tree: json.Tree) -> Record {
  claim result.has_size(result.nodes.size)

  var record = Record { nodes: [], values: [], places: [] }
  record.add(tree, none, "")
  record
}

fn Record.add(edit self, tree: json.Tree, parent: Size?, name: Str) {
  claim if (old self).has_size(old @nodes.size) { @has_size(@nodes.size) }

  node = @nodes.size
  (value, places) = value_of(tree)
  is_member = parent is some(owner) and @values[owner] is :object
  @nodes.push(Node { parent, name, is_member })
  @values.push(value)
  @places.push(places)
  if parent is some(owner) { @nodes[owner].children[name] = node }

  match tree {
    :list(items) => for position, item in items { @add(item, node, "{position}") }
    :object(fields) => for i, member in fields.names { @add(fields.values[i], node, member) }
    :null | :bool(_) | :number(_) | :text(_) => {}
  }
}

// Returns a tree's own value, and its decimal places.
pub fn value_of(tree: json.Tree) -> (Value, Size) {
  match tree {
    :null => (:null, 0)
    :bool(flag) => (:flag(flag), 0)
    :number(written) => {
      (number, places) = exact.parse(written) else return (:huge_number(written.source), 0)
      (:number(number), places)
    }
    :text(text) => (:text(text), 0)
    :list(_) => (:list, 0)
    :object(_) => (:object, 0)
  }
}

// Builds the JSON for a node and all that it holds.
// allow(may-not-terminate): It's as deep as the JSON that the record was made from.
pub fn Record.tree(self, node: Size = 0) -> json.Tree {
  children = @nodes[node].children
  match @values[node] {
    :null => :null
    :flag(flag) => :bool(flag)
    :number(number) => number_tree(number.written(@places[node]))
    :huge_number(written) => number_tree(written)
    :text(text) => :text(text)
    :list => :list(children.map((_, child) => @tree(child)))
    :object => json.from_members(children.map((name, child) => (name[..], @tree(child))))
  }
}

fn number_tree(written: Str) -> json.Tree {
  :number(json.Number.of(written) else panic("a number is written as JSON"))
}

// An empty list or object is a leaf too.
pub fn Record.is_leaf(self, node: Size) -> Bool { @nodes[node].children.is_empty() }

// Returns a node's JSON Pointer (RFC 6901), such as /lines/0/price.
pub fn Record.path(self, node: Size) -> Text {
  var names = List<Str>(), current = node
  while @nodes[current].parent is some(parent) {
    names.push(@nodes[current].name)
    current = parent
  }

  var pointer = ""
  for _, name in reverse names { add_step(edit pointer, name) }
  pointer
}

pub fn add_step(edit pointer: Text, name: Str) {
  pointer.push('/')
  if name.has('~') or name.has('/') {
    pointer.add(name.replace("~", "~0").replace("/", "~1"))
  } else {
    pointer.add(name)
  }
}
