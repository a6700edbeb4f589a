// Replaces the values that no rule reads. They're blanked before anything is invented, so nothing
// that comes later can depend on them.

import random { Rng }
import ../model/exact { Exact }
import ../model/record { Record, Value }

// Returns the record with only the JSON type left of each value that isn't read.
pub fn blank(record: Record, is_read: [Bool]) -> Record {
  require record.has_size(is_read.size)

  Record {
    nodes: record.nodes,
    values: List.filled_by(is_read.size, node => {
      if is_read[node] { record.values[node] } else { blank_like(record.values[node]) }
    }),
    places: List.filled_by(is_read.size, node => if is_read[node] {
      record.places[node]
    } else {
      0
    }),
  }
}

fn blank_like(value: Value) -> Value {
  match value {
    :flag(_) => :flag(false)
    :number(_) | :huge_number(_) => :number(Exact.from_int(0))
    :text(_) => :text("")
    :null | :list | :object => value
  }
}

// Invents a value for each one that was blanked.
pub fn fill(edit record: Record, is_read: [Bool], edit rng: Rng) {
  for node, edit value in record.values {
    if is_read[node] { continue }
    match value {
      :flag(_) => value = :flag(rng.chance(0.5))
      // A whole number of four digits fits nearly any type that a program might read it into.
      :number(_) | :huge_number(_) => value = :number(Exact.from_int(rng.between(1_000, 9_999)))
      :text(_) => value = :text(draw_word(edit rng))
      :null | :list | :object => {}
    }
  }
}

fn draw_word(edit rng: Rng) -> Text {
  var word = ""
  for _ in 0..10 { word.push_char(Char(u8('a' + rng.below(26)))) }
  word
}

// Two records that differ only in values that aren't read, and not in their types, blank the same.
pub proof fn hides_what_isnt_read(a: Record, b: Record, is_read: [Bool]) {
  require identical(a.nodes, b.nodes)
  require a.has_size(is_read.size), b.has_size(is_read.size)
  require every node in 0..is_read.size {
    if is_read[node] {
      identical(a.values[node], b.values[node]) and a.places[node] == b.places[node]
    } else {
      have_one_type(a.values[node], b.values[node])
    }
  }

  claim identical(blank(a, is_read), blank(b, is_read))
}

pub spec fn have_one_type(a: Value, b: Value) -> Bool {
  match a {
    :flag(_) => b is :flag(_)
    :number(_) | :huge_number(_) => b is :number(_) | :huge_number(_)
    :text(_) => b is :text(_)
    :null | :list | :object => a == b
  }
}
