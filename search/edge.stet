// The first or the last text that an unknown can have, if all those beyond it are to have one too.
//
// Texts that can go on for ever have no first or last, so an edge is looked for among those of up
// to some length. The whole rule for that length is here. It's a little more than the neighbor's
// edge has, or than the unknown's own patterns may call for.

import ./speller { Speller }

// This many more characters leave room for any number of texts that a record could hold.
const spare_length = 12

// One very long text or pattern mustn't make every edge near it as long.
const max_padded_length = 200

// `next_length` is what it allows the next edge inside it, in characters.
pub type Edge { pub readonly text: Text, next_length: Size }

pub type Edges = Map<Size, Edge>  // By unknown.

// The edge of an unknown that has a value.
pub fn Edge.at(take text: Text) -> Edge {
  next_length = min(text.char_count() + spare_length, max_padded_length)
  Edge { text, next_length }
}

// Returns the most characters that a speller may use for an edge inside `limit`.
pub fn longest_inside(limit: read Edge?, speller: Speller) -> Int {
  needed = max(speller.shortest(), min(speller.widest_pattern(), max_padded_length))
  max(limit?.next_length else 0, needed + spare_length)
}

// The edge at a text that was found inside `limit`. One that ran to its full length can't ask for
// more, or each edge would outgrow the last.
pub fn Edge.inside(limit: read Edge?, take text: Text) -> Edge {
  allowed = limit?.next_length else 0
  if text.char_count() == allowed { Edge { text, next_length: allowed } } else { Edge.at(text) }
}
