// The state that every part of the search shares.

import random { Rng }
import ../model/record { Value }
import ./budget { Budget }
import ./puzzle { Puzzle }

pub data Session {
  puzzle: read Puzzle,
  rng: Rng,
  budget: Budget,
  // The identifiers outside the group that's being solved. An unsolved one claims its original, so
  // the search can stop after any group.
  claimed: Set<Value>,
  original_identifiers: Set<Value>,
}

// One attempt at a group.
pub data Draft {
  values: Map<Size, Value> = Map(),  // By unknown.
  claimed: Set<Value> = Set(),
  unchanged: Size = 0,  // The originals that another attempt might change.
}

// Returns whether an unknown can have this value without matching an identifier that it didn't.
pub fn Session.is_free(self, draft: Draft, index: Size, value: Value) -> Bool {
  not (@puzzle.unknowns[index].is_identifier and (@claimed.has(value) or draft.claimed.has(value)))
}

// Returns whether the value is free, and meets the unknown's own needs.
pub fn Session.allows(self, draft: Draft, index: Size, value: Value) -> Bool {
  @is_free(draft, index, value) and @puzzle.meets(value, @puzzle.unknowns[index].needs)
}

// Returns whether this would put an original identifier in the substitute, which is a last resort.
pub fn Session.revives(self, index: Size, value: Value) -> Bool {
  @puzzle.unknowns[index].is_identifier and @original_identifiers.has(value)
}

pub fn Draft.set(edit self, puzzle: Puzzle, index: Size, take value: Value) {
  if puzzle.unknowns[index].is_identifier { @claimed.add(value) }
  @values[index] = value
}
