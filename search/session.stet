// The state that every part of the search shares.

import random { Rng }
import ../model/record { Value }
import ./budget { Budget }
import ./choices { KnownChoices }
import ./puzzle { Puzzle }
import ./progress { Progress }

pub data Session {
  puzzle: read Puzzle,
  rng: Rng,
  budget: Budget,
  progress: Progress,
  choices: KnownChoices = KnownChoices(),
  is_displacing: Bool = false,  // The identifiers that other groups have invented count as free.
}

// One attempt at a group.
pub data Draft {
  values: Map<Size, Value> = Map(),  // By unknown.
  claimed: Set<Value> = Set(),
  // The chances, in percent, of guessing each number or date that had room to be less obvious.
  // One that can be guessed is unchanged too often, in the records that happen to have it.
  predictability: Int = 0,
}

// Returns whether an unknown can have this value without matching an identifier that it didn't.
pub fn Session.is_free(self, draft: Draft, index: Size, value: Value) -> Bool {
  if not @puzzle.unknowns[index].is_identifier { return true }
  if draft.claimed.has(value) or @progress.is_kept(value) { return false }
  @is_displacing or not @progress.is_invented(value)
}

// Returns whether the value is free, and meets the unknown's own needs.
pub fn Session.allows(self, draft: Draft, index: Size, value: Value) -> Bool {
  @is_free(draft, index, value) and @puzzle.meets(value, @puzzle.unknowns[index].needs)
}

pub fn Draft.set(edit self, puzzle: Puzzle, index: Size, take value: Value) {
  if puzzle.unknowns[index].is_identifier { @claimed.add(value) }
  @values[index] = value
}

// Takes back an identifier's value.
pub fn Draft.unset(edit self, index: Size) -> Value {
  value = @values.swap_remove(index) else panic("the unknown has a value")
  _ = @claimed.swap_remove(value)
  value
}
