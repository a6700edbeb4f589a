// Which unknowns have been given a value, and which keep their originals.
//
// This hides the originals from the search, which can only see one by keeping it for good. So
// nothing that it invents can depend on an original that's replaced. That means that it may invent
// an identifier that another one later needs. The group that invented it is then undone.

import ../model/record { Record, Value }
import ./puzzle { Puzzle }

pub type Progress {
  originals: List<Value>,  // By unknown, as the next two are.
  pub readonly kept: Map<Size, Value> = Map(),
  invented: Map<Size, Value> = Map(),
  kept_identifiers: Set<Value> = Set(),
  inventors: Map<Value, Size> = Map(),  // The group that each invented identifier is in.
  unsolved: List<Size>,                 // Groups, of which the last is next.
}
  // An original that the search has seen is never replaced.
  claim every index: Size { not (@kept.has(index) and @invented.has(index)) }
  claim every pub method {
    every index: Size {
      if (old @kept).has(index) { @kept.has(index) }
    }
  }

pub fn Progress.new(record: Record, puzzle: Puzzle) -> Progress {
  Progress {
    originals: puzzle.unknowns.map(unknown => record.values[unknown.nodes[0]]),
    unsolved: List.filled_by(puzzle.groups.size, group => Size(group)).reversed(),
  }
}

pub fn Progress.is_kept(self, identifier: Value) -> Bool { @kept_identifiers.has(identifier) }

pub fn Progress.is_invented(self, identifier: Value) -> Bool { @inventors.has(identifier) }

// Returns a group that the caller has to solve or keep.
pub fn Progress.next_group(edit self) -> Size? { @unsolved.pop() }

// Takes a value for each of the group's unknowns, and undoes any other group that has one of them.
pub fn Progress.solve(edit self, puzzle: Puzzle, group: Size, values: Map<Size, Value>) {
  for index, value in values {
    if @kept.has(index) { continue }
    if puzzle.unknowns[index].is_identifier {
      @release(puzzle, value)
      @inventors[value] = group
    }

    @invented[index] = value
  }
}

pub fn Progress.keep(edit self, puzzle: Puzzle, index: Size) {
  require not @invented.has(index)
  claim @inventors.size + @unsolved.size <= old @inventors.size + old @unsolved.size

  original = @originals[index]
  @kept[index] = original
  if puzzle.unknowns[index].is_identifier {
    @release(puzzle, original)
    @kept_identifiers.add(original)
  }
}

// Keeps all of each group that's unsolved, and of each one that this undoes.
pub fn Progress.keep_unsolved(edit self, puzzle: Puzzle) {
  while @unsolved.pop() is some(group) {
    decreases @inventors.size + @unsolved.size

    for index in puzzle.groups[group].unknowns { @keep(puzzle, index) }
  }
}

// Replaces the values that aren't kept.
pub fn Progress.write(self, puzzle: Puzzle, edit record: Record) {
  for index, value in @invented {
    for node in puzzle.unknowns[index].nodes { record.values[node] = value }
  }
}

// Undoes any group that invented this identifier.
fn Progress.release(edit self, puzzle: Puzzle, identifier: Value) {
  group = @inventors.swap_remove(identifier) else return
  @unsolved.push(group)
  for index in puzzle.groups[group].unknowns {
    value = @invented.swap_remove(index) else continue
    if puzzle.unknowns[index].is_identifier { _ = @inventors.swap_remove(value) }
  }
}
