// Replaces the values that rules read, one group at a time.

import random { Rng }
import ../model/record { Record, Value }
import ./budget { Budget, Spent }
import ./puzzle { Group, Puzzle }
import ./session { Draft, Session }
import ./texts { Sources }

// Returns false if the budget ran out. The groups that were left then keep their original values.
pub fn replace_values(edit record: Record, puzzle: Puzzle, budget: Size, edit rng: Rng) -> Bool {
  identifiers =
    Set.of(puzzle.unknowns.filter(each => each.is_identifier).map(each => each.original))
  var sources = Sources {}
  var session = Session {
    puzzle,
    rng: random.new(rng.next()),
    budget: Budget(budget),
    claimed: identifiers,
    original_identifiers: identifiers,
  }

  for group in puzzle.groups {
    for index in group.unknowns {
      unknown = puzzle.unknowns[index]
      if unknown.is_identifier { _ = session.claimed.swap_remove(unknown.original) }
    }

    draft = solve(edit session, edit sources, group) catch Spent(_) { return false }
    session.claimed.add_all(draft.claimed)
    for index, value in draft.values {
      for node in puzzle.unknowns[index].nodes { record.values[node] = value }
    }
  }

  true
}

fn solve(edit session: Session, edit sources: Sources, group: Group) -> Draft {
  puzzle = session.puzzle
  var draft = Draft {}
  for index in group.unknowns {
    unknown = puzzle.unknowns[index]
    invented = if group.links.is_empty() and not unknown.is_numeric() and group.unknowns.size == 1 {
      texts.invent(edit session, edit sources, draft, index, unknown.needs)
    } else {
      none
    }

    draft.set(puzzle, index, invented else unknown.original)
  }

  draft
}
