// Replaces the values that rules read, one group at a time.

import random { Rng }
import ../model/record { Record, Value }
import ./budget { Budget, Spent }
import ./numbers { Numbers }
import ./ordered_texts
import ./puzzle { Group, Puzzle }
import ./session { Draft, Session }
import ./texts { Sources }
import ./work { is_paid, steps_taken }

const max_attempts = 10

// Returns false if the budget ran out. The groups that were left then keep their original values.
pub fn replace_values(edit record: Record, puzzle: Puzzle, budget: Size, edit rng: Rng) -> Bool {
  claim if succeeds { steps_taken() <= budget }
  claim terminates
  claim if result { Budget.spend never failed }

  identifiers =
    Set.of(puzzle.unknowns.filter(each => each.is_identifier).map(each => each.original))
  var sources = Sources {}
  var session = Session {
    puzzle,
    rng: random.new(rng.next()),
    budget: Budget(budget),
    claimed: identifiers,
    original_identifiers: identifiers,
  }

  spec start = session.budget
  for group in puzzle.groups {
    invariant is_paid(start, session.budget)

    for index in group.unknowns {
      unknown = puzzle.unknowns[index]
      if unknown.is_identifier { _ = session.claimed.swap_remove(unknown.original) }
    }

    draft = solve(edit session, edit sources, group) catch Spent(_) { return false }
    session.claimed.add_all(draft.claimed)
    for index, value in draft.values {
      for node in puzzle.unknowns[index].nodes { record.values[node] = value }
    }
  }

  not session.budget.has_run_out
}

// Whatever gets stuck is pinned to its original value, and the rest is solved around it. The
// original record is a solution, so this ends, at worst with everything pinned.
fn solve(edit session: Session, edit sources: Sources, group: Group) -> Draft {
  claim is_paid(old session.budget, session.budget)

  var pinned = Set<Size>(), extra_pins = 0
  loop {
    invariant is_paid(old session.budget, session.budget)
    decreases session.budget.left

    session.budget.spend(1)
    draft = best_draft(edit session, edit sources, group, pinned)
    stuck = missing_from(draft, group)
    if stuck.is_empty() { return draft }

    // Pinning just these may only move the trouble along, so each round pins more at random.
    pinned.extend(stuck)
    pinned.extend(
      session.rng.sample(group.unknowns.filter(index => not pinned.has(index)), extra_pins)
    )
    extra_pins = 2 * extra_pins + 1
  }
}

fn best_draft(
  edit session: Session,
  edit sources: Sources,
  group: Group,
  pinned: Set<Size>,
) -> Draft {
  claim is_paid(old session.budget, session.budget)
  claim session.budget.left <= old session.budget.left

  puzzle = session.puzzle
  var start = Draft {}
  for index in pinned { start.set(puzzle, index, puzzle.unknowns[index].original) }
  if pinned.size == group.unknowns.size { return start }

  var solver = Numbers.prepare(edit session, group, start) else return start
  var best = copy start, stuck = Set<Size>()
  for attempt in 0..max_attempts {
    draft = attempt_group(
      edit session,
      edit sources,
      edit solver,
      group,
      start,
      attempt,
      stuck,
    ) catch spent {
      // An earlier attempt that changed most of the group is far better than none.
      if missing_from(best, group).is_empty() { return best }
      fail spent
    }

    stuck = Set.of(missing_from(draft, group))
    if stuck.is_empty() and draft.unchanged == 0 { return draft }
    if (draft.values.size, -draft.unchanged) > (best.values.size, -best.unchanged) { best = draft }
  }

  best
}

fn attempt_group(
  edit session: Session,
  edit sources: Sources,
  edit solver: Numbers,
  group: Group,
  start: Draft,
  attempt: Size,
  urgent: Set<Size>,
) -> Draft {
  claim is_paid(old session.budget, session.budget)
  claim session.budget.left <= old session.budget.left

  session.budget.spend(group.unknowns.size)
  var draft = copy start
  solver.fill(edit session, edit draft, attempt, urgent)
  if group.links.any(link => link is :precedes(_, _)) {
    ordered_texts.fill(edit session, edit sources, edit draft, group)
  } else {
    texts.fill(edit session, edit sources, edit draft, group)
  }

  draft
}

fn missing_from(draft: Draft, group: Group) -> List<Size> {
  group.unknowns.filter(index => not draft.values.has(index))
}
