// Invents the values that rules read, one group at a time.

import random { Rng }
import ./attempts { Attempt, attempts }
import ./budget { Budget, Spent }
import ./numbers { Numbers }
import ./ordered_texts
import ./ordering { TextRoom }
import ./progress { Progress }
import ./puzzle { Group, Puzzle }
import ./session { Draft, Session }
import ./sources { Sources }
import ./texts
import ./work { is_paid, steps_taken }

// Groups could take one identifier from each other for ever, so one may only do that until this
// many of its unknowns have been solved again.
const max_redone = 1_000

pub data Searched { progress: Progress, is_finished: Bool }

// If the budget runs out, the groups that are left keep their original values.
pub fn solve_all(puzzle: Puzzle, take progress: Progress, budget: Size, edit rng: Rng) -> Searched {
  claim if succeeds { steps_taken() <= budget }
  claim terminates
  claim if result.is_finished { Budget.spend never failed }

  var sources = Sources(), redone = Map<Size, Int>()
  var session = Session { puzzle, rng: random.new(rng.next()), budget: Budget(budget), progress }

  spec start = session.budget
  while session.progress.next_group() is some(group) {
    invariant is_paid(start, session.budget)
    decreases session.budget.left

    may_displace = redone.get_or_insert(group, 0) < max_redone
    redone[group] += puzzle.groups[group].unknowns.size
    draft = solve(edit session, edit sources, puzzle.groups[group], may_displace) catch Spent(_) {
      for index in puzzle.groups[group].unknowns { session.progress.keep(puzzle, index) }
      session.progress.keep_unsolved(puzzle)
      break
    }

    session.progress.solve(puzzle, group, draft.values)
  }

  Searched { is_finished: not session.budget.has_run_out, progress: session.progress }
}

// Whatever gets stuck is pinned to its original value, and the rest is solved around it. The
// original record is a solution, so this ends, at worst with everything pinned.
fn solve(edit session: Session, edit sources: Sources, group: Group, may_displace: Bool) -> Draft {
  claim is_paid(old session.budget, session.budget)
  claim if succeeds { session.budget.left < old session.budget.left }

  var extra_pins = 0
  loop {
    invariant is_paid(old session.budget, session.budget)
    decreases session.budget.left

    session.budget.spend(1)
    var draft = best_draft(edit session, edit sources, group)

    // Other groups may have taken all the values that an identifier could have. They can move.
    if may_displace
        and missing_from(draft, group).any(index => session.puzzle.unknowns[index].is_identifier) {
      session.is_displacing = true
      draft = best_draft(edit session, edit sources, group)
      session.is_displacing = false
    }

    stuck = missing_from(draft, group)
    if stuck.is_empty() { return draft }

    // Pinning just these may only move the trouble along, so each round pins more at random.
    for index in stuck { session.progress.keep(session.puzzle, index) }
    loose = group.unknowns.filter(index => not session.progress.kept.has(index))
    for index in session.rng.sample(loose, extra_pins) {
      session.progress.keep(session.puzzle, index)
    }

    extra_pins = 2 * extra_pins + 1
  }
}

fn best_draft(edit session: Session, edit sources: Sources, group: Group) -> Draft {
  claim is_paid(old session.budget, session.budget)
  claim session.budget.left <= old session.budget.left

  puzzle = session.puzzle
  var start = Draft {}
  for index in group.unknowns {
    if session.progress.kept.get(index) is some(value) { start.set(puzzle, index, value) }
  }

  if start.values.size == group.unknowns.size { return start }

  room = ordered_texts.room_among_dates(edit session, edit sources, start, group)
  var solver = Numbers.prepare(edit session, group, start, room) else return start
  var best = copy start, stuck = Set<Size>()
  for attempt in attempts {
    draft = attempt_group(
      edit session,
      edit sources,
      edit solver,
      group,
      start,
      attempt,
      stuck,
    ) catch spent {
      // An earlier attempt that solved the group is far better than none.
      if missing_from(best, group).is_empty() { return best }
      fail spent
    }

    stuck = Set.of(missing_from(draft, group))

    // In a large group, a few values are near their limits by chance.
    if stuck.is_empty() and draft.predictability <= group.unknowns.size / 20 { return draft }
    if (draft.values.size, -draft.predictability) > (best.values.size, -best.predictability) {
      best = draft
    }
  }

  best
}

fn attempt_group(
  edit session: Session,
  edit sources: Sources,
  edit solver: Numbers,
  group: Group,
  start: Draft,
  attempt: Attempt,
  urgent: Set<Size>,
) -> Draft {
  claim is_paid(old session.budget, session.budget)
  claim session.budget.left <= old session.budget.left

  session.budget.spend(group.unknowns.size)
  var draft = copy start
  if attempt.puts_texts_first and session.puzzle.has_texts_among_dates(group) {
    ordered_texts.fill(edit session, edit sources, edit draft, group)
    var around_texts = Numbers.prepare(edit session, group, draft, TextRoom {}) else return draft
    around_texts.fill(edit session, edit draft, attempt, urgent)
    return draft
  }

  solver.fill(edit session, edit draft, attempt, urgent)
  if group.has_ordered_texts() {
    ordered_texts.fill(edit session, edit sources, edit draft, group)
  } else {
    texts.fill(edit session, edit sources, edit draft, group)
  }

  draft
}

fn missing_from(draft: Draft, group: Group) -> List<Size> {
  group.unknowns.filter(index => not draft.values.has(index))
}
