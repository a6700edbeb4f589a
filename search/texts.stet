// Invents texts and flags.

import random { Rng }
import ../model/record { Value }
import ./edge { Edge }
import ./puzzle { Group }
import ./session { Draft, Session }
import ./sources { Candidate, Sources, max_draws }
import ./span { End, Span }
import ./work { is_paid }

// A text that isn't favored is taken at once. Otherwise one is picked evenly from up to this many.
const max_favored = 40

// Between two close neighbors every text is likely, and there may be thousands of such places. So
// there, one is picked after this many favored draws, whether or not they differ.
const max_favored_between = 6

// The draws for one unknown so far. The values are those that are free and meet its needs.
type Draws {
  count: Size = 0,
  unfavored: Value? = none,
  favored: List<Value> = [],
  favored_count: Size = 0,  // With repeats.
}

fn Draws.are_enough(self) -> Bool { @unfavored is not none or @favored.size == max_favored }

fn Draws.add(edit self, session: Session, draft: Draft, index: Size, take candidate: Candidate) {
  @count += 1
  if not session.allows(draft, index, candidate.value) { return }
  if candidate.is_favored {
    _ = @favored.push_unique(candidate.value)
    @favored_count += 1
  } else {
    @unfavored = candidate.value
  }
}

fn Draws.pick(take self, edit rng: Rng) -> Value? { @unfavored else rng.choice(@favored) }

// Adds as many of the group's texts and flags to the draft as it can. None of them is in order.
pub fn fill(edit session: Session, edit sources: Sources, edit draft: Draft, group: Group) {
  claim is_paid(old session.budget, session.budget)
  claim session.budget.left <= old session.budget.left

  puzzle = session.puzzle
  for index in group.unknowns {
    invariant is_paid(old session.budget, session.budget)

    unknown = puzzle.unknowns[index]
    if unknown.is_numeric() or draft.values.has(index) { continue }
    draws = draw_unordered(edit session, edit sources, draft, index)
    if draws.unfavored is none { sources.reuse(unknown, draws.favored) }
    value = draws.pick(edit session.rng) else continue
    draft.set(puzzle, index, value)
  }
}

fn draw_unordered(
  edit session: Session,
  edit sources: Sources,
  draft: Draft,
  index: Size,
) -> Draws {
  claim is_paid(old session.budget, session.budget)
  claim session.budget.left <= old session.budget.left

  puzzle = session.puzzle
  edit source = sources.unordered_for(puzzle, puzzle.unknowns[index], edit session.budget)
  var draws = Draws {}
  while not draws.are_enough() {
    decreases session.budget.left

    session.budget.spend(1)
    candidate = source.draw(draws.count, edit session) else break
    draws.add(session, draft, index, candidate)
  }

  draws
}

// Returns a text in the span that's free and meets an ordered unknown's needs, or none.
pub fn invent(
  edit session: Session,
  edit sources: Sources,
  draft: Draft,
  index: Size,
  span: Span,
) -> Value? {
  claim is_paid(old session.budget, session.budget)
  claim session.budget.left <= old session.budget.left

  puzzle = session.puzzle
  edit source = sources.ordered_for(puzzle, puzzle.unknowns[index], edit session.budget)
  is_between = span.floor is not none and span.ceiling is not none
  var draws = Draws {}
  while not draws.are_enough() and not (is_between and draws.favored_count == max_favored_between) {
    decreases session.budget.left

    session.budget.spend(1)
    candidate = source.draw(span, draws.count, edit session) else break
    draws.add(session, draft, index, candidate)
  }

  draws.pick(edit session.rng)
}

// Returns the first text above `limit`, or the last below it, that an ordered unknown could have.
// If very many in a row are refused, it returns the last of those, which is still a true limit.
pub fn outermost(
  edit session: Session,
  edit sources: Sources,
  draft: Draft,
  index: Size,
  end: End,
  limit: read Edge?,
) -> Text? {
  claim is_paid(old session.budget, session.budget)
  claim session.budget.left <= old session.budget.left

  puzzle = session.puzzle
  edit source = sources.ordered_for(puzzle, puzzle.unknowns[index], edit session.budget)

  // A source's texts suit its patterns already, and matching a long one again would be slow.
  untested = puzzle.unknowns[index].needs.filter(need => need.quality is not :matches(_))
  var reached: Text? = limit?.text
  for _ in 0..max_draws {
    session.budget.spend(1)
    span = if end is :first { Span { floor: reached } } else { Span { ceiling: reached } }
    text = try source.outermost(end, span, limit, edit session.budget)
    value = Value.text(text)
    if session.is_free(draft, index, value) and puzzle.meets(value, untested) { return text }
    reached = text
  }

  reached
}

pub fn text_of(value: Value) -> Text {
  :text(text) = value else panic("only texts precede each other")
  text
}
