// Invents texts that have to sort in a given order.
//
// Drawing each one above the last would soon run out of room. So they're drawn freely, sorted, and
// dealt out in order. If their needs differ, a text is only dealt where it leaves a value for every
// other. The places that are passed over are dealt again, between those that were filled.

import ../model/record { Value }
import ./edge { Edges }
import ./ordering { Ordering, Room, next_edge }
import ./puzzle { Group, Puzzle, Unknown }
import ./session { Draft, Session }
import ./sources { Sources }
import ./span { Span }
import ./texts { invent, text_of }
import ./work { is_paid }

// A text to deal, and the unknown whose needs it's known to meet.
data Card { text: Text, drawn_for: Size? }

// Returns the room that a group's texts have, for its dates to keep to if they're chosen first.
pub fn room_among_dates(
  edit session: Session,
  edit sources: Sources,
  draft: Draft,
  group: Group,
) -> Room {
  claim is_paid(old session.budget, session.budget)
  claim session.budget.left <= old session.budget.left

  puzzle = session.puzzle
  if not puzzle.has_texts_among_dates(group) { return Room {} }
  ordering = Ordering(puzzle, group)
  pending = ordering.sorted.filter(
    index => not puzzle.unknowns[index].is_numeric() and not draft.values.has(index)
  )

  ordering.room(edit session, edit sources, draft, pending)
}

// Adds as many of the group's texts to the draft as it can. A date that has no value yet isn't
// given one, but is left room.
pub fn fill(edit session: Session, edit sources: Sources, edit draft: Draft, group: Group) {
  claim is_paid(old session.budget, session.budget)
  claim session.budget.left <= old session.budget.left

  puzzle = session.puzzle
  ordering = Ordering(puzzle, group)
  var stretches = ordering.stretches(ordering.sorted, draft), crowded = Set<Size>()
  while stretches.pop() is some(stretch) {
    invariant is_paid(old session.budget, session.budget)
    decreases session.budget.left

    session.budget.spend(1 + stretch.size)
    players = narrowest(puzzle, stretch)
    if players.is_empty() { continue }
    if deal_alike(edit session, edit sources, edit draft, ordering, stretch) { continue }
    stuck = deal_mixed(edit session, edit sources, edit draft, ordering, stretch, players)
    if players.any(index => not draft.values.has(index)) { crowded.extend(stretch) }
    stretches += ordering.stretches(stretch.filter(index => index != stuck), draft)
  }

  // Texts that were passed over may have been left only just enough room, where they're easy to
  // guess. So once all have values, each run with the same needs is dealt again, over all its room.
  if crowded.any(index => not draft.values.has(index)) { return }
  for run in ordering.runs(puzzle, ordering.sorted.filter(index => crowded.has(index))) {
    invariant is_paid(old session.budget, session.budget)

    if run.size == 1 { continue }
    earlier = run.map(index => draft.unset(index))
    if not deal_alike(edit session, edit sources, edit draft, ordering, run) {
      for i, value in earlier { draft.set(puzzle, run[i], value) }
    }
  }
}

// Texts with the same needs can take each other's places, so any that are drawn will do. Returns
// false, and deals none, if their needs differ or too few are drawn.
fn deal_alike(
  edit session: Session,
  edit sources: Sources,
  edit draft: Draft,
  ordering: Ordering,
  stretch: [Size],
) -> Bool {
  claim is_paid(old session.budget, session.budget)
  claim session.budget.left <= old session.budget.left

  puzzle = session.puzzle
  needs = puzzle.unknowns[stretch[0]].needs
  if not stretch.all(index => puzzle.unknowns[index].needs == needs) { return false }

  spans = stretch.map(index => ordering.span(index, draft, Edges(), Edges()))
  span = Span {
    floor: spans.filter_map(each => each.floor).max(),
    ceiling: spans.filter_map(each => each.ceiling).min(),
  }

  var pool = List<Card>()
  for index in stretch {
    invariant is_paid(old session.budget, session.budget)

    pool.push(draw_card(edit session, edit sources, edit draft, index, span) else break)
  }

  gather(edit pool, edit draft)
  if pool.size < stretch.size { return false }
  for turn, card in pool { draft.set(puzzle, stretch[turn], :text(card.text)) }
  true
}

// Gives a value to at least one of the `players`, which are some of the stretch's texts, or else
// returns one that can't have any.
fn deal_mixed(
  edit session: Session,
  edit sources: Sources,
  edit draft: Draft,
  ordering: Ordering,
  stretch: [Size],
  players: [Size],
) -> Size? {
  claim is_paid(old session.budget, session.budget)
  claim session.budget.left <= old session.budget.left

  puzzle = session.puzzle
  Room { firsts, lasts } = ordering.room(edit session, edit sources, draft, stretch)

  var pool = List<Card>()
  for index in players {
    invariant is_paid(old session.budget, session.budget)

    span = ordering.span(index, draft, firsts, lasts)
    card = draw_card(edit session, edit sources, edit draft, index, span)
    pool.push(card else Card { text: firsts.get(index)?.text else "", drawn_for: none })
  }

  gather(edit pool, edit draft)
  turns = dealing_order(players, pool, firsts, lasts)

  // A place that's passed over holds on to the first text that it could have.
  var held = Edges()
  for index in stretch {
    invariant is_paid(old session.budget, session.budget)

    if turns.get(index) is some(turn) {
      span = ordering.span(index, draft, held, lasts)
      if deal(edit session, edit sources, draft, index, span, pool, turn) is some(value) {
        draft.set(puzzle, index, value)
        continue
      }
    }

    floor = ordering.limit(index, :first, draft, held)
    held[index] = next_edge(edit session, edit sources, draft, index, :first, floor) else continue
  }

  if players.any(index => draft.values.has(index)) { return none }

  // The pool suited none of them, so they're cut in two for the next deal.
  middle = players[players.size / 2]
  span = ordering.span(middle, draft, firsts, lasts)
  value = invent(edit session, edit sources, draft, middle, span) else return middle
  draft.set(puzzle, middle, value)
  none
}

// Returns the texts to deal first. There's usually room for a text with broad needs between two
// with narrow ones, and seldom the other way around.
fn narrowest(puzzle: Puzzle, stretch: [Size]) -> List<Size> {
  texts = stretch.filter(index => not puzzle.unknowns[index].is_numeric())
  least = texts.map(index => breadth(puzzle.unknowns[index])).min()
  texts.filter(index => breadth(puzzle.unknowns[index]) == least)
}

fn breadth(unknown: Unknown) -> Int {
  breadths = unknown.needs.filter(need => need.holds).map(need => match need.quality {
    :listed(_) => 0
    :timestamp => 1
    :form(_) => 2
    :matches(_) | :luhn => 3
    else => 4
  })

  breadths.min() else 4
}

// The card's text is claimed until the pool is gathered, so that no other card has it.
fn draw_card(
  edit session: Session,
  edit sources: Sources,
  edit draft: Draft,
  index: Size,
  span: Span,
) -> Card? {
  claim is_paid(old session.budget, session.budget)
  claim session.budget.left <= old session.budget.left

  value = try invent(edit session, edit sources, draft, index, span)
  draft.claimed.add(value)
  Card { text: text_of(value), drawn_for: index }
}

// Sorts the pool, and frees its texts to be dealt.
fn gather(edit pool: [Card], edit draft: Draft) {
  pool.sort_by(card => card.text[..])
  for card in pool {
    if card.drawn_for is not none { _ = draft.claimed.swap_remove(:text(card.text)) }
  }
}

// Returns the text whose turn it is, if it suits the unknown. Otherwise it draws one between the
// cards on either side, which keeps the rest usable.
fn deal(
  edit session: Session,
  edit sources: Sources,
  draft: Draft,
  index: Size,
  span: Span,
  pool: [Card],
  turn: Size,
) -> Value? {
  claim is_paid(old session.budget, session.budget)
  claim session.budget.left <= old session.budget.left

  puzzle = session.puzzle
  (card, needs) = (pool[turn], puzzle.unknowns[index].needs)
  value = Value.text(card.text)
  if span.has(card.text) and session.is_free(draft, index, value) {
    is_alike = card.drawn_for is some(other) and puzzle.unknowns[other].needs == needs
    if is_alike or puzzle.meets(value, needs) { return value }
  }

  nearby = Span { floor: pool.get(turn - 1)?.text, ceiling: pool.get(turn + 1)?.text }
  invent(edit session, edit sources, draft, index, span.overlap(nearby))
}

// Returns each unknown's position in the pool. Where a list goes down, its runs can be dealt in
// many orders. So each text goes to the unknown whose last text is lowest, of those whose first it
// has reached. That still suits every pair, since edges never fall along one, and ties keep their
// order.
fn dealing_order(players: [Size], pool: [Card], firsts: Edges, lasts: Edges) -> Map<Size, Size> {
  by_last = players.sorted_by(index => (not lasts.has(index), lasts.get(index)?.text else ""))
  first_at = by_last.map(index => firsts.get(index)?.text else "")
  by_first = List.filled_by(players.size, rank => rank).sorted_by(rank => first_at[rank][..])
  var order = List<Int>(), open = Heap<Int>()
  for rank in by_first {
    while pool.get(order.size) is some(card) and card.text < first_at[rank] {
      decreases open.size

      order.push(open.pop((a, b) => a < b) else break)
    }

    open.push(rank, (a, b) => a < b)
  }

  order += open.into_list().sorted()
  Map.of_pairs(List.filled_by(order.size, turn => (by_last[order[turn]], Size(turn))))
}
