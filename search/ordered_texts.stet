// Invents texts that have to sort in a given order.
//
// Drawing each one above the last would soon run out of room. So they're drawn freely, sorted, and
// dealt out in order. If their needs differ, a text is only dealt where it leaves a value for every
// other. The places that are passed over are dealt again, between those that were filled.

import ../model/record { Value }
import ../rules/quality { Quality }
import ./edge { Edges }
import ./ordering { Ordering, TextRoom, next_edge }
import ./puzzle { Group, Puzzle, Unknown }
import ./session { Draft, Session }
import ./sources { Sources }
import ./span { Span }
import ./texts { invent, text_of }
import ./work { is_paid }

// A text to deal. There's one for each player, which is an unknown that's being dealt to.
data Card { text: Text, origin: Origin }

// A card meets the needs of the unknown that it was drawn for. Where none could be drawn, a
// placeholder at the player's first edge keeps the others' turns. It has claimed no text, and is
// only dealt if it happens to suit.
type Origin = drawn_for(Size) | placeholder

// The cards in order, and each player's position among them.
data Pool { cards: List<Card>, turns: Map<Size, Size> }

// About how many values a text's needs leave it, from the fewest to the most.
type Breadth = listed | timestamp | form | pattern | free

// Returns the room that a group's texts have, for its dates to keep to if they're chosen first.
pub fn room_among_dates(
  edit session: Session,
  edit sources: Sources,
  draft: Draft,
  group: Group,
) -> TextRoom {
  claim is_paid(old session.budget, session.budget)
  claim session.budget.left <= old session.budget.left

  puzzle = session.puzzle
  if not puzzle.has_texts_among_dates(group) { return TextRoom {} }
  ordering = Ordering(puzzle, group)
  pending = ordering.sorted.filter(
    index => not puzzle.unknowns[index].is_numeric() and not draft.values.has(index)
  )

  ordering.room(edit session, edit sources, draft, pending)
}

// Adds as many of the group's texts to the draft as it can. A date that has no value yet isn't
// given one, but is left room.
pub fn fill(edit session: Session, edit sources: Sources, edit draft: Draft, group: Group) {
  claim is_paid(old session.budget, session.budget)
  claim session.budget.left <= old session.budget.left

  puzzle = session.puzzle
  ordering = Ordering(puzzle, group)
  var stretches = ordering.stretches(ordering.sorted, draft), crowded = Set<Size>()
  while stretches.pop() is some(stretch) {
    invariant is_paid(old session.budget, session.budget)
    decreases session.budget.left

    session.budget.spend(1 + stretch.size)
    players = narrowest(puzzle, stretch)
    if players.is_empty() { continue }
    if deal_alike(edit session, edit sources, edit draft, ordering, stretch) { continue }

    room = ordering.room(edit session, edit sources, draft, stretch)
    pool = draw_pool(edit session, edit sources, edit draft, ordering, players, room)
    deal_mixed(edit session, edit sources, edit draft, ordering, stretch, pool, room)

    // If the pool suited none of them, the stretch is cut in two at the middle one. That one leaves
    // it even if it can't have a value, so that what's left always shrinks.
    var rest = copy stretch
    if not players.any(index => draft.values.has(index)) {
      middle = players[players.size / 2]
      invent_alone(edit session, edit sources, edit draft, ordering, middle, room)
      rest.retain(index => index != middle)
    }

    if players.any(index => not draft.values.has(index)) { crowded.extend(stretch) }
    stretches += ordering.stretches(rest, draft)
  }

  if crowded.all(index => draft.values.has(index)) {
    spread_out(edit session, edit sources, edit draft, ordering, crowded)
  }
}

// Texts that were passed over may have been left only just enough room, where they're easy to
// guess. So once all have values, each run with the same needs is dealt again, over all its room.
fn spread_out(
  edit session: Session,
  edit sources: Sources,
  edit draft: Draft,
  ordering: Ordering,
  crowded: Set<Size>,
) {
  claim is_paid(old session.budget, session.budget)
  claim session.budget.left <= old session.budget.left

  puzzle = session.puzzle
  for run in ordering.runs(puzzle, ordering.sorted.filter(index => crowded.has(index))) {
    if run.size == 1 { continue }
    earlier = run.map(index => draft.unset(index))
    if not deal_alike(edit session, edit sources, edit draft, ordering, run) {
      for i, value in earlier { draft.set(puzzle, run[i], value) }
    }
  }
}

// Texts with the same needs can take each other's places, so any that are drawn will do. Returns
// false, and deals none, if their needs differ or too few are drawn.
fn deal_alike(
  edit session: Session,
  edit sources: Sources,
  edit draft: Draft,
  ordering: Ordering,
  stretch: [Size],
) -> Bool {
  claim is_paid(old session.budget, session.budget)
  claim session.budget.left <= old session.budget.left

  puzzle = session.puzzle
  needs = puzzle.unknowns[stretch[0]].needs
  if not stretch.all(index => puzzle.unknowns[index].needs == needs) { return false }

  spans = stretch.map(index => ordering.span(index, draft, Edges(), Edges()))
  span = Span {
    floor: spans.filter_map(each => each.floor).max(),
    ceiling: spans.filter_map(each => each.ceiling).min(),
  }

  var cards = List<Card>()
  for index in stretch {
    cards.push(draw_card(edit session, edit sources, edit draft, index, span) else break)
  }

  gather(edit cards, edit draft)
  if cards.size < stretch.size { return false }
  for turn, card in cards { draft.set(puzzle, stretch[turn], :text(card.text)) }
  true
}

// Draws a card for each player, within its own room.
fn draw_pool(
  edit session: Session,
  edit sources: Sources,
  edit draft: Draft,
  ordering: Ordering,
  players: [Size],
  room: TextRoom,
) -> Pool {
  claim is_paid(old session.budget, session.budget)
  claim session.budget.left <= old session.budget.left

  var cards = List<Card>()
  for index in players {
    invariant is_paid(old session.budget, session.budget)

    span = ordering.span(index, draft, room.firsts, room.lasts)
    card = draw_card(edit session, edit sources, edit draft, index, span)
    cards.push(card else Card { text: room.firsts.get(index)?.text else "", origin: :placeholder })
  }

  gather(edit cards, edit draft)
  turns = dealing_order(players, cards, room)
  Pool { cards, turns }
}

// Goes up the stretch, and deals to each player that can have a value where its turn falls. Any
// other place is passed over, and holds on to the first text that it could have.
fn deal_mixed(
  edit session: Session,
  edit sources: Sources,
  edit draft: Draft,
  ordering: Ordering,
  stretch: [Size],
  pool: Pool,
  room: TextRoom,
) {
  claim is_paid(old session.budget, session.budget)
  claim session.budget.left <= old session.budget.left

  puzzle = session.puzzle
  var held = Edges()
  for index in stretch {
    invariant is_paid(old session.budget, session.budget)

    if pool.turns.get(index) is some(turn) {
      span = ordering.span(index, draft, held, room.lasts)
      if deal(edit session, edit sources, draft, index, span, pool.cards, turn) is some(value) {
        draft.set(puzzle, index, value)
        continue
      }
    }

    floor = ordering.limit(index, :first, draft, held)
    held[index] = next_edge(edit session, edit sources, draft, index, :first, floor) else continue
  }
}

// Gives one text a value from anywhere in its room, if it can have one.
fn invent_alone(
  edit session: Session,
  edit sources: Sources,
  edit draft: Draft,
  ordering: Ordering,
  index: Size,
  room: TextRoom,
) {
  claim is_paid(old session.budget, session.budget)
  claim session.budget.left <= old session.budget.left

  puzzle = session.puzzle
  span = ordering.span(index, draft, room.firsts, room.lasts)
  value = invent(edit session, edit sources, draft, index, span) else return
  draft.set(puzzle, index, value)
}

// Returns the players, which are the texts to deal to first. There's usually room for a text with
// broad needs between two with narrow ones, and seldom the other way around.
fn narrowest(puzzle: Puzzle, stretch: [Size]) -> List<Size> {
  texts = stretch.filter(index => not puzzle.unknowns[index].is_numeric())
  least = texts.map(index => Int(breadth(puzzle.unknowns[index]))).min()
  texts.filter(index => Int(breadth(puzzle.unknowns[index])) == least)
}

fn breadth(unknown: Unknown) -> Breadth {
  breadths = unknown.needs.filter(need => need.holds).map(need => breadth_of(need.quality))
  breadths.min_by(each => Int(each)) else :free
}

table breadth_of(quality: Quality) -> Breadth {
  :listed(_)           => :listed
  :timestamp           => :timestamp
  :form(_)             => :form
  :matches(_) or :luhn => :pattern
  else                 => :free
}

// The card's text is claimed until the cards are gathered, so that no other card has it.
fn draw_card(
  edit session: Session,
  edit sources: Sources,
  edit draft: Draft,
  index: Size,
  span: Span,
) -> Card? {
  claim is_paid(old session.budget, session.budget)
  claim session.budget.left <= old session.budget.left

  value = try invent(edit session, edit sources, draft, index, span)
  draft.claimed.add(value)
  Card { text: text_of(value), origin: :drawn_for(index) }
}

// Sorts the cards, and frees their texts to be dealt.
fn gather(edit cards: [Card], edit draft: Draft) {
  cards.sort_by(card => card.text[..])
  for card in cards {
    if card.origin is :drawn_for(_) { _ = draft.claimed.swap_remove(:text(card.text)) }
  }
}

// Returns the text whose turn it is, if it suits the unknown. Otherwise it draws one between the
// cards on either side, which keeps the rest usable.
fn deal(
  edit session: Session,
  edit sources: Sources,
  draft: Draft,
  index: Size,
  span: Span,
  cards: [Card],
  turn: Size,
) -> Value? {
  claim is_paid(old session.budget, session.budget)
  claim session.budget.left <= old session.budget.left

  puzzle = session.puzzle
  (card, needs) = (cards[turn], puzzle.unknowns[index].needs)
  value = Value.text(card.text)
  if span.has(card.text) and session.is_free(draft, index, value) {
    is_alike = card.origin is :drawn_for(other) and puzzle.unknowns[other].needs == needs
    if is_alike or puzzle.meets(value, needs) { return value }
  }

  nearby = Span { floor: cards.get(turn - 1)?.text, ceiling: cards.get(turn + 1)?.text }
  invent(edit session, edit sources, draft, index, span.overlap(nearby))
}

// Returns each player's position among the cards. Where a list goes down, its runs can be dealt in
// many orders. So each text goes to the unknown whose last text is lowest, of those whose first it
// has reached. That still suits every pair, since edges never fall along one, and ties keep their
// order.
fn dealing_order(players: [Size], cards: [Card], room: TextRoom) -> Map<Size, Size> {
  TextRoom { firsts, lasts } = room
  by_last = players.sorted_by(index => (not lasts.has(index), lasts.get(index)?.text else ""))
  first_at = by_last.map(index => firsts.get(index)?.text else "")
  by_first = List.filled_by(players.size, rank => rank).sorted_by(rank => first_at[rank][..])
  var order = List<Int>(), open = Heap<Int>()
  for rank in by_first {
    while cards.get(order.size) is some(card) and card.text < first_at[rank] {
      decreases open.size

      order.push(open.pop((a, b) => a < b) else break)
    }

    open.push(rank, (a, b) => a < b)
  }

  order += open.into_list().sorted()
  Map.of_pairs(List.filled_by(order.size, turn => (by_last[order[turn]], Size(turn))))
}
