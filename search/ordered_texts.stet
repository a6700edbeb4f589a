// Invents texts that have to sort in a given order.
//
// Drawing each one above the last would soon run out of room. So they're drawn freely, sorted, and
// dealt out in order, and only one that doesn't suit its place is drawn again.

import graph
import ../model/form { first_of, last_of, started_like }
import ../model/record { Value }
import ./puzzle { Group, Need, Puzzle, be_timestamp, required_form }
import ./session { Draft, Session }
import ./speller { Span }
import ./texts { Sources, invent }
import ./work { is_paid }

// This much of a form is plenty to hold a place in the order.
const max_held_length = 20

// The group's unknowns in an order that suits every pair, and those just below and above each.
data Ordering { sorted: List<Size>, below: Map<Size, List<Size>>, above: Map<Size, List<Size>> }

// The texts that have no value yet, in that order, and the limits that the others set for them.
data Remaining { pending: List<Size>, floors: Map<Size, Text>, ceilings: Map<Size, Text> }

// Adds as many of the group's texts to the draft as it can. Its dates have already been chosen.
pub fn fill(edit session: Session, edit sources: Sources, edit draft: Draft, group: Group) {
  claim is_paid(old session.budget, session.budget)
  claim session.budget.left <= old session.budget.left

  puzzle = session.puzzle
  pairs = group.links.filter_map(link => {
    :precedes(first, second) = link else return none
    (puzzle.unknown_at[first], puzzle.unknown_at[second])
  })

  ordering = ordering_of(group, pairs)
  fill_timestamps(edit session, edit sources, edit draft, ordering)
  fill_forms(edit session, edit sources, edit draft, ordering)
  Remaining { pending, floors, ceilings } = remaining(puzzle, draft, ordering)
  var scratch = Draft { claimed: draft.claimed }, pool = List<Text>()
  for index in pending {
    invariant is_paid(old session.budget, session.budget)

    span = Span { floor: floors.get(index), ceiling: ceilings.get(index) }
    value = invent(edit session, edit sources, scratch, index, puzzle.unknowns[index].needs, span)
      else continue
    scratch.set(puzzle, index, value)
    pool.push(text_of(value))
  }

  pool.sort()
  for position, index in dealing_order(puzzle, pending, pool, floors, ceilings) {
    invariant is_paid(old session.budget, session.budget)

    needs = puzzle.unknowns[index].needs
    var lower = ordering.below[index].filter_map(other => text_of(try draft.values.get(other)))
    if floors.get(index) is some(text) { lower.push(text) }
    floor = lower.max()
    span = Span { floor, ceiling: ceilings.get(index) }

    var value = pool.get(position).map(text => Value.text(text))
    if not (value is some(dealt)
        and span.has(text_of(dealt))
        and puzzle.meets(dealt, needs)
        and session.is_free(draft, index, dealt)) {
      // Staying below the next in the pool keeps the rest of the pool usable.
      value =
        invent(edit session, edit sources, draft, index, needs, span.below(pool.get(position + 1)))
      if value is none {
        value = invent(edit session, edit sources, draft, index, needs, span)
      }
    }

    draft.set(puzzle, index, value else continue)
  }
}

// There's seldom a timestamp between two other texts, so timestamps are dealt first of all. Each of
// the other texts holds its place with a timestamp too, so that it's left room.
fn fill_timestamps(
  edit session: Session,
  edit sources: Sources,
  edit draft: Draft,
  ordering: Ordering,
) {
  claim is_paid(old session.budget, session.budget)
  claim session.budget.left <= old session.budget.left

  puzzle = session.puzzle
  if not ordering.sorted.any(index => puzzle.unknowns[index].is_timestamp()) { return }
  left = remaining(puzzle, draft, ordering)

  var scratch = Draft { claimed: draft.claimed }, pool = List<Text>(), drawn = Map<Size, Text>()
  for index in left.pending {
    unknown = puzzle.unknowns[index]
    span = Span { floor: left.floors.get(index), ceiling: left.ceilings.get(index) }
    var needs = List<Need>()
    if unknown.is_timestamp() {
      needs += unknown.needs
    } else {
      needs += unknown.needs.filter(need => need.quality is :before(_) | :after(_)) + [be_timestamp]
    }

    value = invent(edit session, edit sources, scratch, index, needs, span) else {
      // No timestamp is within its limits, but the pool still needs a text for its place.
      pool.push(all_limits(puzzle, left.floors, index, :floor).max() else "")
      continue
    }

    scratch.set(puzzle, index, value)
    if unknown.is_timestamp() { drawn[index] = text_of(value) }
    pool.push(text_of(value))
  }

  pool.sort()
  deal_drawn(edit session, edit sources, edit draft, ordering, left, pool, drawn)
}

// There's often no text of a given form between two others, so the texts with forms are dealt
// next. Each of the others only holds its place, with a draw of a neighbor's form, so that it's
// left room.
fn fill_forms(edit session: Session, edit sources: Sources, edit draft: Draft, ordering: Ordering) {
  claim is_paid(old session.budget, session.budget)
  claim session.budget.left <= old session.budget.left

  puzzle = session.puzzle
  forms = ordering.sorted.filter_map(index => required_form(puzzle.unknowns[index].needs))
  var form = forms.first() else return
  left = remaining(puzzle, draft, ordering)

  var pool = List<Text>(), drawn = Map<Size, Text>()
  for index in left.pending {
    invariant is_paid(old session.budget, session.budget)

    own = required_form(puzzle.unknowns[index].needs)
    form = own else form
    span = Span { floor: left.floors.get(index), ceiling: left.ceilings.get(index) }
    var needs = List<Need>()
    if own is none {
      needs.push(Need { quality: :form(form.first_bytes(max_held_length)), holds: true })
    } else {
      needs += puzzle.unknowns[index].needs
    }

    text = text_of(invent(edit session, edit sources, draft, index, needs, span) else continue)
    if own is not none { drawn[index] = text }
    pool.push(text)
  }

  pool.sort()
  deal_drawn(edit session, edit sources, edit draft, ordering, left, pool, drawn)
}

// Deals a sorted pool to the unknowns in `drawn`, which has a text of each one's form. The others
// pass over their places in the pool.
fn deal_drawn(
  edit session: Session,
  edit sources: Sources,
  edit draft: Draft,
  ordering: Ordering,
  left: Remaining,
  pool: [Text],
  drawn: Map<Size, Text>,
) {
  claim is_paid(old session.budget, session.budget)
  claim session.budget.left <= old session.budget.left

  puzzle = session.puzzle
  Remaining { pending, floors, ceilings } = left
  var highest = Map<Size, Text>()  // Of the texts that have been dealt at or below each unknown.
  for position, index in dealing_order(puzzle, pending, pool, floors, ceilings) {
    lower = ordering.below[index].filter_map(other => highest.get(other)).max()
    if lower is some(text) { highest[index] = text }
    own = drawn.get(index) else continue
    needs = puzzle.unknowns[index].needs
    span = Span { floor: floors.get(index), ceiling: ceilings.get(index) }.above(lower)

    // The text that it's dealt may have another form, and then only its start is used.
    upcoming = pool[min(position, pool.size)..]
    var value = Value.text(started_like(own, upcoming.first() else ""))
    if not (span.has(text_of(value))
        and puzzle.meets(value, needs)
        and session.is_free(draft, index, value)) {
      value = invent_low(edit session, edit sources, draft, index, span, upcoming) else continue
    }

    highest[index] = text_of(value)
    draft.set(puzzle, index, value)
  }
}

// Returns a value that passes few of the `upcoming` texts, since those that it passes can't be
// dealt.
fn invent_low(
  edit session: Session,
  edit sources: Sources,
  draft: Draft,
  index: Size,
  span: Span,
  upcoming: [Text],
) -> Value? {
  claim is_paid(old session.budget, session.budget)
  claim session.budget.left <= old session.budget.left

  needs = session.puzzle.unknowns[index].needs
  var reach = 1
  while upcoming.get(reach) is some(ceiling) {
    decreases upcoming.size - reach

    value = invent(edit session, edit sources, draft, index, needs, span.below(ceiling))
    if value is not none { return value }
    reach *= 4
  }

  invent(edit session, edit sources, draft, index, needs, span)
}

fn remaining(puzzle: Puzzle, draft: Draft, ordering: Ordering) -> Remaining {
  Remaining {
    pending: ordering.sorted.filter(
      index => not puzzle.unknowns[index].is_numeric() and not draft.values.has(index)
    ),
    floors: limits(puzzle, draft, ordering.sorted, ordering.below, :floor),
    ceilings: limits(puzzle, draft, ordering.sorted.reversed(), ordering.above, :ceiling),
  }
}

// Where a list goes down, its runs can be dealt in many orders. So each text in the pool goes to
// the unknown with the lowest ceiling, of those whose floor it's above. That still suits every
// pair, since limits never fall along one, and ties keep their order in `pending`.
fn dealing_order(
  puzzle: Puzzle,
  pending: [Size],
  pool: [Text],
  floors: Map<Size, Text>,
  ceilings: Map<Size, Text>,
) -> List<Size> {
  by_ceiling = pending.sorted_by(index => {
    ceiling = all_limits(puzzle, ceilings, index, :ceiling).min()
    (ceiling is none, ceiling else "")
  })

  floor_at = by_ceiling.map(index => all_limits(puzzle, floors, index, :floor).max() else "")
  by_floor = List.filled_by(pending.size, rank => rank).sorted_by(rank => floor_at[rank][..])
  var order = List<Size>(), open = Heap<Int>()
  for rank in by_floor {
    while pool.get(order.size) is some(text) and text <= floor_at[rank] {
      decreases open.size

      order.push(by_ceiling[open.pop((a, b) => a < b) else break])
    }

    open.push(rank, (a, b) => a < b)
  }

  order + open.into_list().sorted().map(rank => by_ceiling[rank])
}

fn ordering_of(group: Group, pairs: [(Size, Size)]) -> Ordering {
  var below = Map.of(group.unknowns, index => (index, List<Size>())), above = copy below
  for (first, second) in pairs {
    below[second].push(first)
    above[first].push(second)
  }

  edges = pairs.map(((first, second)) => (second, first))
  :sorted(sorted) =
    graph.dependency_order(group.unknowns, edges) else panic("the originals are in order")
  Ordering { sorted, below, above }
}

type Side = floor | ceiling

// Returns the text that each unknown has to stay beyond, because of a value or a limit that's
// somewhere on that side of it. Each unknown's neighbors come before it in `order`.
fn limits(
  puzzle: Puzzle,
  draft: Draft,
  order: [Size],
  neighbors: Map<Size, List<Size>>,
  side: Side,
) -> Map<Size, Text> {
  var found = Map<Size, Text>()
  for index in order {
    var texts = List<Text>()
    for neighbor in neighbors[index] {
      if draft.values.get(neighbor) is some(value) { texts.push(text_of(value)) }
      texts += all_limits(puzzle, found, neighbor, side)
    }

    found[index] = (if side is :floor { texts.max() } else { texts.min() }) else continue
  }

  found
}

// Returns an unknown's own limits on one side, and any that `found` has for it.
fn all_limits(puzzle: Puzzle, found: Map<Size, Text>, index: Size, side: Side) -> List<Text> {
  var texts = puzzle.unknowns[index].needs.filter_map(need => limit_of(need, side))
  if found.get(index) is some(text) { texts.push(text) }
  texts
}

fn limit_of(need: Need, side: Side) -> Text? {
  match need.quality {
    :after(limit) if need.holds == (side is :floor) => limit
    :before(limit) if need.holds == (side is :ceiling) => limit
    :form(form) => if side is :floor { first_of(form) } else { last_of(form) }
    else => none
  }
}

fn text_of(value: Value) -> Text {
  :text(text) = value else panic("only texts precede each other")
  text
}
