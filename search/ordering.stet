// Which of a group's texts have to sort before which, and how much room that leaves each one.

import graph { Graph }
import ./edge { Edge, Edges }
import ./puzzle { Group, Puzzle }
import ./session { Draft, Session }
import ./sources { Sources }
import ./span { End, Span }
import ./texts { outermost, text_of }
import ./work { is_paid }

// The group's unknowns in an order that suits every pair, and those just below and above each.
pub data Ordering { sorted: List<Size>, below: Map<Size, List<Size>>, above: Map<Size, List<Size>> }

// The room that some texts have, as both edges of each.
pub data TextRoom { firsts: Edges = Map(), lasts: Edges = Map() }

// Dates that are equal may each be at most the other, and then no pair of dates is counted.
pub fn Ordering.new(puzzle: Puzzle, group: Group) -> Ordering {
  var text_pairs = List<(Size, Size)>(), date_pairs = List<(Size, Size)>()
  for link in group.links {
    match link {
      :precedes(a, b) => text_pairs.push((puzzle.unknown_at[a], puzzle.unknown_at[b]))
      :compare(:day(a), :less_than | :at_most, :day(b))
          | :compare(:day(b), :greater_than | :at_least, :day(a)) => {
        pair = (puzzle.unknown_at[a], puzzle.unknown_at[b])
        if pair.0 != pair.1 { date_pairs.push(pair) }
      }
      else => {}
    }
  }

  ordering_of(group, text_pairs + date_pairs)
    else ordering_of(group, text_pairs)
    else panic("the originals are in order")
}

// Returns none if the pairs go around in a circle.
fn ordering_of(group: Group, pairs: [(Size, Size)]) -> Ordering? {
  var below = Map.of(group.unknowns, index => (index, List<Size>())), above = copy below
  for (first, second) in pairs {
    below[second].push(first)
    above[first].push(second)
  }

  edges = pairs.map(((first, second)) => (second, first))
  :sorted(sorted) = graph.dependency_order(group.unknowns, edges) else return none
  Ordering { sorted, below, above }
}

// Returns those of `texts` that have no value yet, in stretches that no pair joins. Each keeps the
// order of `texts`.
pub fn Ordering.stretches(self, texts: [Size], draft: Draft) -> List<List<Size>> {
  @split(texts.filter(index => not draft.values.has(index)), (_, _) => true)
}

// The same for all of `texts`, where only a pair with the same needs counts as joined.
pub fn Ordering.runs(self, puzzle: Puzzle, texts: [Size]) -> List<List<Size>> {
  @split(texts, (a, b) => puzzle.unknowns[a].needs == puzzle.unknowns[b].needs)
}

fn Ordering.split(self, texts: [Size], are_joined: fn(Size, Size) -> Bool) -> List<List<Size>> {
  var position_of = Map<Size, Int>(), pairs = List<(Int, Int)>()
  for position, index in texts {
    position_of[index] = position
    for other in @below[index] {
      if position_of.get(other) is some(earlier) and are_joined(other, index) {
        pairs.push((earlier, position))
      }
    }
  }

  network = Graph.from_edges(texts.size, pairs) else panic("over 2^30 values")
  components = network.connected_components()
  var parts = List.filled(components.count, List<Size>())
  for position, index in texts { parts[components.labels[position]].push(index) }
  parts
}

// Returns the tightest of the values and the edges that an unknown's neighbors have, toward one
// end.
pub fn Ordering.limit(self, index: Size, end: End, draft: Draft, edges: Edges) -> Edge? {
  neighbors = if end is :first { @below[index] } else { @above[index] }
  limits = neighbors.filter_map(other => match draft.values.get(other) {
    some(value) => Edge.at(text_of(value))
    none => edges.get(other)
  })

  if end is :first {
    limits.max_by(edge => edge.text[..])
  } else {
    limits.min_by(edge => edge.text[..])
  }
}

// Returns the span that those limits leave it.
pub fn Ordering.span(self, index: Size, draft: Draft, firsts: Edges, lasts: Edges) -> Span {
  Span {
    floor: @limit(index, :first, draft, firsts)?.text,
    ceiling: @limit(index, :last, draft, lasts)?.text,
  }
}

// Returns the edges of the `texts`, which have no values yet.
pub fn Ordering.room(
  self,
  edit session: Session,
  edit sources: Sources,
  draft: Draft,
  texts: [Size],
) -> TextRoom {
  claim is_paid(old session.budget, session.budget)
  claim session.budget.left <= old session.budget.left

  firsts = @edges(edit session, edit sources, draft, texts, :first)
  TextRoom { firsts, lasts: @edges(edit session, edit sources, draft, texts.reversed(), :last) }
}

// The texts are in order from `end`.
fn Ordering.edges(
  self,
  edit session: Session,
  edit sources: Sources,
  draft: Draft,
  texts: [Size],
  end: End,
) -> Edges {
  claim is_paid(old session.budget, session.budget)
  claim session.budget.left <= old session.budget.left

  var edges = Edges()
  for index in texts {
    invariant is_paid(old session.budget, session.budget)

    limit = @limit(index, end, draft, edges)
    edges[index] = next_edge(edit session, edit sources, draft, index, end, limit) else continue
  }

  edges
}

// Returns an unknown's edge, just inside `limit`. If it finds no text there, the limit is passed
// on.
pub fn next_edge(
  edit session: Session,
  edit sources: Sources,
  draft: Draft,
  index: Size,
  end: End,
  limit: Edge?,
) -> Edge? {
  claim is_paid(old session.budget, session.budget)
  claim session.budget.left <= old session.budget.left

  // A date that isn't an identifier can be the same as its neighbor.
  if not session.puzzle.unknowns[index].is_identifier
      and limit is some(edge)
      and session.allows(draft, index, :text(edge.text)) {
    return limit
  }

  text = outermost(edit session, edit sources, draft, index, end, limit) else return limit
  Edge.inside(limit, text)
}
