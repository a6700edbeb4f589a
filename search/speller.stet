// Draws texts that have a given length or form, match some patterns and don't match others. It
// takes a random walk through all the patterns at once, and backs out of dead ends.

import random { Rng }
import ../model/form { codes_of, usual_codes_of }
import ../model/pattern { Pattern, Position, advance_all, are_met }
import ../model/pattern_syntax { CodeRange, last_code }
import ./budget { Budget, Spent }
import ./span { End, Footing, Span, Trail, any_code }
import ./work { is_paid }

pub data Spelling {
  min_length: Size = 0,
  max_length: Int = Int.max_value(),
  patterns: List<(Pattern, Bool)> = [],  // Each with whether it has to match.
}

// From the most to the least pleasant to find in a record.
type Tier = alphanumeric | punctuation | non_ascii | invisible

// Where each tier's runs of code points start. The surrogates aren't characters, and have no tier.
const tier_starts: List<(Int, Tier?)> = [
  (0x00, :invisible),
  (0x21, :punctuation),
  (0x30, :alphanumeric),
  (0x3a, :punctuation),
  (0x41, :alphanumeric),
  (0x5b, :punctuation),
  (0x61, :alphanumeric),
  (0x7b, :punctuation),
  (0x7f, :invisible),
  (0xa1, :non_ascii),
  (0xd800, none),
  (0xe000, :invisible),
]

// The characters of one tier that all lead to the junction `target`.
data Move { ranges: List<CodeRange>, tier: Tier, target: Size, weight: Int = 0 }

// A position in every pattern, and the fewest characters that could lead from it to an end. Its
// moves are worked out when a walk first gets there.
data Junction {
  positions: List<Position>,
  may_end: Bool,
  distance: Size,
  moves: List<Move>? = none,
}

pub type Speller {
  spelling: Spelling,
  junctions: List<Junction> = [],
  junction_at: Map<List<Position>, Size> = Map(),
  // A junction, the length that it was reached at, and the longest that the text could be.
  dead_ends: Set<(Size, Size, Int)> = Set(),
  form: Text? = none,
  // The chance of each text of that form, if all were as likely.
  pub readonly even_chance: F64 = 0.0,
}

// `chance` is about how likely a draw is to give this text.
pub data Spelled { text: Text, chance: F64 }

data Stride { char: Char, target: Size }

// What a walk does next, and the chance that it would. With no stride, it ends the text.
data Turn { stride: Stride?, chance: F64 }

// A walk ends before this length only if it has to, since short texts often collide.
const usual_min_length = 6
const ending_weight = 16

// In a form, each of a mark's usual characters is this much likelier than all its others.
const usual_weight = 1_000

pub fn Speller.new(take spelling: Spelling) -> Speller {
  var speller = Speller { spelling }
  _ = speller.junction(speller.spelling.patterns.map(((pattern, _)) => pattern.first_position()))
  speller
}

// Later draws have this form, whatever lengths were asked for. The junctions suit any form, so
// texts of many forms can share a speller.
pub fn Speller.set_form(edit self, form: Str) {
  if @form == form { return }
  @form = form
  @spelling.min_length = form.size
  @spelling.max_length = form.size
  @dead_ends = Set()
  @even_chance = 1.0
  for mark in form.bytes { @even_chance /= F64(total_width(usual_codes_of(mark))) }
}

// Returns none if there's no such text in the span. A draw that isn't `is_plain` gives odd
// characters and short texts an equal chance, for when the plain ones have run out.
pub fn Speller.draw(
  edit self,
  span: Span,
  is_plain: Bool,
  edit rng: Rng,
  edit budget: Budget,
) -> Spelled? {
  claim is_paid(old budget, budget)
  claim budget.left <= old budget.left

  // A walk that's lost in a loop has to turn back somewhere, so it gets room to cross each pattern.
  room = @spelling.patterns.sum(((pattern, _)) => pattern.size())
    + 24
    + max((span.floor else "").size, (span.ceiling else "").size)
  longest = min(@spelling.max_length, @spelling.min_length + room)
  @walk(span, longest, edit budget, (moves, may_end, length) => {
    draw_turn(moves, may_end, is_plain, length, edit rng)
  })
}

// No text that it can spell has fewer characters.
pub fn Speller.shortest(self) -> Size { max(@spelling.min_length, @junctions[0].distance) }

// Returns the size of its largest pattern, which is enough characters to cross that once.
pub fn Speller.widest_pattern(self) -> Size {
  @spelling.patterns.map(((pattern, _)) => pattern.size()).max() else 0
}

// Returns the first or the last text in the span, of those with up to `longest` characters.
pub fn Speller.outermost(
  edit self,
  end: End,
  span: Span,
  longest: Int,
  edit budget: Budget,
) -> Text? {
  claim is_paid(old budget, budget)
  claim budget.left <= old budget.left

  found = @walk(span, min(@spelling.max_length, longest), edit budget, (moves, may_end, _) => {
    Turn { stride: outermost_stride(moves, may_end, end), chance: 1.0 }
  })

  found?.text
}

// Spells a text of up to `longest` characters, and backs out of dead ends. At each turn, `choose`
// is given the moves that are open, whether the text may end there, and its length so far.
fn Speller.walk(
  edit self,
  span: Span,
  longest: Int,
  edit budget: Budget,
  choose: fn([read Move], Bool, Size) -> Turn,
) -> Spelled? {
  claim is_paid(old budget, budget)
  claim budget.left <= old budget.left

  var trail = Trail(span)
  while trail.here() is some(here) {
    invariant is_paid(old budget, budget)  // The prover can find this, but slowly.
    decreases budget.left

    budget.spend(1)
    if @junctions[here.junction].moves is none { @explore(here.junction, edit budget) }
    if @next_turn(trail, here, longest, choose) is some(turn) {
      chance = here.chance * turn.chance
      Stride { char, target } = turn.stride else return Spelled { text: trail.text, chance }
      trail.go_on(char, target, chance)
    } else {
      // A junction that led nowhere along a limit may still lead somewhere away from it.
      if not here.is_on_limit() { @dead_ends.add((here.junction, trail.length(), longest)) }
      trail.turn_back()
    }
  }

  none
}

// Returns none at a dead end.
fn Speller.next_turn(
  self,
  trail: Trail,
  here: Footing,
  longest: Int,
  choose: fn([read Move], Bool, Size) -> Turn,
) -> Turn? {
  length = trail.length()
  open = @open_moves(here.junction, length, longest)
  narrowed = @narrow(open, here.codes, length)
  moves = if narrowed is some(fewer) { borrow_each(fewer) } else { open }
  may_end = @junctions[here.junction].may_end and length >= @spelling.min_length and trail.may_end()
  if moves.is_empty() and not may_end { return none }
  choose(moves, may_end, length)
}

// Narrows the moves to the span's `codes`, and then to the form's next mark. Returns none if
// there's neither to keep to.
fn Speller.narrow(self, moves: [read Move], codes: CodeRange, length: Size) -> List<Move>? {
  if codes == any_code {
    form = try @form
    return moves.flat_map(move => with_mark(move, form[length]))
  }

  clipped = within(moves, codes)
  form = @form else return clipped
  clipped.flat_map(move => with_mark(move, form[length]))
}

// Most turns choose among a junction's own moves, which are borrowed so that they aren't copied for
// each character. Narrowed moves are new ones, and this gives them the same type.
fn borrow_each(moves: [Move]) -> List<read Move> { moves.map(move => move) }

fn draw_turn(
  moves: [read Move],
  may_end: Bool,
  is_plain: Bool,
  length: Size,
  edit rng: Rng,
) -> Turn {
  var weights = moves.map(move => if is_plain { move.weight } else { ending_weight })
  if may_end {
    weights.push(if is_plain and length < usual_min_length { 0 } else { ending_weight })
  }

  chosen = draw_weighted(weights, edit rng)
  chance = F64(max(weights[chosen], 1)) / F64(max(weights.sum(), 1))
  move = moves.get(chosen) else return Turn { stride: none, chance }
  stride = Stride { char: draw_char(move.ranges, edit rng), target: move.target }
  Turn { stride, chance: chance / F64(total_width(move.ranges)) }
}

// A text sorts before any that it's the start of.
fn outermost_stride(moves: [read Move], may_end: Bool, end: End) -> Stride? {
  if end is :first and may_end { return none }
  var best: Stride? = none
  for move in moves {
    for range in move.ranges {
      char = char_of(if end is :first { range.first } else { range.last })
      if best is some(other) and (other.char < char) == (end is :first) { continue }
      best = Stride { char, target: move.target }
    }
  }

  best
}

// It's inline because a walk calls it for every character.
inline fn Speller.open_moves(self, here: Size, length: Size, longest: Int) -> List<read Move> {
  var open = List<read Move>()
  if @junctions[here].moves is some(moves) {
    for move in moves {
      has_room = length + @junctions[move.target].distance < longest
      if has_room and not @dead_ends.has((move.target, Size(length + 1), longest)) {
        open.push(move)
      }
    }
  }

  open
}

// Narrows the moves to some characters, and weighs them again, since the plainest may be gone.
fn within(moves: [read Move], codes: CodeRange) -> List<Move> {
  var narrowed = List<Move>()
  for move in moves {
    ranges = overlap(move.ranges, [codes])
    if not ranges.is_empty() {
      narrowed.push(Move { ranges, tier: move.tier, target: move.target })
    }
  }

  weigh(edit narrowed)
  narrowed
}

// Narrows a move to the characters that have a mark, with the usual ones in a move of their own.
fn with_mark(move: Move, mark: u8) -> List<Move> {
  ranges = overlap(move.ranges, [codes_of(mark)])
  if ranges.is_empty() { return [] }

  usual = overlap(ranges, usual_codes_of(mark))
  var moves = List<Move>()
  if not usual.is_empty() {
    moves.push(Move { ..move, ranges: usual, weight: usual_weight * total_width(usual) })
  }

  if total_width(ranges) > total_width(usual) {
    moves.push(Move { ..move, ranges, weight: if move.tier is :invisible { 0 } else { 1 } })
  }

  moves
}

fn overlap(ranges: [CodeRange], others: [CodeRange]) -> List<CodeRange> {
  var shared = List<CodeRange>()
  for a in ranges {
    for b in others {
      both = CodeRange { first: max(a.first, b.first), last: min(a.last, b.last) }
      if both.first <= both.last { shared.push(both) }
    }
  }

  shared
}

fn Speller.junction(edit self, take positions: List<Position>) -> Size {
  if @junction_at.get(positions) is some(known) { return known }

  may_end = are_met(@spelling.patterns, positions)
  var distance = 0
  for i, (pattern, must_match) in @spelling.patterns {
    if must_match { distance = max(distance, pattern.distance(positions[i])) }
  }

  @junction_at[positions] = @junctions.size
  @junctions.push(Junction { positions, may_end, distance })
  @junctions.size - 1
}

// Cuts the code points into runs that no pattern or tier tells apart, and follows each run.
fn Speller.explore(edit self, here: Size, edit budget: Budget) {
  claim is_paid(old budget, budget)
  claim budget.left <= old budget.left

  positions = copy @junctions[here].positions
  var cuts = tier_starts.map(((start, _)) => start) + [last_code + 1]
  for i, (pattern, _) in @spelling.patterns { cuts += pattern.boundaries(positions[i]) }
  cuts.sort()
  cuts.dedup()
  budget.spend(cuts.size * (1 + positions.sum(position => position.size)))

  var moves = List<Move>()
  for i in 1..cuts.size {
    run = CodeRange { first: cuts[i - 1], last: cuts[i] - 1 }
    tier = tier_starts[tier_starts.partition_point(((start, _)) => start <= run.first) - 1].1
      else continue
    target = @junction(advance_all(@spelling.patterns, positions, run.first) else continue)
    if moves.find_where(move => move.target == target and move.tier == tier) is some(known) {
      moves[known].ranges.push(run)
    } else {
      moves.push(Move { ranges: [run], tier, target })
    }
  }

  weigh(edit moves)
  @junctions[here].moves = moves
}

fn weigh(edit moves: [Move]) {
  for i in 0..moves.size { moves[i].weight = plain_weight(moves[i], moves) }
}

// Letters and digits outweigh a separator or an ending, so that words have a few of them.
fn plain_weight(move: Move, moves: [Move]) -> Int {
  if moves.any(other => other.target == move.target and Int(other.tier) < Int(move.tier)) {
    return 0
  }

  match move.tier {
    :alphanumeric => ending_weight * min(total_width(move.ranges), 6)
    :punctuation => ending_weight
    :non_ascii => 1
    :invisible => 0
  }
}

fn width(range: CodeRange) -> Int { range.last - range.first + 1 }

fn total_width(ranges: [CodeRange]) -> Int { ranges.sum(range => width(range)) }

fn draw_char(ranges: [CodeRange], edit rng: Rng) -> Char {
  range = ranges[draw_weighted(ranges.map(each => width(each)), edit rng)]
  char_of(rng.between(range.first, range.last))
}

fn char_of(code: Int) -> Char { Char.of(u32(code)) else panic("surrogates have no tier") }

// Returns a position in `weights`. If they're all zero, it's the last.
fn draw_weighted(weights: [Int], edit rng: Rng) -> Size {
  rng.weighted(weights.map(weight => F64(weight))) else (weights.size - 1)
}
