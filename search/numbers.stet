// Invents a group's numbers and dates. Each is drawn from what the Network still allows, and never
// by moving the original, which would leave it close by.

import big { Integer, Nat }
import random { Rng }
import ../model/exact { power_of_ten }
import ../model/record { Value }
import ./arithmetic { Arithmetic, Variable, value_from }
import ./network { Bounds, Cell, Network, floor_div, is_less, overlap, within }
import ./puzzle { Group, Puzzle, Unknown }
import ./session { Draft, Session }
import ./work { is_paid }

// How far apart values are drawn in each attempt, in tenths. Wide draws look best, but in a sum
// with a limit the first few would use it all up.
const spreads: List<Int> = [2_000, 200, 30, 3, 1_000_000, 500]

// For one variable: the values to draw, those to try in the network, and those that fit but leave
// an original value behind before settling for the best.
const max_draws = 400
const max_trials = 60
const max_compromises = 8

// Bounds that are closer than this allow so few values that each is looked at.
const few_values = 16

const modest_draws = 24
const year_2000 = 10_957

// The network has settled, and each attempt leaves it so.
pub type Numbers {
  network: Network,
  variables: Map<Cell, Variable>,
  two_valued: Set<Cell>,  // These may keep their originals, which the only other would give away.
}

// The values that follow from one choice, and how many of them are originals.
data Outcome { values: List<(Size, Value)> = [], unchanged: Size = 0, revived: Size = 0 }

// `pinned` has the values that are kept. Returns none if the rest of the group can't be solved
// within the network's bounds.
pub fn Numbers.prepare(edit session: Session, group: Group, pinned: Draft) -> Numbers? {
  claim is_paid(old session.budget, session.budget)
  claim session.budget.left <= old session.budget.left

  // For each number or date that has to be on a list, it may have to be sorted or looked through.
  session.budget.spend(group.unknowns.sum(index => {
    unknown = session.puzzle.unknowns[index]
    1 + if unknown.is_numeric() { session.puzzle.choices(unknown.needs)?.size else 0 } else { 0 }
  }))

  var built = Arithmetic(session.puzzle, group, Set.of(pinned.values.keys()))
  var two_valued = Set<Cell>()
  if not built.network.settle(edit session.budget) { return none }
  for cell, variable in built.variables {
    if is_two_valued(session, pinned, variable, built.network) { two_valued.add(cell) }
  }

  Numbers { network: built.network, variables: built.variables, two_valued }
}

fn is_two_valued(session: Session, pinned: Draft, variable: Variable, network: Network) -> Bool {
  bounds = network.bounds[variable.cell]
  if variable.choices is some(sorted) {
    return allows_two(session, pinned, variable, network, within(sorted.value, bounds))
  }

  width = bounds.width().to_int() else return false
  if width >= few_values { return false }
  candidates = List.filled_by(width + 1, i => bounds.low.add_int(i))
  allows_two(session, pinned, variable, network, candidates)
}

fn allows_two(
  session: Session,
  pinned: Draft,
  variable: Variable,
  network: Network,
  candidates: [Integer],
) -> Bool {
  unknown = session.puzzle.unknowns[variable.index]
  var allowed = 0
  for units in candidates {
    if network.excludes(variable.cell, units) { continue }
    if session.allows(pinned, variable.index, value_from(unknown, units)) { allowed += 1 }
    if allowed > 2 { break }
  }

  allowed == 2
}

// Adds as many values to the draft as it can. The unknowns in `urgent` are chosen early.
pub fn Numbers.fill(
  edit self,
  edit session: Session,
  edit draft: Draft,
  attempt: Size,
  urgent: Set<Size>,
) {
  claim is_paid(old session.budget, session.budget)
  claim session.budget.left <= old session.budget.left

  forced = @variables.keys().filter(cell => @network.bounds[cell].is_fixed())
  for (index, value) in (@outcome(session, draft, forced) else return).values {
    draft.set(session.puzzle, index, value)
  }

  var order = @variables.values()
  session.rng.shuffle(edit order)
  order.sort_by(variable => @priority(variable, attempt, urgent))
  start = @network.mark()
  for variable in order {
    if @network.bounds[variable.cell].is_fixed() { continue }
    outcome = @choose(edit session, draft, variable, spreads[attempt % spreads.size]) else continue
    draft.unchanged += outcome.unchanged
    for (index, value) in outcome.values { draft.set(session.puzzle, index, value) }
  }

  @network.undo(start)
}

fn Numbers.priority(self, variable: Variable, attempt: Size, urgent: Set<Size>) -> Int {
  // Coins are tossed first, or steering another number away from its original could settle one.
  if @two_valued.has(variable.cell) { return -2 }
  if urgent.has(variable.index) { return -1 }
  if attempt >= spreads.size { return 0 }  // The usual order has had its chance.
  is_narrow = is_less(@network.bounds[variable.cell].width(), Integer.from_int(1_000))
  2 * Int(variable.role) + if is_narrow { 0 } else { 1 }
}

// Fixes the variable at the best value found, or returns none if none fits.
fn Numbers.choose(
  edit self,
  edit session: Session,
  draft: Draft,
  variable: Variable,
  spread: Int,
) -> Outcome? {
  claim is_paid(old session.budget, session.budget)
  claim session.budget.left <= old session.budget.left

  unknown = session.puzzle.unknowns[variable.index]
  bounds = copy @network.bounds[variable.cell]
  count = if variable.choices is some(sorted) {
    Integer.from_int(within(sorted.value, bounds).size)
  } else {
    bounds.width().add_int(1)
  }

  var seen = Set<Integer>(), trials = 0, fitting = List<(Integer, Size, Size)>()
  mark = @network.mark()
  for draws in 0..max_draws {
    invariant is_paid(old session.budget, session.budget)

    if trials == max_trials or fitting.size == max_compromises or count.to_int() == seen.size {
      break
    }

    session.budget.spend(1)
    units = draw(unknown, variable, bounds, spread, draws, edit session.rng)
    if seen.has(units) { continue }
    seen.add(units)
    if not session.allows(draft, variable.index, value_from(unknown, units)) { continue }

    trials += 1
    if @attempt(edit session, draft, variable.cell, units) is some(outcome) {
      if outcome.unchanged == 0 and outcome.revived == 0 { return outcome }
      fitting.push((units, outcome.unchanged, outcome.revived))
    }

    @network.undo(mark)
  }

  best = try fitting.min_by(((_, unchanged, revived)) => (unchanged, revived))
  @attempt(edit session, draft, variable.cell, best.0)
}

fn Numbers.attempt(
  edit self,
  edit session: Session,
  draft: Draft,
  cell: Cell,
  units: Integer,
) -> Outcome? {
  mark = @network.mark()
  if not @network.fix(cell, units, edit session.budget) { return none }
  outcome = try @outcome(session, draft, @network.fixed_since(mark))

  // Steering what follows from a coin toss away from its original would steer the toss too.
  if @two_valued.has(cell) { Outcome { values: outcome.values } } else { outcome }
}

// Tests what the network doesn't know of, for cells that were just fixed.
fn Numbers.outcome(self, session: Session, draft: Draft, cells: [Cell]) -> Outcome? {
  var outcome = Outcome {}, identifiers = Set<Value>()
  for cell in cells {
    index = (@variables.get(cell) else continue).index
    unknown = session.puzzle.unknowns[index]
    value = value_from(unknown, @network.bounds[cell].low)
    if not session.allows(draft, index, value) { return none }

    if unknown.is_identifier {
      if identifiers.has(value) { return none }
      identifiers.add(value)
    }

    if not @two_valued.has(cell) {
      if value == unknown.original { outcome.unchanged += 1 }
      if session.revives(index, value) { outcome.revived += 1 }
    }

    outcome.values.push((index, value))
  }

  outcome
}

// The first draws are modest positive numbers, or dates from 2000 on, or else as near those as the
// bounds allow. Later ones may reach ever farther, in both directions.
fn draw(
  unknown: Unknown,
  variable: Variable,
  bounds: Bounds,
  spread: Int,
  draws: Size,
  edit rng: Rng,
) -> Integer {
  if variable.choices is some(sorted) {
    return rng.choice(within(sorted.value, bounds))
      else panic("a cell's bounds are among its choices")
  }

  // Where few values fit, as when a product has to be zero, one is often the nearest to zero.
  if draws == modest_draws { return bounds.nearest(0) }

  is_date = unknown.original is :text(_)
  stretch = if is_date { 40 } else if unknown.is_identifier { 400 } else { 1 }
  tenths = power_of_ten(unknown.places).mul_int(spread * stretch)
  usual_reach = floor_div(tenths, Integer.from_int(10)).add_int(3)
  reach = usual_reach.shl(2 * rng.below(((draws - 12) / 3).clamp(0, 30) + 1))
  start = bounds.nearest(if is_date { year_2000 } else { 1 })

  upward = overlap(bounds, Bounds { low: start, high: start.add(reach) })

  // Favoring some of just a few values could leave only one besides the original.
  has_few = is_less(bounds.width(), Integer.from_int(few_values))
  if draws < modest_draws and not has_few and is_less(Integer.from_int(1), upward.width()) {
    return draw_within(upward, edit rng)
  }

  draw_within(overlap(bounds, Bounds { low: start.sub(reach), high: upward.high }), edit rng)
}

fn draw_within(bounds: Bounds, edit rng: Rng) -> Integer {
  count = bounds.width().add_int(1).magnitude

  // The spare limb makes the remainder's bias too small to see.
  noise = Nat.from_limbs(List.filled_by(count.limbs.size + 1, _ => rng.next()))
  bounds.low.add((noise.div_rem(count) else panic("bounds are never empty")).remainder.to_integer())
}
