// Invents a group's numbers and dates. Each is drawn from what the Network still allows, and never
// by moving the original, which would leave it close by.

import big { Integer, Nat }
import random { Rng }
import ../model/exact { power_of_ten }
import ../model/record { Value }
import ./arithmetic { Arithmetic, Variable, value_from }
import ./attempts { Attempt }
import ./choices { Choices }
import ./network { Bounds, Cell, Network, floor_div, is_less, least, overlap }
import ./ordering { TextRoom }
import ./puzzle { Group, Puzzle, Unknown }
import ./session { Draft, Session }
import ./work { is_paid }

// For one variable: the values to draw, and those to try in the network.
const max_draws = 400
const max_trials = 60

// Bounds that are closer than this allow so few values that none is favored.
const few_values = 16

// Any one of this many values comes up in well under 1 draw of 100.
const many_values = 200

// Of the variables with one role, those whose bounds are closer than this are chosen first.
const narrow_width = 1_000

// Dates are drawn from this day on where they can be, and numbers from 1.
const year_2000 = 10_957

// A variable's first draws keep to that side of the origin. Later ones go both ways.
const modest_draws = 24

// After `steady_draws`, the reach may be widened once more for every `draws_per_widening`. Each
// widening makes it four times as far.
const steady_draws = 12
const draws_per_widening = 3
const max_widenings = 30
const bits_per_widening = 2

// How many times an attempt's spread each kind of value reaches. In the first attempt, a plain
// number reaches 200.
const date_stretch = 40             // 8,000 days, or about 22 years.
const patterned_date_stretch = 200  // 40,000 of its days, which is enough for all of a century.
const identifier_stretch = 400      // Identifiers need room to differ.

// Even the narrowest spread leaves a few values to choose from.
const least_reach = 3

// The network has settled, and each attempt leaves it so. `start_bounds` has each variable's
// bounds then.
pub type Numbers {
  network: Network,
  variables: Map<Cell, Variable>,
  start_bounds: Map<Cell, Bounds>,
}

// The values that follow from one choice, and what they add to a draft's `predictability`.
data Outcome { values: List<(Size, Value)> = [], predictability: Int = 0 }

// `pinned` has the values that are settled, and `text_room` is what the dates have to leave for the
// texts that they're in order with. Returns none if the rest of the group can't be solved within
// the network's bounds.
pub fn Numbers.prepare(
  edit session: Session,
  group: Group,
  pinned: Draft,
  text_room: TextRoom,
) -> Numbers? {
  claim is_paid(old session.budget, session.budget)
  claim session.budget.left <= old session.budget.left

  // For each number or date that has to be on a list, it may have to be sorted or looked through.
  session.budget.spend(group.unknowns.sum(index => {
    unknown = session.puzzle.unknowns[index]
    1 + if unknown.is_numeric() { session.puzzle.choices(unknown.needs)?.size else 0 } else { 0 }
  }))

  var choices = Map<Size, Frozen<Choices>>()
  for index in group.unknowns {
    invariant is_paid(old session.budget, session.budget)

    unknown = session.puzzle.unknowns[index]
    if not unknown.is_numeric() or pinned.values.has(index) { continue }
    choices[index] = session.choices.of(session.puzzle, unknown, edit session.budget) else continue
  }

  // Identifiers that get stuck have a second try, which is no time to ask for extra room.
  var built = Arithmetic(
    session.puzzle,
    group,
    pinned.values,
    choices,
    text_room,
    is_roomy: not session.is_displacing,
  )
  if not built.network.settle(edit session.budget) { return none }
  start_bounds = Map.of(built.variables.keys(), cell => (cell, built.network.bounds[cell]))
  Numbers { network: built.network, variables: built.variables, start_bounds }
}

// Adds as many values to the draft as it can. The unknowns in `urgent` are chosen early.
pub fn Numbers.fill(
  edit self,
  edit session: Session,
  edit draft: Draft,
  attempt: Attempt,
  urgent: Set<Size>,
) {
  claim is_paid(old session.budget, session.budget)
  claim session.budget.left <= old session.budget.left

  forced = @variables.keys().filter(cell => @network.bounds[cell].is_fixed())
  for (index, value) in @values_of(session, draft, forced) else return {
    draft.set(session.puzzle, index, value)
  }

  var order = @variables.values()
  session.rng.shuffle(edit order)
  order.sort_by(variable => @priority(variable, attempt, urgent))
  start = @network.mark()
  if attempt.shares_out_sums { @share_out_sums(edit session, edit draft) }
  for variable in order {
    if @network.bounds[variable.cell].is_fixed() { continue }
    outcome = @choose(edit session, draft, variable, attempt.spread) else continue
    draft.predictability += outcome.predictability
    for (index, value) in outcome.values { draft.set(session.puzzle, index, value) }
  }

  @network.undo(start)
}

// Splits each sum that has limits about evenly, from the top down. Its terms then can't use up
// each other's room, whichever end of their own limits they have to be near.
fn Numbers.share_out_sums(edit self, edit session: Session, edit draft: Draft) {
  claim is_paid(old session.budget, session.budget)
  claim session.budget.left <= old session.budget.left

  for cell in @network.terms() {
    bounds = copy @network.bounds[cell]
    is_limited = bounds.width().to_int() is not none
    if @variables.has(cell) or bounds.is_fixed() or not is_limited { continue }

    session.budget.spend(1)
    mark = @network.mark()
    if @network.fix(cell, draw_share(bounds, edit session.rng), edit session.budget) {
      cells = @network.fixed_since(mark)
      if @values_of(session, draft, cells) is some(values) {
        for (index, value) in values { draft.set(session.puzzle, index, value) }
        draft.predictability += @nearness_to_ends(cells)
        continue
      }
    }

    @network.undo(mark)
  }
}

fn Numbers.priority(self, variable: Variable, attempt: Attempt, urgent: Set<Size>) -> Int {
  // A coin is tossed first, or the draw of a number that's tied to it would favor one side.
  if variable.count_within(@network.bounds[variable.cell]).to_int() == 2 { return -2 }
  if urgent.has(variable.index) { return -1 }
  if attempt.ignores_roles { return 0 }
  is_narrow = is_less(@network.bounds[variable.cell].width(), Integer.from_int(narrow_width))
  2 * Int(variable.role) + if is_narrow { 0 } else { 1 }
}

// Fixes the variable at the first value that fits, or returns none if none does.
fn Numbers.choose(
  edit self,
  edit session: Session,
  draft: Draft,
  variable: Variable,
  spread: Int,
) -> Outcome? {
  claim is_paid(old session.budget, session.budget)
  claim session.budget.left <= old session.budget.left

  unknown = session.puzzle.unknowns[variable.index]
  bounds = copy @network.bounds[variable.cell]
  (count, reach) = (variable.count_within(bounds), reach_of(unknown, variable, spread))
  var seen = Set<Integer>(), trials = 0
  mark = @network.mark()
  for draws in 0..max_draws {
    if trials == max_trials or count.to_int() == seen.size { break }
    session.budget.spend(1)
    units = draw(unknown, variable, bounds, reach, draws, edit session.rng)
    if seen.has(units) { continue }
    seen.add(units)
    if not session.allows(draft, variable.index, value_from(unknown, units)) { continue }

    trials += 1
    if @network.fix(variable.cell, units, edit session.budget) {
      cells = @network.fixed_since(mark)
      if @values_of(session, draft, cells) is some(values) {
        was_pushed = trials > 1 or @chance(variable, count) > 0
        pushed = cells.filter(cell => was_pushed or cell != variable.cell)
        return Outcome { values, predictability: @predictability(variable, reach, pushed) }
      }
    }

    @network.undo(mark)
  }

  none
}

// Tests what the network doesn't know of, for cells that were just fixed.
fn Numbers.values_of(self, session: Session, draft: Draft, cells: [Cell]) -> List<(Size, Value)>? {
  var values = List<(Size, Value)>(), identifiers = Set<Value>()
  for cell in cells {
    index = (@variables.get(cell) else continue).index
    unknown = session.puzzle.unknowns[index]
    value = value_from(unknown, @network.bounds[cell].low)
    if not session.allows(draft, index, value) { return none }

    if unknown.is_identifier {
      if identifiers.has(value) { return none }
      identifiers.add(value)
    }

    values.push((index, value))
  }

  values
}

// A value can be guessed if it's drawn with a short reach. So can those that were pushed, if
// they're near an end of their room, as the last terms of a sum are when the first have used it up.
fn Numbers.predictability(self, chosen: Variable, reach: Integer, pushed: [Cell]) -> Int {
  // Rating what follows from one of a few values would leave only those in the middle.
  if is_less(chosen.count_within(@start_bounds[chosen.cell]), Integer.from_int(few_values)) {
    return 0
  }

  @chance(chosen, reach) + @nearness_to_ends(pushed)
}

fn Numbers.nearness_to_ends(self, cells: [Cell]) -> Int {
  cells.sum(cell => {
    variable = @variables.get(cell) else return 0
    (start, units) = (@start_bounds[cell], @network.bounds[cell].low)
    below = variable.count_within(Bounds { low: start.low, high: units })
    above = variable.count_within(Bounds { low: units, high: start.high })
    max(@chance(variable, below), @chance(variable, above))
  })
}

// Returns the chance of guessing one of `count` values, in whole percent. It only counts if the
// variable has room for ten times as many.
fn Numbers.chance(self, variable: Variable, count: Integer) -> Int {
  if is_less(variable.count_within(@start_bounds[variable.cell]), count.mul_int(10)) { return 0 }
  100 / (count.to_int() else return 0)
}

// A date with a pattern is drawn by its rank among the days that the pattern allows.
fn draw(
  unknown: Unknown,
  variable: Variable,
  bounds: Bounds,
  reach: Integer,
  draws: Size,
  edit rng: Rng,
) -> Integer {
  if variable.choices is some(choices) {
    (first, end) = choices.value.ranks(bounds)
    :days(calendar) = choices.value else return choices.value.at(rng.between(first, end - 1))
    ranks = Bounds { low: Integer.from_int(first), high: Integer.from_int(end - 1) }
    rank = draw_near(calendar.locate(year_2000).0, ranks, reach, draws, edit rng)
    return choices.value.at(rank.to_int() else panic("a rank is within its bounds"))
  }

  if unknown.domain is :date { return draw_near(year_2000, bounds, reach, draws, edit rng) }

  // Where few values fit, as when a product has to be zero, one is often the nearest to zero.
  if draws == modest_draws {
    bounds.nearest(0)
  } else {
    draw_near(1, bounds, reach, draws, edit rng)
  }
}

// The first draws are a little above `origin`, or else as near it as the bounds allow. Later ones
// may reach ever farther, in both directions.
fn draw_near(
  origin: Int,
  bounds: Bounds,
  usual_reach: Integer,
  draws: Size,
  edit rng: Rng,
) -> Integer {
  widenings = ((draws - steady_draws) / draws_per_widening).clamp(0, max_widenings)
  reach = usual_reach.shl(bits_per_widening * rng.below(widenings + 1))
  start = bounds.nearest(origin)

  upward = overlap(bounds, Bounds { low: start, high: start.add(reach) })
  has_few = is_less(bounds.width(), Integer.from_int(few_values))
  if draws < modest_draws and not has_few and is_less(Integer.from_int(1), upward.width()) {
    // A limit just above the start would leave so few values that each came up too often.
    low = least(start, upward.high.sub(least(reach, Integer.from_int(many_values))))
    return draw_within(overlap(bounds, Bounds { low, high: upward.high }), edit rng)
  }

  draw_within(overlap(bounds, Bounds { low: start.sub(reach), high: upward.high }), edit rng)
}

fn draw_share(bounds: Bounds, edit rng: Rng) -> Integer {
  quarter = floor_div(bounds.width(), Integer.from_int(4))
  draw_within(Bounds { low: bounds.low.add(quarter), high: bounds.high.sub(quarter) }, edit rng)
}

// Returns how far a variable's first draws reach, in its own units. `spread` is in tenths.
fn reach_of(unknown: Unknown, variable: Variable, spread: Int) -> Integer {
  stretch = if variable.choices is some(choices) and choices.value is :days(_) {
    patterned_date_stretch
  } else if unknown.domain is :date {
    date_stretch
  } else if unknown.is_identifier {
    identifier_stretch
  } else {
    1
  }

  tenths = power_of_ten(unknown.places).mul_int(spread * stretch)
  floor_div(tenths, Integer.from_int(10)).add_int(least_reach)
}

fn draw_within(bounds: Bounds, edit rng: Rng) -> Integer {
  count = bounds.width().add_int(1).magnitude

  // The spare limb makes the remainder's bias too small to see.
  noise = Nat.from_limbs(List.filled_by(count.limbs.size + 1, _ => rng.next()))
  bounds.low.add((noise.div_rem(count) else panic("bounds are never empty")).remainder.to_integer())
}
