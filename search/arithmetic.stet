// Turns a group's numbers and dates into a Network. A number's cell counts its smallest decimal
// place, and a date's counts days.

import big { Integer }
import ../model/dates { date_text, day_count, day_of, first_day }
import ../model/exact { Exact, power_of_ten }
import ../model/gap { GapSize, ends_of }
import ../model/record { Value }
import ../rules/facts { Operand }
import ../rules/language { Relation }
import ./choices { Choices }
import ./network { Bounds, Cell, Network }
import ./ordering { TextRoom }
import ./puzzle { Group, Puzzle, Unknown }

// The order to choose values in. A product is easy to find from its factors, and a total from its
// terms, but not the other way around.
pub type Role = factor | term | plain | derived

pub data Variable {
  index: Size,  // Of its unknown.
  cell: Cell,
  choices: Frozen<Choices>?,
  role: Role = :plain,
}

pub fn Variable.count_within(self, bounds: Bounds) -> Integer {
  choices = @choices else return bounds.width().add_int(1)
  (first, end) = choices.value.ranks(bounds)
  Integer.from_int(end - first)
}

// The variables are the unknowns that aren't pinned, by their cells.
pub data Arithmetic { network: Network, variables: Map<Cell, Variable> = Map() }

// A cell, and the decimal place that it counts.
data Scaled { cell: Cell, places: Size }

// The two sides of a comparison or a gap. `a` and `b` are `first` and `second` at the same scale,
// where both count `places`.
data Sides { first: Cell, second: Cell, a: Cell, b: Cell, places: Size }

type Builder {
  puzzle: read Puzzle,
  built: Arithmetic,
  by_unknown: Map<Size, Scaled> = Map(),
  by_operation: Map<Size, Scaled> = Map(),
  gaps: Map<Operand, (Operand, GapSize)> = Map(),  // By each side, if the network is roomy.
}

// A wider gap has so many values in it that identifiers don't meet there.
const max_clearance_digits = 9

// `pinned` has the values that are settled, by unknown, and `choices` those that the others have. A
// network that `is_roomy` asks for more than the rules do, so it may have no solution.
pub fn Arithmetic.new(
  puzzle: Puzzle,
  group: Group,
  pinned: Map<Size, Value>,
  choices: Map<Size, Frozen<Choices>>,
  text_room: TextRoom,
  is_roomy: Bool,
) -> Arithmetic {
  // Bounds have to be finite, so they're set far beyond any number that the group is tied to.
  var longest = puzzle.longest_constant
  for _, value in pinned {
    if value is :number(kept) { longest = max(longest, kept.digit_count()) }
  }

  digits = min(20 + 2 * longest, exact.max_digits)
  var builder = Builder { puzzle, built: Arithmetic { network: Network() } }
  for index in group.unknowns {
    if puzzle.unknowns[index].is_numeric() {
      builder.add_unknown(index, pinned.get(index), choices.get(index), digits)
    }
  }

  for link in group.links {
    if is_roomy and link is :gap(left, right, size, _) {
      builder.gaps[left] = (right, size)
      builder.gaps[right] = (left, size)
    }
  }

  has_dates = not builder.by_unknown.is_empty()
  for link in group.links {
    if link is :compare(left, relation, right) { builder.add_comparison(left, relation, right) }
    if link is :gap(left, right, size, _) { builder.add_gap(left, right, size) }
    if link is :precedes(first, second) and has_dates {
      builder.add_order(puzzle.unknown_at[first], puzzle.unknown_at[second], pinned, text_room)
    }
  }

  builder.built
}

fn Builder.add_unknown(
  edit self,
  index: Size,
  pinned: read Value?,
  choices: Frozen<Choices>?,
  digits: Size,
) {
  unknown = @puzzle.unknowns[index]
  var bounds = if pinned is some(kept) {
    Bounds.only(units_of(unknown, kept) else panic("an original fits its own places"))
  } else if unknown.domain is :number {
    high = power_of_ten(digits + unknown.places).sub_int(1)
    Bounds { low: high.neg(), high }
  } else {
    day_bounds(unknown)
  }

  // Choices with no holes, such as a century's days, need only bounds, which cost far less.
  if choices is some(allowed) {
    bounds = allowed.value.narrowed(bounds) else panic("an original is among its choices")
  }

  cell = @built.network.add_cell(bounds)
  @by_unknown[index] = Scaled { cell, places: unknown.places }
  if pinned is not none { return }

  variable = Variable { index, cell, choices }
  if choices is some(allowed) and variable.count_within(bounds) != bounds.width().add_int(1) {
    @built.network.constrain(:among(cell, allowed))
  }

  @built.variables[cell] = variable
}

// Dates sort as their texts do, so a limit that's any text at all comes to a day.
fn day_bounds(unknown: Unknown) -> Bounds {
  var start = 0, end = day_count
  for need in unknown.needs {
    (split, is_below) = match need.quality {
      :before(limit) =>
        (day_count.partition_point(n => date_text(first_day + n) < limit), need.holds)
      :after(limit) =>
        (day_count.partition_point(n => date_text(first_day + n) <= limit), not need.holds)
      else => continue
    }

    if is_below { end = min(end, split) } else { start = max(start, split) }
  }

  Bounds { low: Integer.from_int(first_day + start), high: Integer.from_int(first_day + end - 1) }
}

// Dates have to stay in order across the other texts that are between them, and with those that are
// kept. So such a text gets a cell too, for the last day that doesn't sort after it.
fn Builder.add_order(
  edit self,
  first: Size,
  second: Size,
  pinned: Map<Size, Value>,
  room: TextRoom,
) {
  for index in [first, second] {
    if @by_unknown.has(index) { continue }
    bounds = if pinned.get(index) is some(:text(kept)) {
      Bounds.only(last_day_by(kept))
    } else {
      Bounds {
        low: last_day_by(room.firsts.get(index)?.text else ""),
        high: last_day_by(room.lasts.get(index)?.text else date_text(first_day + day_count - 1)),
      }
    }

    @by_unknown[index] = Scaled { cell: @built.network.add_cell(bounds), places: 0 }
  }

  margin = if @puzzle.unknowns[second].is_numeric() { 1 } else { 0 }
  @built.network.constrain(:at_most(@by_unknown[first].cell, @by_unknown[second].cell, margin))
}

fn last_day_by(text: Str) -> Integer {
  Integer.from_int(first_day + day_count.partition_point(n => date_text(first_day + n) <= text) - 1)
}

fn Builder.add_comparison(edit self, left: Operand, relation: Relation, right: Operand) {
  sides = @add_sides(left, right)
  Sides { a, b, places, .. } = sides
  margin = @margin_between(left, right, places)
  match relation {
    :less_than => @built.network.constrain(:at_most(a, b, 1))
    :at_most => @built.network.constrain(:at_most(a, b, margin))
    :at_least => @built.network.constrain(:at_most(b, a, margin))
    :greater_than => @built.network.constrain(:at_most(b, a, 1))
    :not_equal => @built.network.constrain(:differs(a, b))
    :equal => {
      @built.network.constrain(:at_most(a, b, 0))
      @built.network.constrain(:at_most(b, a, 0))
      @derive_from_results(left, right, sides)
    }
  }
}

// A near miss's gap ties its sides nearly as tightly as an equation does, so a total still follows
// from its terms.
fn Builder.add_gap(edit self, left: Operand, right: Operand, size: GapSize) {
  sides = @add_sides(left, right)
  (low, high) = ends_of(size, sides.places)
  @built.network.constrain(:apart(sides.a, sides.b, Frozen.of(Bounds { low, high })))
  @derive_from_results(left, right, sides)
}

fn Builder.add_sides(edit self, left: Operand, right: Operand) -> Sides {
  (first, second) = (@add_operand(left, 0), @add_operand(right, 0))
  places = max(first.places, second.places)
  (a, b) = (@rescale(first, places), @rescale(second, places))
  Sides { first: first.cell, second: second.cell, a, b, places }
}

// A variable that's tied to the result of some arithmetic follows from it, and is chosen last.
fn Builder.derive_from_results(edit self, left: Operand, right: Operand, sides: Sides) {
  if right is :result(_) { @set_role(sides.first, :derived) }
  if left is :result(_) { @set_role(sides.second, :derived) }
}

// Returns how far apart to keep two operands that the rules allow to be equal.
fn Builder.margin_between(self, left: Operand, right: Operand, places: Size) -> Int {
  if not @are_distinct_identifiers(left, right) { return 0 }

  // Where a list goes down by a gap, its neighbors could be squeezed into the gap, and so onto the
  // same values. So they stay well clear of it.
  1 + [(left, right), (right, left)].sum(((side, neighbor)) => {
    (other_side, size) = @gaps.get(side) else return 0
    :positive(power) | :negative(power) = size else return 0
    digits = power + 1 + places
    if other_side != neighbor and 0 < digits <= max_clearance_digits {
      3 * 10.pow(digits)
    } else {
      0
    }
  })
}

fn Builder.are_distinct_identifiers(self, left: Operand, right: Operand) -> Bool {
  (:number(a), :number(b)) | (:day(a), :day(b)) = (left, right) else return false
  (first, second) = (@puzzle.unknown_at[a], @puzzle.unknown_at[b])
  first != second and [first, second].all(index => @puzzle.unknowns[index].is_identifier)
}

// `depth` counts the operations between this operand and its comparison.
// allow(may-not-terminate): An operation only uses earlier ones, and a sum of n is log n deep.
fn Builder.add_operand(edit self, operand: Operand, depth: Size) -> Scaled {
  match operand {
    :constant(number) => {
      Scaled { cell: @built.network.add_cell(Bounds.only(number.units)), places: number.places }
    }
    :number(node) | :day(node) => {
      scaled = @by_unknown[@puzzle.unknown_at[node]]
      if depth > 2 { @set_role(scaled.cell, :term) }
      scaled
    }
    :result(index) => {
      if not @by_operation.has(index) { @by_operation[index] = @add_operation(index, depth + 1) }
      @by_operation[index]
    }
  }
}

fn Builder.add_operation(edit self, index: Size, depth: Size) -> Scaled {
  operation = @puzzle.operations[index]
  (left, right) = (@add_operand(operation.left, depth), @add_operand(operation.right, depth))
  match operation.operator {
    :add => {
      places = max(left.places, right.places)
      (a, b) = (@rescale(left, places), @rescale(right, places))
      Scaled { cell: @built.network.add_sum(a, b), places }
    }
    :multiply => {
      if operation.right is not :constant(_) { @set_role(left.cell, :factor) }
      if operation.left is not :constant(_) { @set_role(right.cell, :factor) }
      cell = @built.network.add_product(left.cell, right.cell)
      Scaled { cell, places: left.places + right.places }
    }
  }
}

fn Builder.rescale(edit self, scaled: Scaled, places: Size) -> Cell {
  if places == scaled.places { return scaled.cell }
  factor = @built.network.add_cell(Bounds.only(power_of_ten(places - scaled.places)))
  @built.network.add_product(scaled.cell, factor)
}

// A variable that's derived from others stays so, and otherwise it takes its earliest role.
fn Builder.set_role(edit self, cell: Cell, role: Role) {
  edit variable = @built.variables.get(cell) else return
  is_earlier = Int(role) < Int(variable.role)
  if role is :derived or (is_earlier and variable.role is not :derived) { variable.role = role }
}

// Returns what an unknown's cell holds for this value, or none if it can't have it.
pub fn units_of(unknown: Unknown, value: Value) -> Integer? {
  if unknown.domain is :date { return Integer.from_int(try day_of(value)) }
  :number(number) = value else return none
  if number.places <= unknown.places { number.units_at(unknown.places) } else { none }
}

// The reverse of `units_of`.
pub fn value_from(unknown: Unknown, units: Integer) -> Value {
  if unknown.domain is :number { return :number(Exact(units, unknown.places)) }
  :text(date_text(units.to_int() else panic("a day is within its bounds")))
}
