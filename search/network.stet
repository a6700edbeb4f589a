// Whole-number cells that are tied together by constraints. Each cell has bounds, and when one is
// narrowed, the constraints narrow the others. They may leave values that are impossible, but never
// remove a possible one, and cells that are all fixed meet every constraint.

import big { Integer }
import ./budget { Budget, Spent }
import ./choices { Choices }
import ./work { is_paid }

pub type Cell = Size

pub data Bounds { low: Integer, high: Integer }

pub type Constraint =
  | sum(Cell, Cell, total: Cell)
  | product(Cell, Cell, total: Cell)
  | at_most(Cell, Cell, margin: Int)  // The first is at least `margin` below the second.
  | differs(Cell, Cell)
  | apart(Cell, Cell, Frozen<Bounds>)  // The first minus the second is within the bounds.
  | among(Cell, Frozen<Choices>)

pub type Network {
  pub readonly bounds: List<Bounds> = [],
  constraints: List<Constraint> = [],
  watchers: List<List<Size>> = [],   // The constraints on each cell.
  trail: List<(Cell, Bounds)> = [],  // What each narrowing replaced.
  queue: Deque<Size> = Deque(),
  is_queued: List<Bool> = [],
  is_creeping: Bool = false,
}

data Conflict {}

pub fn Bounds.only(value: Integer) -> Bounds { Bounds { low: value, high: value } }

pub fn Bounds.width(self) -> Integer { @high.sub(@low) }

pub fn Bounds.is_fixed(self) -> Bool { @low == @high }

pub fn Bounds.has(self, value: Integer) -> Bool {
  not is_less(value, @low) and not is_less(@high, value)
}

pub fn Bounds.nearest(self, target: Int) -> Integer {
  least(greatest(Integer.from_int(target), @low), @high)
}

pub fn is_less(a: Integer, b: Integer) -> Bool { a.compare(b) < 0 }

pub fn least(a: Integer, b: Integer) -> Integer {
  if is_less(a, b) { a } else { b }
}

fn greatest(a: Integer, b: Integer) -> Integer {
  if is_less(a, b) { b } else { a }
}

pub fn Network.new() -> Network { Network {} }

pub fn Network.add_cell(edit self, take bounds: Bounds) -> Cell {
  @bounds.push(bounds)
  @watchers.push([])
  @bounds.size - 1
}

pub fn Network.add_sum(edit self, a: Cell, b: Cell) -> Cell {
  total = @add_cell(sum_of(@bounds[a], @bounds[b]))
  @constrain(:sum(a, b, total))
  total
}

pub fn Network.add_product(edit self, a: Cell, b: Cell) -> Cell {
  total = @add_cell(product_of(@bounds[a], @bounds[b]))
  @constrain(:product(a, b, total))
  total
}

pub fn Network.constrain(edit self, take constraint: Constraint) {
  cells: List<Cell> = match constraint {
    :sum(a, b, total) | :product(a, b, total) => [a, b, total]
    :at_most(a, b, _) | :differs(a, b) | :apart(a, b, _) => [a, b]
    :among(cell, _) => [cell]
  }

  for cell in cells { @watchers[cell].push(@constraints.size) }
  @constraints.push(constraint)
  @is_queued.push(false)
}

// Applies all the constraints, once they've been added. Returns false on a conflict.
pub fn Network.settle(edit self, edit budget: Budget) -> Bool {
  claim is_paid(old budget, budget)
  claim budget.left <= old budget.left

  // A chain of n orderings takes n² steps from the queue alone, but only a sweep each way.
  count = @constraints.size
  budget.spend(4 * count)
  for _ in 0..2 {
    for index in 0..count {
      @apply(index) catch Conflict(_) { return false }
    }

    for index in reverse 0..count {
      @apply(index) catch Conflict(_) { return false }
    }
  }

  @propagate(edit budget)
}

// Gives a cell a value. Returns false on a conflict, which the caller then has to undo.
pub fn Network.fix(edit self, cell: Cell, value: Integer, edit budget: Budget) -> Bool {
  claim is_paid(old budget, budget)
  claim budget.left <= old budget.left

  @narrow(cell, Bounds.only(value)) catch Conflict(_) { return false }
  @propagate(edit budget)
}

// Returns the cells that are added to others, each before any that it's the sum of.
pub fn Network.terms(self) -> List<Cell> {
  var cells = List<Cell>()
  for _, constraint in reverse @constraints {
    if constraint is :sum(a, b, _) { cells += [a, b] }
  }

  cells
}

pub fn Network.mark(self) -> Size { @trail.size }

pub fn Network.fixed_since(self, mark: Size) -> List<Cell> {
  Set.of(@trail[mark..].map(((cell, _)) => cell).filter(cell => @bounds[cell].is_fixed())).keys()
}

pub fn Network.undo(edit self, mark: Size) {
  while @queue.pop_front() is some(index) { @is_queued[index] = false }
  while @trail.size > mark and @trail.pop() is some((cell, bounds)) { @bounds[cell] = bounds }
}

// Around a cycle, bounds may creep closer for ever. So after a while they're only narrowed if that
// halves them, which soon ends, and still fixes any cell whose value is settled.
fn Network.propagate(edit self, edit budget: Budget) -> Bool {
  claim is_paid(old budget, budget)
  claim budget.left <= old budget.left

  var steps = 0
  while @queue.pop_front() is some(index) {
    decreases budget.left

    @is_queued[index] = false
    budget.spend(1)
    steps += 1
    @is_creeping = steps > 10 * @constraints.size + 1_000
    @apply(index) catch Conflict(_) { return false }
  }

  true
}

fn Network.apply(edit self, index: Size) {
  match @constraints[index] {
    :sum(a, b, total) => {
      @narrow(total, sum_of(@bounds[a], @bounds[b]))
      @narrow_if_worthwhile(a, difference_of(@bounds[total], @bounds[b]))
      @narrow_if_worthwhile(b, difference_of(@bounds[total], @bounds[a]))
    }
    :product(a, b, total) => {
      @narrow(total, product_of(@bounds[a], @bounds[b]))
      if quotient_of(@bounds[total], @bounds[b]) is some(bounds) { @narrow(a, bounds) }
      if quotient_of(@bounds[total], @bounds[a]) is some(bounds) { @narrow(b, bounds) }
    }
    :at_most(a, b, margin) => {
      @narrow(a, Bounds { low: @bounds[a].low, high: @bounds[b].high.sub_int(margin) })
      @narrow(b, Bounds { low: @bounds[a].low.add_int(margin), high: @bounds[b].high })
    }
    :differs(a, b) => {
      if @bounds[b].is_fixed() { @narrow(a, without(@bounds[a], @bounds[b].low)) }
      if @bounds[a].is_fixed() { @narrow(b, without(@bounds[b], @bounds[a].low)) }
    }
    :apart(a, b, difference) => {
      allowed = copy difference.value
      @narrow(a, sum_of(@bounds[b], allowed))
      @narrow(b, difference_of(@bounds[a], allowed))
    }
    :among(cell, choices) => {
      bounds = choices.value.narrowed(@bounds[cell]) else fail Conflict {}
      @narrow(cell, bounds)
    }
  }
}

fn Network.narrow(edit self, cell: Cell, limits: Bounds) {
  current = @bounds[cell]
  if not is_less(current.low, limits.low) and not is_less(limits.high, current.high) { return }

  narrowed = overlap(current, limits)
  if is_less(narrowed.high, narrowed.low) { fail Conflict {} }
  if @is_creeping and is_less(current.width(), narrowed.width().mul_int(2)) { return }

  @trail.push((cell, replace(edit @bounds[cell], narrowed)))
  for index in @watchers[cell] {
    if not @is_queued[index] { @queue.push_back(index) }
    @is_queued[index] = true
  }
}

// Each term that's fixed in a long sum shaves a little from all the others. Passing that on would
// take n² steps, so it waits until it comes to a sixteenth of a term's range.
fn Network.narrow_if_worthwhile(edit self, cell: Cell, limits: Bounds) {
  left = overlap(@bounds[cell], limits).width()
  if is_less(left.mul_int(16), @bounds[cell].width().mul_int(15)) { @narrow(cell, limits) }
}

pub fn overlap(a: Bounds, b: Bounds) -> Bounds {
  Bounds { low: greatest(a.low, b.low), high: least(a.high, b.high) }
}

fn without(bounds: Bounds, value: Integer) -> Bounds {
  if bounds.low == value { return Bounds { low: value.add_int(1), high: bounds.high } }
  if bounds.high == value { return Bounds { low: bounds.low, high: value.sub_int(1) } }
  bounds
}

fn sum_of(a: Bounds, b: Bounds) -> Bounds {
  Bounds { low: a.low.add(b.low), high: a.high.add(b.high) }
}

fn difference_of(a: Bounds, b: Bounds) -> Bounds {
  Bounds { low: a.low.sub(b.high), high: a.high.sub(b.low) }
}

fn product_of(a: Bounds, b: Bounds) -> Bounds {
  corners = [a.low.mul(b.low), a.low.mul(b.high), a.high.mul(b.low), a.high.mul(b.high)]
  Bounds {
    low: least(least(corners[0], corners[1]), least(corners[2], corners[3])),
    high: greatest(greatest(corners[0], corners[1]), greatest(corners[2], corners[3])),
  }
}

// Returns bounds for x, where x × factor = total, or none if x could be anything.
fn quotient_of(total: Bounds, factor: Bounds) -> Bounds? {
  zero = Integer.from_int(0)
  if total.has(zero) and factor.has(zero) { return none }

  divisor = without(factor, zero)
  if divisor.has(zero) or is_less(divisor.high, divisor.low) {
    reach = greatest(total.low.abs(), total.high.abs())
    return Bounds { low: reach.neg(), high: reach }
  }

  if divisor.low.negative {
    divided(negated(total), negated(divisor))
  } else {
    divided(total, divisor)
  }
}

// The divisor is positive. The quotient's bounds are rounded inward, since it's a whole number.
fn divided(total: Bounds, divisor: Bounds) -> Bounds {
  low_divisor = if total.low.negative { divisor.low } else { divisor.high }
  high_divisor = if total.high.negative { divisor.high } else { divisor.low }
  Bounds {
    low: floor_div(total.low.neg(), low_divisor).neg(),
    high: floor_div(total.high, high_divisor),
  }
}

fn negated(bounds: Bounds) -> Bounds { Bounds { low: bounds.high.neg(), high: bounds.low.neg() } }

pub fn floor_div(a: Integer, b: Integer) -> Integer {
  (a.div_rem_floor(b) else panic("no caller divides by zero")).quotient
}
